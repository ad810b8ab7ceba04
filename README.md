# Outliner
A keyboard outliner for the terminal. `stet build` writes it to tmp/main.
