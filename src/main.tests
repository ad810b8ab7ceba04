// These tests run the real main on a simulated machine.
import file_details
import extra/tui
import server/scenarios {
  HostProcess, becomes_true, main_host, read_file, run_command, start_command, wait, write_file,
}
import ./key_codes {
  alt_down, alt_left, alt_right, application_down, ctrl_a, ctrl_c, ctrl_g, ctrl_left, ctrl_right,
  ctrl_t, ctrl_u, ctrl_w, ctrl_z, delete, down, escape, pasted, shift_tab, up,
}
import ./mirrors
import ./outline { root }
import ./samples { house_and_garden, id_of, typed_twice }

// None of these files is laid out as a save would write it, so a test can tell if it was rewritten.
const only_paint = `{"top":[{"id":1}],"items":[{"id":1,"title":"Paint"}]}`

const paint_and_mow =
  `{"top":[{"id":1},{"id":2}],"items":[{"id":1,"title":"Buy paint"},{"id":2,"title":"Mow"}]}`

const two_projects = `{"top":[{"id":1},{"id":2}],"items":[{"id":1,"title":"House","children":[{"id":2}]},{"id":2,"title":"Mow"}]}`

// A save would drop the blank line.
fn file_with(outline: Outline) -> Text { saved.encode(outline) + "\n" }

fn screen(program: HostProcess) -> Text {
  var pane = tui.Pane.new(80, 24, 0)
  _ = pane.push(program.terminal_output().bytes)
  pane.frame(0).text()
}

// Types the keys, and waits for the screen to show the text.
fn press(program: HostProcess, keys: Str, expected: Str) {
  program.type_text(keys)
  expect becomes_true(2s, () => screen(program).contains(expected))
}

fn has_left_the_screen(program: HostProcess) -> Bool {
  program.terminal_output().contains("\x1b[?1049l")
}

fn open(path: Str = "plan.json") -> HostProcess {
  program = start_command(path, has_terminal: true)
  press(program, "", "Outline")
  program
}

// Returns the titles at the top level of a saved outline.
fn titles_in(path: Str) -> List<Text> {
  outline = saved.decode(read_file(path) else return [])
  outline.items.at(root).children.map(link => copy outline.items.at(link.item).title)
}

test "the example in README.md runs as shown" with scenarios {
  scenarios.run(main, autostart: false, () => {
    program = open()
    program.type_text("\rHouse\r\tPaint the hall\rBuy brushes\r")
    program.type_text("{shift_tab}Garden\r\tMow the lawn\r\r")
    press(program, "kkmGp ", "1/3 done")
    expect screen(program).lines()[..8].map(line => line.trim_end()) == [
      " Outline                                                               1/3 done",
      " ──────────────────────────────────────────────────────────────────────────────",
      " ▾ [-] House                                                     1/2 ━━━━━─────",
      " │   [ ] Paint the hall",
      " │   [x] ◇ Buy brushes",
      " ▾ [-] Garden                                                    1/2 ━━━━━─────",
      " │   [ ] Mow the lawn",
      " │   [x] ◇ Buy brushes",
    ]

    program.type_text("q")
    expect program.wait_for_exit(2s) == 0
    expect run_command("plan.json --export").stdout == """
      - [-] House (1/2)
        - [ ] Paint the hall
        - [x] Buy brushes
      - [-] Garden (1/2)
        - [ ] Mow the lawn
        - [x] Buy brushes (mirror of line 3)

      """
  })
}

test "a mirror is still live after a restart" with scenarios {
  scenarios.run(main, autostart: false, () => {
    first = open()
    first.type_text("\rSweep\r\rmpq")
    expect first.wait_for_exit(2s) == 0 and has_left_the_screen(first)

    second = open()
    press(second, " ", "1/1 done")
    expect screen(second).count("[x] ◇ Sweep") == 2
  })
}

test "merges are saved, and the file has neither duplicate" with scenarios {
  scenarios.run(main, autostart: false, () => {
    write_file("plan.json", saved.encode(typed_twice()))
    first = open()
    first.type_text("Ghz/buy{ctrl_g}jMkMq")
    expect first.wait_for_exit(2s) == 0

    press(open(), "", "1/6 done")
    contents = read_file("plan.json") else panic("it was saved")
    outline = saved.decode(contents)
    expect mirrors.places_by_item(outline)[id_of(outline, "Buy paint")].size == 4
    expect not contents.contains("Get paint") and not contents.contains("Wash")
  })
}

test "refused merges leave the file byte for byte as it was" with scenarios {
  scenarios.run(main, autostart: false, () => {
    contents = file_with(typed_twice())
    write_file("plan.json", contents)
    program = open()
    press(program, "jjM", "Pick up an item first.")
    press(program, "jjjjjjmGM", "That's the item you're holding.")
    press(program, "kxgjjM", "A row is marked ✂.")
    press(program, "u", "nothing to undo")
    expect screen(program).contains("✂ Wash")
    program.type_text("q")
    expect program.wait_for_exit(2s) == 0 and read_file("plan.json") == contents
  })
}

test "the work is saved however the program ends" with scenarios {
  scenarios.run(main, autostart: false, () => {
    program = open()
    press(program, "\rSweep\r\r", "Sweep")
    ending = each("ctrl-c", "hangup", "term", "kill")
    match ending {
      "ctrl-c" => {
        program.type_text(ctrl_c)
        expect program.wait_for_exit(2s) == 130
      }
      "hangup" => program.signal(:hup)
      "term" => program.signal(:term)
      else => {
        wait(1s)
        program.signal(:kill)
      }
    }

    wait(1s)
    expect titles_in("plan.json") == ["Sweep"]
    expect has_left_the_screen(program) == (ending != "kill")
  })
}

test "two copies that edit one file at once both keep their work" with scenarios {
  scenarios.run(main, autostart: false, () => {
    write_file("unsaved-outline-1.json", "from last week")
    (first, second) = (open(), open())
    first.type_text("\rPaint\r\r")
    second.type_text("\rMow\r\r")
    wait(1s)
    expect (screen(first) + screen(second)).count("Not saved. Another program") == 1

    first.type_text("q")
    second.type_text("q")
    expect Set.of([first.wait_for_exit(2s), second.wait_for_exit(2s)]) == Set.of([0, 1])
    expect (titles_in("plan.json") + titles_in("unsaved-outline-2.json")).sorted()
      == ["Mow", "Paint"]
    expect read_file("unsaved-outline-1.json") == "from last week"
  })
}

test "a full disk is shown, and the save happens once there's room" with scenarios {
  scenarios.run(main, autostart: false, () => {
    program = open()
    main_host().edit_disk(disk => disk.free_bytes = 0)
    press(program, "\rSweep\r\r", "Not saved")
    main_host().edit_disk(disk => disk.free_bytes = 1 << 20)
    wait(1s)
    expect titles_in("plan.json") == ["Sweep"] and not screen(program).contains("Not saved")
  })
}

test "an outline that can't be saved anywhere is printed" with scenarios {
  scenarios.run(main, autostart: false, () => {
    program = open()
    main_host().edit_disk(disk => disk.free_bytes = 0)
    program.type_text("\rSweep\r\rq")
    expect program.wait_for_exit(2s) == 1
    expect program.terminal_output().contains(`"title": "Sweep"`)
  })
}

test "a file that isn't an outline is left alone" with scenarios {
  scenarios.run(main, autostart: false, () => {
    write_file("plan.json", "shopping list")
    result = run_command("plan.json")
    expect result.exit_code == 1 and result.stderr.contains("can't open the outline")
    expect read_file("plan.json") == "shopping list"
  })
}

test "it says so if there's no terminal" with scenarios {
  scenarios.run(main, autostart: false, () => {
    result = run_command("plan.json")
    expect result.exit_code == 1 and result.stderr.contains("can't use the terminal")
    expect read_file("plan.json") is none
  })
}

test "whatever fails during a save, the file holds the old outline or the new one" with scenarios {
  scenarios.run(main, autostart: false, () => {
    write_file("plan.json", only_paint)
    program = open()
    simulate(() => {
      program.type_text("\rMow\r\rq")
      wait(2s)
    })

    exit_code = program.wait_for_exit(1m)
    titles = titles_in("plan.json")
    expect titles == ["Paint", "Mow"] or (titles == ["Paint"] and exit_code != 0)
  })
}

test "E exports the zoomed branch to a new file, and --export prints it all" with scenarios {
  scenarios.run(main, autostart: false, () => {
    expect run_command("plan.json --export").exit_code == 1

    write_file("outline-1.txt", "from last week")
    program = open()
    press(program, "\rMow\rHouse\r\tPaint\r\rhzE", "Exported to outline-2.txt")
    expect read_file("outline-1.txt") == "from last week"
    expect read_file("outline-2.txt") == "- [ ] House (0/1)\n  - [ ] Paint\n"

    wait(1s)
    expect run_command("plan.json --export").stdout
      == "- [ ] Mow\n- [ ] House (0/1)\n  - [ ] Paint\n"
    expect read_file("outline-3.txt") is none

    main_host().edit_disk(disk => disk.free_bytes = 0)
    press(program, "E", "Not exported")
  })
}

test "a file isn't made or rewritten until there's a change" with scenarios {
  scenarios.run(main, autostart: false, () => {
    contents: Text? = each(none, "", two_projects)
    if contents is some(text) { write_file("plan.json", text) }
    program = open()
    program.type_text("jkmzZ")
    wait(1s)
    program.type_text("q")
    expect program.wait_for_exit(2s) == 0 and read_file("plan.json") == contents
  })
}

test "a change is saved within about half a second, even if keys keep coming" with scenarios {
  scenarios.run(main, autostart: false, () => {
    write_file("plan.json", two_projects)
    program = open()

    // An undo has to be saved too, though it leads back to what was loaded.
    for (key, titles) in [("d", "Mow"), ("u", "House Mow")] {
      program.type_text(key)
      for _ in 0..6 {
        wait(100ms)
        program.type_text("g")
      }

      expect titles_in("plan.json").join(" ") == titles
    }
  })
}

test "a change just before Ctrl-Z is in the file while the program is suspended" with scenarios {
  scenarios.run(main, autostart: false, () => {
    write_file("plan.json", two_projects)
    program = open()
    program.type_text("d{ctrl_z}")
    wait(1s)
    expect has_left_the_screen(program) and titles_in("plan.json") == ["Mow"]
  })
}

// The event loop has control keys of its own, which keys.stet doesn't list.
test "no control key keeps a change from being saved, in a list, a title or help" with scenarios {
  scenarios.run(main, autostart: false, () => {
    write_file("plan.json", two_projects)
    program = open()
    program.type_text("d" + each("", "e", "?", "/"))
    program.type_bytes([u8(each(0..32))])
    wait(600ms)
    expect titles_in("plan.json") == ["Mow"]
  })
}

test "a title that's being typed is never saved, and nor is its indent" with scenarios {
  scenarios.run(main, autostart: false, () => {
    write_file("plan.json", two_projects)
    program = open()
    press(program, each("Go\tlawn", "Ge\t lawn"), "lawn")
    wait(1s)
    program.type_text(ctrl_c)
    expect program.wait_for_exit(2s) == 130 and read_file("plan.json") == two_projects
  })
}

test "a fold comes back after a restart, and a zoom hides nothing from the file" with scenarios {
  scenarios.run(main, autostart: false, () => {
    write_file("plan.json", two_projects)
    first = open()
    first.type_text("fjzq")
    expect first.wait_for_exit(2s) == 0

    second = open()
    press(second, "", "▸ [ ] House")
    expect screen(second).count("Mow") == 1
  })
}

test "a file that's edited elsewhere meanwhile is kept, and so is the work here" with scenarios {
  scenarios.run(main, autostart: false, () => {
    write_file("plan.json", two_projects)
    program = open()
    write_file("plan.json", "their work")
    press(program, "d", "Not saved. Another program")
    if each(true, false) { program.type_text("q") } else { program.signal(:hup) }
    wait(1s)
    expect read_file("plan.json") == "their work"
    expect titles_in("unsaved-outline-1.json") == ["Mow"]
  })
}

test "saved work that's then replaced or removed elsewhere is noticed, and kept" with scenarios {
  scenarios.run(main, autostart: false, () => {
    write_file("plan.json", two_projects)
    program = open()
    program.type_text("GoTaxes\r\r")
    wait(1s)
    theirs: Text? = each(two_projects, "", none)
    if theirs is some(text) {
      write_file("plan.json", text)
    } else {
      main_host().edit_disk(disk => _ = disk.files.swap_remove("plan.json"))
    }

    // Nothing is left to save after any of these.
    for key in each("", "k", "du").chars {
      program.type_text("{key}")
      wait(1s)
      expect screen(program).contains("Not saved. Another program")
    }

    program.type_text("q")
    expect program.wait_for_exit(2s) == 1 and read_file("plan.json") == theirs
    expect titles_in("unsaved-outline-1.json") == ["House", "Mow", "Taxes"]
  })
}

test "a run that has changed nothing leaves nothing behind, whatever others write" with scenarios {
  scenarios.run(main, autostart: false, () => {
    write_file("plan.json", two_projects)
    program = open()
    write_file("plan.json", "their work")
    program.type_text("j")
    wait(1s)
    program.type_text("q")
    expect program.wait_for_exit(2s) == 0 and read_file("unsaved-outline-1.json") is none
  })
}

test "a file with a loop is refused, with the item's id, and left alone" with scenarios {
  scenarios.run(main, autostart: false, () => {
    looped = two_projects.replace(`"Mow"`, `"Mow","children":[{"id":1}]`)
    write_file("plan.json", looped)
    result = run_command(each("plan.json", "plan.json --export"))
    expect result.exit_code == 1 and result.stderr.contains("item 1 is inside itself")
    expect read_file("plan.json") == looped
  })
}

test "a wrong command line exits with 2" with scenarios {
  scenarios.run(main, autostart: false, () => {
    expect run_command(each("", "plan.json other.json", "plan.json --nonsense")).exit_code == 2
  })
}

test "a row that's cut and never put stays in the file, byte for byte" with scenarios {
  scenarios.run(main, autostart: false, () => {
    write_file("plan.json", file_with(house_and_garden()))
    program = open()
    program.type_text(each("x", "xGx"))
    wait(1s)
    if each(true, false) { program.type_text("q") } else { program.signal(:hup) }
    wait(1s)
    expect has_left_the_screen(program) and read_file("plan.json") == file_with(house_and_garden())
  })
}

test "on a new file both lists are empty, and their keys make no file" with scenarios {
  scenarios.run(main, autostart: false, () => {
    program = open()
    press(program, "/\r{ctrl_g}{ctrl_t}", "Everything:")
    expect screen(program).contains("Nothing found.")
    press(program, "\t\r{ctrl_g}{ctrl_t}", "To do:")
    expect screen(program).contains("Nothing found.")
    press(program, escape, "Nothing here yet")
    program.type_text("q")
    expect program.wait_for_exit(2s) == 0 and read_file("plan.json") is none
  })
}

test "searching, and a jump that opens nothing, leave the file byte for byte" with scenarios {
  scenarios.run(main, autostart: false, () => {
    write_file("plan.json", file_with(house_and_garden()))
    program = open()
    press(program, "/PAINT\t", "1 found")
    press(program, each(escape, "\r", ctrl_g), "q quit")
    wait(1s)
    program.type_text("q")
    expect program.wait_for_exit(2s) == 0
      and read_file("plan.json") == file_with(house_and_garden())
  })
}

test "a jump's folds are saved, and so is a tick while its list is still open" with scenarios {
  scenarios.run(main, autostart: false, () => {
    write_file("plan.json", file_with(house_and_garden()))
    first = open()
    first.type_text("fjf")
    wait(1s)
    first.type_text("/mow\r/paint{ctrl_t}")
    wait(1s)
    first.signal(:kill)

    second = open()
    press(second, "", "▸ [-] House")
    expect screen(second).contains("▾ [ ] Garden")
  })
}

// Types each run of keys at once, with this long between them, and quits.
fn titles_after(runs: [Str], gap: Duration = 30ms) -> List<Text> {
  write_file("plan.json", paint_and_mow)
  program = open()
  for keys in runs {
    program.type_text(keys)
    wait(gap)
  }

  wait(1s)
  program.type_text("q")
  expect program.wait_for_exit(2s) == 0
  titles_in("plan.json")
}

test "Esc cancels a title even if another key is right behind it" with scenarios {
  scenarios.run(main, autostart: false, () => {
    expect titles_after(["e{ctrl_u}Bu{escape}", "j", "oMilk\r{escape}"])
      == ["Buy paint", "Mow", "Milk"]
    expect titles_after(["e{ctrl_u}Bu", "{escape}j", "oMilk\r{escape}"])
      == ["Buy paint", "Mow", "Milk"]
    expect titles_after(["e{ctrl_u}Bu", "{escape}\r", "Milk\r\r"]) == ["Buy paint", "Milk", "Mow"]
  })
}

test "Esc and a key that comes with it are two keys, in the outline, a list or help"
    with scenarios {
  scenarios.run(main, autostart: false, () => {
    (opening, together) = (each("", "/buy", "?"), each("{escape}j", "{escape}{down}"))
    expect titles_after([opening, together, "e!\r"]) == ["Buy paint", "Mow!"]
    expect titles_after([opening, together, "d"]) == ["Buy paint"]
  })
}

test "Alt with an arrow moves a row if it's sent as one sequence" with scenarios {
  scenarios.run(main, autostart: false, () => {
    expect titles_after([alt_down]) == ["Mow", "Buy paint"]
  })
}

test "Ctrl-W, and Ctrl or Alt with an arrow, edit a title by words" with scenarios {
  scenarios.run(main, autostart: false, () => {
    expect titles_after(["e{ctrl_w}X\r"])[0] == "Buy X"
    (word_left, word_right) = each((ctrl_left, ctrl_right), (alt_left, alt_right))
    expect titles_after(["e{word_left}X\r"])[0] == "Buy Xpaint"
    expect titles_after(["e{ctrl_a}{word_right}X\r"])[0] == "BuyX paint"
  })
}

// Zooms in, opens a title, a list, the help or nothing, and presses Esc. The keys come after the
// gap.
fn after_escape(opening: Str, gap: Duration, keys: [u8]) -> (Text, Text?) {
  main_host().edit_disk(disk => disk.files.clear())
  write_file("plan.json", file_with(house_and_garden()))
  program = open()
  program.type_text("jmkz{opening}{escape}")
  wait(gap)
  program.type_bytes(keys)
  wait(2s)
  shown = screen(program)
  program.signal(:kill)
  (shown, read_file("plan.json"))
}

const openings: List<Text> = ["", "e{ctrl_u}Bu", "oBu", "/bru", "?"]

test "Esc and any key but [ or O do the same together as they do far apart" with scenarios {
  set_time_limit(120s)

  single = List.filled_by(128, code => "{Char(u8(code))}").filter(key => key is not "[" | "O")
  keys = single + ["é", up, application_down, alt_down, delete, shift_tab, pasted("d")]
  (opening, key) = (each(openings), each(keys))
  scenarios.run(main, autostart: false, () => {
    expect after_escape(opening, 0s, key) == after_escape(opening, 1s, key)
  })
}

// Some of these keys, with the Esc, look like the start of a terminal's reply to a query.
test "Esc closes what's open, whichever two keys are right behind it" with scenarios {
  opening = each(openings)
  keys = each("P", "]", "_", "X", "^", "N") + each("1", ">", "!", "G", "l")
  scenarios.run(main, autostart: false, () => {
    (shown, saved_text) = after_escape(opening, each(0s, 30ms), "{keys}\r\r")
    expect shown.contains("q quit") and not shown.contains("Esc closes this")
    expect shown.contains("› House") == (opening != "")
    expect saved_text is some(text) and text.contains("Paint") and not text.contains("Bu")
  })
}

fn mode_of(path: Path) -> Int? {
  main_host().run_function(() => file_details.metadata(path, false)?.mode catch _ { none })
}

test "a rescue file is private, and the outline and an export keep their modes" with scenarios {
  scenarios.run(main, autostart: false, () => {
    write_file("private/plan.json", paint_and_mow)
    main_host()
      .run_function(
        () => {
          file_details.chmod("private", 0o700)
          file_details.chmod("private/plan.json", 0o600)
        } catch e {
          panic("{e}")
        }
      )

    (first, second) = (open("private/plan.json"), open("private/plan.json"))
    first.type_text(" Eq")
    expect first.wait_for_exit(2s) == 0
    second.type_text("e!\rq")
    expect second.wait_for_exit(2s) == 1

    expect titles_in("unsaved-outline-1.json") == ["Buy paint!", "Mow"]
    expect run_command("private/plan.json --export").stdout == "- [x] Buy paint\n- [ ] Mow\n"
    expect mode_of("private/plan.json") == 0o600 and mode_of("outline-1.txt") == 0o644
    expect mode_of("unsaved-outline-1.json") == 0o600
  })
}
