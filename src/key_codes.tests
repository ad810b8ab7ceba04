// What a terminal sends for the keys that the tests press. Enter is "\r", and Tab is "\t".
pub const escape = "\x1b"
pub const backspace = "\x7f"
pub const delete = "\x1b[3~"
pub const shift_tab = "\x1b[Z"

pub const up = "\x1b[A"
pub const down = "\x1b[B"
pub const right = "\x1b[C"
pub const left = "\x1b[D"
pub const home = "\x1b[H"
pub const end = "\x1b[F"
pub const page_up = "\x1b[5~"
pub const page_down = "\x1b[6~"

pub const alt_up = "\x1b[1;3A"
pub const alt_down = "\x1b[1;3B"

pub const ctrl_g = "\x07"
pub const ctrl_r = "\x12"
pub const ctrl_t = "\x14"
pub const ctrl_u = "\x15"

pub fn pasted(text: Str) -> Text { "\x1b[200~{text}\x1b[201~" }
