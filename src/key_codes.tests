// What a terminal sends for the keys that the tests press. Enter is "\r", and Tab is "\t".
pub const escape = "\x1b"
pub const backspace = "\x7f"
pub const delete = "\x1b[3~"
pub const shift_tab = "\x1b[Z"

pub const up = "\x1b[A"
pub const down = "\x1b[B"
pub const right = "\x1b[C"
pub const left = "\x1b[D"
pub const home = "\x1b[H"
pub const end = "\x1b[F"
pub const page_up = "\x1b[5~"
pub const page_down = "\x1b[6~"

// Some terminals send the arrows in this form.
pub const application_down = "\x1bOB"

pub const alt_up = "\x1b[1;3A"
pub const alt_down = "\x1b[1;3B"
pub const alt_right = "\x1b[1;3C"
pub const alt_left = "\x1b[1;3D"
pub const ctrl_right = "\x1b[1;5C"
pub const ctrl_left = "\x1b[1;5D"

pub const ctrl_a = "\x01"
pub const ctrl_c = "\x03"
pub const ctrl_g = "\x07"
pub const ctrl_r = "\x12"
pub const ctrl_t = "\x14"
pub const ctrl_u = "\x15"
pub const ctrl_w = "\x17"
pub const ctrl_z = "\x1a"

pub fn pasted(text: Str) -> Text { "\x1b[200~{text}\x1b[201~" }
