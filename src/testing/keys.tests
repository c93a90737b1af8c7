// What a terminal sends for each key. Tests write Enter as \r, a line feed as \n and Tab as \t.

pub const up = "\x1b[A"
pub const down = "\x1b[B"
pub const right = "\x1b[C"
pub const left = "\x1b[D"
pub const home = "\x1b[H"
pub const end = "\x1b[F"
pub const page_up = "\x1b[5~"
pub const page_down = "\x1b[6~"
pub const shift_tab = "\x1b[Z"
pub const backspace = "\x7f"
pub const escape = "\x1b"
pub const ctrl_c = "\x03"
pub const ctrl_u = "\x15"  // This empties a text input.

pub fn pasted(text: Str) -> Text { "\x1b[200~{text}\x1b[201~" }
