// What a terminal sends for each key. Tests write Tab as "\t" and Enter as "\r".
pub const up = "\x1b[A"
pub const down = "\x1b[B"
pub const right = "\x1b[C"
pub const home = "\x1b[H"
pub const end = "\x1b[F"
pub const page_up = "\x1b[5~"
pub const page_down = "\x1b[6~"
pub const shift_tab = "\x1b[Z"
pub const backspace = "\x7f"
pub const ctrl_c = "\x03"
pub const ctrl_l = "\x0c"
pub const clear_field = "\x15"  // This is Ctrl-U.

// A key that's sent together with this is read as that key with Alt.
pub const escape = "\x1b"

// Esc as some terminals spell it out, which other keys can follow at once.
pub const spelled_escape = "\x1b[27u"

// These turn the mouse wheel in the middle of a screen of 24 rows and 80 columns.
pub const wheel_up = "\x1b[<64;40;12M"
pub const wheel_down = "\x1b[<65;40;12M"

// Columns and rows are counted from 1.
pub fn click(column: Int, row: Int) -> Text { "\x1b[<0;{column};{row}M\x1b[<0;{column};{row}m" }

// In the form for a count, this goes from the term's years to the years to serve.
pub const to_serve = "\t\t\t\t"
