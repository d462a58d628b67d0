// What a terminal sends for each key that isn't a plain character. The tests in src/ use these, as
// the scripts do.

pub const up = "\x1b[A"
pub const down = "\x1b[B"
pub const right = "\x1b[C"
pub const left = "\x1b[D"
pub const home = "\x1b[H"
pub const end = "\x1b[F"
pub const page_up = "\x1b[5~"
pub const page_down = "\x1b[6~"
pub const back_tab = "\x1b[Z"
pub const escape = "\x1b"
pub const ctrl_c = "\x03"

// The screen's columns and rows are counted from 1.
pub fn click(column: Int, row: Int) -> Text { "\x1b[<0;{column};{row}M" }
pub fn wheel_down(column: Int, row: Int) -> Text { "\x1b[<65;{column};{row}M" }
