// What a terminal sends for the keys that aren't letters, digits or punctuation.

pub const up = "\x1b[A"
pub const down = "\x1b[B"
pub const right = "\x1b[C"
pub const left = "\x1b[D"
pub const home = "\x1b[H"
pub const application_up = "\x1bOA"  // Some terminals send this for Up.

pub const shift_up = "\x1b[1;2A"
pub const shift_down = "\x1b[1;2B"
pub const shift_right = "\x1b[1;2C"
pub const shift_left = "\x1b[1;2D"
pub const shift_home = "\x1b[1;2H"

pub const escape = "\x1b"
pub const backspace = "\x7f"
pub const delete = "\x1b[3~"
pub const enter = "\r"
pub const tab = "\t"

pub fn ctrl(letter: u8) -> Text { "{Char(letter - 'a' + 1)}" }
pub fn alt(key: Str) -> Text { escape + key }

// A terminal numbers the ways of holding Shift, Alt, Ctrl and Super from 1 to 16. `key` is one of
// the arrows, or Home.
pub fn held_with(modifiers: Int, key: Str) -> Text { "\x1b[1;{modifiers}{key.last_bytes(1)}" }
pub fn delete_held_with(modifiers: Int) -> Text { "\x1b[3;{modifiers}~" }
