// The bytes that a terminal sends for each key that isn't a printed character, and around a paste.
pub const up = "\x1b[A"
pub const down = "\x1b[B"
pub const left = "\x1b[D"
pub const right = "\x1b[C"
pub const escape = "\x1b"
pub const enter = "\r"
pub const tab = "\t"
pub const shift_tab = "\x1b[Z"
pub const ctrl_c = "\x03"
pub const paste_start = "\x1b[200~"
pub const paste_end = "\x1b[201~"
