// What a terminal sends for the keys that the tests type. Enter is "\r", and Tab is "\t".
pub const escape = "\x1b"
pub const backspace = "\x7f"
pub const ctrl_c = "\x03"
pub const ctrl_l = "\x0c"
pub const shift_tab = "\x1b[Z"
pub const up_arrow = "\x1b[A"
pub const down_arrow = "\x1b[B"
pub const right_arrow = "\x1b[C"
pub const left_arrow = "\x1b[D"
pub const page_up = "\x1b[5~"
pub const page_down = "\x1b[6~"
pub const f5 = "\x1b[15~"
pub const paste = "\x1b[200~pasted\x1b[201~"
