// What a terminal sends for each key that isn't plain text, for the other tests.
pub const up = "\x1b[A"
pub const down = "\x1b[B"
pub const right = "\x1b[C"
pub const left = "\x1b[D"
pub const page_up = "\x1b[5~"
pub const page_down = "\x1b[6~"
pub const shift_up = "\x1b[1;2A"
pub const shift_down = "\x1b[1;2B"
pub const shift_right = "\x1b[1;2C"
pub const shift_left = "\x1b[1;2D"
pub const shift_tab = "\x1b[Z"
pub const escape = "\x1b"
pub const backspace = "\x7f"
pub const ctrl_c = "\x03"
pub const ctrl_d = "\x04"
pub const ctrl_h = "\x08"
pub const ctrl_l = "\x0c"
pub const ctrl_n = "\x0e"
pub const ctrl_s = "\x13"
pub const ctrl_y = "\x19"
pub const ctrl_z = "\x1a"
