// The bytes that an xterm sends for each key that the tests press.

pub const ctrl_d = "\x04"
pub const ctrl_l = "\x0c"
pub const ctrl_q = "\x11"
pub const ctrl_u = "\x15"
pub const ctrl_y = "\x19"
pub const ctrl_z = "\x1a"

pub const escape = "\x1b"
pub const backspace = "\x7f"
pub const insert = "\x1b[2~"
pub const left = "\x1b[D"
pub const right = "\x1b[C"
pub const end = "\x1b[F"
pub const page_down = "\x1b[6~"
pub const keypad_enter = "\x1bOM"

pub const f1 = "\x1bOP"
pub const f2 = "\x1bOQ"
pub const f3 = "\x1bOR"
pub const f8 = "\x1b[19~"

// The built-in model lacks these two.
pub const f9 = "\x1b[20~"
pub const f12 = "\x1b[24~"

pub const paste_start = "\x1b[200~"
pub const paste_end = "\x1b[201~"

// One key of each kind, for generated tests.
pub table Keystroke | bytes: Str {
  ctrl_q            | ctrl_q
  letter            | "a"
  erase             | ctrl_u
  enter             | "\r"
  f1                | f1
  missing           | f12
  ctrl_l            | ctrl_l
  ignored           | page_down
  refused           | "鳥"
  escape            | escape
  ctrl_y            | ctrl_y
  ctrl_d            | ctrl_d
}
