// What a generated visit to the desk is made of, for the tests of saving and undoing.
import ./key_codes

// What's pressed at the table, ending with the key that opens the desk.
pub table Opening | keys: Str {
  same            | "e"
  after_a_flash   | "ne"
  next_ring       | "\te"
  next_character  | "ce"
  ring_back       | "13\te"
  new             | "d"
}

// What's pressed at the desk.
pub table Stroke | keys: Str {
  letter         | "o"
  space          | " "
  hard_space     | "\u{a0}"
  wide           | "猫"
  emoji          | "🐸"
  half_flag      | "🇫"
  accent         | "\u{301}"
  divider        | "\rnext"
  enter          | "\r"
  back           | key_codes.left
  rub_out        | key_codes.backspace
  slide_on       | key_codes.shift_right
  slide_down     | key_codes.shift_down
  add_pose       | key_codes.ctrl_n
  drop_pose      | key_codes.ctrl_d
  next_pose      | "\t"
  undo           | key_codes.ctrl_z
  save           | key_codes.ctrl_s
}
