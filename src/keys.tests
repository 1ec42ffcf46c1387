// What a terminal sends for each key that isn't text, and the keys that fill in the water fields.
pub const enter = "\r"
pub const tab = "\t"
pub const shift_tab = "\x1b[Z"
pub const escape = "\x1b"
pub const backspace = "\x7f"
pub const delete = "\x1b[3~"
pub const up = "\x1b[A"
pub const down = "\x1b[B"
pub const right = "\x1b[C"
pub const left = "\x1b[D"
pub const home = "\x1b[H"
pub const end = "\x1b[F"
pub const page_up = "\x1b[5~"
pub const page_down = "\x1b[6~"
pub const f2 = "\x1bOQ"

pub const ctrl_c = "\x03"
pub const ctrl_l = "\x0c"
pub const ctrl_u = "\x15"
pub const ctrl_z = "\x1a"

// Some terminals send these for Backspace, Enter and Down.
pub const ctrl_h = "\x08"
pub const line_feed = "\n"
pub const keypad_enter = "\x1bOM"
pub const application_down = "\x1bOB"

pub fn paste(text: Str) -> Text { "\x1b[200~{text}\x1b[201~" }

// What a terminal can send for a key that isn't text, whether or not the key has a name.
pub fn special_keys(modifiers: Int) -> List<Text> {
  var keys = List.filled_by(32, code => "{Char(u8(code))}")
  for number in 1..=34 { keys.push("\x1b[{number};{modifiers}~") }
  for letter in "ABCDEFGHPQRSZ".chars {
    keys.extend(["\x1b[{letter}", "\x1bO{letter}", "\x1b[1;{modifiers}{letter}"])
  }

  keys
}

// Types these into a form that has just opened, and goes on to the first machine's pumping at
// 00:00. The default levels suit the example station. A field whose value is 0 is passed over.
pub fn water(
  upper: Int = 1_000_000,
  lower: Int = 1_400_000,
  inflows: (Int, Int) = (0, 0),
  open_standby: Int = 0,
  reserve: Int = 0,
) -> Text {
  readings = "{upper}{enter}{entry(inflows.0)}{lower}{enter}{entry(inflows.1)}"
  if open_standby == 0 and reserve == 0 { return readings }
  "{readings}{up}{up}{entry(open_standby)}{entry(reserve)}"
}

fn entry(value: Int) -> Text {
  if value == 0 { enter } else { "{value}{enter}" }
}
