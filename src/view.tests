// What the screen shows, and what each key does.
import ./desk { Desk, disk_with, stopped_clock, write_declaration, write_file }
import ./keys {
  backspace, ctrl_c, ctrl_l, ctrl_u, ctrl_z, delete, down, end, enter, escape, f2, home, left,
  page_down, page_up, paste, right, shift_tab, special_keys, tab, up, water,
}
import ./samples {
  anna, berta, example_plan, example_station, plan_with, small_station_text, station_file,
}

with Fs, Disk, FileInfo, FileControl = disk_with(small_station_text()), Clock = stopped_clock()

test "the form opens on the next day, and asks for the levels" {
  var desk = Desk.open()
  screen = desk.screen
  expect screen.contains("Sat 9 Jan 2027, Toy") and screen.contains("upper lake's level is missing")
}

test "keys fill in the plan, find the promise that breaks, and cut it back" {
  var desk = Desk.open()
  expect desk.press("{water(500, 500)}{right}40{enter}r{tab}{right}20{enter}")
    .contains("Can't keep 02:00: 20 MW of standby")
  expect desk.press("{home}b").contains("Berta, standby at 02:00: 0 to 11 MW fits.")
  expect desk.press("m").contains("Every promise can be kept")
  expect desk.app.form.plan
    == plan_with([(anna(0, :generate), 40), (anna(1, :generate), 40), (berta(2, :standby), 11)])
  expect desk.press("u").contains("Can't keep 02:00")
  expect desk.press(delete).contains("Every promise can be kept")
}

const readme: Str = embed "../README.md"

test "the README's first day runs as it's shown" {
  write_file(station_file, example_station)
  var desk = Desk.open("{water(700_000)}{right}150{enter}r{right}150{enter}b", "2030-01-09")
  expect readme.contains(desk.screen.lines().map(line => line.trim_end()).join("\n"))
  expect desk.press("ms").contains("Saved as declarations/2030-01-09.json")
  expect desk.app.form.plan.get(anna(2, :standby)) == 141
}

test "a slip inside a number is refused, and neither dropped nor obeyed" {
  var desk = Desk.open()
  typed = each("1.5", "2m", "2c", paste("1{enter}2"))
  expect desk.press("{water(500, 500)}{typed}{enter}").contains("isn't a whole number")
  expect not desk.press(escape).contains("isn't a whole number")
  expect desk.app.form.plan == plan_with([])
}

test "pasting a whole column doesn't hide the form, or why it's refused" {
  var desk = Desk.open()
  screen = desk.press("{water(500, 500)}{paste("10\n".repeat(24))}{enter}")
  expect screen.contains("isn't a whole number") and screen.contains(" 05:00 ")
}

test "nothing that's pasted hides the hours or a warning" (
  piece: Text,
  count: u8,
  has_lines: Bool,
) {
  var desk = Desk.open()
  Fs.free_bytes = 0
  _ = desk.press(water(500, 500))
  desk.session.send_event(:paste("{piece}{if has_lines { "\n" } else { "" }}".repeat(count)))
  for screen in [desk.press(""), desk.press(enter)] {
    expect screen.contains(" 05:00 ") and screen.contains("The draft isn't saved")
  }
}

test "q doesn't drop a number that's refused" {
  var desk = Desk.open()
  expect desk.press("{water(500, 500)}1.5q").contains("isn't a whole number")
    and not desk.session.has_quit()
  _ = desk.press(escape)
  _ = desk.press("q")
  expect desk.session.has_quit()
}

const all_keys: List<Text> = [
  "0",
  "7",
  "9999",
  "-",
  "r",
  "f",
  "m",
  "u",
  "b",
  "c",
  "s",
  "y",
  enter,
  tab,
  escape,
  backspace,
  delete,
  up,
  down,
  right,
  left,
  home,
  end,
  page_up,
  page_down,
]

test "any keys work on a screen of any size" (columns: u8, rows: u8, choices: [u8; 12]) {
  write_declaration(plan_with([]), "2027-01-08")
  var desk = Desk.open(size: (Int(columns), Int(rows)))
  _ = desk.press(water(500, 500))
  for choice in choices { _ = desk.press(all_keys[choice % all_keys.size]) }
  expect not desk.session.has_quit()
}

test "the key help lists f, on one line, wherever it works" {
  (keys, help) = each(
    ("", "tab unit  r ditto  f fill  m max  u undo  b broken  c carry  s declare  q quit"),
    ("{water()}3", "enter enter it  escape cancel  f fill  s declare  q quit"),
    ("3", "enter enter it  escape cancel  s declare  q quit"),
  )
  write_file(station_file, example_station)
  var desk = Desk.open(keys)
  expect desk.screen.lines()[23].trim() == help
}

test "Shift-Tab enters the number and goes to the previous machine, or round to the last" {
  write_file(station_file, example_station)
  var desk = Desk.open("{water()}{each(tab, shift_tab)}1{shift_tab}2{enter}")
  desk.expect_plan(example_plan([(1, :pump, 1, 0, 1), (0, :pump, 2, 0, 1)]))
}

test "a key that the form doesn't use is a slip that shows, until it's removed" {
  write_file(station_file, example_station)
  var desk = Desk.open(water())
  expect desk.press("3{each(ctrl_u, f2)}4").contains("pumping at 00:00 = 3?4:")
  expect desk.press(enter).contains(`"3?4" isn't a whole number.`)
  desk.expect_plan(example_plan())
  _ = desk.press("{backspace}{backspace}4{enter}")
  desk.expect_plan(example_plan([(0, :pump, 34, 0, 1)]))
}

test "with no number being typed, a key that the form doesn't use does nothing" {
  write_file(station_file, example_station)
  var desk = Desk.open("{water()}{right}{right}{page_down}30f")
  before = desk.screen
  expect desk.press(f2) == before
}

test "any key but Ctrl-C, Ctrl-L and Ctrl-Z ends a number, or is a slip that Backspace removes" {
  write_file(station_file, example_station)
  var desk = Desk.open(each("", page_down))
  for key in special_keys(each(1, 2, 5, 8)) {
    if key == ctrl_c or key == ctrl_l or key == ctrl_z { continue }
    screen = desk.press("3{key}")
    if desk.app.form.is_typing() {
      expect screen.contains(" = 3?:")
      expect desk.press(backspace).contains(" = 3:")
    }

    _ = desk.press("{backspace}u")
  }
}
