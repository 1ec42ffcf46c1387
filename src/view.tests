// What the screen shows, and what each key does.
import io
import random
import ./declaration
import ./desk { Desk, disk_with, open_app, stopped_clock, write_file }
import ./draft
import ./keys {
  backspace, ctrl_c, ctrl_l, ctrl_u, ctrl_z, delete, down, end, enter, escape, f2, home, left,
  page_down, page_up, paste, right, shift_tab, special_keys, tab, up, water,
}
import ./samples {
  alpine_day, anna, berta, declaration_file, draft_file, example_plan, example_station, plan_with,
  small_station_text, station_file,
}

with Fs, Disk, FileInfo, FileControl = disk_with(small_station_text()), Clock = stopped_clock()

test "the form opens on the next day, and asks for the levels" {
  var desk = Desk.open()
  screen = desk.screen
  expect screen.contains("Sat 9 Jan 2027, Toy") and screen.contains("upper lake's level is missing")
}

test "keys fill in the plan, find the promise that breaks, and cut it back" {
  var desk = Desk.open()
  expect desk.press("{water(500, 500)}{right}40{enter}r{tab}{right}20{enter}")
    .contains("Can't keep 02:00: 20 MW of standby")
  expect desk.press("{home}b").contains("Berta, standby at 02:00: 0 to 11 MW fits.")
  expect desk.press("m").contains("Every promise can be kept")
  expect desk.app.form.plan
    == plan_with([(anna(0, :generate), 40), (anna(1, :generate), 40), (berta(2, :standby), 11)])
  expect desk.press("u").contains("Can't keep 02:00")
  expect desk.press(delete).contains("Every promise can be kept")
}

test "a slip inside a number is refused, and neither dropped nor obeyed" {
  var desk = Desk.open()
  typed = each("1.5", "2m", "2c", paste("1{enter}2"))
  expect desk.press("{water(500, 500)}{typed}{enter}").contains("isn't a whole number")
  expect not desk.press(escape).contains("isn't a whole number")
  expect desk.app.form.plan == plan_with([])
}

test "pasting a whole column doesn't hide the form, or why it's refused" {
  var desk = Desk.open()
  screen = desk.press("{water(500, 500)}{paste("10\n".repeat(24))}{enter}")
  expect screen.contains("isn't a whole number") and screen.contains(" 05:00 ")
}

test "nothing that's pasted hides the hours or a warning" (
  piece: Text,
  count: u8,
  has_lines: Bool,
) {
  var desk = Desk.open()
  Fs.free_bytes = 0
  _ = desk.press(water(500, 500))
  desk.session.send_event(:paste("{piece}{if has_lines { "\n" } else { "" }}".repeat(count)))
  for screen in [desk.press(""), desk.press(enter)] {
    expect screen.contains(" 05:00 ") and screen.contains("The draft isn't saved")
  }
}

test "q doesn't drop a number that's refused" {
  var desk = Desk.open()
  expect desk.press("{water(500, 500)}1.5q").contains("isn't a whole number")
    and not desk.session.has_quit()
  _ = desk.press(escape)
  _ = desk.press("q")
  expect desk.session.has_quit()
}

const all_keys: List<Text> = [
  "0",
  "7",
  "9999",
  "-",
  "r",
  "f",
  "m",
  "u",
  "b",
  "c",
  "s",
  "y",
  enter,
  tab,
  escape,
  backspace,
  delete,
  up,
  down,
  right,
  left,
  home,
  end,
  page_up,
  page_down,
]

test "any keys work on a screen of any size" (columns: u8, rows: u8, choices: [u8; 12]) {
  write_file(
    declaration_file("2027-01-08"),
    declaration.encode(plan_with([]), alpine_day("2027-01-08")),
  )
  var desk = Desk.open(size: (Int(columns), Int(rows)))
  _ = desk.press(water(500, 500))
  for choice in choices { _ = desk.press(all_keys[choice % all_keys.size]) }
  expect not desk.session.has_quit()
}

test "the draft catches up once the disk has room again" {
  var desk = Desk.open()
  Fs.free_bytes = 0
  expect desk.press(water(500, 500)).contains("The draft isn't saved")
  Fs.free_bytes = 1_000_000
  expect not desk.press(right).contains("The draft isn't saved")
  expect open_app().form.plan == plan_with([])
}

// Opens a blank form at the example station, and types these keys.
fn at_example(keys: Str) -> Desk {
  write_file(station_file, example_station)
  var desk = Desk.open(keys)
  desk
}

test "the open standby and the reserve are drafted and undone, and have to be typed" {
  var desk = Desk.open(water(500, 500, open_standby: 7, reserve: 8))
  expect open_app().form.plan == plan_with([(:open_standby, 7), (:reserve, 8)])
  expect desk.press("u").contains("Reserve: 0 to 493 m³ fits.")
  expect desk.press("u").contains("Open standby: 0 to 400 m³ fits.")
  expect desk.press("m").contains("has to be typed") and open_app().form.plan == plan_with([])
}

test "the key help lists f, on one line, wherever it works" {
  (keys, help) = each(
    ("", "tab unit  r ditto  f fill  m max  u undo  b broken  c carry  s declare  q quit"),
    ("{water()}3", "enter enter it  escape cancel  f fill  s declare  q quit"),
    ("3", "enter enter it  escape cancel  s declare  q quit"),
  )
  var desk = at_example(keys)
  expect desk.screen.lines()[23].trim() == help
}

test "Shift-Tab enters the number and goes to the previous machine, or round to the last" {
  var desk = at_example("{water()}{each(tab, shift_tab)}1{shift_tab}2{enter}")
  desk.expect_plan(example_plan([(1, :pump, 1, 0, 1), (0, :pump, 2, 0, 1)]))
}

test "a key that the form doesn't use is a slip that shows, until it's removed" {
  var desk = at_example(water())
  expect desk.press("3{each(ctrl_u, f2)}4").contains("pumping at 00:00 = 3?4:")
  expect desk.press(enter).contains(`"3?4" isn't a whole number.`)
  desk.expect_plan(example_plan())
  _ = desk.press("{backspace}{backspace}4{enter}")
  desk.expect_plan(example_plan([(0, :pump, 34, 0, 1)]))
}

test "with no number being typed, a key that the form doesn't use does nothing" {
  var desk = at_example("{water()}{right}{right}{page_down}30f")
  before = desk.screen
  expect desk.press(f2) == before
}

test "any key but Ctrl-C, Ctrl-L and Ctrl-Z ends a number, or is a slip that Backspace removes" {
  var desk = at_example(each("", page_down))
  for key in special_keys(each(1, 2, 5, 8)) {
    if key == ctrl_c or key == ctrl_l or key == ctrl_z { continue }
    screen = desk.press("3{key}")
    if desk.app.form.is_typing() {
      expect screen.contains(" = 3?:")
      expect desk.press(backspace).contains(" = 3:")
    }

    _ = desk.press("{backspace}u")
  }
}

// Opens this day at the example station, and types these keys.
fn example_on(date: Str, keys: Str) -> Desk {
  write_file(station_file, example_station)
  var desk = Desk.open(keys, date)
  desk
}

// The name and the contents of each file beside the draft, leaving out a save's hidden ones.
fn files_beside_draft() -> List<(Text, List<u8>)> {
  Fs.files.filter_map((path, text) => {
    is_kept = path.starts_with("pass/drafts/") and path != draft_file() and not path.contains("/.")
    if is_kept { some(("{path.trim_prefix("pass/")}", copy text)) } else { none }
  })
}

test "a key keeps and names the draft that it replaces, exactly if someone else wrote that" (
  seed: u64,
) {
  write_file(
    declaration_file("2027-01-08"),
    declaration.encode(plan_with([]), alpine_day("2027-01-08")),
  )
  var rng = random.new(seed), desk = Desk.open(), theirs: List<u8>? = none
  for step in 0..30 {
    match rng.below(8) {
      0 => {
        write_file(draft_file(), draft.encode(plan_with([(:reserve, 100 + step)])))
        theirs = Fs.files[draft_file()]
      }
      1 => {
        _ = Fs.files.swap_remove(draft_file())
        theirs = none
      }
      2 => (desk, theirs) = (Desk.open(), none)
      3 => Fs.free_bytes = [0, 1_000_000, 1_000_000][rng.below(3)]
      else => {
        before = files_beside_draft()
        screen = desk.press(
          ["{step}{enter}", "{page_down}{step}f", "u", "cy", "{step}s", enter][rng.below(6)]
            + escape
        )
        added = files_beside_draft().filter(file => not before.has(file))
        expect files_beside_draft().size == before.size + added.size
        if theirs is some(text) and Fs.files[draft_file()] != text {
          expect added is [(name, kept)] and kept == text and screen.contains(name)
          theirs = none
        } else {
          expect added.is_empty()
        }
      }
    }
  }
}

test "another draft survives a failure or a power cut at any point in a save" {
  var desk = Desk.open(water(500, 500))
  io.save("pass/drafts/2027-01-09.json", "theirs")
  (change, is_power_cut) = (each(0..24), each(false, true))
  if is_power_cut { Disk.power_loss_after = change } else { Disk.failing_changes = [change] }
  screen = desk.press("5{enter}")
  if is_power_cut { Disk.restart(each(0..3)) }

  if Fs.files[draft_file()] == "theirs".bytes {
    expect screen.contains("The draft isn't saved")
  } else {
    expect files_beside_draft() is [(name, kept)]
      and kept == "theirs".bytes
      and screen.contains(name)
  }
}

test "another draft is kept once, however often the save is tried" {
  var desk = Desk.open(water(500, 500))
  write_file(draft_file(), "theirs")
  Fs.free_bytes = 100
  expect desk.press("5{enter}6{enter}").contains("The draft isn't saved")
  Fs.free_bytes = 1_000_000
  expect not desk.press(enter).contains("The draft isn't saved") and files_beside_draft().size == 1
}
