// Filling a power down with f.
import ./desk { Desk, disk_with, open_app, single_spaced, stopped_clock }
import ./keys { end, enter, home, left, page_down, right, tab, up, water }
import ./model
import ./samples { anna, declaration_file, example_plan, example_station }

with Fs, Disk, FileInfo, FileControl = disk_with(example_station), Clock = stopped_clock()

// From Unit 1's pumping at 00:00 to its standby at 06:00.
const to_morning_standby = "{right}{right}{page_down}"
const standby_block = "{water()}{to_morning_standby}30f"

// Goes to the last hour, and returns its row with single spaces.
fn Desk.last_row(edit self) -> Text {
  row = @press(end).lines().first_where(line => line.first_bytes(6).ends_with("23:00"))
  single_spaced(row else panic("the selected hour is shown"))
}

test "f fills the typed power down to the day's end, and that's drafted and declared" {
  var desk = Desk.open(standby_block)
  block = example_plan([(0, :standby, 30, 6, 24)])
  expect desk.screen.contains(" Filled 17 hours.")
  expect desk.app.form.cursor.field == anna(6, :standby)
  desk.expect_plan(block)
  expect desk.last_row().ends_with(" 632,800 1,000,000 1,400,000 1,767,200")
  expect not desk.screen.contains("Filled") and desk.press("s").contains("Saved as")
  expect Fs.files[declaration_file()].utf8_lossy().words().list().join("")
    == model.declaration(block, "2027-01-09", model.clock_times(0, 24, 1)).replace(" ", "")
}

test "filling 0 ends a block, and each fill takes one u" {
  var desk = Desk.open(standby_block)
  expect desk.press("{enter.repeat(14)}0f").contains(" Filled 3 hours.")
  desk.expect_plan(example_plan([(0, :standby, 30, 6, 20)]))
  expect desk.last_row().contains(" 714,400 1,000,000 ")
  _ = desk.press("u")
  desk.expect_plan(example_plan([(0, :standby, 30, 6, 24)]))
  _ = desk.press("u")
  desk.expect_plan(example_plan())
}

test "f cuts nothing to fit the water" {
  var desk = Desk.open("{water(700_000)}{right}{page_down.repeat(3)}100f")
  var expected = example_plan([(0, :generate, 100, 18, 24)])
  expected.set(:level(:upper), 700_000)
  desk.expect_plan(expected)
  expect desk.screen.contains(" Filled 5 hours.")
  desk.expect_verdict(
    "Can't keep 22:00: 100 MW of generation on Unit 1.",
    "The upper lake would end the hour 40,000 m³ below its minimum.",
  )
}

test "f counts the hours that it changes, and leaves the other services and machines alone" {
  var desk =
    Desk.open("{water()}{right}{enter.repeat(21)}50{up}{tab}40{enter}10{enter}40{enter}{right}60")
  _ = desk.press("{left}{up}{up}{up}")
  before = copy desk.app.form.plan
  expect desk.press("f").contains(" Filled 2 hours.")
  desk.expect_plan(example_plan([
    (1, :generate, 40, 20, 24),
    (1, :standby, 60, 23, 24),
    (0, :generate, 50, 21, 22),
  ]))
  desk.expect_verdict(
    "Can't keep 23:00: 60 MW of standby on Unit 2.",
    "Generation and standby come to 100 MW, and its turbine is rated for 90 MW.",
  )
  expect desk.last_row().starts_with("!23:00")
  _ = desk.press("u")
  desk.expect_plan(before)
  expect before.hours[21][1].generate == 10 and before.hours[23][1].generate == 0
}

test "f fills every later hour of a day on which the clocks change" {
  (date, count, volume) = each(("2027-10-31", 23, "1,126,000"), ("2027-03-28", 21, "1,115,500"))
  var desk = Desk.open(date: date)
  expect desk.press("{water()}{tab}{enter}10f").contains(" Filled {count} hours.")
  expect desk.app.form.plan.hours.map(duties => Int(duties[1].pump))
    == [0] + List.filled(count + 1, 10)
  expect desk.last_row().contains(" {volume} {volume} ")
}

test "an f that changes nothing leaves nothing to undo" {
  var desk = Desk.open(standby_block)
  expect desk.press(each("f", "30f")).contains(" Nothing to fill.")
  _ = desk.press("u")
  desk.expect_plan(example_plan())
}

test "f enters a number in the last hours, and one u takes it back" {
  (hour, notice) = each((23, " Nothing to fill."), (22, " Filled 1 hour."))
  var desk = Desk.open("{water()}{right}{right}{enter.repeat(hour)}20f")
  expect desk.screen.contains(notice)
  desk.expect_plan(example_plan([(0, :standby, 20, hour, 24)]))
  _ = desk.press("u")
  desk.expect_plan(example_plan())
}

test "f does nothing more if the number is refused" {
  var desk = Desk.open("{water()}5{enter}{up}")
  expect desk.press("12.5f").contains(`"12.5" isn't a whole number.`)
  desk.expect_plan(example_plan([(0, :pump, 5, 0, 1)]))
}

test "above the hours f is refused, and in a number there it's a slip" {
  var desk = Desk.open("{water()}{each(up, "{up}{up}", home, "{home}{right}")}")
  expect desk.press("f").contains("Only a power can be filled down.")
  expect desk.press("2f{enter}").contains(`"2f" isn't a whole number.`)
  desk.expect_plan(example_plan())
}

test "f works before the levels are in" {
  var desk = Desk.open("{page_down}{to_morning_standby}30f")
  expect desk.app.form.plan.hours == example_plan([(0, :standby, 30, 6, 24)]).hours
  expect desk.screen.contains("upper lake's level is missing")
  expect open_app().form.plan == desk.app.form.plan
}

test "f fills no hour if the machine is promised the other way in one, and names the first" {
  var desk = Desk.open("{water()}{enter.repeat(22)}90f{up.repeat(22)}{to_morning_standby}")
  expect desk.press("30f")
    .contains(" Nothing was filled: the machine is promised the other way at 22:00.")
  desk.expect_plan(example_plan([(0, :pump, 90, 22, 24), (0, :standby, 30, 6, 7)]))
  _ = desk.press("fu")
  desk.expect_plan(example_plan([(0, :pump, 90, 22, 24)]))
}

test "f does nothing while a question waits for its answer" {
  var desk = Desk.open("{water()}12s13s")
  expect desk.press("f").contains("Replace the declaration?")
  desk.expect_plan(example_plan([(0, :pump, 13, 0, 1)]))
}
