// The verdict on the screen, and the keys that find and mend what it names.
import json
import ./desk { Desk, declared_pumping, disk_with, stopped_clock }
import ./keys { enter, home, page_down, page_up, right, tab, up, water }
import ./plan { Slot }
import ./samples { declaration_file, example_station }

with Fs, Disk, FileInfo, FileControl = disk_with(example_station), Clock = stopped_clock()

test "no cut is offered that would break the hours before the broken one" {
  var desk = Desk.open(water(3_000_000, 2_380_000, inflows: (10_000, 0)))
  screen = desk.press("{right}100{enter.repeat(4)}150{enter}150{enter}{page_up}")
  expect screen.contains("Can't keep 05:00") and screen.contains(" 00:00     0 ×      100 none ")

  before = copy desk.app.form.plan
  expect desk.press("m").contains("Nothing fits here") and desk.app.form.plan == before
}

const night_of_pumping = "140{enter}rrrr"

test "the night's pumping is named when the inflow overfills the lake later, and can be cut back" {
  var desk = Desk.open("{water(2_500_000, inflows: (8000, 0))}{night_of_pumping}")
  desk.expect_verdict(
    "Can't keep 04:00: 140 MW of pumping on Unit 1.",
    "The upper lake would end the 15:00 hour 6,000 m³ above its maximum.",
  )
  screen = desk.press(page_down)
  expect screen.contains("!15:00 ") and not desk.press("b").contains("!04:00 ")
  expect desk.screen.contains("Unit 1, pumping at 04:00: 0 to 10 MW fits.")
  expect desk.press("ms").contains("Saved as") and declared_pumping(4) == 10
}

test "a later promise is only named if withdrawing it is enough" {
  (mw, headline, excess) = each(
    (1, "Can't keep 04:00: 140 MW of pumping on Unit 1.", "15:00 hour 6,525"),
    (5, "Can't keep 05:00: 5 MW of pumping on Unit 2.", "14:00 hour 625"),
  )
  var desk = Desk.open("{water(2_500_000, inflows: (8000, 0))}{night_of_pumping}{tab}{mw}{enter}")
  desk.expect_verdict(headline, "The upper lake would end the {excess} m³ above its maximum.")
}

test "the night's pumping is named when the lower lake drains later" {
  var desk = Desk.open("{water(1_000_000, 800_000, inflows: (0, -8000))}{night_of_pumping}")
  desk.expect_verdict(
    "Can't keep 04:00: 140 MW of pumping on Unit 1.",
    "The lower lake would end the 15:00 hour 6,000 m³ below its minimum.",
  )
}

test "earlier standby is named before its hour's generation, and a refused s selects it" {
  var desk = Desk.open("{water(700_000, inflows: (-10_000, 0))}{enter}{right}50{right}100{home}")
  desk.expect_verdict(
    "Can't keep 01:00: 100 MW of standby on Unit 1.",
    "With all standby called, the upper lake would be 2,000 m³ below its minimum in the 19:00 hour.",
  )
  expect desk.press("s").contains("Nothing was declared") and not Fs.files.has(declaration_file())
  expect desk.app.form.cursor.field == :power(Slot { hour: 1, machine: 0, service: :standby })
}

test "the inflow is blamed if withdrawing every earlier promise isn't enough" {
  var desk = Desk.open("{water(2_900_000, inflows: (8000, 0))}1{enter}")
  desk.expect_verdict(
    "Can't keep 12:00: the plan doesn't offset the inflow.",
    "The upper lake would end the hour 4,540 m³ above its maximum.",
  )
}

fn declared_volume(name: Str) -> Int? {
  json.parse(Fs.files[declaration_file()]).at(name).opt_int()
}

test "the open standby counts in the columns, the verdict, the room and the declaration" {
  var desk = Desk.open("{water(700_000, open_standby: 102_000)}{right}150{enter}r")
  expect desk.screen.lines().any(line => {
    line.starts_with(" 00:00") and line.contains(" 496,000   598,000 1,502,000 1,604,000")
  })

  desk.expect_verdict(
    "Can't keep 01:00: 150 MW of generation on Unit 1.",
    "With all standby called, the upper lake would be 6,000 m³ below its minimum.",
  )
  expect desk.press("bms").contains("Saved as") and desk.app.form.plan.hours[1][0].generate == 141
  expect declared_volume("open_standby_m3") == 102_000 and declared_volume("reserve_m3") is none
}

test "the open standby may take the upper lake to its minimum" {
  var desk = Desk.open(water(700_000))
  expect desk.screen.contains(" Open standby, m³            0 0 +300,000")
  expect desk.press("{up}{up}300000{enter}").contains("Every promise can be kept.")
}

test "open standby that passes a limit at the start isn't mended by pumping, and is selected" {
  (keys, reason) = each(
    (water(700_000, open_standby: 300_001), "upper lake would be 1 m³ below its minimum"),
    (
      water(700_000, 2_500_000, open_standby: 100_001),
      "lower lake would be 1 m³ above its maximum",
    ),
  )
  var desk = Desk.open("{keys}{each(0, 140)}{enter}{each("b", "s")}")
  desk.expect_verdict("Can't keep the open standby.", "With all standby called, the {reason}.")
  expect desk.app.form.cursor.field == :open_standby and not Fs.files.has(declaration_file())
}

test "the open standby is selected when it and the inflow break an hour" {
  var desk = Desk.open(water(700_000, inflows: (-10_000, 0), open_standby: 102_000))
  desk.expect_verdict(
    "Can't keep 19:00: the plan doesn't offset the open standby.",
    "With all standby called, the upper lake would be 2,000 m³ below its minimum.",
  )
  expect desk.press("s").contains("Nothing was declared") and not Fs.files.has(declaration_file())
  expect desk.app.form.cursor.field == :open_standby
}

// Unit 1 generates 150 MW at 18:00, and has 100 MW of standby at 19:00.
fn evening_with_reserve(reserve: Int) -> Desk {
  Desk.open("{water(reserve: reserve)}{enter.repeat(18)}{right}150{enter}{right}100{enter}")
}

test "standby that would use the reserve is named, and can be cut back" {
  var desk = evening_with_reserve(850_000)
  desk.expect_verdict(
    "Can't keep 19:00: 100 MW of standby on Unit 1.",
    "With all standby called, the upper lake would end the day 20,000 m³ below its reserve.",
  )
  expect desk.screen.contains("!23:00 ")
  expect desk.press("bms").contains("Saved as") and desk.app.form.plan.hours[19][0].standby == 70
  expect declared_volume("reserve_m3") == 850_000 and declared_volume("open_standby_m3") is none
}

test "generation is named if the schedule alone would use the reserve" {
  var desk = evening_with_reserve(900_000)
  desk.expect_verdict(
    "Can't keep 18:00: 150 MW of generation on Unit 1.",
    "The upper lake would end the day 2,000 m³ below its reserve.",
  )
}

test "the reserve is selected if withdrawing every promise isn't enough" {
  var desk = evening_with_reserve(1_100_000)
  desk.expect_verdict(
    "Can't keep the reserve: the plan doesn't pump enough.",
    "The upper lake would end the day 202,000 m³ below its reserve.",
  )
  _ = desk.press(each("b", "s"))
  expect desk.app.form.cursor.field == :reserve and not Fs.files.has(declaration_file())
  expect desk.press(enter).contains(" 00:00     0 +140 ")
}

test "a reserve above the upper lake's maximum is blamed on the pumping" {
  Desk.open(water(reserve: 5_000_000), "2027-02-01").expect_verdict(
    "Can't keep the reserve: the plan doesn't pump enough.",
    "The upper lake would end the day 4,000,000 m³ below its reserve.",
  )
}
