// Filling the form from the previous day's declaration with c.
import json
import ./desk {
  Desk, disk_with, edit_declaration, open_app, single_spaced, stopped_clock, write_file,
}
import ./keys { end, enter, escape, page_down, right, tab, up, water }
import ./plan { Plan }
import ./samples { declaration_file, example_plan, example_station, station_file }
import ./station { Station }

with Fs, Disk, FileInfo, FileControl = disk_with(example_station), Clock = stopped_clock()

// Declares 9 January at the example station, and returns what that carries into the 10th.
fn declare_busy_day() -> Plan {
  var desk = Desk.open(water(inflows: (1000, -500), open_standby: 20_000, reserve: 900_000))
  _ = desk.press("{enter}{enter}100{enter.repeat(16)}{right}150{enter}{right}{tab}50")
  expect desk.press("s").contains("Saved as")

  var next = copy desk.app.form.plan
  next.set(:level(:upper), 976_000)
  next.set(:level(:lower), 1_436_000)
  next.set(:open_standby, 55_000)
  next
}

const carried = "Carried over from Sat 9 Jan 2027."
const replacing_entries = "Replace the entries?"

test "c fills a blank form from the previous day's declaration, and drafts it" {
  expected = declare_busy_day()
  var desk = Desk.open(date: "2027-01-10")
  screen = desk.press("c")
  expect screen.contains(carried) and screen.contains("c carry  s declare  q quit")
  desk.expect_verdict(
    "Can't keep 18:00: 150 MW of generation on Unit 1.",
    "With all standby called, the upper lake would end the day 38,000 m³ below its reserve.",
  )
  expect desk.app.form.plan == expected and open_app("2027-01-10").form.plan == expected
}

test "c only replaces entries after a y, and one u brings them back" {
  expected = declare_busy_day()
  var desk =
    Desk.open(each("800000{enter}", "{page_down}{up}1{enter}", "{end}{tab}1{enter}"), "2027-01-10")
  before = copy desk.app.form.plan
  expect desk.press("c").contains(replacing_entries)
  expect not desk.press(each("n", escape)).contains(replacing_entries)
  expect desk.app.form.plan == before
  expect desk.press("cy").contains(carried) and desk.app.form.plan == expected
  _ = desk.press("u")
  expect desk.app.form.plan == before and open_app("2027-01-10").form.plan == before
}

test "c asks nothing once every entry has been undone" {
  _ = Desk.open("{water()}s", "2027-02-01")
  desk = Desk.open("5{enter}uc", "2027-02-02")
  expect desk.screen.contains("Carried over from Mon 1 Feb 2027.")
  desk.expect_plan(example_plan())
}

test "c says if the declaration is missing, unreadable or damaged, and changes nothing" {
  _ = declare_busy_day()
  saved = Fs.files.swap_remove(declaration_file())?.utf8_lossy() else panic("it was declared")
  (path, text, reason) = each(
    ("pass/elsewhere", saved, "there's no declaration for Sat 9 Jan 2027"),
    ("{declaration_file()}/in_a_folder", saved, "folder"),
    (declaration_file(), "{saved.first_bytes(999)}", "declarations/2027-01-09.json is damaged"),
    (declaration_file(), saved.replace("reserve_m3", "reserv_m3"), "is damaged"),
    (declaration_file(), saved.replace("01-09", "01-08"), "is damaged: it's for another date"),
  )
  write_file(path, text)

  var desk = Desk.open(each("", "800000{enter}"), "2027-01-10")
  (before, files) = (copy desk.app.form.plan, copy Fs.files)
  screen = single_spaced(desk.press("c"))
  expect screen.contains("Can't carry over: ") and screen.contains(reason)
  expect not screen.contains(replacing_entries)
    and desk.app.form.plan == before
    and Fs.files == files
}

test "c refuses a declaration that has lost an hour, or has one twice" {
  _ = Desk.open("{water()}{right}{right}10fs", "2027-02-01")
  change = each(0..4)
  edit_declaration("2027-02-01", (edit saved) => match change {
    0 => saved.hours.remove_range(10, 14)
    1 => saved.hours.remove_range(0, 1)
    2 => saved.hours.remove_range(0, 23)
    else => saved.hours.insert(10, saved.hours[10])
  })

  var desk = Desk.open(each("", "800000{enter}"), "2027-02-02")
  (before, files) = (copy desk.app.form.plan, copy Fs.files)
  screen = desk.press("c")
  expect screen.contains("Can't carry over: declarations/2027-02-01.json is damaged")
  expect not screen.contains(replacing_entries)
    and desk.app.form.plan == before
    and Fs.files == files
}

test "a machine that's missing from some hours gets 0 there, without a word" {
  _ = Desk.open("{water()}{tab}{right}{right}10fs", "2027-02-01")
  edit_declaration("2027-02-01", (edit saved) => {
    for hour in 10..14 { saved.hours[hour].machines.truncate(1) }
  })

  desk = Desk.open("c", "2027-02-02")
  expect single_spaced(desk.screen).contains("called. Carried over from Mon 1 Feb 2027. tab unit")
  var expected = example_plan([(1, :standby, 10, 0, 10), (1, :standby, 10, 14, 24)])
  expected.set(:open_standby, 168_000)
  desk.expect_plan(expected)
}

test "c goes by the declaration as it is at the y" {
  _ = declare_busy_day()
  var desk = Desk.open(date: "2027-01-10"), earlier = Desk.open()
  expect desk.press("800000{enter}c").contains(replacing_entries)
  expect earlier.press("1000001sy").contains("Saved as")
  expect desk.press("y").contains("Upper     976,001")

  _ = desk.press("uc")
  _ = Fs.files.swap_remove(declaration_file())
  screen = desk.press("y")
  expect screen.contains("there's no declaration") and screen.contains("Upper     800,000")
}

test "c goes by the station as it is at that key, and names a machine that has gone" {
  _ = declare_busy_day()
  var desk = Desk.open(date: "2027-01-10")
  write_file(station_file, example_station.replace("Unit 2", "Unit 3"))
  screen = desk.press("c")
  expect screen.contains(carried) and screen.contains("Gone from the station, so left out: Unit 2.")
  expect desk.app.form.plan.hours[19][1].standby == 0 and desk.app.form.plan.open_standby == 55_000
  _ = desk.press("u")
  expect desk.app.form.plan.is_blank()
}

test "c carries the water even if every machine has gone, and names them all" {
  _ = Desk.open("{water()}5{tab}6s", "2027-02-01")
  write_file(station_file, example_station.replace("Unit", "Set"))
  desk = Desk.open("c", "2027-02-02")
  expect desk.screen.contains("Gone from the station, so left out: Unit 1, Unit 2.")
  plan = desk.app.form.plan
  expect plan.get(:level(:upper)) == 1_005_850 and plan.get(:level(:lower)) == 1_394_150
  expect plan.hours == example_plan().hours
}

test "c leaves out a machine that has gone even if the form has entries for it, and can be undone" {
  _ = declare_busy_day()
  var desk = Desk.open(date: "2027-01-10"), smaller = Station.from_json(example_station)
  _ = desk.press("{page_down}{tab}5{enter}")
  before = copy desk.app.form.plan
  smaller.machines.truncate(1)
  write_file(station_file, json.encode(smaller))
  expect desk.press("cy").contains("left out: Unit 2.")
  expect not desk.wait().contains("out of date") and desk.app.form.plan.station == smaller
  expect open_app("2027-01-10").form.plan == desk.app.form.plan

  expect desk.press("us").contains(`there are entries for "Unit 2"`)
    and desk.app.form.plan == before
}

test "c goes by the form's station, with a warning, while the file is of no use" {
  expected = declare_busy_day()
  var desk = Desk.open(date: "2027-01-10")
  source =
    each(example_station.replace("lakes", "seas"), example_station.replace("Zurich", "London"))
  write_file(station_file, source)
  expect desk.press("c").contains("This form may be out of date") and desk.app.form.plan == expected
}

test "the calendar's first day has none to carry over" {
  var desk = Desk.open(date: "0000-01-01")
  expect desk.press("c").contains("the calendar has no earlier day")
}

// Carries a day over, and checks the first machine's pumping from 00:00 on.
fn carried_into(date: Str, pumping: [Int]) -> Desk {
  var desk = Desk.open("c", date)
  expect desk.app.form.plan.hours[..pumping.size].map(duties => Int(duties[0].pump)) == pumping
  desk
}

const rising_night = "{water()}{enter}10{enter}20{enter}30{enter}"

test "an hour that comes twice is filled twice, and its first is carried on" {
  var first = Desk.open("{rising_night}s", "2027-10-30")
  var second = carried_into("2027-10-31", [0, 10, 20, 20, 30, 0])
  expect second.press("{page_down}{enter}{enter}{enter}25s").contains(" 02:00b   25 ")
  _ = carried_into("2027-11-01", [0, 10, 20, 30, 0])
}

test "an hour that's skipped is dropped, and is 0 on the day after" {
  var first = Desk.open("{rising_night}s", "2027-03-27")
  var second = carried_into("2027-03-28", [0, 10, 30, 0])
  _ = second.press("s")
  _ = carried_into("2027-03-29", [0, 10, 0, 30, 0])
}

test "c names the hour that the day before skipped" {
  _ = Desk.open("{water()}s", "2027-03-27")
  var short = Desk.open("c", "2027-03-28")
  expect short.screen.contains("Carried over") and not short.screen.contains("It had no")
  _ = short.press("{page_down}{right}{right}5fs")

  var next = Desk.open("c", "2027-03-29")
  expect next.screen.contains(" Carried over from Sun 28 Mar 2027.")
  expect next.screen.contains(" It had no 02:00, so that hour is 0.")
  expect next.app.form.plan.open_standby == 78_200
  expect next.app.form.plan.hours.map(duties => Int(duties[0].standby))
    == [5, 5, 0] + List.filled(21, 5)
}
