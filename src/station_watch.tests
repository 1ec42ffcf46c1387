// A station file that changes while the form is open.
import json
import random
import ./desk { Desk, declared_pumping, disk_with, open_app, stopped_clock, write_file }
import ./keys { enter, escape, right, tab, water }
import ./samples {
  anna, berta, declaration_file, example_plan, example_station, moment_of, plan_with, small_station,
  small_station_text, station_file,
}
import ./station { Station }

with Fs, Disk, FileInfo, FileControl = disk_with(small_station_text()), Clock = stopped_clock()

fn edit_station(change: fn(edit Station)) {
  var station = small_station()
  change(edit station)
  write_file(station_file, json.encode(station))
}

test "derating a machine puts its declaration out of date" {
  var desk = Desk.open()
  expect desk.press("{water(500, 500)}40s").contains("Declared")
  edit_station((edit station) => station.machines[0].pump.max_mw = 39)
  expect open_app().standing() == :outdated
}

test "a change to the station while the form is open counts, even after undo" {
  var desk = Desk.open("{water(500, 500)}40{enter}1{enter}")
  change = each(0..3)
  edit_station((edit station) => match change {
    0 => station.machines[0].pump.max_mw = 39
    1 => station.machines[0].pump.m3_per_mwh = 12
    else => station.lakes.upper.max_m3 = 619
  })

  screen = desk.press("s")
  expect screen.contains("Can't keep 00:00: 40 MW of pumping on Anna")
  expect screen.contains("station.json has changed")
    and desk.app.form.cursor.field == anna(0, :pump)
  screen_after_undo = desk.press("us")
  expect screen_after_undo.contains("Nothing was declared") and not Fs.files.has(declaration_file())
  expect not screen_after_undo.contains("station.json has changed")
}

test "the next number goes where it would have, after a change to the station" {
  var desk = Desk.open("{water(500, 500)}{tab}11{enter}")
  edit_station((edit station) => station.machines.reverse())
  _ = desk.press("s12{enter}")
  expect desk.app.form.plan.moved_to(small_station())
    == plan_with([(berta(0, :pump), 11), (berta(1, :pump), 12)])
}

test "a change to the station counts even while the form waits for y" {
  var desk = Desk.open()
  expect desk.press("{water(500, 500)}12s13s").contains("Replace the declaration?")
  edit_station((edit station) => station.machines[0].pump.max_mw = 12)
  expect desk.press("y").contains("Nothing was declared") and declared_pumping(0) == 12
}

test "a change to the station counts at the y for a day that has begun too" {
  var desk = Desk.open()
  Clock.ms = moment_of("2027-01-09T00:00:00+01:00").ms()
  expect desk.press("{water(500, 500)}13s").contains("The day has already begun.")
  edit_station((edit station) => station.machines[0].pump.max_mw = 12)
  expect desk.press("y").contains("Nothing was declared") and not Fs.files.has(declaration_file())
}

test "a day that only the changed station can keep is declared, with each machine's own entries" {
  var desk = Desk.open()
  expect desk.press("{water(500, 500)}{tab}21{enter}22").contains("Can't keep 00:00")
  edit_station((edit station) => {
    station.machines.reverse()
    station.machines[0].pump.max_mw = 22
  })

  expect desk.press("s").contains("Saved as") and declared_pumping(1) == 22
  expect open_app().form.plan == desk.app.form.plan and open_app().standing() == :declared
}

test "nothing is declared or lost while the station's file doesn't fit the form" {
  var desk = Desk.open(water(500, 500))
  original = small_station_text()
  (source, reason) = each(
    ("torn", "station.json: "),
    (original.replace("Anna", "Clara"), "there are entries for Anna"),
    (original.replace("Zurich", "London"), "another time zone"),
  )
  write_file(station_file, source)
  expect desk.press("12s").contains(reason) and not Fs.files.has(declaration_file())
  expect desk.app.form.plan == plan_with([(anna(0, :pump), 12)])

  write_file(station_file, original)
  expect desk.press("s").contains("Saved as") and declared_pumping(0) == 12
}

test "a number that's being typed stays with its machine when the station changes" {
  var desk = Desk.open("{water(500, 500)}{tab}1")
  edit_station((edit station) => station.machines.reverse())
  expect desk.wait().contains("station.json has changed")
  _ = desk.press("2{enter}")
  expect desk.app.form.plan.moved_to(small_station()) == plan_with([(berta(0, :pump), 12)])
}

test "a number that's being typed for a machine that has gone isn't given to another" {
  var desk = Desk.open("{water(500, 500)}{tab}1")
  edit_station((edit station) => station.machines[1].name = "Clara")
  expect desk.wait().contains("there are entries for Berta")
  _ = desk.press(escape)
  expect desk.wait().contains("station.json has changed")
  expect desk.app.form.plan.moved_to(small_station()) == plan_with([])
}

test "when the selected machine goes, the first is selected, and undo ends" {
  write_file(station_file, example_station)
  var desk = Desk.open("{water()}5{enter}{tab}{right}", "2027-02-01")
  var smaller = Station.from_json(example_station)
  smaller.machines.truncate(1)
  write_file(station_file, json.encode(smaller))
  screen = desk.wait()
  expect screen.contains("station.json has changed")
    and screen.contains("Unit 1, generation at 01:00")
  expect desk.press("u").contains("There's nothing to undo.")
  desk.expect_plan(example_plan([(0, :pump, 5, 0, 1)]).moved_to(smaller))
}

test "the form warns for as long as it can't read the station, and keeps its undo" {
  var desk = Desk.open("{water(500, 500)}12s")
  write_file(station_file, "torn")
  expect desk.wait().contains("This form may be out of date: station.json: ")
  expect desk.press(right).contains("This form may be") and desk.app.standing() == :outdated

  edit_station((edit _station) => {})
  expect not desk.wait().contains("out of date") and desk.app.standing() == :declared
  _ = desk.press("u")
  expect desk.app.form.plan == plan_with([])
}

test "within a second, an open form agrees with one that's opened afresh" (seed: u64) {
  var rng = random.new(seed), desk = Desk.open(water(500, 500))
  for _ in 0..10 {
    match rng.below(7) {
      0 => _ = desk.press("{rng.below(30)}{tab}")
      1 => _ = Fs.files.swap_remove(declaration_file())
      2 => write_file(declaration_file(), "sent by hand")
      3 => edit_station((edit station) => {
        station.machines[rng.below(2)].pump.max_mw = rng.below(40)
        station.lakes.upper.max_m3 -= rng.below(2)
        if rng.below(2) == 0 { station.machines.reverse() }
      })
      4 => {
        source = copy Fs.files[station_file]
        misfits = [source.replace("lakes", "seas"), source.replace("Zurich", "Vienna")]
        write_file(station_file, misfits[rng.below(2)])
        _ = desk.press("s")
        write_file(station_file, source)
      }
      else => _ = desk.press("sy{escape}")
    }

    _ = desk.wait()
    fresh = open_app()
    expect desk.app.standing() == fresh.standing() and desk.app.form.plan == fresh.form.plan
  }
}
