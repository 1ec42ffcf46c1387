// Declaring a day with s, and the questions that come first.
import json
import random
import ./desk { Desk, declared_pumping, disk_with, open_app, stopped_clock, write_file }
import ./keys { backspace, enter, escape, home, page_up, right, up, water }
import ./model
import ./plan { Plan, Service }
import ./samples {
  anna, declaration_file, example_station, moment_of, small_station_text, station_file,
}
import ./station { Lake }

with Fs, Disk, FileInfo, FileControl = disk_with(small_station_text()), Clock = stopped_clock()

test "a day that can't be kept isn't declared, and its first broken promise is selected" {
  var desk = Desk.open()
  expect desk.press("s").contains("Nothing was declared")
  screen = desk.press("{water(500, 500)}{right}50{enter}rrr{home}s")
  expect screen.contains("Can't keep 02:00") and screen.contains("Not declared")
  expect desk.app.form.cursor.field == anna(2, :generate) and not Fs.files.has(declaration_file())
}

test "a number that's still being typed is declared too, or else nothing is" {
  var desk = Desk.open()
  expect desk.press("{water(500, 500)}12.s").contains("isn't a whole number")
    and not Fs.files.has(declaration_file())
  expect desk.press("{backspace}s").contains("Saved as declarations/2027-01-09.json")
  expect declared_pumping(0) == 12 and open_app().standing() == :declared
}

test "a declaration is only replaced after y, and is out of date until then" {
  var desk = Desk.open()
  expect desk.press("{water(500, 500)}12s13{enter}").contains("Declaration is out of date")
  expect open_app().standing() == :outdated
  expect desk.press("s9{enter}").contains("Replace the declaration?")
  expect desk.press("n").contains("Declaration is out of date") and declared_pumping(0) == 12
  expect desk.press("sy").contains("Declared")
  expect declared_pumping(0) == 13 and declared_pumping(1) == 0
}

test "a declaration that appears while the form is open is only replaced after y too" {
  var desk = Desk.open(water(500, 500))
  write_file(declaration_file(), "sent by hand")
  expect desk.press("s").contains("Replace the declaration?")
  expect Fs.files[declaration_file()] == "sent by hand".bytes
}

const last_second = "2027-01-08T23:59:59+01:00"
const midnight = "2027-01-09T00:00:00+01:00"
const begun = "The day has already begun."
const replacing = "Replace the declaration?"

test "a day is declared at once in the last second before it begins" {
  write_file(station_file, example_station)
  var desk = Desk.open("{water(700_000)}100")
  Clock.ms = moment_of(last_second).ms()
  expect desk.press("s").contains("Saved as") and declared_pumping(0) == 100
}

test "a day that has begun takes a y, and one y also replaces its declaration" {
  write_file(station_file, example_station)
  var desk = Desk.open("{water(700_000)}100")
  Clock.ms = moment_of(midnight).ms()
  question = desk.press("s")
  expect question.contains(begun) and not question.contains(replacing)
  expect not desk.press(each("n", escape)).contains(begun) and not Fs.files.has(declaration_file())
  expect desk.press("y").contains("Not declared") and not Fs.files.has(declaration_file())
  expect desk.press("{backspace}sy").contains("Saved as") and declared_pumping(0) == 100

  both = desk.press("90s")
  expect both.contains(begun) and both.contains(replacing) and declared_pumping(0) == 100
  expect desk.press("y").contains("Saved as") and declared_pumping(0) == 90
}

test "a day that has begun and can't be kept is refused with no question" {
  write_file(station_file, example_station)
  var desk = Desk.open("{water(700_000)}1000")
  Clock.ms = moment_of(midnight).ms()
  screen = desk.press("s")
  expect screen.contains("Nothing was declared") and not screen.contains(begun)
}

test "a y to replacing doesn't declare a day that has begun since the question" {
  write_file(station_file, example_station)
  var desk = Desk.open("{water(700_000)}100s90")
  Clock.ms = moment_of(last_second).ms()
  expect not desk.press("s").contains(begun)
  Clock.ms = moment_of(midnight).ms()
  both = desk.press("y")
  expect both.contains(begun) and both.contains(replacing) and declared_pumping(0) == 100
  expect desk.press("y").contains("Saved as") and declared_pumping(0) == 90
}

test "a y to a day that has begun doesn't replace a declaration that has appeared since" {
  write_file(station_file, example_station)
  var desk = Desk.open("{water(700_000)}100")
  Clock.ms = moment_of(midnight).ms()
  _ = desk.press("s")
  write_file(declaration_file(), "sent by hand")
  both = desk.press("y")
  expect both.contains(begun) and both.contains(replacing)
  expect Fs.files[declaration_file()] == "sent by hand".bytes
  expect desk.press("y").contains("Saved as") and declared_pumping(0) == 100
}

test "once the day has begun, only a y to a screen that says so changes the declaration" (
  seed: u64,
) {
  var rng = random.new(seed), desk = Desk.open(water(500, 500))
  for _ in 0..20 {
    was_told = desk.screen.contains(begun)
    before = copy Fs.files.get(declaration_file())

    // The clock may be set back as well as run on.
    offset_ms = [-1, 0, 1, -86_400_000, 86_400_000][rng.below(5)]
    Clock.ms = moment_of(midnight).ms() + offset_ms
    key = ["s", "s", "y", "y", "n", "1{enter}", enter, escape][rng.below(8)]
    _ = desk.press(key)
    if offset_ms >= 0 and Fs.files.get(declaration_file()) != before {
      expect key == "y" and was_told
    }
  }
}

test "a declaration that can't be saved isn't reported as saved, and can be tried again" {
  var desk = Desk.open("{water(500, 500)}12s13{enter}")
  Fs.free_bytes = 0
  expect desk.press("sy").contains("Can't save the declaration") and declared_pumping(0) == 12
  expect desk.press(right).contains("Saving the declaration failed")
  Fs.free_bytes = 1_000_000
  expect desk.press("sy").contains("Declared") and declared_pumping(0) == 13
}

test "a power cut leaves the old or the new files, and the new if they were reported as saved" {
  var desk = Desk.open("{water(500, 500)}12s13")
  Disk.power_loss_after = each(0..16)
  _ = desk.press("sy")
  Disk.restart(each(0..4))

  drafted = open_app().form.plan.get(anna(0, :pump))
  expect drafted == 13 or (drafted == 12 and desk.app.drafter.failure is not none)

  // If the disk had already stopped when the folder was read, no save was tried.
  unsaved: Standing = if desk.app.refresh_failure is none { :failed } else { :outdated }
  expect declared_pumping(0) == 13 or (declared_pumping(0) == 12 and desk.app.standing() == unsaved)
}

// This types one column after another. Page Up only gets back to the top from the first few hours.
fn keys_for(plan: Plan) -> Text {
  var keys = ""
  for reading in [plan.readings.upper, plan.readings.lower] {
    keys.add("{reading.level else panic("both levels are in")}{enter}{reading.inflow}{enter}")
  }

  keys.add("{up}{up}{plan.open_standby}{enter}{plan.reserve}{enter}")
  for machine in 0..plan.station.machines.size {
    for service in Service.all {
      for duties in plan.hours { keys.add("{duties[machine].power(service)}{enter}") }
      keys.add("{page_up}{right}")
    }
  }

  keys
}

test "a typed day is declared as it was typed, exactly if the model can keep it" (
  seed: u64,
  has_inflow: Bool,
) {
  var typed = copy model.drawn_plans(seed, 1)[0]
  if not has_inflow {
    // Few of these small lakes can take a whole day's inflow.
    for lake in Lake.all { typed.set(:inflow(lake), 0) }
  }

  write_file(station_file, json.encode(typed.station))
  var desk = Desk.open()
  screen = desk.press("{keys_for(typed)}s")
  whole_day = model.lengthened(typed, 24, repeats: false)
  expect open_app().form.plan == whole_day
  if model.first_failed(whole_day) is none {
    expect screen.contains("Saved as")
    expect Fs.files[declaration_file()].utf8_lossy().words().list().join("")
      == model.declaration(whole_day, "2027-01-09", model.clock_times(0, 24, 1))
  } else {
    expect screen.contains("Nothing was declared") and not Fs.files.has(declaration_file())
  }
}
