// A day that's declared again after the next one was carried from it.
import random
import ./desk { Desk, disk_with, edit_declaration, stopped_clock, write_declaration, write_file }
import ./keys { down, end, enter, escape, home, page_down, right, up, water }
import ./samples {
  declaration_file, draft_file, example_plan, example_station, plan_with, small_station_text,
  station_file,
}

with Fs, Disk, FileInfo, FileControl = disk_with(example_station), Clock = stopped_clock()

const has_changed = "Mon 1 Feb 2027 has changed since it was carried over."
const check_next_day = "Check Tue 2 Feb 2027, which is already planned."

// Opens 2 February, which is declared, after the day that it was carried from has been changed.
fn day_promised_twice() -> Desk {
  _ = Desk.open("{water()}s", "2027-02-01")
  _ = Desk.open("c{page_down}{right}30fs", "2027-02-02")
  screen = Desk.open("{page_down}{right}{right}30fsy", "2027-02-01").screen
  expect screen.contains("Saved as") and screen.contains(check_next_day)
  Desk.open(date: "2027-02-02")
}

test "a carried day warns that the day before has changed, until it starts from the new volumes" {
  var desk = day_promised_twice()
  screen = desk.screen
  expect screen.contains(has_changed)
  expect screen.contains("c would give levels 1,000,000 and 1,400,000, open standby 489,600 m³.")
  expect screen.contains("Declared") and screen.contains("Every promise can be kept.")
  expect desk.app.form.plan == example_plan([(0, :generate, 30, 0, 24)])

  expect not desk.press("{page_down}{up}{up}489600{enter}").contains(has_changed)
  desk.expect_verdict(
    "Can't keep 05:00: 30 MW of generation on Unit 1.",
    "With all standby called, the upper lake would be 12,000 m³ below its minimum.",
  )
  expect desk.press("u").contains(has_changed)
}

test "c accepts the new volumes until it's undone, and s accepts them for good" {
  var desk = day_promised_twice()
  declared = copy Fs.files[declaration_file("2027-02-02")]
  expect not desk.press("cy").contains(has_changed)
  expect desk.press("u").contains(has_changed)
    and Desk.open(date: "2027-02-02").screen.contains(has_changed)
  for screen in [desk.press("s"), Desk.open(date: "2027-02-02").screen] {
    expect screen.contains("Declared") and not screen.contains(has_changed)
  }

  expect Fs.files[declaration_file("2027-02-02")] == declared
}

test "neither a corrected level nor a change that ends with the same volumes gives a warning" {
  at_eight = "{right}{enter.repeat(8)}"
  _ = Desk.open("{water()}{at_eight}10s", "2027-02-01")
  expect not Desk.open("c990000{enter}", "2027-02-02").screen.contains(has_changed)
  screen = Desk.open("{page_down}{at_eight}0{enter}10sy", "2027-02-01").screen
  expect screen.contains("Saved as") and not screen.contains(check_next_day)
  expect not Desk.open(date: "2027-02-02").screen.contains(has_changed)
}

// The upper level, the lower level and the open standby.
type Water = (Int, Int, Int)

test "a day warns exactly if the one before ends with volumes that it neither starts from nor accepted" (
  seed: u64,
) {
  write_file(station_file, small_station_text())
  var rng = random.new(seed), desk = Desk.open()
  var ending: Water? = none, accepted: Water? = none

  // For each change that can be undone, whether it was a c, and what was accepted before it.
  var changes = List<(Bool, Water?)>()
  for _ in 0..30 {
    before = copy desk.app.form.plan
    match rng.below(9) {
      0 | 1 => {
        (upper, lower, open) = (500 + rng.below(2), 500 + rng.below(2), rng.below(2))
        eve = plan_with([(:level(:upper), upper), (:level(:lower), lower), (:open_standby, open)])
        write_declaration(eve, "2027-01-08")
        ending = (upper, lower, open)
      }
      2 => {
        if Fs.files.swap_remove(declaration_file("2027-01-08")) is some(text)
            and rng.below(2) == 0 {
          write_file(declaration_file("2027-01-08"), text.replace("T10:", "T11:"))
        }

        ending = none
      }
      3 | 4 => {
        _ = desk.press("cy{escape}")
        if ending is not none { changes.push((true, replace(edit accepted, ending))) }
      }
      5 => {
        (moves, least) = [("", 500), (down, 500), ("{down}{down}", 0)][rng.below(3)]
        _ = desk.press("{home}{moves}{least + rng.below(2)}{enter}")
        if desk.app.form.plan != before { changes.push((false, accepted)) }
      }
      6 => {
        _ = desk.press("u")
        if changes.pop() is some((true, earlier)) { accepted = earlier }
      }
      7 => {
        _ = desk.press("sy{escape}")
        if accepted is not none and ending is not none { accepted = ending }
      }
      else => (desk, changes) = (Desk.open(), [])
    }

    now = copy desk.app.form.plan
    is_stale = accepted is not none
      and ending != accepted
      and ending is some((upper, lower, open))
      and (now.get(:level(:upper)) != upper
        or now.get(:level(:lower)) != lower
        or now.open_standby != open)
    expect desk.wait().contains("has changed since it was carried over") == is_stale
  }
}

test "the next day is pointed out exactly if it's planned, and other final volumes are replaced" {
  (replaced, next) =
    (each("", "{water()}s", "{water()}1s"), each("drafts", "declarations", "elsewhere"))
  _ = Desk.open(replaced, "2027-02-01")
  write_file("pass/{next}/2027-02-02.json", [])
  screen =
    Desk.open("{water()}0{enter}1s{if replaced == "" { "" } else { "y" }}", "2027-02-01").screen
  expect screen.contains("Saved as")
  expect screen.contains(check_next_day) == (replaced == "{water()}s" and next != "elsewhere")
}

test "replacing a damaged declaration points out the next day, unless it ends the same" {
  _ = Desk.open("{water()}s", "2027-02-01")
  _ = Desk.open("c", "2027-02-02")
  write_file(declaration_file("2027-02-01"), "torn")
  after_torn = Desk.open("sy", "2027-02-01").screen
  expect after_torn.contains("Saved as") and after_torn.contains(check_next_day)
  expect not Desk.open(date: "2027-02-02").screen.contains(has_changed)

  edit_declaration("2027-02-01", (edit saved) => saved.hours.remove_range(0, 5))
  after_cut = Desk.open("sy", "2027-02-01").screen
  expect after_cut.contains("Saved as") and not after_cut.contains("Check")

  edit_declaration("2027-02-01", (edit saved) => saved.hours[23].lakes_at_end.lower.highest_m3 += 1)
  expect Desk.open("sy", "2027-02-01").screen.contains(check_next_day)
}

test "s doesn't accept volumes that the form has had no time to warn of" {
  var desk = day_promised_twice()
  _ = Desk.open("1000001sy", "2027-02-01")
  screen = desk.press("s")
  expect screen.contains("Saved as") and screen.contains("c would give levels 1,000,001 and")
  expect not desk.press("s").contains(has_changed)
}

test "an s that's refused, declined or fails accepts nothing" {
  var desk = day_promised_twice()
  keys = each("1s", "999999sn", "s")
  if keys == "s" { Fs.free_bytes = 0 }
  expect desk.press(keys).contains(has_changed)
}

test "the selected field stays in view under several warnings at once" {
  var desk = day_promised_twice()
  write_file(draft_file("2027-02-02"), "theirs")
  _ = desk.press("{home}900000{enter}-10000{enter}{end}")
  Fs.free_bytes = 0
  _ = desk.press("{right}{right}7f")
  write_file(station_file, example_station.replace("140", "139"))
  _ = desk.wait()
  write_file(station_file, example_station.replace("Unit 1", "Unit 3"))
  screen = desk.wait()
  for text in [
    " 23:00 ",
    "Can't keep",
    has_changed,
    "489,600 m³.",
    "checked again",
    "may be out of date",
    "Nothing to fill",
    "kept-1.json",
    "The draft isn't saved",
    "q quit",
  ] {
    expect screen.contains(text)
  }
}
