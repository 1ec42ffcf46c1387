// Saving the entries as a draft, and keeping a draft that someone else wrote.
import io
import random
import ./desk { Desk, disk_with, open_app, stopped_clock, write_declaration, write_file }
import ./keys { enter, escape, page_down, right, water }
import ./samples { draft_file, draft_of, plan_with, small_station_text }

with Fs, Disk, FileInfo, FileControl = disk_with(small_station_text()), Clock = stopped_clock()

test "the draft catches up once the disk has room again" {
  var desk = Desk.open()
  Fs.free_bytes = 0
  expect desk.press(water(500, 500)).contains("The draft isn't saved")
  Fs.free_bytes = 1_000_000
  expect not desk.press(right).contains("The draft isn't saved")
  expect open_app().form.plan == plan_with([])
}

test "the open standby and the reserve are drafted and undone, and have to be typed" {
  var desk = Desk.open(water(500, 500, open_standby: 7, reserve: 8))
  expect open_app().form.plan == plan_with([(:open_standby, 7), (:reserve, 8)])
  expect desk.press("u").contains("Reserve: 0 to 493 m³ fits.")
  expect desk.press("u").contains("Open standby: 0 to 400 m³ fits.")
  expect desk.press("m").contains("has to be typed") and open_app().form.plan == plan_with([])
}

// The name and the contents of each file beside the draft, leaving out a save's hidden ones.
fn files_beside_draft() -> List<(Text, List<u8>)> {
  Fs.files.filter_map((path, text) => {
    is_kept = path.starts_with("pass/drafts/") and path != draft_file() and not path.contains("/.")
    if is_kept { some(("{path.trim_prefix("pass/")}", copy text)) } else { none }
  })
}

test "a key keeps and names the draft that it replaces, exactly if someone else wrote that" (
  seed: u64,
) {
  write_declaration(plan_with([]), "2027-01-08")
  var rng = random.new(seed), desk = Desk.open(), theirs: List<u8>? = none
  for step in 0..30 {
    match rng.below(8) {
      0 => {
        write_file(draft_file(), draft_of(plan_with([(:reserve, 100 + step)])))
        theirs = Fs.files[draft_file()]
      }
      1 => {
        _ = Fs.files.swap_remove(draft_file())
        theirs = none
      }
      2 => (desk, theirs) = (Desk.open(), none)
      3 => Fs.free_bytes = [0, 1_000_000, 1_000_000][rng.below(3)]
      else => {
        before = files_beside_draft()
        screen = desk.press(
          ["{step}{enter}", "{page_down}{step}f", "u", "cy", "{step}s", enter][rng.below(6)]
            + escape
        )
        added = files_beside_draft().filter(file => not before.has(file))
        expect files_beside_draft().size == before.size + added.size
        if theirs is some(text) and Fs.files[draft_file()] != text {
          expect added is [(name, kept)] and kept == text and screen.contains(name)
          theirs = none
        } else {
          expect added.is_empty()
        }
      }
    }
  }
}

test "another draft survives a failure or a power cut at any point in a save" {
  var desk = Desk.open(water(500, 500))
  io.save("pass/drafts/2027-01-09.json", "theirs")
  (change, is_power_cut) = (each(0..24), each(false, true))
  if is_power_cut { Disk.power_loss_after = change } else { Disk.failing_changes = [change] }
  screen = desk.press("5{enter}")
  if is_power_cut { Disk.restart(each(0..3)) }

  if Fs.files[draft_file()] == "theirs".bytes {
    expect screen.contains("The draft isn't saved")
  } else {
    expect files_beside_draft() is [(name, kept)]
      and kept == "theirs".bytes
      and screen.contains(name)
  }
}

test "another draft is kept once, however often the save is tried" {
  var desk = Desk.open(water(500, 500))
  write_file(draft_file(), "theirs")
  Fs.free_bytes = 100
  expect desk.press("5{enter}6{enter}").contains("The draft isn't saved")
  Fs.free_bytes = 1_000_000
  expect not desk.press(enter).contains("The draft isn't saved") and files_beside_draft().size == 1
}
