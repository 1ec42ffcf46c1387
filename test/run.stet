// Types into the built program, PROGRAM, on a terminal of its own, and checks what it draws.
import exec
import io
import json
import net
import settings
import tasks
import time
import extra/tui

const example_station: Str = embed "../example/station.json"

// Plays the program's output on `screen`, which is a terminal emulator, until that shows `text`.
fn wait_for(terminal: net.Conn, edit screen: tui.Pane, text: Str) {
  while not screen.frame(0).text().contains(text) {
    output = tasks.limit_waits(10s, () => terminal.next()) catch _ { none }
    _ = screen.push(output else panic("it didn't show {text}, but {screen.frame(0).text()}"))
  }
}

fn set_up(station: Str) {
  io.remove_tree("station")
  io.make_folders("station")
  io.save("station/station.json", station)
}

// Moves a declaration back by a day, which leaves its own day undeclared.
fn backdate(declaration: [u8]) {
  date = time.Date.parse(json.parse(declaration).at("date").text()) else panic("it has no date")
  earlier = date.plus_days(-1) else panic("it's the calendar's first day")
  text = declaration.utf8_lossy().replace("{date}", "{earlier}")
  io.save("station/declarations/{earlier}.json", text)
  io.remove("station/declarations/{date}.json")
}

// Types each step's keys and waits for its text, and then quits. Returns the saved declaration.
fn plan_a_day(steps: [(Str, Str)]) -> List<u8> {
  before = io.list_names("station/declarations") catch io.Error { reason: :missing, .. } { [] }
  program = settings.program("PROGRAM") else panic("PROGRAM isn't set")
  options = exec.Start {
    input: :terminal,
    output: :terminal,
    rows: 24,
    columns: 80,
    input_permit: exec.any_input(),
  }

  :started(child) = exec.start("{program} station", options) else panic("it didn't start")
  terminal = Exec.stream(child, :input) else panic("it has no terminal")
  var screen = tui.Pane.new(80, 24, 0)
  wait_for(terminal, edit screen, "q quit")
  for (keys, expected) in steps {
    terminal.add(keys.bytes)
    wait_for(terminal, edit screen, expected)
  }

  terminal.add("q".bytes)

  // Read to the end, since it can't end while the terminal's buffer is full.
  while tasks.limit_waits(10s, () => terminal.next()) is not none {}
  if not exec.wait_for_end(child) is :exited(0) { panic("it didn't end cleanly") }

  added = io.list_names("station/declarations").filter(found => not before.has(found))
  [name] = added else panic("it didn't save one declaration")
  io.read("station/declarations/{name}")
}

fn check_lowest_at_midnight(declaration: [u8], expected: Int) {
  document = json.parse(declaration)
  var lowest = 0
  for hour in document.at("hours").items() {
    lowest = hour.at("lakes_at_end").at("upper").at("lowest_m3").int()
  }

  if lowest != expected { panic("the upper lake ends at {lowest}, and not {expected}") }
}

fn follow_the_readme() {
  set_up(example_station)
  declaration = plan_a_day([
    ("700000\r\r1400000\r\r", "Every promise can be kept"),
    ("\x1b[C150\rr\x1b[C150\r", "Can't keep 02:00: 150 MW of standby on Unit 1"),
    ("bm", "Every promise can be kept"),
    ("s", "Saved as"),
  ])
  check_lowest_at_midnight(declaration, 700_000 - (150 + 150 + 141) * 680)
}

fn plan_the_largest_numbers() {
  rating = `{"max_mw":9999,"m3_per_mwh":999999}`
  limits = `{"min_m3":0,"max_m3":999999999}`
  machines =
    List.filled_by(500, index => "\{\"name\":\"M{index}\",\"pump\":{rating},\"turbine\":{rating}}")
  station =
    `{"name":"Huge","time_zone":"UTC","lakes":{"upper":LIMITS,"lower":LIMITS},"machines":[ALL]}`
      .replace("LIMITS", limits)
      .replace("ALL", machines.join(","))
  set_up(station)
  declaration = plan_a_day([
    ("999999999\r-9999999\r0\r9999999\r", "Every promise can be kept"),
    ("\x1b[C9999\r{"r".repeat(23)}", "Can't keep 00:00: 9999 MW of generation on M0"),

    // Each fill is one change to undo.
    ("\x1b[5~\x1b[5~\x1b[5~\x1b[5~\r0f", "Filled 22 hours."),
    ("\x1b[A9998f", "Can't keep 00:00: 9998 MW of generation on M0"),
    ("uu", "Can't keep 00:00: 9999 MW of generation on M0"),

    // The inflow breaks a late hour, and the search goes back through every machine's fields.
    ("{"u".repeat(24)}780\r", "Can't keep 00:00: 780 MW of generation on M0"),
    ("bms", "Saved as"),
  ])
  check_lowest_at_midnight(declaration, 999_999_999 - 24 * 9_999_999 - 760 * 999_999)

  // From the same levels, the open standby takes the last 783 m³, so any reserve costs one more MW.
  backdate(declaration)
  io.remove_tree("station/drafts")
  next = plan_a_day([
    ("c", "Carried over from"),
    ("999999999\r\r0\x1b[B783\r", "Every promise can be kept"),
    ("999999999\r", "Can't keep the reserve"),
    ("b1\r", "Can't keep 00:00: 760 MW of generation on M0"),
    ("bms", "Saved as"),
  ])
  check_lowest_at_midnight(next, 999_999)

  // The day before now ends with other volumes than those that the draft was carried from.
  backdate(next)
  accepted = plan_a_day([("", "open standby 783 m³."), ("s", "Saved as")])
  if accepted != next { panic("accepting the new volumes changed the declaration") }
}

fn main() {
  follow_the_readme()
  plan_the_largest_numbers()
}
