// Runs the view with no terminal, on a fake disk. A file that uses this starts with:
//
//     with Fs, Disk, FileInfo, FileControl = disk_with(STATION), Clock = stopped_clock()
import clock { FakeClock }
import json
import system { FakeDisk }
import extra/term_ui as ui
import ./app { App }
import ./declaration { Declaration }
import ./folder { Folder }
import ./plan { Plan }
import ./samples { alpine_day, date_of, declaration_file, example_station, moment_of, station_file }
import ./view

with Fs, Disk, FileInfo, FileControl = disk_with(example_station)

pub fn disk_with(station: Str) -> FakeDisk {
  var disk = FakeDisk.new()
  disk.files[station_file] = copy station.bytes
  disk
}

// A form that's opened without a date plans 9 January.
pub fn stopped_clock() -> FakeClock {
  var stopped = FakeClock.new()
  (stopped.ms, stopped.frozen) = (moment_of("2027-01-08T10:00:00Z").ms(), true)
  stopped
}

// Changes a file behind the form's back.
pub fn write_file(path: Str, text: [u8]) { Fs.files[path] = copy text }

pub fn write_declaration(plan: Plan, date: Str) {
  write_file(declaration_file(date), declaration.encode(plan, alpine_day(date)))
}

pub fn edit_declaration(date: Str, change: fn(edit Declaration)) {
  var saved = declaration.decode(Fs.files[declaration_file(date)])
  change(edit saved)
  write_file(declaration_file(date), json.encode(saved))
}

// Returns what a form that's opened now would hold, without drawing it.
pub fn open_app(date: Str? = none) -> App {
  App.open(Folder { path: "pass" }, date.map(text => date_of(text)), Clock.now())
}

pub data Desk { app: App, session: ui.Session, screen: Text = "" }

// Opens a form, and types these keys.
pub fn Desk.open(keys: Str = "", date: Str? = none, size: (Int, Int) = (80, 24)) -> Desk {
  var desk = Desk { app: open_app(date), session: ui.Session.new(size) }
  _ = desk.press(keys)
  desk
}

// Returns the text on the screen after these keys are typed.
pub fn Desk.press(edit self, keys: Str) -> Text {
  @session.send_keys(keys, uses_alt: false)
  frame = @session.render((edit provider) => with ui.View = edit provider { view.show(edit @app) })
  @screen = frame.text()
  @screen
}

// Returns the text on the screen a second later.
pub fn Desk.wait(edit self) -> Text {
  @session.advance(1s)
  @press("")
}

// Checks the first line of the verdict, and the explanation under it, which may be wrapped.
pub fn Desk.expect_verdict(self, headline: Str, reason: Str) {
  expect single_spaced(@screen).contains("{headline} {reason}")
}

// Checks the entries on the form, and those in its draft.
pub fn Desk.expect_plan(self, expected: Plan) {
  expect @app.form.plan == expected and open_app("{@app.day.date}").form.plan == expected
}

pub fn single_spaced(text: Str) -> Text { text.words().list().join(" ") }

// The first machine's, in 9 January's declaration.
pub fn declared_pumping(hour: Int) -> Int {
  json.parse(Fs.files[declaration_file()])
    .at("hours")
    .item(hour)
    .at("machines")
    .item(0)
    .at("pump_mw")
    .int()
}
