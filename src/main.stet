// day-declaration FOLDER [--date DATE]
//
// Opens the planning form for the pumped-storage station in FOLDER.
import cli
import io
import system
import terminal
import time
import unix
import extra/term_ui as ui
import ./app { App }
import ./draft
import ./drafting { Drafter }
import ./event_loop
import ./folder { Folder }
import ./wording

// Plans a day for the station that FOLDER/station.json describes, and saves its declaration there.
data Options {
  folder: cli.File,
  date: time.Date?,  // the day to plan, as YYYY-MM-DD, if it isn't tomorrow
}

Options is cli.Cli { folder as "FOLDER", date as "--date DATE" }

// Nothing else writes, so the rule on `save_declaration` covers every declaration that's written.
claim never uses files except [
  files.read,
  Folder.lock,
  Folder.save_draft,
  Folder.keep_draft,
  Folder.save_declaration,
]

// Likewise, the rule on `save_keeping_other` covers every draft that's replaced.
claim never uses Folder.save_draft except [Drafter.save_keeping_other]

// A declaration goes by the station as its file is when the planner asks, and not an earlier one.
claim before Folder.save_declaration(folder, plan, _) inside App.declare {
  last Folder.read_station(source) returned station and source == folder and station == plan.station
}

// How long the program has to finish after a signal such as SIGTERM.
const time_to_stop = 5s

// Takes over the terminal, runs the view until it ends, makes sure of the draft, and then puts the
// terminal back. Also returns the signal that stopped it, if one did.
fn run_on_screen(edit app: App) -> (ui.Ending, unix.SignalKind?) {
  terminal.full_screen(time_to_stop, screen => {
    ending = event_loop.run(edit app, screen)

    // Signals are still caught here, so one that comes now leaves time for the save.
    as_cleanup(() => app.close())
    ending
  })
}

// Any that the screen has named are included, since it may only have shown for an instant.
fn name_kept_drafts(app: App) {
  for name in app.drafter.kept { Console.print(wording.kept_draft(name)) }
}

fn main() -> u8 {
  options = cli.read<Options>("day-declaration") catch e { return cli.report(e) }
  folder = Folder { path: options.folder.path() }
  _lock = folder.lock() catch e { return io.report(1, "day-declaration: {e}") }
  var app = App.open(folder, options.date, Clock.now()) catch e {
    return io.report(1, "day-declaration: {e}")
  }

  (ending, received) = run_on_screen(edit app) catch e {
    name_kept_drafts(app)
    return io.report(1, "day-declaration: can't use the terminal: {e}")
  }

  name_kept_drafts(app)
  if app.drafter.failure is some(why) {
    Console.print(draft.encode(app.form.contents()))
    return io.report(
      1,
      "day-declaration: can't save the draft, so it's printed above: {system.unquoted_line(why)}",
    )
  }

  // This makes the program exit by the signal once main has returned, so it would hide the 1 above.
  if received is some(signal) { Signals.exit_with_signal(signal) }

  as_cleanup(() => app.refresh())
  Console.print("{app.day.title()}: {app.standing().title}")
  match ending {
    :quit => 0
    :interrupted => 130  // as a shell reports Ctrl-C
  }
}
