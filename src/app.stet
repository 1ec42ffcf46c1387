// One day's form, together with what the station's folder holds for that day.
import error
import time { Date }
import tzdata
import ./day { Day }
import ./folder { Folder }
import ./form { Action, Form }
import ./plan { Plan }

pub type App {
  folder: Folder,
  pub readonly day: Day,
  pub readonly form: Form,
  // The plan that the form would open with now.
  drafted: Plan,
  pub readonly draft_failure: Text? = none,
}

// Without a date, it opens the next day.
pub fn App.open(folder: Folder, requested: Date?, now: Moment) -> App {
  station = folder.read_station()
  time_zone = tzdata.load(station.time_zone)
    else fail error.other("station.json: there's no time zone {station.time_zone}")

  date = requested else day.tomorrow(now, time_zone)
  planned = Day.of(date, time_zone) else fail error.other("{date} can't be divided into hours")
  drafted = folder.read_draft(station, planned) else Plan.blank(station, planned.hours.size)
  App { folder, day: planned, form: Form.new(drafted), drafted }
}

pub fn App.apply(edit self, action: Action) {
  @form.apply(action)
  @save_draft()
}

// Returns false if what has been typed is refused.
pub fn App.finish_typing(edit self) -> Bool {
  is_entered = @form.finish_typing()
  @save_draft()
  is_entered
}

// After a failure the planner can go on working, and each key tries the save again.
pub fn App.save_draft(edit self) {
  // A save that failed may still have replaced the file.
  if @form.plan == @drafted and @draft_failure is none { return }

  @folder.save_draft(@form.plan, @day.date) catch e {
    @draft_failure = "{e}"
    return
  }

  @drafted = @form.plan
  @draft_failure = none
}
