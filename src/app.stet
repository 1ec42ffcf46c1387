// One day's form, opened from a station's folder.
import error
import io
import json
import time { Date }
import tzdata
import ./day { Day }
import ./form { Action, Form }
import ./plan { Plan }
import ./station { Station }

pub type App { pub readonly day: Day, pub readonly form: Form }

// Without a date, it opens the next day.
pub fn App.open(folder: Path, requested: Date?, now: Moment) -> App {
  found = Station.from_json(io.read("{folder}/station.json")) catch json.Error(e) {
    fail error.other("station.json: {e}")
  }

  time_zone = tzdata.load(found.time_zone)
    else fail error.other("station.json: there's no time zone {found.time_zone}")
  date = requested else day.tomorrow(now, time_zone)
  planned = Day.of(date, time_zone) else fail error.other("{date} can't be divided into hours")
  App { day: planned, form: Form.new(Plan.blank(found, planned.hours.size)) }
}

pub fn App.apply(edit self, action: Action) { @form.apply(action) }
