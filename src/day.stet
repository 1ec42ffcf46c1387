// A calendar day at the station, which has 23 or 25 hours when the clocks change.
import time { Date }
import zone { Zone }

pub data Hour {
  // As on the form, such as 17:00. An hour that comes twice is 02:00a and then 02:00b.
  label: Text,
  // In RFC 3339, with the station's offset from UTC.
  start: Text,
}

pub data Day {
  date: Date,
  start: Moment,
  hours: List<Hour>,
  // Those of the day before, if that can be divided into hours.
  previous_hours: List<Hour>?,
}

pub fn tomorrow(now: Moment, time_zone: Zone) -> Date {
  time_zone.to_local(now).date.plus_days(1) else panic("the clock is past the end of the calendar")
}

// Returns none if the day doesn't divide into whole hours, or is the calendar's last.
pub fn Day.of(date: Date, time_zone: Zone) -> Day? {
  hours = try hours_of(date, time_zone)
  previous_hours = if date.plus_days(-1) is some(eve) { hours_of(eve, time_zone) } else { none }
  Day { date, start: time_zone.start_of_day(date), hours, previous_hours }
}

fn hours_of(date: Date, time_zone: Zone) -> List<Hour>? {
  end = time_zone.start_of_day(try date.plus_days(1))
  var next = time_zone.start_of_day(date), hours = List<Hour>()
  while next < end {
    hours.push(hour_from(next, time_zone))
    next += 1h
  }

  if next == end and not hours.is_empty() { hours } else { none }
}

fn hour_from(start: Moment, time_zone: Zone) -> Hour {
  suffix = match time_zone.to_moment(time_zone.to_local(start)) {
    :ambiguous(first, _) => if start == first { "a" } else { "b" }
    else => ""
  }

  Hour {
    label: time_zone.format("%H:%M", start) + suffix,
    start: time_zone.format("%Y-%m-%dT%H:%M:%S%:z", start),
  }
}

pub fn Day.title(self) -> Text { date_title(@date) }
pub fn date_title(date: Date) -> Text { zone.format("%a %-d %b %Y", date.start_of_day()) }
