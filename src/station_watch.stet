// Keeps the form at the station that station.json describes, which others may change at any time.
import error
import ./folder { Folder }
import ./form { Form }
import ./station { Station }

// Returns the form at the station as its file now is, or none if that hasn't changed. Fails if the
// file can't be read, or the form can't move to it.
pub fn follow(folder: Folder, form: Form) -> Form? {
  station = folder.read_station()
  if station == form.plan.station { return none }
  if station.time_zone != form.plan.station.time_zone {
    fail error.other("station.json has another time zone now, so open the form again")
  }

  form.moved_to(station) catch gone {
    fail error.other("there are entries for {gone.name}, which has gone from station.json")
  }
}

// The form stays at an old station while it has entries for a machine that has gone, but carrying
// over replaces those. If the file is of no use, the form is already warning of that.
pub fn station_to_carry_into(folder: Folder, on_form: Station) -> Station {
  station = folder.read_station() catch _ { return on_form }
  if station.time_zone == on_form.time_zone { station } else { on_form }
}
