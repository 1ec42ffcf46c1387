// Reads the previous day's declaration, to carry it over and then to notice if its end changes.
import error
import json
import system
import time { Date }
import ./carry { Carried, Gaps }
import ./day { Day, date_title }
import ./declaration { Declaration }
import ./folder { Folder }
import ./form { Form }
import ./plan { Handover }
import ./station { Station }
import ./station_watch

// What the previous day's declaration handed over when it was last read.
pub data PreviousDay {
  date: Date,
  handover: Handover,
  // The read before gave another handover or none, so the form couldn't yet warn of this one.
  is_new: Bool = false,
}

// Returns none if the declaration is missing, unreadable or damaged, since there's then nothing to
// warn of. `earlier` is what the last call returned.
pub fn read_again(folder: Folder, day: Day, earlier: PreviousDay?) -> PreviousDay? {
  claim if result is some(found) { found.is_new == (earlier?.handover != found.handover) }

  (date, previous) = read(folder, day) catch _ { return none }
  handover = carry.checked_handover(previous, day) catch _ { return none }
  PreviousDay { date, handover, is_new: earlier?.handover != handover }
}

// The form was carried over, and neither starts from this handover nor has accepted it.
pub fn PreviousDay.needs_warning(self, form: Form) -> Bool {
  accepted = form.accepted_handover else return false
  @handover != accepted and @handover != form.plan.start()
}

// What came of asking to carry the previous day over.
pub type Carrying = carried(from: Date, gaps: Gaps) | question(from: Date) | failed(Text)

// Returns the previous day's date, and the plan that its declaration makes for this day.
pub fn carry_over(folder: Folder, day: Day, on_form: Station) -> (Date, Carried) {
  (date, previous) = read(folder, day)
  station = station_watch.station_to_carry_into(folder, on_form)
  carried = carry.carry_over(previous, station, day) catch e { fail damaged(date, "{e}") }
  (date, carried)
}

fn read(folder: Folder, day: Day) -> (Date, Declaration) {
  date = day.date.plus_days(-1) else fail error.other("the calendar has no earlier day")
  source = folder.read_declaration(date)
    else fail error.other("there's no declaration for {system.unquoted_line(date_title(date))}")

  previous = declaration.decode(source) catch e { fail damaged(date, "{e}") }
  (date, previous)
}

fn damaged(date: Date, why: LogLine) -> error.Error {
  error.other("declarations/{date}.json is damaged: {why}")
}

// The latest declaration to be read was the previous day's, and it ends with this handover.
pub spec fn was_read(handover: Handover, day: Day) -> Bool {
  last Folder.read_declaration(_, date) returned source
    and date == day.date.plus_days(-1)
    and source is some(text)
    and any previous: Declaration {
      json.means_as_saved(json.unmarked(text), previous) and carry.is_end_of(handover, previous)
    }
}
