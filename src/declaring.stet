// Saves the day's declaration, and knows how the one that's saved compares with the form.
import time { Date }
import ./balance
import ./breach
import ./day { Day }
import ./declaration
import ./folder { Folder }
import ./plan { Handover, Plan }

// How the saved declaration compares with what's on the form.
pub table Standing | title: Str {
  undeclared       | "Not declared"
  declared         | "Declared"
  outdated         | "Declaration is out of date"
  failed           | "Saving the declaration failed"
}

// The things about declaring that the planner has to agree to first.
pub data Concerns { has_begun: Bool = false, would_replace: Bool = false }

fn Concerns.are_within(self, agreed: Concerns) -> Bool {
  (agreed.has_begun or not @has_begun) and (agreed.would_replace or not @would_replace)
}

// What came of asking to declare the day.
pub type Declaring = saved(day_to_check: Date?) | refused | question(Concerns) | failed(Text)

pub type Declarer {
  // The declaration's file, as it was last read or written.
  declared: List<u8>?,
  // After a save that failed, even a file that reads right may not survive a power cut.
  has_failed: Bool = false,
}

pub fn Declarer.open(folder: Folder, day: Day) -> Declarer {
  Declarer { declared: folder.read_declaration(day.date) }
}

pub fn Declarer.read_again(edit self, folder: Folder, day: Day) {
  @declared = folder.read_declaration(day.date)
}

// This goes by the file as it was last read, so call `read_again` just before.
pub fn Declarer.declare(
  edit self,
  folder: Folder,
  day: Day,
  plan: Plan,
  now: Moment,
  agreed: Concerns,
) -> Declaring {
  claim (result is :refused) == not balance.can_be_kept(plan)

  if breach.first_breach(plan) is not none { return :refused }

  concerns = Concerns {
    has_begun: now >= day.start,
    would_replace: @declared is not none and not @has_declared(plan, day),
  }

  if not concerns.are_within(agreed) { return :question(concerns) }

  saved = folder.save_declaration(plan, day) catch e {
    @has_failed = true
    return :failed("{e}")
  }

  day_to_check = @day_to_check(folder, day, saved)
  @declared = saved
  @has_failed = false
  :saved(day_to_check)
}

// Returns the next day, if it may have been planned from a handover that `saved` replaces.
fn Declarer.day_to_check(self, folder: Folder, day: Day, saved: [u8]) -> Date? {
  if handover_in(try @declared) == handover_in(saved) { return none }
  next = try day.date.plus_days(1)

  // If the folder can't say, it's safer to have the planner look.
  may_be_planned = folder.is_planned(next) catch _ { true }
  if may_be_planned { next } else { none }
}

// Damage in other hours doesn't count here. The next day may have been carried over before it was
// done, and needs no second look if the water that it started from stays the same.
fn handover_in(source: [u8]) -> Handover? {
  declared = declaration.decode(source) catch _ { return none }
  declared.handover()
}

// The limits are checked again, since a machine may have been derated after it was declared.
fn Declarer.has_declared(self, plan: Plan, day: Day) -> Bool {
  @declared is some(saved)
    and breach.first_breach(plan) is none
    and saved == declaration.encode(plan, day).bytes
}

// A form that couldn't catch up with the folder never counts as declared.
pub fn Declarer.standing(self, plan: Plan, day: Day, is_caught_up: Bool) -> Standing {
  if @has_failed { return :failed }
  if @declared is none { return :undeclared }
  if is_caught_up and @has_declared(plan, day) { :declared } else { :outdated }
}
