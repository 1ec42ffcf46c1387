// One day's form, together with what the station's folder holds for that day.
import error
import json
import time { Date }
import tzdata
import ./balance
import ./carry
import ./day { Day }
import ./declaration
import ./declaring { Concerns, Declarer, Declaring, Standing }
import ./draft { Contents }
import ./drafting { Drafter }
import ./folder { Folder }
import ./form { Action, Form }
import ./plan { Filling, Plan, has_same_entries }
import ./previous_day { Carrying, PreviousDay }
import ./station_watch

// What came of asking to declare, carry a day over or fill down. It's shown until the next key.
pub type Notice = declaring(Declaring) | carrying(Carrying) | filling(Filling)

pub type App {
  folder: Folder,
  pub readonly day: Day,
  pub readonly form: Form,
  pub readonly drafter: Drafter,
  declarer: Declarer,
  pub readonly previous_day: PreviousDay? = none,
  pub readonly notice: Notice? = none,
  // The station has changed since the last key. This is shown along with the notice.
  pub readonly has_new_station: Bool = false,
  // Why the form couldn't catch up with the folder, the last time that it tried.
  pub readonly refresh_failure: Text? = none,
}

// Without a date, it opens the next day.
pub fn App.open(folder: Folder, requested: Date?, now: Moment) -> App {
  station = folder.read_station()
  time_zone = tzdata.load(station.time_zone)
    else fail error.other("station.json: there's no time zone {station.time_zone}")

  date = requested else day.tomorrow(now, time_zone)
  planned = Day.of(date, time_zone) else fail error.other("{date} can't be divided into hours")
  file = folder.read_draft(station, planned)
  contents = file?.contents else Contents { plan: Plan.blank(station, planned.hours.size) }
  var app = App {
    folder,
    day: planned,
    form: Form.new(contents),
    drafter: Drafter.new(file),
    declarer: Declarer.open(folder, planned),
  }

  app.follow_previous_day()
  app
}

pub fn App.apply(edit self, action: Action) {
  claim @is_drafted_or_flagged()

  @dismiss()
  @form.apply(action)
  @draft_edits()
}

// Returns false if what has been typed is refused.
pub fn App.finish_typing(edit self) -> Bool {
  claim @is_drafted_or_flagged()

  is_entered = @form.finish_typing()
  @draft_edits()
  is_entered
}

pub fn App.fill_down(edit self) {
  claim @is_drafted_or_flagged()

  @dismiss()
  if @form.fill_down() is some(filling) { @notice = :filling(filling) }
  @draft_edits()
}

spec fn App.is_drafted_or_flagged(self) -> Bool {
  @drafter.failure is not none or @is_drafted_or_untouched()
}

spec fn App.is_drafted_or_untouched(self) -> Bool {
  @drafter.holds(@form.contents()) or @drafter.is_untouched(@form.contents())
}

fn App.draft_edits(edit self) {
  // It only counts as drafted once it has been saved, and a failure is only cleared by a save.
  claim if @drafter.failure is none
      and (old @drafter.failure is not none or not (old self).is_drafted_or_untouched()) {
    drafting.was_saved(@form.contents(), @day)
  }

  @drafter.save_if_edited(@folder, @day, @form.contents())
}

// Makes sure that the draft's file has the entries, as the form ends.
pub fn App.close(edit self) {
  claim if @drafter.failure is none and not (old self).drafter.is_untouched(@form.contents()) {
    drafting.was_read_back(@form.contents(), @day) or drafting.was_saved(@form.contents(), @day)
  }

  claim @form.plan == old @form.plan

  @drafter.save_unless_in_file(@folder, @day, @form.contents())
}

// Saves the declaration, or else selects the first promise that can't be kept. If the day has
// begun, or one that's already there may have gone to the grid, it asks first. It then takes a
// second call, with what the planner has `agreed` to.
pub fn App.declare(edit self, agreed: Concerns = Concerns {}) {
  // What's saved is what's left on the form, and it's reported as saved exactly if it was.
  claim every Folder.save_declaration(_, saved, saved_day) returned _ {
    saved == @form.plan and saved_day == @day
  }

  claim (@notice is some(:declaring(:saved(_)))) == (Folder.save_declaration returned _)
  claim if @notice is some(:declaring(:refused)) { not balance.can_be_kept(@form.plan) }

  // Only a save accepts the previous day's volumes, and only those that the form already knew of.
  claim @form.accepted_handover == old @form.accepted_handover
    or (@notice is some(:declaring(:saved(_)))
      and @form.accepted_handover == old @previous_day?.handover)

  // Declaring never adjusts an entry to make the day fit.
  claim if old @form.typed == "" {
    @form.plan == old @form.plan or has_same_entries(@form.plan, old @form.plan)
  }

  // Without the planner's consent, it only saves if it found no declaration, or this same one.
  claim before Folder.save_declaration(_, saved, saved_day) {
    agreed.would_replace
      or (last Folder.read_declaration(_, date) returned found
        and date == saved_day.date
        and if found is some(text) { declaration.is_document_for(text, saved, saved_day) })
  }

  // Nor does it save without consent if the day has begun, by a clock that's read in this call.
  claim before Folder.save_declaration(_, _, saved_day) {
    agreed.has_begun or (last Clock.now returned time and time < saved_day.start)
  }

  // It only asks about a day that can be kept, and says that it has begun exactly if it has.
  claim if @notice is some(:declaring(:question(asked))) {
    balance.can_be_kept(@form.plan)
      and (last Clock.now returned time and asked.has_begun == (time >= @day.start))
  }

  now = Clock.now()
  @dismiss()
  if not @finish_typing() { return }

  @refresh()
  outcome: Declaring = match @refresh_failure {
    some(why) => :failed(why)
    none => @declarer.declare(@folder, @day, @form.plan, now, agreed)
  }

  if outcome is :refused { @form.apply(:go_to_breach) }
  if outcome is :saved(_) { @accept_handover() }
  @notice = :declaring(outcome)
}

// Declaring a day accepts the previous day's handover, once the planner could be warned of it.
fn App.accept_handover(edit self) {
  claim @form.accepted_handover == old @form.accepted_handover
    or (old @previous_day is some(seen)
      and not seen.is_new
      and @form.accepted_handover == seen.handover)

  previous = @previous_day else return
  if previous.is_new { return }
  @form.accept(previous.handover)
  @draft_edits()
}

// Takes every entry from the previous day's declaration. If the form has entries, it asks first,
// and takes a second call that `may_replace` them.
pub fn App.carry_over(edit self, may_replace: Bool = false) {
  // A day that's reported as carried over follows the declaration that was read in this call.
  claim if @notice is some(:carrying(:carried(from, _))) {
    last Folder.read_declaration(_, date) returned found
      and date == from
      and found is some(text)
      and any previous: declaration.Declaration {
        json.means_as_saved(json.unmarked(text), previous)
          and carry.follows(@form.plan, previous, @day)
      }
  }

  claim if @notice is some(:carrying(:carried(_, _))) {
    @form.accepted_handover == @form.plan.start() and @is_drafted_or_flagged()
  }

  // Otherwise no entry changes, and without consent it only carries into a form that's blank.
  claim @notice is some(:carrying(:carried(_, _)))
    or @form.plan == old @form.plan
    or has_same_entries(@form.plan, old @form.plan)
  claim before Form.carry_over(form, _) { may_replace or form.plan.is_blank() }

  @dismiss()
  @refresh()
  (from, carried) = previous_day.carry_over(@folder, @day, @form.plan.station) catch e {
    @notice = :carrying(:failed("{e}"))
    return
  }

  if not may_replace and not @form.plan.is_blank() {
    @notice = :carrying(:question(from))
    return
  }

  @form.carry_over(carried.plan)
  @previous_day = @form.accepted_handover.map(handover => PreviousDay { date: from, handover })
  @draft_edits()
  @notice = :carrying(:carried(from, carried.gaps))
}

// Reads the declarations and the station again, since others may change them at any time.
pub fn App.refresh(edit self) {
  claim if @previous_day is some(previous) and not previous.is_new {
    old @previous_day?.handover == previous.handover
  }

  @follow_previous_day()
  @refresh_failure = none
  {
    @declarer.read_again(@folder, @day)
    @follow_station()
  } catch e {
    @refresh_failure = "{e}"
  }
}

// Only a day that was carried over depends on the one before.
fn App.follow_previous_day(edit self) {
  claim if @previous_day is some(previous) { previous_day.was_read(previous.handover, @day) }

  @previous_day = if @form.accepted_handover is none {
    none
  } else {
    previous_day.read_again(@folder, @day, @previous_day)
  }
}

fn App.follow_station(edit self) {
  claim if fails { @form.plan == old @form.plan }
  claim @form.plan == old @form.plan or has_same_entries(@form.plan, old @form.plan)
  claim @form == old @form or form.keeps_place(@form, old @form)
  claim @form.accepted_handover == old @form.accepted_handover

  moved = station_watch.follow(@folder, @form) else return
  @drafter.follow_move(@form.contents(), moved.contents())
  @form = moved
  @has_new_station = true
}

pub fn App.dismiss(edit self) {
  @notice = none
  @has_new_station = false
}

pub fn App.standing(self) -> Standing {
  @declarer.standing(@form.plan, @day, is_caught_up: @refresh_failure is none)
}
