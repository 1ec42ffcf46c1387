// The plan as it's being edited, and what the planner can do to it. Nothing here uses the screen or
// the disk.
import ./balance
import ./breach
import ./cursor { Cursor, Move }
import ./draft { Contents }
import ./plan {
  Field, Filling, Handover, MachineGone, Plan, Refusal, Slot, differ_only_at, differ_only_below,
  is_filling,
}
import ./room
import ./station { Station }

const max_excerpt_bytes = 20

pub type Action =
  | type_text(Text)
  | backspace
  | cancel
  | move(Move)
  | clear
  | repeat_previous_hour
  | use_all_room
  | undo
  | go_to_breach

// The plan as it was before a change, and the field that was selected then.
type Change { before: Frozen<Plan>, field: Field, kind: ChangeKind = :entry }

// Undoing an entry mustn't take back what a declaration has accepted since.
type ChangeKind = entry | carry(accepted_before: Handover?)

pub type Form {
  pub readonly plan: Plan,
  // The previous day's handover, as it was last accepted by carrying it over or by declaring. It's
  // none if the day wasn't carried over.
  pub readonly accepted_handover: Handover?,
  pub readonly cursor: Cursor = Cursor {},
  // What has been typed in the selected field, and isn't yet part of the plan.
  pub readonly typed: Text = "",
  // Why the last action was refused, if it was.
  pub readonly complaint: Text? = none,
  history: List<Change> = [],
}

type Complaint { text: Text }

pub fn Form.new(take contents: Contents) -> Form {
  Contents { plan, accepted_handover } = take contents
  Form { plan, accepted_handover }
}

pub fn Form.contents(self) -> Contents {
  Contents { plan: @plan, accepted_handover: @accepted_handover }
}

pub fn Form.is_typing(self) -> Bool { not @typed.is_empty() }

// The end of what has been typed, on one short line, so that a message can quote even a long paste.
pub fn Form.typed_excerpt(self) -> Text {
  end = @typed.last_bytes(max_excerpt_bytes).replace("\n", " ").replace("\r", " ")
  if @typed.size > max_excerpt_bytes { "…{end}" } else { end }
}

pub fn Form.apply(edit self, action: Action) {
  // No action but undo changes any field other than the selected one.
  claim action is :undo or differ_only_at(old @plan, @plan, old @cursor.field)
  claim if action is :go_to_breach and old @typed == "" { @plan == old @plan }
  claim if action is :use_all_room { balance.is_no_worse(@plan, old @plan) }
  claim action is :undo or @accepted_handover == old @accepted_handover

  @complaint = none
  @perform(action) catch refused { @complaint = refused.text }
}

// Enters whatever has been typed. Returns false, with a complaint, if that's refused.
pub fn Form.finish_typing(edit self) -> Bool {
  claim differ_only_at(old @plan, @plan, old @cursor.field)
  claim if result { @typed == "" }
  claim if old @typed == "" { result and @plan == old @plan }
  claim @accepted_handover == old @accepted_handover

  @complaint = none
  @enter_typed() catch refused { @complaint = refused.text }
  @complaint is none
}

// Enters whatever has been typed in the selected power, and copies that power into the later hours,
// as one change. Returns none, with a complaint, if the field or what's typed in it is refused.
pub fn Form.fill_down(edit self) -> Filling? {
  // No earlier hour changes, and no other machine or service.
  claim match old @cursor.field {
    :power(from) => differ_only_below(old @plan, @plan, from)
    else => result is none
  }

  claim @cursor == old @cursor
  claim if result is none { @plan == old @plan }
  claim if old @cursor.field is :power(from) and old @typed == "" {
    result is some(filling) and is_filling(old @plan, @plan, from, filling)
  }

  claim if old @cursor.field is :power(from) and old @typed != "" and result is some(filling) {
    any entered: Plan {
      differ_only_at(old @plan, entered, :power(from))
        and entered.get(:power(from)) == whole_number(old @typed)
        and is_filling(entered, @plan, from, filling)
    }
  }

  claim if @plan == old @plan { @history == old @history }

  :power(slot) = @cursor.field else {
    @complaint = "Only a power can be filled down."
    return none
  }

  before = Frozen.of(@plan)
  change_count = @history.size
  if not @finish_typing() { return none }
  filling = @plan.fill_down(slot)

  // If entering the number was a change, undoing that already takes back the later hours too.
  if @history.size == change_count and filling is :changed(hour_count) and hour_count > 0 {
    @history.push(Change { before, field: @cursor.field })
  }

  filling
}

// Nothing calls this. It's here to prove that one undo takes back all that a fill changed,
// including a number that it entered, and leaves the earlier changes to be undone as before.
pub fn one_undo_reverses_a_fill(form: Form) -> Bool {
  claim result

  var edited = copy form
  _ = edited.fill_down()
  if edited.plan != form.plan { edited.apply(:undo) }
  edited.plan == form.plan and edited.history == form.history
}

// Replaces every entry with a plan that's carried over, as one change. The plan may be at a station
// that the old entries don't fit.
pub fn Form.carry_over(edit self, take plan: Plan) {
  require plan.hours.size == @plan.hours.size

  @history.push(Change {
    before: Frozen.of(@plan),
    field: @cursor.field,
    kind: :carry(@accepted_handover),
  })

  @accepted_handover = plan.start()
  @switch_to(plan)
  @complaint = none
}

// Does nothing unless the day was carried over.
pub fn Form.accept(edit self, handover: Handover) {
  if @accepted_handover is not none { @accepted_handover = handover }
}

// The selection stays with its machine's name, or else goes to the first.
fn Form.switch_to(edit self, take plan: Plan) {
  name = @plan.station.machines[@cursor.slot.machine].name
  @cursor = @cursor.on_machine(plan.station.find_machine(name) else 0)
  @plan = plan
}

// Returns this form at a station that has changed. It has no history, or undo would bring back the
// old station.
pub fn Form.moved_to(self, station: Station) -> Form {
  name = @plan.station.machines[@cursor.slot.machine].name
  selected = station.find_machine(name)
  if selected is none and @is_typing() and @cursor.field is :power(_) { fail MachineGone { name } }

  Form {
    ..self,
    plan: @plan.moved_to(station),
    cursor: @cursor.on_machine(selected else 0),
    history: [],
  }
}

// The same field is selected, going by its machine's name, with the same text typed in it. If that
// machine has gone, nothing that was typed for it passes to another.
pub spec fn keeps_place(moved: Form, form: Form) -> Bool {
  (was, now) = (form.cursor, moved.cursor)
  selected = form.plan.station.machines.get(was.slot.machine) else return false
  machines = moved.plan.station.machines
  may_leave = machines.all(other => other.name != selected.name)
    and (form.typed == "" or was.field is not :power(_))
  moved.typed == form.typed
    and now.field == (if was.field is :power(_) { :power(now.slot) } else { was.field })
    and now.slot == Slot { ..was.slot, machine: now.slot.machine }
    and machines.get(now.slot.machine) is some(machine)
    and (machine.name == selected.name or may_leave)
}

fn Form.perform(edit self, action: Action) {
  match action {
    :type_text(text) => @typed.add(text)
    :backspace => _ = @typed.pop()
    :cancel => @typed.clear()
    :move(move) => {
      @enter_typed()
      @cursor.move(move, @plan)
    }
    :clear => @enter(0)
    :repeat_previous_hour => @enter_and_go_on(@previous_hour())
    :use_all_room => @use_all_room()
    :undo => @undo()
    :go_to_breach => @go_to_breach()
  }
}

fn Form.enter_typed(edit self) {
  if not @is_typing() { return }
  @enter(whole_number(@typed)
    else fail Complaint { text: "\"{@typed_excerpt()}\" isn't a whole number." })
}

// Commas are taken only between thousands, so that 12,5 can't turn into 125.
fn whole_number(typed: Str) -> Int? {
  text = typed.trim()
  number = try text.replace(",", "").to_int()
  if text.contains(",") and text.trim_prefix("+") != number.with_commas() { none } else { number }
}

fn Form.enter(edit self, value: Int) {
  field = @cursor.field
  if @plan.get(field) != value {
    before = Frozen.of(@plan)
    @plan.set(field, value) catch refusal { fail Complaint { text: explain(refusal, field) } }
    @history.push(Change { before, field })
  }

  @typed.clear()
}

fn explain(refusal: Refusal, field: Field) -> Text {
  (least, most) = field.range()
  match refusal {
    :out_of_range => "This field takes {least.with_commas()} to {most.with_commas()}."
    :both_directions => "A machine can't pump in an hour when it generates or is on standby."
  }
}

fn Form.enter_and_go_on(edit self, value: Int) {
  @enter(value)
  @cursor.move(:onward, @plan)
}

fn Form.previous_hour(self) -> Int {
  if @cursor.field is :power(slot) and slot.hour > 0 {
    return @plan.hours[slot.hour - 1][slot.machine].power(slot.service)
  }

  fail Complaint { text: "There's no earlier hour to repeat." }
}

fn Form.use_all_room(edit self) {
  require @plan.has(@cursor.field)

  claim balance.is_no_worse(@plan, old @plan)
  claim if fails { @plan == old @plan }
  claim succeeds
    == (old @cursor.field is :power(slot) and room.headroom(old @plan, slot) is not none)
  claim if old @cursor.field is :power(slot) and room.headroom(old @plan, slot) is some(change) {
    room.is_edit(old @plan, @plan, :power(slot), change)
  }

  slot = match @cursor.field {
    :level(_) | :inflow(_) => fail Complaint { text: "A level or an inflow has to be typed." }
    :open_standby | :reserve => fail Complaint { text: "This field has to be typed." }
    :power(selected) => selected
  }

  if not @plan.has_levels() { fail Complaint { text: "Enter both levels first." } }
  change = room.headroom(@plan, slot)
    else fail Complaint { text: "Nothing fits here until another field changes." }
  @enter_and_go_on(@plan.hours[slot.hour][slot.machine].power(slot.service) + change)
  proof room.headroom_is_exact(old @plan, @plan, @plan, slot, change)
}

fn Form.undo(edit self) {
  change = @history.pop() else fail Complaint { text: "There's nothing to undo." }
  @typed.clear()
  if change.kind is :carry(earlier) { @accepted_handover = earlier }
  @switch_to(change.before)
  @cursor.select(change.field)
}

fn Form.go_to_breach(edit self) {
  claim if succeeds {
    breach.first_breach(@plan) is some(first)
      and breach.is_field_to_mend(@cursor.field, first, @plan)
  }

  claim if not old @is_typing() { succeeds != balance.can_be_kept(@plan) }

  @enter_typed()
  found = breach.first_breach(@plan) else fail Complaint { text: "No promise is broken." }
  @cursor.select(match breach.fault_for(@plan, found) {
    :level(lake) => :level(lake)
    :open_standby => :open_standby
    :promise(slot) => :power(slot)
    :inflow(hour) => @cursor.in_hour(hour)
    :reserve => :reserve
  })
}
