import ./model { Check }
import ./samples { anna, berta, form_of, plan_with, small_station }

fn form_at(field: Field, entries: [(Field, Int)] = []) -> Form {
  var form = form_of(plan_with(entries))
  form.cursor.select(field)
  form
}

fn Form.submit(edit self, text: Str) {
  @apply(:type_text(text))
  @apply(:move(:onward))
}

test "leaving a field enters what was typed there" {
  var form = form_at(anna(0, :pump))
  form.apply(:type_text("129"))
  form.apply(:backspace)
  expect form.plan.get(anna(0, :pump)) == 0
  form.apply(:move(each(Move.all)))
  expect form.plan == plan_with([(anna(0, :pump), 12)]) and not form.is_typing()
}

test "only whole numbers are taken" {
  expect whole_number("1,200,000") == 1_200_000 and whole_number(" -040 ") == -40
  expect whole_number(each("12,5", "12.5", "1.200", "0,500", "1e3", "-", "5 5", "9".repeat(30)))
    is none
}

test "a number with a plus sign may have commas too" {
  expect whole_number("+9000") == 9000 and whole_number("+9,000") == 9000
}

test "any number is read with or without its commas, whatever its sign" (magnitude: u32) {
  size = Int(magnitude)
  for digits in ["{size}", size.with_commas()] {
    expect whole_number(digits) == size and whole_number("+{digits}") == size
    expect whole_number("-{digits}") == -size
  }
}

test "an entry that's refused stays, to be corrected or canceled" {
  var form = form_at(anna(3, :standby), [(anna(3, :pump), 10)])
  (typed, reason) = each(("1.5", "whole number"), ("-1", "0 to 9,999"), ("5", "can't pump"))
  form.submit(typed)
  expect form.complaint?.contains(reason) == true and not form.finish_typing()
  expect form.typed == typed and form.cursor.field == anna(3, :standby)
  form.apply(:cancel)
  expect form.finish_typing() and form.plan == plan_with([(anna(3, :pump), 10)])
}

test "an hour can repeat the one before it" {
  var form = form_at(anna(0, :pump))
  form.apply(:repeat_previous_hour)
  expect form.complaint == "There's no earlier hour to repeat."
  form.submit("7")
  form.apply(:repeat_previous_hour)
  expect form.plan == plan_with([(anna(0, :pump), 7), (anna(1, :pump), 7)])
  expect form.cursor.field == anna(2, :pump)
}

test "it's the same machine's entry that's repeated" {
  var form = form_at(berta(1, :standby), [(anna(0, :standby), 3), (berta(0, :standby), 4)])
  form.apply(:repeat_previous_hour)
  expect form.plan.hours[1].map(duty => duty.standby) == [0, 4]
}

test "using all the room stops when the water runs out" {
  var form = form_at(berta(0, :generate))
  for _ in 0..3 { form.apply(:use_all_room) }
  expect form.plan == plan_with([(berta(0, :generate), 30), (berta(1, :generate), 27)])
}

test "using all the room cuts back a promise that's too large, if that's enough" {
  var form = form_at(anna(0, :generate), [(anna(1, :generate), 500)])
  form.apply(:use_all_room)
  expect form.complaint == "Nothing fits here until another field changes."
  form.apply(:move(:down))
  form.apply(:use_all_room)
  expect form.plan == plan_with([(anna(1, :generate), 50)])
}

test "using all the room makes nothing worse, and mends the day if this field can" (seed: u64) {
  for plan in model.drawn_plans(seed, 3) + model.drawn_tight_reserves(seed, 1) {
    for slot in model.slots(plan) {
      var form = form_of(plan)
      form.cursor.select(:power(slot))
      form.apply(:use_all_room)
      expect not model.is_worse(form.plan, plan)
      expect form.complaint is none or form.plan == plan

      var largest: Plan? = none
      for mw in 0..10 {
        edited = model.with_entry(plan, :power(slot), mw) else continue
        if model.first_failed(edited) is none { largest = edited }
      }

      if largest is some(expected) { expect form.plan == expected }
    }
  }
}

test "the cursor can go to the promise that breaks" {
  (entries, blamed): (List<(Field, Int)>, Field) = each(
    ([(berta(6, :standby), 30), (anna(18, :generate), 50)], anna(18, :generate)),
    ([(anna(9, :generate), 50), (berta(9, :standby), 30)], berta(9, :standby)),
    ([(anna(3, :generate), 50), (anna(3, :standby), 1)], anna(3, :standby)),
    ([(anna(3, :generate), 51), (anna(3, :standby), 1)], anna(3, :generate)),
    ([(anna(2, :pump), 5), (berta(2, :pump), 21)], berta(2, :pump)),
    ([(:level(:lower), 50), (anna(4, :generate), 1), (berta(4, :pump), 9)], berta(4, :pump)),
    ([(:inflow(:upper), 50)], anna(10, :pump)),
    ([(:level(:lower), 0)], :level(:lower)),
  )
  var form = form_at(:level(:upper), entries)
  form.apply(:go_to_breach)
  expect form.cursor.field == blamed
}

test "the cursor goes to the promise that the model names, or else to the field at fault" (
  seed: u64,
) {
  near_the_end = model.drawn_late_breaches(seed) + model.drawn_tight_reserves(seed)
  for plan in model.drawn_plans(seed) + near_the_end {
    var form = form_of(plan)
    form.apply(:go_to_breach)
    expect form.plan == plan
    match (model.first_failed(plan), model.promise_to_name(plan)) {
      (none, _) => expect form.complaint == "No promise is broken."
      (_, some(slot)) => expect form.cursor.field == :power(slot)
      (some(Check { limit: :reserve(_), .. }), _) => expect form.cursor.field == :reserve
      (some(Check { limit: :minimum(_, true) | :maximum(_, true), .. }), _) => {
        expect form.cursor.field == :open_standby
      }
      (some(Check { elapsed: 0, limit: :minimum(lake, _) | :maximum(lake, _), .. }), _) => {
        expect form.cursor.field == :level(lake)
      }
      (some(broken), _) => expect form.cursor.field == anna(broken.elapsed - 1, :pump)
    }
  }
}

test "a fill enters what's typed and keeps the selection, and is one change or none" (seed: u64) {
  for start in model.drawn_plans(seed, 2) {
    for slot in model.slots(start) {
      for typed in ["", "0", "3", "-1", "1.5"] { check_fill(start, slot, typed) }
    }
  }
}

fn check_fill(start: Plan, slot: Slot, typed: Str) {
  var form = form_of(start)
  form.cursor.select(:power(slot))
  form.apply(:type_text(typed))
  filling = form.fill_down()
  expect form.cursor.field == :power(slot)

  mw = if typed == "" { start.get(:power(slot)) } else { typed.to_int() }
  if mw is some(number) and model.with_entry(start, :power(slot), number) is some(entered) {
    (expected, _) = model.filled_down(entered, slot) catch _ { (entered, 0) }
    expect form.plan == expected and filling is not none and not form.is_typing()
  } else {
    expect form.plan == start and filling is none and form.complaint is not none
    expect form.typed == typed
  }

  if form.plan != start { form.apply(:undo) }
  expect form.plan == start
  form.apply(:undo)
  expect form.complaint == "There's nothing to undo."
}

test "only a power can be filled down" {
  var form = form_at(each(Field.level(:upper), :inflow(:lower), :open_standby, :reserve))
  expect form.fill_down() is none and form.complaint == "Only a power can be filled down."
  expect form.plan == plan_with([])
}

type Step = act(Action) | number(u8) | fill_down

test "whatever is done can be undone" (steps: List<Step>, has_levels: Bool) {
  start = if has_levels { plan_with([], 3) } else { Plan.blank(small_station(), 3) }
  var form = form_of(start)
  for step in steps {
    match step {
      :act(action) => form.apply(action)
      :number(number) => form.submit("{number}")
      :fill_down => _ = form.fill_down()
    }
  }

  for _ in steps { form.apply(:undo) }
  expect form.plan == start
}
