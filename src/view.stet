// What the screen shows, and what each key does.
import time { Date }
import extra/term_ui as ui
import extra/tui { Style }
import ./app { App }
import ./breach { Breach }
import ./carry { Gaps }
import ./day { Day, date_title }
import ./declaring { Concerns }
import ./form { Action }
import ./plan { Filling, Handover }
import ./previous_day { PreviousDay }
import ./sheet { Line }
import ./wording

const success = Style { color: :green, bold: true }
const caution = Style { color: :yellow, bold: true }

// What a key that the form doesn't use leaves in a number.
const slip = "?"

pub fn show(edit app: App) {
  skip_lf_after_cr()
  if ui.every("refresh", 1s) { app.refresh() }

  found = breach.first_breach(app.form.plan)
  show_title(app)
  show_lines(sheet.water_fields(app.form))
  ui.separator()
  ui.with_size((columns, rows) => {
    broken_hour = found?.hour(app.form.plan)
    show_lines(sheet.hours(app.form, app.day, broken_hour, columns, rows))
  })

  ui.separator()
  ui.column(padding: (1, 0), () => {
    show_verdict(app, found)
    if app.previous_day is some(previous) and previous.needs_warning(app.form) {
      show_changed_handover(previous)
    }

    if app.has_new_station {
      ui.text("station.json has changed, so the day was checked again.", style: caution)
    }

    if app.refresh_failure is some(why) and app.notice != some(:declaring(:failed(why))) {
      ui.text("This form may be out of date: {why}", style: sheet.alarm)
    }

    show_status(app)
    if app.drafter.kept.last() is some(name) { ui.text(wording.kept_draft(name), style: caution) }
    if app.drafter.failure is some(why) {
      ui.text("The draft isn't saved: {why}", style: sheet.alarm)
    }

    ui.key_help()
  })

  handle_keys(edit app)
  if app.notice is some(:declaring(:question(concerns))) { confirm_declaring(edit app, concerns) }
  if app.notice is some(:carrying(:question(from))) { confirm_carrying(edit app, from) }
}

fn show_title(app: App) {
  standing = app.standing()
  style = match standing {
    :undeclared => caution
    :declared => success
    :outdated | :failed => sheet.alarm
  }

  // The date comes first, so that a long name can't push it off the screen.
  ui.row(gap: 1, padding: (1, 0), () => {
    ui.label("{app.day.title()}, {app.form.plan.station.name}", style: sheet.heading, width: :fill)
    ui.label(standing.title, style: style)
  })
}

fn confirm_declaring(edit app: App, concerns: Concerns) {
  (title, yes, no) = if concerns.would_replace {
    ("Replace the declaration?", "replace", "keep")
  } else {
    ("Declare the day anyway?", "declare", "cancel")
  }

  ui.dialog("declare", title, gap: 1, () => {
    if concerns.would_replace {
      ui.text("A different one is already saved for {app.day.title()}.")
    }

    if concerns.has_begun { ui.text("The day has already begun.", style: caution) }
    if ui.is_pressed(:char('y'), help: yes) { app.declare(agreed: concerns) }
    if ui.is_pressed(:char('n'), help: no) or ui.is_pressed(:escape) { app.dismiss() }
    ui.key_help()
  })
}

fn confirm_carrying(edit app: App, from: Date) {
  ui.dialog("carry", "Replace the entries?", gap: 1, () => {
    ui.text("Carrying over {date_title(from)} replaces every entry on this form.")
    if ui.is_pressed(:char('y'), help: "replace") { app.carry_over(may_replace: true) }
    if ui.is_pressed(:char('n'), help: "keep") or ui.is_pressed(:escape) { app.dismiss() }
    ui.key_help()
  })
}

fn show_lines(take lines: List<Line>) {
  for line in take lines { ui.styled_text(line, wraps: false) }
}

fn show_verdict(app: App, found: Breach?) {
  verdict = wording.verdict(app.form.plan, app.day, found)
  style = match found {
    none => success
    some(:no_level(_)) => caution
    some(_) => sheet.alarm
  }

  ui.text(verdict.headline, style: style)
  ui.text(verdict.reason)
}

fn show_changed_handover(previous: PreviousDay) {
  Handover { levels, open_standby } = previous.handover
  volumes = "{levels.upper.with_commas()} and {levels.lower.with_commas()}"
  ui.text("{date_title(previous.date)} has changed since it was carried over.", style: caution)
  ui.text(
    "c would give levels {volumes}, open standby {open_standby.with_commas()} m³.",
    style: caution,
  )
}

fn show_status(app: App) {
  notice = app.notice else return show_selected_field(app)
  match notice {
    :declaring(:saved(day_to_check)) => show_saved(app.day.date, day_to_check)
    :declaring(:refused) => ui.text("Nothing was declared. Mend this first.", style: sheet.alarm)
    :declaring(:failed(why)) => ui.text("Can't save the declaration: {why}", style: sheet.alarm)
    :carrying(:carried(from, gaps)) => show_carried(from, gaps)
    :carrying(:failed(why)) => ui.text("Can't carry over: {why}", style: sheet.alarm)
    :declaring(:question(_)) | :carrying(:question(_)) => show_selected_field(app)
    :filling(filling) => show_filling(filling, app.day)
  }
}

fn show_saved(date: Date, day_to_check: Date?) {
  ui.text("Saved as declarations/{date}.json.", style: success)
  if day_to_check is some(next) {
    ui.text("Check {date_title(next)}, which is already planned.", style: caution)
  }
}

fn show_carried(from: Date, gaps: Gaps) {
  ui.text("Carried over from {date_title(from)}.", style: success)
  if not gaps.machines.is_empty() {
    ui.text("Gone from the station, so left out: {gaps.machines.join(", ")}.", style: caution)
  }

  if not gaps.hours.is_empty() {
    subject = if gaps.hours.size == 1 { "that hour is" } else { "those hours are" }
    ui.text("It had no {gaps.hours.join(" or ")}, so {subject} 0.", style: caution)
  }
}

fn show_filling(filling: Filling, day: Day) {
  match filling {
    :changed(0) => ui.text("Nothing to fill.", style: caution)
    :changed(count) => ui.text("Filled {count.with_noun("hour", "hours")}.", style: success)
    :opposed(hour) => ui.text(
      "Nothing was filled: the machine is promised the other way at {day.hours[hour].label}.",
      style: sheet.alarm,
    )
  }
}

fn show_selected_field(app: App) {
  if app.form.complaint is some(complaint) { return ui.text(complaint, style: sheet.alarm) }

  field = app.form.cursor.field
  typed = if app.form.is_typing() { " = {app.form.typed_excerpt()}" } else { "" }
  name = wording.field_name(app.form.plan, app.day, field)
  ui.text("{name}{typed}: {wording.advice(app.form.plan, field)}.", style: Style { color: :cyan })
}

// A terminal may send Enter as CR LF, which would otherwise count twice.
fn skip_lf_after_cr() {
  ui.with_state("keys", "was enter", false, read_flag, write_flag, (edit was_enter) => {
    ui.intercept_keys(event => {
      follows_enter = replace(edit was_enter, event is :key(:enter, _))
      follows_enter and event is :key(:char('j'), :ctrl)
    })
  })
}

fn read_flag(state: [u8]) -> Bool? { state.has(1) }

fn write_flag(flag: Bool, edit state: List<u8>) {
  state.push(if flag { 1 } else { 0 })
}

fn handle_keys(edit app: App) {
  // In the middle of a number, a letter is a slip such as 2m, and mustn't act as a command. The
  // exceptions are those that enter the number first.
  if app.form.is_typing() {
    list_editing_key(edit app, :enter, "enter it")
    list_editing_key(edit app, :escape, "cancel")
    is_in_power = app.form.cursor.field is :power(_)
    if is_in_power and ui.is_pressed(:char('f'), help: "fill") { app.fill_down() }
  } else {
    list_editing_key(edit app, :tab, "unit")
    if ui.is_pressed(:char('r'), help: "ditto") { app.apply(:repeat_previous_hour) }
    if ui.is_pressed(:char('f'), help: "fill") { app.fill_down() }
    if ui.is_pressed(:char('m'), help: "max") { app.apply(:use_all_room) }
    if ui.is_pressed(:char('u'), help: "undo") { app.apply(:undo) }
    if ui.is_pressed(:char('b'), help: "broken") { app.apply(:go_to_breach) }
    if ui.is_pressed(:char('c'), help: "carry") { app.carry_over() }
  }

  if ui.is_pressed(:char('s'), help: "declare") { app.declare() }
  if ui.is_pressed(:char('q'), help: "quit") and app.finish_typing() { ui.quit() }

  ui.on_event(event => edit_with(edit app, event))
}

// Only `is_pressed` can put a key in the help, and it then takes that key before `on_event` does.
// So this passes the key on, and it does the same whether or not it's listed.
fn list_editing_key(edit app: App, key: tui.Key, help: Str) {
  if ui.is_pressed(key, help: help) { _ = edit_with(edit app, :key(key, :plain)) }
}

// Returns false if the event is left to term_ui.
fn edit_with(edit app: App, event: tui.Event) -> Bool {
  app.apply(editing_action(event, app.form.is_typing()) else return false)
  true
}

fn editing_action(event: tui.Event, is_typing: Bool) -> Action? {
  match event {
    :key(:char(char), :plain) => :type_text("{char}")
    :paste(text) => :type_text(text.trim())
    // Some terminals send Backspace as Ctrl-H, and an Enter that's typed ahead arrives as Ctrl-J.
    :key(:backspace, _) | :key(:char('h'), :ctrl) => :backspace
    :key(:enter, _) | :key(:char('j'), :ctrl) => :move(:onward)
    :key(:delete, _) => :clear
    :key(:escape, _) => :cancel
    :key(:tab, :plain) => :move(:next_machine)
    :key(:tab, :shift) => :move(:previous_machine)
    :key(:up, _) => :move(:up)
    :key(:down, _) => :move(:down)
    :key(:left, _) => :move(:left)
    :key(:right, _) => :move(:right)
    :key(:page_up, _) => :move(:page_up)
    :key(:page_down, _) => :move(:page_down)
    :key(:home, _) => :move(:top)
    :key(:end, _) => :move(:bottom)
    // These are left to term_ui, which quits, redraws or suspends.
    :key(:char('c' | 'l' | 'z'), :ctrl) => none
    // A key that has no name, or that reads as a terminal's answer, mustn't join two numbers
    // either.
    :key(_, _) | :unknown(_) | :answer(_, _) => if is_typing { :type_text(slip) } else { none }
    :mouse(_) | :focus_gained | :focus_lost => none
  }
}
