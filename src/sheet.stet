// Lays out the form's two tables as lines of styled text: the water fields, and the hours.
import unicode
import extra/tui { Run, Style }
import ./day { Day }
import ./forecast { Outlook }
import ./form { Form }
import ./plan { Field, Plan, Service, Slot }
import ./room
import ./station { Lake, Limits }

pub type Line = List<Run>

pub const heading = Style { bold: true }
pub const muted = Style { dim: true }
pub const alarm = Style { color: :red, bold: true }
const room_style = Style { color: :cyan }

// With one machine and the largest lakes, both tables fit in 80 columns.
const label_width = 7
const lake_width = 6
const water_field_width = 12
const water_room_width = 26
const power_width = 5
const power_room_width = 6
const machine_width = 3 * (power_width + power_room_width)
const full_lake_width = " {station.max_volume}".size

pub fn water_fields(form: Form) -> List<Line> {
  titles = [
    " Lake".pad_end(lake_width),
    unicode.pad_start("Level, m³", water_field_width),
    " room".pad_end(water_room_width),
    unicode.pad_start("Inflow, m³/h", water_field_width),
    " room",
  ]
  var lines: List<Line> = [[Run { text: titles.join(""), style: heading }]]
  for lake in Lake.all {
    lines.push([
      Run { text: " {lake_title(lake)}".pad_end(lake_width) },
      entry(form, :level(lake), water_field_width),
      water_field_room(form.plan, :level(lake), water_room_width),
      entry(form, :inflow(lake), water_field_width),
      water_field_room(form.plan, :inflow(lake), 0),
    ])
  }

  lines.push(volume_line(form, "Open standby", :open_standby))
  lines.push(volume_line(form, "Reserve", :reserve))
  lines
}

fn volume_line(form: Form, title: Str, field: Field) -> Line {
  [
    Run { text: unicode.pad_end(" {title}, m³", lake_width + water_field_width) },
    entry(form, field, water_field_width),
    water_field_room(form.plan, field, 0),
  ]
}

table lake_title(lake: Lake) -> Str {
  :upper => "Upper"
  :lower => "Lower"
}

fn entry(form: Form, field: Field, width: Size) -> Run {
  is_selected = form.cursor.field == field
  value = form.plan.get(field)
  text = match value {
    _ if is_selected and form.is_typing() =>
      unicode.truncate_start("{form.typed_excerpt()}_", width)
    some(number) => if field is :power(_) { "{number}" } else { number.with_commas() }
    none => "?"
  }

  style = if is_selected { Style { reverse: true } } else { Style { dim: value == 0 } }
  Run { text: unicode.pad_start(text, width), style }
}

// How far a water field can go down, and how far up.
fn water_field_room(plan: Plan, field: Field, width: Size) -> Run {
  found = room.room_for(plan, field) else return Run { text: " ".repeat(width) }
  text = if found.is_empty() { " none" } else { " {signed(found.least)} {signed(found.most)}" }
  Run {
    text: text.pad_end(width),
    style: if found.least <= 0 <= found.most { room_style } else { alarm },
  }
}

fn signed(number: Int) -> Text {
  if number > 0 { "+{number.with_commas()}" } else { number.with_commas() }
}

fn power_room(plan: Plan, slot: Slot) -> Run {
  (text, style) = describe_headroom(plan, slot)
  Run { text: unicode.pad_end(" {text}", power_room_width), style }
}

// How much more power a field can take, or how much too much it has.
fn describe_headroom(plan: Plan, slot: Slot) -> (Text, Style) {
  require plan.has(:power(slot))

  // The only number that's shown is the headroom, or 0 for a field at 0 that has none.
  claim if result.0.to_int() is some(shown) {
    shown == (room.headroom(plan, slot) else 0)
      and (room.headroom(plan, slot) is not none or plan.get(:power(slot)) == 0)
  }

  claim if room.headroom(plan, slot) is some(change) and change != 0 { result.0.to_int() == change }

  duty = plan.hours[slot.hour][slot.machine]
  match room.headroom(plan, slot) {
    _ if duty.opposes(slot.service) => ("×", muted)
    _ if not plan.has_levels() => ("", muted)
    some(change) if change > 0 => ("+{change}", room_style)
    some(change) if change < 0 => ("{change}", alarm)
    none if duty.power(slot.service) > 0 => ("none", alarm)
    else => ("+0", muted)
  }
}

// Which machines the table of hours has room for, and how it writes a volume.
type Layout { machines: List<Size>, volume_width: Int, has_commas: Bool }

fn Layout.new(form: Form, outlooks: [Outlook], columns: Int) -> Layout {
  var volumes: List<Int> = []
  for lake in Lake.all {
    volumes.push(form.plan.station.lakes.at(lake).max_m3)
    for outlook in outlooks {
      volumes.extend([outlook.lowest(lake), outlook.highest(lake)])
    }
  }

  space = (columns - label_width - machine_width) / 4
  has_commas = width_for(volumes, true) <= space
  volume_width = min(width_for(volumes, has_commas), max(space, full_lake_width))
  machines_that_fit = (columns - label_width - 4 * volume_width) / machine_width
  machines = window(form.plan.station.machines.size, machines_that_fit, form.cursor.slot.machine)
  Layout { machines, volume_width, has_commas }
}

// This includes a column for the mark on a volume that's out of its limits.
fn width_for(volumes: [Int], has_commas: Bool) -> Int {
  var widest = "highest".size
  for volume in volumes { widest = max(widest, volume_text(volume, has_commas).size) }
  widest + 1
}

fn volume_text(volume: Int, has_commas: Bool) -> Text {
  if has_commas { volume.with_commas() } else { "{volume}" }
}

// Picks as many of `count` positions as there's `space` for, around the selected one.
fn window(count: Size, space: Int, selected: Size) -> List<Size> {
  shown = space.clamp(1, count)
  first = (selected - shown / 2).clamp(0, count - shown)
  List.filled_by(shown, offset => first + offset)
}

pub fn hours(form: Form, day: Day, broken_hour: Size?, columns: Int, rows: Int) -> List<Line> {
  plan = form.plan
  outlooks = forecast.forecast(plan) else []
  layout = Layout.new(form, outlooks, columns)
  var lines = layout.headings(plan)
  for hour in window(plan.hours.size, rows - lines.size, form.cursor.slot.hour) {
    (mark, style) = if broken_hour == hour { ("!", alarm) } else { (" ", Style {}) }
    var line: Line = [Run { text: "{mark}{day.hours[hour].label}".pad_end(label_width), style }]
    for machine in layout.machines {
      for service in Service.all {
        slot = Slot { hour, machine, service }
        line.extend([entry(form, :power(slot), power_width), power_room(plan, slot)])
      }
    }

    if outlooks.get(hour) is some(outlook) {
      for lake in Lake.all {
        limits = plan.station.lakes.at(lake)
        line.push(layout.volume(outlook.lowest(lake), limits))
        line.push(layout.volume(outlook.highest(lake), limits))
      }
    }

    lines.push(line)
  }

  lines
}

fn Layout.headings(self, plan: Plan) -> List<Line> {
  var groups = " ".repeat(label_width)
  var titles = " Hour".pad_end(label_width), limits = " Limit".pad_end(label_width)
  for index in @machines {
    machine = plan.station.machines[index]
    suffix = " ({index + 1} of {plan.station.machines.size}), MW"
    name = unicode.truncate(" {machine.name}", machine_width - suffix.size)
    groups += unicode.pad_end(name + suffix, machine_width)
    titles += " Pump room   Gen room  Stby room "
    limits += "{machine.pump.max_mw}".pad_start(power_width) + " ".repeat(power_room_width)
    limits += "{machine.turbine.max_mw}".pad_start(power_width) + " with standby    "
  }

  for lake in Lake.all {
    Limits { min_m3, max_m3 } = plan.station.lakes.at(lake)
    groups += unicode.pad_start("{lake_title(lake)} lake, m³", 2 * @volume_width)
    for (title, limit) in [("lowest", min_m3), ("highest", max_m3)] {
      titles += title.pad_start(@volume_width)
      limits += volume_text(limit, @has_commas).pad_start(@volume_width)
    }
  }

  [
    [Run { text: groups, style: heading }],
    [Run { text: titles, style: heading }],
    [Run { text: limits, style: muted }],
  ]
}

fn Layout.volume(self, volume: Int, limits: Limits) -> Run {
  digits = volume_text(volume, @has_commas)
  if limits.min_m3 <= volume <= limits.max_m3 {
    return Run { text: digits.pad_start(@volume_width) }
  }

  side = if volume < limits.min_m3 { "low" } else { "high" }
  text = if digits.size < @volume_width { "!{digits}" } else { "!too {side}" }
  Run { text: text.pad_start(@volume_width), style: alarm }
}
