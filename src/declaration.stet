// The document that's saved for the grid: each hour's promises, and the water behind them.
import json { Json }
import time { Date }
import ./balance
import ./day { Day }
import ./forecast { Outlook }
import ./plan { Handover, Inflow, Plan }
import ./station { Lake, PerLake, Power, Volume }

pub data Declaration {
  station: Text,
  date: Date,
  lakes: PerLake<DeclaredLake>,
  open_standby_m3: Volume = 0,
  reserve_m3: Volume = 0,
  hours: List<DeclaredHour>,
}

pub data DeclaredLake {
  min_m3: Volume,
  max_m3: Volume,
  start_m3: Volume,
  inflow_m3_per_hour: Inflow,
}

pub data DeclaredHour { start: Text, machines: List<DeclaredDuty>, lakes_at_end: PerLake<Spread> }
pub data DeclaredDuty { name: Text, pump_mw: Power, generate_mw: Power, standby_mw: Power }
pub data Spread { lowest_m3: Int, highest_m3: Int }

Declaration is Json {
  omits_defaults = true
  is_saved = true
}

pub fn encode(plan: Plan, day: Day) -> Text {
  claim is_document_for(result.bytes, plan, day)

  json.pretty(json.encode(declare(plan, day))) + "\n"
}

pub fn decode(source: [u8]) -> Declaration { json.decode_saved<Declaration>(source) }

// Returns the water that the day ends with, or none if no day could start from that. It looks only
// at the last hour, so before you plan a day from it, use `carry.checked_handover`.
pub fn Declaration.handover(self) -> Handover? {
  PerLake { upper, lower } = try @hours.last()?.lakes_at_end
  volumes = [upper.lowest_m3, upper.highest_m3, lower.lowest_m3, lower.highest_m3]
  if volumes.any(m3 => Volume.of(m3) is none) { return none }

  // Standby only moves water down, so it opens the same gap in both lakes.
  gap = upper.highest_m3 - upper.lowest_m3
  if gap < 0 or gap != lower.highest_m3 - lower.lowest_m3 { return none }

  levels: PerLake<Volume> = PerLake { upper: upper.highest_m3, lower: lower.lowest_m3 }
  Handover { levels, open_standby: gap }
}

fn declare(plan: Plan, day: Day) -> Declaration {
  require plan.has_levels() and day.hours.size == plan.hours.size

  claim declares_day(result, plan, day)

  outlooks = forecast.forecast(plan) else panic("both levels are in")
  var hours = List<DeclaredHour>()
  for hour, outlook in outlooks {
    invariant hours.size == hour

    hours.push(DeclaredHour {
      start: day.hours[hour].start,
      machines: declare_duties(plan, hour),
      lakes_at_end: PerLake { upper: spread(outlook, :upper), lower: spread(outlook, :lower) },
    })
  }

  lakes = PerLake { upper: declare_lake(plan, :upper), lower: declare_lake(plan, :lower) }
  Declaration {
    station: plan.station.name,
    date: day.date,
    lakes,
    open_standby_m3: plan.open_standby,
    reserve_m3: plan.reserve,
    hours,
  }
}

fn declare_lake(plan: Plan, lake: Lake) -> DeclaredLake {
  limits = plan.station.lakes.at(lake)
  reading = plan.readings.at(lake)
  DeclaredLake {
    min_m3: limits.min_m3,
    max_m3: limits.max_m3,
    start_m3: reading.level else panic("both levels are in"),
    inflow_m3_per_hour: reading.inflow,
  }
}

fn declare_duties(plan: Plan, hour: Size) -> List<DeclaredDuty> {
  require hour < plan.hours.size

  duties = plan.hours[hour]
  List.filled_by(duties.size, index => DeclaredDuty {
    name: plan.station.machines[index].name,
    pump_mw: duties[index].pump,
    generate_mw: duties[index].generate,
    standby_mw: duties[index].standby,
  })
}

fn spread(outlook: Outlook, lake: Lake) -> Spread {
  Spread { lowest_m3: outlook.lowest(lake), highest_m3: outlook.highest(lake) }
}

// The text reads, as JSON, as the declaration of this plan for this day.
pub spec fn is_document_for(text: [u8], plan: Plan, day: Day) -> Bool {
  any declared: Declaration {
    json.means(text, declared) and declares_day(declared, plan, day)
  }
}

spec fn declares_day(declared: Declaration, plan: Plan, day: Day) -> Bool {
  has_lakes = every lake: Lake { declares_lake(declared.lakes.at(lake), plan, lake) }
  has_hours = declared.hours.size == plan.hours.size
    and declared.hours.size == day.hours.size
    and every hour, entry in declared.hours {
      entry.start == day.hours[hour].start and declares_hour(entry, plan, hour)
    }

  declared.station == plan.station.name
    and declared.date == day.date
    and declared.open_standby_m3 == plan.open_standby
    and declared.reserve_m3 == plan.reserve
    and has_lakes
    and has_hours
}

spec fn declares_lake(declared: DeclaredLake, plan: Plan, lake: Lake) -> Bool {
  declared.min_m3 == plan.station.lakes.at(lake).min_m3
    and declared.max_m3 == plan.station.lakes.at(lake).max_m3
    and plan.get(:level(lake)) == declared.start_m3
    and plan.get(:inflow(lake)) == declared.inflow_m3_per_hour
}

// The hour has the power that was entered for each machine, and the volumes that follow from it.
spec fn declares_hour(declared: DeclaredHour, plan: Plan, hour: Int) -> Bool {
  duties = plan.hours.get(hour) else return false
  has_duties = declared.machines.size == duties.size and every index, entry in declared.machines {
    entry.name == plan.station.machines[index].name
      and entry.pump_mw == duties[index].pump
      and entry.generate_mw == duties[index].generate
      and entry.standby_mw == duties[index].standby
  }

  has_duties and every lake: Lake {
    unused = balance.volume(plan, lake, :unused, hour + 1)
    full = balance.volume(plan, lake, :full, hour + 1)
    declared.lakes_at_end.at(lake).lowest_m3 == min(unused, full)
      and declared.lakes_at_end.at(lake).highest_m3 == max(unused, full)
  }
}
