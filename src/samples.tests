// The stations, plans and days that the tests share.
import json
import time { Date }
import tzdata
import zone { Zone }
import ./day { Day }
import ./draft { Contents }
import ./form { Form }
import ./plan { Field, Plan, Service, Slot }
import ./station { Limits, Machine, PerLake, Rating, Station }

// Its numbers are small enough to check by hand.
pub fn small_station() -> Station {
  Station {
    name: "Toy",
    time_zone: "Europe/Zurich",
    lakes: PerLake {
      upper: Limits { min_m3: 100, max_m3: 1000 },
      lower: Limits { min_m3: 50, max_m3: 1200 },
    },
    machines: [
      Machine {
        name: "Anna",
        pump: Rating { max_mw: 40, m3_per_mwh: 3 },
        turbine: Rating { max_mw: 50, m3_per_mwh: 4 },
      },
      Machine {
        name: "Berta",
        pump: Rating { max_mw: 20, m3_per_mwh: 5 },
        turbine: Rating { max_mw: 30, m3_per_mwh: 7 },
      },
    ],
  }
}

pub fn small_station_text() -> Text { json.encode(small_station()) }

pub fn anna(hour: Size, service: Service) -> Field { :power(Slot { hour, machine: 0, service }) }
pub fn berta(hour: Size, service: Service) -> Field { :power(Slot { hour, machine: 1, service }) }

// Both lakes start at 500 m³, unless an entry says otherwise.
pub fn plan_with(entries: [(Field, Int)], hour_count: Size = 24) -> Plan {
  var made = Plan.blank(small_station(), hour_count)
  made.set(:level(:upper), 500)
  made.set(:level(:lower), 500)
  for (field, value) in entries { made.set(field, value) }
  made
}

pub const example_station: Str = embed "../example/station.json"

// The example station at its usual levels, with each power entered from one hour up to another.
pub fn example_plan(blocks: [(Size, Service, Int, Size, Size)] = []) -> Plan {
  var made = Plan.blank(Station.from_json(example_station), 24)
  made.set(:level(:upper), 1_000_000)
  made.set(:level(:lower), 1_400_000)
  for (machine, service, mw, from, until) in blocks {
    for hour in from..until { made.set(:power(Slot { hour, machine, service }), mw) }
  }

  made
}

pub fn form_of(take plan: Plan) -> Form { Form.new(Contents { plan }) }
pub fn draft_of(take plan: Plan) -> Text { draft.encode(Contents { plan }) }

pub fn date_of(text: Str) -> Date { Date.parse(text) else panic("that's a date") }
pub fn moment_of(text: Str) -> Moment { time.parse(text) else panic("that's a time") }
pub fn zone_named(name: Str) -> Zone { tzdata.load(name) else panic("that's a zone") }

pub fn day_in(zone_name: Str, date: Str, days_later: Int = 0) -> Day {
  wanted = date_of(date).plus_days(days_later) else panic("that's a date")
  Day.of(wanted, zone_named(zone_name)) else panic("it has whole hours")
}

pub fn alpine_day(date: Str) -> Day { day_in("Europe/Zurich", date) }
pub fn winter_day() -> Day { alpine_day("2027-01-09") }

// The files in the folder that the tests open a form on.
pub const station_file = "pass/station.json"
pub fn draft_file(date: Str = "2027-01-09") -> Text { "pass/drafts/{date}.json" }
pub fn declaration_file(date: Str = "2027-01-09") -> Text { "pass/declarations/{date}.json" }
