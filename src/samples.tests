// A station whose numbers are small enough to check by hand, and plans for it.
import time
import tzdata
import ./day { Day }
import ./plan { Field, Plan, Service, Slot }
import ./station { Limits, Machine, PerLake, Rating, Station }

pub fn small_station() -> Station {
  Station {
    name: "Toy",
    time_zone: "Europe/Zurich",
    lakes: PerLake {
      upper: Limits { min_m3: 100, max_m3: 1000 },
      lower: Limits { min_m3: 50, max_m3: 1200 },
    },
    machines: [
      Machine {
        name: "Anna",
        pump: Rating { max_mw: 40, m3_per_mwh: 3 },
        turbine: Rating { max_mw: 50, m3_per_mwh: 4 },
      },
      Machine {
        name: "Berta",
        pump: Rating { max_mw: 20, m3_per_mwh: 5 },
        turbine: Rating { max_mw: 30, m3_per_mwh: 7 },
      },
    ],
  }
}

pub fn anna(hour: Size, service: Service) -> Field { :power(Slot { hour, machine: 0, service }) }
pub fn berta(hour: Size, service: Service) -> Field { :power(Slot { hour, machine: 1, service }) }

// Both lakes start at 500 m³, unless an entry says otherwise.
pub fn plan_with(entries: [(Field, Int)], hour_count: Size = 24) -> Plan {
  var made = Plan.blank(small_station(), hour_count)
  made.set(:level(:upper), 500)
  made.set(:level(:lower), 500)
  for (field, value) in entries { made.set(field, value) }
  made
}

pub fn alpine_day(date: Str) -> Day {
  time_zone = tzdata.load("Europe/Zurich") else panic("that's a zone")
  Day.of(time.Date.parse(date) else panic("that's a date"), time_zone)
    else panic("it has whole hours")
}

pub fn winter_day() -> Day { alpine_day("2027-01-09") }
