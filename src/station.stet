// What stays the same from day to day: the limits of the two lakes, and the machines between them.
import json { Json }

// These bounds are well past any real station's, and let the form's columns have a known width.
pub const max_volume = 999_999_999
pub const max_power = 9_999
const max_water_rate = 999_999

pub type Volume = Int where 0 <= it <= max_volume         // m³
pub type Power = Int where 0 <= it <= max_power           // MW
pub type WaterRate = Int where 1 <= it <= max_water_rate  // m³ for each MWh
pub type Name = Text where not it.is_blank(), "can't be blank"

pub type Lake = upper | lower
pub data PerLake<T> { upper: T, lower: T }

pub fn PerLake.at(self, lake: Lake) -> edit T {
  match lake {
    :upper => @upper
    :lower => @lower
  }
}

// A lake may stand exactly at either limit.
pub data Limits { min_m3: Volume, max_m3: Volume } where min_m3 <= max_m3, "min_m3 is above max_m3"

// One direction of a machine.
pub data Rating { max_mw: Power, m3_per_mwh: WaterRate }
pub data Machine { name: Name, pump: Rating, turbine: Rating }

pub data Station { name: Name, time_zone: Text, lakes: PerLake<Limits>, machines: List<Machine> }
  where machines.size > 0, "a station needs a machine",
    have_distinct_names(machines), "two machines have the same name"

Station is Json

fn have_distinct_names(machines: [Machine]) -> Bool {
  every i in 0..machines.size {
    every j in 0..i { machines[i].name != machines[j].name }
  }
}

pub fn Station.find_machine(self, name: Str) -> Size? {
  @machines.find_where(machine => machine.name == name)
}

pub fn Station.from_json(source: [u8]) -> Station { json.decode_strict<Station>(source) }
