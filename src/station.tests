import ./samples { example_station }

fn complaint(source: Str) -> Text {
  _ = Station.from_json(source) catch e { return "{e}" }
  "accepted"
}

test "the example station is read" {
  station = Station.from_json(example_station)
  expect station.lakes.at(:upper) == Limits { min_m3: 400_000, max_m3: 3_000_000 }
  expect station.lakes.at(:lower) == Limits { min_m3: 300_000, max_m3: 2_600_000 }
  expect station.machines[1].turbine == Rating { max_mw: 90, m3_per_mwh: 700 }
}

test "a station that makes no sense is refused, with the reason" {
  expect complaint(example_station.replace("400000", "3000001")).contains("min_m3 is above max_m3")
  expect complaint(example_station.replace("Unit 2", "Unit 1")).contains("the same name")
  expect complaint(example_station.replace("Unit 2", " ")).contains("can't be blank")
  expect complaint(example_station.replace("540", "0")).contains("machines[0].pump.m3_per_mwh")
  expect complaint(example_station.replace("540", "540.5")).contains("machines[0].pump.m3_per_mwh")
  expect complaint(example_station.replace("150", "-150")).contains("machines[0].turbine.max_mw")
  expect complaint(example_station.cut('[').0 + "[]}").contains("needs a machine")
}
