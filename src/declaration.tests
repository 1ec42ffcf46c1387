import ./model { clock_times }
import ./samples { alpine_day, anna, berta, plan_with }

test "the declaration has each hour's promises, and the water behind them" {
  plan = plan_with(
    [
      (:inflow(:lower), -1),
      (anna(3, :pump), 10),
      (berta(3, :generate), 2),
      (berta(3, :standby), 5),
    ],
    25,
  )
  document = json.parse(encode(plan, alpine_day("2027-10-31")).replace(" ", "").replace("\n", ""))
  expect document.at("station").text() == "Toy" and document.at("date").text() == "2027-10-31"
  expect document.at("lakes").at("lower").json()
    == `{"min_m3":50,"max_m3":1200,"start_m3":500,"inflow_m3_per_hour":-1}`
  expect document.at("hours").item(24).at("start").text() == "2027-10-31T23:00:00+01:00"
  expect document.at("hours").item(3).json()
    == [
      `{"start":"2027-10-31T02:00:00+01:00","machines":[`,
      `{"name":"Anna","pump_mw":10,"generate_mw":0,"standby_mw":0},`,
      `{"name":"Berta","pump_mw":0,"generate_mw":2,"standby_mw":5}],"lakes_at_end":{`,
      `"upper":{"lowest_m3":481,"highest_m3":516},"lower":{"lowest_m3":480,"highest_m3":515}}}`,
    ].join("")
}

test "the whole document is the model's, on a day of any length" (seed: u64, choice: u8) {
  days: List<(Text, List<Text>)> = [
    ("2027-01-09", clock_times(0, 24, 1)),
    ("2027-03-28", clock_times(0, 2, 1) + clock_times(3, 24, 2)),
    ("2027-10-31", clock_times(0, 3, 2) + clock_times(2, 24, 1)),
  ]
  (date, times) = days[choice % days.size]
  plan = model.lengthened(model.drawn_plans(seed, 1)[0], times.size, repeats: true)
  expect encode(plan, alpine_day(date)).words().list().join("")
    == model.declaration(plan, date, times)
}
