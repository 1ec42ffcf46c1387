import ./samples { anna, berta, plan_with, small_station }

test "there's no forecast until the levels are in" {
  expect forecast(Plan.blank(small_station(), 24)) is none
}

test "the lowest and highest volumes match a day that was worked out by hand" {
  plan = plan_with(
    [
      (:inflow(:upper), 10),
      (:inflow(:lower), -1),
      (anna(0, :pump), 40),      // 120 m³ up
      (anna(1, :generate), 25),  // 100 m³ down
      (anna(1, :standby), 5),    // perhaps 20 m³ down
      (berta(1, :pump), 2),      // 10 m³ up
      (berta(2, :standby), 10),  // perhaps 70 m³ down
    ],
    4,
  )
  outlooks = forecast(plan) else panic("both levels are in")
  expect outlooks.map(outlook => (outlook.lowest(:upper), outlook.highest(:upper)))
    == [(630, 630), (530, 550), (470, 560), (480, 570)]
  expect outlooks.map(outlook => (outlook.lowest(:lower), outlook.highest(:lower)))
    == [(379, 379), (468, 488), (467, 557), (466, 556)]
}
