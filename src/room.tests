import ./samples { anna, berta, plan_with, small_station }

test "there's no room to show until the levels are in" {
  expect room_for(Plan.blank(small_station(), 24), anna(0, :pump)) is none
}

test "the rating limits a field while there's water to spare" {
  plan = plan_with([(anna(5, :generate), 20)])
  expect room_for(plan, anna(5, :generate)) == Room { least: -20, most: 30 }
  expect room_for(plan, anna(5, :standby)) == Room { least: 0, most: 30 }
  expect room_for(plan, anna(5, :pump)) == Room { least: 0, most: 0 }
  expect room_for(plan, berta(5, :pump)) == Room { least: 0, most: 20 }
}

test "a later promise takes room from an earlier hour, rounded down to whole MW" {
  // This leaves 40 m³, and Berta uses 7 for each MWh.
  plan = plan_with([(anna(22, :generate), 50), (anna(23, :standby), 40)])
  expect room_for(plan, berta(0, :generate)) == Room { least: 0, most: 5 }
  expect room_for(plan, :level(:upper)) == Room { least: -40, most: 500 }
  expect room_for(plan, :inflow(:upper)) == Room { least: -1, most: 22 }
}

test "in a plan that's short of water, the room says what would mend it" {
  // This is 10 m³ short.
  plan = plan_with([(berta(6, :standby), 30), (anna(18, :generate), 50)])
  expect room_for(plan, anna(18, :generate)) == Room { least: -50, most: -3 }
  expect room_for(plan, anna(2, :pump)) == Room { least: 4, most: 40 }
  expect room_for(plan, anna(2, :generate))?.is_empty() == true
}

test "the reserve takes room from each field that draws on the upper lake" {
  // With all standby called, the day ends 30 m³ above its reserve.
  plan = plan_with([(:open_standby, 10), (:reserve, 420), (anna(23, :standby), 10)])
  expect room_for(plan, :reserve) == Room { least: -420, most: 30 }
  expect room_for(plan, :open_standby) == Room { least: -10, most: 30 }
  expect room_for(plan, :level(:upper)) == Room { least: -30, most: 500 }
  expect room_for(plan, :inflow(:upper)) == Room { least: -1, most: 20 }
  expect room_for(plan, berta(0, :standby)) == Room { least: 0, most: 4 }
}

type Hour = Int where 0 <= it < 4
type Megawatts = Int where 0 <= it <= 55
data Entry { hour: Hour, is_anna: Bool, service: Service, mw: Megawatts }

test "the room agrees with trying the entry" (entries: List<Entry>) {
  var plan = plan_with([(:inflow(:upper), 9), (:level(:upper), 300), (:level(:lower), 200)], 4)
  for entry in entries {
    field = if entry.is_anna {
      anna(entry.hour, entry.service)
    } else {
      berta(entry.hour, entry.service)
    }

    room = room_for(plan, field) else panic("both levels are in")
    change = entry.mw - (plan.get(field) else panic("a power always has a value"))

    var edited = copy plan, is_accepted = true
    edited.set(field, entry.mw) catch _ { is_accepted = false }
    holds = is_accepted and breach.first_breach(edited) is none
    expect holds == (room.least <= change <= room.most)
    if holds { plan = edited }
  }
}
