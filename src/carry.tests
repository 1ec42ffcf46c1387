import ./declaration { Spread }
import ./model
import ./samples { alpine_day, anna, berta, day_in, plan_with, small_station, winter_day }

fn declared(plan: Plan, day: Day) -> Declaration {
  declaration.decode(declaration.encode(plan, day))
}

fn eve() -> Day { alpine_day("2027-01-08") }

test "a day starts as the one before it ends, with the same inflows, reserve and powers" (
  seed: u64,
) {
  before = model.lengthened(model.drawn_tight_reserves(seed, 1)[0], 24, repeats: false)
  Carried { plan, gaps } = carry_over(declared(before, eve()), before.station, winter_day())
  for lake in Lake.all {
    for is_called in [false, true] {
      expect model.volume(plan, lake, is_called, 0) == model.volume(before, lake, is_called, 24)
    }

    expect plan.readings.at(lake).inflow == before.readings.at(lake).inflow
  }

  expect plan.reserve == before.reserve and plan.hours == before.hours
  expect gaps.machines.is_empty() and gaps.hours.is_empty()
}

test "powers go by name and aren't cut, and a machine that has gone is named if it had any" {
  mw = each(0, 1)
  before = plan_with([(anna(23, each(plan.Service.all)), mw), (berta(5, :pump), 9)])
  var changed = small_station()
  changed.machines.reverse()
  changed.machines[0].pump.max_mw = 1
  changed.machines[1].name = "Clara"

  carried = carry_over(declared(before, eve()), changed, winter_day())
  expect carried.plan.hours == plan_with([(berta(5, :pump), 9)]).moved_to(changed).hours
  expect carried.gaps.machines == List<Text>.filled(mw, "Anna")
}

// Each hour pumps one more MW than the last, so that a carried power shows where it came from.
fn sources_of_hours(before: Day, day: Day) -> List<Int> {
  var plan = plan_with([(:level(:lower), 1200)], before.hours.size)
  for hour in 0..before.hours.size { plan.set(anna(hour, :pump), hour + 1) }
  carry_over(declared(plan, before), plan.station, day).plan.hours
    .map(duties => Int(duties[0].pump))
}

test "powers go by the clock into and out of a day on which it changes, even at midnight" {
  (zone_name, date) = each(
    ("Europe/Zurich", "2027-03-28"),
    ("Europe/Zurich", "2027-10-31"),
    ("America/Santiago", "2027-04-03"),  // This has 23:00 twice.
    ("America/Santiago", "2027-09-05"),  // This has no 00:00.
    ("America/Nuuk", "2027-03-27"),      // This has no 23:00.
  )
  expect day_in(zone_name, date).hours.size != 24

  offset = each(-1, 0)
  (before, day) = (day_in(zone_name, date, offset), day_in(zone_name, date, offset + 1))
  expect sources_of_hours(before, day) == day.hours.map(hour => {
    found = before.hours.find_where(other => other.label.starts_with(hour.label.first_bytes(5)))
    if found is some(index) { index + 1 } else { 0 }
  })
}

test "powers go by the clock after the station's time zone has changed" {
  expect sources_of_hours(eve(), day_in("Asia/Kathmandu", "2027-01-09"))
    == List.filled_by(24, hour => hour + 1)
}

fn damage_after(change: fn(edit Declaration)) -> Damage? {
  var previous = declared(plan_with([(anna(3, :standby), 10)]), eve())
  change(edit previous)
  _ = carry_over(previous, small_station(), winter_day()) catch damage { return damage }
  none
}

test "a declaration that isn't for the whole of the day before is damaged" {
  expect damage_after((edit _saved) => {}) is none
  expect damage_after((edit saved) => saved.date = winter_day().date) == :wrong_date
  expect damage_after((edit saved) => saved.hours.clear()) == :wrong_hours
  expect damage_after((edit saved) => saved.hours.truncate(23)) == :wrong_hours
  expect damage_after((edit saved) => saved.hours.swap(4, 5)) == :wrong_hours

  start = each("", "2027-01-08Tmidnight", "2027-01-07T00:00:00+01:00")
  expect damage_after((edit saved) => saved.hours[0].start = start) == :wrong_hours
}

test "whatever the clocks do, a declaration is damaged if any hours are lost or repeated" {
  (declared_in, date, carried_in) = each(
    ("Europe/Zurich", "2027-02-01", "Europe/Zurich"),
    ("Europe/Zurich", "2027-03-28", "Europe/Zurich"),
    ("Europe/Zurich", "2027-10-31", "Europe/Zurich"),
    ("Europe/Zurich", "2027-03-28", "Africa/Lagos"),
    ("Europe/Zurich", "2027-10-31", "Asia/Kathmandu"),
    ("America/Santiago", "2027-04-03", "America/Santiago"),
    ("America/Santiago", "2027-09-05", "America/Santiago"),
    ("America/Nuuk", "2027-03-27", "America/Nuuk"),
    ("Atlantic/Azores", "2027-10-31", "Atlantic/Azores"),  // This has 00:00 twice.
  )
  (before, day) = (day_in(declared_in, date), day_in(carried_in, date, 1))
  sound = declared(plan_with([], before.hours.size), before)
  _ = carry_over(sound, small_station(), day)

  // The hours run up to `stop`, and go on from `resume`.
  for stop in 0..=sound.hours.size {
    for resume in 0..=sound.hours.size {
      if resume == stop { continue }
      spliced = Declaration { ..sound, hours: sound.hours[..stop] + sound.hours[resume..] }
      expect carry_over(spliced, small_station(), day) fails Damage.wrong_hours
    }
  }
}

test "a declaration that no machine could follow is damaged" {
  expect damage_after((edit saved) => saved.hours[3].machines[0].pump_mw = 1) == :both_directions
  expect damage_after((edit saved) => saved.hours[3].machines[1].name = "Anna") == :repeated_machine
}

test "final volumes that no day could start with are damage" {
  (upper, lower) = each(
    ((460, 500), (500, 541)),
    ((500, 460), (540, 500)),
    ((-1, 39), (500, 540)),
    ((460, 500), (1_000_000_000, 1_000_000_040)),
    ((Int.min_value(), Int.max_value()), (500, 540)),
  )
  ends = PerLake {
    upper: Spread { lowest_m3: upper.0, highest_m3: upper.1 },
    lower: Spread { lowest_m3: lower.0, highest_m3: lower.1 },
  }

  expect damage_after((edit saved) => saved.hours[23].lakes_at_end = ends) == :impossible_volumes
}
