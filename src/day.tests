import ./samples { alpine_day, date_of, moment_of, zone_named }

test "an ordinary day has 24 hours" {
  hours = alpine_day("2027-01-09").hours
  expect hours.size == 24 and hours[23].label == "23:00"
  expect hours[0] == Hour { label: "00:00", start: "2027-01-09T00:00:00+01:00" }
  expect alpine_day("2027-01-09").title() == "Sat 9 Jan 2027"
}

test "the day that summer time begins has no 02:00" {
  hours = alpine_day("2027-03-28").hours
  expect hours.size == 23 and hours[2].start == "2027-03-28T03:00:00+02:00"
}

test "the day that it ends has two" {
  hours = alpine_day("2027-10-31").hours
  expect hours.size == 25
  expect hours[2] == Hour { label: "02:00a", start: "2027-10-31T02:00:00+02:00" }
  expect hours[3] == Hour { label: "02:00b", start: "2027-10-31T02:00:00+01:00" }
}

test "a day that can't be planned by the hour is refused" {
  expect Day.of(date_of("2027-10-03"), zone_named("Australia/Lord_Howe")) is none
  expect Day.of(date_of("2011-12-30"), zone_named("Pacific/Apia")) is none
  expect Day.of(date_of("9999-12-31"), zone_named("Europe/Zurich")) is none
}

test "tomorrow goes by the station's clock" {
  late = moment_of("2027-01-08T23:30:00Z")
  expect "{tomorrow(late, zone_named("Europe/Zurich"))}" == "2027-01-10"
  expect "{tomorrow(late - 1h, zone_named("Europe/Zurich"))}" == "2027-01-09"
}

test "every hour of a year is in one day, in order, and is labeled with its start" {
  (zone_name, new_year) = each(
    ("Europe/Zurich", "2027-12-31T23:00:00Z"),
    ("America/Santiago", "2028-01-01T03:00:00Z"),  // Its clocks change at midnight.
    ("Asia/Kathmandu", "2027-12-31T18:15:00Z"),
  )
  time_zone = zone_named(zone_name)
  var next_start = moment_of(new_year)
  for offset in 0..366 {
    date = date_of("2028-01-01").plus_days(offset) else panic("that's a date")
    day = Day.of(date, time_zone) else panic("it has whole hours")
    expect day.date == date and day.start == next_start
    for hour in day.hours {
      expect time.parse(hour.start) == next_start
      expect hour.start.starts_with("{date}T{hour.label.first_bytes(5)}:00")
      next_start += 1h
    }
  }
}
