import tzdata

fn zone_named(name: Str) -> Zone { tzdata.load(name) else panic("that's a zone") }

fn day_in(zone_name: Str, date: Str) -> Day? {
  Day.of(Date.parse(date) else panic("that's a date"), zone_named(zone_name))
}

fn alpine_hours(date: Str) -> List<Hour> {
  (day_in("Europe/Zurich", date) else panic("it has whole hours")).hours
}

test "an ordinary day has 24 hours" {
  hours = alpine_hours("2027-01-09")
  expect hours.size == 24 and hours[23].label == "23:00"
  expect hours[0] == Hour { label: "00:00", start: "2027-01-09T00:00:00+01:00" }
  expect day_in("Europe/Zurich", "2027-01-09")?.title() == "Sat 9 Jan 2027"
}

test "the day that summer time begins has no 02:00" {
  hours = alpine_hours("2027-03-28")
  expect hours.size == 23 and hours[2].start == "2027-03-28T03:00:00+02:00"
}

test "the day that it ends has two" {
  hours = alpine_hours("2027-10-31")
  expect hours.size == 25
  expect hours[2] == Hour { label: "02:00a", start: "2027-10-31T02:00:00+02:00" }
  expect hours[3] == Hour { label: "02:00b", start: "2027-10-31T02:00:00+01:00" }
}

test "a day that can't be planned by the hour is refused" {
  expect day_in("Australia/Lord_Howe", "2027-10-03") is none
  expect day_in("Pacific/Apia", "2011-12-30") is none
  expect day_in("Europe/Zurich", "9999-12-31") is none
}

test "tomorrow goes by the station's clock" {
  late = time.parse("2027-01-08T23:30:00Z") else panic("that's a time")
  expect "{tomorrow(late, zone_named("Europe/Zurich"))}" == "2027-01-10"
  expect "{tomorrow(late - 1h, zone_named("Europe/Zurich"))}" == "2027-01-09"
}

test "every hour of a year is in one day, in order, and is labeled with its start" {
  (zone_name, new_year) = each(
    ("Europe/Zurich", "2027-12-31T23:00:00Z"),
    ("America/Santiago", "2028-01-01T03:00:00Z"),  // Its clocks change at midnight.
    ("Asia/Kathmandu", "2027-12-31T18:15:00Z"),
  )
  time_zone = zone_named(zone_name)
  var next_start = time.parse(new_year) else panic("that's a time")
  for offset in 0..366 {
    date = Date.parse("2028-01-01")?.plus_days(offset) else panic("that's a date")
    day = Day.of(date, time_zone) else panic("it has whole hours")
    expect day.date == date and day.start == next_start
    for hour in day.hours {
      expect time.parse(hour.start) == next_start
      expect hour.start.starts_with("{date}T{hour.label.first_bytes(5)}:00")
      next_start += 1h
    }
  }
}
