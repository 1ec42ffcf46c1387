import ./model
import ./samples { alpine_day, anna, berta, form_of, plan_with, small_station, winter_day }
import ./station { PerLake, Station }

fn texts(lines: [Line]) -> List<Text> { lines.map(line => line.map(run => run.text).join("")) }

test "each water field has its room beside it" {
  expect texts(water_fields(form_of(plan_with([(:inflow(:upper), 10)])))) == [
    " Lake    Level, m³ room                     Inflow, m³/h room",
    " Upper         500 -400 +260                          10 -26 +10",
    " Lower         500 -450 +700                           0 -18 +29",
    " Open standby, m³            0 0 +400",
    " Reserve, m³                 0 0 +740",
  ]
}

test "each hour shows its fields, their room and both lakes" {
  plan = plan_with([(anna(0, :pump), 10), (berta(1, :standby), 30), (anna(2, :generate), 60)])
  expect texts(hours(form_of(plan), winter_day(), 2, 80, 6)) == [
    "        Anna (1 of 2), MW                 Upper lake, m³  Lower lake, m³",
    " Hour   Pump room   Gen room  Stby room   lowest highest  lowest highest",
    " Limit    40         50 with standby         100   1,000      50   1,200",
    " 00:00    10 +30      0 ×        0 ×         530     530     470     470",
    " 01:00     0 +40      0 +0       0 +0        320     530     470     680",
    "!02:00     0 ×       60 -10      0 +0        !80     290     710     920",
  ]
}

test "the table follows the cursor, and shows more machines on a wider screen" {
  var form = form_of(plan_with([], 25))
  form.apply(:move(:bottom))
  form.apply(:move(:next_machine))
  narrow = texts(hours(form, alpine_day("2027-10-31"), none, 80, 5))
  expect narrow[0].contains("Berta") and not narrow[0].contains("Anna")
  expect narrow[3].starts_with(" 22:00") and narrow[4].starts_with(" 23:00")

  wide = texts(hours(form, alpine_day("2027-10-31"), none, 120, 50))
  expect wide.size == 3 + 25 and wide[0].contains("Anna") and wide[0].contains("Berta")
}

test "the largest lakes fit in 80 columns" {
  limits = Limits { min_m3: 0, max_m3: station.max_volume }
  var plan =
    Plan.blank(Station { ..small_station(), lakes: PerLake { upper: limits, lower: limits } }, 24)
  for lake in Lake.all { plan.set(:level(lake), 500_000_000) }
  form = form_of(plan)
  lines = texts(water_fields(form) + hours(form, winter_day(), none, 80, 10))
  expect lines.all(line => unicode.display_width(line) <= 80)
  expect lines.last()?.ends_with(" 500000000 500000000") == true
}

test "a lake that overflows doesn't push the other off an 80-column screen" {
  plan = plan_with([(:level(:upper), station.max_volume), (:inflow(:upper), 1)])
  lines = texts(hours(form_of(plan), winter_day(), none, 80, 4))
  expect unicode.display_width(lines[3]) <= 80 and lines[3].ends_with(" 500")
}

test "a volume is put in words only where its digits don't fit" {
  plan = plan_with([
    (:level(:upper), station.max_volume),
    (:inflow(:upper), 1),
    (:inflow(:lower), -5_000_000),
  ])
  (columns, ending) = each(
    (80, " !too high !too high  !too low  !too low"),
    (84, "!1000000023!1000000023!-119999500!-119999500"),
  )
  expect texts(hours(form_of(plan), winter_day(), none, columns, 27))[26].ends_with(ending)
}

test "the hours fit any screen of 80 columns or more, whatever is entered" (
  level: station.Volume,
  inflow: plan.Inflow,
  mw: station.Power,
  rating: station.Rating,
  service: Service,
  spare: u8,
) {
  var large = small_station()
  large.machines[0] = station.Machine { name: "Anna", pump: rating, turbine: rating }
  entered = plan_with([(:level(:upper), level), (:inflow(:lower), inflow), (anna(0, service), mw)])
  for columns in [80, 80 + Int(spare)] {
    lines = texts(hours(form_of(entered.moved_to(large)), winter_day(), none, columns, 27))
    expect lines.all(line => unicode.display_width(line) <= columns)
  }
}

fn number_in(text: Str) -> Int? { text.trim().replace(",", "").to_int() }

test "the room beside a power makes nothing worse, and one more would" (seed: u64) {
  for plan in model.drawn_plans(seed, 5) + model.drawn_tight_reserves(seed, 2) {
    for slot in model.slots(plan) {
      field = Field.power(slot)
      value = plan.hours[slot.hour][slot.machine].power(slot.service)
      shown = power_room(plan, slot).text.trim()
      if number_in(shown) is some(change) {
        used = model.with_entry(plan, field, value + change) else panic("it can't be entered")
        expect not model.is_worse(used, plan)
        expect model.with_entry(plan, field, value + change + 1)
            .map(more => model.is_worse(more, used))
          != false
      } else if shown == "×" {
        expect model.with_entry(plan, field, 1) is none
      } else {
        expect shown == "none"
        for mw in 0..10 {
          expect model.first_failed(model.with_entry(plan, field, mw) else continue) is not none
        }
      }
    }
  }
}

test "either end of the room beside a reading makes nothing worse, and one more would" (seed: u64) {
  for plan in model.drawn_plans(seed, 5) {
    for field in Lake.all.flat_map(lake => [Field.level(lake), Field.inflow(lake)]) {
      value = plan.get(field) else panic("both levels are in")
      shown = water_field_room(plan, field, 0).text.trim()
      if shown.words().filter_map(number_in) is [least, most] {
        for (change, step) in [(least, -1), (most, 1)] {
          used = model.with_entry(plan, field, value + change) else panic("it can't be entered")
          more = model.with_entry(plan, field, value + change + step) else panic("it's in range")
          expect not model.is_worse(used, plan) and model.is_worse(more, used)
        }
      } else {
        expect shown == "none"
      }
    }
  }
}

test "the room of the open standby or the reserve makes nothing worse, and one more would" (
  seed: u64,
  is_reserve: Bool,
) {
  field: Field = if is_reserve { :reserve } else { :open_standby }
  for plan in model.drawn_plans(seed, 10) + model.drawn_tight_reserves(seed, 5) {
    value = plan.get(field) else panic("it always has a value")
    shown = water_field_room(plan, field, 0).text.trim()
    if shown.words().filter_map(number_in) is [least, most] {
      for (end, step) in [(value + least, -1), (value + most, 1)] {
        used = model.with_entry(plan, field, end) else panic("it can't be entered")
        expect not model.is_worse(used, plan)
        match model.with_entry(plan, field, end + step) {
          some(more) => expect model.is_worse(more, used)
          none => expect end + step == -1
        }
      }
    } else {
      expect shown == "none" and model.first_failed(plan) is not none
    }
  }
}

test "the widest rooms beside the water fields fit in 80 columns, so that no digit is cut off" {
  limits = Limits { min_m3: 0, max_m3: station.max_volume }
  var plan =
    Plan.blank(Station { ..small_station(), lakes: PerLake { upper: limits, lower: limits } }, 24)
  plan.set(:level(:upper), each(0, 500_000_000, station.max_volume))
  plan.set(:level(:lower), 500_000_000)
  plan.set(:inflow(:upper), each(-9_999_999, 0, 9_999_999))
  plan.set(each(Field.open_standby, Field.reserve), each(0, station.max_volume))
  plan.set(anna(0, each(Service.pump, Service.generate)), 1)
  expect texts(water_fields(form_of(plan))).all(line => unicode.display_width(line) <= 80)
}

test "each row has its own machines' entries and room, and the model's volumes" (seed: u64) {
  for plan in model.drawn_plans(seed, 2) {
    rows = texts(hours(form_of(plan), winter_day(), none, 200, 20)).last_items(plan.hours.size)
    for hour, row in rows {
      var expected: List<Text> = ["0{hour}:00"]
      for slot in model.slots(plan).filter(slot => slot.hour == hour) {
        expected.push("{plan.hours[hour][slot.machine].power(slot.service)}")
        expected.push(describe_headroom(plan, slot).0)
      }

      for lake in Lake.all {
        Limits { min_m3, max_m3 } = plan.station.lakes.at(lake)
        volumes = [false, true].map(is_called => model.volume(plan, lake, is_called, hour + 1))
        for m3 in volumes.sorted() {
          expected.push(if min_m3 <= m3 <= max_m3 { "{m3}" } else { "!{m3}" })
        }
      }

      expect row.words().list().join(" ") == expected.join(" ")
    }
  }
}
