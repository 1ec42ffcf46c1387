// The saved form of a plan that's still being worked on. Its machines go by name, so that entries
// stay with their machine when the station file changes.
import json { Json }
import ./plan { Duty, Handover, Plan, Reading, Service, Slot }
import ./station { Lake, PerLake, Station, Volume }

data Draft {
  lakes: PerLake<Reading>,
  open_standby: Volume = 0,
  reserve: Volume = 0,
  machines: Map<Text, List<Duty>>,
  accepted_handover: Handover? = none,
}

Draft is Json {
  is_saved = true
  accepted_handover as "carried_from"
}

// The part of a form that's drafted.
pub data Contents { plan: Plan, accepted_handover: Handover? = none }

pub fn encode(contents: Contents) -> Text {
  Contents { plan, accepted_handover } = contents
  var machines = Map<Text, List<Duty>>()
  for index, machine in plan.station.machines {
    machines[machine.name] = plan.hours.map(duties => duties[index])
  }

  saved = Draft {
    lakes: plan.readings,
    open_standby: plan.open_standby,
    reserve: plan.reserve,
    machines,
    accepted_handover,
  }

  json.encode(saved) + "\n"
}

pub type Misfit = unknown_machine(Text) | wrong_hour_count(Text) | both_directions(Text)

Misfit is Shown {
  fn text(self) -> LogLine {
    match self {
      :unknown_machine(name) => "it has entries for {name}, which the station doesn't have"
      :wrong_hour_count(name) => "it has the wrong number of hours for {name}"
      :both_directions(name) => "it has {name} pumping and generating in the same hour"
    }
  }
}

pub fn decode(source: [u8], station: Station, hour_count: Size) -> Contents {
  saved = json.decode_saved<Draft>(source)
  var plan = Plan.blank(station, hour_count)
  restore_water(edit plan, saved)
  for name, duties in saved.machines {
    // Nothing is lost if an idle machine has left the station.
    if duties.any(duty => duty != Duty {}) { restore_machine(edit plan, name, duties) }
  }

  Contents { plan, accepted_handover: saved.accepted_handover }
}

fn restore_water(edit plan: Plan, saved: Draft) {
  {
    for lake in Lake.all {
      reading = saved.lakes.at(lake)
      if reading.level is some(level) { plan.set(:level(lake), level) }
      plan.set(:inflow(lake), reading.inflow)
    }

    plan.set(:open_standby, saved.open_standby)
    plan.set(:reserve, saved.reserve)
  } catch _ {
    panic("a draft's types have the same ranges as the fields")
  }
}

fn restore_machine(edit plan: Plan, name: Str, duties: [Duty]) {
  machine = plan.station.find_machine(name) else fail Misfit.unknown_machine(name)
  if duties.size != plan.hours.size { fail Misfit.wrong_hour_count(name) }

  for hour, duty in duties {
    for service in Service.all {
      plan.set(:power(Slot { hour, machine, service }), duty.power(service)) catch refusal {
        match refusal {
          :both_directions => fail Misfit.both_directions(name)
          :out_of_range => panic("a power's type has the same range as its field")
        }
      }
    }
  }
}
