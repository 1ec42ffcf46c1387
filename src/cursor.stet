// Which field is selected, and where each move leads. The water fields, which are the levels, the
// inflows, the open standby and the reserve, lie above a grid. That has a row for each hour, and
// three columns for each machine.
import ./plan { Field, Plan, Service, Slot }

const hours_per_page = 6

pub type Move =
  | up
  | down
  | left
  | right
  | onward
  | next_machine
  | previous_machine
  | page_up
  | page_down
  | top
  | bottom

// `slot` is the last field that was selected in the grid, so that a visit to the water fields
// doesn't lose the machine.
pub data Cursor {
  field: Field = :level(:upper),
  slot: Slot = Slot { hour: 0, machine: 0, service: :pump },
}

pub fn Cursor.select(edit self, field: Field) {
  @field = field
  if field is :power(slot) { @slot = slot }
}

pub fn Cursor.move(edit self, move: Move, plan: Plan) {
  @select(match move {
    :top => :level(:upper)
    :bottom => @in_hour(plan.hours.size - 1)
    else => if @field is :power(_) { @within_grid(move, plan) } else { @from_water_fields(move) }
  })
}

pub fn Cursor.in_hour(self, hour: Size) -> Field { :power(Slot { ..@slot, hour }) }

pub fn Cursor.on_machine(self, machine: Size) -> Cursor {
  slot = Slot { ..@slot, machine }
  Cursor { field: if @field is :power(_) { :power(slot) } else { @field }, slot }
}

fn Cursor.from_water_fields(self, move: Move) -> Field {
  match (@field, move) {
    (:level(lake), :right | :onward | :next_machine) => :inflow(lake)
    (:inflow(lake), :left | :previous_machine) => :level(lake)
    (:level(_), :up) => :level(:upper)
    (:inflow(_), :up) | (:level(:lower), :previous_machine) => :inflow(:upper)
    (:level(:upper), :down) | (:inflow(:upper), :onward | :next_machine) => :level(:lower)
    (:inflow(:upper), :down) | (:open_standby, :previous_machine) => :inflow(:lower)
    (:level(:lower) | :inflow(:lower), :down) | (:reserve, :up | :previous_machine) => :open_standby
    (:open_standby, :up) => :level(:lower)
    (:open_standby, :down | :onward | :next_machine) => :reserve
    (_, :down | :onward | :next_machine | :page_down) => @in_hour(0)
    else => @field
  }
}

fn Cursor.within_grid(self, move: Move, plan: Plan) -> Field {
  last_hour = plan.hours.size - 1
  machine_count = plan.station.machines.size
  column = @slot.machine * Service.all.size + Int(@slot.service)
  match move {
    :up => if @slot.hour == 0 { :reserve } else { @in_hour(@slot.hour - 1) }
    :down | :onward => @in_hour(min(@slot.hour + 1, last_hour))
    :page_up => @in_hour(max(@slot.hour - hours_per_page, 0))
    :page_down => @in_hour(min(@slot.hour + hours_per_page, last_hour))
    :left => @in_column(max(column - 1, 0))
    :right => @in_column(min(column + 1, machine_count * Service.all.size - 1))
    :next_machine => :power(Slot { ..@slot, machine: (@slot.machine + 1) % machine_count })
    :previous_machine =>
      :power(Slot { ..@slot, machine: (@slot.machine - 1).floor_mod(machine_count) })
    :top | :bottom => @field
  }
}

fn Cursor.in_column(self, column: Size) -> Field {
  count = Service.all.size
  :power(Slot { ..@slot, machine: column / count, service: Service.all[column % count] })
}
