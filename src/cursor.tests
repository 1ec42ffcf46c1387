import ./samples { anna, berta, plan_with }
import ./station { Machine }

fn field_after(moves: [Move]) -> Field {
  plan = plan_with([])
  var cursor = Cursor {}
  for move in moves { cursor.move(move, plan) }
  cursor.field
}

test "going onward visits each reading, and then goes down the hours" {
  expect [1, 2, 3, 4, 5].map(count => field_after(List.filled(count, Move.onward)))
    == [:inflow(:upper), :level(:lower), :inflow(:lower), anna(0, :pump), anna(1, :pump)]
}

test "left and right cross from one machine to the next" {
  expect field_after([:bottom, :right, :right, :right]) == berta(23, :pump)
  expect field_after([:bottom, :next_machine, :left, :page_up]) == anna(17, :standby)
  expect field_after([:bottom, :right, :next_machine, :next_machine]) == anna(23, :generate)
}

test "going to the previous machine retraces going to the next" {
  var station = samples.small_station()
  station.machines.push(Machine { ..station.machines[0], name: "Clara" })
  plan = Plan.blank(station, 24)
  start = each(
    Field.level(:upper),
    :inflow(:upper),
    :level(:lower),
    :open_standby,
    anna(5, :standby),
    :power(Slot { hour: 0, machine: 2, service: :pump }),
  )
  var cursor = Cursor {}
  cursor.select(start)
  cursor.move(:next_machine, plan)
  cursor.move(:previous_machine, plan)
  expect cursor.field == start
}

test "the column is kept during a visit to the water fields" {
  expect field_after([:page_down, :next_machine, :up, :up, :up]) == :level(:lower)
  expect field_after([:page_down, :next_machine, :up, :down]) == berta(0, :pump)
}

test "the arrows pass through the open standby and the reserve" {
  column = each(Move.left, Move.right)
  expect field_after([column, :down, :down]) == :open_standby
  expect field_after([column, :down, :down, :down]) == :reserve
  expect field_after([column, :down, :down, :down, :down]) == anna(0, :pump)
  expect field_after([:page_down, :up]) == :reserve
  expect field_after([:page_down, :up, :up]) == :open_standby
}

test "no moves lead off the form" (moves: List<Move>) {
  expect plan_with([]).has(field_after(moves))
}
