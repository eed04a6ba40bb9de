import ./helpers { add_ship, add_train, empty_port, run, send, stack }

fn trains(port: Port) -> List<TrainStatus> {
  List.filled_by(port.trains.size, id => of_train(port, port.jobs(), id))
}

fn ships(port: Port) -> List<ShipStatus> {
  List.filled_by(port.ships.size, id => of_ship(port, port.jobs(), id))
}

test "a train says what's holding it up" {
  var port = empty_port()
  stack(edit port, :karri, 9000, 3)
  add_ship(edit port, :standard, 9000, 3)
  orders.give(edit port, :start_loading(0))
  send(edit port, add_train(edit port, :karri, 9000), :one, 1)
  send(edit port, add_train(edit port, :karri, 9000), :one, 0)
  send(edit port, add_train(edit port, :karri, 9000), :two, 1)
  send(edit port, add_train(edit port, :karri, 9000), :two, 3)
  add_train(edit port, :karri, 9000)
  add_train(edit port, :karri, 9000, due: 1)
  expect trains(port) == [
    :emptied, :unloading, :behind_train(1), :behind_train(1), :behind_ship(0), :needs_route,
    :on_its_way,
  ]
}

test "a train that was promised a ship's room waits if that ship is stopped" {
  var port = empty_port()
  stack(edit port, :karri, 120_000, 0)
  add_ship(edit port, :standard, 50_000, 0)
  orders.give(edit port, :start_loading(0))
  send(edit port, add_train(edit port, :karri, 9000), :one, 0)
  orders.give(edit port, :hold(0))
  expect trains(port)[1] == :pile_is_full
  expect ships(port) == [:ready]
}

test "a ship says what it's waiting for" {
  var port = empty_port()
  stack(edit port, :karri, 9000, 0)
  stack(edit port, :karri, 9000, 3)
  send(edit port, add_train(edit port, :karri, 9000), :one, 1)
  for pile in [0, 0, 1, 2, 3] { add_ship(edit port, :standard, 5000, pile) }
  add_ship(edit port, :standard, 5000, 2, due: 9)
  run(edit port, 1)
  expect ships(port)
    == [:ready, :behind_ship(0), :awaiting_trains([2]), :needs_ore, :ready, :at_sea]

  for ship in [2, 3] { orders.give(edit port, :start_loading(ship)) }
  expect ships(port)[2..5] == [:locked_out(2), :pile_is_empty, :needs_berth]
}

test "a ship's own pile need only supply the rest, out of what isn't set aside" {
  var port = empty_port()
  for pile in 0..2 { stack(edit port, :karri, 6000, pile) }
  send(edit port, add_train(edit port, :karri, 9000, due: 9), :one, 1)
  add_ship(edit port, :standard, 9000, 0)
  add_ship(edit port, :standard, 9000, 2)
  orders.give(edit port, :top_up(0, 1, 2999))
  expect ships(port)[0] == :needs_ore
  orders.give(edit port, :top_up(0, 1, 3000))
  expect ships(port)[0] == :ready
  orders.give(edit port, :top_up(1, 0, 1))
  expect ships(port)[0] == :needs_ore
}

test "a ship that needs nothing from its own pile neither waits there nor holds anyone up" {
  var port = empty_port()
  for pile in 0..2 { stack(edit port, :karri, 10_000, pile) }
  for _ in 0..3 { add_ship(edit port, :standard, 5000, 0) }
  for ship in [0, 2] { orders.give(edit port, :top_up(ship, 1, 4999)) }
  expect ships(port) == [:ready, :behind_ship(0), :behind_ship(0)]
  for ship in [0, 2] { orders.give(edit port, :top_up(ship, 1, 5000)) }
  expect ships(port) == [:ready, :ready, :ready]
  send(edit port, add_train(edit port, :karri, 9000), :one, 0)
  expect ships(port) == [:ready, :awaiting_trains([2]), :ready]
}

test "a ship whose pile is all set aside says so, even while that ore is being drawn" {
  var port = empty_port()
  stack(edit port, :karri, 5000, 0)
  for pile in 0..2 { add_ship(edit port, :standard, 5000, pile) }
  orders.give(edit port, :top_up(1, 0, 5000))
  orders.give(edit port, :start_loading(0))
  expect ships(port) == [:rest_is_set_aside, :ready]
  orders.give(edit port, :start_loading(1))
  expect ships(port) == [:rest_is_set_aside, :loading]
  run(edit port, 2)
  expect ships(port) == [:pile_is_empty, :sailed]
}
