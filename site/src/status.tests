import ./helpers { add_ship, add_train, empty_port, run, send, stack }

fn trains(port: Port) -> List<TrainStatus> {
  List.filled_by(port.trains.size, id => of_train(port, port.jobs(), id))
}

fn ships(port: Port) -> List<ShipStatus> {
  List.filled_by(port.ships.size, id => of_ship(port, port.jobs(), id))
}

test "a train says what's holding it up" {
  var port = empty_port()
  stack(edit port, :karri, 9000, 3)
  add_ship(edit port, :standard, 9000, 3)
  orders.give(edit port, :start_loading(0))
  send(edit port, add_train(edit port, :karri, 9000), :one, 1)
  send(edit port, add_train(edit port, :karri, 9000), :one, 0)
  send(edit port, add_train(edit port, :karri, 9000), :two, 1)
  send(edit port, add_train(edit port, :karri, 9000), :two, 3)
  add_train(edit port, :karri, 9000)
  add_train(edit port, :karri, 9000, due: 1)
  expect trains(port) == [
    :emptied, :unloading, :behind_train(1), :behind_train(1), :behind_ship(0), :needs_route,
    :on_its_way,
  ]
}

test "a train that was promised a ship's room waits if that ship is stopped" {
  var port = empty_port()
  stack(edit port, :karri, 120_000, 0)
  add_ship(edit port, :standard, 50_000, 0)
  orders.give(edit port, :start_loading(0))
  send(edit port, add_train(edit port, :karri, 9000), :one, 0)
  orders.give(edit port, :hold(0))
  expect trains(port)[1] == :pile_is_full
  expect ships(port) == [:ready]
}

test "a ship says what it's waiting for" {
  var port = empty_port()
  stack(edit port, :karri, 9000, 0)
  stack(edit port, :karri, 9000, 3)
  send(edit port, add_train(edit port, :karri, 9000), :one, 1)
  for pile in [0, 0, 1, 2, 3] { add_ship(edit port, :standard, 5000, pile) }
  add_ship(edit port, :standard, 5000, 2, due: 9)
  run(edit port, 1)
  expect ships(port)
    == [:ready, :behind_ship(0), :awaiting_trains([2]), :needs_ore, :ready, :at_sea]

  for ship in [2, 3] { orders.give(edit port, :start_loading(ship)) }
  expect ships(port)[2..5] == [:locked_out(2), :pile_is_empty, :needs_berth]
}
