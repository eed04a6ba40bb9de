import ./helpers { add_ship, add_train, empty_port, run, send, stack }

test "a route has to be in reach, and can be changed until ore is tipped" {
  var port = empty_port()
  add_train(edit port, :karri, 6000)
  expect send(edit port, 0, :one, 3) fails Refusal.out_of_reach
  expect send(edit port, 0, :two, 0) fails Refusal.out_of_reach
  expect send(edit port, 1, :one, 0) fails Refusal.unknown
  send(edit port, 0, :one, 0)
  send(edit port, 0, :two, 3)
  run(edit port, 1)
  expect send(edit port, 0, :one, 0) fails Refusal.begun
  expect give(edit port, :unroute(0)) fails Refusal.begun
}

test "a pile's room allows for trains that are coming, and for a ship that's loading" {
  var port = empty_port()
  stack(edit port, :karri, 95_000, 1)
  send(edit port, add_train(edit port, :dingo, 30_000, due: 9), :one, 1)
  send(edit port, 1, :two, 1)
  add_train(edit port, :dingo, 1)
  expect send(edit port, 2, :one, 1) fails Refusal.no_room
  add_ship(edit port, :standard, 5000, 1)
  give(edit port, :start_loading(0))
  send(edit port, 2, :one, 1)
}

test "there are two berths, and a ship keeps its own once it has ore aboard" {
  var port = empty_port()
  stack(edit port, :karri, 20_000, 0)
  for pile in 0..3 { add_ship(edit port, :standard, 5000, pile) }
  add_ship(edit port, :standard, 5000, 3, due: 50)
  expect give(edit port, :start_loading(3)) fails Refusal.at_sea
  for ship in 0..2 { give(edit port, :start_loading(ship)) }
  expect give(edit port, :start_loading(2)) fails Refusal.no_berth

  run(edit port, 1)
  for ship in 0..2 { give(edit port, :hold(ship)) }
  give(edit port, :start_loading(2))
  expect port.ships.map(ship => ship.berth) == [some(0), none, some(1), none]

  give(edit port, :start_loading(0))
  run(edit port, 1)
  expect give(edit port, :choose_pile(0, 2)) fails Refusal.sailed
}

test "an extra train comes in four hours, and there are only eight" {
  var port = empty_port()
  for _ in 0..8 { give(edit port, :call_extra(:wattle, :medium)) }
  expect (port.trains[7].arrives, port.stock.loads[7].tons) == (port.now + 16, 12_000)
  expect give(edit port, :call_extra(:karri, :short)) fails Refusal.no_spare_train
}

test "a ship only makes room in its own pile, and only as much as that pile has" {
  var port = empty_port()
  stack(edit port, :karri, 10_000, 1)
  add_ship(edit port, :standard, 80_000, 1)
  add_ship(edit port, :standard, 80_000, 2)
  give(edit port, :start_loading(1))
  send(edit port, add_train(edit port, :dingo, 115_000, due: 9), :one, 1)
  late = add_train(edit port, :dingo, 10_000, due: 9)
  expect send(edit port, late, :one, 1) fails Refusal.no_room

  give(edit port, :start_loading(0))
  send(edit port, late, :one, 1)
  expect send(edit port, add_train(edit port, :dingo, 1), :one, 1) fails Refusal.no_room
}

test "an extra train has its own mine's grade, and its result takes four hours" (mine: Mine) {
  var port = empty_port()
  give(edit port, :call_extra(mine, :short))
  expect port.trains[0].mine == mine and port.stock.loads[0].grade == mine.usual_grade()
  send(edit port, 0, :one, 0)
  run(edit port, 19)
  expect port.trains[0].lab_due() == port.now + 16
}

test "a top-up can have all of a ship's room and no more, until the ship sails" {
  var port = empty_port()
  for pile in 0..2 { stack(edit port, :karri, 20_000, pile) }
  add_ship(edit port, :standard, 5000, 0)
  give(edit port, :start_loading(0))
  run(edit port, 1)
  expect give(edit port, :top_up(0, 1, each(2501, Int.max_value()))) fails Refusal.over_room
  expect give(edit port, :top_up(0, 1, each(0, -1))) fails Refusal.under_a_ton
  expect give(edit port, each(:top_up(1, 1, 1), :remove_top_up(1))) fails Refusal.unknown
  for tons in [1, 2500] { give(edit port, :top_up(0, 1, tons)) }
  give(edit port, :choose_pile(0, 2))
  run(edit port, 1)
  expect give(edit port, each(:top_up(0, 1, 1), :remove_top_up(0))) fails Refusal.sailed
}

test "a loading ship makes room in each pile by what it will take from that one" {
  var port = empty_port()
  for pile in 0..2 { stack(edit port, :karri, 125_000, pile) }
  add_ship(edit port, :standard, 30_000, 0)
  give(edit port, :top_up(0, 1, 10_000))
  train = add_train(edit port, :dingo, 1)
  expect send(edit port, train, :one, 1) fails Refusal.no_room

  give(edit port, :start_loading(0))
  send(edit port, add_train(edit port, :dingo, 20_000), :one, 0)
  send(edit port, add_train(edit port, :dingo, 10_000), :one, 1)
  expect send(edit port, train, :one, each(0, 1)) fails Refusal.no_room
}

test "a loading ship makes no room out of ore that's set aside for another" {
  var port = empty_port()
  stack(edit port, :karri, 10_000, 0)
  for pile in 0..2 { add_ship(edit port, :standard, 30_000, pile) }
  give(edit port, :top_up(1, 0, 4000))
  give(edit port, :start_loading(0))
  send(edit port, add_train(edit port, :dingo, 121_000), :one, 0)
  expect send(edit port, add_train(edit port, :dingo, 1), :one, 0) fails Refusal.no_room
}
