import ./costs
import ./helpers { add_ship, add_train, empty_port, send, stack }
import ./moves { Game, Nth, Sevenths }

test "the planner loads every ship, with every ton accounted for" (number: ShiftNumber) {
  set_time_limit(120s)
  port = play(number).port
  expect port.ships.all(ship => ship.sailed is not none)
  expect port.stock.holds.all(hold => hold.room() == 0)

  unloaded = port.stock.loads.sum(load => load.tons - load.left)
  expect unloaded
    == port.stock.piles.sum(pile => pile.tons()) + port.stock.holds.sum(hold => hold.tons())
}

test "following the advice gets most cargoes on grade" {
  var off_grade = 0
  for number in 1..=20 {
    port = play(number).port
    for ship in 0..port.ships.size {
      if costs.penalty(port, ship) > 0 { off_grade += 1 }
    }
  }

  // That's out of 100. A result that comes after the ship has sailed can't be helped.
  expect off_grade <= 10
}

test "the planner gets going when two later ships are holding both berths" {
  var shift = Shift(1)
  shift.run_until(200)
  for ship in 1..=2 {
    shift.give(:choose_pile(ship, 0))
    shift.give(:start_loading(ship))
    shift.tick()
    shift.give(:hold(ship))
  }

  while not shift.is_over() {
    take_turn(edit shift)
    shift.tick()
  }

  expect shift.port.ships.all(ship => ship.sailed is not none)
}

test "the planner gives no orders once time has run out" {
  var shift = Shift(1)
  shift.run_until(9999)
  take_turn(edit shift)
  expect shift.given.is_empty()
}

// Players are measured against these bills, so a change to what the page says mustn't move them.
test "the planner gives as many orders as it did, for the same bill" {
  set_time_limit(120s)
  numbers: List<ShiftNumber> = [1, 3, 25, 33, 175, 186]
  played = numbers.map(play)
  expect played.map(each => each.given.size) == [28, 34, 25, 45, 35, 48]
  expect played.map(each => costs.so_far(each.port).total())
    == [88_200, 372_360, 206_960, 656_900, 527_120, 320_700]
}

test "the planner loads every ship when it takes over with top-ups given to any of them" (
  game: Game,
  top_ups: [(Nth, Sevenths)?; 5],
) {
  set_time_limit(120s)
  var shift = moves.reach(game)
  for ship, wanted in reverse top_ups {
    (nth, share) = wanted else continue
    order = moves.top_up(shift.port, ship, nth, share) else continue
    _ = shift.give(order) catch _ {}
  }

  while not shift.is_over() {
    take_turn(edit shift)
    shift.tick()
  }

  expect shift.port.ships.all(ship => ship.sailed is not none)
}

// With trains alone they came to $45,157,900.
test "the planner's bills on the first 200 shifts come to less than $38,000,000" {
  set_time_limit(300s)
  ports = List.filled_by(200, at => play(at + 1).port)
  expect ports.all(port => port.ships.all(ship => ship.sailed is not none))
  expect ports.sum(port => costs.so_far(port).total()) < 38_000_000
}

test "the planner gets going when ore that's set aside keeps the last train out of its pile" {
  var port = empty_port()
  stack(edit port, :karri, 120_000, 0)
  for pile in [1, 2, 3, 3] { add_ship(edit port, :standard, 60_000, pile) }
  for ship in 2..4 {
    orders.give(edit port, :top_up(ship, 0, 60_000))
    orders.give(edit port, :start_loading(ship))
  }

  // The train is promised those ships' room, and then two ships with no ore get their berths.
  send(edit port, add_train(edit port, :dingo, 120_000), :one, 0)
  for order in [Order.hold(2), :hold(3), :start_loading(0), :start_loading(1)] {
    orders.give(edit port, order)
  }

  for _ in 0..400 {
    while next_orders(port) is some(given) {
      for order in given { orders.give(edit port, order) }
    }

    port.tick()
  }

  expect port.ships.all(ship => ship.sailed is not none)
}
