import ./equipment { PileId }
import ./helpers { add_ship, add_train, empty_port, played_out, run, send, stack }
import ./moves { Game }
import ./shift { Shift, ShiftNumber }

// The pile has 20,000 t of Mt Karri, and the two trains that finish the blend come in 8 ticks.
pub fn half_built() -> Port {
  var port = empty_port()
  stack(edit port, :karri, 20_000, 1)
  add_ship(edit port, :standard, 30_000, 1, due: 2)
  send(edit port, add_train(edit port, :dingo, 10_000, due: 8), :one, 1)
  send(edit port, add_train(edit port, :wattle, 10_000, due: 8), :one, 1)
  port
}

test "a cargo counts the trains that are on their way, and the wait for them" {
  port = half_built()
  expected = of(port).ships[0]
  expect expected.grade == Grade { iron: 6212, silica: 395, phosphorus: 83 }
  expect (expected.tons_short, expected.penalty) == (0, 0)

  // The trains are in at tick 18, so the ship waits for 16 ticks, and then loads for 12.
  expect (expected.waiting_cost, expected.sails) == (16_000, some(port.now + 30))
}

test "a ship that starts early gets what's in the pile, and then the next train" {
  var port = half_built()
  run(edit port, 2)
  early = after(port, [:start_loading(0)]) else panic("refused")
  expect early.ships[0].cargo == [Lot { train: 0, tons: 20_000 }, Lot { train: 1, tons: 10_000 }]
  expect early.ships[0].is_off_grade()
  expect after(port, [:start_loading(3)]) is none
}

test "a second ship on a pile gets what the first leaves, and is short" {
  var port = half_built()
  add_ship(edit port, :standard, 25_000, 1)
  run(edit port, 3)
  second = of(port).ships[1]
  expect (second.tons_short, second.sails, second.waiting_cost) == (15_000, none, 3000)
  expect not second.is_off_grade()
}

test "a short cargo has no penalty, even if its ore so far misses the grade" {
  var port = empty_port()
  stack(edit port, :wattle, 20_000, 0)
  add_ship(edit port, :standard, 20_001, 0)
  short = of(port).ships[0]
  expect (short.tons_short, short.grade?.iron, short.penalty) == (1, some(5800), 0)
}

test "if no order or grade changes, the forecast comes true" (
  number: ShiftNumber,
  piles: List<PileId>,
) {
  var port = Shift(number).port
  for at, pile in piles {
    _ = send(edit port, 5 + at, if pile < 2 { :one } else { :two }, pile) catch _ {}
  }

  foreseen = of(port)
  port = played_out(port)
  for id, ship in port.ships {
    expect foreseen.ships[id].sails == ship.sailed
    if ship.sailed is none { continue }
    expect foreseen.ships[id].cargo == port.stock.holds[id].lots
    expect foreseen.ships[id].penalty == costs.penalty(port, id)
    expect foreseen.ships[id].waiting_cost == costs.of_ship_waiting(ship, ship.ticks_waited)
  }
}

test "a ship waits for a later one that has already been told to load from its pile" {
  var port = empty_port()
  stack(edit port, :karri, 20_000, 0)
  for _ in 0..2 { add_ship(edit port, :standard, 5000, 0) }
  orders.give(edit port, :start_loading(1))
  expect ship_ahead(port, 0) == 1 and not is_ready(port, 0)
  expect of(port).ships.map(outlook => outlook.sails) == [some(port.now + 4), some(port.now + 2)]
}

test "from the middle of a game too, the forecast comes true" (game: Game) {
  set_time_limit(120s)
  var port = moves.reach(game).port
  foreseen = of(port)
  port = played_out(port)
  expect foreseen.future.stock == port.stock and foreseen.future.history == port.history
  for id, ship in port.ships {
    expect foreseen.ships[id].sails == ship.sailed
    if ship.sailed is none { continue }
    expect foreseen.ships[id].penalty == costs.penalty(port, id)
    expect foreseen.ships[id].waiting_cost == costs.of_ship_waiting(ship, ship.ticks_waited)
  }
}

test "a short cargo has its top-up, and none of what's set aside for another ship" {
  var port = empty_port()
  stack(edit port, :karri, 10_000, 0)
  stack(edit port, :dingo, 10_000, 1)
  for pile in [0, 1, 0] { add_ship(edit port, :standard, 30_000, pile) }
  orders.give(edit port, :top_up(0, 1, 3000))
  orders.give(edit port, :top_up(1, 0, 1000))
  expect of(port).ships.map(outlook => outlook.cargo.map(lot => (lot.train, lot.tons)))
    == [[(0, 9000), (1, 3000)], [(1, 7000), (0, 1000)], []]
}
