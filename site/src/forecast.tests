import ./equipment { Mine, PileId }
import ./helpers { add_ship, add_train, empty_port, played_out, run, send, stack }
import ./moves { Adviser, Game }
import ./shift { Shift, ShiftNumber }

// The pile has 20,000 t of Mt Karri, and the two trains that finish the blend come in 8 ticks.
fn half_built() -> Port {
  var port = empty_port()
  stack(edit port, :karri, 20_000, 1)
  add_ship(edit port, :standard, 30_000, 1, due: 2)
  send(edit port, add_train(edit port, :dingo, 10_000, due: 8), :one, 1)
  send(edit port, add_train(edit port, :wattle, 10_000, due: 8), :one, 1)
  port
}

test "a cargo counts the trains that are on their way, and the wait for them" {
  port = half_built()
  expected = of(port).ships[0]
  expect expected.grade == Grade { iron: 6212, silica: 395, phosphorus: 83 }
  expect (expected.tons_short, expected.penalty) == (0, 0)

  // The trains are in at tick 18, so the ship waits for 16 ticks, and then loads for 12.
  expect (expected.waiting_cost, expected.sails) == (16_000, some(port.now + 30))
}

test "a ship that starts early gets what's in the pile, and then the next train" {
  var port = half_built()
  run(edit port, 2)
  early = after(port, [:start_loading(0)]) else panic("refused")
  expect early.ships[0].cargo == [Lot { train: 0, tons: 20_000 }, Lot { train: 1, tons: 10_000 }]
  expect early.ships[0].is_off_grade()
  expect after(port, [:start_loading(3)]) is none
}

test "a second ship on a pile gets what the first leaves, and is short" {
  var port = half_built()
  add_ship(edit port, :standard, 25_000, 1)
  run(edit port, 3)
  second = of(port).ships[1]
  expect (second.tons_short, second.sails, second.waiting_cost) == (15_000, none, 3000)
  expect not second.is_off_grade()
}

test "waiting for the lab costs the time from when the ship could start" {
  port = half_built()
  wait = of(port).lab_wait(port, 0)
  expect wait == LabWait {
    trains: [0, 1, 2],
    tons: 30_000,
    last_due: port.now + 38,
    price: :dollars(20_000),
    may_lose_berth: false,
  }
}

test "if no order or grade changes, the forecast comes true" (
  number: ShiftNumber,
  piles: List<PileId>,
) {
  var port = Shift(number).port
  for at, pile in piles {
    _ = send(edit port, 5 + at, if pile < 2 { :one } else { :two }, pile) catch _ {}
  }

  foreseen = of(port)
  port = played_out(port)
  for id, ship in port.ships {
    expect foreseen.ships[id].sails == ship.sailed
    if ship.sailed is none { continue }
    expect foreseen.ships[id].cargo == port.stock.holds[id].lots
    expect foreseen.ships[id].penalty == costs.penalty(port, id)
    expect foreseen.ships[id].waiting_cost == costs.of_ship_waiting(ship, ship.ticks_waited)
  }
}

test "a ship waits for a later one that has already been told to load from its pile" {
  var port = empty_port()
  stack(edit port, :karri, 20_000, 0)
  for _ in 0..2 { add_ship(edit port, :standard, 5000, 0) }
  orders.give(edit port, :start_loading(1))
  expect ship_ahead(port, 0) == 1 and not is_ready(port, 0)
  expect of(port).ships.map(outlook => outlook.sails) == [some(port.now + 4), some(port.now + 2)]
}

test "from the middle of a game too, the forecast comes true" (game: Game) {
  set_time_limit(120s)
  var port = moves.reach(game).port
  foreseen = of(port)
  port = played_out(port)
  expect foreseen.future.stock == port.stock and foreseen.future.history == port.history
  for id, ship in port.ships {
    expect foreseen.ships[id].sails == ship.sailed
    if ship.sailed is none { continue }
    expect foreseen.ships[id].penalty == costs.penalty(port, id)
    expect foreseen.ships[id].waiting_cost == costs.of_ship_waiting(ship, ship.ticks_waited)
  }
}

// Holds the ship until its last result is due, while the others start when they're ready. Its price
// is what that adds to the waiting that its card already expects.
fn check_price(take port: Port, id: Size, quote: LabWait) {
  expected = of(port).ships[id]
  orders.give(edit port, :hold(id))
  while port.now < quote.last_due {
    for other in 0..port.ships.size {
      if other != id and is_ready(port, other) { orders.give(edit port, :start_loading(other)) }
    }

    port.tick()
  }

  // The price supposes a berth, so the ship loads even if there's none.
  orders.give(edit port, :start_loading(id)) catch _ {
    expect quote.may_lose_berth
    port.ships[id].is_cleared = true
  }

  outcome = of(port)
  added = outcome.ships[id].cargo.filter(lot => lots.tons_from(expected.cargo, lot.train) == 0)
  if added.first() is some(lot) {
    expect quote.price is :gives_up(pile) and port.trains[lot.train].route?.pile == pile
  } else {
    paid = port.ships[id].dollars_per_hour * outcome.future.ships[id].ticks_waited / 4
    expect quote.price == :dollars(paid - expected.waiting_cost)
  }
}

fn check_ready_ships(played: Shift) {
  port = played.port
  for id in 0..port.ships.size {
    if not is_ready(port, id) { continue }
    expected = of(port)
    quote = expected.lab_wait(port, id) else continue
    var held = copy played
    while expected.ships[id].cargo.any(lot => not held.port.trains[lot.train].is_assayed) {
      if held.is_over() { return }
      held.tick()
    }

    expect held.port.now == quote.last_due
    check_price(port, id, quote)
  }
}

test "a ship that's ready, and waits for the lab, pays what it was quoted" (game: Game) {
  set_time_limit(120s)
  _ = moves.watch(game, (_, played) => check_ready_ships(played))
}

test "the second of two ships that are ready for one berth isn't quoted its wait for that again" {
  game = Game { number: 9998, opening: 194, moves: [:wait(14)] }
  check_ready_ships(moves.reach(game, adviser: :old_planner))
}

type Due = Int where 0 <= it <= 40
type Start = Int where 0 <= it < 12
type Rival = train(Due) | ship | nobody

test "a ship that's loading, and stops for the lab, gets the cargo and the price that were quoted" (
  rival: Rival,
  loaded_for: Start,
) {
  var port = empty_port()
  for mine in [Mine.karri, :dingo] { stack(edit port, mine, 20_000, 1) }
  add_ship(edit port, :standard, 30_000, 1)
  orders.give(edit port, :start_loading(0))
  run(edit port, loaded_for)
  match rival {
    :train(due) => send(edit port, add_train(edit port, :wattle, 20_000, due: due), :one, 1)
    :ship => {
      add_ship(edit port, :standard, 30_000, 1)
      orders.give(edit port, :start_loading(1))
    }
    :nobody => {}
  }

  expected = of(port)
  quote = expected.lab_wait(port, 0) else panic("nothing has been assayed")
  orders.give(edit port, :hold(0))
  untouched = copy port.stock.piles[1]
  while port.now < quote.last_due { port.tick() }

  // There's no price just when someone else does get the pile.
  expect (quote.price == :gives_up(1)) == (port.stock.piles[1] != untouched)
  if quote.price is :gives_up(_) { return }
  orders.give(edit port, :start_loading(0))
  outcome = of(port).ships[0]
  expect outcome.cargo == expected.ships[0].cargo
  expect quote.price == :dollars(outcome.waiting_cost - expected.ships[0].waiting_cost)
}

// Plays the port both ways until then, a tick at a time. Someone is let in if they have the pile
// while the ship is stopped, when they wouldn't have, or only once the ship had finished with it.
fn stopping_lets_someone_in(port: Port, id: Size, until: Int) -> Bool {
  pile = port.pile_in_use(id)
  var loading = port, stopped = port
  orders.give(edit stopped, :hold(id))
  while stopped.now < min(until, ticks.shift_end) {
    start_ready_ships(edit loading)
    start_ready_ships(edit stopped, held: id)
    job = stopped.jobs()[pile]
    has_finished = loading.ships[id].sailed is not none or loading.pile_in_use(id) != pile
    if job != :idle and (has_finished or job != loading.jobs()[pile]) { return true }
    loading.tick()
    stopped.tick()
  }

  false
}

fn check_loading_ships(port: Port) {
  for id, ship in port.ships {
    if not ship.is_cleared { continue }
    expected = of(port)
    quote = expected.lab_wait(port, id) else continue
    if stopping_lets_someone_in(port, id, quote.last_due) { expect quote.price is :gives_up(_) }
    has_price = expected.ships[id].sails is not none and quote.last_due <= ticks.shift_end
    if has_price and quote.price is :dollars(_) { check_price(port, id, quote) }
  }
}

test "a loading ship is warned whenever stopping would let someone at its pile, or else is priced" (
  game: Game,
) {
  set_time_limit(120s)
  _ = moves.watch(game, (_, played) => check_loading_ships(played.port))
}

type Thousands = Int where 30 <= it <= 90

// The ship may need some of these trains' ore, and then its wait for them can outlast the lab's.
test "so is one that will empty its pile, whether or not its trains have their results" (
  thousands: Thousands,
  trains: [(Due, Bool)?; 2],
  loaded_for: Start,
) {
  var port = empty_port()
  for mine in [Mine.karri, :dingo] { stack(edit port, mine, 20_000, 1) }
  add_ship(edit port, :standard, 1000 * thousands, 1)
  orders.give(edit port, :start_loading(0))
  run(edit port, loaded_for)
  for (due, has_result) in trains.filter_map(each => each) {
    train = add_train(edit port, :wattle, 20_000, due: due)
    send(edit port, train, :one, 1)
    if has_result { port.record_assay(train, Mine.wattle.usual_grade()) }
  }

  check_loading_ships(port)
}

test "a short cargo has its top-up, and none of what's set aside for another ship" {
  var port = empty_port()
  stack(edit port, :karri, 10_000, 0)
  stack(edit port, :dingo, 10_000, 1)
  for pile in [0, 1, 0] { add_ship(edit port, :standard, 30_000, pile) }
  orders.give(edit port, :top_up(0, 1, 3000))
  orders.give(edit port, :top_up(1, 0, 1000))
  expect of(port).ships.map(outlook => outlook.cargo.map(lot => (lot.train, lot.tons)))
    == [[(0, 9000), (1, 3000)], [(1, 7000), (0, 1000)], []]
}

// Each ship has its own pile, and one has a top-up from the other's, which trains may be bound for.
test "with a top-up on either side, a ship pays what it was quoted, or is told which pile it loses" (
  is_first: Bool,
  is_ours: Bool,
  is_loading: Bool,
  is_whole_cargo: Bool,
  other_due: Due,
  trains_due: [Due?; 2],
) {
  var port = empty_port()
  (id, other): (PileId, PileId) = if is_first { (0, 1) } else { (1, 0) }
  for pile in 0..2 { stack(edit port, :karri, 50_000, pile) }
  for pile in 0..2 {
    add_ship(edit port, :standard, 30_000, pile, due: if pile == id { 0 } else { other_due })
  }

  if is_ours {
    orders.give(edit port, :top_up(id, other, if is_whole_cargo { 30_000 } else { 11_000 }))
    for due in trains_due.filter_map(each => each) {
      send(edit port, add_train(edit port, :dingo, 20_000, due: due), :one, other)
    }
  } else {
    orders.give(edit port, :top_up(other, id, 11_000))
  }

  if is_loading { orders.give(edit port, :start_loading(id)) }
  quote = of(port).lab_wait(port, id) else panic("nothing has been assayed")
  if is_loading and stopping_lets_someone_in(port, id, quote.last_due) {
    expect quote.price == :gives_up(port.pile_in_use(id))
  } else {
    check_price(port, id, quote)
  }
}
