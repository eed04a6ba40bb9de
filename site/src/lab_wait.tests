import ./equipment { Mine }
import ./forecast { half_built }
import ./helpers { add_ship, add_train, empty_port, run, send, stack }
import ./moves { Game, planner_to }
import ./shift { Shift, ShiftNumber }

test "waiting for the lab costs the time from when the ship could start" {
  port = half_built()
  expected = forecast.of(port)
  expect expected.ships[0].cargo.map(lot => lot.train).sorted() == [0, 1, 2]
  expect of(port, expected, 0) == LabWait {
    tons: 30_000,
    last_due: port.now + 38,
    price: :dollars(20_000),
    may_lose_berth: false,
  }
}

// Holds the ship until its last result is due, while the others start when they're ready. Its price
// is what that adds to the waiting that its card already expects.
fn check_price(take port: Port, id: Size, quote: LabWait) {
  expected = forecast.of(port).ships[id]
  orders.give(edit port, :hold(id))
  while port.now < quote.last_due {
    for other in 0..port.ships.size {
      if other != id and forecast.is_ready(port, other) {
        orders.give(edit port, :start_loading(other))
      }
    }

    port.tick()
  }

  // The price supposes a berth, so the ship loads even if there's none.
  orders.give(edit port, :start_loading(id)) catch _ {
    expect quote.may_lose_berth
    port.ships[id].is_cleared = true
  }

  outcome = forecast.of(port)
  added = outcome.ships[id].cargo.filter(lot => lots.tons_from(expected.cargo, lot.train) == 0)
  if added.first() is some(lot) {
    expect quote.price is some(:gives_up(pile)) and port.trains[lot.train].route?.pile == pile
  } else {
    paid = port.ships[id].dollars_per_hour * outcome.future.ships[id].ticks_waited / 4
    expect quote.price == :dollars(paid - expected.waiting_cost)
  }
}

fn check_ready_ships(played: Shift) {
  port = played.port
  for id in 0..port.ships.size {
    if not forecast.is_ready(port, id) { continue }
    expected = forecast.of(port)
    quote = of(port, expected, id) else continue
    var held = copy played
    while expected.ships[id].cargo.any(lot => not held.port.trains[lot.train].has_result) {
      if held.is_over() { return }
      held.tick()
    }

    expect held.port.now == quote.last_due
    check_price(port, id, quote)
  }
}

test "a ship that's ready, and waits for the lab, pays what it was quoted" (game: Game) {
  set_time_limit(120s)
  _ = moves.watch(game, (_, played) => check_ready_ships(played))
}

test "the second of two ships that are ready for one berth isn't quoted its wait for that again" {
  game = Game { number: 9998, opening: 194, moves: [:wait(14)] }
  check_ready_ships(moves.reach(game, adviser: :old_planner))
}

type Due = Int where 0 <= it <= 40
type Start = Int where 0 <= it < 12
type Rival = train(Due) | ship | nobody

test "a ship that's loading, and stops for the lab, gets the cargo and the price that were quoted" (
  rival: Rival,
  loaded_for: Start,
) {
  var port = empty_port()
  for mine in [Mine.karri, :dingo] { stack(edit port, mine, 20_000, 1) }
  add_ship(edit port, :standard, 30_000, 1)
  orders.give(edit port, :start_loading(0))
  run(edit port, loaded_for)
  match rival {
    :train(due) => send(edit port, add_train(edit port, :wattle, 20_000, due: due), :one, 1)
    :ship => {
      add_ship(edit port, :standard, 30_000, 1)
      orders.give(edit port, :start_loading(1))
    }
    :nobody => {}
  }

  expected = forecast.of(port)
  quote = of(port, expected, 0) else panic("every result is in")
  orders.give(edit port, :hold(0))
  untouched = copy port.stock.piles[1]
  while port.now < quote.last_due { port.tick() }

  // There's no price just when someone else does get the pile.
  expect (quote.price == :gives_up(1)) == (port.stock.piles[1] != untouched)
  if quote.price is some(:gives_up(_)) { return }
  orders.give(edit port, :start_loading(0))
  outcome = forecast.of(port).ships[0]
  expect outcome.cargo == expected.ships[0].cargo
  expect quote.price == :dollars(outcome.waiting_cost - expected.ships[0].waiting_cost)
}

// Plays the port both ways until then, a tick at a time. Someone is let in if they have the pile
// while the ship is stopped, when they wouldn't have, or only once the ship had finished with it.
fn stopping_lets_someone_in(port: Port, id: Size, until: Int) -> Bool {
  pile = port.pile_in_use(id)
  var loading = port, stopped = port
  orders.give(edit stopped, :hold(id))
  while stopped.now < min(until, ticks.shift_end) {
    forecast.start_ready_ships(edit loading)
    forecast.start_ready_ships(edit stopped, held: id)
    job = stopped.jobs()[pile]
    has_finished = loading.ships[id].sailed is not none or loading.pile_in_use(id) != pile
    if job != :idle and (has_finished or job != loading.jobs()[pile]) { return true }
    loading.tick()
    stopped.tick()
  }

  false
}

fn check_loading_ships(port: Port) {
  for id, ship in port.ships {
    if not ship.is_cleared { continue }
    expected = forecast.of(port)
    quote = of(port, expected, id) else continue
    if stopping_lets_someone_in(port, id, quote.last_due) {
      expect quote.price is some(:gives_up(_))
    }

    if quote.price is some(:gives_up(_)) { continue }
    has_price = expected.ships[id].sails is not none and quote.last_due <= ticks.shift_end
    if has_price { check_price(port, id, quote) } else { expect quote.price is none }
  }
}

test "a loading ship is warned whenever stopping would let someone at its pile, or else is priced" (
  game: Game,
) {
  set_time_limit(120s)
  _ = moves.watch(game, (_, played) => check_loading_ships(played.port))
}

// The pile that the first ship is warned of, and whether each of the three reasons holds.
fn warning_at(number: ShiftNumber, time: Str) -> (PileId, Bool, Bool, Bool) {
  port = planner_to(number, time).port
  expected = forecast.of(port)
  quote = of(port, expected, 0) else panic("every result is in")
  some(:gives_up(pile)) = quote.price else panic("there's no warning")
  held = held_until(port, 0, quote.last_due)
  (
    pile,
    pile_with_new_ore(port, expected, held, 0) is not none,
    is_pile_taken(port, expected, held, 0, quote.last_due),
    is_pile_wanted(port, 0, quote.last_due),
  )
}

// Each of these ships is loading, and its own pile is A.
test "each of the three reasons gives a warning that the other two would miss" {
  set_time_limit(120s)

  // A train would reach the top-up's pile before the ship had come to it.
  expect warning_at(5, "Mon 12:00") == (1, true, false, false)

  // Another ship would come to this one's pile for a top-up.
  expect warning_at(42, "Tue 01:00") == (0, false, true, false)

  // A train is waiting for the pile, though its unloader is busy until the lab reports.
  expect warning_at(65, "Mon 20:15") == (0, false, false, true)
}

type Thousands = Int where 30 <= it <= 90

// The ship may need some of these trains' ore, and then its wait for them can outlast the lab's.
test "so is one that will empty its pile, whether or not its trains have their results" (
  thousands: Thousands,
  trains: [(Due, Bool)?; 2],
  loaded_for: Start,
) {
  var port = empty_port()
  for mine in [Mine.karri, :dingo] { stack(edit port, mine, 20_000, 1) }
  add_ship(edit port, :standard, 1000 * thousands, 1)
  orders.give(edit port, :start_loading(0))
  run(edit port, loaded_for)
  for (due, has_result) in trains.filter_map(each => each) {
    train = add_train(edit port, :wattle, 20_000, due: due)
    send(edit port, train, :one, 1)
    if has_result { port.record_result(train, Mine.wattle.usual_grade()) }
  }

  check_loading_ships(port)
}

// Each ship has its own pile, and one has a top-up from the other's, which trains may be bound for.
test "with a top-up on either side, a ship pays what it was quoted, or is told which pile it loses" (
  is_first: Bool,
  is_ours: Bool,
  is_loading: Bool,
  is_whole_cargo: Bool,
  other_due: Due,
  trains_due: [Due?; 2],
) {
  var port = empty_port()
  (id, other): (PileId, PileId) = if is_first { (0, 1) } else { (1, 0) }
  for pile in 0..2 { stack(edit port, :karri, 50_000, pile) }
  for pile in 0..2 {
    add_ship(edit port, :standard, 30_000, pile, due: if pile == id { 0 } else { other_due })
  }

  if is_ours {
    orders.give(edit port, :top_up(id, other, if is_whole_cargo { 30_000 } else { 11_000 }))
    for due in trains_due.filter_map(each => each) {
      send(edit port, add_train(edit port, :dingo, 20_000, due: due), :one, other)
    }
  } else {
    orders.give(edit port, :top_up(other, id, 11_000))
  }

  if is_loading { orders.give(edit port, :start_loading(id)) }
  quote = of(port, forecast.of(port), id) else panic("every result is in")
  if is_loading and stopping_lets_someone_in(port, id, quote.last_due) {
    expect quote.price == :gives_up(port.pile_in_use(id))
  } else {
    check_price(port, id, quote)
  }
}
