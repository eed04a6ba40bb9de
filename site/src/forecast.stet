// Looks ahead by running a copy of the port. It supposes that the routes and the known grades
// stand, and that each ship starts to load as soon as it's ready.
import ./costs
import ./equipment { PileId }
import ./grade { Grade, Tons }
import ./lots { Lot }
import ./orders { Order }
import ./port { Port, Ship, Train }
import ./stock { Hold, Job, Stock }
import ./ticks { Tick }

// What's expected for one ship. If too little ore is bound for its pile, the cargo is what there is
// so far, and it has no time to sail.
pub data Outlook {
  cargo: List<Lot>,
  grade: Grade?,
  tons_short: Int,
  sails: Tick?,
  waiting_cost: Int,
  penalty: Int,
}

pub data Forecast { future: Port, ships: List<Outlook> }

pub fn Outlook.is_off_grade(self) -> Bool { @tons_short == 0 and @penalty > 0 }

// The cargo has all that's aboard already. Its grade is that of its ore, and so is its penalty once
// it's complete.
pub spec fn Outlook.is_true_to(self, port: Port, ship: Ship, hold: Hold) -> Bool {
  lots.is_within(hold.lots, @cargo)
    and (not hold.is_full() or @cargo == hold.lots)
    and @tons_short == hold.capacity - lots.weight(@cargo)
    and @grade == port.stock.blend(@cargo)
    and (@tons_short > 0 or @penalty == costs.charge(ship.product, port.stock.loads, @cargo))
}

pub fn of(port: Port) -> Forecast {
  claim result.ships.size == port.ships.size and every id, ship in port.ships {
    port.stock.holds.get(id) is some(hold) and result.ships[id].is_true_to(port, ship, hold)
  }

  var future = port
  while future.now < ticks.shift_end {
    invariant stock.never_back(port.stock, future.stock) and has_same_contracts(port, future)

    start_ready_ships(edit future)
    if not has_more_to_do(future) { break }
    future.tick()
  }

  cargoes = fill_short_ships(future)
  ships = List.filled_by(port.ships.size, id => outlook(port, future, id, cargoes[id]))
  Forecast { future, ships }
}

spec fn has_same_contracts(before: Port, after: Port) -> Bool {
  after.ships.size == before.ships.size
    and every id, ship in before.ships { after.ships[id].product == ship.product }
}

// The forecast if these orders were given now, or none if one of them would be refused.
pub fn after(port: Port, given: [Order]) -> Forecast? {
  var changed = port
  for order in given {
    orders.give(edit changed, order) catch _ { return none }
  }

  of(changed)
}

// A ship is ready when its own pile has all that it needs from there, and no train is still to be
// added to that pile.
pub fn is_ready(port: Port, id: Size) -> Bool {
  ship = port.ships[id]
  not ship.is_cleared
    and orders.refusal(port, :start_loading(id)) is none
    and is_pile_ready(port, id)
}

fn is_pile_ready(port: Port, id: Size) -> Bool {
  is_stocked(port, id) and ship_ahead(port, id) is none and awaited_trains(port, id).is_empty()
}

fn is_stocked(port: Port, id: Size) -> Bool {
  port.free_tons(port.ships[id].pile) >= port.own_need(id)
}

// Another ship that has first call on this one's own pile.
pub fn ship_ahead(port: Port, id: Size) -> Size? {
  if port.is_topping_up(id) { return none }
  for other_id, other in port.ships {
    shares_pile = other_id != id and other.sailed is none and other.pile == port.ships[id].pile
    if not shares_pile or port.is_topping_up(other_id) { continue }
    if other_id < id or other.is_cleared { return other_id }
  }

  none
}

// The trains that are bound for the ship's own pile. One that won't fit there is for a later cargo.
pub fn awaited_trains(port: Port, id: Size) -> List<Size> {
  if port.is_topping_up(id) { return [] }
  pile = port.ships[id].pile
  var awaited = List<Size>()
  for train_id, train in port.trains {
    if train.emptied is none and train.route?.pile == pile and port.fits(train_id, pile) {
      awaited.push(train_id)
    }
  }

  awaited
}

pub fn start_ready_ships(edit port: Port, held: Size? = none) {
  claim orders.moves_nothing(old port, port) and has_same_contracts(old port, port)

  for id in 0..port.ships.size {
    if held != id and is_ready(port, id) {
      orders.give(edit port, :start_loading(id)) catch _ { panic("not ready") }
    }
  }
}

fn has_more_to_do(port: Port) -> Bool {
  if port.trains.any(train => train.route is not none and train.arrives > port.now) { return true }
  for id, ship in port.ships {
    if ship.arrives > port.now and is_stocked(port, id) { return true }
  }

  port.jobs().any(job => job != :idle)
}

// Each ship's cargo, once those that are still waiting have taken what their own piles have left
// for them, and their top-ups.
fn fill_short_ships(future: Port) -> List<List<Lot>> {
  claim result.size >= future.stock.holds.size and every id, hold in future.stock.holds {
    stock.is_kept(hold, Hold { ..hold, lots: result[id] })
      and lots.weight(result[id]) <= hold.capacity
  }

  var ledger = copy future.stock, free = equipment.piles.map(pile => future.free_tons(pile))
  for id, ship in future.ships {
    invariant stock.never_back(future.stock, ledger)

    if ship.sailed is not none { continue }
    tons = min(future.own_need(id), free[ship.pile])
    free[ship.pile] -= tons
    draw_at_once(edit ledger, id, ship.pile, tons)
    if ship.top_up is some(top_up) {
      draw_at_once(edit ledger, id, top_up.pile, future.top_up_left(id))
    }
  }

  ledger.holds.map(hold => hold.lots)
}

fn draw_at_once(edit ledger: Stock, ship: Size, pile: PileId, tons: Tons) {
  claim stock.never_back(old ledger, ledger)

  var jobs = List.filled(ledger.piles.size, Job.idle)
  jobs[pile] = :draw(ship, tons)
  ledger.work(jobs)
}

fn outlook(port: Port, future: Port, id: Size, cargo: [Lot]) -> Outlook {
  claim result.cargo == cargo and result.grade == port.stock.blend(cargo)
  claim result.tons_short == port.stock.holds[id].capacity - lots.weight(cargo)
  claim if result.tons_short == 0 {
    result.penalty == costs.charge(future.ships[id].product, port.stock.loads, cargo)
  }

  ship = future.ships[id]
  capacity = port.stock.holds[id].capacity
  grade = port.stock.blend(cargo)

  // There's no telling how long a ship that's short will wait, so that's only counted up to now.
  waited = if ship.sailed is none { port.ships[id].ticks_waited } else { ship.ticks_waited }
  Outlook {
    cargo,
    grade,
    tons_short: capacity - lots.tons(cargo),
    sails: ship.sailed,
    waiting_cost: costs.of_ship_waiting(ship, waited),
    penalty: grade.map(found => ship.product.penalty(found, capacity)) else 0,
  }
}

// What a wait would add to a ship's costs, supposing that it has a berth afterward. There's no sum
// to give if the ship would lose one of its piles meanwhile, since that changes the cargo.
pub type Price = dollars(Int) | gives_up(PileId)

// The part of a cargo that the lab hasn't reported on, and the price of waiting until it has.
pub data LabWait {
  trains: List<Size>,
  tons: Int,
  last_due: Tick,
  price: Price,
  may_lose_berth: Bool,
}

pub fn Forecast.lab_wait(self, port: Port, id: Size) -> LabWait? {
  // There's nothing to wait for just when every train in the cargo has its result.
  claim @ships.get(id) is some(ahead)
    and (result is none)
      == every lot in ahead.cargo { port.trains.get(lot.train)?.is_assayed == true }

  expected = @ships[id]
  pending = expected.cargo.filter(lot => not port.trains[lot.train].is_assayed)
  last_due = try pending.map(lot => result_due(@future.trains[lot.train])).max()
  LabWait {
    trains: pending.map(lot => lot.train).sorted(),
    tons: lots.tons(pending),
    last_due,
    price: @price_of_waiting(port, id, last_due),
    may_lose_berth: may_lose_berth(port, id, last_due),
  }
}

fn Forecast.price_of_waiting(self, port: Port, id: Size, until: Tick) -> Price {
  (ship, expected) = (port.ships[id], @ships[id])
  var would_wait = ship.ticks_waited + until - max(port.now, ship.arrives)

  // A ship that has been told to load, or that meets a top-up, can have to wait partway through its
  // loading, and a later start changes who's at a pile when it gets there. So that's played out.
  if ship.is_cleared or (meets_a_top_up(port, id) and expected.sails is not none) {
    held = held_until(port, id, until)
    added = held.ships[id].cargo.first_where(
      lot => lots.tons_from(expected.cargo, lot.train) == 0 and not port.has_begun(lot.train)
    )
    if added is some(lot) and port.trains[lot.train].route is some(route) {
      return :gives_up(route.pile)
    }

    if ship.is_cleared and @lets_others_in(held, port, id, until) {
      return :gives_up(port.pile_in_use(id))
    }

    would_wait = held.future.ships[id].ticks_waited
  }

  if would_lose_pile(port, id, until) { return :gives_up(ship.pile) }
  :dollars(costs.of_ship_waiting(ship, max(0, would_wait - @future.ships[id].ticks_waited)))
}

// Whether a train or another ship has this one's pile in use while it's held, other than for a turn
// that they'd have had ahead of it anyway.
fn Forecast.lets_others_in(self, held: Forecast, port: Port, id: Size, until: Tick) -> Bool {
  pile = port.pile_in_use(id)
  var turns = @future.history.filter(span => span.pile == pile)
  last_draw = turns.find_last_where(span => span.job is :draw(ship, _) and ship == id)
  if @ships[id].sails is not none and last_draw is some(at) { turns.truncate(at + 1) }
  held.future.history.any(
    span => span.pile == pile and span.to > port.now and span.from < until and not turns.has(span)
  )
}

// Whether the ship has a top-up still to load, or another ship has one to load from its pile.
fn meets_a_top_up(port: Port, id: Size) -> Bool {
  port.top_up_left(id) > 0 or (port.own_need(id) > 0 and port.set_aside(port.ships[id].pile) > 0)
}

// The forecast if this ship took no ore until then, and didn't have to wait for a berth after that.
fn held_until(port: Port, id: Size, until: Tick) -> Forecast {
  var future = port
  orders.give(edit future, :hold(id)) catch _ { panic("it has sailed") }
  while future.now < min(until, ticks.shift_end) {
    start_ready_ships(edit future, held: id)
    future.tick()
  }

  ship = port.ships[id]
  if ship.is_cleared or (ship.arrives <= future.now and is_pile_ready(future, id)) {
    future.ships[id].berth = orders.berth_for(future, id)
    future.ships[id].is_cleared = true
  }

  of(future)
}

// A forecast stops at the shift's end, so a train that's still tipping then is sampled no sooner.
fn result_due(train: Train) -> Tick { train.lab_due() else (ticks.shift_end + train.lab_delay) }

// Whether a train or another ship could get this one's own pile, if it stopped loading until then.
fn would_lose_pile(port: Port, id: Size, until: Tick) -> Bool {
  if not port.ships[id].is_cleared { return false }
  ship_ahead(port, id) is not none
    or awaited_trains(port, id)
      .any(train => not port.has_begun(train) and port.trains[train].arrives < until)
}

// Whether other ships could have every berth by then. A ship with ore aboard keeps its own.
fn may_lose_berth(port: Port, id: Size, until: Tick) -> Bool {
  var rivals = 0
  for other_id, other in port.ships {
    if other_id != id and other.sailed is none and other.arrives <= until { rivals += 1 }
  }

  port.stock.holds[id].lots.is_empty() and rivals >= equipment.berth_count
}
