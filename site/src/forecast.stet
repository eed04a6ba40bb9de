// Looks ahead by running a copy of the port. It supposes that the routes and the known grades
// stand, and that each ship starts to load as soon as it's ready.
import ./costs
import ./equipment { PileId }
import ./grade { Grade, Tons }
import ./lots { Lot }
import ./orders { Order }
import ./port { Port, Ship }
import ./stock { Hold, Job, Stock }
import ./ticks { Tick }

// What's expected for one ship. If too little ore is bound for its pile, the cargo is what there is
// so far, and it has no time to sail. Nor has it a penalty, whatever its grade is so far.
pub data Outlook {
  cargo: List<Lot>,
  grade: Grade?,
  tons_short: Size,
  sails: Tick?,
  waiting_cost: Int,
  penalty: Int,
} where tons_short == 0 or penalty == 0

pub data Forecast { future: Port, ships: List<Outlook> }

pub fn Outlook.is_off_grade(self) -> Bool { @penalty > 0 }

// The cargo has all that's aboard already. Its grade is that of its ore, and so is its penalty once
// it's complete.
pub spec fn Outlook.is_true_to(self, port: Port, ship: Ship, hold: Hold) -> Bool {
  lots.is_within(hold.lots, @cargo)
    and (not hold.is_full() or @cargo == hold.lots)
    and @tons_short == hold.capacity - lots.weight(@cargo)
    and @grade == port.stock.blend(@cargo)
    and (@tons_short > 0 or @penalty == costs.charge(ship.product, port.stock.loads, @cargo))
}

pub fn of(port: Port) -> Forecast {
  claim result.ships.size == port.ships.size and every id, ship in port.ships {
    port.stock.holds.get(id) is some(hold) and result.ships[id].is_true_to(port, ship, hold)
  }

  var future = port
  while future.now < ticks.shift_end {
    invariant stock.never_back(port.stock, future.stock) and has_same_contracts(port, future)

    start_ready_ships(edit future)
    if not has_more_to_do(future) { break }
    future.tick()
  }

  cargoes = fill_short_ships(future)
  ships = List.filled_by(port.ships.size, id => outlook(port, future, id, cargoes[id]))
  Forecast { future, ships }
}

spec fn has_same_contracts(before: Port, after: Port) -> Bool {
  after.ships.size == before.ships.size
    and every id, ship in before.ships { after.ships[id].product == ship.product }
}

// The forecast if these orders were given now, or none if one of them would be refused.
pub fn after(port: Port, given: [Order]) -> Forecast? {
  var changed = port
  for order in given {
    orders.give(edit changed, order) catch _ { return none }
  }

  of(changed)
}

// A ship is ready when its own pile has all that it needs from there, and no train is still to be
// added to that pile.
pub fn is_ready(port: Port, id: Size) -> Bool {
  ship = port.ships[id]
  not ship.is_cleared
    and orders.refusal(port, :start_loading(id)) is none
    and is_pile_ready(port, id)
}

pub fn is_pile_ready(port: Port, id: Size) -> Bool {
  is_stocked(port, id) and ship_ahead(port, id) is none and awaited_trains(port, id).is_empty()
}

fn is_stocked(port: Port, id: Size) -> Bool {
  port.free_tons(port.ships[id].pile) >= port.own_need(id)
}

// Another ship that has first call on this one's own pile.
pub fn ship_ahead(port: Port, id: Size) -> Size? {
  if port.is_topping_up(id) { return none }
  for other_id, other in port.ships {
    shares_pile = other_id != id and other.sailed is none and other.pile == port.ships[id].pile
    if not shares_pile or port.is_topping_up(other_id) { continue }
    if other_id < id or other.is_cleared { return other_id }
  }

  none
}

// The trains that are bound for the ship's own pile. One that won't fit there is for a later cargo.
pub fn awaited_trains(port: Port, id: Size) -> List<Size> {
  if port.is_topping_up(id) { return [] }
  pile = port.ships[id].pile
  var awaited = List<Size>()
  for train_id, train in port.trains {
    if train.emptied is none and train.route?.pile == pile and port.fits(train_id, pile) {
      awaited.push(train_id)
    }
  }

  awaited
}

pub fn start_ready_ships(edit port: Port, held: Size? = none) {
  claim orders.moves_nothing(old port, port) and has_same_contracts(old port, port)

  for id in 0..port.ships.size {
    if held != id and is_ready(port, id) {
      orders.give(edit port, :start_loading(id)) catch _ { panic("not ready") }
    }
  }
}

fn has_more_to_do(port: Port) -> Bool {
  if port.trains.any(train => train.route is not none and train.arrives > port.now) { return true }
  for id, ship in port.ships {
    if ship.arrives > port.now and is_stocked(port, id) { return true }
  }

  port.jobs().any(job => job != :idle)
}

// Each ship's cargo, once those that are still waiting have taken what their own piles have left
// for them, and their top-ups.
fn fill_short_ships(future: Port) -> List<List<Lot>> {
  claim result.size >= future.stock.holds.size and every id, hold in future.stock.holds {
    stock.is_kept(hold, Hold { ..hold, lots: result[id] })
      and lots.weight(result[id]) <= hold.capacity
  }

  var ledger = copy future.stock, free = equipment.piles.map(pile => future.free_tons(pile))
  for id, ship in future.ships {
    invariant stock.never_back(future.stock, ledger)

    if ship.sailed is not none { continue }
    tons = min(future.own_need(id), free[ship.pile])
    free[ship.pile] -= tons
    draw_at_once(edit ledger, id, ship.pile, tons)
    if ship.top_up is some(top_up) {
      draw_at_once(edit ledger, id, top_up.pile, future.top_up_left(id))
    }
  }

  ledger.holds.map(hold => hold.lots)
}

fn draw_at_once(edit ledger: Stock, ship: Size, pile: PileId, tons: Tons) {
  claim stock.never_back(old ledger, ledger)

  var jobs = List.filled(ledger.piles.size, Job.idle)
  jobs[pile] = :draw(ship, tons)
  ledger.work(jobs)
}

fn outlook(port: Port, future: Port, id: Size, cargo: [Lot]) -> Outlook {
  claim result.cargo == cargo and result.grade == port.stock.blend(cargo)
  claim result.tons_short == port.stock.holds[id].capacity - lots.weight(cargo)
  claim if result.tons_short == 0 {
    result.penalty == costs.charge(future.ships[id].product, port.stock.loads, cargo)
  }

  ship = future.ships[id]
  capacity = port.stock.holds[id].capacity
  grade = port.stock.blend(cargo)
  tons_short = capacity - lots.tons(cargo)

  // There's no telling how long a ship that's short will wait, so that's only counted up to now.
  waited = if ship.sailed is none { port.ships[id].ticks_waited } else { ship.ticks_waited }
  Outlook {
    cargo,
    grade,
    tons_short,
    sails: ship.sailed,
    waiting_cost: costs.of_ship_waiting(ship, waited),
    penalty: if tons_short == 0 and grade is some(found) {
      ship.product.penalty(found, capacity)
    } else {
      0
    },
  }
}
