// The part of a cargo that has no result yet, and the price of waiting until the lab has reported.
import ./costs
import ./equipment { PileId }
import ./forecast { Forecast }
import ./lots
import ./orders
import ./port { Port, Train }
import ./ticks { Tick }

// What a wait would add to a ship's own costs, supposing that it has a berth afterward. There's no
// sum to give if the ship could lose one of its piles meanwhile, since that can change the cargo.
pub type Price = dollars(Int) | gives_up(PileId)

// `price` is none if there's neither a sum nor a warning to give.
pub data LabWait { tons: Int, last_due: Tick, price: Price?, may_lose_berth: Bool }

// `expected` is the port's own forecast.
pub fn of(port: Port, expected: Forecast, id: Size) -> LabWait? {
  // There's nothing to wait for just when every train in the cargo has its result.
  claim expected.ships.get(id) is some(ahead)
    and (result is none)
      == every lot in ahead.cargo { port.trains.get(lot.train)?.has_result == true }

  pending = expected.ships[id].cargo.filter(lot => not port.trains[lot.train].has_result)
  last_due = try pending.map(lot => result_due(expected.future.trains[lot.train])).max()
  price = if port.ships[id].is_cleared {
    price_of_stopping(port, expected, id, last_due)
  } else {
    price_of_starting_late(port, expected, id, last_due)
  }

  LabWait {
    tons: lots.tons(pending),
    last_due,
    price,
    may_lose_berth: may_lose_berth(port, id, last_due),
  }
}

// A forecast stops at the shift's end, so a train that's still tipping then is sampled no sooner.
fn result_due(train: Train) -> Tick { train.lab_due() else (ticks.shift_end + train.lab_delay) }

// For a ship that has been told to load. It's warned for as long as it can be stopped, even if the
// wait has no end in sight.
fn price_of_stopping(port: Port, expected: Forecast, id: Size, until: Tick) -> Price? {
  if port.now >= ticks.shift_end { return none }
  held = held_until(port, id, until)
  if pile_with_new_ore(port, expected, held, id) is some(pile) { return :gives_up(pile) }
  if is_pile_taken(port, expected, held, id, until) or is_pile_wanted(port, id, until) {
    return :gives_up(port.pile_in_use(id))
  }

  if not has_end_in_sight(port, expected, id, until) { return none }
  added_cost(port, expected, id, held.future.ships[id].ticks_waited)
}

// For any other ship. Its forecast already has it waiting for whoever else is bound for its pile.
fn price_of_starting_late(port: Port, expected: Forecast, id: Size, until: Tick) -> Price? {
  if not has_end_in_sight(port, expected, id, until) { return none }
  ship = port.ships[id]
  if not meets_a_top_up(port, id) {
    return added_cost(port, expected, id, ship.ticks_waited + until - max(port.now, ship.arrives))
  }

  // A top-up can make the ship wait partway through its loading, and a later start changes who's at
  // a pile when it gets there. So that's played out.
  held = held_until(port, id, until)
  if pile_with_new_ore(port, expected, held, id) is some(pile) { return :gives_up(pile) }
  added_cost(port, expected, id, held.future.ships[id].ticks_waited)
}

// Whether the ship is still to sail and is expected to, and its results will come within the shift.
fn has_end_in_sight(port: Port, expected: Forecast, id: Size, until: Tick) -> Bool {
  port.ships[id].sailed is none
    and expected.ships[id].sails is not none
    and until <= ticks.shift_end
}

// The cost of waiting that many ticks in all, beyond the waiting that's expected anyway.
fn added_cost(port: Port, expected: Forecast, id: Size, ticks_waited: Int) -> Price {
  added = max(0, ticks_waited - expected.future.ships[id].ticks_waited)
  :dollars(costs.of_ship_waiting(port.ships[id], added))
}

// Whether the ship has a top-up still to load, or another ship has one to load from its pile.
fn meets_a_top_up(port: Port, id: Size) -> Bool {
  port.top_up_left(id) > 0 or (port.own_need(id) > 0 and port.set_aside(port.ships[id].pile) > 0)
}

// The forecast if this ship took no ore until then, and didn't have to wait for a berth after that.
fn held_until(port: Port, id: Size, until: Tick) -> Forecast {
  var future = port
  orders.give(edit future, :hold(id)) catch _ { panic("it has sailed") }
  while future.now < min(until, ticks.shift_end) {
    forecast.start_ready_ships(edit future, held: id)
    future.tick()
  }

  ship = port.ships[id]
  if ship.is_cleared or (ship.arrives <= future.now and forecast.is_pile_ready(future, id)) {
    future.ships[id].berth = orders.berth_for(future, id)
    future.ships[id].is_cleared = true
  }

  forecast.of(future)
}

// The pile from which the wait would bring another train's ore into the cargo. Only this looks at
// the cargo, so only this can name a top-up's pile before the ship has come to it, or warn a ship
// that isn't loading.
fn pile_with_new_ore(port: Port, expected: Forecast, held: Forecast, id: Size) -> PileId? {
  added = try held.ships[id].cargo.first_where(
    lot => lots.tons_from(expected.ships[id].cargo, lot.train) == 0
      and not port.has_begun(lot.train)
  )
  port.trains[added.train].route?.pile
}

// Whether a train or another ship has this one's pile in use while it's held, other than for a turn
// that they'd have had ahead of it anyway. Only this sees a ship that comes for a top-up, or anyone
// at the pile that this ship is topping up from, when no new train's ore gets into the cargo.
fn is_pile_taken(port: Port, expected: Forecast, held: Forecast, id: Size, until: Tick) -> Bool {
  pile = port.pile_in_use(id)
  var turns = expected.future.history.filter(span => span.pile == pile)
  last_draw = turns.find_last_where(span => span.job is :draw(ship, _) and ship == id)
  if expected.ships[id].sails is not none and last_draw is some(at) { turns.truncate(at + 1) }
  held.future.history.any(
    span => span.pile == pile and span.to > port.now and span.from < until and not turns.has(span)
  )
}

// Whether another ship has first call on the ship's own pile, or a train will be waiting for it by
// then. Only this warns of one that wouldn't get the pile as things stand, such as a train whose
// unloader is busy, so it errs toward caution. It's never true of a ship that's topping up.
fn is_pile_wanted(port: Port, id: Size, until: Tick) -> Bool {
  forecast.ship_ahead(port, id) is not none
    or forecast.awaited_trains(port, id)
      .any(train => not port.has_begun(train) and port.trains[train].arrives < until)
}

// Whether other ships could have every berth by then. A ship with ore aboard keeps its own.
fn may_lose_berth(port: Port, id: Size, until: Tick) -> Bool {
  var rivals = 0
  for other_id, other in port.ships {
    if other_id != id and other.sailed is none and other.arrives <= until { rivals += 1 }
  }

  port.stock.holds[id].lots.is_empty() and rivals >= equipment.berth_count
}
