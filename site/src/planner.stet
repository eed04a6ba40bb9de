// A controller that just takes the console's advice. It never waits for the lab, and never moves a
// ship to another pile unless it has to, so a person can beat it.
import ./advice
import ./equipment
import ./forecast
import ./orders { Order }
import ./port { Port }
import ./routing
import ./shift { Shift, ShiftNumber }

// The orders for the next thing that needs doing, or none if the clock can move on.
pub fn next_orders(port: Port) -> List<Order>? {
  for train in routing.unrouted(port) {
    if port.trains[train].arrives > port.now { break }
    if routing.suggest(routing.choices(port, train)) is some(route) {
      return [:route(train, route)]
    }
  }

  expected = forecast.of(port)
  for ship, outlook in expected.ships {
    best = advice.offers_for(port, expected, ship).first() else continue
    if best.net_gain > 0 or outlook.tons_short > 0 { return best.orders }
  }

  for ship in 0..port.ships.size {
    if forecast.is_ready(port, ship) { return [:start_loading(ship)] }
  }

  is_stalled =
    expected.future.now == port.now and port.trains.all(train => train.arrives <= port.now)
  if is_stalled { last_resort(port) } else { none }
}

// Loads the first ship that can have a berth with whatever ore it may take.
fn last_resort(port: Port) -> List<Order>? {
  ship = try List
    .filled_by(port.ships.size, id => id)
    .first_where(id => orders.refusal(port, :start_loading(id)) is none)
  fullest = try equipment.piles.max_by(pile => port.tons_open_to(ship, pile))
  if port.tons_open_to(ship, fullest) > 0 {
    return [:choose_pile(ship, fullest), :start_loading(ship)]
  }

  train = routing.unrouted(port).first() else return release_ore(port)
  choice = try routing.choices(port, train).max_by(each => each.gain)
  [:route(train, choice.route)]
}

// All the ore in the piles is set aside for ships that can't load, so the last of them gives way.
fn release_ore(port: Port) -> List<Order>? {
  for ship in reverse 0..port.ships.size {
    if port.top_up_left(ship) > 0 { return [:remove_top_up(ship)] }
  }

  none
}

// Gives all the orders that are needed now.
pub fn take_turn(edit shift: Shift) {
  if shift.is_over() { return }
  while next_orders(shift.port) is some(given) {
    for order in given {
      shift.give(order) catch _ { panic("the forecast accepted this order") }
    }
  }
}

pub fn play(number: ShiftNumber) -> Shift {
  var shift = Shift(number)
  while not shift.is_over() {
    take_turn(edit shift)
    shift.tick()
  }

  shift
}
