// The planner as it was before there were top-ups. The tests' moments and the owner's cases were
// found with it, so it's kept to reach them.
import ./advice
import ./corrective_trains
import ./costs
import ./forecast
import ./orders { Order }
import ./port { Port }
import ./routing
import ./shift { Shift, ShiftNumber }

fn next_orders(port: Port) -> List<Order>? {
  for train in routing.unrouted(port) {
    if port.trains[train].arrives > port.now { break }
    if routing.suggest(routing.choices(port, train)) is some(route) {
      return [:route(train, route)]
    }
  }

  expected = forecast.of(port)
  for ship, outlook in expected.ships {
    if not advice.needs_help(port, expected, ship) { continue }
    best = corrective_trains.find(port, expected, ship).first() else continue
    if best.net_gain > 0 or outlook.tons_short > 0 { return best.orders }
  }

  for ship in 0..port.ships.size {
    if forecast.is_ready(port, ship) { return [:start_loading(ship)] }
  }

  none
}

pub fn take_turn(edit played: Shift) {
  while next_orders(played.port) is some(given) {
    played.give_all(given) catch _ { panic("the forecast accepted these orders") }
  }
}

// On shifts 25 and 33, it turns down an offer for the sake of a later ship.
test "with trains alone, the advice gives as many orders as it did, for the same bill" {
  set_time_limit(120s)
  numbers: List<ShiftNumber> = [1, 3, 25, 33, 175, 186]
  var played = numbers.map(number => Shift(number))
  for edit each in played {
    while not each.is_over() {
      take_turn(edit each)
      each.tick()
    }
  }

  expect played.map(each => each.given.size) == [28, 34, 42, 46, 42, 40]
  expect played.map(each => costs.so_far(each.port).total())
    == [88_200, 372_360, 406_020, 726_900, 569_220, 438_160]
}
