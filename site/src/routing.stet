// Compares the places that one train could go, and suggests one.
import ./equipment { Mine, PileId, Route, Unloader }
import ./forecast { Forecast, Outlook }
import ./grade { Part }
import ./impact
import ./lots
import ./orders
import ./port { Port }
import ./ticks { Tick }

// Why a choice shows a ship, in the order that it shows them. The carrier is the first ship that
// would carry some of the train's ore. If that one is topping up from the pile, the owner is the
// first of the pile's own ships that would carry some too. The rest are those whose cargoes the
// route would spoil, in the order that they arrive.
pub type Role = carrier | owner | spoiled

pub data Cargo { ship: Size, role: Role, outlook: Outlook }

// What would come of one route. No ship is in `cargoes` twice. `gain` is a rough worth in dollars,
// which is only for ranking.
pub data Choice { route: Route, emptied: Tick?, cargoes: List<Cargo>, gain: Int }

pub fn Choice.has_carrier(self) -> Bool { @cargoes.any(cargo => cargo.role == :carrier) }

// It's better to leave a train waiting than to do this much harm with it.
const worst_gain = -30_000

const usual_train = 20_000

// The cargo would be full, and owe more than it does now. One that's short owes nothing yet.
spec fn is_harmed(without: Forecast, id: Size, becomes: Outlook) -> Bool {
  without.ships.get(id) is some(was)
    and becomes.tons_short == 0
    and becomes.penalty > if was.tons_short > 0 { 0 } else { was.penalty }
}

spec fn Choice.hides_no_harm(self, without: Forecast, routed: Forecast) -> Bool {
  every id, becomes in routed.ships {
    if is_harmed(without, id, becomes) {
      any cargo in @cargoes { cargo.ship == id and cargo.outlook == becomes }
    }
  }
}

// Every route that the port would accept for this train.
pub fn choices(port: Port, train: Size) -> List<Choice> {
  claim every choice in result {
    if forecast.after(port, [:unroute(train)]) returns some(without)
        and forecast.after(port, [:route(train, choice.route)]) returns some(routed) {
      choice.hides_no_harm(without, routed)
    }
  }

  without = forecast.after(port, [:unroute(train)]) else return []
  var found = List<Choice>()
  for pile in 0..equipment.pile_count {
    for unloader in Unloader.all {
      route = Route { unloader, pile }
      routed = forecast.after(port, [:route(train, route)]) else continue
      found.push(compare(port, without, routed, train, route))
    }
  }

  found
}

// A route's choice, from the forecasts without it and with it.
fn compare(port: Port, without: Forecast, routed: Forecast, train: Size, route: Route) -> Choice {
  claim result.route == route and result.hides_no_harm(without, routed)

  carrying = carriers(port, routed, train, route.pile)
  spoiled = impact.spoiled(without, routed)
    .filter(id => not carrying.any(cargo => cargo.ship == id))
    .map(id => cargo_of(routed, id, :spoiled))
  Choice {
    route,
    emptied: routed.future.trains[train].emptied,
    cargoes: carrying + spoiled,
    gain: gain(port, without, routed),
  }
}

fn cargo_of(routed: Forecast, ship: Size, role: Role) -> Cargo {
  Cargo { ship, role, outlook: routed.ships[ship] }
}

// The cargoes that are shown because they'd have some of the train's ore.
fn carriers(port: Port, routed: Forecast, train: Size, pile: PileId) -> List<Cargo> {
  first =
    routed.ships.find_where(outlook => lots.tons_from(outlook.cargo, train) > 0) else return []
  var found: List<Cargo> = [cargo_of(routed, first, :carrier)]
  is_topping_up = port.ships[first].top_up?.pile == pile
  if is_topping_up and first_own_ship(port, routed, train, pile) is some(own) {
    found.push(cargo_of(routed, own, :owner))
  }

  found
}

fn first_own_ship(port: Port, routed: Forecast, train: Size, pile: PileId) -> Size? {
  for id, outlook in routed.ships {
    if port.ships[id].pile == pile and lots.tons_from(outlook.cargo, train) > 0 { return id }
  }

  none
}

pub fn suggest(among: [Choice]) -> Route? {
  best = try among
    .filter(choice => choice.emptied is not none)
    .min_by(choice => (-choice.gain, choice.emptied else 0))
  if best.gain < worst_gain { none } else { best.route }
}

// The trains that have no route, in the order that they arrive.
pub fn unrouted(port: Port) -> List<Size> {
  var ids = List<Size>()
  for id, train in port.trains {
    if train.route is none { ids.push(id) }
  }

  ids.sorted_by(id => port.trains[id].arrives)
}

fn gain(port: Port, before: Forecast, after: Forecast) -> Int {
  var total = -impact.added_waiting(port, before, after)
  for id in 0..port.ships.size {
    (was, becomes) = (before.ships[id], after.ships[id])
    if was.cargo == becomes.cargo { continue }
    total += least_penalty(port, id, was) - least_penalty(port, id, becomes)

    // A ton is worth more to a ship that's due sooner.
    ships_before = port.ships[..id].count(ship => ship.sailed is none)
    total += (was.tons_short - becomes.tons_short) * 3 / (1 + ships_before)
  }

  total
}

// The penalty if the rest of the cargo came in the best mix of whole trains.
fn least_penalty(port: Port, ship: Size, outlook: Outlook) -> Int {
  if outlook.tons_short == 0 { return outlook.penalty }
  capacity = port.stock.holds[ship].capacity
  count = max(1, (outlook.tons_short + usual_train / 2) / usual_train)
  so_far = port.stock.parts(outlook.cargo)
  penalties = mixes(count, outlook.tons_short.ceil_div(count))
    .filter_map(rest => grade.blend(so_far[..] + rest))
    .map(mixed => port.ships[ship].product.penalty(mixed, capacity))
  penalties.min() else panic("there's always a mix")
}

// Every way to share out that many trains among the three mines.
fn mixes(count: Int, tons_each: Int) -> List<List<Part>> {
  var all = List<List<Part>>()
  for first in 0..=count {
    for second in 0..=count - first {
      counts = [first, second, count - first - second]
      all.push(Mine.all.map(mine => Part {
        tons: counts[Int(mine)] * tons_each,
        grade: mine.usual_grade(),
      }))
    }
  }

  all
}
