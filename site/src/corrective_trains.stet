// Finds the trains to offer for a cargo that's off grade or short. A quick sum picks the likely
// plans, and then each is put through the forecast, which gives the figures that are shown.
import ./costs
import ./equipment { Mine, Route, Unloader }
import ./forecast { Forecast, Outlook }
import ./grade { Part }
import ./lots { Lot }
import ./offers { Offer, Source }
import ./orders { Consist, Order }
import ./port { Port }
import ./routing
import ./stock

const timetabled_to_try = 5
const plans_to_forecast = 4

// The best one or two offers of trains for this ship's own pile, cheapest first.
pub fn find(port: Port, expected: Forecast, ship: Size) -> List<Offer> {
  if port.is_topping_up(ship) { return [] }
  var found =
    likely_plans(port, expected, ship).filter_map(plan => best_way(port, expected, ship, plan))
  found.retain(offer => is_worth_showing(port, expected.ships[ship], offer))

  // The quick sum knows nothing of other ships or of the shift's end, so it can miss a train that
  // pays. Each extra train is tried before anyone is left to take a penalty.
  if expected.ships[ship].is_off_grade() and found.all(offer => offer.net_gain <= 0) {
    found.append(extras_that_pay(port, expected, ship))
  }

  found.sort_by(offer => cost(port, expected, ship, offer))
  best = found.first() else return []

  // A second choice is no use if it's just the first with another train added.
  for other in found[1..] {
    if not best.remedy.sources().all(source => other.remedy.sources().has(source)) {
      return [best, other]
    }
  }

  [best]
}

fn extras_that_pay(port: Port, expected: Forecast, ship: Size) -> List<Offer> {
  all_plans(port)
    .filter(plan => plan is [:extra(_, _)])
    .filter_map(plan => best_way(port, expected, ship, plan))
    .filter(offer => offer.outlook.sails is not none and offer.net_gain > 0)
}

fn is_worth_showing(port: Port, before: Outlook, offer: Offer) -> Bool {
  if offer.outlook.sails is none { return false }
  if offer.outlook.penalty == 0 { return true }

  // A short cargo is only finished off grade as a last resort.
  if before.tons_short > 0 { routing.unrouted(port).is_empty() } else { offer.net_gain > 0 }
}

// What the ship and the rest of the port would pay, for ranking.
fn cost(port: Port, expected: Forecast, ship: Size, offer: Offer) -> Int {
  own_waiting = if expected.ships[ship].sails is none { offer.outlook.waiting_cost } else { 0 }
  own_waiting - offer.net_gain + replacement_cost(port, expected, ship, offer.remedy.sources())
}

// A timetabled train that's only used to correct a grade may leave a later ship short.
fn replacement_cost(port: Port, expected: Forecast, ship: Size, plan: [Source]) -> Int {
  if expected.ships[ship].tons_short > 0 { return 0 }
  used = plan.filter(source => source is :timetabled(_)).sum(source => part(port, source).tons)
  coming = routing.unrouted(port).sum(train => port.stock.loads[train].tons)
  spare = coming - expected.ships.sum(outlook => outlook.tons_short)
  if used > max(0, spare) { costs.of_extra_train(used) } else { 0 }
}

fn part(port: Port, source: Source) -> Part {
  match source {
    :timetabled(train) => Part {
      tons: port.stock.loads[train].tons,
      grade: port.stock.loads[train].grade,
    }
    :extra(mine, consist) => Part { tons: consist.tons, grade: mine.usual_grade() }
  }
}

// Every plan of one train or two.
fn all_plans(port: Port) -> List<List<Source>> {
  var sources = routing.unrouted(port).map(train => Source.timetabled(train))
  sources.truncate(timetabled_to_try)
  for mine in Mine.all {
    for consist in Consist.all { sources.push(:extra(mine, consist)) }
  }

  var plans = List<List<Source>>()
  for at, first in sources {
    plans.push([first])
    for second in sources[at..] {
      if second != first or first is :extra(_, _) { plans.push([first, second]) }
    }
  }

  plans.filter(plan => plan.count(source => source is :extra(_, _)) <= orders.extras_left(port))
}

fn likely_plans(port: Port, expected: Forecast, ship: Size) -> List<List<Source>> {
  var pile = port.stock.parts(port.stock.piles[port.ships[ship].pile].layers)
  for train in forecast.awaited_trains(port, ship) {
    pile.push(Part { tons: port.stock.loads[train].left, grade: port.stock.loads[train].grade })
  }

  settled = port.stock.parts(settled_ore(port, expected, ship))
  var ranked = List<(Int, List<Source>)>()
  for plan in all_plans(port) {
    penalty = rough_penalty(port, ship, settled, pile[..] + plan.map(source => part(port, source)))
      else continue
    outlay = offers.fees(plan)
      + rough_waiting(port, ship, plan)
      + replacement_cost(port, expected, ship, plan)
    ranked.push((penalty + outlay, plan))
  }

  ranked.sort_by(((dollars, _)) => dollars)
  ranked.truncate(plans_to_forecast)
  ranked.map(((_, plan)) => plan)
}

// The part of the cargo that won't come from the ship's own pile: what's aboard, and its top-up.
fn settled_ore(port: Port, expected: Forecast, ship: Size) -> List<Lot> {
  aboard = port.stock.holds[ship].lots
  top_up = port.ships[ship].top_up else return aboard
  aboard
    + expected.ships[ship].cargo
      .filter(lot => port.trains[lot.train].route?.pile == top_up.pile)
      .map(lot => Lot { ..lot, tons: lot.tons - lots.tons_from(aboard, lot.train) })
}

// The penalty if the rest of the cargo came from this pile, or none if that's too small or too big.
fn rough_penalty(port: Port, ship: Size, settled: [Part], pile: [Part]) -> Int? {
  (need, set_aside) = (port.own_need(ship), port.set_aside(port.ships[ship].pile))
  if not (need + set_aside <= pile.sum(each => each.tons) <= stock.pile_capacity) { return none }
  rest = Part { tons: need, grade: try grade.blend(pile) }
  cargo = try grade.blend(settled + [rest])
  port.ships[ship].product.penalty(cargo, port.stock.holds[ship].capacity)
}

fn rough_waiting(port: Port, ship: Size, plan: [Source]) -> Int {
  var done = port.now
  for source in plan {
    arrives = if source is :timetabled(train) {
      port.trains[train].arrives
    } else {
      port.now + orders.extra_lead
    }

    done = max(done, arrives) + part(port, source).tons / Unloader.one.rate
  }

  costs.of_ship_waiting(port.ships[ship], max(0, done - max(port.now, port.ships[ship].arrives)))
}

// The plan through whichever unloader costs less.
fn best_way(port: Port, expected: Forecast, ship: Size, plan: [Source]) -> Offer? {
  pile = port.ships[ship].pile
  Unloader.all
    .filter_map(unloader => try_plan(port, expected, ship, plan, Route { unloader, pile }))
    .min_by(offer => cost(port, expected, ship, offer))
}

fn try_plan(port: Port, before: Forecast, ship: Size, plan: [Source], route: Route) -> Offer? {
  claim if result is some(offer) and forecast.after(port, offer.orders) returns some(ahead) {
    offer.hides_nothing(before, ahead, ship)
  }

  given = orders_for(port, ship, plan, route)
  offers.price(port, before, try forecast.after(port, given), ship, :trains(plan), given)
}

fn orders_for(port: Port, ship: Size, plan: [Source], route: Route) -> List<Order> {
  var given = List<Order>(), next_train = port.trains.size

  // The pile can't take a train until the ship stops drawing from it.
  if port.ships[ship].is_cleared { given.push(:hold(ship)) }
  for source in plan {
    match source {
      :timetabled(train) => given.push(:route(train, route))
      :extra(mine, consist) => {
        given.extend([:call_extra(mine, consist), :route(next_train, route)])
        next_train += 1
      }
    }
  }

  given
}
