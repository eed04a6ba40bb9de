// Proposes a top-up and corrective trains for a cargo that's off grade or short. A quick sum picks
// the likely plans of trains, and then each is put through the forecast, which gives the figures
// that are shown.
import ./costs
import ./equipment { Mine, Route, Unloader }
import ./forecast { Forecast, Outlook }
import ./grade { Part }
import ./impact
import ./lots { Lot }
import ./orders { Consist, Order }
import ./port { Port, TopUp }
import ./routing
import ./stock
import ./ticks
import ./top_ups

pub type Source = timetabled(train: Size) | extra(mine: Mine, consist: Consist)

pub data Penalty { ship: Size, dollars: Int }

// `saving` is the figure that's shown: the penalties that are avoided on cargoes that are complete
// either way, less the fees and the added waiting. `other_penalties` has each other ship whose
// cargo the proposal would complete off grade, and `raised_penalties` each whose complete cargo's
// penalty it would raise. Proposals are judged by `net_gain`, which counts every complete cargo's
// penalty. Both sums leave out that another ship may have been counting on a timetabled train,
// which `takes_needed_ore` warns of.
pub data Proposal {
  sources: List<Source>,
  orders: List<Order>,
  outlook: Outlook,
  fees: Int,
  added_waiting: Int,
  saving: Int,
  other_penalties: List<Penalty>,
  raised_penalties: List<Penalty>,
  net_gain: Int,
  takes_needed_ore: Bool,
}

// A proposal of a top-up has just that order, and no trains.
pub fn Proposal.top_up(self) -> TopUp? {
  if @orders is [:top_up(_, pile, tons)] { TopUp { pile, tons } } else { none }
}

const timetabled_to_try = 5
const plans_to_forecast = 4

// A ship that's short gets proposals from this long before it arrives.
const notice = 6 * ticks.per_hour

// Any top-up that would do for this ship, and then its trains. `expected` is the port's own
// forecast.
pub fn for_ship(port: Port, expected: Forecast, ship: Size) -> List<Proposal> {
  if not needs_help(port, expected, ship) { return [] }
  var found = trains_for(port, expected, ship)
  is_free_to_finish = expected.ships[ship].tons_short > 0
    and found.first() is some(best)
    and best.fees == 0
    and best.outlook.penalty == 0
  if not is_free_to_finish and top_ups.offer(port, expected, ship) is some(top_up) {
    found.insert(0, top_up)
  }

  found
}

// The best one or two proposals of trains for this ship's own pile, cheapest first.
pub fn trains_for(port: Port, expected: Forecast, ship: Size) -> List<Proposal> {
  if not needs_help(port, expected, ship) or port.is_topping_up(ship) { return [] }
  var found =
    likely_plans(port, expected, ship).filter_map(plan => best_way(port, expected, ship, plan))
  found.retain(proposal => is_worth_showing(port, expected.ships[ship], proposal))

  // The quick sum knows nothing of other ships or of the shift's end, so it can miss a train that
  // pays. Each extra train is tried before anyone is left to take a penalty.
  if expected.ships[ship].is_off_grade() and found.all(proposal => proposal.net_gain <= 0) {
    found.append(extras_that_pay(port, expected, ship))
  }

  found.sort_by(proposal => cost(port, expected, ship, proposal))
  best = found.first() else return []

  // A second choice is no use if it's just the first with another train added.
  for other in found[1..] {
    if not best.sources.all(source => other.sources.has(source)) { return [best, other] }
  }

  [best]
}

pub fn needs_help(port: Port, expected: Forecast, id: Size) -> Bool {
  ship = port.ships[id]
  if ship.sailed is not none { return false }
  if expected.ships[id].is_off_grade() { return true }
  expected.ships[id].tons_short > 0
    and ship.arrives <= port.now + notice
    and forecast.ship_ahead(port, id) is none
}

fn extras_that_pay(port: Port, expected: Forecast, ship: Size) -> List<Proposal> {
  all_plans(port)
    .filter(plan => plan is [:extra(_, _)])
    .filter_map(plan => best_way(port, expected, ship, plan))
    .filter(proposal => proposal.outlook.sails is not none and proposal.net_gain > 0)
}

fn is_worth_showing(port: Port, before: Outlook, proposal: Proposal) -> Bool {
  if proposal.outlook.sails is none { return false }
  if proposal.outlook.penalty == 0 { return true }

  // A short cargo is only finished off grade as a last resort.
  if before.tons_short > 0 { routing.unrouted(port).is_empty() } else { proposal.net_gain > 0 }
}

// What the ship and the rest of the port would pay, for ranking.
fn cost(port: Port, expected: Forecast, ship: Size, proposal: Proposal) -> Int {
  own_waiting = if expected.ships[ship].sails is none { proposal.outlook.waiting_cost } else { 0 }
  own_waiting - proposal.net_gain + replacement_cost(port, expected, ship, proposal.sources)
}

// A timetabled train that's only used to correct a grade may leave a later ship short.
fn replacement_cost(port: Port, expected: Forecast, ship: Size, plan: [Source]) -> Int {
  if expected.ships[ship].tons_short > 0 { return 0 }
  used = plan.filter(source => source is :timetabled(_)).sum(source => part(port, source).tons)
  coming = routing.unrouted(port).sum(train => port.stock.loads[train].tons)
  spare = coming - expected.ships.sum(outlook => outlook.tons_short)
  if used > max(0, spare) { costs.of_extra_train(used) } else { 0 }
}

fn part(port: Port, source: Source) -> Part {
  match source {
    :timetabled(train) => Part {
      tons: port.stock.loads[train].tons,
      grade: port.stock.loads[train].grade,
    }
    :extra(mine, consist) => Part { tons: consist.tons, grade: mine.usual_grade() }
  }
}

fn fees(plan: [Source]) -> Int {
  plan.sum(source => if source is :extra(_, consist) {
    costs.of_extra_train(consist.tons)
  } else {
    0
  })
}

// Every plan of one train or two.
fn all_plans(port: Port) -> List<List<Source>> {
  var sources = routing.unrouted(port).map(train => Source.timetabled(train))
  sources.truncate(timetabled_to_try)
  for mine in Mine.all {
    for consist in Consist.all { sources.push(:extra(mine, consist)) }
  }

  var plans = List<List<Source>>()
  for at, first in sources {
    plans.push([first])
    for second in sources[at..] {
      if second != first or first is :extra(_, _) { plans.push([first, second]) }
    }
  }

  plans.filter(plan => plan.count(source => source is :extra(_, _)) <= orders.extras_left(port))
}

fn likely_plans(port: Port, expected: Forecast, ship: Size) -> List<List<Source>> {
  var pile = port.stock.parts(port.stock.piles[port.ships[ship].pile].layers)
  for train in forecast.awaited_trains(port, ship) {
    pile.push(Part { tons: port.stock.loads[train].left, grade: port.stock.loads[train].grade })
  }

  settled = port.stock.parts(settled_ore(port, expected, ship))
  var ranked = List<(Int, List<Source>)>()
  for plan in all_plans(port) {
    penalty = rough_penalty(port, ship, settled, pile[..] + plan.map(source => part(port, source)))
      else continue
    outlay =
      fees(plan) + rough_waiting(port, ship, plan) + replacement_cost(port, expected, ship, plan)
    ranked.push((penalty + outlay, plan))
  }

  ranked.sort_by(((dollars, _)) => dollars)
  ranked.truncate(plans_to_forecast)
  ranked.map(((_, plan)) => plan)
}

// The part of the cargo that won't come from the ship's own pile: what's aboard, and its top-up.
fn settled_ore(port: Port, expected: Forecast, ship: Size) -> List<Lot> {
  aboard = port.stock.holds[ship].lots
  top_up = port.ships[ship].top_up else return aboard
  aboard
    + expected.ships[ship].cargo
      .filter(lot => port.trains[lot.train].route?.pile == top_up.pile)
      .map(lot => Lot { ..lot, tons: lot.tons - lots.tons_from(aboard, lot.train) })
}

// The penalty if the rest of the cargo came from this pile, or none if that's too small or too big.
fn rough_penalty(port: Port, ship: Size, settled: [Part], pile: [Part]) -> Int? {
  (need, set_aside) = (port.own_need(ship), port.set_aside(port.ships[ship].pile))
  if not (need + set_aside <= pile.sum(each => each.tons) <= stock.pile_capacity) { return none }
  rest = Part { tons: need, grade: try grade.blend(pile) }
  cargo = try grade.blend(settled + [rest])
  port.ships[ship].product.penalty(cargo, port.stock.holds[ship].capacity)
}

fn rough_waiting(port: Port, ship: Size, plan: [Source]) -> Int {
  var done = port.now
  for source in plan {
    arrives = if source is :timetabled(train) {
      port.trains[train].arrives
    } else {
      port.now + orders.extra_lead
    }

    done = max(done, arrives) + part(port, source).tons / Unloader.one.rate
  }

  costs.of_ship_waiting(port.ships[ship], max(0, done - max(port.now, port.ships[ship].arrives)))
}

// The plan through whichever unloader costs less.
fn best_way(port: Port, expected: Forecast, ship: Size, plan: [Source]) -> Proposal? {
  pile = port.ships[ship].pile
  Unloader.all
    .filter_map(unloader => propose(port, expected, ship, plan, Route { unloader, pile }))
    .min_by(proposal => cost(port, expected, ship, proposal))
}

// Each other ship whose short cargo would be completed off grade is named, with its penalty.
spec fn hides_no_penalty(named: [Penalty], before: Forecast, after: Forecast, ship: Size) -> Bool {
  every id, becomes in after.ships {
    was_short = before.ships.get(id) is some(was) and was.tons_short > 0
    if id != ship and was_short and becomes.tons_short == 0 and becomes.penalty > 0 {
      any each in named { each.ship == id and each.dollars == becomes.penalty }
    }
  }
}

// So is each other ship whose complete cargo would have a higher penalty.
spec fn hides_no_rise(named: [Penalty], before: Forecast, after: Forecast, ship: Size) -> Bool {
  every id, becomes in after.ships {
    is_raised =
      before.ships.get(id) is some(was) and was.tons_short == 0 and becomes.penalty > was.penalty
    if id != ship and is_raised and becomes.tons_short == 0 {
      any each in named { each.ship == id and each.dollars == becomes.penalty }
    }
  }
}

pub spec fn Proposal.hides_nothing(self, before: Forecast, after: Forecast, ship: Size) -> Bool {
  after.ships.get(ship) == @outlook
    and hides_no_penalty(@other_penalties, before, after, ship)
    and hides_no_rise(@raised_penalties, before, after, ship)
}

fn propose(port: Port, before: Forecast, ship: Size, plan: [Source], route: Route) -> Proposal? {
  claim if result is some(offer) and forecast.after(port, offer.orders) returns some(ahead) {
    offer.hides_nothing(before, ahead, ship)
  }

  given = orders_for(port, ship, plan, route)
  compare(port, before, try forecast.after(port, given), ship, plan, given)
}

// A proposal's figures, from the forecasts without its orders and with them.
pub fn compare(
  port: Port,
  before: Forecast,
  after: Forecast,
  ship: Size,
  plan: [Source],
  given: [Order],
) -> Proposal {
  claim result.orders == given and result.hides_nothing(before, after, ship)

  added_waiting = impact.added_waiting(port, before, after)
  outlay = fees(plan) + added_waiting
  others = impact.spoiled(before, after)
    .filter(id => id != ship)
    .map(id => Penalty { ship: id, dollars: after.ships[id].penalty })
  Proposal {
    sources: plan,
    orders: given,
    outlook: after.ships[ship],
    fees: fees(plan),
    added_waiting,
    saving: impact.avoided_penalties(before, after) - outlay,
    other_penalties: others.filter(each => before.ships[each.ship].tons_short > 0),
    raised_penalties: others.filter(each => before.ships[each.ship].tons_short == 0),
    net_gain: -impact.added_penalties(before, after) - outlay,
    takes_needed_ore: plan.any(source => source is :timetabled(_))
      and after.ships.any(outlook => outlook.tons_short > 0),
  }
}

fn orders_for(port: Port, ship: Size, plan: [Source], route: Route) -> List<Order> {
  var given = List<Order>(), next_train = port.trains.size

  // The pile can't take a train until the ship stops drawing from it.
  if port.ships[ship].is_cleared { given.push(:hold(ship)) }
  for source in plan {
    match source {
      :timetabled(train) => given.push(:route(train, route))
      :extra(mine, consist) => {
        given.extend([:call_extra(mine, consist), :route(next_train, route)])
        next_train += 1
      }
    }
  }

  given
}
