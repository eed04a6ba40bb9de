// Finds the one top-up to offer for a cargo. A quick sum rules out the amounts that can't work, and
// the rest are put through the forecast.
import ./equipment { PileId }
import ./forecast { Forecast }
import ./grade { Element, Grade, Part, Tons }
import ./impact
import ./lots { Lot }
import ./offers { Offer }
import ./orders { Order }
import ./port { Port, TopUp }

const step = 1000

// An offer has the first of these that would also do, on top of the least that would.
const margins = [2000, 1000]

// Slices are cut in whole tons, so a level can come out a little better than the quick sum has it.
const rounding_steps = 2

pub fn find(port: Port, expected: Forecast, ship: Size) -> Offer? {
  claim if result is some(found) { is_sound(found, port, expected, ship) }

  equipment.piles
    .filter(pile => pile != port.ships[ship].pile)
    .filter_map(pile => from_pile(port, expected, ship, pile))
    .min_by(offer => {
      top_up = offer.remedy.as_top_up() else panic("it was made as one")
      (not owners(port, top_up.pile).is_empty(), top_up.tons, top_up.pile)
    })
}

// The names of the ships that haven't sailed, and whose own pile this is.
pub fn owners(port: Port, pile: PileId) -> List<Text> {
  port.ships.filter(ship => ship.pile == pile and ship.sailed is none).map(ship => ship.name)
}

// More tons can mend one level and spoil another, so the amounts are tried in turn.
fn from_pile(port: Port, expected: Forecast, ship: Size, pile: PileId) -> Offer? {
  for tons in likely_amounts(port, expected, ship, pile) {
    least = would_do(port, expected, ship, pile, tons) else continue
    for margin in margins {
      if would_do(port, expected, ship, pile, tons + margin) is some(safer) { return safer }
    }

    return least
  }

  none
}

// No complete cargo becomes short, and none that's complete afterward owes more than it did.
spec fn harms_nobody(before: Forecast, after: Forecast) -> Bool {
  every id, was in before.ships {
    owed = if was.tons_short > 0 { 0 } else { was.penalty }
    after.ships.get(id) is some(becomes)
      and (was.tons_short > 0 or becomes.tons_short <= 0)
      and (becomes.tons_short != 0 or becomes.penalty <= owed)
  }
}

// By the forecast of its orders, the ship would sail with no penalty, and at no other's expense.
spec fn is_sound(offer: Offer, port: Port, before: Forecast, ship: Size) -> Bool {
  if forecast.after(port, offer.orders) returns some(ahead) {
    offer.hides_nothing(before, ahead, ship)
      and offer.outlook.sails is not none
      and offer.outlook.penalty <= 0
      and harms_nobody(before, ahead)
  }
}

// The offer for this amount, if it would do.
fn would_do(port: Port, before: Forecast, ship: Size, pile: PileId, tons: Int) -> Offer? {
  claim if result is some(found) { is_sound(found, port, before, ship) }

  given: List<Order> = [:top_up(ship, pile, tons)]
  after = try forecast.after(port, given)
  if after.ships[ship].sails is none or after.ships[ship].penalty > 0 { return none }
  if not impact.spoiled(before, after).is_empty() { return none }
  if impact.leaves_a_cargo_short(before, after) { return none }
  offer = offers.price(port, before, after, ship, :top_up(TopUp { pile, tons }), given)
  if before.ships[ship].is_off_grade() and offer.saving <= 0 { none } else { offer }
}

// The whole thousands of tons that would fill the ship on grade, if both piles were at their best.
fn likely_amounts(port: Port, expected: Forecast, ship: Size, pile: PileId) -> List<Int> {
  (hold, own_pile, product) =
    (port.stock.holds[ship], port.ships[ship].pile, port.ships[ship].product)
  other = best_grade(port, ship, pile) else return []
  own = best_grade(port, ship, own_pile)
  own_tons = port.free_tons(own_pile) + lots.tons(ore_bound_for(port, own_pile))
  aboard = port.stock.parts(hold.lots)
  var amounts = List<Int>()
  for count in 1..=min(hold.room(), spare_tons(port, expected, ship, pile)) / step {
    tons = count * step
    rest = hold.room() - tons
    if rest > own_tons { continue }
    var cargo = aboard[..] + [Part { tons, grade: other }]
    if own is some(best) { cargo.push(Part { tons: rest, grade: best }) }
    mixed = grade.blend(cargo) else panic("it has the top-up")
    if Element.all.all(element => product.miss(mixed, element) <= rounding_steps) {
      amounts.push(tons)
    }
  }

  amounts
}

// The most that the pile could give this ship, and still have enough for the complete cargoes.
fn spare_tons(port: Port, expected: Forecast, ship: Size, pile: PileId) -> Int {
  var needed = 0
  for id, other in port.ships {
    if other.pile == pile and expected.ships[id].tons_short == 0 { needed += port.own_need(id) }
  }

  port.tons_open_to(ship, pile) - max(0, needed - lots.tons(ore_bound_for(port, pile)))
}

// The ship's slice is some mix of the ore that's sure to be in the pile before anyone draws on it,
// and the trains that may be. So none of its levels is better than the best of theirs.
fn best_grade(port: Port, ship: Size, pile: PileId) -> Grade? {
  var sure = copy port.stock.piles[pile].layers, grades = List<Grade>()
  for lot in ore_bound_for(port, pile) {
    if port.has_begun(lot.train) or is_filled_first(port, ship, pile) {
      sure.push(lot)
    } else {
      grades.push(port.stock.loads[lot.train].grade)
    }
  }

  if port.stock.blend(sure) is some(mixed) { grades.push(mixed) }
  Grade {
    iron: try grades.map(each => each.iron).max(),
    silica: try grades.map(each => each.silica).min(),
    phosphorus: try grades.map(each => each.phosphorus).min(),
  }
}

// Whether all of the pile's trains fit, and every ship that would draw on it waits for them.
fn is_filled_first(port: Port, ship: Size, pile: PileId) -> Bool {
  port.ships[ship].pile == pile
    and port.set_aside(pile) == 0
    and not port.ships.any(each => each.is_cleared and each.pile == pile)
    and lots.tons(ore_bound_for(port, pile)) <= port.stock.piles[pile].room()
}

// What's still in the wagons of the trains that are routed to the pile.
fn ore_bound_for(port: Port, pile: PileId) -> List<Lot> {
  var coming = List<Lot>()
  for train, load in port.stock.loads {
    if load.left > 0 and port.trains[train].route?.pile == pile {
      coming.push(Lot { train, tons: load.left })
    }
  }

  coming
}
