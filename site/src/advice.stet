// Decides which ships get offers, which offers they get, and which of those is highlighted.
import ./corrective_trains
import ./forecast { Forecast, Outlook }
import ./offers { Offer }
import ./port { Port }
import ./ticks
import ./top_ups

// A ship that's short gets offers from this long before it arrives.
const notice = 6 * ticks.per_hour

// Any top-up that would do for this ship, and then its trains. `expected` is the port's own
// forecast.
pub fn offers_for(port: Port, expected: Forecast, ship: Size) -> List<Offer> {
  if not needs_help(port, expected, ship) { return [] }
  var found = corrective_trains.find(port, expected, ship)
  is_free_to_finish = expected.ships[ship].tons_short > 0
    and found.first() is some(best)
    and best.fees == 0
    and best.outlook.penalty == 0
  if not is_free_to_finish and top_ups.find(port, expected, ship) is some(top_up) {
    found.insert(0, top_up)
  }

  found
}

pub fn needs_help(port: Port, expected: Forecast, id: Size) -> Bool {
  ship = port.ships[id]
  if ship.sailed is not none { return false }
  if expected.ships[id].is_off_grade() { return true }
  expected.ships[id].tons_short > 0
    and ship.arrives <= port.now + notice
    and forecast.ship_ahead(port, id) is none
}

// The position of the offer to highlight, given the ship's outlook without any. Only the first ever
// is, and trains that would finish a short cargo never are.
pub fn highlighted(found: [Offer], before: Outlook) -> Size? {
  best = try found.first()
  is_worth_it = match best.remedy {
    :top_up(_) => not best.holds_up_others(before)
    :trains(_) => before.is_off_grade() and best.net_gain > 0
  }

  if is_worth_it { 0 } else { none }
}
