import ./advice
import ./corrective_trains
import ./equipment { Mine }
import ./helpers { add_ship, empty_port, stack }
import ./moves { Game }

// The rule for offers as it's written, which forecasts every amount from every pile.
fn plain_would_do(port: Port, ship: Size, pile: PileId, tons: Int) -> Bool {
  after = forecast.after(port, [:top_up(ship, pile, tons)]) else return false
  sailed = after.future.ships[ship].sailed is not none
  cargo = after.future.stock.blend(after.future.stock.holds[ship].lots) else return false
  if not (sailed and port.ships[ship].product.accepts(cargo)) { return false }

  before = forecast.of(port)
  var saved = -impact.added_waiting(port, before, after)
  for id in 0..port.ships.size {
    (was, becomes) = (before.ships[id], after.ships[id])
    match (was.tons_short == 0, becomes.tons_short == 0) {
      (true, true) if becomes.penalty > was.penalty => return false
      (true, true) => saved += was.penalty - becomes.penalty
      (true, false) => return false
      (false, true) if becomes.penalty > 0 => return false
      else => {}
    }
  }

  before.ships[ship].tons_short > 0 or saved > 0
}

fn plain_offer(port: Port, ship: Size) -> TopUp? {
  var spare = List<TopUp>(), owned = List<TopUp>()
  for pile in equipment.piles {
    amounts = List.filled_by(125, at => 1000 * (at + 1))
    least = amounts.first_where(tons => plain_would_do(port, ship, pile, tons)) else continue
    var tons = least + 2000
    while not plain_would_do(port, ship, pile, tons) { tons -= 1000 }
    if port.ships.any(other => other.sailed is none and other.pile == pile) {
      owned.push(TopUp { pile, tons })
    } else {
      spare.push(TopUp { pile, tons })
    }
  }

  (if spare.is_empty() { owned } else { spare }).sorted_by(each => each.tons).first()
}

fn offered(port: Port, ship: Size) -> TopUp? {
  (try advice.offers_for(port, forecast.of(port), ship).first()).remedy.as_top_up()
}

test "the top-up that's offered is the one that trying every amount finds" (
  game: Game,
  spoiled_by: Element,
) {
  set_time_limit(120s)
  var played = moves.reach(game)
  moves.make(edit played, :spoil(1, spoiled_by))
  port = played.port
  expected = forecast.of(port)
  for ship, outlook in expected.ships {
    needs_help = advice.needs_help(port, expected, ship)
    trains = if needs_help { corrective_trains.find(port, expected, ship) } else { [] }
    is_free_to_finish = outlook.tons_short > 0
      and trains.first() is some(first)
      and first.fees == 0
      and first.outlook.penalty == 0
    is_wanted = needs_help and not is_free_to_finish
    top_up = if is_wanted { plain_offer(port, ship) } else { none }
    expect offered(port, ship) == top_up
    expect advice.offers_for(port, expected, ship)[(if top_up is none { 0 } else { 1 })..] == trains
  }
}

// The ship's pile is 0.30 low in iron, which 4,688 t from Mt Karri would mend.
fn low_in_iron() -> Port {
  var port = empty_port()
  stack(edit port, :wattle, 50_000, 0)
  port.record_result(0, Grade { ..Mine.wattle.usual_grade(), iron: 6130 })
  add_ship(edit port, :standard, 50_000, 0)
  port
}

test "an offer has as much of its margin as the pile can give" {
  (held, tons): (Tons, Tons?) =
    each((4999, none), (5999, some(5000)), (6999, some(6000)), (30_000, some(7000)))
  var port = low_in_iron()
  stack(edit port, :karri, held, 1)
  expect offered(port, 0)?.tons == tons
}

test "a pile that's no ship's comes first, then fewer tons, then the earlier letter" {
  var port = low_in_iron()
  for pile in 1..3 { stack(edit port, :karri, 30_000, pile) }
  expect offered(port, 0) == TopUp { pile: 1, tons: 7000 }
  stack(edit port, :karri, 6000, 3)
  expect offered(port, 0) == TopUp { pile: 3, tons: 6000 }
  for pile in [1, 3] { add_ship(edit port, :premium, 80_000, pile, due: 200) }
  expect offered(port, 0) == TopUp { pile: 2, tons: 7000 }
}

test "no top-up is offered that would leave a complete cargo short" {
  (wanted, tons): (Tons, Tons?) = each((25_000, some(5000)), (25_001, none), (30_001, some(7000)))
  var port = low_in_iron()
  stack(edit port, :karri, 30_000, 1)
  add_ship(edit port, :premium, wanted, 1, due: 200)
  expect offered(port, 0)?.tons == tons
}

test "no top-up is offered whose waiting would cost as much as the penalty" {
  var port = low_in_iron()
  stack(edit port, :karri, 30_000, 1)
  add_ship(edit port, :premium, 2500, 1, due: 18)

  // The penalty is $80,000, and any top-up holds the second ship for two ticks or more.
  port.ships[1].dollars_per_hour = 160_000
  expect offered(port, 0) is none
  port.ships[1].dollars_per_hour -= 4
  expect offered(port, 0)?.tons == 5000
}
