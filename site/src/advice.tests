import ./contract { Product }
import ./costs
import ./equipment { Mine, Route }
import ./grade { Element, Grade, Tons }
import ./helpers { add_ship, add_train, empty_port, played_out, run, stack }
import ./moves { Game }
import ./offers { Penalty }
import ./orders { Consist }
import ./stock

// A pile of standard fines, whose bottom layer turns out to be 3 points low in iron. That takes the
// pile from 62.12% to 61.37%, where the ship needs 61.60%.
fn spoiled(ship_tons: Tons = 78_000) -> Port {
  var port = empty_port()
  for mine in [Mine.wattle, :karri, :dingo, :karri] { stack(edit port, mine, 20_000, 0) }
  add_ship(edit port, :standard, ship_tons, 0)
  port.record_result(0, Grade { ..Mine.wattle.usual_grade(), iron: 5500 })
  port
}

fn offered(port: Port) -> List<Offer> { offers_for(port, forecast.of(port), 0) }

test "the smallest extra train that puts the cargo right comes first" {
  port = spoiled()
  best = offered(port)[0]
  expect best.remedy == :trains([:extra(:karri, :medium)])
  expect best.outlook.grade?.iron == 6178

  // The ship waits 4 hours for the train and 1.5 for it to unload, to avoid $1.46 a ton.
  expect (best.fees, best.added_waiting) == (24_000, 22_000)
  expect best.saving == 113_880 - 24_000 - 22_000
}

test "a spare train from the timetable beats an extra one, unless it's far off" {
  var port = spoiled()
  add_train(edit port, :karri, 10_000, due: 20)
  expect offered(port)[0].remedy == :trains([:timetabled(4)])
  expect not offered(port)[0].takes_needed_ore
  port.trains[4].arrives += 60
  expect offered(port)[0].remedy == :trains([:extra(:karri, :medium)])
}

test "a ship that's loading is stopped first, and what's aboard is allowed for" {
  var port = spoiled()
  orders.give(edit port, :start_loading(0))
  run(edit port, 10)
  best = offered(port)[0]
  expect best.orders[0] == :hold(0)

  for order in best.orders { orders.give(edit port, order) }
  for _ in 0..100 {
    forecast.start_ready_ships(edit port)
    port.tick()
  }

  expect port.stock.blend(port.stock.holds[0].lots) == best.outlook.grade
  expect port.ships[0].sailed == best.outlook.sails and port.ships[0].sailed is not none
  expect costs.penalty(port, 0) == 0
}

test "a short cargo is finished on grade" {
  var port = empty_port()
  stack(edit port, :karri, 45_000, 0)
  add_ship(edit port, :premium, 60_000, 0)
  add_train(edit port, :wattle, 20_000)
  add_train(edit port, :dingo, 20_000, due: 8)
  expect offered(port)[0].remedy == :trains([:timetabled(2)])
  expect offered(port)[1..].all(other => not other.remedy.sources().has(:timetabled(2)))
}

test "nothing is offered for a good cargo, or when there are no trains to be had" {
  var port = spoiled()
  port.record_result(0, Mine.wattle.usual_grade())
  expect offered(port).is_empty()

  port = spoiled()
  for _ in 0..orders.max_extras {
    orders.give(edit port, :call_extra(:dingo, :short))
    orders.give(edit port, :route(port.trains.size - 1, Route { unloader: :two, pile: 3 }))
  }

  expect offered(port).is_empty()
}

// A ship whose cargo is all there will owe its penalty, even if it's still stuck behind another.
fn free_stuck_ships(take port: Port) -> Port {
  for id, ship in copy port.ships {
    if ship.sailed is not none { continue }
    draws = [
      (ship.pile, min(port.own_need(id), port.free_tons(ship.pile))),
      (ship.top_up?.pile else ship.pile, port.top_up_left(id)),
    ]
    for (pile, tons) in draws {
      var jobs = List.filled(4, stock.Job.idle)
      jobs[pile] = :draw(id, tons)
      port.stock.work(jobs)
    }

    port.ships[id].top_up = none
    if port.stock.holds[id].room() == 0 { port.ships[id].sailed = port.now }
  }

  port
}

// Sets each figure of an offer beside the bill that follows it, and the bill that follows if it's
// turned down.
fn check_against_the_bill(port: Port, ship: Size, offer: Offer) {
  (declined, taken) = (played_out(port), played_out(port, given: offer.orders))
  said = offer.outlook
  expect said.sails == taken.ships[ship].sailed and said.sails is not none
  expect said.cargo == taken.stock.holds[ship].lots
  expect said.grade == taken.stock.blend(taken.stock.holds[ship].lots)
  expect said.penalty == costs.penalty(taken, ship)
  expect said.waiting_cost
    == taken.ships[ship].ticks_waited * taken.ships[ship].dollars_per_hour / 4

  // A train or a ship that never gets away has no final cost to compare. So in both bills, its
  // waiting stops at what it has been charged so far. A ship's stops if it's stuck in either.
  var without = free_stuck_ships(declined), with_it = free_stuck_ships(taken)
  for id, now in port.trains {
    if declined.trains[id].emptied is none or taken.trains[id].emptied is none {
      without.trains[id].ticks_waited = now.ticks_waited
    }

    if taken.trains[id].emptied is none { with_it.trains[id].ticks_waited = now.ticks_waited }
  }

  for id, now in port.ships {
    if declined.ships[id].sailed is none or taken.ships[id].sailed is none {
      without.ships[id].ticks_waited = now.ticks_waited
      with_it.ships[id].ticks_waited = now.ticks_waited
    }
  }

  (was, is_now) = (costs.so_far(without), costs.so_far(with_it))
  expect offer.fees == is_now.extra_trains - was.extra_trains
  expect offer.added_waiting
    == is_now.ships_waiting + is_now.trains_waiting - was.ships_waiting - was.trains_waiting

  // A cargo that's complete in just one of the bills has no penalty to compare.
  var avoided = 0, named = List<Penalty>(), raised = List<Penalty>()
  for id in 0..port.ships.size {
    if with_it.ships[id].sailed is none { continue }
    dollars = costs.penalty(with_it, id)
    if without.ships[id].sailed is not none {
      avoided += costs.penalty(without, id) - dollars
      if id != ship and dollars > costs.penalty(without, id) {
        raised.push(Penalty { ship: id, dollars })
      }
    } else if id != ship and dollars > 0 {
      named.push(Penalty { ship: id, dollars })
    }
  }

  expect offer.saving == avoided - offer.fees - offer.added_waiting
  expect offer.other_penalties == named and offer.raised_penalties == raised
  expect offer.net_gain == was.total() - is_now.total()
}

fn check_every_offer(game: Game, spoiled_by: Element) -> ignorable Int {
  var played = moves.reach(game), count = 0
  moves.make(edit played, :spoil(1, spoiled_by))
  port = played.port
  expected = forecast.of(port)
  for ship in 0..port.ships.size {
    found = offers_for(port, expected, ship)

    // With no timetabled train to allow for, the one that gains more comes first.
    if expected.ships[ship].sails is not none
        and found is [first, second]
        and (first.remedy.sources() + second.remedy.sources()).all(
          source => source is :extra(_, _)
        ) {
      expect first.net_gain >= second.net_gain
    }

    for offer in found {
      check_against_the_bill(port, ship, offer)

      // Nobody is offered a plan that loses money and still leaves a full cargo off grade.
      if expected.ships[ship].is_off_grade() {
        expect offer.outlook.penalty == 0 or offer.net_gain > 0
      }

      count += 1
    }
  }

  count
}

test "every offer's cargo, fees, waiting and saving are those of the bill that follows" (
  game: Game,
  spoiled_by: Element,
) {
  set_time_limit(120s)
  check_every_offer(game, spoiled_by)
}

type Thousands = Int where 1 <= it <= 12
data Follower { product: Product, thousands: Thousands }
type Followers = List<Follower> where 1 <= it.size <= 3

// The first ship would leave 2,000 t, or else is 8,000 t short. So a train for it may complete the
// small ships that follow it on the pile, on grade or off.
test "an offer's figures are those of the bill, whichever later cargoes it completes" (
  is_short: Bool,
  followers: Followers,
) {
  set_time_limit(120s)
  var port = spoiled(ship_tons: if is_short { 88_000 } else { 78_000 })
  for each in followers { add_ship(edit port, each.product, 1000 * each.thousands, 0) }
  found = offered(port)
  expect not found.is_empty()
  for offer in found { check_against_the_bill(port, 0, offer) }
}

test "freeing a berth isn't blamed for the penalty of the ship that gets it" {
  game = Game { number: 2631, opening: 173, moves: [:load(1), :load(0), :choose_pile(0, 1)] }
  expect check_every_offer(game, :phosphorus) == 2
}

test "a train that has been standing in the siding isn't charged again for that" {
  var port = spoiled()
  add_train(edit port, :karri, 10_000)
  run(edit port, 40)
  best = offered(port)[0]
  expect best.remedy == :trains([:timetabled(4)])

  // It unloads at once, which holds the ship for five ticks. Its $12,000 of waiting is already
  // spent.
  expect (best.added_waiting, best.saving) == (5000, 113_880 - 5000)
  check_against_the_bill(port, 0, best)
}

test "the warning about a later ship is given just when a timetabled train is taken and one is short" {
  var port = spoiled()
  add_ship(edit port, :standard, 10_000, 1, due: 200)
  expect offered(port).all(offer => not offer.takes_needed_ore)
  add_train(edit port, :karri, 10_000, due: 20)
  expect offered(port)
    .map(offer => (offer.remedy, offer.takes_needed_ore))
    .has((:trains([:timetabled(4)]), true))
}

test "a cargo is offered a corrective train while another ship has its pile" {
  var port = spoiled()
  add_ship(edit port, :low_phos, 2000, 0)
  orders.give(edit port, :start_loading(1))
  best = offered(port).first() else panic("nothing was offered")
  expect best.saving > 0 and best.outlook.penalty == 0
  check_against_the_bill(port, 0, best)
}

test "one train is offered when there's no time left for the two that would do better" {
  var port = spoiled()
  port.record_result(0, Grade { ..Mine.wattle.usual_grade(), iron: 4800 })
  port.now = ticks.shift_end - 57
  best = offered(port).first() else panic("nothing was offered")
  expect best.remedy == :trains([:extra(:karri, :full)]) and best.saving > 0
  check_against_the_bill(port, 0, best)
}

type Shortfall = Int where 3 <= it <= 12
type TicksLeft = Int where 50 <= it <= 80
type Neighbor = absent | waiting | loading

// Someone who's offered nothing that pays will take the penalty.
test "if the bill would be lower for one extra train, something that pays is offered" (
  points_low: Shortfall,
  ticks_left: TicksLeft,
  neighbor: Neighbor,
) {
  set_time_limit(120s)
  var port = spoiled()
  port.record_result(0, Grade { ..Mine.wattle.usual_grade(), iron: 5800 - 100 * points_low })
  port.now = ticks.shift_end - ticks_left
  if neighbor != :absent { add_ship(edit port, :low_phos, 2000, 0) }
  if neighbor == :loading { orders.give(edit port, :start_loading(1)) }

  declined = costs.so_far(played_out(port)).total()
  is_offered = offered(port).any(offer => offer.net_gain > 0)
  for mine in Mine.all {
    for consist in Consist.all {
      route = Route { unloader: :one, pile: 0 }
      taken = played_out(port, given: [:call_extra(mine, consist), :route(4, route)])
      if taken.ships.any(ship => ship.sailed is none) { continue }
      expect is_offered or costs.so_far(taken).total() >= declined
    }
  }
}

test "the trains that are offered allow for the ship's top-up" {
  var port = spoiled()
  stack(edit port, :karri, 3000, 1)
  orders.give(edit port, :top_up(0, 1, 3000))
  best = offered(port)[0]
  expect best.remedy == :trains([:extra(:karri, :short)]) and best.outlook.penalty == 0
  check_against_the_bill(port, 0, best)
}

test "the trains that are offered make up for what's set aside for another ship" {
  var port = spoiled()
  add_ship(edit port, :standard, 50_000, 1, due: 200)
  orders.give(edit port, :top_up(1, 0, 35_000))
  best = offered(port)[0]
  expect best.fees == 60_000 and best.outlook.penalty == 0
  check_against_the_bill(port, 0, best)
}

test "no train is offered for a pile that the ship has finished with" {
  var port = spoiled()
  stack(edit port, :wattle, 78_000, 1)
  add_ship(edit port, :standard, 78_000, 0)
  orders.give(edit port, :top_up(0, 1, 78_000))
  expect forecast.of(port).ships[0].is_off_grade() and offered(port).is_empty()
}
