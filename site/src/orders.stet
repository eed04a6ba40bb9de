// What a controller can tell the port to do, and when the port says no.
import json { Json }
import ./equipment { Mine, PileId, Route }
import ./grade { Grade, Tons }
import ./port { Port, Ship, TopUp, Train, set_aside_follows }
import ./stock
import ./ticks

pub table Consist | tons: Tons {
  short           | 6000
  medium          | 12_000
  full            | 18_000
}

pub Consist is Json

// An extra train takes this long to come, and the railway has only so many to spare in a shift.
pub const extra_lead = 4 * ticks.per_hour
pub const max_extras = 8
const extra_lab_delay = 4 * ticks.per_hour

pub type Order =
  | route(train: Size, route: Route)
  | unroute(train: Size)
  | call_extra(mine: Mine, consist: Consist)
  | choose_pile(ship: Size, pile: PileId)
  | start_loading(ship: Size)
  | hold(ship: Size)
  | correct(train: Size, found: Grade)
  | top_up(ship: Size, pile: PileId, tons: Int)
  | remove_top_up(ship: Size)
  | withdraw(train: Size)

pub Order is Json

// The ship that the order is for, if it's for one.
pub fn Order.ship(self) -> Size? {
  match self {
    :choose_pile(ship, _) | :start_loading(ship) | :hold(ship) => ship
    :top_up(ship, _, _) | :remove_top_up(ship) => ship
    :route(_, _) | :unroute(_) | :call_extra(_, _) | :correct(_, _) | :withdraw(_) => none
  }
}

pub table Refusal | reason: Str {
  unknown         | "There's no such train or ship."
  begun           | "That train has already begun to unload."
  out_of_reach    | "That unloader's conveyor doesn't reach that pile."
  no_room         | "That pile has no room for this train."
  no_spare_train  | "The railway has no more trains to spare in this shift."
  at_sea          | "That ship hasn't arrived yet."
  sailed          | "That ship has sailed."
  no_berth        | "Both berths are taken."
  own_pile        | "A top-up has to come from a pile that isn't the ship's own."
  under_a_ton     | "A top-up has to be at least 1 t."
  over_room       | "That's more than the ship has room for."
  over_stock      | "That's more than the pile holds, less what's set aside there for other ships."
  not_by_hand     | "That train has no result that was entered by hand."
  shift_over      | "The shift is over."
}

// No order moves ore or the clock.
pub spec fn moves_nothing(before: Port, after: Port) -> Bool {
  after.now == before.now
    and after.stock.piles == before.stock.piles
    and after.stock.holds == before.stock.holds
    and after.stock.loads.size >= before.stock.loads.size
    and every train, load in before.stock.loads {
      after.stock.loads[train].tons == load.tons and after.stock.loads[train].left == load.left
    }
}

// The train or ship that the order names was changed as it says, and no other was.
pub spec fn is_obeyed(before: Port, after: Port, order: Order) -> Bool {
  after.trains.size == before.trains.size + (if order is :call_extra(_, _) { 1 } else { 0 })
    and after.ships.size == before.ships.size
    and (if order is :correct(train, found) {
      stock.is_corrected(before.stock, after.stock, train, found)
    })
    // Which grade comes back depends on the lab, so it's the shift that has a claim about that.
    and (if order is :withdraw(train) {
      after.stock.loads.get(train) is some(load)
        and stock.is_corrected(before.stock, after.stock, train, load.grade)
    })
    and (if order is :top_up(ship, pile, tons) { after.tons_set_aside_for(ship, pile) == tons })
    and (every id, train in before.trains {
      after.trains[id] == match order {
        :route(named, route) if named == id => Train { ..train, route }
        :unroute(named) if named == id => Train { ..train, route: none }
        :correct(named, _) if named == id => Train { ..train, has_result: true }
        :withdraw(named) if named == id => Train {
          ..train,
          has_result: after.trains[id].has_result,
        }
        else => train
      }
    })
    and every id, ship in before.ships {
      berth = after.ships[id].berth
      after.ships[id] == match order {
        :choose_pile(named, pile) if named == id => Ship {
          ..ship,
          pile,
          top_up: if ship.top_up?.pile == pile { none } else { ship.top_up },
        }
        :top_up(named, pile, tons) if named == id => Ship {
          ..ship,
          top_up: Tons.of(tons).map(whole => TopUp { pile, tons: whole }),
        }
        :remove_top_up(named) if named == id => Ship { ..ship, top_up: none }
        :start_loading(named) if named == id => Ship { ..ship, is_cleared: true, berth }
        :hold(named) if named == id => Ship { ..ship, is_cleared: false, berth }
        else => ship
      }
    }
}

// Carries out the order, or fails with a Refusal.
pub fn give(edit port: Port, order: Order) {
  claim fails == (refusal(old port, order) is not none)
  claim if fails { identical(port, old port) }
  claim if succeeds { is_obeyed(old port, port, order) }
  claim moves_nothing(old port, port)
  claim if (old port).has_its_top_ups() { port.has_its_top_ups() }

  if refusal(port, order) is some(why) { fail why }
  match order {
    :route(train, route) => port.trains[train].route = route
    :unroute(train) => port.trains[train].route = none
    :call_extra(mine, consist) => port.add_train(extra_train(port, mine), consist.tons)
    :choose_pile(ship, pile) => {
      port.ships[ship].pile = pile
      if port.ships[ship].top_up?.pile == pile { port.ships[ship].top_up = none }
    }
    :top_up(ship, pile, tons) => port.ships[ship].top_up = TopUp { pile, tons }
    :remove_top_up(ship) => port.ships[ship].top_up = none
    :start_loading(ship) => {
      port.ships[ship].berth = berth_for(port, ship)
      port.ships[ship].is_cleared = true
    }
    :hold(ship) => {
      port.ships[ship].is_cleared = false

      // A ship that has taken no ore goes back to anchor.
      if port.stock.holds[ship].lots.is_empty() { port.ships[ship].berth = none }
    }
    :correct(train, found) => port.record_result(train, found)
    :withdraw(train) => port.restore_estimate(train)
  }

  spec named: Int = order.ship() else -1
  prove every pile in 0..port.stock.piles.size {
    port.tons_set_aside(port.ships.size, pile) - port.tons_set_aside_for(named, pile)
      == (old port).tons_set_aside(port.ships.size, pile)
        - (old port).tons_set_aside_for(named, pile)
  } by {
    set_aside_follows(old port, port, port.ships.size, pile, named)
  }
}

// Why the order would be refused, or none if it would be carried out.
pub fn refusal(port: Port, order: Order) -> Refusal? {
  if order.ship() is some(ship) {
    if ship >= port.ships.size { return :unknown }
    if port.ships[ship].sailed is not none { return :sailed }
  }

  match order {
    :route(train, _) | :unroute(train) | :correct(train, _) if train >= port.trains.size => :unknown
    :withdraw(train) if train >= port.trains.size => :unknown
    :route(train, _) | :unroute(train) if port.has_begun(train) => :begun
    :route(_, route) if not route.unloader.reaches(route.pile) => :out_of_reach
    :route(train, route) if not has_room(port, train, route.pile) => :no_room
    :call_extra(_, _) if extras_left(port) == 0 => :no_spare_train
    :start_loading(ship) if port.now < port.ships[ship].arrives => :at_sea
    :start_loading(ship) if berth_for(port, ship) is none => :no_berth
    :top_up(ship, pile, _) if pile == port.ships[ship].pile => :own_pile
    :top_up(_, _, tons) if tons < 1 => :under_a_ton
    :top_up(ship, _, tons) if tons > port.stock.holds[ship].room() => :over_room
    :top_up(ship, pile, tons) if tons > port.tons_open_to(ship, pile) => :over_stock
    else => none
  }
}

pub fn extras_left(port: Port) -> Int { max_extras - port.trains.count(train => train.is_extra) }

fn extra_train(port: Port, mine: Mine) -> Train {
  Train {
    mine,
    arrives: port.now + extra_lead,
    estimate: mine.usual_grade(),
    lab_delay: extra_lab_delay,
    is_extra: true,
  }
}

// The berth that the ship is at, or else the first that's free.
pub fn berth_for(port: Port, ship: Size) -> Int? {
  if port.ships[ship].berth is some(berth) { return berth }
  for berth in 0..equipment.berth_count {
    if not port.ships.any(other => other.berth == berth) { return berth }
  }

  none
}

// This allows for the other trains that are bound for the pile, and for what the ships that are
// loading will take from it.
fn has_room(port: Port, train: Size, pile: PileId) -> Bool {
  var coming = 0, own_needs = 0, top_ups = 0
  for id, other in port.trains {
    if id == train or other.route?.pile == pile { coming += port.stock.loads[id].left }
  }

  for id, ship in port.ships {
    if not ship.is_cleared { continue }
    if ship.pile == pile { own_needs += port.own_need(id) }
    top_ups += port.set_aside_for(id, pile)
  }

  coming <= port.stock.piles[pile].room() + min(own_needs, port.free_tons(pile)) + top_ups
}
