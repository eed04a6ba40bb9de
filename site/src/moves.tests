// Generated play that gets deep into a shift. A move names its train or ship among those that are
// still in play, so that most orders are accepted.
import ./equipment { Mine, PileId, Route }
import ./grade { Element }
import ./old_planner
import ./orders { Consist, Order }
import ./planner
import ./port { Port }
import ./shift { Shift, ShiftNumber }
import ./ticks

pub type Nth = Int where 0 <= it < 3
pub type Pause = Int where 1 <= it <= 24
pub type Sevenths = Int where 1 <= it <= 7

pub type Move =
  | wait(Pause)
  | follow_advice(Pause)
  | route(Nth, Route)
  | extra(Mine, Consist)
  | choose_pile(Nth, PileId)
  | load(Nth)
  | hold(Nth)
  | spoil(Nth, Element)
  | top_up(Nth, Nth, Sevenths)
  | remove_top_up(Nth)
  | withdraw(Nth)

// The planner has the first `opening` ticks, and then the moves are made.
pub data Game { number: ShiftNumber, opening: u8, moves: List<Move> } where moves.size <= 10

pub type Adviser = planner | old_planner | nobody

fn Adviser.take_turn(self, edit played: Shift) {
  match self {
    :planner => planner.take_turn(edit played)
    :old_planner => old_planner.take_turn(edit played)
    :nobody => {}
  }
}

pub fn reach(game: Game, adviser: Adviser = :planner) -> Shift {
  watch(game, (_, _) => {}, adviser: adviser)
}

// The adviser has driven from the start, and has given no order at this time yet.
pub fn planner_to(number: ShiftNumber, time: Str, adviser: Adviser = :planner) -> Shift {
  var played = Shift(number)
  while ticks.label(played.port.now) != time {
    if played.is_over() { panic("the shift ended first") }
    adviser.take_turn(edit played)
    played.tick()
  }

  played
}

// Plays the game, and shows `look` the shift before and after each tick.
pub fn watch<E>(game: Game, look: fn(Shift, Shift) fails E, adviser: Adviser = :planner) -> Shift {
  var played = Shift(game.number)
  pass_time(edit played, game.opening, adviser, look)
  for move in game.moves {
    make(edit played, move)
    if move is :wait(count) { pass_time(edit played, count, :nobody, look) }
    if move is :follow_advice(count) { pass_time(edit played, count, adviser, look) }
  }

  played
}

// Gives the move's order, if it has one and the port accepts it.
pub fn make(edit played: Shift, move: Move) {
  order = order_for(played, move) else return
  _ = played.give(order) catch _ {}
}

fn pass_time<E>(edit played: Shift, count: Int, adviser: Adviser, look: fn(Shift, Shift) fails E) {
  for _ in 0..count {
    if played.is_over() { return }
    adviser.take_turn(edit played)
    before = copy played
    played.tick()
    look(before, played)
  }
}

fn order_for(played: Shift, move: Move) -> Order? {
  port = played.port
  trains = List.filled_by(port.trains.size, id => id).sorted_by(id => port.trains[id].arrives)
  coming = trains.filter(id => not port.has_begun(id))
  tipped = trains.filter(id => port.has_begun(id)).reversed()
  ships = List.filled_by(port.ships.size, id => id).filter(id => port.ships[id].sailed is none)
  match move {
    :wait(_) | :follow_advice(_) => none
    :route(nth, route) => :route(try coming.get(nth), route)
    :extra(mine, consist) => :call_extra(mine, consist)
    :choose_pile(nth, pile) => :choose_pile(try ships.get(nth), pile)
    :load(nth) => :start_loading(try ships.get(nth))
    :hold(nth) => :hold(try ships.get(nth))
    :top_up(nth, pile, share) => top_up(port, try ships.get(nth), pile, share)
    :remove_top_up(nth) => :remove_top_up(try ships.get(nth))
    :withdraw(nth) => {
      typed = trains.filter(id => played.is_entered_by_hand(id))
      if typed.is_empty() { none } else { :withdraw(typed[nth % typed.size]) }
    }
    :spoil(nth, element) => {
      id = try tipped.get(nth)
      var found = port.trains[id].estimate
      match element {
        :iron => found.iron -= 350
        :silica => found.silica += 260
        :phosphorus => found.phosphorus += 45
      }

      :correct(id, found)
    }
  }
}

// Some of the most that the ship could be given, from one of the other piles that have any ore.
pub fn top_up(port: Port, ship: Size, nth: Nth, share: Sevenths) -> Order? {
  piles = equipment.piles.filter(
    pile => pile != port.ships[ship].pile and port.tons_open_to(ship, pile) > 0
  )
  if piles.is_empty() { return none }
  pile = piles[nth % piles.size]
  :top_up(ship, pile, min(port.tons_open_to(ship, pile), port.stock.holds[ship].room()) * share / 7)
}
