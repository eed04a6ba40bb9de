// What has happened in a shift, and what each new grade changed.
import ./equipment { PileId }
import ./grade { Element, Grade }
import ./lots { Lot }
import ./port { Port }
import ./ticks { Tick }

pub type Place = pile(PileId) | ship(Size)

// Some of one train's ore that's in a pile or a ship, and the grade of everything that's there.
pub data Holding { place: Place, tons: Int, grade: Grade }

// Everywhere that a train's ore has reached.
pub fn trace_train(port: Port, train: Size) -> List<Holding> {
  var found = List<Holding>()
  for id, pile in port.stock.piles {
    if holding(port, train, :pile(id), pile.layers) is some(held) { found.push(held) }
  }

  for id, hold in port.stock.holds {
    if holding(port, train, :ship(id), hold.lots) is some(held) { found.push(held) }
  }

  found
}

fn holding(port: Port, train: Size, place: Place, heap: [Lot]) -> Holding? {
  tons = lots.tons_from(heap, train)
  if tons == 0 { none } else { Holding { place, tons, grade: try port.stock.blend(heap) } }
}

pub data Change { place: Place, tons: Int, was: Grade, now: Grade }

// A new grade for a train, and what it did to each pile and cargo that has the train's ore.
pub data Correction { train: Size, was: Grade, now: Grade, changes: List<Change> }

pub fn correction(before: Port, train: Size, found: Grade) -> Correction {
  var after = before
  after.record_result(train, found)
  earlier = trace_train(before, train)
  var changes = List<Change>()
  for at, held in trace_train(after, train) {
    changes.push(Change {
      place: held.place,
      tons: held.tons,
      was: earlier[at].grade,
      now: held.grade,
    })
  }

  Correction { train, was: before.stock.loads[train].grade, now: found, changes }
}

// An estimate is often out by this many steps.
table usual_error(element: Element) -> Int {
  :iron       => 50
  :silica     => 40
  :phosphorus => 6
}

// The element that was furthest out, if any was by more than usual.
pub fn surprise(was: Grade, now: Grade) -> Element? {
  worst = try Element.all.max_by(element => error(was, now, element) * 100 / usual_error(element))
  if error(was, now, worst) > usual_error(worst) { worst } else { none }
}

fn error(was: Grade, now: Grade, element: Element) -> Int {
  (now.level(element) - was.level(element)).abs()
}

pub type Event =
  | emptied(train: Size, pile: PileId)
  | anchored(ship: Size)
  | sailed(ship: Size, grade: Grade)
  | assayed(Correction)
  | corrected_by_hand(Correction)
  | withdrawn(Correction)

pub data Entry { at: Tick, event: Event }

// The trains and ships that came or went in the tick that has just ended.
pub fn movements(port: Port) -> List<Event> {
  var events = List<Event>()
  for id, train in port.trains {
    if train.emptied == port.now and train.route is some(route) {
      events.push(:emptied(id, route.pile))
    }
  }

  for id, ship in port.ships {
    if ship.arrives == port.now { events.push(:anchored(id)) }
    if ship.sailed == port.now and port.stock.blend(port.stock.holds[id].lots) is some(grade) {
      events.push(:sailed(id, grade))
    }
  }

  events
}
