// What needs the controller's attention. The clock stops for each one as it comes up.
import ./forecast { Forecast }
import ./port { Port }
import ./routing
import ./status

pub type Alert =
  | off_grade(ship: Size)
  | needs_route(train: Size)
  | needs_room(train: Size)
  | ready(ship: Size, is_all_assayed: Bool)
  | needs_ore(ship: Size)
  | needs_berth(ship: Size)

// The ship is here and has been told to load, but it isn't waiting for a turn at its pile. Either
// nothing is happening there, or another ship is drawing and none of the ore is open to this one.
spec fn is_starved(port: Port, id: Size) -> Bool {
  ship = port.ships[id]
  pile = port.pile_in_use(id)
  ship.is_cleared and ship.arrives <= port.now and ship.sailed is none and match port.jobs()[pile] {
    :idle => true
    :draw(other, _) => other != id and port.tons_open_to(id, pile) <= 0
    :fill(_, _) => false
  }
}

// The most costly comes first.
pub fn of(port: Port, expected: Forecast) -> List<Alert> {
  claim every id in 0..port.ships.size {
    if is_starved(port, id) { result.has(:needs_ore(id)) }
  }

  var found = List<Alert>()
  for id, ship in port.ships {
    if ship.sailed is none and expected.ships[id].is_off_grade() { found.push(:off_grade(id)) }
  }

  for train in routing.unrouted(port) {
    if port.trains[train].arrives <= port.now { found.push(:needs_route(train)) }
  }

  jobs = port.jobs()
  for id in 0..port.trains.size {
    if status.of_train(port, jobs, id) == :pile_is_full { found.push(:needs_room(id)) }
  }

  for id in 0..port.ships.size {
    match status.of_ship(port, jobs, id) {
      :ready => found.push(:ready(id, expected.lab_wait(port, id) is none))
      :needs_ore | :pile_is_empty | :rest_is_set_aside if expected.ships[id].tons_short > 0 =>
        found.push(:needs_ore(id))
      :needs_berth if not port.ships.any(ship => ship.is_cleared) => found.push(:needs_berth(id))
      else => {}
    }
  }

  found
}
