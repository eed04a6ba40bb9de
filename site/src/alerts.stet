// What needs the controller's attention. The clock stops for each one as it comes up.
import ./forecast { Forecast }
import ./lab_wait
import ./port { Port }
import ./routing
import ./status

pub type Alert =
  | off_grade(ship: Size)
  | needs_route(train: Size)
  | needs_room(train: Size)
  | ready(ship: Size, has_every_result: Bool)
  | needs_ore(ship: Size)
  | needs_berth(ship: Size)

// The most costly comes first.
pub fn of(port: Port, expected: Forecast) -> List<Alert> {
  claim every id in 0..port.ships.size {
    if port.jobs() returns jobs and status.is_starved(port, jobs, id) { result.has(:needs_ore(id)) }
  }

  var found = List<Alert>()
  for id, ship in port.ships {
    if ship.sailed is none and expected.ships[id].is_off_grade() { found.push(:off_grade(id)) }
  }

  for train in routing.unrouted(port) {
    if port.trains[train].arrives <= port.now { found.push(:needs_route(train)) }
  }

  jobs = port.jobs()
  for id in 0..port.trains.size {
    if status.of_train(port, jobs, id) == :pile_is_full { found.push(:needs_room(id)) }
  }

  for id in 0..port.ships.size {
    invariant every earlier in 0..id {
      if status.is_starved(port, jobs, earlier) { found.has(:needs_ore(earlier)) }
    }

    match status.of_ship(port, jobs, id) {
      :ready => found.push(:ready(id, lab_wait.of(port, expected, id) is none))
      :pile_is_empty | :rest_is_set_aside => found.push(:needs_ore(id))
      :needs_ore if expected.ships[id].tons_short > 0 => found.push(:needs_ore(id))
      :needs_berth if not port.ships.any(ship => ship.is_cleared) => found.push(:needs_berth(id))
      else => {}
    }
  }

  found
}
