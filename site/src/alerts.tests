import ./equipment { Mine, PileId, Route }
import ./helpers { add_ship, add_train, empty_port, run, send, stack }
import ./orders

fn now(port: Port) -> List<Alert> { of(port, forecast.of(port)) }

test "only what has arrived or gone wrong is raised, and an off-grade cargo comes first" {
  var port = empty_port()
  add_train(edit port, :karri, 5000, due: 1)
  add_ship(edit port, :standard, 5000, 1, due: 1)
  expect now(port).is_empty()

  port.tick()
  stack(edit port, :dingo, 5000, 0)
  add_ship(edit port, :standard, 5000, 0)
  expect now(port) == [:off_grade(1), :needs_route(0), :needs_ore(0), :ready(1, false)]

  // This is a new alert, so the clock stops for someone who was waiting for the lab.
  port.record_result(1, Mine.dingo.usual_grade())
  expect now(port).last() == Alert.ready(1, true)
}

test "a ship that has emptied its pile needs ore, and one that has sailed needs nothing" {
  var port = empty_port()
  stack(edit port, :dingo, 2500, 0)
  stack(edit port, :dingo, 2500, 1)
  add_ship(edit port, :standard, 2500, 0)
  add_ship(edit port, :standard, 5000, 1)
  for ship in 0..2 { orders.give(edit port, :start_loading(ship)) }
  expect now(port) == [:off_grade(0)]
  port.tick()
  expect now(port) == [:needs_ore(1)]
}

test "a train that was promised a ship's room is raised if the ship goes to another pile" {
  var port = empty_port()
  stack(edit port, :karri, 120_000, 0)
  for mine in [Mine.karri, :karri, :dingo, :wattle] { stack(edit port, mine, 10_000, 1) }
  add_ship(edit port, :standard, 30_000, 0)
  orders.give(edit port, :start_loading(0))
  send(edit port, add_train(edit port, :dingo, 20_000), :one, 0)
  orders.give(edit port, :choose_pile(0, 1))
  expect now(port) == [:needs_room(5)]
}

type TrainId = Int where 5 <= it < 8
type ShipId = Int where 0 <= it < 2
type Pause = Int where 1 <= it <= 16
type Thousands = Int where 1 <= it <= 30

type Step =
  | wait(Pause)
  | route(TrainId, Route)
  | pile(ShipId, PileId)
  | load(ShipId)
  | hold(ShipId)
  | top_up(ShipId, PileId, Thousands)

// The page says "Nothing needs you now" when there's no alert. Every train here has arrived, so
// there's nothing else to wait for.
test "whenever the port stands still while a train or a ship is paying, something is raised" (
  steps: List<Step>,
) {
  var port = empty_port()
  stack(edit port, :karri, 120_000, 0)
  for mine in [Mine.karri, :karri, :dingo, :wattle] { stack(edit port, mine, 20_000, 1) }
  for pile in 0..2 { add_ship(edit port, :standard, 30_000, pile) }
  for ship in 0..2 { orders.give(edit port, :start_loading(ship)) }
  for pile in 0..3 {
    send(edit port, add_train(edit port, :dingo, 20_000), :one, pile)
  }

  for step in steps + [:wait(16), :wait(16), :wait(16)] {
    _ = match step {
      :wait(count) => run(edit port, count)
      :route(train, route) => orders.give(edit port, :route(train, route))
      :pile(ship, pile) => orders.give(edit port, :choose_pile(ship, pile))
      :load(ship) => orders.give(edit port, :start_loading(ship))
      :hold(ship) => orders.give(edit port, :hold(ship))
      :top_up(ship, pile, count) => orders.give(edit port, :top_up(ship, pile, 1000 * count))
    } catch _ {}

    check_standstill(port)
  }
}

// An off-grade cargo doesn't count, since it's not what is holding the port up.
fn check_standstill(port: Port) {
  is_paying =
    port.trains.any(train => train.emptied is none) or port.ships.any(ship => ship.sailed is none)
  if is_paying and port.jobs().all(job => job == :idle) {
    expect now(port).any(alert => alert is not :off_grade(_))
  }
}

type Place = Int where 0 <= it < 4
data Caller { pile: PileId, top_up: PileId?, is_told_to_load: Bool }

// Any of the ships may have taken a berth and been stopped there, before they all got their orders.
test "nor does it stand still unnoticed when there are more ships than berths" (
  berthed: [Place; 3],
  callers: [Caller; 4],
  stocks: [Thousands; 4],
) {
  var port = empty_port()
  for pile in equipment.piles {
    stack(edit port, :karri, 3000 * stocks[pile], pile)
    add_ship(edit port, :premium, 10_000, pile)
  }

  for ship in berthed {
    _ = orders.give(edit port, :start_loading(ship)) catch _ {}
  }

  port.tick()
  for ship in berthed { orders.give(edit port, :hold(ship)) }
  for ship, caller in callers {
    var given: List<orders.Order> = [:choose_pile(ship, caller.pile)]
    if caller.top_up is some(pile) { given.push(:top_up(ship, pile, 5000)) }
    for order in given {
      _ = orders.give(edit port, order) catch _ {}
    }
  }

  check_standstill(port)
  for ship, caller in callers {
    if caller.is_told_to_load {
      _ = orders.give(edit port, :start_loading(ship)) catch _ {}
    }
  }

  for _ in 0..16 {
    check_standstill(port)
    port.tick()
  }
}

test "a ship that has taken all that isn't set aside needs ore" {
  var port = empty_port()
  stack(edit port, :dingo, 5000, 0)
  add_ship(edit port, :standard, 5000, 0)
  add_ship(edit port, :standard, 5000, 1, due: 9)
  orders.give(edit port, :top_up(1, 0, 2500))
  orders.give(edit port, :start_loading(0))
  expect now(port).is_empty()
  port.tick()
  expect now(port) == [:needs_ore(0)]
}

test "each ship that's waiting for a berth is raised, unless a ship is under orders to load" {
  var port = empty_port()
  for pile in 0..4 {
    stack(edit port, :karri, 2500, pile)
    add_ship(edit port, :standard, 5000, pile)
  }

  for ship in 0..2 { orders.give(edit port, :start_loading(ship)) }
  port.tick()

  // The second ship has emptied its pile, but is still under orders.
  orders.give(edit port, :hold(0))
  expect now(port) == [:needs_ore(0), :needs_ore(1)]
  orders.give(edit port, :hold(1))
  expect now(port) == [:needs_ore(0), :needs_ore(1), :needs_berth(2), :needs_berth(3)]
}
