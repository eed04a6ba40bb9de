import ./equipment { Mine }
import ./helpers { add_ship, add_train, empty_port, send, stack }
import ./orders

fn now(port: Port) -> List<Alert> { of(port, forecast.of(port)) }

test "only what has arrived or gone wrong is raised, and an off-grade cargo comes first" {
  var port = empty_port()
  add_train(edit port, :karri, 5000, due: 1)
  add_ship(edit port, :standard, 5000, 1, due: 1)
  expect now(port).is_empty()

  port.tick()
  stack(edit port, :dingo, 5000, 0)
  add_ship(edit port, :standard, 5000, 0)
  expect now(port) == [:off_grade(1), :needs_route(0), :needs_ore(0), :ready(1, false)]

  // This is a new alert, so the clock stops for someone who was waiting for the lab.
  port.record_assay(1, Mine.dingo.usual_grade())
  expect now(port).last() == Alert.ready(1, true)
}

test "a ship that has emptied its pile needs ore, and one that has sailed needs nothing" {
  var port = empty_port()
  stack(edit port, :dingo, 2500, 0)
  stack(edit port, :dingo, 2500, 1)
  add_ship(edit port, :standard, 2500, 0)
  add_ship(edit port, :standard, 5000, 1)
  for ship in 0..2 { orders.give(edit port, :start_loading(ship)) }
  expect now(port) == [:off_grade(0)]
  port.tick()
  expect now(port) == [:needs_ore(1)]
}

test "a train that was promised a ship's room is raised if the ship goes to another pile" {
  var port = empty_port()
  stack(edit port, :karri, 120_000, 0)
  for mine in [Mine.karri, :karri, :dingo, :wattle] { stack(edit port, mine, 10_000, 1) }
  add_ship(edit port, :standard, 30_000, 0)
  orders.give(edit port, :start_loading(0))
  send(edit port, add_train(edit port, :dingo, 20_000), :one, 0)
  orders.give(edit port, :choose_pile(0, 1))
  expect now(port).size == 1
}
