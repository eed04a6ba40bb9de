// A small port to set up by hand, with round numbers.
import ./contract { Product }
import ./equipment { Mine, PileId, Route, Unloader }
import ./forecast
import ./grade { Tons }
import ./orders { Order }
import ./port { Port, Ship, Train }
import ./ticks

pub fn empty_port() -> Port { Port { now: ticks.shift_start } }

// Adds a train of its mine's usual grade, which arrives that many ticks from now.
pub fn add_train(edit port: Port, mine: Mine, tons: Tons, due: Int = 0) -> ignorable Size {
  port.add_train(
    Train { mine, arrives: port.now + due, estimate: mine.usual_grade(), lab_delay: 20 },
    tons,
  )
  port.trains.size - 1
}

pub fn add_ship(edit port: Port, product: Product, tons: Tons, pile: PileId, due: Int = 0) {
  name = "Ship {port.ships.size + 1}"
  port.add_ship(Ship { name, product, arrives: port.now + due, dollars_per_hour: 4000, pile }, tons)
}

pub fn send(edit port: Port, train: Size, unloader: Unloader, pile: PileId) {
  orders.give(edit port, :route(train, Route { unloader, pile }))
}

pub fn run(edit port: Port, count: Int) {
  for _ in 0..count { port.tick() }
}

// The port when time runs out, if these orders are given now and each ship starts when it's ready.
pub fn played_out(port: Port, given: [Order] = []) -> Port {
  var future = port
  for order in given { orders.give(edit future, order) }
  while future.now < ticks.shift_end {
    forecast.start_ready_ships(edit future)
    future.tick()
  }

  future
}

// Lays a layer on a pile, and puts the clock back to where it was.
pub fn stack(edit port: Port, mine: Mine, tons: Tons, pile: PileId) {
  began = port.now
  train = add_train(edit port, mine, tons)
  send(edit port, train, if pile == 3 { :two } else { :one }, pile)
  while port.trains[train].emptied is none { port.tick() }
  port.now = began
  port.trains[train].emptied = began
}
