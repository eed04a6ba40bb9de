// What a shift costs, in whole dollars.
import ./contract { Product }
import ./grade { Tons }
import ./lots { Lot }
import ./port { Port, Ship }
import ./stock { Load }
import ./ticks

pub const train_dollars_per_hour = 1200

pub data Bill { ships_waiting: Int, trains_waiting: Int, extra_trains: Int, penalties: Int }

pub fn Bill.total(self) -> Int {
  @ships_waiting + @trains_waiting + @extra_trains + @penalties
}

pub fn of_ship_waiting(ship: Ship, count: Int) -> Int {
  ship.dollars_per_hour * count / ticks.per_hour
}

pub fn of_train_waiting(count: Int) -> Int { train_dollars_per_hour * count / ticks.per_hour }

pub fn of_extra_train(tons: Tons) -> Int { 12_000 + tons }

// What the buyer takes off for a cargo, going by the grade of each train that it came from.
pub spec fn charge(product: Product, loads: [Load], cargo: [Lot]) -> Int {
  tons = lots.weight(cargo)
  if tons <= 0 { return 0 }
  product.charge(
    stock.content(loads, cargo, :iron).floor_div(tons),
    stock.content(loads, cargo, :silica).ceil_div(tons),
    stock.content(loads, cargo, :phosphorus).ceil_div(tons),
    tons,
  )
}

// No buyer is owed anything for a cargo that meets the contract exactly, before any rounding, and
// one that misses it by a hair costs at least a dollar a ton.
pub proof fn only_bad_ore_is_charged(product: Product, loads: [Load], cargo: [Lot]) {
  spec tons = lots.weight(cargo)
  spec is_good = stock.content(loads, cargo, :iron) >= product.iron * tons
    and stock.content(loads, cargo, :silica) <= product.silica * tons
    and stock.content(loads, cargo, :phosphorus) <= product.phosphorus * tons
  claim if is_good {
    charge(product, loads, cargo) == 0
  } else {
    charge(product, loads, cargo) >= tons
  }
}

// Nothing is owed until a ship sails, and then it's for the ore that's in its hold.
pub spec fn owed(port: Port, id: Int) -> Int {
  ship = port.ships.get(id) else return 0
  hold = port.stock.holds.get(id) else return 0
  if ship.sailed is none { 0 } else { charge(ship.product, port.stock.loads, hold.lots) }
}

// A cargo's penalty falls due when it sails, and follows its trains' results from then on.
pub fn penalty(port: Port, ship: Size) -> Int {
  claim if port.has_sailed_full() { result == owed(port, ship) }

  if port.ships[ship].sailed is none { return 0 }
  hold = port.stock.holds[ship]
  found = port.stock.blend(hold.lots) else return 0
  port.ships[ship].product.penalty(found, hold.capacity)
}

pub fn so_far(port: Port) -> Bill {
  claim if port.has_sailed_full() {
    result.penalties == range_list(0, port.ships.size).sum(id => owed(port, id))
  }

  var bill = Bill { ships_waiting: 0, trains_waiting: 0, extra_trains: 0, penalties: 0 }
  for id, ship in port.ships {
    bill.ships_waiting += of_ship_waiting(ship, ship.ticks_waited)
    bill.penalties += penalty(port, id)
  }

  for id, train in port.trains {
    bill.trains_waiting += of_train_waiting(train.ticks_waited)
    if train.is_extra {
      bill.extra_trains += of_extra_train(port.stock.loads[id].tons)
    }
  }

  bill
}

// How many ships have sailed with ore that has no result.
pub fn cargoes_on_estimates(port: Port) -> Int {
  var count = 0
  for id, ship in port.ships {
    has_estimate = port.stock.holds[id].lots.any(lot => not port.trains[lot.train].has_result)
    if ship.sailed is not none and has_estimate { count += 1 }
  }

  count
}
