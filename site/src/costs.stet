// What a shift costs, in whole dollars.
import ./grade { Tons }
import ./port { Port, Ship }
import ./ticks

pub const train_dollars_per_hour = 1200

pub data Bill { ships_waiting: Int, trains_waiting: Int, extra_trains: Int, penalties: Int }

pub fn Bill.total(self) -> Int {
  @ships_waiting + @trains_waiting + @extra_trains + @penalties
}

pub fn of_ship_waiting(ship: Ship, count: Int) -> Int {
  ship.dollars_per_hour * count / ticks.per_hour
}

pub fn of_train_waiting(count: Int) -> Int { train_dollars_per_hour * count / ticks.per_hour }

pub fn of_extra_train(tons: Tons) -> Int { 12_000 + tons }

// A cargo's penalty falls due when it sails, and follows the lab's results from then on.
pub fn penalty(port: Port, ship: Size) -> Int {
  if port.ships[ship].sailed is none { return 0 }
  hold = port.stock.holds[ship]
  found = port.stock.blend(hold.lots) else return 0
  port.ships[ship].product.penalty(found, hold.capacity)
}

pub fn so_far(port: Port) -> Bill {
  var bill = Bill { ships_waiting: 0, trains_waiting: 0, extra_trains: 0, penalties: 0 }
  for id, ship in port.ships {
    bill.ships_waiting += of_ship_waiting(ship, ship.ticks_waited)
    bill.penalties += penalty(port, id)
  }

  for id, train in port.trains {
    bill.trains_waiting += of_train_waiting(train.ticks_waited)
    if train.is_extra {
      bill.extra_trains += of_extra_train(port.stock.loads[id].tons)
    }
  }

  bill
}
