import ./costs

test "the planner loads every ship, with every ton accounted for" (number: ShiftNumber) {
  set_time_limit(120s)
  port = play(number).port
  expect port.ships.all(ship => ship.sailed is not none)
  expect port.stock.holds.all(hold => hold.room() == 0)

  unloaded = port.stock.loads.sum(load => load.tons - load.left)
  expect unloaded
    == port.stock.piles.sum(pile => pile.tons()) + port.stock.holds.sum(hold => hold.tons())
}

test "following the advice gets most cargoes on grade" {
  var off_grade = 0
  for number in 1..=20 {
    port = play(number).port
    for ship in 0..port.ships.size {
      if costs.penalty(port, ship) > 0 { off_grade += 1 }
    }
  }

  // That's out of 100. A result that comes after the ship has sailed can't be helped.
  expect off_grade <= 10
}
