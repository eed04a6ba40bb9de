import ./grade { Part }

test "every product can be blended from its recipe, and none from one mine" (product: Product) {
  mixed = grade.blend(recipe(product).map(mine => Part { tons: 1, grade: mine.usual_grade() }))
  expect product.accepts(mixed else panic("an empty recipe"))
  expect Mine.all.all(mine => not product.accepts(mine.usual_grade()))
}

test "a timetable is in order, and brings enough ore for every ship" (number: u16) {
  port = make(number)
  expect port.trains.map(train => train.arrives) == port.trains.map(train => train.arrives).sorted()
  expect port.ships.map(ship => ship.arrives) == port.ships.map(ship => ship.arrives).sorted()
  expect port.ships.all(ship => ship.arrives > ticks.shift_start)
  expect port.stock.loads.sum(load => load.tons) > port.stock.holds.sum(hold => hold.capacity)
  expect port.trains.all(train => (train.route is none) == (train.arrives >= ticks.shift_start))
}
