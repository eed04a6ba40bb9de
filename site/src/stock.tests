const rich = Grade { iron: 6400, silica: 300, phosphorus: 120 }
const poor = Grade { iron: 5800, silica: 600, phosphorus: 40 }

// Pile 0 has 3,000 t of rich ore under 1,000 t of poor, and a ship waits for 2,000 t.
fn layered() -> Stock {
  var stock = Stock(2)
  stock.add_train(3000, rich)
  stock.add_train(1000, poor)
  stock.add_ship(2000)
  for _ in 0..2 { stock.work([:fill(0, 2000), :idle]) }
  stock.work([:fill(1, 2000), :idle])
  stock
}

test "each train makes one layer, however many ticks it takes" {
  stock = layered()
  expect stock.piles[0].layers == [Lot { train: 0, tons: 3000 }, Lot { train: 1, tons: 1000 }]
  expect stock.loads.all(load => load.left == 0)
  expect stock.blend(stock.piles[0].layers)?.iron == 6250
}

test "a ship takes its share of every layer, and stops when it's full" {
  var stock = layered()
  for _ in 0..3 { stock.work([:draw(0, 1500), :idle]) }
  expect stock.holds[0].lots == [Lot { train: 0, tons: 1500 }, Lot { train: 1, tons: 500 }]
  expect stock.piles[0].layers == [Lot { train: 0, tons: 1500 }, Lot { train: 1, tons: 500 }]
}

test "a slice that doesn't divide evenly is still whole tons" {
  var stock = layered()
  stock.work([:draw(0, 7), :idle])
  expect stock.holds[0].lots.map(lot => lot.tons) == [5, 2]
  expect stock.piles[0].layers.map(lot => lot.tons) == [2995, 998]
}

test "a correction reaches ore that's buried, and ore that's aboard" {
  var stock = layered()
  stock.correct(0, Grade { ..rich, iron: 6000 })
  expect stock.blend(stock.piles[0].layers)?.iron == 5950

  stock.work([:draw(0, 2000), :idle])
  stock.correct(0, Grade { ..rich, iron: 6200 })
  expect stock.blend(stock.piles[0].layers)?.iron == 6100
  expect stock.blend(stock.holds[0].lots)?.iron == 6100
}

test "ore that a pile has no room for stays on the train" {
  var stock = Stock(1)
  stock.add_train(pile_capacity + 7, rich)
  stock.work([:fill(0, 1_000_000)])
  expect (stock.piles[0].tons(), stock.loads[0].left) == (pile_capacity, 7)
}
