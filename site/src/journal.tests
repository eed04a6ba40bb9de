import ./equipment { Mine }
import ./helpers { add_ship, empty_port, run, stack }
import ./orders

test "a correction lists each pile and ship that has the train's ore, and no others" {
  var port = empty_port()
  stack(edit port, :karri, 10_000, 1)
  stack(edit port, :wattle, 30_000, 1)
  stack(edit port, :dingo, 10_000, 2)
  add_ship(edit port, :standard, 5000, 2)
  add_ship(edit port, :standard, 10_000, 1)
  for ship in 0..2 { orders.give(edit port, :start_loading(ship)) }
  run(edit port, 4)
  expect movements(port).size == 1 and movements(port)[0] is :sailed(1, _)

  made = correction(port, 0, Grade { ..Mine.karri.usual_grade(), iron: 6050 })
  expect made.changes.map(change => (change.place, change.tons, change.was.iron, change.now.iron))
    == [(Place.pile(1), 7500, 5962, 5862), (Place.ship(1), 2500, 5962, 5862)]
}

test "a surprise names the element that was furthest out" {
  usual = Mine.karri.usual_grade()
  expect surprise(usual, Grade { iron: 6400, silica: 340, phosphorus: 109 }) is none
  expect surprise(usual, Grade { iron: 6340, silica: 520, phosphorus: 115 }) == Element.silica
  expect surprise(usual, Grade { ..usual, iron: 6501 }) == Element.iron
}
