import ./grade { Grade }
import ./helpers { add_ship, add_train, empty_port, run, stack }
import ./orders

test "the bill has each kind of cost, and a late result changes a sailed ship's penalty" {
  var port = empty_port()
  stack(edit port, :dingo, 10_000, 0)
  add_ship(edit port, :sinter, 5000, 0)
  add_train(edit port, :karri, 5000, due: 2)
  orders.give(edit port, :call_extra(:karri, :short))
  run(edit port, 3)
  orders.give(edit port, :start_loading(0))
  run(edit port, 1)
  expect so_far(port).penalties == 0
  run(edit port, 1)

  // The silica is 100 steps over, which makes $3 a ton.
  expect so_far(port)
    == Bill { ships_waiting: 3000, trains_waiting: 900, extra_trains: 18_000, penalties: 15_000 }
  expect so_far(port).total() == 36_900
  orders.give(edit port, :correct(0, Grade { iron: 6150, silica: 520, phosphorus: 55 }))
  expect so_far(port).penalties == 0
}
