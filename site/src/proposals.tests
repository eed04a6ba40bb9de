import ./grade { Grade }
import ./helpers { add_ship, add_train, empty_port, run, stack }

// A pile of standard fines, whose bottom layer turns out to be 3 points low in iron. That takes the
// pile from 62.12% to 61.37%, where the ship needs 61.60%.
fn spoiled() -> Port {
  var port = empty_port()
  for mine in [Mine.wattle, :karri, :dingo, :karri] { stack(edit port, mine, 20_000, 0) }
  add_ship(edit port, :standard, 78_000, 0)
  port.record_assay(0, Grade { ..Mine.wattle.usual_grade(), iron: 5500 })
  port
}

fn proposed(port: Port) -> List<Proposal> { for_ship(port, forecast.of(port), 0) }

test "the smallest extra train that puts the cargo right comes first" {
  port = spoiled()
  best = proposed(port)[0]
  expect best.sources == [:extra(:karri, :medium)]
  expect best.outlook.grade?.iron == 6178

  // The ship waits 4 hours for the train and 1.5 for it to unload, to avoid $1.46 a ton.
  expect (best.fees, best.added_waiting) == (24_000, 22_000)
  expect best.saving == 113_880 - 24_000 - 22_000
}

test "a spare train from the timetable beats an extra one, unless it's far off" {
  var port = spoiled()
  add_train(edit port, :karri, 10_000, due: 20)
  expect proposed(port)[0].sources == [:timetabled(4)]
  expect not proposed(port)[0].takes_needed_ore
  port.trains[4].arrives += 60
  expect proposed(port)[0].sources == [:extra(:karri, :medium)]
}

test "a ship that's loading is stopped first, and what's aboard is allowed for" {
  var port = spoiled()
  orders.give(edit port, :start_loading(0))
  run(edit port, 10)
  best = proposed(port)[0]
  expect best.orders[0] == :hold(0)

  for order in best.orders { orders.give(edit port, order) }
  for _ in 0..100 {
    forecast.start_ready_ships(edit port)
    port.tick()
  }

  expect port.stock.blend(port.stock.holds[0].lots) == best.outlook.grade
  expect port.ships[0].sailed == best.outlook.sails and port.ships[0].sailed is not none
  expect costs.penalty(port, 0) == 0
}

test "a short cargo is finished on grade" {
  var port = empty_port()
  stack(edit port, :karri, 45_000, 0)
  add_ship(edit port, :premium, 60_000, 0)
  add_train(edit port, :wattle, 20_000)
  add_train(edit port, :dingo, 20_000, due: 8)
  expect proposed(port)[0].sources == [:timetabled(2)]
  expect proposed(port)[1..].all(other => not other.sources.has(:timetabled(2)))
}

test "nothing is proposed for a good cargo, or when there are no trains to be had" {
  var port = spoiled()
  port.record_assay(0, Mine.wattle.usual_grade())
  expect proposed(port).is_empty()

  port = spoiled()
  for _ in 0..orders.max_extras {
    orders.give(edit port, :call_extra(:dingo, :short))
    orders.give(edit port, :route(port.trains.size - 1, Route { unloader: :two, pile: 3 }))
  }

  expect proposed(port).is_empty()
}
