import ./equipment { Mine }
import ./helpers { add_ship, empty_port, run, stack }
import ./moves { Game }
import ./orders

test "a correction lists each pile and ship that has the train's ore, and no others" {
  var port = empty_port()
  stack(edit port, :karri, 10_000, 1)
  stack(edit port, :wattle, 30_000, 1)
  stack(edit port, :dingo, 10_000, 2)
  add_ship(edit port, :standard, 5000, 2)
  add_ship(edit port, :standard, 10_000, 1)
  for ship in 0..2 { orders.give(edit port, :start_loading(ship)) }
  run(edit port, 4)
  expect movements(port).size == 1 and movements(port)[0] is :sailed(1, _)

  made = correction(port, 0, Grade { ..Mine.karri.usual_grade(), iron: 6050 })
  expect made.changes.map(change => (change.place, change.tons, change.was.iron, change.now.iron))
    == [(Place.pile(1), 7500, 5962, 5862), (Place.ship(1), 2500, 5962, 5862)]
}

test "a surprise names the element that was furthest out" {
  usual = Mine.karri.usual_grade()
  expect surprise(usual, Grade { iron: 6400, silica: 340, phosphorus: 109 }) is none
  expect surprise(usual, Grade { iron: 6340, silica: 520, phosphorus: 115 }) == Element.silica
  expect surprise(usual, Grade { ..usual, iron: 6501 }) == Element.iron
}

// What a result did to each place that has the train's ore, from the grades before and after it.
fn plain_changes(port: Port, train: Size, before: [Grade], after: [Grade]) -> List<Change> {
  var heaps = List<(Place, List<Lot>)>(), changes = List<Change>()
  for id, pile in port.stock.piles { heaps.push((:pile(id), pile.layers)) }
  for id, hold in port.stock.holds { heaps.push((:ship(id), hold.lots)) }
  for (place, heap) in heaps {
    tons = heap.filter(lot => lot.train == train).sum(lot => lot.tons)
    if tons == 0 { continue }
    changes.push(Change { place, tons, was: mix(heap, before), now: mix(heap, after) })
  }

  changes
}

fn mix(heap: [Lot], grades: [Grade]) -> Grade {
  parts = heap.map(lot => grade.Part { tons: lot.tons, grade: grades[lot.train] })
  grade.blend(parts) else panic("it's empty")
}

test "the log has all that happened in each tick, and nothing else" (game: Game) {
  set_time_limit(120s)
  _ = moves.watch(game, (before, after) => {
    (was, port) = (before.port, after.port)
    var grades = was.stock.loads.map(load => load.grade), events = List<Event>()
    for id, load in was.stock.loads {
      if load.left > 0 and port.stock.loads[id].left == 0 {
        events.push(:emptied(id, port.trains[id].route?.pile else panic("no route")))
      }
    }

    for id, hold in port.stock.holds {
      if was.now < port.ships[id].arrives <= port.now { events.push(:anchored(id)) }
      if was.stock.holds[id].room() > 0 and hold.room() == 0 {
        events.push(:sailed(id, mix(hold.lots, grades)))
      }
    }

    for id, train in was.trains {
      if train.has_result or not port.trains[id].has_result { continue }
      earlier = copy grades
      grades[id] = port.stock.loads[id].grade
      changes = plain_changes(port, id, earlier, grades)
      events.push(:assayed(Correction { train: id, was: train.estimate, now: grades[id], changes }))
    }

    expect after.log == before.log + events.map(event => Entry { at: port.now, event })
  })
}
