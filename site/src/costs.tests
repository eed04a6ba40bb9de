import ./grade { Grade }
import ./helpers { add_ship, add_train, empty_port, run, stack }
import ./lab
import ./moves { Game }
import ./orders
import ./planner

test "the bill has each kind of cost, and a late result changes a sailed ship's penalty" {
  var port = empty_port()
  stack(edit port, :dingo, 10_000, 0)
  add_ship(edit port, :sinter, 5000, 0)
  add_train(edit port, :karri, 5000, due: 2)
  orders.give(edit port, :call_extra(:karri, :short))
  run(edit port, 3)
  orders.give(edit port, :start_loading(0))
  run(edit port, 1)
  expect so_far(port).penalties == 0
  run(edit port, 1)

  // The silica is 100 steps over, which makes $3 a ton.
  expect so_far(port)
    == Bill { ships_waiting: 3000, trains_waiting: 900, extra_trains: 18_000, penalties: 15_000 }
  expect so_far(port).total() == 36_900
  orders.give(edit port, :correct(0, Grade { iron: 6150, silica: 520, phosphorus: 55 }))
  expect so_far(port).penalties == 0
}

// A cargo's penalty from each train's grade, in plain arithmetic.
fn plain_penalty(product: Product, cargo: [Lot], grades: [Grade]) -> Int {
  tons = cargo.sum(lot => lot.tons)
  lacks = cargo.sum(lot => lot.tons * (product.iron - grades[lot.train].iron))
  silica = cargo.sum(lot => lot.tons * (grades[lot.train].silica - product.silica))
  phosphorus = cargo.sum(lot => lot.tons * (grades[lot.train].phosphorus - product.phosphorus))
  if lacks <= 0 and silica <= 0 and phosphorus <= 0 { return 0 }
  steps = [lacks, silica, phosphorus].map(over => max(0, over).ceil_div(tons))
  tons * (100 + 2 * steps[0] + 2 * steps[1] + 10 * steps[2]) / 100
}

test "the bill is what someone would make it who only watched the ore" (game: Game) {
  set_time_limit(120s)
  var ships_waiting = 0, trains_waiting = 0
  played = moves.watch(game, (before, after) => {
    (port, later) = (before.port, after.port.stock)
    for id, load in port.stock.loads {
      is_standing = load.left > 0 and later.loads[id].left == load.left
      if port.trains[id].arrives <= port.now and is_standing { trains_waiting += 300 }
    }

    for id, hold in port.stock.holds {
      is_standing = hold.room() > 0 and later.holds[id].room() == hold.room()
      if port.ships[id].arrives <= port.now and is_standing {
        ships_waiting += port.ships[id].dollars_per_hour / 4
      }
    }
  })

  extra_trains = played.given.sum(given => match given.order {
    :call_extra(_, :short) => 18_000
    :call_extra(_, :medium) => 24_000
    :call_extra(_, :full) => 30_000
    else => 0
  })

  var penalties = 0
  grades = played.port.stock.loads.map(load => load.grade)
  for id, hold in played.port.stock.holds {
    if hold.room() == 0 {
      penalties += plain_penalty(played.port.ships[id].product, hold.lots, grades)
    }
  }

  bill = so_far(played.port)
  expect bill == Bill { ships_waiting, trains_waiting, extra_trains, penalties }
  expect bill.total() == ships_waiting + trains_waiting + extra_trains + penalties
}

test "the last bill goes by what the trains really held, though ships sailed on estimates" {
  var late_results = 0
  for number in 1..=20 {
    port = planner.play(number).port
    truth = List.filled_by(port.trains.size, id => {
      lab.assay(number, id, port.trains[id].estimate, port.trains[id].is_extra)
    })

    var penalties = 0
    for id, ship in port.ships {
      cargo = port.stock.holds[id].lots
      penalties += plain_penalty(ship.product, cargo, truth)
      dues = cargo.filter_map(lot => port.trains[lot.train].lab_due())
      late_results += dues.count(due => ship.sailed is some(sailed) and sailed < due)
    }

    expect so_far(port).penalties == penalties
  }

  expect late_results >= 20
}
