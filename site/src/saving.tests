import ./costs
import ./equipment { Route }
import ./moves { Game }
import ./orders { Order }
import ./planner
import ./grade
import ./ticks

test "a shift comes back as it was, at any point" (number: ShiftNumber, length: u8) {
  set_time_limit(120s)
  var played = Shift(number)
  for _ in 0..length {
    played.tick()
    planner.take_turn(edit played)
  }

  expect restore(json.decode<Saved>(json.encode(save(played)))) == played
}

test "any saved text gives a shift or nothing, without a panic" (saved: Saved) {
  _ = restore(saved)
}

test "a time far in the future stops at the shift's end" {
  expect restore(Saved { now: Int.max_value() })?.is_over() == true
}

test "an order that the port would refuse spoils the save" {
  expect restore(Saved { given: [Given { at: 64, order: :start_loading(4) }] }) is none
}

test "a save can't withdraw a result that wasn't entered by hand" {
  expect restore(Saved { given: [Given { at: 64, order: :withdraw(0) }] }) is none
}

test "a shift with any kind of order in it comes back as it was" (game: Game) {
  set_time_limit(120s)
  played = moves.reach(game)
  expect restore(json.decode<Saved>(json.encode(save(played)))) == played
}

// Saves like these two are in people's browsers. The figures are what they played back to when they
// were written, so their tests fail if the format, the timetable or the lab changes. This one is
// from before there were top-ups and withdrawals, and has every other kind of order.
const old_save = `{"number":42,"now":140,"given":[`
  + `{"at":64,"order":{"route":[5,{"unloader":"one","pile":0}]}},`
  + `{"at":64,"order":{"route":[6,{"unloader":"one","pile":2}]}},`
  + `{"at":64,"order":{"unroute":6}},`
  + `{"at":64,"order":{"call_extra":["karri","short"]}},`
  + `{"at":64,"order":{"route":[22,{"unloader":"two","pile":1}]}},`
  + `{"at":100,"order":{"choose_pile":[0,1]}},`
  + `{"at":100,"order":{"start_loading":0}},`
  + `{"at":104,"order":{"hold":0}},`
  + `{"at":104,"order":{"choose_pile":[0,0]}},`
  + `{"at":104,"order":{"start_loading":0}},`
  + `{"at":104,"order":{"correct":[2,{"iron":5900,"silica":410,"phosphorus":77}]}}]}`

test "an old save still plays back to the same port" {
  port = (restore(json.decode<Saved>(old_save)) else panic("it was refused")).port
  expect port.stock.piles.map(pile => pile.tons()) == [31_244, 16_903, 0, 0]
  expect (port.ships[0].name, port.ships[0].sailed) == ("Bohai Spirit", some(133))
  expect port.stock.blend(port.stock.holds[0].lots)
    == grade.Grade { iron: 6161, silica: 397, phosphorus: 91 }
  expect costs.so_far(port) == costs.Bill {
    ships_waiting: 42_400,
    trains_waiting: 60_000,
    extra_trains: 18_000,
    penalties: 89_100,
  }
}

// This one has the three kinds of order that came later.
pub const later_save = `{"number":1,"now":112,"given":[`
  + `{"at":64,"order":{"top_up":[0,1,18600]}},`
  + `{"at":64,"order":{"top_up":[2,1,500]}},`
  + `{"at":70,"order":{"remove_top_up":2}},`
  + `{"at":70,"order":{"correct":[2,{"iron":5500,"silica":360,"phosphorus":45}]}},`
  + `{"at":76,"order":{"start_loading":0}},`
  + `{"at":110,"order":{"withdraw":2}}]}`

test "a save with top-ups and a withdrawal still plays back to the same port" {
  port = (restore(json.decode<Saved>(later_save)) else panic("it was refused")).port
  expect port.stock.piles.map(pile => pile.tons()) == [7, 18_778, 0, 0]
  expect equipment.piles.all(pile => port.set_aside(pile) == 0)
  expect costs.so_far(port).total() == 35_700
}

fn given_after_the_end(late: [Order]) -> Saved {
  Saved { now: ticks.shift_end, given: late.map(order => Given { at: ticks.shift_end, order }) }
}

test "orders from after a shift's end play back as they did, and can be saved again" {
  // Pile A only has room for the last of these trains because the ship has been started.
  var late: List<Order> = [:choose_pile(1, 3), :start_loading(1), :hold(1), :start_loading(0)]
  for train in 5..9 { late.push(:route(train, Route { unloader: :one, pile: 0 })) }
  expect restore(given_after_the_end(late[4..])) is none

  saved = given_after_the_end(late[..] + [:call_extra(:karri, :short)])
  played = restore(saved) else panic("it was refused")
  expect costs.so_far(played.port).total() == 4_135_100 + 18_000
  expect save(played) == saved
}
