import ./equipment { Mine, PileId, Route, Unloader }
import ./planner
import ./status

type TrainId = Int where 0 <= it < 14
type ShipId = Int where 0 <= it < 3
type Pause = Int where 1 <= it <= 30
type Thousands = Int where 1 <= it <= 40

type Step =
  | wait(Pause)
  | route(TrainId, Route)
  | unroute(TrainId)
  | extra(Mine)
  | pile(ShipId, PileId)
  | load(ShipId)
  | hold(ShipId)
  | correct(TrainId, Grade)
  | top_up(ShipId, PileId, Thousands)
  | remove_top_up(ShipId)
  | withdraw(TrainId)

fn order_for(step: Step) -> Order? {
  match step {
    :wait(_) => none
    :route(train, route) => :route(train, route)
    :unroute(train) => :unroute(train)
    :extra(mine) => :call_extra(mine, :full)
    :pile(ship, pile) => :choose_pile(ship, pile)
    :load(ship) => :start_loading(ship)
    :hold(ship) => :hold(ship)
    :correct(train, found) => :correct(train, found)
    :top_up(ship, pile, count) => :top_up(ship, pile, 1000 * count)
    :remove_top_up(ship) => :remove_top_up(ship)
    :withdraw(train) => :withdraw(train)
  }
}

// Looks at one tick from outside, by what happened to the ore.
fn check_tick(before: Port, after: Port) {
  var tipping = List<Route>()
  for id, load in before.stock.loads {
    if after.stock.loads[id].left == load.left {
      expect load.left == 0 or load.left == load.tons
      continue
    }

    route = before.trains[id].route else panic("it unloaded with no route")
    expect before.trains[id].arrives <= before.now and route.unloader.reaches(route.pile)
    expect tipping.all(other => other.unloader != route.unloader and other.pile != route.pile)
    tipping.push(route)
    gained = after.stock.piles[route.pile].tons() - before.stock.piles[route.pile].tons()
    expect gained == load.left - after.stock.loads[id].left
  }

  for id, ship in before.ships {
    if after.stock.holds[id] == before.stock.holds[id] { continue }
    expect ship.is_cleared and ship.berth is not none and ship.arrives <= before.now
    expect tipping.all(route => route.pile != before.pile_in_use(id))
  }

  berths = after.ships.filter_map(ship => ship.berth)
  expect Set.of(berths).size == berths.size
}

test "whatever is ordered, no unloader, pile or berth is shared, and no train is cut off" (
  number: ShiftNumber,
  steps: List<Step>,
) {
  var shift = Shift(number)
  for step in steps {
    if order_for(step) is some(order) {
      _ = shift.give(order) catch _ {}
    }

    for _ in 0..(if step is :wait(count) { count } else { 2 }) {
      before = copy shift.port
      shift.tick()
      if shift.port.now > before.now { check_tick(before, shift.port) }
    }
  }
}

test "from whatever state a person leaves, every status can be told and the planner can finish" (
  number: ShiftNumber,
  steps: List<Step>,
) {
  set_time_limit(120s)
  var shift = Shift(number)
  for step in steps {
    if order_for(step) is some(order) {
      _ = shift.give(order) catch _ {}
    }

    if step is :wait(count) { shift.run_until(min(shift.port.now + count, 300)) }
    for id in 0..shift.port.trains.size { _ = status.of_train(shift.port, shift.port.jobs(), id) }
  }

  while not shift.is_over() {
    planner.take_turn(edit shift)
    shift.tick()
  }

  expect shift.port.ships.all(ship => ship.sailed is not none)
}

test "a shift opens with ore in the piles, a train waiting, and results still to come" (
  number: ShiftNumber,
) {
  port = Shift(number).port
  expect port.now == ticks.shift_start and port.stock.piles[0].tons() > 0
  expect port.trains[5].arrives == port.now and port.trains[5].route is none
  expect not port.trains[4].has_result
}

test "a grade is the mine's estimate until the lab's result falls due" {
  var shift = Shift(1)
  while shift.port.trains[4].emptied is none { shift.tick() }
  train = copy shift.port.trains[4]
  while train.lab_due() != shift.port.now {
    expect shift.port.stock.loads[4].grade == train.estimate
    shift.tick()
  }

  expect shift.port.stock.loads[4].grade == lab.assay(1, 4, train.estimate, false)
  expect shift.port.stock.loads[4].grade != train.estimate
}

test "a result that's entered by hand isn't overwritten by the lab" {
  var shift = Shift(1)
  entered = Grade { iron: 5000, silica: 900, phosphorus: 10 }
  shift.give(:correct(4, entered))
  for _ in 0..100 { shift.tick() }
  expect shift.port.stock.loads[4].grade == entered
}

test "a shift that's left alone stops after six days" {
  var shift = Shift(1)
  for _ in 0..600 { shift.tick() }
  expect shift.is_over() and shift.port.now == ticks.shift_end
}

test "a ship takes orders until the last tick, and none after it" {
  order: Order =
    each(:start_loading(0), :hold(0), :choose_pile(0, 1), :top_up(0, 1, 1000), :remove_top_up(0))
  var shift = Shift(1)
  shift.run_until(ticks.shift_end - 1)
  expect shift.give(order) succeeds
  shift.tick()
  before = copy shift
  expect shift.give(order) fails Refusal.shift_over
  expect shift == before
}

test "a train keeps its route when a new one is refused for want of room" {
  var shift = Shift(1)
  for train in 5..8 { shift.give(:route(train, Route { unloader: :one, pile: 0 })) }
  shift.give(:route(8, Route { unloader: :two, pile: 3 }))
  before = copy shift
  expect shift.give(:route(8, Route { unloader: :one, pile: 0 })) fails orders.Refusal.no_room
  expect shift == before
}

test "if one of several orders is refused, none is given, charged for or logged" {
  var shift = Shift(1)
  batch: List<Order> = [
    :call_extra(:karri, :short), :correct(0, Mine.dingo.usual_grade()), :start_loading(0),
  ]
  expect shift.give_all(batch) fails orders.Refusal.at_sea
  expect shift == Shift(1)
  shift.give_all(batch[..2])
  expect shift.given.map(given => given.order) == batch[..2]
}

test "a result that's entered by hand is logged, with the grade that it replaced" {
  var shift = Shift(1)
  (first, second) = (Mine.dingo.usual_grade(), Mine.wattle.usual_grade())
  for found in [first, second] { shift.give(:correct(3, found)) }
  expect shift.log.last()?.at == shift.port.now
  expect shift.log.last()?.event is some(:corrected_by_hand(made))
    and (made.train, made.was, made.now) == (3, first, second)
}

test "a shift ends in the very tick that its last cargo is aboard and reported on" (
  number: ShiftNumber,
) {
  set_time_limit(120s)
  port = planner.play(number).port
  sailings = port.ships.filter_map(ship => ship.sailed)
  results = port.stock.holds.flat_map(hold => {
    hold.lots.filter_map(lot => port.trains[lot.train].lab_due())
  })

  expect (sailings + results).max() == port.now
}

const mistake = Grade { iron: 5000, silica: 900, phosphorus: 10 }

// In shift 1, T4's result is due at Mon 13:00, which is tick 92. T6 is never unloaded.
test "a withdrawal leaves the port as if nothing had been typed, before or after the result is due" {
  (train, typed_at) = (each(3, 5), each(64, 91, 92))
  withdrawn_at = max(typed_at, each(64, 91, 92, 93, ticks.shift_end))
  var shift = Shift(1), untouched = Shift(1)
  expect shift.port.trains[3].lab_due() == 92
  shift.run_until(typed_at)
  shift.give_all([:correct(train, Mine.dingo.usual_grade()), :correct(train, mistake)])
  shift.run_until(withdrawn_at)
  untouched.run_until(withdrawn_at)
  log = copy shift.log
  shift.give(:withdraw(train))
  expect shift.port == untouched.port and not shift.is_entered_by_hand(train)
  expect shift.log[..log.size] == log
  expect shift.log[log.size..] is [Entry { at, event: :withdrawn(made) }]
    and (at, made.train, made.was) == (withdrawn_at, train, mistake)
    and made.now == untouched.port.stock.loads[train].grade

  shift.run_until(100)
  untouched.run_until(100)
  expect shift.port == untouched.port
}

test "whatever is ordered, the port is that of a shift which only had the results that stand" (
  number: ShiftNumber,
  steps: List<(Step, TrainId)>,
) {
  var shift = Shift(number), untyped = Shift(number), standing = Map<Size, Grade>()
  for (step, withdrawn) in steps {
    if step is :correct(train, found) {
      shift.give(:correct(train, found))
      standing[train] = found
    } else if step is not :withdraw(_) and order_for(step) is some(order) {
      _ = shift.give(order) catch _ {}
      _ = untyped.give(order) catch _ {}
    }

    until = shift.port.now + (if step is :wait(count) { count } else { 2 })
    shift.run_until(min(until, ticks.shift_end))
    untyped.run_until(shift.port.now)
    if standing.swap_remove(withdrawn) is none {
      expect shift.give(:withdraw(withdrawn)) fails Refusal.not_by_hand
    } else {
      shift.give(:withdraw(withdrawn))
    }

    var expected = copy untyped.port
    for train, found in standing { expected.record_result(train, found) }
    expect shift.port == expected
  }
}

test "only a result that was entered by hand, and still stands, can be withdrawn" {
  var shift = Shift(1)
  shift.give_all([:correct(1, mistake), :correct(2, mistake), :withdraw(2)])
  before = copy shift
  expect shift.give(:withdraw(each(0, 2, 3))) fails Refusal.not_by_hand
  expect shift.give(:withdraw(shift.port.trains.size)) fails Refusal.unknown
  expect shift == before
}

// In shift 8, the last ship sails at tick 308 with ore from T23, whose result is due at 317.
test "a shift that was ended by typing its last result waits for the lab if that's withdrawn" {
  var shift = Shift(8)
  while shift.port.now < 308 {
    planner.take_turn(edit shift)
    shift.tick()
  }

  shift.give(:correct(22, mistake))
  expect shift.is_over()
  shift.give(:withdraw(22))
  expect not shift.is_over()
  shift.run_until(ticks.shift_end)
  expect shift.port.now == 317 and shift.port == planner.play(8).port
}
