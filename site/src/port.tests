import ./helpers { add_ship, add_train, empty_port, run, send, stack }
import ./moves { Game, Move, Nth, Sevenths }
import ./orders
import ./lots

test "a train unloads at its unloader's rate, and its sample goes to the lab" {
  var port = empty_port()
  send(edit port, add_train(edit port, :karri, 5001), :two, 3)
  run(edit port, 3)
  expect (port.stock.piles[3].tons(), port.trains[0].emptied) == (4500, none)
  run(edit port, 1)
  expect port.stock.piles[3].tons() == 5001
  expect port.trains[0].lab_due() == ticks.shift_start + 24
}

test "trains that share an unloader or a pile go in the order that they arrived" {
  var port = empty_port()
  send(edit port, add_train(edit port, :karri, 4000, due: -1), :one, 0)
  send(edit port, add_train(edit port, :dingo, 4000, due: -3), :one, 1)
  send(edit port, add_train(edit port, :wattle, 3000, due: -2), :two, 1)
  expect port.jobs() == [:idle, :fill(1, 2000), :idle, :idle]
  run(edit port, 2)
  expect port.jobs() == [:fill(0, 2000), :fill(2, 1500), :idle, :idle]
  run(edit port, 9)
  expect port.trains.map(train => train.ticks_waited) == [2, 0, 2]
}

test "a ship waits for the train that's on its pile, and the next train waits for the ship" {
  var port = empty_port()
  add_ship(edit port, :standard, 5000, 0)
  send(edit port, add_train(edit port, :karri, 6000), :one, 0)
  send(edit port, add_train(edit port, :dingo, 2000), :one, 0)
  run(edit port, 1)
  orders.give(edit port, :start_loading(0))

  var seen = List<Job>()
  for _ in 0..6 {
    seen.push(port.jobs()[0])
    port.tick()
  }

  expect seen
    == [:fill(0, 2000), :fill(0, 2000), :draw(0, 2500), :draw(0, 2500), :fill(1, 2000), :idle]
  expect (port.ships[0].ticks_waited, port.ships[0].sailed) == (3, some(ticks.shift_start + 5))
}

test "a ship that has emptied its pile lets a train in, and then goes on" {
  var port = empty_port()
  stack(edit port, :karri, 2000, 0)
  add_ship(edit port, :standard, 3000, 0)
  orders.give(edit port, :start_loading(0))
  send(edit port, add_train(edit port, :dingo, 4000), :one, 0)
  run(edit port, 4)
  expect port.stock.holds[0].lots.map(lot => (lot.train, lot.tons)) == [(0, 2000), (1, 1000)]
  expect port.ships[0].sailed is not none
}

test "nothing is charged for waiting before the shift, or before arriving" {
  var port = Port { now: ticks.shift_start - 2 }
  add_train(edit port, :karri, 2000)
  add_ship(edit port, :standard, 3000, 0, due: 4)
  run(edit port, 5)
  expect (port.trains[0].ticks_waited, port.ships[0].ticks_waited) == (3, 1)
}

test "the history has each pile's job at each tick, in as few spans as will do" (game: Game) {
  set_time_limit(120s)
  var done = List<(Tick, List<Job>)>()
  history =
    moves.watch(game, (before, _) => done.push((before.port.now, before.port.jobs()))).port.history
  for (at, jobs) in done {
    for pile, job in jobs {
      spans = history.filter(span => span.pile == pile and span.from <= at < span.to)
      expect spans.map(span => span.job) == match job {
        :idle => []
        :fill(_, _) => [job]
        :draw(ship, _) => [Job.draw(ship, 2500)]
      }
    }
  }

  expect history.all(
    span => not history.any(
      next => next.job == span.job and next.pile == span.pile and next.from == span.to
    )
  )
}

test "a ship that stops and starts again has two spans in the history" {
  var port = empty_port()
  stack(edit port, :karri, 9000, 0)
  add_ship(edit port, :standard, 9000, 0)
  for order in [orders.Order.start_loading(0), :hold(0), :start_loading(0)] {
    orders.give(edit port, order)
    run(edit port, 2)
  }

  expect port.history[1..].map(span => (span.from, span.to))
    == [(port.now - 6, port.now - 4), (port.now - 2, port.now)]
}

test "each layer gives a ship its share of every slice, to within a ton" (game: Game) {
  set_time_limit(120s)
  _ = moves.watch(game, (before, after) => {
    for id, pile in before.port.stock.piles {
      left = after.port.stock.piles[id]
      drawn = left.sent - pile.sent
      if drawn == 0 { continue }
      for layer in pile.layers {
        cut = layer.tons - lots.tons_from(left.layers, layer.train)
        expect (cut * pile.tons() - drawn * layer.tons).abs() < pile.tons()
      }
    }
  })
}

// The first ship wants 6,000 t from pile A, and then a top-up of 4,000 t from pile B's 9,000.
fn with_top_up() -> Port {
  var port = empty_port()
  stack(edit port, :karri, 9000, 0)
  stack(edit port, :dingo, 9000, 1)
  add_ship(edit port, :standard, 10_000, 0)
  orders.give(edit port, :top_up(0, 1, 4000))
  port
}

test "a top-up is loaded last, from the tick after the ship's own pile has given the rest" {
  var port = with_top_up(), aboard = List<Int>()
  orders.give(edit port, :start_loading(0))
  for _ in 0..5 {
    port.tick()
    aboard.push(port.stock.holds[0].tons())
  }

  expect aboard == [2500, 5000, 6000, 8500, 10_000] and port.ships[0].sailed == port.now
  expect port.stock.holds[0].lots.map(lot => (lot.train, lot.tons)) == [(0, 6000), (1, 4000)]
  expect port.history[2..].map(span => (span.pile, span.to - span.from)) == [(0, 3), (1, 2)]
  expect port.free_tons(1) == 5000
}

test "a ship leaves what's set aside for another, and lets a train in" {
  var port = with_top_up()
  add_ship(edit port, :standard, 7000, 1)
  orders.give(edit port, :start_loading(1))
  run(edit port, 9)
  expect (port.stock.holds[1].tons(), port.stock.piles[1].tons()) == (5000, 4000)

  // It's tons that are set aside, so the ship's next slice goes through both layers.
  send(edit port, add_train(edit port, :wattle, 4000), :one, 1)
  run(edit port, 3)
  expect port.stock.holds[1].lots.map(lot => (lot.train, lot.tons)) == [(1, 6000), (2, 1000)]
}

test "of two ships that want one pile, the earlier has it, whichever is topping up" {
  var port = empty_port()
  stack(edit port, :dingo, 20_000, 1)
  topped_up: Size = each(0, 1)
  for ship in 0..2 {
    add_ship(edit port, :standard, 5000, if ship == topped_up { 0 } else { 1 })
  }

  orders.give(edit port, :top_up(topped_up, 1, 5000))
  orders.give(edit port, :start_loading(1))
  run(edit port, 1)
  orders.give(edit port, :start_loading(0))
  run(edit port, 3)
  expect port.ships.map(ship => ship.sailed) == [some(port.now - 1), some(port.now)]
}

test "a top-up that's replaced halfway starts over, and the ship goes back to its own pile" {
  var port = with_top_up()
  orders.give(edit port, :start_loading(0))
  run(edit port, 4)
  expect port.top_up_left(0) == 1500
  orders.give(edit port, :top_up(0, 1, 1000))
  run(edit port, 2)
  expect port.stock.holds[0].lots.map(lot => (lot.train, lot.tons)) == [(0, 6500), (1, 3500)]
}

// This keeps its own count of each top-up, from the orders and from the ore that's seen to move.
test "a top-up's tons stay in its pile, and just those go aboard from there, last" (
  game: Game,
  first: (Nth, Nth, Sevenths),
) {
  set_time_limit(120s)
  made = [Move.top_up(first.0, first.1, first.2)][..]
    + game.moves[..min(7, game.moves.size)]
    + [:follow_advice(24), :follow_advice(24)]
  var to_come = Map<Size, TopUp>(), orders_seen = 0
  _ = moves.watch(Game { ..game, moves: made }, (before, after) => {
    for given in before.given[orders_seen..] {
      match given.order {
        :top_up(ship, pile, tons) => to_come[ship] = TopUp { pile, tons }
        :remove_top_up(ship) => _ = to_come.swap_remove(ship)
        :choose_pile(ship, pile) if to_come.get(ship)?.pile == pile => _ = to_come.swap_remove(ship)
        else => {}
      }
    }

    orders_seen = before.given.size
    (was, now) = (before.port.stock, after.port.stock)
    for ship, edit top_up in to_come {
      room = was.holds[ship].room()
      gained = room - now.holds[ship].room()
      if gained == 0 { continue }
      is_last = room == top_up.tons
      pile = if is_last { top_up.pile } else { before.port.ships[ship].pile }
      expect was.piles[pile].tons() - now.piles[pile].tons() == gained
      if is_last {
        expect gained == min(2500, room)
        top_up.tons -= gained
      }

      expect top_up.tons <= room - gained
    }

    for id, pile in now.piles {
      expect pile.tons() >= to_come.values().filter(each => each.pile == id).sum(each => each.tons)
    }
  })
}
