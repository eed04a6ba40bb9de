// One shift from start to end: the port, and the lab that reports to it.
import json { Json }
import ./costs
import ./forecast
import ./grade { Grade }
import ./journal { Correction, Entry }
import ./lab
import ./orders { Order, Refusal }
import ./port { Port, Train, loaded_top_ups }
import ./stock
import ./ticks { Tick }
import ./timetable

pub type ShiftNumber = Int where 1 <= it <= 9999, "Choose a shift from 1 to 9999."

pub data Given { at: Tick, order: Order }
pub Given is Json

pub type Shift {
  pub readonly number: ShiftNumber,
  pub readonly port: Port,
  pub readonly log: List<Entry> = [],
  pub readonly given: List<Given> = [],
}
  claim every method { stock.never_back(old @port.stock, @port.stock) }
  claim every method { keeps_its_records(old @port, @port) }
  claim @port.has_sailed_full() and @port.has_berths_apart()
  claim @port.has_its_top_ups()
  // Each train's ore has the latest grade that's been reported for it, wherever that ore now is.
  claim @port.stock.loads.size == @port.trains.size
  claim every id, train in @port.trains {
    is_latest(@port.stock.loads[id].grade, @number, @given, id, train, @port.now)
  }
  // No train is emptied without a sample going to the lab.
  claim every id, load in @port.stock.loads {
    load.left > 0 or load.tons == 0 or @port.trains[id].emptied is not none
  }
  claim every each in @given {
    if each.order is :correct(id, _) { id < @port.trains.size }
  }

// What a grade or a penalty is worked out from is never rewritten.
spec fn keeps_its_records(before: Port, after: Port) -> Bool {
  (every id, was in before.trains {
    after.trains.get(id) is some(train)
      and (train.estimate, train.lab_delay, train.is_extra)
        == (was.estimate, was.lab_delay, was.is_extra)
      and (was.emptied is none or train.emptied == was.emptied)
  })
    and every id, was in before.ships {
      after.ships.get(id) is some(ship)
        and ship.product == was.product
        and (was.sailed is none or ship.sailed is not none)
    }
}

// The latest grade is the last that was entered by hand, unless that has been withdrawn, or else
// the lab's from the tick when that falls due, or else the mine's estimate. Only that last is
// marked as an estimate.
spec fn is_latest(
  known: Grade,
  number: Int,
  given: [Given],
  id: Size,
  train: Train,
  now: Int,
) -> Bool {
  if entered_by_hand(given, id) is some(entered) {
    train.has_result and known == entered
  } else if train.emptied is some(at) and at + train.lab_delay <= now {
    train.has_result and known == lab.assay(number, id, train.estimate, train.is_extra)
  } else {
    not train.has_result and known == train.estimate
  }
}

spec fn entered_by_hand(given: [Given], id: Size) -> Grade? {
  latest = try given.last()
  if latest.order is :correct(train, found) and train == id { return found }
  if latest.order is :withdraw(train) and train == id { return none }
  entered_by_hand(given[..given.size - 1], id)
}

pub fn Shift.new(number: ShiftNumber) -> Shift {
  var shift = Shift { number, port: timetable.make(number) }
  shift.run_until(ticks.shift_start)
  shift
}

// This is true of every shift that's over, and of one that's only waiting for the lab.
spec fn is_past_loading(port: Port) -> Bool {
  port.now >= ticks.shift_end or every ship in port.ships { ship.sailed is not none }
}

// Why the order would be refused, or none if it would be carried out.
pub fn Shift.refusal(self, order: Order) -> Refusal? {
  if @replay_refusal(order) is some(why) { return why }
  if order.ship() is not none and @is_over() { :shift_over } else { none }
}

// Why the order would be refused even if it came from a save.
fn Shift.replay_refusal(self, order: Order) -> Refusal? {
  if orders.refusal(@port, order) is some(why) { return why }
  if order is :withdraw(train) and not @is_entered_by_hand(train) { :not_by_hand } else { none }
}

// Fails with a Refusal if the port won't do it, or it's too late.
pub fn Shift.give(edit self, order: Order) {
  claim fails == ((old self).refusal(order) is not none)
  claim if fails { identical(self, old self) }
  claim if succeeds { @given == old @given + [Given { at: @port.now, order }] }
  claim if succeeds { orders.is_obeyed(old @port, @port, order) }
  claim orders.moves_nothing(old @port, @port)

  // Once a shift is over, its ships are left alone. A result is always taken.
  claim if is_past_loading(old @port) { @port.ships == old @port.ships }
  claim if order is :correct(train, _) and train < old @port.trains.size { succeeds }

  // A result can be withdrawn just when it was entered by hand, however late that is.
  claim if order is :withdraw(train) {
    succeeds == (entered_by_hand(old @given, train) is not none)
  }

  if @refusal(order) is some(why) { fail why }
  @replay(order)
}

// Gives an order from a save, even if the shift is over. The page used to take such orders, and one
// that's skipped could get a later one refused.
pub fn Shift.replay(edit self, order: Order) {
  spec has_nothing_to_withdraw = order is :withdraw(id) and entered_by_hand(old @given, id) is none
  claim fails == (orders.refusal(old @port, order) is not none or has_nothing_to_withdraw)
  claim if fails { identical(self, old self) }
  claim if succeeds { @given == old @given + [Given { at: @port.now, order }] }
  claim if succeeds { orders.is_obeyed(old @port, @port, order) }
  claim orders.moves_nothing(old @port, @port)

  if @replay_refusal(order) is some(why) { fail why }
  if order is :correct(train, found) {
    @log.push(Entry {
      at: @port.now,
      event: :corrected_by_hand(journal.correction(@port, train, found)),
    })
  } else if order is :withdraw(train) {
    restored = lab_result(@number, @port, train) else @port.trains[train].estimate
    @log.push(Entry {
      at: @port.now,
      event: :withdrawn(journal.correction(@port, train, restored)),
    })
  }

  orders.give(edit @port, order)

  // The port can only go back to the estimate, since it doesn't keep a result that was typed over.
  if order is :withdraw(train) and lab_result(@number, @port, train) is some(found) {
    @port.record_result(train, found)
  }

  @given.push(Given { at: @port.now, order })
}

// What the lab finds in a train, or none if that hasn't fallen due.
fn lab_result(number: ShiftNumber, port: Port, id: Size) -> Grade? {
  train = port.trains[id]
  if (try train.lab_due()) > port.now { return none }
  lab.assay(number, id, train.estimate, train.is_extra)
}

// Gives all of the orders, or else fails with a Refusal and gives none.
pub fn Shift.give_all(edit self, batch: [Order]) {
  claim if fails { identical(self, old self) }
  claim if succeeds {
    @given == old @given + batch.map(order => Given { at: @port.now, order })
  }

  claim orders.moves_nothing(old @port, @port)
  claim if is_past_loading(old @port) { @port.ships == old @port.ships }

  var next = self
  for order in batch { next.give(order) }
  self = next
}

pub fn Shift.tick(edit self) {
  claim stock.never_both(old @port.stock.piles, @port.stock.piles)
  claim if old @is_over() { identical(self, old self) } else { @port.now == old @port.now + 1 }
  claim old @is_over() or stock.did_jobs(old @port.stock, @port.stock, old @port.jobs())
  claim old @is_over() or loaded_top_ups(old @port, @port, old @port.jobs())

  if @is_over() { return }
  @port.tick()
  for event in journal.movements(@port) { @log.push(Entry { at: @port.now, event }) }
  for id in 0..@port.trains.size {
    // The trains that are still to be looked at have the grades of a tick ago.
    invariant every other, each in @port.trains {
      as_of = if other < id { @port.now } else { @port.now - 1 }
      is_latest(@port.stock.loads[other].grade, @number, @given, other, each, as_of)
    }

    train = @port.trains[id]
    if not train.has_result and train.lab_due() == @port.now {
      found = lab.assay(@number, id, train.estimate, train.is_extra)
      @log.push(Entry { at: @port.now, event: :assayed(journal.correction(@port, id, found)) })
      @port.record_result(id, found)
    }
  }
}

pub fn Shift.run_until(edit self, at: Tick) {
  while @port.now < at and not @is_over() { @tick() }
}

// The results that came in at this tick, and were further from their estimates than usual.
pub fn Shift.surprises(self) -> List<Correction> {
  var found = List<Correction>()
  for entry in @log {
    if entry.at == @port.now
        and entry.event is :assayed(made)
        and journal.surprise(made.was, made.now) is not none {
      found.push(made)
    }
  }

  found
}

// Whether the train's grade is one that was entered by hand, and so not the lab's.
pub fn Shift.is_entered_by_hand(self, train: Size) -> Bool {
  claim result == (entered_by_hand(@given, train) is not none)

  for each in reverse @given {
    if each.order is :correct(id, _) and id == train { return true }
    if each.order is :withdraw(id) and id == train { return false }
  }

  false
}

pub fn Shift.has_results_by_hand(self) -> Bool {
  claim result == any train in 0..@port.trains.size { entered_by_hand(@given, train) is not none }

  for train in 0..@port.trains.size {
    if @is_entered_by_hand(train) { return true }
  }

  false
}

// It's over when every ship has sailed, and all the ore that they carry has a result.
pub fn Shift.is_over(self) -> Bool {
  if @port.now >= ticks.shift_end { return true }
  @port.ships.all(ship => ship.sailed is not none)
    and @port.stock.holds.all(hold => hold.lots.all(lot => @port.trains[lot.train].has_result))
}

// Throughout a shift, a sailed ship's card has the penalty for the ore in its hold, and those
// penalties are what's on the bill.
pub proof fn cards_agree_with_the_bill(played: Shift) {
  spec port = played.port
  claim if forecast.of(port) returns cards {
    every id, ship in port.ships {
      ship.sailed is none or cards.ships[id].penalty == costs.owed(port, id)
    }
  }

  claim if costs.so_far(port) returns bill {
    bill.penalties == range_list(0, port.ships.size).sum(id => costs.owed(port, id))
  }
}
