// One shift from start to end: the port, and the lab that reports to it.
import json { Json }
import ./journal { Correction, Entry }
import ./lab
import ./orders { Order }
import ./port { Port }
import ./stock
import ./ticks { Tick }
import ./timetable

pub type ShiftNumber = Int where 1 <= it <= 9999, "Choose a shift from 1 to 9999."

pub data Given { at: Tick, order: Order }
pub Given is Json

pub type Shift {
  pub readonly number: ShiftNumber,
  pub readonly port: Port,
  pub readonly log: List<Entry> = [],
  pub readonly given: List<Given> = [],
}
  claim every method { stock.never_back(old @port.stock, @port.stock) }

pub fn Shift.new(number: ShiftNumber) -> Shift {
  var shift = Shift { number, port: timetable.make(number) }
  shift.run_until(ticks.shift_start)
  shift
}

// Fails with a Refusal if the port won't do it.
pub fn Shift.give(edit self, order: Order) {
  claim fails == (orders.refusal(old @port, order) is not none)
  claim if fails { identical(self, old self) }
  claim if succeeds { @given == old @given + [Given { at: @port.now, order }] }
  claim if succeeds { orders.is_obeyed(old @port, @port, order) }
  claim orders.moves_nothing(old @port, @port)

  if orders.refusal(@port, order) is some(why) { fail why }
  if order is :correct(train, found) {
    @log.push(Entry {
      at: @port.now,
      event: :corrected_by_hand(journal.correction(@port, train, found)),
    })
  }

  orders.give(edit @port, order)
  @given.push(Given { at: @port.now, order })
}

// Gives all of the orders, or else fails with a Refusal and gives none.
pub fn Shift.give_all(edit self, batch: [Order]) {
  claim if fails { identical(self, old self) }
  claim if succeeds {
    @given == old @given + batch.map(order => Given { at: @port.now, order })
  }

  claim orders.moves_nothing(old @port, @port)

  var next = self
  for order in batch { next.give(order) }
  self = next
}

pub fn Shift.tick(edit self) {
  claim stock.never_both(old @port.stock.piles, @port.stock.piles)
  claim if old @is_over() { identical(self, old self) } else { @port.now == old @port.now + 1 }
  claim old @is_over() or stock.did_jobs(old @port.stock, @port.stock, old @port.jobs())

  if @is_over() { return }
  @port.tick()
  for event in journal.movements(@port) { @log.push(Entry { at: @port.now, event }) }
  for id in 0..@port.trains.size {
    train = @port.trains[id]
    if not train.is_assayed and train.lab_due() == @port.now {
      found = lab.assay(@number, id, train)
      @log.push(Entry { at: @port.now, event: :assayed(journal.correction(@port, id, found)) })
      @port.record_assay(id, found)
    }
  }
}

pub fn Shift.run_until(edit self, at: Tick) {
  while @port.now < at and not @is_over() { @tick() }
}

// The results that came in at this tick, and were further from their estimates than usual.
pub fn Shift.surprises(self) -> List<Correction> {
  var found = List<Correction>()
  for entry in @log {
    if entry.at == @port.now
        and entry.event is :assayed(made)
        and journal.surprise(made.was, made.now) is not none {
      found.push(made)
    }
  }

  found
}

// It's over when every ship has sailed, and the lab has reported on all that they carry.
pub fn Shift.is_over(self) -> Bool {
  if @port.now >= ticks.shift_end { return true }
  @port.ships.all(ship => ship.sailed is not none)
    and @port.stock.holds.all(hold => hold.lots.all(lot => @port.trains[lot.train].is_assayed))
}
