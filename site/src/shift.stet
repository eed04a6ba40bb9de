// One shift from start to end: the port, and the lab that reports to it.
import ./lab
import ./orders { Order }
import ./port { Port }
import ./stock
import ./ticks
import ./timetable

pub type ShiftNumber = Int where 1 <= it <= 9999, "Choose a shift from 1 to 9999."

pub type Shift { pub readonly number: ShiftNumber, pub readonly port: Port }

pub fn Shift.new(number: ShiftNumber) -> Shift {
  var shift = Shift { number, port: timetable.make(number) }
  while shift.port.now < ticks.shift_start { shift.tick() }
  shift
}

// Fails with a Refusal if the port won't do it.
pub fn Shift.give(edit self, order: Order) { orders.give(edit @port, order) }

pub fn Shift.tick(edit self) {
  claim stock.never_both(old @port.stock.piles, @port.stock.piles)

  if @is_over() { return }
  @port.tick()
  for id in 0..@port.trains.size {
    train = @port.trains[id]
    if not train.is_assayed and train.lab_due() == @port.now {
      @port.record_assay(id, lab.assay(@number, id, train))
    }
  }
}

// It's over when every ship has sailed, and the lab has reported on all that they carry.
pub fn Shift.is_over(self) -> Bool {
  if @port.now >= ticks.shift_end { return true }
  @port.ships.all(ship => ship.sailed is not none)
    and @port.stock.holds.all(hold => hold.lots.all(lot => @port.trains[lot.train].is_assayed))
}
