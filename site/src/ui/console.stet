// The page's state: the shift that's being played, and its clock.
import storage
import extra/undo
import widgets/toasts
import ../alerts
import ../costs
import ../forecast
import ../orders { Order }
import ../planner
import ../saving { Saved }
import ../shift { Shift, ShiftNumber }

pub table Speed | label: Str | tick: Duration {
  slow          | "1×"       | 400ms
  fast          | "3×"       | 130ms
}

live slot = storage.slot("shift", Saved {}, on.outside_change: follow_other_tab())

pub var shift = restore(@slot.value)
pub var is_save_lost = has_lost_save()
var history = undo.History<Shift>.new()
pub var is_running = false
pub var speed = Speed.slow
pub var is_planner_driving = false

// The train that the person has picked from the list.
pub var chosen_train: Size? = none

pub live port = @shift.port
pub live jobs = @port.jobs()
pub live expected = forecast.of(@port)
pub live raised = alerts.of(@port, @expected)
pub live bill = costs.so_far(@port)
pub live is_over = @shift.is_over()
pub live can_undo = @history.can_undo()

fn restore(saved: Saved) -> Shift { saving.restore(saved) else Shift(saved.number) }

// A shift that has just had to start again has none of the save's orders.
fn has_lost_save() -> Bool {
  @slot.is_unreadable or @shift.given.size < @slot.value.given.size
}

fn save() {
  @slot.set(saving.save(@shift))
  @is_save_lost = false
}

// This writes over the bad save, so that a reload doesn't bring the notice back.
pub fn dismiss_lost_save() {
  if @is_save_lost { save() }
}

// The tab that acted last has the shift, so two clocks never run it at once.
fn follow_other_tab() {
  switch_to(restore(@slot.value))
  @is_save_lost = has_lost_save()
}

pub fn start(number: ShiftNumber) {
  switch_to(Shift(number))
  save()
}

fn switch_to(take other: Shift) {
  @shift = other
  @history.clear()
  @is_running = false
  @is_planner_driving = false
  @chosen_train = none
}

pub fn choose_train(train: Size?) { @chosen_train = train }

// Gives all of the orders, or else none of them and says why.
pub fn give(given: [Order]) -> ignorable Bool {
  before = copy @shift
  @shift.give_all(given) catch refusal {
    toasts.show(refusal.reason, kind: :warning)
    return false
  }

  @history.record(before)
  save()
  true
}

pub fn undo_order() {
  if @history.undo(edit @shift) { save() }
}

pub fn toggle_clock() { @is_running = not @is_running and not @is_over }

pub fn stop_clock() { @is_running = false }

pub fn set_speed(chosen: Speed) { @speed = chosen }

pub fn let_planner_drive(is_on: Bool) {
  @is_planner_driving = is_on
  @is_running = is_on and not @is_over
}

task keep_time {
  run while @is_running

  dismiss_lost_save()
  loop {
    await sleep(@speed.tick)
    advance()
  }
}

// The clock stops for anything new, but not again for what the person has already let pass.
fn advance() {
  known = copy @raised
  if @is_planner_driving { planner.take_turn(edit @shift) }
  @shift.tick()
  save()

  // Undo stops at the last tick, or it would be a way to see the lab's results early.
  @history.clear()
  has_news = @raised.any(alert => not known.has(alert)) or not @shift.surprises().is_empty()
  if @is_over or (has_news and not @is_planner_driving) { @is_running = false }
}
