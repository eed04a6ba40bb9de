// The page's state: the shift that's being played, and its clock.
import widgets/toasts
import ../alerts
import ../costs
import ../forecast
import ../orders { Order }
import ../shift { Shift }

pub table Speed | label: Str | tick: Duration {
  slow          | "1×"       | 400ms
  fast          | "3×"       | 130ms
}

pub var shift = Shift(1)
pub var is_running = false
pub var speed = Speed.slow

pub live port = @shift.port
pub live jobs = @port.jobs()
pub live expected = forecast.of(@port)
pub live raised = alerts.of(@port, @expected)
pub live bill = costs.so_far(@port)
pub live is_over = @shift.is_over()

// Gives all of the orders, or else none of them and says why.
pub fn give(given: [Order]) -> ignorable Bool {
  var next = @shift
  for order in given {
    next.give(order) catch refusal {
      toasts.show(refusal.reason, kind: :warning)
      return false
    }
  }

  @shift = next
  true
}

pub fn toggle_clock() { @is_running = not @is_running and not @is_over }

pub fn stop_clock() { @is_running = false }

pub fn set_speed(chosen: Speed) { @speed = chosen }

task keep_time {
  run while @is_running

  loop {
    await sleep(@speed.tick)
    advance()
  }
}

// The clock stops for anything new, but not again for what the person has already let pass.
fn advance() {
  known = copy @raised
  @shift.tick()
  has_news = @raised.any(alert => not known.has(alert)) or not @shift.surprises().is_empty()
  if @is_over or has_news { @is_running = false }
}
