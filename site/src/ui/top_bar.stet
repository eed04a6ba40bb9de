import icons { Icon }
import ../costs { Bill }
import ../ticks
import ./console { Speed }
import ./format
import ./help
import ./new_shift { NewShift }

fn itemize(bill: Bill) -> Text {
  items = [
    ("Ships waiting", bill.ships_waiting),
    ("Trains waiting", bill.trains_waiting),
    ("Extra trains", bill.extra_trains),
    ("Penalties", bill.penalties),
  ]
  items.map(((name, amount)) => "{name} {format.dollars(amount)}").join(" · ")
}

pub view TopBar() {
  <header class="top-bar">
    <h1>"Ore Trains and Stockpiles" <small>"Shift {console.shift.number}"</small></h1>
    <div class="tools">
      <button class="ghost" disabled={not console.can_undo} on.click={console.undo_order()}>
        <Icon name={icons.undo_2}/>"Undo"
      </button>
      <NewShift/>
      <button class="ghost" on.click={help.open()}>
        <Icon name={icons.circle_help}/>"How it works"
      </button>
    </div>
    <label class="planner">
      <input
        type="checkbox"
        role="switch"
        checked={console.is_planner_driving}
        disabled={console.is_over}
        on.change={console.let_planner_drive(checked)}
      />
      "Let the planner drive"
    </label>
    <div class="clock">
      <time>{ticks.label(console.port.now)}</time>
      <button class="primary run" disabled={console.is_over} on.click={console.toggle_clock()}>
        if console.is_running {
          <Icon name={icons.pause}/>"Pause"
        } else {
          <Icon name={icons.play}/>"Run"
        }
      </button>
      <div class="segmented" role="group" aria-label="Speed">
        for speed in Speed.all {
          <button aria-pressed={console.speed == speed} on.click={console.set_speed(speed)}>
            {speed.label}
          </button>
        }
      </div>
    </div>
    <p class="spent" tabindex="0" data-tip={itemize(console.bill)}>
      <small>"Cost so far"</small><strong>{format.dollars(console.bill.total())}</strong>
    </p>
  </header>
}
