// The strip under the picture, which says why the clock has stopped.
import icons { Icon }
import ../alerts { Alert }
import ../ticks
import ./console
import ./panels
import ./trains
import ./words

const most_shown = 3

fn go_to(raised: Alert) {
  match raised {
    :needs_route(train) | :needs_room(train) => trains.show(train)
    :off_grade(ship) | :ready(ship, _) | :needs_ore(ship) | :needs_berth(ship) =>
      panels.show_ship(ship)
  }
}

pub view Bulletin() {
  <div class="bulletin" role="status">
    if console.is_save_lost {
      <div class="lost-save">
        <p>"Your saved shift couldn't be played back, so it has started again."</p>
        <button class="small" on.click={console.dismiss_lost_save()}>"Dismiss"</button>
      </div>
    }
    for made in console.shift.surprises() key made.train {
      <p class="result">
        <Icon name={icons.flask_conical}/><span>{words.correction(console.port, made)}</span>
      </p>
    }
    if console.shift.given.is_empty() and console.port.now == ticks.shift_start {
      <p>
        <b>"You're the port controller. "</b>
        "Send trains to piles so that every ship gets its blend, and run the clock."
      </p>
    }
    if console.is_over {
      <p>"The shift is over."</p>
    } else if console.is_planner_driving {
      <p class="muted">"The planner is giving the orders. Switch it off to take over."</p>
    } else if not console.raised.is_empty() {
      <Alerts/>
    } else if console.is_running {
      <p class="muted">"The clock will stop when something needs you."</p>
    } else {
      <button class="small primary" on.click={console.toggle_clock()}>"Run the clock"</button>
      <p class="muted">"Nothing needs you now."</p>
    }
  </div>
}

view Alerts() {
  for at, raised in console.raised key at {
    if at >= most_shown { continue }
    <button class="plain item" class.grave={raised is :off_grade(_)} on.click={go_to(raised)}>
      {words.alert(console.port, raised)}
    </button>
  }
  if console.raised.size > most_shown {
    <p class="muted">"And {console.raised.size - most_shown} more."</p>
  }
}
