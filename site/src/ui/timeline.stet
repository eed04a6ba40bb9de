// What each pile and ship has been doing, and what the forecast has it doing next.
import ../equipment
import ../port { Span, train_name }
import ../ticks { Tick }
import ./console

const before = 12 * ticks.per_hour
const length = 48 * ticks.per_hour
const between_marks = 6 * ticks.per_hour

// How far across the chart a time is, as a percentage.
fn across(at: Tick, now: Tick) -> F64 {
  (100.0 * F64(at - now + before) / F64(length)).clamp(0.0, 100.0).round_to(2)
}

fn marks(now: Tick) -> List<Tick> {
  List
    .filled_by(length - 8, offset => now - before + 4 + offset)
    .filter(at => (at - ticks.shift_start).floor_mod(between_marks) == 0)
}

pub view Timeline() {
  live now = console.port.now
  live future = console.expected.future

  <div class="timeline">
    <div class="lane scale">
      <span></span>
      <div class="strip">
        for at in marks(@now) {
          <span style.left="{across(at, @now)}%">{ticks.label(at)}</span>
        }
      </div>
    </div>
    for pile in equipment.piles {
      <Lane name="Pile {equipment.letter(pile)}">
        for span in @future.history.filter(span => span.pile == pile) key span.from {
          <Work span={span}/>
        }
      </Lane>
    }
    for id, ship in @future.ships key id {
      <Lane name={ship.name}>
        <Bar
          class="waiting"
          from={ship.arrives}
          to={ship.sailed else @now + length}
          label=""
          what="In port"
        />
        for span in @future.history.filter(span => span.job is :draw(other, _) and other == id)
            key span.from {
          <Bar
            class="drawing"
            from={span.from}
            to={span.to}
            label="Pile {equipment.letter(span.pile)}"
            what="Loading"
          />
        }
      </Lane>
    }
    <p class="muted">
      "Right of the line is the forecast, from the routes given so far. A red stripe is a ship that's waiting."
    </p>
  </div>
}

view Lane(name: Str, children: view()) {
  <div class="lane" role="group" aria-label={name}>
    <span>{name}</span>
    <div class="strip track">children()</div>
  </div>
}

view Work(span: Span) {
  future = console.expected.future

  match span.job {
    :fill(train, _) => {
      mine = (future.trains.get(train) else return).mine
      <Bar
        class="filling mine-{mine.name}"
        from={span.from}
        to={span.to}
        label={train_name(train)}
        what="{train_name(train)} unloading"
      />
    }
    :draw(ship, _) => {
      name = future.ships[ship].name
      <Bar class="drawing" from={span.from} to={span.to} label={name} what="{name} loading"/>
    }
    :idle => {}
  }
}

view Bar(from: Tick, to: Tick, label: Str, what: Str, ...span) {
  (left, right) = (across(from, console.port.now), across(to, console.port.now))
  if left < right {
    when = if right < 100.0 {
      "{ticks.label(from)} to {ticks.label(to)}"
    } else {
      "from {ticks.label(from)}"
    }
    <span
      class="bar"
      tabindex="0"
      style.left="{left}%"
      style.width="{(right - left).round_to(2)}%"
      data-tip="{what}, {when}"
      ...
    >
      {label}
    </span>
  }
}
