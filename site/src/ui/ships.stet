// A card for each ship, with the cargo that it can expect and what its waiting costs.
import ../costs
import ../equipment
import ../forecast { Outlook }
import ../lab_wait
import ../lots
import ../port { train_name }
import ../status { ShipStatus }
import ../ticks
import ./console
import ./format
import ./gauges { Bands, Gauges }
import ./offer_list { OfferList }
import ./parts { Levels }
import ./top_up { TopUp }
import ./words

pub view Ships() {
  live ships = console.port.ships
  live order = List.filled_by(@ships.size, id => id).sorted_by(id => @ships[id].sailed is not none)

  <div class="ships">
    for id in @order { <ShipCard id={id}/> }
  </div>
}

view ShipCard(id: Size) {
  live ship = console.port.ships[id]
  live hold = console.port.stock.holds[id]
  live outlook = console.expected.ships[id]
  live state = status.of_ship(console.port, console.jobs, id)

  <article
    class="ship"
    id="ship-{id}"
    tabindex="-1"
    class.off-grade={@outlook.is_off_grade()}
    aria-label={@ship.name}
  >
    <header>
      <hgroup>
        <h3>{@ship.name}</h3>
        <p>"{format.tons(@hold.capacity)} of {@ship.product.label.lower_ascii()}"</p>
      </hgroup>
      <Verdict outlook={@outlook}/>
    </header>
    <p class="state" class.ready={@state == :ready}>{describe(id, @state)}</p>
    if @state != :sailed {
      <Controls id={id} state={@state}/>
      <TopUp id={id}/>
    }
    <p class="caption">
      if @state == :sailed { "Cargo" } else { "Expected cargo" }
    </p>
    <Bands port={console.port} heap={@outlook.cargo} whole={@hold.capacity}/>
    <Gauges product={@ship.product} found={@outlook.grade}/>
    <OfferList ship={id}/>
    <Waiting id={id}/>
    <LabNote id={id}/>
    if @state is :awaiting_trains(_) and not console.is_over { <EarlyStart id={id}/> }
  </article>
}

view Verdict(outlook: Outlook) {
  if outlook.tons_short > 0 {
    <span class="badge">"{format.tons(outlook.tons_short)} short"</span>
  } else if outlook.is_off_grade() {
    <span class="badge danger">"Off grade: {format.dollars(outlook.penalty)}"</span>
  } else {
    <span class="badge success">"On grade"</span>
  }
}

fn describe(id: Size, state: ShipStatus) -> Text {
  ship = console.port.ships[id]
  pile = format.pile(console.port.pile_in_use(id))
  aboard = console.port.stock.holds[id].tons()
  doing = match state {
    :at_sea => "At sea, due {ticks.label(ship.arrives)}"
    :behind_ship(other) => "Waiting for {console.port.ships[other].name} to finish with {pile}"
    :awaiting_trains(trains) => "Waiting for {format.list(trains.map(train_name))}"
    :needs_ore => "Waiting for more ore in {pile}"
    :needs_berth => "Waiting for a berth"
    :ready => "Ready to load"
    :locked_out(train) => "Can't draw while {train_name(train)} is filling {pile}"
    :loading => "Loading"
    :pile_is_empty => "Stopped, since {pile} is empty"
    :rest_is_set_aside => "Stopped, since the rest of {pile} is set aside"
    :sailed => return "Sailed {ticks.label(ship.sailed else console.port.now)}"
  }

  if aboard > 0 { "{doing} · {format.tons(aboard)} aboard" } else { doing }
}

view Controls(id: Size, state: ShipStatus) {
  live ship = console.port.ships[id]

  <div class="controls">
    <span class="muted">"Pile"</span>
    <div class="segmented" role="group" aria-label="Pile for {@ship.name}">
      for pile in equipment.piles {
        <button
          class="small"
          aria-pressed={@ship.pile == pile}
          aria-label="Load {@ship.name} from {format.pile(pile)}"
          disabled={console.is_over}
          on.click={console.give([:choose_pile(id, pile)])}
        >
          {equipment.letter(pile)}
        </button>
      }
    </div>
    <button
      class="small go"
      class.primary={state == :ready and not console.expected.ships[id].is_off_grade()}
      aria-label="{if @ship.is_cleared { "Stop" } else { "Start" }} loading {@ship.name}"
      disabled={console.shift.refusal(:start_loading(id)) is not none}
      on.click={
        if event.click_count < 2 {
          console.give([if @ship.is_cleared { :hold(id) } else { :start_loading(id) }])
        }
      }
    >
      if @ship.is_cleared { "Stop loading" } else { "Start loading" }
    </button>
  </div>
}

view Waiting(id: Size) {
  live ship = console.port.ships[id]
  live outlook = console.expected.ships[id]

  <dl class="waiting">
    <div><dt>"Waiting costs"</dt><dd>"{format.dollars(@ship.dollars_per_hour)}/h"</dd></div>
    <div>
      <dt>
        if @ship.sailed is none { "So far" } else { "In all" }
      </dt>
      <dd>{format.dollars(costs.of_ship_waiting(@ship, @ship.ticks_waited))}</dd>
    </div>
    if @ship.sailed is none and @outlook.sails is some(sails) {
      <div>
        <dt>"By sailing, {ticks.label(sails)}"</dt><dd>{format.dollars(@outlook.waiting_cost)}</dd>
      </div>
    }
  </dl>
}

view LabNote(id: Size) {
  live cargo = console.expected.ships[id].cargo

  if lab_wait.of(console.port, console.expected, id) is some(wait) {
    <p class="note lab">
      {words.lab_estimate(wait, lots.tons(@cargo))}
      {words.lab_price(wait, console.port.ships[id].is_cleared)}
    </p>
  } else if not @cargo.is_empty() {
    <p class="note lab">"The lab has reported on all of this ore."</p>
  }
}

// The figures above suppose that the ship waits for its trains, so this shows the other choice.
view EarlyStart(id: Size) {
  live early = forecast.after(console.port, [:start_loading(id)])

  if @early is some(ahead)
      and ahead.ships[id].grade is some(found)
      and ahead.ships[id].tons_short == 0 {
    <p class="note early">
      "Starting now would give " <Levels found={found} product={console.port.ships[id].product}/>
    </p>
  }
}
