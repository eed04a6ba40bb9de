// The trains that are still to unload. One at a time is open, to choose its route.
import ../port { train_name }
import ../routing
import ../status { TrainStatus }
import ../ticks
import ./console
import ./extra_train { ExtraTrain }
import ./format
import ./parts { Levels, TrainTag }
import ./route_picker { RoutePicker }

live queue = List
  .filled_by(console.port.trains.size, id => id)
  .filter(id => console.port.trains[id].emptied is none)
  .sorted_by(id => console.port.trains[id].arrives)

// Unless the person has picked a train, it's the next one that needs a route.
live open: Size? = if console.chosen_train is some(id)
    and @queue.has(id)
    and not console.port.has_begun(id) {
  id
} else {
  routing.unrouted(console.port).first()
}

pub fn show(train: Size) {
  console.choose_train(train)
  Window.focus("train-{train}")
}

pub fn take_suggestion() {
  train = @open else return
  route = routing.suggest(routing.choices(console.port, train)) else return
  console.give([:route(train, route)])
  console.choose_train(none)
}

pub view Trains() {
  <section class="trains" aria-labelledby="trains-title">
    <header><h2 id="trains-title">"Trains"</h2><ExtraTrain on.call={show(value)}/></header>
    if @queue.is_empty() { <p class="empty">"Every train has been unloaded."</p> }
    <ol tabindex="-1">
      for id in @queue { <TrainRow id={id} is_open={@open == id}/> }
    </ol>
  </section>
}

view TrainRow(id: Size, is_open: Bool) {
  train = console.port.trains.get(id) else return
  load = console.port.stock.loads[id]
  state = status.of_train(console.port, console.jobs, id)

  <li
    class="train"
    id="train-{id}"
    tabindex="-1"
    class.open={is_open}
    class.urgent={state == :needs_route}
  >
    <button
      class="plain summary"
      aria-label="Route {train_name(id)}"
      aria-expanded={is_open}
      disabled={console.port.has_begun(id)}
      on.click={console.choose_train(id)}
    >
      <TrainTag port={console.port} train={id}/>
      <strong>
        {train.mine.label} if train.is_extra { <small>" extra"</small> }
      </strong>
      <span class="tons">{format.tons(load.tons)}</span>
      <span class="state">{describe(id, state)}</span>
      if train.route is some(route) {
        <span class="route">"Unloader {route.unloader.number} → {format.pile(route.pile)}"</span>
      } else {
        <span class="grade"><Levels found={load.grade}/></span>
      }
    </button>
    if state == :unloading {
      <progress aria-label="Unloaded" value={load.tons - load.left} max={load.tons}></progress>
    }
    if is_open {
      <RoutePicker train={id} on.route={console.choose_train(none)}/>
    }
  </li>
}

fn describe(id: Size, state: TrainStatus) -> Text {
  match state {
    :on_its_way => "Due {ticks.label(console.port.trains[id].arrives)}"
    :needs_route => "Needs a route"
    :behind_train(other) => "Waiting for {train_name(other)}"
    :behind_ship(ship) => "Waiting for {console.port.ships[ship].name}"
    :pile_is_full => "Waiting for room"
    :unloading => "{format.tons(console.port.stock.loads[id].left)} to go"
    :emptied => "Unloaded"
  }
}
