// A row for each pile, with what this train would do to the cargo that's drawn from it.
import ../equipment { Route, Unloader }
import ../forecast { Outlook }
import ../grade { Grade }
import ../port { train_name }
import ../routing { Cargo, Choice, Role }
import ../ticks
import ./console
import ./format
import ./parts { Levels }

pub view RoutePicker(train: Size, on.route) {
  live choices = routing.choices(console.port, train)
  live suggested = routing.suggest(@choices)
  live current = console.port.trains.get(train)?.route

  // The next train opens as this one closes, so the buttons ignore the rest of a double click.
  fn send(route: Route) {
    console.give([:route(train, route)])
    on.route()
  }

  <div class="picker">
    <p class="heads"><span>"Pile, and the cargo it would make"</span><span>"By unloader"</span></p>
    for pile in equipment.piles {
      <div class="pile" class.suggested={@suggested?.pile == pile}>
        <b>{equipment.letter(pile)}</b>
        <Effects choices={@choices.filter(choice => choice.route.pile == pile)}/>
        for unloader in Unloader.all {
          route = Route { unloader, pile }
          if @choices.first_where(choice => choice.route == route) is some(choice) {
            <button
              class="small"
              class.primary={@suggested == route and @current is none}
              aria-pressed={@current == route}
              aria-label="Send {train_name(train)} to {format.pile(pile)} by unloader {unloader.number}"
              data-tip={choice.emptied.map(at => "Unloaded by {ticks.label(at)}")}
              on.click={if event.click_count < 2 { send(route) }}
            >
              {unloader.number}
            </button>
          } else {
            <span></span>
          }
        }
      </div>
    }
    if @current is not none {
      <button class="link" on.click={console.give([:unroute(train)])}>"Cancel its route"</button>
    } else if @suggested is some(route) {
      <p class="hint">
        "Suggested: {format.pile(route.pile)} by unloader {route.unloader.number}."
      </p>
    } else {
      <p class="hint">"No pile suits this train yet, so it may be cheaper to let it wait."</p>
    }
  </div>
}

// An unloader that's slower or busy can let another train or a ship have the pile first, so the two
// don't always make the same cargo.
view Effects(choices: [Choice]) {
  <div>
    if choices is [one, two] and not have_same_effect(one, two) {
      <Effect choice={one} names_unloader={true}/>
      <Effect choice={two} names_unloader={true}/>
    } else if choices.first() is some(choice) {
      <Effect choice={choice}/>
    } else {
      <div class="effect"><span class="muted">"No room"</span></div>
    }
  </div>
}

fn have_same_effect(one: Choice, two: Choice) -> Bool {
  one.cargoes.map(as_shown) == two.cargoes.map(as_shown)
}

fn as_shown(cargo: Cargo) -> (Size, Role, Grade?, Size) {
  (cargo.ship, cargo.role, cargo.outlook.grade, cargo.outlook.tons_short)
}

view Effect(choice: Choice, names_unloader: Bool = false) {
  <div class="effect">
    if names_unloader {
      <small>"By unloader {choice.route.unloader.number}: "</small>
    }
    if not choice.has_carrier() { <span class="muted">"No ship would take it"</span> }
    for cargo in choice.cargoes key cargo.ship {
      <CargoLines id={cargo.ship} outlook={cargo.outlook}/>
    }
  </div>
}

view CargoLines(id: Size, outlook: Outlook) {
  ship = console.port.ships[id]
  found = outlook.grade else return

  <span>
    "{ship.name} "
    if outlook.tons_short > 0 {
      <small>"still {format.tons(outlook.tons_short)} short"</small>
    } else if outlook.is_off_grade() {
      <small class="bad">"full, off grade"</small>
    } else {
      <small class="good">"full, on grade"</small>
    }
  </span>
  <Levels found={found} product={ship.product}/>
}
