// Moments from the middle of several shifts, at which the page's tests read every figure back.
import json
import test_tabs { BrowserTab, css, open_blank_tab }
import ../advice
import ../contract { Product }
import ../equipment { Route }
import ../forecast
import ../grade { Grade }
import ../lots { Lot }
import ../moves { Game, Move, planner_to }
import ../orders { Order }
import ../port { Port }
import ../routing
import ../saving { Saved }
import ../shift { Shift, ShiftNumber }
import ../status

// Each is named for what it was chosen for.
pub type Moment =
  | second_berth
  | crowded_sidings
  | both_unloaders
  | sailed_off_grade
  | costly_offer
  | locked_out
  | surprise
  | no_pile_suits
  | unloader_changes_cargo
  | completes_another
  | finished_off_grade
  | losing_offer
  | penalty_remains
  | holds_up_another
  | rest_is_set_aside

pub fn shift_at(moment: Moment) -> Shift {
  match moment {
    :second_berth => play(33, 64, [:load(1), :wait(24)])
    :crowded_sidings =>
      play(43, 144, [:choose_pile(0, 1), :wait(24), :wait(13), :hold(1), :wait(18)])
    :both_unloaders => play(42, 109, [
      :hold(0),
      :route(0, Route { unloader: :one, pile: 0 }),
      :extra(:dingo, :short),
    ])
    :sailed_off_grade =>
      play(3, 188, [:choose_pile(1, 2), :follow_advice(19), :extra(:wattle, :full), :wait(12)])
    :costly_offer =>
      play(42, 44, [:spoil(1, :phosphorus), :wait(19), :choose_pile(0, 1), :wait(10)])
    :locked_out =>
      play(37, 198, [:extra(:dingo, :full), :load(1), :choose_pile(1, 0), :extra(:wattle, :medium)])
    :surprise => play(7, 168, [:hold(2), :follow_advice(7), :wait(8)])
    :no_pile_suits => play(60, 13, [
      :extra(:dingo, :full), :wait(23), :spoil(1, :iron), :follow_advice(19), :load(0),
    ])
    :unloader_changes_cargo => play(20, 108, [
      :wait(23), :choose_pile(1, 1), :extra(:karri, :medium), :hold(0), :follow_advice(20),
      :extra(:karri, :medium),
    ])
    :completes_another => planner_to(33, "Tue 14:00", adviser: :old_planner)
    :finished_off_grade => planner_to(186, "Wed 05:45", adviser: :old_planner)
    :losing_offer => play(71, 70, [:choose_pile(1, 0)])
    :penalty_remains => planner_to(3, "Tue 04:30", adviser: :old_planner)
    :holds_up_another => with_suggested_routes(planner_to(857, "Mon 11:00"))
    :rest_is_set_aside => stopped_by_a_top_up()
  }
}

// Indian Osprey has taken all of pile A but the 10,000 t that are set aside for Cape Heron.
fn stopped_by_a_top_up() -> Shift {
  var played = Shift(1)
  played.run_until(played.port.ships[0].arrives)
  played.give_all([:top_up(3, 0, 10_000), :start_loading(0)]) catch _ { panic("it was refused") }
  played.run_until(played.port.now + 21)
  played
}

fn with_suggested_routes(take played: Shift) -> Shift {
  for train in routing.unrouted(played.port) {
    route = routing.suggest(routing.choices(played.port, train)) else break
    played.give(:route(train, route)) catch _ { panic("it was suggested") }
  }

  played
}

fn play(number: ShiftNumber, opening: u8, made: [Move]) -> Shift {
  moves.reach(Game { number, opening, moves: made }, adviser: :old_planner)
}

pub fn open_with(played: Shift) -> BrowserTab {
  tab = open_blank_tab()
  tab.store(:local, "shift", json.encode(saving.save(played)))
  tab.visit("/")
  tab
}

// The orders that the page has saved, after those that the shift already had.
pub fn orders_since(played: Shift, tab: BrowserTab) -> List<Order> {
  saved = json.decode<Saved>(tab.stored(:local, "shift") else "")
  saved.given[played.given.size..].map(given => given.order)
}

pub fn ids(count: Size) -> List<Size> { List.filled_by(count, id => id) }

// Attributes of the children that a selector matches, which have to be all that their parent has.
pub fn attributes(tab: BrowserTab, selector: Str, name: Str) -> List<Text> {
  List.filled_by(tab.count(css(selector)), at => {
    tab.attribute(css("{selector}:nth-child({at + 1})"), name) else ""
  })
}

// The three levels as the page prints them, each with a mark if it misses the product's limit.
pub fn readings(found: Grade, product: Product?, units: [Str]) -> List<Text> {
  figures = [
    (F64(found.iron) / 100.0).to_fixed(2),
    (F64(found.silica) / 100.0).to_fixed(2),
    (F64(found.phosphorus) / 1000.0).to_fixed(3),
  ]
  misses = if product is some(wanted) {
    [found.iron < wanted.iron, found.silica > wanted.silica, found.phosphorus > wanted.phosphorus]
  } else {
    [false, false, false]
  }

  List.filled_by(3, at => "{figures[at]}{units[at]}{if misses[at] { " (misses)" } else { "" }}")
}

pub fn levels(found: Grade, product: Product? = none) -> Text {
  readings(found, product, [" Fe", " SiO₂", " P"]).join(" ")
}

pub data Place { name: Text, heap: List<Lot>, tons: Int, product: Product? }

// The piles and then the ships that have some of a train's ore.
pub fn places_of(port: Port, train: Size) -> List<Place> {
  var places = List<Place>()
  for id, pile in port.stock.piles {
    tons = lots.tons_from(pile.layers, train)
    places.push(Place {
      name: "pile {equipment.letter(id)}",
      heap: pile.layers,
      tons,
      product: none,
    })
  }

  for id, ship in port.ships {
    heap = port.stock.holds[id].lots
    places.push(Place {
      name: ship.name,
      heap,
      tons: lots.tons_from(heap, train),
      product: ship.product,
    })
  }

  places.filter(place => place.tons > 0)
}

// A change to the timetable or the planner moves these moments, and could leave a part of the page
// unread.
test "between them, the moments have each state of a ship, and most of a train" {
  var seen = Set<Text>()
  for moment in Moment.all {
    port = shift_at(moment).port
    expected = forecast.of(port)
    for id in 0..port.trains.size {
      seen.add("train {status.of_train(port, port.jobs(), id)}".cut('(').0)
    }

    for id, ship in port.ships {
      seen.add("ship {status.of_ship(port, port.jobs(), id)}".cut('(').0)
      if ship.sailed is not none and expected.ships[id].penalty > 0 { seen.add("penalty") }
      if not expected.ships[id].is_off_grade() { continue }
      for offer in advice.offers_for(port, expected, id) {
        seen.add("offer with fees {offer.fees > 0}, saving {offer.saving > 0}")
      }
    }
  }

  expect seen.count(name => name.starts_with("ship")) == 11
  expect seen.count(name => name.starts_with("train")) == 6
  expect seen.count(name => name.starts_with("offer")) == 4 and seen.has("penalty")
  expect not shift_at(:surprise).surprises().is_empty()
}
