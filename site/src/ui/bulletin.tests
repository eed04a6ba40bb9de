import test_tabs { BrowserTab, css, open_tab }
import ../costs
import ../equipment { Route }
import ../forecast
import ../moves { Game, planner_to }
import ../shift { Shift }
import ./format
import ./moments { Moment, open_with, shift_at }
import ./playing { clock, open_at_bad_result, run_on, run_to, take_suggestions }

with test_tabs

test "the clock stops for each new thing, and not for one that was let pass" {
  set_time_limit(120s)
  tab = open_tab("/")
  expect tab.texts(css(".bulletin .item")) == ["T6 needs an unloader and a pile."]
  run_on(tab)
  expect clock(tab) == "Mon 09:00"
  expect tab.texts(css(".bulletin .item"))
    == ["T6 needs an unloader and a pile.", "Indian Osprey needs more ore."]
  run_on(tab)
  expect clock(tab) == "Mon 10:15"

  tab.click("T7 needs an unloader and a pile.")
  expect tab.attribute("Route T7", "aria-expanded") == "true"
}

test "a bad result stops the clock, and says what it did to the pile and to the ship" {
  set_time_limit(120s)
  tab = open_at_bad_result()
  expect clock(tab) == "Mon 13:00"

  // T4 is 21,102 t of the 81,705, so its 2.88 points are 0.74 of the blend.
  expect tab.texts(css(".bulletin .result")) == [
    "T4 has 58.65% iron, not 61.53%. That takes pile A from 61.90% to 61.16% and Indian Osprey from 61.90% to 61.15%.",
  ]
  expect tab.texts(css(".bulletin .item")) == ["Indian Osprey is heading off grade."]

  // The full cargo is 44 steps under, which is $1.88 a ton.
  expect tab.texts(css("#ship-0 .badge")) == ["Off grade: $148,520"]
}

test "someone who waits for the lab is told when the last result is in, and pays what was quoted" {
  set_time_limit(120s)
  tab = open_tab("/")
  for _ in 0..4 { tab.press("s") }
  run_on(tab)
  expect tab.texts(css(".bulletin .item")) == ["Indian Osprey can load now, or wait for the lab."]
  expect tab.has_text(css("#ship-0 .lab"), "Waiting for the lab would add $12,600.")

  for _ in 0..2 { run_on(tab) }
  expect clock(tab) == "Mon 14:15"
  expect tab.is_visible("Indian Osprey is ready to load, with every lab result in.")
  expect tab.texts(css("#ship-0 .waiting dd"))[1] == "$12,600"
  expect (tab.attribute(css(".spent"), "data-tip") else "").starts_with("Ships waiting $12,600 · ")
}

test "a surprise stops the clock even if no cargo is full enough to be off grade" {
  set_time_limit(120s)
  tab = open_tab("/")
  for _ in 0..4 { run_on(tab) }
  expect clock(tab) == "Mon 13:00" and tab.count(css(".bulletin .grave")) == 0
  expect tab.has_text(css(".bulletin .result"), "That takes pile A from 63.31% to 62.31%.")
}

test "the first three alerts are shown and the rest are counted, under the time and the bill" {
  set_time_limit(120s)
  played = shift_at(each(Moment.all))
  (port, tab) = (played.port, open_with(played))
  raised = alerts.of(port, forecast.of(port)).map(alert => match alert {
    :off_grade(id) => "{port.ships[id].name} is heading off grade."
    :needs_route(id) => "T{id + 1} needs an unloader and a pile."
    :needs_room(id) => "T{id + 1} has no room on its pile."
    :ready(id, true) => "{port.ships[id].name} is ready to load, with every lab result in."
    :ready(id, false) => "{port.ships[id].name} can load now, or wait for the lab."
    :needs_ore(id) => "{port.ships[id].name} needs more ore."
    :needs_berth(id) => "{port.ships[id].name} is waiting for a berth, and no ship is loading."
  })

  expect tab.texts(css(".bulletin .item")) == raised[..min(3, raised.size)]
  expect tab.texts(css(".bulletin .muted")).filter(line => line.starts_with("And "))
    == if raised.size > 3 { ["And {raised.size - 3} more."] } else { [] }
  expect tab.count(css(".bulletin .result")) == played.surprises().size

  bill = costs.so_far(port)
  amounts = [bill.ships_waiting, bill.trains_waiting, bill.extra_trains, bill.penalties]
  [ships, trains, extras, penalties] = amounts.map(format.dollars)[..] else panic("there are four")
  expect clock(tab) == ticks.label(port.now)
  expect tab.texts(css(".spent strong")) == [format.dollars(amounts.sum())]
  expect tab.attribute(css(".spent"), "data-tip")
    == "Ships waiting {ships} · Trains waiting {trains} · Extra trains {extras} · Penalties {penalties}"
}

test "an alert about a ship leads to that ship's card" {
  set_time_limit(120s)

  // The second ship has just arrived, and is sent to a pile that has too little.
  played = moves.reach(Game { number: 1, opening: 70, moves: [:choose_pile(0, 3)] })
  tab = open_with(played)
  alert =
    alerts.of(played.port, forecast.of(played.port)).first_where(each => each is :needs_ore(_))
  some(:needs_ore(ship)) = alert else panic("no ship needs ore")
  tab.click("Log")
  tab.click("{played.port.ships[ship].name} needs more ore.")
  expect ship > 0 and tab.is_focused(css("#ship-{ship}"))
}

test "the clock stops for a train that finds its pile full, and the alert opens that train" {
  set_time_limit(120s)
  var played = Shift(1)
  route = Route { unloader: :one, pile: 0 }
  played.give_all([:route(5, route), :route(6, route), :route(7, route)])
  for train in 8..10 {
    played.give(:route(train, Route { unloader: :two, pile: 2 }))
  }

  played.run_until(ticks.shift_start + 48)
  due = played.port.trains[10].arrives
  played.give_all([:start_loading(0), :route(10, route), :hold(0)])
  played.run_until(due - 1)

  tab = open_with(played)
  run_on(tab)
  expect clock(tab) == ticks.label(due)
  tab.click("T11 has no room on its pile.")
  expect tab.attribute("Route T11", "aria-expanded") == "true"
}

const needs_berth = "Bohai Spirit is waiting for a berth, and no ship is loading."

// Two stopped ships have both berths, and are waiting behind Bohai Spirit, which needs one.
fn open_at_standstill() -> BrowserTab {
  tab = open_with(planner_to(1, "Tue 07:00"))
  take_suggestions(tab)
  run_to(tab, "Wed 14:00")
  names = ["Cape Heron", "Pacific Jarrah"]
  for name in names { tab.click("Start loading {name}") }
  run_to(tab, "Wed 14:15")
  for name in names {
    tab.click("Stop loading {name}")
    tab.click("Load {name} from pile C")
  }

  tab
}

test "a ship that's waiting for a berth is raised until some ship is told to load" {
  set_time_limit(120s)
  tab = open_at_standstill()
  expect tab.texts(css(".spent strong")) == ["$206,400"]
  expect tab.texts(css(".bulletin .item")) == [needs_berth]
  tab.click("Log")
  tab.click(needs_berth)
  expect tab.is_focused(css("[aria-label='Bohai Spirit']"))

  for target in ["Extra train", "Mt Karri", "6,000 t", "Call it"] { tab.click(target) }
  tab.click("Send T24 to pile A by unloader 1")
  expect tab.texts(css(".bulletin .item")) == [needs_berth]

  tab.click("Load Cape Heron from pile D")
  tab.click("Start loading Cape Heron")
  expect tab.texts(css("[aria-label='Bohai Spirit'] .state")) == ["Waiting for a berth"]
  expect not tab.is_visible(needs_berth)
}

test "the clock stops for a ship that arrives to find both berths held by stopped ships" {
  set_time_limit(120s)
  var played = Shift(1)
  played.run_until(played.port.ships[1].arrives)
  played.give_all([:start_loading(0), :start_loading(1)])
  played.tick()
  played.give_all([:hold(0), :hold(1)])
  due = played.port.ships[2].arrives
  played.run_until(due - 1)

  tab = open_with(played)
  run_on(tab)
  expect clock(tab) == ticks.label(due)
}

test "the clock stops for a ship that's stopped by set-aside ore, though a train is on its way" {
  set_time_limit(120s)
  tab = open_with(planner_to(857, "Mon 11:00"))
  take_suggestions(tab)
  tab.click("Take 3,000 t from pile A for Iron Petrel")
  run_on(tab)
  expect clock(tab) == "Mon 14:45"
  expect tab.is_visible("Kashima Maru needs more ore.")
  expect tab.texts(css("[aria-label='Kashima Maru'] .state"))[0]
    .starts_with("Stopped, since the rest of pile A is set aside")
  expect tab.texts(css("#train-14 :is(.state, .route)")) == ["Due Tue 08:00", "Unloader 1 → pile A"]
}

test "a ship that has emptied its pile is raised, though a train is on its way" {
  set_time_limit(120s)
  tab = open_tab("/")
  for route in [
    "T6 to pile B by unloader 1", "T7 to pile C by unloader 1", "T8 to pile C by unloader 1",
    "T9 to pile D by unloader 2", "T10 to pile A by unloader 1",
  ] {
    tab.click("Send {route}")
  }

  run_to(tab, "Mon 09:00")
  tab.click("Start loading Indian Osprey")
  run_to(tab, "Mon 15:00")
  run_on(tab)
  expect clock(tab) == "Mon 15:15"
  expect tab.texts(css("#ship-0 .state")) == ["Stopped, since pile A is empty · 60,407 t aboard"]
  expect tab.texts(css(".bulletin .item"))
    == ["Indian Osprey is heading off grade.", "Indian Osprey needs more ore."]
  expect tab.texts(css("#train-9 .state")) == ["Due Mon 18:45"]
}
