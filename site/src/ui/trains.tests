// The figures here were worked out by hand from shift 1. Pile A starts with T1 (20,592 t at 64.19%
// iron), T2 (18,713 t at 64.37%) and T4 (21,102 t at 61.53%), and T6 has 21,298 t at 57.90%.
import test_tabs { BrowserTab, css, open_tab, wait }
import ../equipment { PileId, Route, Unloader }
import ../forecast
import ../grade { Grade }
import ../lots
import ../moves { planner_to }
import ../port { Port }
import ../shift { Shift }
import ./moments { Moment, attributes, ids, levels, open_with, shift_at }

with test_tabs

test "a train's choices show the cargo that each pile would make" {
  tab = open_tab("/")
  expect tab.texts(css(".effect")) == [
    "Indian Osprey full, on grade 61.90 Fe 3.94 SiO₂ 0.083 P",
    "Kashima Maru still 17,324 t short 59.17 Fe (misses) 4.38 SiO₂ 0.050 P",
    "Bohai Spirit still 55,702 t short 57.90 Fe (misses) 3.50 SiO₂ 0.047 P",
    "Cape Heron still 55,702 t short 57.90 Fe (misses) 3.50 SiO₂ 0.047 P",
  ]
  expect tab.is_visible("Suggested: pile A by unloader 1.")
}

test "a train that's sent to a pile unloads there, and then can't be sent anywhere else" {
  set_time_limit(120s)
  tab = open_tab("/")
  tab.click("Send T6 to pile A by unloader 1")
  expect tab.texts(css("#train-5 .route")) == ["Unloader 1 → pile A"]
  expect tab.attribute("Route T7", "aria-expanded") == "true"
  expect not tab.is_disabled("Route T6")

  tab.click("Run")
  wait(850ms)
  expect tab.texts(css("#train-5 .state")) == ["17,298 t to go"]
  expect tab.texts(css(".stockpile .name"))
    == ["A · 64,407 t", "B · 37,378 t", "C · 0 t", "D · 0 t"]
  expect tab.is_disabled("Route T6")
}

test "a route can be changed or canceled before the train begins" {
  tab = open_tab("/")
  tab.click("Send T6 to pile B by unloader 1")
  expect tab.texts(css("#train-5 .state")) == ["Waiting for T5"]
  tab.click("Route T6")
  tab.click("Send T6 to pile D by unloader 2")
  expect tab.texts(css("#train-5 .route")) == ["Unloader 2 → pile D"]
  tab.click("Route T6")
  tab.click("Cancel its route")
  expect tab.texts(css("#train-5 .state")) == ["Needs a route"]
}

test "a choice that would fill a cargo off grade says so" {
  tab = open_tab("/")
  tab.click("Route T7")
  expect tab.texts(css(".effect"))[0]
    == "Indian Osprey full, off grade 63.67 Fe 3.81 SiO₂ 0.100 P (misses)"
}

test "every train that's still to unload is listed in order, with its ore and what it's doing" {
  set_time_limit(120s)
  played = shift_at(each(Moment.all))
  (port, tab) = (played.port, open_with(played))
  listed = ids(port.trains.size).filter(id => port.stock.loads[id].left > 0)
  expect attributes(tab, ".trains li", "id")
    == listed.sorted_by(id => port.trains[id].arrives).map(id => "train-{id}")

  for id in listed {
    (train, load) = (port.trains[id], port.stock.loads[id])
    state = status.of_train(port, port.jobs(), id)
    doing = match state {
      :on_its_way => "Due {ticks.label(train.arrives)}"
      :needs_route => "Needs a route"
      :behind_train(other) => "Waiting for T{other + 1}"
      :behind_ship(ship) => "Waiting for {port.ships[ship].name}"
      :pile_is_full => "Waiting for room"
      :unloading => "{format.tons(load.left)} to go"
      :emptied => panic("it has ore left")
    }

    expect tab.texts(css("#train-{id} .summary > *")) == [
      "T{id + 1}",
      if train.is_extra { "{train.mine.label} extra" } else { train.mine.label },
      format.tons(load.tons),
      doing,
      train.route.map(route => "Unloader {route.unloader.number} → {format.pile(route.pile)}")
        else levels(load.grade),
    ]
    expect tab.attribute(css("#train-{id} .tag"), "class")
      == "tag mine-{train.mine.name}{if train.has_result { "" } else { " striped" }}"
    expect tab.is_visible(css("#train-{id}.urgent")) == (state == :needs_route)
    if state == :unloading {
      bar = css("#train-{id} progress")
      expect (tab.attribute(bar, "value"), tab.attribute(bar, "max"))
        == (some("{load.tons - load.left}"), some("{load.tons}"))
    }
  }
}

test "the next train's choices are those that the port accepts, with what would come of each" {
  set_time_limit(120s)
  played = shift_at(each(Moment.all))
  (port, tab) = (played.port, open_with(played))
  train = routing.unrouted(port).first() else return
  choices = routing.choices(port, train)
  var effects = List<Text>()
  for pile in equipment.piles {
    var outcomes = List<Text>()
    for unloader in Unloader.all {
      button = "Send T{train + 1} to {format.pile(pile)} by unloader {unloader.number}"
      ahead = forecast.after(port, [:route(train, Route { unloader, pile })])
      expect tab.is_visible(button) == (ahead is not none)
      if ahead is some(routed) {
        expect tab.attribute(button, "data-tip")
          == routed.future.trains[train].emptied.map(at => "Unloaded by {ticks.label(at)}")
        outcomes.push(effect(port, train, Route { unloader, pile }))
      }
    }

    if outcomes is [one, two] and one != two {
      effects.extend(["By unloader 1: {one}", "By unloader 2: {two}"])
    } else {
      effects.push(outcomes.first() else "No room")
    }
  }

  expect tab.texts(css(".effect")) == effects
  if routing.suggest(choices) is some(route) {
    advice = "{format.pile(route.pile)} by unloader {route.unloader.number}"
    expect tab.texts(css(".picker .hint")) == ["Suggested: {advice}."]
    expect tab.texts(css(".picker .suggested > b")) == [equipment.letter(route.pile)]
    expect tab.attribute(css(".picker .primary"), "aria-label") == "Send T{train + 1} to {advice}"
  } else {
    expect tab.has_text(css(".picker .hint"), "No pile suits this train yet")
  }
}

fn effect(port: Port, train: Size, route: Route) -> Text {
  ahead = forecast.after(port, [:route(train, route)]) else panic("it was offered")
  carriers = ids(port.ships.size).filter(id => ahead.ships[id].cargo.any(lot => lot.train == train))
  var shown = List<Size>()
  if carriers.first() is some(id) { shown.push(id) }
  own = carriers.first_where(id => port.ships[id].pile == route.pile)
  if own is some(id) and not shown.has(id) { shown.push(id) }
  without = forecast.after(port, [:unroute(train)]) else panic("it hasn't begun")
  for id in ids(port.ships.size).sorted_by(id => port.ships[id].arrives) {
    (was, becomes) = (without.ships[id], ahead.ships[id])
    is_worse = becomes.penalty > was.penalty or (was.tons_short > 0 and becomes.penalty > 0)
    if becomes.tons_short == 0 and is_worse and not shown.has(id) { shown.push(id) }
  }

  var lines = shown.map(id => cargo_lines(port, id, ahead.ships[id].cargo))
  if carriers.is_empty() { lines.insert(0, "No ship would take it") }
  lines.join(" ")
}

fn cargo_lines(port: Port, id: Size, cargo: [lots.Lot]) -> Text {
  ship = port.ships[id]
  found = port.stock.blend(cargo) else panic("it has ore")
  short = port.stock.holds[id].capacity - lots.tons(cargo)
  verdict = if short > 0 {
    "still {format.tons(short)} short"
  } else if ship.product.accepts(found) {
    "full, on grade"
  } else {
    "full, off grade"
  }

  "{ship.name} {verdict} {levels(found, product: ship.product)}"
}

test "a train that has a route shows that one as pressed, and not the one that's suggested" {
  tab = open_tab("/")
  pressed = css(".picker [aria-pressed='true']")
  expect tab.count(pressed) == 0
  tab.click("Send T6 to pile D by unloader 2")
  tab.click("Route T6")
  expect tab.attribute(pressed, "aria-label") == "Send T6 to pile D by unloader 2"
}

test "a train that's corrected before it comes is listed with its new grade" {
  set_time_limit(120s)
  var played = Shift(1)
  played.give(:correct(6, Grade { iron: 6001, silica: 702, phosphorus: 93 }))
  tab = open_with(played)
  expect tab.texts(css("#train-6 .grade")) == ["60.01 Fe 7.02 SiO₂ 0.093 P"]
}

test "a pile whose two unloaders would make different cargoes shows both" {
  set_time_limit(120s)
  played = shift_at(:unloader_changes_cargo)
  (port, tab) = (played.port, open_with(played))
  train = routing.unrouted(port)[0]
  for pile in 1..=2 {
    [one, two] = Unloader.all.map(unloader => effect(port, train, Route { unloader, pile }))[..]
      else panic("there are two")
    if one == two { continue }
    expect tab.texts(css(".effect")).has("By unloader 1: {one}")
    expect tab.texts(css(".effect")).has("By unloader 2: {two}")
    return
  }

  panic("the moment no longer has such a pile")
}

test "a row that shows a ship topping up has the pile's own ship under it" {
  set_time_limit(120s)
  var played = Shift(1)
  played.give(:top_up(0, 1, 18_600))
  rows = open_with(played).texts(css(".effect"))
  expect rows[0] == "Indian Osprey full, off grade 61.43 Fe (misses) 4.16 SiO₂ 0.075 P"
  expect rows[1]
    == "Indian Osprey full, on grade 62.34 Fe 4.16 SiO₂ 0.084 P "
      + "Kashima Maru still 35,924 t short 59.17 Fe (misses) 4.38 SiO₂ 0.050 P"
}

test "a row says when the train would suit a top-up and spoil the pile's own ship" {
  set_time_limit(120s)
  tab = open_with(planner_to(87, "Mon 11:30"))
  expect tab.attribute("Route T8", "aria-expanded") == "true"
  expect tab.texts(css(".pile:nth-of-type(2) .effect")) == [
    "Bohai Spirit full, on grade 60.33 Fe 4.25 SiO₂ 0.071 P "
      + "Timor Dawn full, off grade 60.60 Fe (misses) 5.56 SiO₂ (misses) 0.053 P",
  ]
  expect tab.is_visible("Suggested: pile C by unloader 1.")
}

fn row(tab: BrowserTab, pile: PileId) -> List<Text> {
  tab.texts(css(".pile:nth-of-type({pile + 1}) .effect"))
}

test "a row shows a second ship that's topping up from the pile, if the train would spoil it" {
  set_time_limit(120s)
  tab = open_with(planner_to(54, "Wed 02:15"))
  expect tab.attribute("Route T22", "aria-expanded") == "true"
  expect row(tab, 1) == [
    "Kashima Maru full, on grade 61.60 Fe 3.94 SiO₂ 0.083 P "
      + "Pohang Star full, off grade 62.78 Fe (misses) 3.64 SiO₂ 0.092 P",
  ]
  expect row(tab, 0).map(said => said.split_text("Pohang Star").list().size - 1) == [1]
  expect row(tab, 2) + row(tab, 3) == ["No ship would take it", "No ship would take it"]
}

test "the suggested route's row shows the cargo that it would spoil, and is still suggested" {
  set_time_limit(120s)
  tab = open_with(planner_to(1433, "Tue 14:45"))
  expect tab.attribute("Route T17", "aria-expanded") == "true"
  expect tab.texts(css(".pile:nth-of-type(3) .effect > span:not(.levels)"))
    == ["Cape Heron still 33,883 t short", "Coral Venture full, off grade"]
  expect row(tab, 2)[0].ends_with("off grade 61.61 Fe 4.84 SiO₂ 0.079 P (misses)")
  expect tab.count(css(".pile:nth-of-type(4) .levels")) == 1
  expect row(tab, 3)[0].starts_with("Cape Brolga")
  expect tab.is_visible("Suggested: pile C by unloader 1.")
}

test "a route that no ship would take can still spoil a cargo, by holding up one unloader" {
  set_time_limit(120s)
  expect row(open_with(planner_to(451, "Tue 07:30")), 1) == [
    "By unloader 1: No ship would take it "
      + "Iron Petrel full, off grade 59.97 Fe (misses) 4.40 SiO₂ 0.072 P",
    "By unloader 2: No ship would take it",
  ]
}

test "a row has the pile's own ship above a spoiled one that arrives sooner" {
  set_time_limit(120s)
  tab = open_with(planner_to(207, "Mon 23:45"))
  expect tab.attribute("Route T13", "aria-expanded") == "true"
  expect tab.texts(css(".ships h3"))[2..] == ["Iron Petrel", "Kashima Maru", "Bohai Spirit"]
  expect row(tab, 0) == [
    "Cape Heron full, off grade 61.97 Fe 3.89 SiO₂ 0.091 P (misses) "
      + "Bohai Spirit still 59,672 t short 61.93 Fe 4.02 SiO₂ 0.085 P "
      + "Iron Petrel full, off grade 63.55 Fe 3.78 SiO₂ 0.108 P (misses)",
  ]
}

test "a row has the ship that would carry the ore above one that only one unloader would spoil" {
  set_time_limit(120s)
  tab = open_with(planner_to(872, "Mon 13:00"))
  expect tab.attribute("Route T10", "aria-expanded") == "true"
  expect tab.texts(css(".ships h3"))[..3] == ["Pohang Star", "Kashima Maru", "Indian Osprey"]
  expect row(tab, 0) == ["No room"]
  carrier = "Indian Osprey still 59,623 t short 61.44 Fe (misses) 6.10 SiO₂ (misses) 0.056 P"
  expect row(tab, 2) == [
    "By unloader 1: {carrier} Pohang Star full, off grade 61.81 Fe 3.89 SiO₂ 0.097 P (misses)",
    "By unloader 2: {carrier}",
  ]
  expect tab.is_visible("Suggested: pile C by unloader 2.")
}
