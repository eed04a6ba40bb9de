// Shift 1's first ship is Indian Osprey, which is due at 09:00 for 79,000 t from pile A.
import test_tabs { css, open_tab, wait }
import ./moments { Moment, attributes, levels, open_with, orders_since, readings, shift_at }
import ./playing { enter_result, open_at_bad_result, run_on, run_to }
import ../helpers { add_ship, empty_port, run, stack }
import ../moves { planner_to }
import ../orders
import ../shift
import ../grade

with test_tabs

test "a cargo's grade and tons follow the trains that are routed to its pile" {
  tab = open_tab("/")
  expect tab.texts(css("#ship-0 .badge")) == ["18,593 t short"]
  expect tab.texts(css("#ship-0 .gauge strong")) == ["63.31%", "4.09%", "0.095% (misses)"]
  expect tab.texts(css("#ship-0 .gauge small")) == ["min 61.60", "max 4.40", "max 0.090"]
  expect tab.texts(css("#ship-2 .gauge strong")) == ["–", "–", "–"]

  tab.click("Send T6 to pile A by unloader 1")
  expect tab.texts(css("#ship-0 .badge")) == ["On grade"]
  expect tab.texts(css("#ship-0 .gauge strong")) == ["61.90%", "3.94%", "0.083%"]
  expect tab.texts(css("#ship-0 .bands span")) == ["T1", "T2", "T4", "T6"]

  // T4 and T6 are 42,400 t of the pile's 81,705, and loading takes 32 ticks from 09:00.
  // T6 is empty at 08:45, and its result takes 5.5 hours.
  expect tab.texts(css("#ship-0 .waiting dt")).last() == "By sailing, Mon 17:00"
  expect tab.texts(css("#ship-0 .lab"))
    == ["52% of the ore is an estimate until Mon 14:15. Waiting for the lab would add $12,600."]
}

test "waiting for a late train is priced, beside what starting now would give" {
  set_time_limit(120s)
  tab = open_tab("/")
  tab.click("Send T6 to pile A by unloader 1")
  tab.click("Send T7 to pile A by unloader 1")
  expect tab.is_disabled("Start loading Indian Osprey")
  tab.click("Run")
  wait(5300ms)

  // T7 comes at 10:15 and takes 11 ticks, so the ship waits from 09:00 to 13:00.
  expect tab.texts(css("#ship-0 .state")) == ["Waiting for T7"]
  expect tab.texts(css("#ship-0 .waiting dd")) == ["$2,400/h", "$600", "$9,600"]
  expect tab.texts(css("#ship-0 .early")) == ["Starting now would give 61.90 Fe 3.94 SiO₂ 0.083 P"]
}

test "a ship can't draw from a pile while a train is filling it" {
  set_time_limit(120s)
  tab = open_tab("/")
  tab.click("Route T7")
  tab.click("Send T7 to pile B by unloader 2")
  tab.click("Route T8")
  tab.click("Send T8 to pile B by unloader 2")
  tab.click("Run")
  wait(4100ms)
  tab.click("Send T6 to pile A by unloader 1")
  wait(800ms)
  tab.click("Start loading Indian Osprey")
  expect tab.texts(css("#ship-0 .state")) == ["Can't draw while T6 is filling pile A"]
  wait(4s)
  expect tab.texts(css("#ship-0 .state")) == ["Loading · 2,500 t aboard"]
  expect tab.texts(css(".stockpile .name"))[0] == "A · 79,205 t"
}

test "a ship can be moved to another pile" {
  tab = open_tab("/")
  tab.click("Load Indian Osprey from pile B")
  expect tab.texts(css("#ship-0 .badge")) == ["41,622 t short"]
  expect tab.texts(css("#ship-0 .gauge strong"))[0] == "59.89% (misses)"
  expect tab.texts(css("#ship-1 .badge")) == ["76,000 t short"]
}

test "a cargo's bands are as wide as their share of the ship" {
  set_time_limit(120s)
  tab = open_tab("/")

  // T1 has 20,592 t of the 79,000.
  expect (tab.attribute(css("#ship-0 .bands span", text: "T1"), "style") else "").contains("26.1%")
}

test "every card has its own ship's contract, cargo and verdict" {
  set_time_limit(120s)
  played = shift_at(each(Moment.all))
  (port, tab) = (played.port, open_with(played))
  in_port = port.ships.filter(ship => ship.sailed is none)
  expect tab.texts(css(".ships h3"))
    == (in_port + port.ships.filter(ship => ship.sailed is not none)).map(ship => ship.name)

  expected = forecast.of(port)
  for id, ship in port.ships {
    (card, hold, product) = ("#ship-{id}", port.stock.holds[id], ship.product)
    cargo = if ship.sailed is none { expected.ships[id].cargo } else { hold.lots }
    expect tab.texts(css("{card} hgroup p"))
      == ["{format.tons(hold.capacity)} of {product.label.lower_ascii()}"]
    expect tab.texts(css("{card} .caption"))
      == [if ship.sailed is none { "Expected cargo" } else { "Cargo" }]
    expect attributes(tab, "{card} .bands span", "data-tip") == cargo.map(lot => {
      "{format.tons(lot.tons)} from T{lot.train + 1}, {port.trains[lot.train].mine.label}"
    })

    expect attributes(tab, "{card} .bands span", "class") == cargo.map(lot => {
      train = port.trains[lot.train]
      "mine-{train.mine.name}{if train.has_result { "" } else { " striped" }}"
    })

    found = port.stock.blend(cargo)
    expect tab.texts(css("{card} .gauge strong"))
      == (found.map(known => readings(known, product, ["%", "%", "%"])) else ["–", "–", "–"])
    limits = readings(product.limits(), none, ["", "", ""])
    expect tab.texts(css("{card} .gauge small"))
      == ["min {limits[0]}", "max {limits[1]}", "max {limits[2]}"]

    short = hold.capacity - cargo.sum(lot => lot.tons)
    penalty = found.map(known => product.penalty(known, hold.capacity)) else 0
    verdict = if short > 0 {
      "{format.tons(short)} short"
    } else if penalty > 0 {
      "Off grade: {format.dollars(penalty)}"
    } else {
      "On grade"
    }

    expect tab.texts(css("{card} .badge")) == [verdict]
    expect tab.count(css("{card}.off-grade")) == if short == 0 and penalty > 0 { 1 } else { 0 }
  }
}

test "every card has the cost of its own ship's waiting, and of waiting for the lab" {
  set_time_limit(120s)
  played = shift_at(each(Moment.all))
  (port, tab) = (played.port, open_with(played))
  expected = forecast.of(port)
  for id, ship in port.ships {
    (rate, later) = (ship.dollars_per_hour, expected.future.ships[id])
    var lines: List<Text> = [
      "Waiting costs",
      "{format.dollars(rate)}/h",
      if ship.sailed is none { "So far" } else { "In all" },
      format.dollars(rate * ship.ticks_waited / 4),
    ]
    if ship.sailed is none and later.sailed is some(sails) {
      lines.extend([
        "By sailing, {ticks.label(sails)}",
        format.dollars(rate * later.ticks_waited / 4),
      ])
    }

    expect tab.texts(css("#ship-{id} .waiting div > *")) == lines

    cargo = expected.ships[id].cargo
    pending = cargo.filter(lot => not port.trains[lot.train].has_result)
    notes = tab.texts(css("#ship-{id} .lab"))
    if pending.is_empty() {
      expect notes
        == if cargo.is_empty() { [] } else { ["The lab has reported on all of this ore."] }
      continue
    }

    // The ship would start when it's first seen drawing in the forecast.
    due = pending.filter_map(lot => expected.future.trains[lot.train].lab_due()).max() else 0
    percent = (100 * pending.sum(lot => lot.tons)).ceil_div(cargo.sum(lot => lot.tons))
    var note = "{percent}% of the ore is an estimate until {ticks.label(due)}."
    next_draw = expected.future.history.first_where(
      span => span.job is :draw(drawer, _) and drawer == id and span.to > port.now
    )
    if later.sailed is not none and next_draw is some(span) and max(span.from, port.now) < due {
      cost = rate * (due - max(span.from, port.now)) / 4
      note += if forecast.after(port, [:hold(id)]) is some(held) and held.ships[id].cargo != cargo {
        " Stopping for the lab would give up {format.pile(ship.pile)}, which could change this cargo."
      } else if port.stock.holds[id].tons() == 0
          and port.ships.count(
            other => other.name != ship.name and other.sailed is none and other.arrives <= due
          ) >= 2 {
        " Waiting for the lab would add {format.dollars(cost)}, if a berth is still free."
      } else {
        " Waiting for the lab would add {format.dollars(cost)}."
      }
    }

    expect notes == [note]
  }
}

test "every card says what its ship is doing, and has the controls for that" {
  set_time_limit(120s)
  played = shift_at(each(Moment.all))
  (port, tab) = (played.port, open_with(played))
  for id, ship in port.ships {
    if ship.sailed is some(at) {
      expect tab.texts(css("#ship-{id} .state")) == ["Sailed {ticks.label(at)}"]
      expect tab.count(css("#ship-{id} .controls")) == 0
      continue
    }

    (letter, aboard) = (equipment.letter(ship.pile), port.stock.holds[id].tons())
    state = status.of_ship(port, port.jobs(), id)
    doing = match state {
      :at_sea => "At sea, due {ticks.label(ship.arrives)}"
      :behind_ship(other) => "Waiting for {port.ships[other].name} to finish with pile {letter}"
      :awaiting_trains(trains) => "Waiting for {format.list(trains.map(train => "T{train + 1}"))}"
      :needs_ore => "Waiting for more ore in pile {letter}"
      :needs_berth => "Waiting for a berth"
      :ready => "Ready to load"
      :locked_out(train) => "Can't draw while T{train + 1} is filling pile {letter}"
      :loading => "Loading"
      :pile_is_empty => "Stopped, since pile {letter} is empty"
      :rest_is_set_aside => "Stopped, since the rest of pile {letter} is set aside"
      :sailed => panic("it hasn't sailed")
    }

    expect tab.texts(css("#ship-{id} .state"))
      == [if aboard == 0 { doing } else { "{doing} · {format.tons(aboard)} aboard" }]
    expect tab.texts(css("#ship-{id} [aria-pressed='true']")) == [letter]
    button = "{if ship.is_cleared { "Stop" } else { "Start" }} loading"
    has_berth = ship.berth is not none or port.ships.count(other => other.berth is not none) < 2
    expect tab.texts(css("#ship-{id} .go")) == [button]
    expect tab.is_enabled("{button} {ship.name}") == (state != :at_sea and has_berth)

    var early = List<Text>()
    if state is :awaiting_trains(_)
        and forecast.after(port, [:start_loading(id)]) is some(ahead)
        and ahead.ships[id].tons_short == 0
        and port.stock.blend(ahead.ships[id].cargo) is some(found) {
      early.push("Starting now would give {levels(found, product: ship.product)}")
    }

    expect tab.texts(css("#ship-{id} .early")) == early
  }
}

test "a ship that's told to stop takes no more ore" {
  set_time_limit(120s)
  tab = open_at_bad_result()
  tab.click("Stop loading Indian Osprey")
  tab.click("Run")
  wait(850ms)
  expect tab.texts(css("#ship-0 .state")) == ["Ready to load · 40,000 t aboard"]
  expect tab.texts(css("#ship-0 .waiting dd"))[1] == "$1,200"
}

test "a card's buttons give orders for its own ship" {
  set_time_limit(120s)
  played = shift_at(:second_berth)
  id = played.port.ships.find_where(ship => ship.berth == 1) else panic("the berth is free")
  expect id > 0
  (name, tab) = (played.port.ships[id].name, open_with(played))
  for button in ["Stop loading {name}", "Load {name} from pile C", "Start loading {name}"] {
    tab.click(button)
  }

  expect orders_since(played, tab) == [:hold(id), :choose_pile(id, 2), :start_loading(id)]
}

test "only the level that misses its limit is marked, on a gauge and on one line" {
  tab = open_tab("/")
  expect tab.texts(css("#ship-0 .gauge.miss strong")) == ["0.095% (misses)"]
  tab.click("Route T7")
  expect tab.texts(css(".effect .miss"))[0] == "0.100 P (misses)"
}

test "a ship isn't given a price for stopping for the lab, if that would let a train onto its pile" {
  set_time_limit(120s)
  tab = open_tab("/")
  tab.click("Send T6 to pile A by unloader 1")
  run_on(tab)
  tab.click("Start loading Indian Osprey")
  estimate = "52% of the ore is an estimate until Mon 14:15."
  expect tab.texts(css("#ship-0 .lab")) == ["{estimate} Waiting for the lab would add $12,600."]

  // T7 comes at 10:15, and only stays out of the cargo while the ship keeps drawing.
  tab.click("Send T7 to pile A by unloader 1")
  expect tab.texts(css("#ship-0 .lab"))
    == ["{estimate} Stopping for the lab would give up pile A, which could change this cargo."]
}

fn gives_up(pile: Str) -> Text {
  "Stopping for the lab would give up pile {pile}, which could change this cargo."
}

test "a loading ship is warned even if stopping for the lab would add no waiting" {
  set_time_limit(120s)
  tab = open_with(planner_to(28, "Tue 11:45"))
  enter_result(tab, "T16", "Iron %", "64.71")
  for target in ["Ships", "Start loading Coral Venture"] { tab.click(target) }
  run_to(tab, "Tue 14:30")
  expect tab.texts(css("[aria-label='Coral Venture'] .lab"))
    == ["23% of the ore is an estimate until Tue 17:15. {gives_up("C")}"]
}

test "a loading ship that has its pile to itself is still given a price" {
  set_time_limit(120s)
  tab = open_with(planner_to(932, "Tue 04:45"))
  card = "[aria-label='Kashima Maru']"
  expect tab.texts(css("{card} .state"))[0].starts_with("Loading")
  expect tab.texts(css("{card} .lab"))[0].ends_with("Waiting for the lab would add $5,400.")
}

test "the price of stopping isn't cut by a wait for a train that would come after it" {
  set_time_limit(120s)
  var played = shift.Shift(1)
  played.run_until(played.port.ships[0].arrives)
  played.give_all([
    :route(8, equipment.Route { unloader: :one, pile: 0 }),
    :correct(8, grade.Grade { iron: 5800, silica: 360, phosphorus: 45 }),
    :start_loading(0),
  ])

  // Stopped or not, the ship empties pile A and then waits for T9, so all four hours are added.
  expect open_with(played).texts(css("#ship-0 .lab"))
    == ["27% of the ore is an estimate until Mon 13:00. Waiting for the lab would add $9,600."]
}

test "a loading ship is warned of another ship when either of them is topping up" {
  set_time_limit(120s)

  // Indian Osprey is topping up from Bohai Spirit's pile, and Bohai Spirit is waiting for it.
  tab = open_with(planner_to(12, "Mon 22:15"))
  expect tab.texts(css("[aria-label='Indian Osprey'] .lab"))[0].ends_with(gives_up("B"))

  // Ocean Banksia is about to come to its top-up, from Bohai Spirit's pile.
  later = open_with(planner_to(42, "Tue 01:00"))
  expect later.texts(css("[aria-label='Bohai Spirit'] .lab"))[0].ends_with(gives_up("A"))
}

// T11 has unloader 1 until the lab reports, so T9 wouldn't really get the pile.
test "a loading ship is warned of a train that's waiting for its pile, even behind another train" {
  set_time_limit(120s)
  tab = open_with(planner_to(65, "Mon 20:15"))
  card = "[aria-label='Southern Tern']"
  expect tab.texts(css("{card} .state"))[0].starts_with("Loading")
  expect tab.texts(css(":is(#train-8, #train-10) .route"))
    == ["Unloader 1 → pile A", "Unloader 1 → pile B"]
  expect tab.texts(css("{card} .lab"))
    == ["21% of the ore is an estimate until Mon 22:45. {gives_up("A")}"]
}

test "a loading ship is warned even if its cargo is short" {
  set_time_limit(120s)
  var played = shift.Shift(1)
  played.run_until(played.port.ships[0].arrives)
  played.give_all([:choose_pile(0, 1), :start_loading(0)])
  tab = open_with(played)
  expect not tab.has_text(css("#ship-0 .lab"), "for the lab")
  tab.click("Route T7")
  tab.click("Send T7 to pile B by unloader 1")
  expect tab.texts(css("#ship-0 .badge"))[0].ends_with("short")
  expect tab.texts(css("#ship-0 .lab"))[0].ends_with(gives_up("B"))
}

test "a loading ship is warned even if the lab won't report in time, until the shift is over" {
  set_time_limit(120s)
  var played = shift.Shift(1)
  route = equipment.Route { unloader: :one, pile: 0 }
  played.run_until(ticks.shift_end - 12)
  played.give(:route(5, route))
  played.run_until(ticks.shift_end - 1)
  played.give_all([:start_loading(0), :route(6, route)])
  tab = open_with(played)
  estimate = "27% of the ore is an estimate for the rest of the shift."
  expect tab.texts(css("#ship-0 .lab")) == ["{estimate} {gives_up("A")}"]
  run_on(tab)
  expect tab.texts(css("#ship-0 .lab")) == [estimate]
}

test "the price of waiting for the lab says when it supposes a free berth" {
  set_time_limit(120s)
  tab = open_with(planner_to(175, "Wed 10:15", adviser: :old_planner))
  expect tab.texts(css("[aria-label='Cape Heron'] .lab")) == [
    "14% of the ore is an estimate until Wed 13:45. Waiting for the lab would add $11,200, if a berth is still free.",
  ]

  // Bohai Spirit has ore aboard, so it keeps its berth. Southern Tern's wait would cost nothing.
  expect tab.texts(css("[aria-label='Bohai Spirit'] .lab"))
    == ["13% of the ore is an estimate until Wed 17:30. Waiting for the lab would add $9,600."]
  expect tab.texts(css("[aria-label='Southern Tern'] .lab"))
    == ["64% of the ore is an estimate until Wed 17:30."]
}

test "the price of waiting for the lab is flat when only one other ship is left" {
  set_time_limit(120s)
  tab = open_with(shift_at(:finished_off_grade))
  expect tab.texts(css("[aria-label='Ocean Banksia'] .lab"))
    == ["53% of the ore is an estimate until Wed 12:00. Waiting for the lab would add $21,000."]
}

// The result is due at tick 20, so a rival comes just before it, with it or just after.
type Near = Int where 19 <= it <= 21
type Rival = here | due(Near) | sailed
type Progress = waiting | told_to_load | has_ore

test "a price is flat just when the ship has a berth after the wait, whoever else was started" (
  rivals: (Rival, Rival, Rival),
  progress: Progress,
) {
  var port = empty_port()
  stack(edit port, :karri, 40_000, 0)
  add_ship(edit port, :standard, 30_000, 0)
  for rival in [rivals.0, rivals.1, rivals.2] {
    add_ship(edit port, :standard, 30_000, 1, due: if rival is :due(at) { at } else { 0 })
    if rival == :sailed { port.ships[port.ships.size - 1].sailed = port.now }
  }

  if progress != :waiting { orders.give(edit port, :start_loading(0)) }
  if progress == :has_ore { run(edit port, 1) }
  quote = lab_wait.of(port, forecast.of(port), 0) else panic("every result is in")

  // The rivals' pile is empty, so one that gets a berth stays there.
  orders.give(edit port, :hold(0))
  run(edit port, quote.last_due - port.now)
  for id in 1..port.ships.size {
    _ = orders.give(edit port, :start_loading(id)) catch _ {}
  }

  has_berth = orders.refusal(port, :start_loading(0)) is none
  price = if progress == :has_ore { "$19,000" } else { "$20,000" }
  expect words.lab_price(quote, progress != :waiting)
    == " Waiting for the lab would add {price}{if has_berth { "" } else { ", if a berth is still free" }}."
}

test "ore that's still being tipped when the shift ends isn't said to have been reported on" {
  set_time_limit(120s)
  var played = shift.Shift(1)
  played.run_until(ticks.shift_end - 4)
  played.give(:route(5, equipment.Route { unloader: :one, pile: 0 }))
  tab = open_with(played)

  // An hour of T6 is 8,000 t, on top of the 60,407 t that the lab has reported on.
  expect tab.texts(css("#ship-0 .lab"))
    == ["12% of the ore is an estimate for the rest of the shift."]
}

test "once the shift is over, no ship can be started, stopped or given another pile" {
  set_time_limit(120s)
  var played = shift.Shift(1)
  played.run_until(ticks.shift_end - 1)
  played.give(:start_loading(0))
  tab = open_with(played)
  expect tab.count(css(".ship .controls button")) == 25
  expect tab.count(css(".ship .controls button:disabled")) == 0
  run_on(tab)
  expect tab.is_disabled("Stop loading Indian Osprey")
  expect tab.count(css(".ship .controls button:disabled")) == 25
}

test "once the shift is over, a card doesn't advise starting its ship or changing its pile" {
  set_time_limit(120s)
  var played = shift.Shift(1)
  route = equipment.Route { unloader: :one, pile: 0 }
  played.give(:route(5, route))
  played.run_until(ticks.shift_end - 1)
  played.give(:route(6, route))
  played.give(:correct(0, grade.Grade { iron: 5000, silica: 300, phosphorus: 50 }))
  tab = open_with(played)
  no_help = "No corrective train was found that would pay."
  expect tab.texts(css("#ship-0 .no-help")) == ["{no_help} Try another pile, or take the penalty."]
  expect tab.is_visible(css("#ship-0 .early"))
  run_on(tab)
  expect tab.texts(css("#ship-0 .no-help")) == [no_help]
  expect not tab.is_visible(css("#ship-0 .early"))
}
