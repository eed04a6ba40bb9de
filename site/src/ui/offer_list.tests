import test_tabs { BrowserTab, css, open_tab }
import ../costs
import ../equipment { Route }
import ../forecast
import ../grade { Grade }
import ../moves { planner_to }
import ../port { Port }
import ../shift { Shift }
import ./moments { Moment, ids, levels, open_with, orders_since, readings, shift_at }
import ./playing { clock, open_at_bad_result, run_on, take_suggestions }
import ./format
import ../ticks

with test_tabs

test "a corrective train does what it was said to" {
  set_time_limit(120s)
  tab = open_at_bad_result()

  // T9 comes at 15:00 and takes 11 ticks, which holds the ship for 19. Its 20,332 t at 64.58% lift
  // the 41,705 t that are left to 62.28%, and the ship takes 39,000 t of that.
  expect tab.texts(css("#ship-0 .what"))[0] == "Stop loading, and add T9 from Mt Karri"
  expect tab.texts(css("#ship-0 .offer .levels"))[0] == "61.71 Fe 3.82 SiO₂ 0.087 P"
  expect tab.texts(css("#ship-0 .sums"))[0]
    == "$0 in fees, $11,400 more waiting. Saves $137,120, but a later ship may need this ore."
  expect tab.is_visible(css("#ship-0 h4 + .offer .primary"))

  tab.click("Send T9 from Mt Karri for Indian Osprey")
  expect tab.texts(css("#ship-0 .state")) == ["Waiting for T9 · 40,000 t aboard"]
  expect tab.texts(css("#ship-0 .gauge strong"))[0] == "61.71%"
  expect tab.count(css("#ship-0 .offer")) == 0

  run_on(tab)
  expect clock(tab) == "Mon 17:45"
  expect tab.texts(css("#ship-0 .waiting dd"))[1] == "$11,400"
  tab.click("Start loading Indian Osprey")
  while not tab.has_text(css("#ship-0 .state"), "Sailed") { run_on(tab) }
  expect tab.texts(css("#ship-0 .state")) == ["Sailed Mon 21:45"]
  expect tab.texts(css("#ship-0 .badge")) == ["On grade"]
}

test "a double click sends one corrective train" {
  set_time_limit(120s)
  tab = open_at_bad_result()
  tab.double_click("Send T9 from Mt Karri for Indian Osprey")
  expect tab.texts(css(".train .route")) == ["Unloader 2 → pile B", "Unloader 1 → pile A"]
}

test "a short cargo is offered the train that finishes it, with the wait for that" {
  set_time_limit(120s)
  tab = open_tab("/")
  run_on(tab)

  // It's 09:00, so the ship waits 11 ticks while T6 unloads, and then loads for 32.
  expect tab.texts(css("#ship-0 .what"))[0] == "Add T6 from Wattle Creek"
  expect tab.texts(css("#ship-0 .sums"))[0]
    == "$0 in fees. Sails Mon 19:45, after $6,600 of waiting. The cargo would be on grade."
}

test "an offer names the other ship that it would complete off grade, outside its saving" {
  set_time_limit(120s)
  tab = open_with(shift_at(:completes_another))
  card = "[aria-label='Iron Petrel']"
  expect tab.texts(css("{card} .badge")) == ["Off grade: $90,000"]
  expect tab.texts(css("{card} .what"))[0]
    == "Stop loading, and add an extra 18,000 t from Wattle Creek"
  other = "It would complete Timor Dawn's cargo off grade, with a penalty of $611,200."
  expect tab.texts(css("{card} .sums")) == [
    "$30,000 in fees, $15,000 more waiting. Saves $45,000. {other}",
    "$42,000 in fees, $15,900 more waiting. Saves $32,100. {other}",
  ]
  expect tab.count(css("{card} .offer .primary")) == 0
}

test "an offer to finish a cargo names another that it would complete off grade too" {
  set_time_limit(120s)

  // Kashima Maru takes all but 1,000 t from pile B, and then queues for pile A.
  var played = Shift(1)
  route = Route { unloader: :one, pile: 1 }
  poor = Grade { iron: 5000, silica: 300, phosphorus: 50 }
  played.give_all([:route(6, route), :route(7, route), :correct(6, poor)])
  played.run_until(140)
  played.give(:start_loading(1))
  played.run_until(170)
  played.give_all([:hold(1), :choose_pile(1, 0)])

  tab = open_with(played)
  expect tab.texts(css("#ship-1 .badge")) == ["1,000 t short"]
  expect tab.texts(css("#ship-0 .sums"))[0].ends_with(
    "The cargo would be on grade. It would complete Kashima Maru's cargo off grade, with a penalty of $544,160."
  )
  tab.click(css("#ship-0 h4 + .offer button"))

  // It's 308 steps low in iron, which is $7.16 on each of 76,000 t.
  expect tab.texts(css("#ship-1 .gauge strong"))[0] == "58.52% (misses)"
  expect tab.texts(css("#ship-1 .badge")) == ["Off grade: $544,160"]
}

test "two offers that finish a cargo off grade each give its penalty" {
  set_time_limit(120s)
  tab = open_with(shift_at(:finished_off_grade))
  card = "[aria-label='Iron Petrel']"
  expect tab.texts(css("{card} .what")) == [
    "Add an extra 18,000 t from Mt Karri and an extra 18,000 t from Mt Karri",
    "Add an extra 18,000 t from Dingo Range and an extra 18,000 t from Dingo Range",
  ]

  // The trains come together, so the second waits nine ticks for the first.
  same = "$60,000 in fees. Sails Wed 22:15, after $6,000 of waiting. "
    + "It would add $2,700 of waiting for other ships and trains."
  expect tab.texts(css("{card} .sums")) == [
    "{same} The cargo would be off grade, with a penalty of $101,120.",
    "{same} The cargo would be off grade, with a penalty of $521,400.",
  ]
}

test "an offer that finishes a cargo on grade says so" {
  set_time_limit(120s)
  tab = open_with(planner_to(1, "Tue 01:30", adviser: :old_planner))
  card = "[aria-label='Bohai Spirit']"
  expect tab.texts(css("{card} .what"))[0]
    == "Add T13 from Wattle Creek and an extra 18,000 t from Mt Karri"
  expect tab.texts(css("{card} .sums"))[0]
    == "$30,000 in fees. Sails Tue 15:30, after $900 of waiting. The cargo would be on grade."
}

fn trains_in(port: Port, offer: Offer) -> Text {
  names = offer.remedy.sources().map(source => match source {
    :timetabled(train) => "T{train + 1} from {port.trains[train].mine.label}"
    :extra(mine, consist) => "an extra {format.tons(consist.tons)} from {mine.label}"
  })

  names.join(" and ")
}

fn sums(offer: Offer, is_off_grade: Bool) -> Text {
  fees = "{format.dollars(offer.fees)} in fees"
  if not is_off_grade {
    sails = ticks.label(offer.outlook.sails else panic("it never sails"))
    penalty = offer.outlook.penalty
    verdict = if penalty == 0 {
      "on grade"
    } else {
      "off grade, with a penalty of {format.dollars(penalty)}"
    }

    added = if offer.added_waiting > 0 {
      " It would add {format.dollars(offer.added_waiting)} of waiting for other ships and trains."
    } else {
      ""
    }

    return "{fees}. Sails {sails}, after {format.dollars(offer.outlook.waiting_cost)} of waiting.{added} The cargo would be {verdict}."
  }

  amount = format.dollars(offer.saving.abs())
  worth = if offer.saving > 0 { "Saves {amount}" } else { "Costs {amount} more than it saves" }
  warning = if offer.takes_needed_ore { ", but a later ship may need this ore" } else { "" }
  left = offer.outlook.penalty
  remains = if left > 0 { " A penalty of {format.dollars(left)} would remain." } else { "" }
  "{fees}, {format.dollars(offer.added_waiting)} more waiting. {worth}{warning}.{remains}"
}

fn others(port: Port, offer: Offer) -> Text {
  var said = ""
  for at, other in offer.other_penalties {
    said += if at == 0 { " It would complete " } else { ", and " }
    said += "{port.ships[other.ship].name}'s cargo off grade, with a penalty of {format.dollars(other.dollars)}"
  }

  if not said.is_empty() { said += "." }
  for at, other in offer.raised_penalties {
    said += if at == 0 { " It would raise " } else { ", and " }
    said += "{port.ships[other.ship].name}'s penalty to {format.dollars(other.dollars)}"
  }

  if offer.raised_penalties.is_empty() { said } else { "{said}." }
}

fn owners(port: Port, offer: Offer) -> Text {
  [:top_up(_, pile, _)] = offer.orders else return ""
  names =
    port.ships.filter(ship => ship.sailed is none and ship.pile == pile).map(ship => ship.name)
  if names.is_empty() { "" } else { " That's {names.join("'s and ")}'s own pile." }
}

test "every offer is shown with its own trains, grade and sums" {
  set_time_limit(120s)
  played = shift_at(each(Moment.all))
  (port, tab) = (played.port, open_with(played))
  expected = forecast.of(port)
  for id, ship in port.ships {
    shown = advice.offers_for(port, expected, id)
    is_off_grade = expected.ships[id].is_off_grade()
    verb = if ship.is_cleared { "Stop loading, and add" } else { "Add" }
    expect tab.texts(css("#ship-{id} .what")) == shown.map(offer => match offer.orders {
      [:top_up(_, pile, tons)] => "Top up with {format.tons(tons)} from {format.pile(pile)}"
      else => "{verb} {trains_in(port, offer)}"
    })

    expect tab.texts(css("#ship-{id} .offer .levels"))
      == shown
        .filter_map(offer => offer.outlook.grade)
        .map(found => levels(found, product: ship.product))
    expect tab.texts(css("#ship-{id} .sums"))
      == shown.map(offer => sums(offer, is_off_grade) + others(port, offer) + owners(port, offer))
    has_top_up = shown.any(offer => offer.remedy is :top_up(_))
    correct = if has_top_up { "To correct the cargo" } else { "Corrective trains" }
    heading = if is_off_grade { correct } else { "To finish the cargo" }
    expect tab.texts(css("#ship-{id} h4")) == if shown.is_empty() { [] } else { [heading] }

    // Only the first offer is urged, and only if it pays or is a top-up that adds no waiting.
    is_urged = shown.first() is some(best)
      and if is_off_grade {
        has_top_up or best.net_gain > 0
      } else {
        has_top_up and best.added_waiting <= 0
      }

    expect tab.count(css("#ship-{id} .offer .primary")) == if is_urged { 1 } else { 0 }
    expect tab.is_visible(css("#ship-{id} h4 + .offer .primary")) == is_urged
    expect tab.is_visible(css("#ship-{id} .no-help"))
      == (is_off_grade and shown.is_empty() and ship.sailed is none)
  }
}

test "each offer's button sends that offer, and its fees go on the bill" {
  set_time_limit(120s)
  played = shift_at(:costly_offer)
  port = played.port
  expected = forecast.of(port)
  ship = expected.ships.find_where(outlook => outlook.is_off_grade()) else panic("all on grade")
  offer = advice.offers_for(port, expected, ship)[each(0, 1, 2)]
  tab = open_with(played)
  what = match offer.orders {
    [:top_up(_, pile, tons)] => "Take {format.tons(tons)} from {format.pile(pile)}"
    else => "Send {trains_in(port, offer)}"
  }

  tab.click("{what} for {port.ships[ship].name}")
  expect orders_since(played, tab) == offer.orders
  expect tab.texts(css(".spent strong"))
    == [format.dollars(costs.so_far(port).total() + offer.fees)]
  found = offer.outlook.grade else panic("no cargo")
  expect tab.texts(css("#ship-{ship} .gauge strong"))
    == readings(found, port.ships[ship].product, ["%", "%", "%"])
}

fn verdicts(tab: BrowserTab) -> List<Text> {
  ids(5).map(id => tab.texts(css("#ship-{id} .badge"))[0])
}

fn penalty_in(verdict: Str) -> Int {
  figure = verdict.strip_prefix("Off grade: $") else return 0
  figure.replace(",", "").to_int() else panic("it isn't a sum")
}

// This goes by the page alone, so it doesn't matter which kind of offer it is, or whose cargo.
test "no penalty appears, rises or stays on an offer's own cargo, unless the offer gave it" {
  set_time_limit(120s)
  tab = open_with(shift_at(each(Moment.all)))
  before = verdicts(tab)
  for ship in ids(5) {
    for at, said in tab.texts(css("#ship-{ship} .sums")) {
      tab.click(css("#ship-{ship} .offer:nth-of-type({at + 1}) button"))
      for id, verdict in verdicts(tab) {
        was_short = before[id].ends_with("short")
        if verdict.strip_prefix("Off grade: ") is some(penalty) {
          if was_short {
            expect said.contains("a penalty of {penalty}")
          } else if id == ship {
            expect said.contains("A penalty of {penalty} would remain.")
          } else {
            expect said.contains("'s penalty to {penalty}")
              == (penalty_in(verdict) > penalty_in(before[id]))
          }
        }

        if id == ship and was_short {
          expect said.contains("be on grade") == (verdict == "On grade")
        }
      }

      tab.click("Undo")
    }
  }
}

// advice.tests sets these sums beside the bill, so what's left is that the page gives them.
test "no offer of any kind adds fees or waiting unsaid, and one that's urged is worth its waiting" {
  set_time_limit(120s)
  played = shift_at(each(Moment.all))
  (port, tab) = (played.port, open_with(played))
  expected = forecast.of(port)
  for ship in ids(5) {
    for at, offer in advice.offers_for(port, expected, ship) {
      said = tab.texts(css("#ship-{ship} .sums"))[at]
      expect said.starts_with("{format.dollars(offer.fees)} in fees")
      if offer.added_waiting <= 0 { continue }
      added = format.dollars(offer.added_waiting)
      expect said.contains("{added} more waiting") or said.contains("add {added} of waiting")
      if tab.is_visible(css("#ship-{ship} .offer:nth-of-type({at + 1}) .primary")) {
        expect expected.ships[ship].is_off_grade() and offer.net_gain > 0
      }
    }
  }
}

test "an offer that leaves its cargo off grade gives the penalty that would remain" {
  set_time_limit(120s)
  tab = open_with(shift_at(:penalty_remains))
  card = "[aria-label='Southern Tern']"
  expect tab.texts(css("{card} .what")) == ["Add an extra 12,000 t from Mt Karri"]
  expect tab.texts(css("{card} .sums"))[0]
    .ends_with("Saves $1,140. A penalty of $109,020 would remain.")
}

test "an offer names another complete cargo whose penalty it would raise" {
  set_time_limit(120s)

  // Indian Osprey's pile is too high in phosphorus, and Kashima Maru needs its iron for a top-up.
  var played = Shift(1)
  played.give_all([
    :route(5, Route { unloader: :one, pile: 0 }),
    :route(6, Route { unloader: :one, pile: 0 }),
    :route(7, Route { unloader: :two, pile: 1 }),
    :correct(0, Grade { iron: 6450, silica: 300, phosphorus: 130 }),
    :correct(2, Grade { iron: 5500, silica: 360, phosphorus: 45 }),
    :top_up(1, 0, 20_000),
  ])
  tab = open_with(played)
  expect tab.texts(css("#ship-1 .badge")) == ["Off grade: $158,080"]
  expect tab.texts(css("#ship-0 .sums"))[0]
    == "$18,000 in fees, $1,800 more waiting. Saves $73,480. It would raise Kashima Maru's penalty to $159,600."
  tab.click(css("#ship-0 h4 + .offer button"))
  expect tab.texts(css("#ship-1 .badge")) == ["Off grade: $159,600"]
}

test "a top-up from a pile that's no ship's comes before the trains, and doesn't stop the ship" {
  set_time_limit(120s)
  played = planner_to(4, "Wed 01:00", adviser: :old_planner)
  (tab, card) = (open_with(played), "[aria-label='Coral Venture']")
  expect tab.texts(css("{card} .badge")) == ["Off grade: $113,880"]
  expect tab.texts(css("{card} .what"))[0] == "Top up with 11,000 t from pile C"
  expect tab.texts(css("{card} .offer .levels"))[0] == "60.05 Fe 4.07 SiO₂ 0.070 P"
  said = tab.texts(css("{card} .sums"))
  expect said.size == 3 and said[0] == "$0 in fees, $0 more waiting. Saves $113,880."
  expect said[1].contains("Saves $83,880") and said[2].contains("Saves $67,080")
  expect tab.texts(css("{card} .offer .primary")) == ["Take"]

  tab.double_click("Take 11,000 t from pile C for Coral Venture")
  expect orders_since(played, tab) is [:top_up(_, 2, 11_000)]
  expect tab.texts(css("{card} .state"))[0].starts_with("Loading")
  expect tab.texts(css("{card} .badge")) == ["On grade"]
  expect tab.texts(css("{card} .waiting dt")).last() == "By sailing, Wed 05:00"
}

test "a top-up names the ship whose own pile it would come from" {
  set_time_limit(120s)
  tab = open_with(planner_to(33, "Mon 06:30", adviser: :old_planner))
  card = "[aria-label='Iron Petrel']"
  expect tab.texts(css("{card} .what"))[0] == "Top up with 8,000 t from pile B"
  expect tab.texts(css("{card} .offer .levels"))[0] == "60.09 Fe 4.59 SiO₂ 0.070 P"
  expect tab.texts(css("{card} .sums"))[0]
    .ends_with("Saves $114,000. That's Southern Tern's own pile.")
}

test "an offer says when it would replace the ship's top-up" {
  set_time_limit(120s)
  var played = planner_to(33, "Mon 06:30", adviser: :old_planner)
  played.give(:top_up(0, 1, 1000))
  expect open_with(played).texts(css("#ship-0 .what"))[0]
    == "Replace the top-up with 8,000 t from pile B"
}

test "a short cargo is offered a top-up, unless a train would finish it on grade with no fees" {
  set_time_limit(120s)
  tab = open_with(planner_to(26, "Tue 22:45", adviser: :old_planner))
  card = "[aria-label='Coral Venture']"
  expect tab.texts(css("{card} .badge")) == ["16,962 t short"]
  expect tab.texts(css("{card} .what"))[0] == "Top up with 19,000 t from pile B"
  expect tab.texts(css("{card} .offer .levels"))[0] == "62.14 Fe 3.54 SiO₂ 0.085 P"
  said = tab.texts(css("{card} .sums"))
  expect said[0].starts_with("$0 in fees. Sails Wed 12:45,") and said[0].contains("be on grade.")
  expect said[1].starts_with("$30,000 in fees.")
  expect tab.texts(css("{card} .offer .primary")) == ["Take"]

  expect open_with(Shift(1)).texts(css("#ship-0 .what"))[0] == "Add T6 from Wattle Creek"
}

test "an offer to finish a cargo gives the waiting that it would cause, and then isn't urged" {
  set_time_limit(120s)
  tab = open_with(planner_to(857, "Mon 11:00"))
  take_suggestions(tab)
  card = "[aria-label='Iron Petrel']"
  expect tab.texts(css("{card} .what"))[0] == "Top up with 3,000 t from pile A"
  [top_up, first, second] = tab.texts(css("{card} .sums"))[..] else panic("there are three offers")
  expect top_up
    == "$0 in fees. Sails Tue 01:15, after $0 of waiting. "
      + "It would add $55,300 of waiting for other ships and trains. "
      + "The cargo would be on grade. That's Kashima Maru's and Southern Tern's own pile."
  for train in [first, second] {
    expect train.starts_with("$18,000 in fees.")
    expect train.contains("of waiting. It would add $300 of waiting for other ships and trains.")
  }

  expect tab.count(css("{card} .offer .primary")) == 0
}

test "an offer to finish a cargo says nothing of others' waiting if it adds none" {
  expect open_tab("/").texts(css("#ship-0 .sums"))[0]
    == "$0 in fees. Sails Mon 17:00, after $0 of waiting. The cargo would be on grade."
}

test "an offer to finish a cargo names one that's on grade, if it would put that off grade" {
  set_time_limit(120s)
  tab = open_with(planner_to(12, "Mon 15:15"))
  (card, other) = ("[aria-label='Bohai Spirit']", "[aria-label='Indian Osprey']")
  expect tab.texts(css(":is({other}, {card}) .badge")) == ["On grade", "25,829 t short"]
  trains = "T9 from Dingo Range and an extra 18,000 t from Wattle Creek"
  expect tab.texts(css("{card} .what"))[0] == "Add {trains}"
  expect tab.texts(css("{card} .sums"))[0]
    == "$30,000 in fees. Sails Tue 06:30, after $3,500 of waiting. The cargo would be on grade. "
      + "It would raise Indian Osprey's penalty to $88,480."
  expect tab.count(css("{card} .offer .primary")) == 0
  tab.click("Send {trains} for Bohai Spirit")
  expect tab.texts(css("{other} .badge")) == ["Off grade: $88,480"]
}

test "a top-up that corrects a cargo is urged although it adds waiting, and no train under it is" {
  set_time_limit(120s)
  tab = open_with(planner_to(5, "Mon 11:45"))
  card = "[aria-label='Southern Tern']"
  expect tab.texts(css("{card} .badge")) == ["Off grade: $82,160"]
  expect tab.texts(css("{card} .what"))[0] == "Top up with 2,000 t from pile B"
  expect tab.texts(css("{card} .sums"))[0]
    == "$0 in fees, $2,700 more waiting. Saves $79,460. That's Pacific Jarrah's own pile."
  expect tab.texts(css("{card} .offer button")) == ["Take", "Send", "Send"]
  expect tab.texts(css("{card} .offer .primary")) == ["Take"]
}

test "a top-up that would cut the waiting saves more than the penalty" {
  set_time_limit(120s)
  tab = open_with(planner_to(155, "Wed 07:30"))
  card = "[aria-label='Cape Heron']"
  expect tab.texts(css("{card} .badge")) == ["Off grade: $150,480"]
  expect tab.texts(css("{card} .what"))[0] == "Top up with 11,000 t from pile D"
  expect tab.texts(css("{card} .sums"))[0]
    == "$0 in fees, −$3,000 more waiting. Saves $153,480. That's Southern Tern's own pile."
  expect tab.texts(css("{card} .offer .primary")) == ["Take"]
}
