import test_tabs { css, open_blank_tab, open_tab, wait }
import ../equipment { Route }
import ../grade { Grade }
import ../shift { Shift }
import ../ticks
import ./moments { open_with }
import ./playing { clock, enter_result, run_on }

with test_tabs

test "the planner can play a whole shift on the page" {
  set_time_limit(300s)
  tab = open_tab("/")
  tab.click("3×")
  tab.click("Let the planner drive")
  wait(60s)
  expect tab.texts(css("#report-title")) == ["5 of 5 cargoes sailed on grade"]
  expect tab.texts(css(".verdict")) == ["You matched the planner."]
  expect tab.is_disabled("Run")

  tab.click("Next shift")
  wait(2s)
  expect clock(tab) == "Mon 06:00" and not tab.is_checked("Let the planner drive")
}

test "the report sets each cost beside the planner's" {
  set_time_limit(120s)
  var played = planner.play(1)
  par = costs.so_far(played.port)

  // Calling an extra train at the very end wastes its $18,000 fee.
  played.give(:call_extra(:karri, :short))
  tab = open_with(played)
  expect tab.texts(css(".verdict")) == ["The planner spends $18,000 less."]
  lines = [par.ships_waiting, par.trains_waiting, par.extra_trains, par.penalties, par.total()]
  expect tab.texts(css("dd.par")) == lines.map(amount => "Planner: ${amount.with_commas()}")
  expect tab.texts(css("dd.yours"))[2] == "You: ${(par.extra_trains + 18_000).with_commas()}"
}

test "a result that comes after a ship has sailed changes its verdict and the bill" {
  set_time_limit(120s)
  tab = open_with(planner.play(1))
  enter_result(tab, "T4", "Iron %", "50")
  expect tab.texts(css("#report-title")) != ["5 of 5 cargoes sailed on grade"]
  expect tab.has_text(css(".verdict"), "Some lab results were entered by hand.")
  expect tab.texts(css("dd.yours"))[3] != "You: $0"
  tab.click("Ships")
  expect tab.has_text(css("#ship-0 .badge"), "Off grade")
}

test "a shift that runs out of time isn't compared with the planner's" {
  set_time_limit(120s)
  var played = Shift(1)
  played.run_until(9999)
  tab = open_with(played)
  expect tab.texts(css("#report-title")) == ["0 of 5 cargoes sailed on grade"]
  expect tab.texts(css(".verdict")) == ["Time ran out with 5 ships still to load."]

  par = costs.so_far(planner.play(1).port)
  lines = [par.ships_waiting, par.trains_waiting, par.extra_trains, par.penalties, par.total()]
  expect tab.texts(css("dd.par")) == lines.map(amount => "Planner: ${amount.with_commas()}")

  // The ships waited 564, 506, 474, 394 and 360 ticks, at $600, $700, $900, $900 and $600 a tick.
  trains = played.port.trains[5..].sum(train => 300 * (played.port.now - train.arrives))
  expect tab.texts(css("dd.yours"))
    == [1_689_800, trains, 0, 0, 1_689_800 + trains].map(amount => "You: ${amount.with_commas()}")
}

test "the report counts a cargo that's off grade, and draws each cost to scale" {
  set_time_limit(120s)
  played = planner.play(3)
  bill = costs.so_far(played.port)
  tab = open_with(played)
  expect tab.texts(css("#report-title")) == ["4 of 5 cargoes sailed on grade"]
  expect tab.texts(css(".report dt"))
    == ["Ships waiting", "Trains waiting", "Extra trains", "Penalties", "Total"]
  lines = [bill.ships_waiting, bill.trains_waiting, bill.extra_trains, bill.penalties, bill.total()]
  expect tab.texts(css("dd.yours")) == lines.map(amount => "You: ${amount.with_commas()}")
  expect tab.texts(css("dd.par")) == lines.map(amount => "Planner: ${amount.with_commas()}")
  expect tab.attribute(css(".line:nth-child(5) .yours i"), "style") == "width: 70%;"
}

test "a shift that costs less than the planner's says by how much, and can be tried again" {
  set_time_limit(120s)
  var played = planner.play(3)
  par = costs.so_far(played.port)
  for id in 0..played.port.trains.size {
    played.give(:correct(id, Grade { iron: 7000, silica: 0, phosphorus: 0 }))
  }

  tab = open_with(played)
  expect tab.texts(css(".verdict")) == [
    "You beat the planner by ${par.penalties.with_commas()}. Some lab results were entered by hand.",
  ]
  expect tab.texts(css(".line:nth-child(4) dd"))
    == ["You: $0", "Planner: ${par.penalties.with_commas()}"]
  expect tab.attribute(css(".line:nth-child(4) .yours i"), "style") == "width: 0%;"
  expect tab.attribute(css(".line:nth-child(5) .par i"), "style") == "width: 70%;"

  tab.click("Try this one again")
  expect tab.texts(css("h1 small")) == ["Shift 3"] and clock(tab) == "Mon 06:00"
}

test "a save whose ship was started after time ran out opens at the report" {
  set_time_limit(120s)
  tab = open_blank_tab()
  tab.store(
    :local,
    "shift",
    `{"number":1,"now":640,"given":[{"at":640,"order":{"start_loading":0}}]}`,
  )
  tab.visit("/")
  expect clock(tab) == "Sun 06:00" and tab.texts(css("dd.yours"))[4] == "You: $4,135,100"
  expect tab.texts(css(".bulletin p")) == ["The shift is over."]
}

test "a cargo is said to be billed on estimates, until its last result is entered" {
  set_time_limit(120s)
  var played = Shift(1)
  played.run_until(ticks.shift_start + 3 * ticks.per_hour)
  played.give(:start_loading(0))
  played.run_until(ticks.shift_end - 6 * ticks.per_hour)
  tab = open_with(played)
  expect clock(tab) == "Sun 00:00"
  tab.click("Send T6 to pile A by unloader 1")
  while tab.is_enabled("Run") { run_on(tab) }

  expect tab.texts(css("#ship-0 .state")) == ["Sailed Sun 04:45"]
  expect tab.texts(css("#ship-0 .badge")) == ["Off grade: $131,140"]
  expect tab.texts(css("dd.yours"))[4] == "You: $4,236,240"
  ran_out = "Time ran out with 4 ships still to load."
  expect tab.texts(css(".verdict")) == ["{ran_out} 1 cargo is billed on estimates."]
  expect tab.is_disabled("Start loading Kashima Maru")
  expect tab.is_disabled("Load Kashima Maru from pile C")

  // This puts the cargo on grade, which takes its penalty off the bill.
  enter_result(tab, "T6", "Iron %", "62")
  expect tab.texts(css(".verdict")) == ["{ran_out} Some lab results were entered by hand."]
  expect tab.texts(css("dd.yours"))[4] == "You: $4,105,100"
}

test "each cargo that has sailed on estimates is counted, and not one that's still in port" {
  set_time_limit(120s)
  (ticks_left, said) = each((24, "2 cargoes are"), (20, "1 cargo is"))

  // Both ships take what their piles have, and then wait for one more train each.
  var played = Shift(1)
  to_b = Route { unloader: :two, pile: 1 }
  played.give(:route(6, to_b))
  played.run_until(200)
  played.give_all([:start_loading(0), :start_loading(1)])
  played.run_until(ticks.shift_end - ticks_left)
  played.give_all([:route(5, Route { unloader: :one, pile: 0 }), :route(7, to_b)])
  played.run_until(ticks.shift_end)
  expect played.port.stock.holds[1].lots.any(lot => lot.train == 7)
  expect open_with(played).texts(css(".verdict"))[0].ends_with(". {said} billed on estimates.")
}

test "the shift after the last is the first" {
  set_time_limit(120s)
  tab = open_with(planner.play(9999))
  expect clock(tab) == "Wed 20:45" and tab.texts(css(".spent strong")) == ["$244,000"]
  expect tab.texts(css("#report-title")) == ["4 of 5 cargoes sailed on grade"]
  tab.click("Next shift")
  expect tab.texts(css("h1 small")) == ["Shift 1"] and clock(tab) == "Mon 06:00"
}
