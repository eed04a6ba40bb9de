import test_tabs { css, open_tab, wait }
import ./ui/playing { clock, osprey, run_on }

with test_tabs

test "the clock runs, pauses and speeds up" {
  tab = open_tab("/")
  expect tab.texts(css("time")) == ["Mon 06:00"]
  tab.click("Run")
  wait(850ms)
  tab.click("Pause")
  wait(5s)
  expect tab.texts(css("time")) == ["Mon 06:30"]
  tab.click("3×")
  tab.click("Run")
  wait(420ms)
  expect tab.texts(css("time")) == ["Mon 07:15"]
}

test "the keys route a train, undo it, run the clock and open the help" {
  tab = open_tab("/")
  tab.press("s")
  expect tab.texts(css("#train-5 .route")) == ["Unloader 1 → pile A"]
  tab.press("ctrl+z")
  expect tab.count(css("#train-5 .route")) == 0
  tab.press("r")
  expect tab.is_visible("Pause")
  tab.press("?")
  expect tab.is_visible("Unloader 2 reaches piles B to D, at 6,000 t/h.")
  tab.click("Got it")
  expect tab.is_visible("Run")
}

test "the example in README.md runs as shown" {
  set_time_limit(120s)
  tab = open_tab("/")
  expect clock(tab) == "Mon 06:00" and osprey(tab, ".badge") == ["18,593 t short"]
  expect tab.is_visible("Suggested: pile A by unloader 1.")
  tab.click("Send T6 to pile A by unloader 1")
  expect osprey(tab, ".badge") == ["On grade"] and osprey(tab, ".gauge strong")[0] == "61.90%"
  for _ in 0..2 { tab.press("s") }
  expect tab.texts(css(":is(#train-6, #train-7) .route"))
    == ["Unloader 1 → pile B", "Unloader 1 → pile B"]

  run_on(tab)
  expect clock(tab) == "Mon 09:00"
  expect tab.is_visible("Indian Osprey can load now, or wait for the lab.")
  expect osprey(tab, ".lab")
    == ["52% of the ore is an estimate until Mon 14:15. Waiting for the lab would add $12,600."]
  tab.click("Start loading Indian Osprey")

  run_on(tab)
  expect clock(tab) == "Mon 13:00"
  expect tab.has_text(css(".bulletin .result"), "T4 has 58.65% iron, not 61.53%.")
  expect osprey(tab, ":is(.badge, .state)") == ["Off grade: $148,520", "Loading · 40,000 t aboard"]
  expect osprey(tab, ".what")[0] == "Stop loading, and add T9 from Mt Karri"
  expect osprey(tab, ".sums")[0].contains("Saves $135,320")
  tab.click("Send T9 from Mt Karri for Indian Osprey")
  expect osprey(tab, ".badge") == ["On grade"]

  run_on(tab)
  expect clock(tab) == "Mon 18:15"
  tab.click("Start loading Indian Osprey")
  for (time, train) in [("Mon 18:45", "T10"), ("Mon 21:30", "T11")] {
    run_on(tab)
    expect clock(tab) == time and tab.is_visible("{train} needs an unloader and a pile.")
    tab.press("s")
  }

  run_on(tab)
  expect osprey(tab, ":is(.badge, .state)") == ["On grade", "Sailed Mon 22:15"]
  expect osprey(tab, ".gauge strong")[0] == "61.70%"
}

test "clicking about at random breaks nothing" {
  set_time_limit(300s)
  tab = open_tab("/")
  tab.run_random_steps(150)
}

test "every panel fits a phone" {
  set_time_limit(120s)
  tab = open_tab("/")
  tab.resize(390, 800)
  for panel in ["Stockpiles", "Timeline", "Lab", "Log", "Ships"] {
    tab.click(panel)
    expect not tab.overflows_horizontally(css("html"))
  }
}

test "the parts of the bill can be read with the keyboard" {
  set_time_limit(120s)
  tab = open_tab("/")
  tab.focus("3×")
  tab.press("tab")
  wait(1s)
  expect tab.texts(css("[role='tooltip']"))
    == ["Ships waiting $0 · Trains waiting $0 · Extra trains $0 · Penalties $0"]
}

// The picture only repeats the panels. A band's tip is repeated by the bar that it's in.
test "whatever a tip tells the mouse, the keyboard can get to" {
  set_time_limit(120s)
  tab = open_tab("/")
  for panel in ["Stockpiles", "Timeline", "Lab", "Log", "Ships"] {
    tab.click(panel)
    unreachable = "[data-tip]:not(button):not([tabindex='0']):not(.layer)"
    expect tab.count(css(unreachable)) == tab.count(css(".bands[tabindex='0'] > [data-tip]"))
  }

  expect tab.attribute(css("#ship-0 .bands"), "data-tip")
    == "20,592 t from T1, 18,713 t from T2 and 21,102 t from T4"
}
