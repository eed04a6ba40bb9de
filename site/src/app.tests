import test_tabs { css, open_tab, wait }

with test_tabs

test "the clock runs, pauses and speeds up" {
  tab = open_tab("/")
  expect tab.texts(css("time")) == ["Mon 06:00"]
  tab.click("Run")
  wait(850ms)
  tab.click("Pause")
  wait(5s)
  expect tab.texts(css("time")) == ["Mon 06:30"]
  tab.click("3×")
  tab.click("Run")
  wait(420ms)
  expect tab.texts(css("time")) == ["Mon 07:15"]
}

test "the keys route a train, undo it, run the clock and open the help" {
  tab = open_tab("/")
  tab.press("s")
  expect tab.texts(css("#train-5 .route")) == ["Unloader 1 → pile A"]
  tab.press("ctrl+z")
  expect tab.count(css("#train-5 .route")) == 0
  tab.press("r")
  expect tab.is_visible("Pause")
  tab.press("?")
  expect tab.is_visible("Unloader 2 reaches piles B to D, at 6,000 t/h.")
  tab.click("Got it")
  expect tab.is_visible("Run")
}

test "clicking about at random breaks nothing" {
  set_time_limit(300s)
  tab = open_tab("/")
  tab.run_random_steps(150)
}

test "every panel fits a phone" {
  set_time_limit(120s)
  tab = open_tab("/")
  tab.resize(390, 800)
  for panel in ["Stockpiles", "Timeline", "Lab", "Log", "Ships"] {
    tab.click(panel)
    expect not tab.overflows_horizontally(css("html"))
  }
}

test "the parts of the bill can be read with the keyboard" {
  set_time_limit(120s)
  tab = open_tab("/")
  tab.focus("3×")
  tab.press("tab")
  wait(1s)
  expect tab.texts(css("[role='tooltip']"))
    == ["Ships waiting $0 · Trains waiting $0 · Extra trains $0 · Penalties $0"]
}

// The picture only repeats the panels. A band's tip is repeated by the bar that it's in.
test "whatever a tip tells the mouse, the keyboard can get to" {
  set_time_limit(120s)
  tab = open_tab("/")
  for panel in ["Stockpiles", "Timeline", "Lab", "Log", "Ships"] {
    tab.click(panel)
    unreachable = "[data-tip]:not(button):not([tabindex='0']):not(.layer)"
    expect tab.count(css(unreachable)) == tab.count(css(".bands[tabindex='0'] > [data-tip]"))
  }

  expect tab.attribute(css("#ship-0 .bands"), "data-tip")
    == "20,592 t from T1, 18,713 t from T2 and 21,102 t from T4"
}
