import test_tabs { css, open_tab }
import ./playing { clock, open_at_bad_result, run_on }

with test_tabs

test "a corrective train does what it was said to" {
  set_time_limit(120s)
  tab = open_at_bad_result()

  // T9 comes at 15:00 and takes 11 ticks, which holds the ship for 19. Its 20,332 t at 64.58% lift
  // the 41,705 t that are left to 62.28%, and the ship takes 39,000 t of that.
  expect tab.texts(css("#ship-0 .what"))[0] == "Stop loading, and add T9 from Mt Karri"
  expect tab.texts(css("#ship-0 .offer .levels"))[0] == "61.71 Fe 3.82 SiO₂ 0.087 P"
  expect tab.texts(css("#ship-0 .sums"))[0]
    == "$0 in fees, $11,400 more waiting. Saves $137,120, but a later ship may need this ore."

  tab.click("Send T9 from Mt Karri for Indian Osprey")
  expect tab.texts(css("#ship-0 .state")) == ["Waiting for T9 · 40,000 t aboard"]
  expect tab.texts(css("#ship-0 .gauge strong"))[0] == "61.71%"
  expect tab.count(css("#ship-0 .offer")) == 0

  run_on(tab)
  expect clock(tab) == "Mon 17:45"
  expect tab.texts(css("#ship-0 .waiting dd"))[1] == "$11,400"
  tab.click("Start loading Indian Osprey")
  while not tab.has_text(css("#ship-0 .state"), "Sailed") { run_on(tab) }
  expect tab.texts(css("#ship-0 .state")) == ["Sailed Mon 21:45"]
  expect tab.texts(css("#ship-0 .badge")) == ["On grade"]
}

test "a double click sends one corrective train" {
  set_time_limit(120s)
  tab = open_at_bad_result()
  tab.double_click("Send T9 from Mt Karri for Indian Osprey")
  expect tab.texts(css(".train .route")) == ["Unloader 2 → pile B", "Unloader 1 → pile A"]
}

test "a short cargo is offered the train that finishes it, with the wait for that" {
  set_time_limit(120s)
  tab = open_tab("/")
  run_on(tab)

  // It's 09:00, so the ship waits 11 ticks while T6 unloads, and then loads for 32.
  expect tab.texts(css("#ship-0 .what"))[0] == "Add T6 from Wattle Creek"
  expect tab.texts(css("#ship-0 .sums"))[0]
    == "$0 in fees. Sails Mon 19:45, after $6,600 of waiting."
}
