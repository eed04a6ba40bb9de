// The figures here were worked out by hand from shift 1. Pile A starts with T1 (20,592 t at 64.19%
// iron), T2 (18,713 t at 64.37%) and T4 (21,102 t at 61.53%), and T6 has 21,298 t at 57.90%.
import test_tabs { css, open_tab, wait }

with test_tabs

test "a train's choices show the cargo that each pile would make" {
  tab = open_tab("/")
  expect tab.texts(css(".effect")) == [
    "Indian Osprey full, on grade 61.90 Fe 3.94 SiO₂ 0.083 P",
    "Kashima Maru still 17,324 t short 59.17 Fe (misses) 4.38 SiO₂ 0.050 P",
    "Bohai Spirit still 55,702 t short 57.90 Fe (misses) 3.50 SiO₂ 0.047 P",
    "Cape Heron still 55,702 t short 57.90 Fe (misses) 3.50 SiO₂ 0.047 P",
  ]
  expect tab.is_visible("Suggested: pile A by unloader 1.")
}

test "a train that's sent to a pile unloads there, and then can't be sent anywhere else" {
  set_time_limit(120s)
  tab = open_tab("/")
  tab.click("Send T6 to pile A by unloader 1")
  expect tab.texts(css("#train-5 .route")) == ["Unloader 1 → pile A"]
  expect tab.attribute("Route T7", "aria-expanded") == "true"
  expect not tab.is_disabled("Route T6")

  tab.click("Run")
  wait(850ms)
  expect tab.texts(css("#train-5 .state")) == ["17,298 t to go"]
  expect tab.texts(css(".stockpile .name"))
    == ["A · 64,407 t", "B · 37,378 t", "C · 0 t", "D · 0 t"]
  expect tab.is_disabled("Route T6")
}

test "a route can be changed or canceled before the train begins" {
  tab = open_tab("/")
  tab.click("Send T6 to pile B by unloader 1")
  expect tab.texts(css("#train-5 .state")) == ["Waiting for T5"]
  tab.click("Route T6")
  tab.click("Send T6 to pile D by unloader 2")
  expect tab.texts(css("#train-5 .route")) == ["Unloader 2 → pile D"]
  tab.click("Route T6")
  tab.click("Cancel its route")
  expect tab.texts(css("#train-5 .state")) == ["Needs a route"]
}

test "a choice that would fill a cargo off grade says so" {
  tab = open_tab("/")
  tab.click("Route T7")
  expect tab.texts(css(".effect"))[0]
    == "Indian Osprey full, off grade 63.67 Fe 3.81 SiO₂ 0.100 P (misses)"
}
