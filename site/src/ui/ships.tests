// Shift 1's first ship is Indian Osprey, which is due at 09:00 for 79,000 t from pile A.
import test_tabs { css, open_tab, wait }

with test_tabs

test "a cargo's grade and tons follow the trains that are routed to its pile" {
  tab = open_tab("/")
  expect tab.texts(css("#ship-0 .badge")) == ["18,593 t short"]
  expect tab.texts(css("#ship-0 .gauge strong")) == ["63.31%", "4.09%", "0.095% (misses)"]
  expect tab.texts(css("#ship-0 .gauge small")) == ["min 61.60", "max 4.40", "max 0.090"]
  expect tab.texts(css("#ship-2 .gauge strong")) == ["–", "–", "–"]

  tab.click("Send T6 to pile A by unloader 1")
  expect tab.texts(css("#ship-0 .badge")) == ["On grade"]
  expect tab.texts(css("#ship-0 .gauge strong")) == ["61.90%", "3.94%", "0.083%"]
  expect tab.texts(css("#ship-0 .bands span")) == ["T1", "T2", "T4", "T6"]

  // T4 and T6 are 42,400 t of the pile's 81,705, and loading takes 32 ticks from 09:00.
  // T6 is empty at 08:45, and its result takes 5.5 hours.
  expect tab.texts(css("#ship-0 .waiting dt")).last() == "By sailing, Mon 17:00"
  expect tab.texts(css("#ship-0 .lab"))
    == ["52% of the ore is an estimate until Mon 14:15. Waiting for the lab would add $12,600."]
}

test "waiting for a late train is priced, beside what starting now would give" {
  set_time_limit(120s)
  tab = open_tab("/")
  tab.click("Send T6 to pile A by unloader 1")
  tab.click("Send T7 to pile A by unloader 1")
  expect tab.is_disabled("Start loading Indian Osprey")
  tab.click("Run")
  wait(5300ms)

  // T7 comes at 10:15 and takes 11 ticks, so the ship waits from 09:00 to 13:00.
  expect tab.texts(css("#ship-0 .state")) == ["Waiting for T7"]
  expect tab.texts(css("#ship-0 .waiting dd")) == ["$2,400/h", "$600", "$9,600"]
  expect tab.texts(css("#ship-0 .early")) == ["Starting now would give 61.90 Fe 3.94 SiO₂ 0.083 P"]
}

test "a ship can't draw from a pile while a train is filling it" {
  set_time_limit(120s)
  tab = open_tab("/")
  tab.click("Route T7")
  tab.click("Send T7 to pile B by unloader 2")
  tab.click("Route T8")
  tab.click("Send T8 to pile B by unloader 2")
  tab.click("Run")
  wait(4100ms)
  tab.click("Send T6 to pile A by unloader 1")
  wait(800ms)
  tab.click("Start loading Indian Osprey")
  expect tab.texts(css("#ship-0 .state")) == ["Can't draw while T6 is filling pile A"]
  wait(4s)
  expect tab.texts(css("#ship-0 .state")) == ["Loading · 2,500 t aboard"]
  expect tab.texts(css(".stockpile .name"))[0] == "A · 79,205 t"
}

test "a ship can be moved to another pile" {
  tab = open_tab("/")
  tab.click("Load Indian Osprey from pile B")
  expect tab.texts(css("#ship-0 .badge")) == ["41,622 t short"]
  expect tab.texts(css("#ship-0 .gauge strong"))[0] == "59.89% (misses)"
  expect tab.texts(css("#ship-1 .badge")) == ["76,000 t short"]
}

test "a cargo's bands are as wide as their share of the ship" {
  set_time_limit(120s)
  tab = open_tab("/")

  // T1 has 20,592 t of the 79,000.
  expect (tab.attribute(css("#ship-0 .bands span", text: "T1"), "style") else "").contains("26.1%")
}
