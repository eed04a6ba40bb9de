import test_tabs { css, open_tab }
import ./playing { clock, open_at_bad_result, run_on }

with test_tabs

test "the clock stops for each new thing, and not for one that was let pass" {
  set_time_limit(120s)
  tab = open_tab("/")
  expect tab.texts(css(".bulletin .item")) == ["T6 needs an unloader and a pile."]
  run_on(tab)
  expect clock(tab) == "Mon 09:00"
  expect tab.texts(css(".bulletin .item"))
    == ["T6 needs an unloader and a pile.", "Indian Osprey needs more ore."]
  run_on(tab)
  expect clock(tab) == "Mon 10:15"

  tab.click("T7 needs an unloader and a pile.")
  expect tab.attribute("Route T7", "aria-expanded") == "true"
}

test "a bad result stops the clock, and says what it did to the pile and to the ship" {
  set_time_limit(120s)
  tab = open_at_bad_result()
  expect clock(tab) == "Mon 13:00"

  // T4 is 21,102 t of the 81,705, so its 2.88 points are 0.74 of the blend.
  expect tab.texts(css(".bulletin .result")) == [
    "T4 has 58.65% iron, not 61.53%. That takes pile A from 61.90% to 61.16% and Indian Osprey from 61.90% to 61.15%.",
  ]
  expect tab.texts(css(".bulletin .item")) == ["Indian Osprey is heading off grade."]

  // The full cargo is 44 steps under, which is $1.88 a ton.
  expect tab.texts(css("#ship-0 .badge")) == ["Off grade: $148,520"]
}

test "someone who waits for the lab is told when the last result is in, and pays what was quoted" {
  set_time_limit(120s)
  tab = open_tab("/")
  for _ in 0..4 { tab.press("s") }
  run_on(tab)
  expect tab.texts(css(".bulletin .item")) == ["Indian Osprey can load now, or wait for the lab."]
  expect tab.has_text(css("#ship-0 .lab"), "Waiting for the lab would add $12,600.")

  for _ in 0..2 { run_on(tab) }
  expect clock(tab) == "Mon 14:15"
  expect tab.is_visible("Indian Osprey is ready to load, with every lab result in.")
  expect tab.texts(css("#ship-0 .waiting dd"))[1] == "$12,600"
  expect (tab.attribute(css(".spent"), "data-tip") else "").starts_with("Ships waiting $12,600 · ")
}

test "a surprise stops the clock even if no cargo is full enough to be off grade" {
  set_time_limit(120s)
  tab = open_tab("/")
  for _ in 0..4 { run_on(tab) }
  expect clock(tab) == "Mon 13:00" and tab.count(css(".bulletin .grave")) == 0
  expect tab.has_text(css(".bulletin .result"), "That takes pile A from 63.31% to 62.31%.")
}
