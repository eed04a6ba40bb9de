import test_tabs { css, open_tab }
import ./playing { open_at_bad_result }

with test_tabs

test "a pile lists its layers from the top down, under its blend" {
  tab = open_tab("/")
  expect tab.texts(css(".stockpile .detail"))
    == ["63.31% Fe", "59.78% Fe · filling", "Empty", "Empty"]
  expect tab.count(css(".stockpile .layer")) == 5 and tab.count(css(".stockpile .estimated")) == 3

  tab.click("Stockpiles")
  expect tab.texts(css("#pile-0 .tag")) == ["T4", "T2", "T1"]
  expect tab.texts(css("#pile-0 .tons")) == ["60,407 t", "21,102 t", "18,713 t", "20,592 t"]
  expect tab.texts(css("#pile-0 .levels"))[..2]
    == ["63.31 Fe 4.09 SiO₂ 0.095 P", "61.53 Fe 6.30 SiO₂ 0.055 P"]
  expect tab.texts(css(".doing"))[..2] == ["Next for Indian Osprey", "Being filled by T5"]
  expect tab.texts(css("#pile-2 p")) == ["Empty, with room for 125,000 t."]
}

test "the tally has every ton of the first seven trains" {
  set_time_limit(120s)
  tab = open_at_bad_result()
  tab.click("Stockpiles")
  expect tab.texts(css(".tally")) == ["140,382 t unloaded = 100,382 t in piles + 40,000 t in ships"]
}
