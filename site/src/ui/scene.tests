import test_tabs { css, open_tab }
import ./playing { open_at_bad_result }

with test_tabs

test "the picture has the trains that are here, and ore flows to the pile that's being filled" {
  tab = open_tab("/")
  expect tab.texts(css(".scene .train")) == ["T5", "T6"]

  // Pile B's middle is at 609, and unloader 2's conveyor runs along 112.
  expect (tab.attribute(css(".flow-line.mine-dingo"), "d") else "").contains("112 H609 V")
  expect tab.count(css(".flow-line")) == 1 and tab.count(css(".wheel")) == 0
}

test "a ship's hold is drawn as full as it is, by train" {
  set_time_limit(120s)
  tab = open_at_bad_result()
  expect tab.count(css(".wheel")) == 1

  // T4 has 10,332 t of the 79,000, after 19,241 t of Mt Karri, in a hold that's 196 wide from 46.
  band = css(".scene .cargo.mine-dingo")
  expect (tab.attribute(band, "width") else "").starts_with("25.6")
  expect (tab.attribute(band, "x") else "").starts_with("93.7")
}

test "a gauge's dot is on the right of its limit when that's met, and on the left when it isn't" {
  set_time_limit(120s)
  tab = open_tab("/")

  // The silica is 31 steps inside, on a gauge that reaches 120. The phosphorus is 5 over, of 20.
  expect (tab.attribute(css("#ship-0 .gauge:nth-child(2) i"), "style") else "").contains("62.9")
  expect (tab.attribute(css("#ship-0 .gauge:nth-child(3) i"), "style") else "").contains("37.5%")
}

test "a layer in the picture opens its train's record" {
  set_time_limit(120s)
  tab = open_tab("/")
  tab.click(css(".scene .layer[data-tip*='from T1,']"))
  expect tab.is_visible("T1 from Mt Karri")
}
