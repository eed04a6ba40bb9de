import test_tabs { css, open_tab, wait }
import ./playing { clock, open_at_bad_result }

with test_tabs

test "a correction is previewed, and then reaches the pile, the ship and the forecast" {
  set_time_limit(120s)
  tab = open_at_bad_result()
  tab.click("Stockpiles")
  tab.click("Trace T1")
  expect tab.texts(css(".places li > span:first-child"))
    == ["10,512 t in pile A", "10,080 t in Indian Osprey"]
  expect tab.is_disabled("Record result")

  // T1 is 25.2% of the blend, so 4 more points of iron add 1.008.
  tab.type("Iron %", "68.19")
  expect tab.texts(css(".places .blend > .levels"))
    == ["62.16 Fe 3.98 SiO₂ 0.082 P", "62.16 Fe 3.98 SiO₂ 0.082 P"]
  expect tab.texts(css(".stockpile .detail"))[0] == "61.16% Fe · drawing"

  tab.click("Record result")
  expect tab.texts(css(".stockpile .detail"))[0] == "62.16% Fe · drawing"
  tab.click("Ships")
  expect tab.texts(css("#ship-0 .badge")) == ["On grade"]
}

test "a result that's blank, absurd or abandoned changes nothing" {
  set_time_limit(120s)
  typed = each("", "abc", "615", "-1", "61.555")
  tab = open_tab("/")
  tab.click("Stockpiles")
  tab.click("Trace T4")
  tab.type("Iron %", typed)
  tab.click("Record result")
  expect tab.is_visible("Correct its grade")

  tab.type("Iron %", "50")
  tab.click("Close")
  expect tab.texts(css(".stockpile .detail"))[0] == "63.31% Fe"
  tab.click("Trace T4")
  expect tab.value("Iron %") == "61.53"
}

test "opening a record stops the clock" {
  set_time_limit(120s)
  tab = open_tab("/")
  tab.click("Stockpiles")
  tab.click("Run")
  tab.click("Trace T4")
  wait(2s)
  expect clock(tab) == "Mon 06:00" and tab.is_visible("Due Mon 13:00")
}
