import test_tabs { css }
import ./playing { open_at_bad_result, run_on }

with test_tabs

test "the log has the newest first" {
  set_time_limit(120s)
  tab = open_at_bad_result()
  tab.click("Log")
  lines = tab.texts(css(".log span"))
  expect lines[0] == "Lab: T5 has 61.83% iron, not 61.67%. That takes pile B from 61.67% to 61.72%."
  expect lines[1].starts_with("Lab: T4 has 58.65% iron, not 61.53%.")
  expect lines[2] == "T7 finished unloading onto pile B."
  expect lines.has("Indian Osprey dropped anchor.")
  expect lines.last() == "T1 finished unloading onto pile A."
  expect tab.texts(css(".log time")).last() == "Sun 19:00"
}

test "a ship that's let sail off grade is logged so, and its penalty is charged" {
  set_time_limit(120s)
  tab = open_at_bad_result()
  while not tab.has_text(css("#ship-0 .state"), "Sailed") { run_on(tab) }
  tab.click("Log")
  expect tab.texts(css(".log span"))
    .has("Indian Osprey sailed with 61.15% iron, off grade as far as was known.")

  // T6's result has taken off another step since, so the cargo is 45 under, which is $1.90 a ton.
  expect (tab.attribute(css(".spent"), "data-tip") else "").ends_with("Penalties $150,100")
}
