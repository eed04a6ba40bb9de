import test_tabs { css }
import ./playing { open_at_bad_result }

with test_tabs

test "the lab's table has each result, its change, and where the ore is" {
  set_time_limit(120s)
  tab = open_at_bad_result()
  tab.click("Lab")
  expect tab.texts(css("tbody tr:has([aria-label='Trace T4']) td")) == [
    "T4",
    "Dingo Range",
    "21,102",
    "−2.88 58.65",
    "+0.15 6.45",
    "−0.002 0.053",
    "Surprise",
    "pile A, Indian Osprey",
  ]
  expect tab.texts(css("tbody tr:has([aria-label='Trace T6']) td"))[3..]
    == ["57.90", "3.50", "0.047", "Due Mon 14:15", "pile A, Indian Osprey"]

  tab.click("Trace T9")
  expect tab.texts(css(".places li")) == ["20,332 t on the train"]
}
