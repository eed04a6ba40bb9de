import test_tabs { css, open_tab, wait }

with test_tabs

test "the clock runs, pauses and speeds up" {
  tab = open_tab("/")
  expect tab.texts(css("time")) == ["Mon 06:00"]
  tab.click("Run")
  wait(850ms)
  tab.click("Pause")
  wait(5s)
  expect tab.texts(css("time")) == ["Mon 06:30"]
  tab.click("3×")
  tab.click("Run")
  wait(420ms)
  expect tab.texts(css("time")) == ["Mon 07:15"]
}
