import test_tabs { css, open_tab }

with test_tabs

test "the timeline has what was done, and what the routes will lead to" {
  set_time_limit(120s)
  tab = open_tab("/")
  tab.click("Timeline")
  expect tab.texts(css("[aria-label='Pile A'] .bar")) == ["T1", "T2", "T4"]

  tab.click("Send T6 to pile A by unloader 1")
  expect tab.texts(css("[aria-label='Pile A'] .bar")) == ["T1", "T2", "T4", "T6", "Indian Osprey"]

  // The chart starts 12 hours back and is 48 wide, so 09:00 is 15/48 of the way across.
  loading = css("[aria-label='Pile A'] .drawing")
  expect tab.attribute(loading, "data-tip") == "Indian Osprey loading, Mon 09:00 to Mon 17:00"
  expect tab.attribute(css("[aria-label='Indian Osprey'] .waiting"), "data-tip")
    == "In port, Mon 09:00 to Mon 17:00"
  style = tab.attribute(loading, "style") else ""
  expect style.contains("31.25%") and style.contains("16.67%")
}
