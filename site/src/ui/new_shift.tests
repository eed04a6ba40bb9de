import test_tabs { css, open_tab }
import ./playing { clock, open_at_bad_result }

with test_tabs

test "a new shift replaces all of the old one, and is kept" {
  set_time_limit(120s)
  tab = open_at_bad_result()
  tab.click("Route T12")
  tab.click("Send T12 to pile C by unloader 1")
  tab.click("Route T13")
  tab.click("New shift")
  tab.click("Start")
  expect clock(tab) == "Mon 06:00" and tab.is_disabled("Undo")
  expect tab.attribute("Route T6", "aria-expanded") == "true"
  tab.reload()
  expect tab.texts(css("h1 small")) == ["Shift 2"] and tab.texts(css(".spent strong")) == ["$0"]
}

test "a bad number starts nothing" {
  set_time_limit(120s)
  tab = open_tab("/")
  tab.click("New shift")
  tab.type("Shift number", each("", "0", "10000", "2.5"))
  tab.click("Start")
  tab.click("Cancel")
  expect tab.texts(css("h1 small")) == ["Shift 1"]
}
