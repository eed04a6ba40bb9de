import test_tabs { css, open_tab, wait }
import ./playing { clock, open_at_bad_result, run_on }

with test_tabs

test "a reload comes back to the same moment" {
  set_time_limit(120s)
  tab = open_at_bad_result()
  tab.reload()
  expect clock(tab) == "Mon 13:00"
  expect tab.texts(css("#ship-0 .state")) == ["Loading · 40,000 t aboard"]
}

test "a second tab takes over the shift, and the first follows it" {
  set_time_limit(120s)
  first = open_tab("/")
  first.click("Send T6 to pile A by unloader 1")
  first.click("Run")
  wait(850ms)
  second = open_tab("/")
  second.click("Send T7 to pile C by unloader 2")
  wait(2s)
  expect first.is_visible("Run") and first.is_disabled("Undo")
  expect clock(first) == "Mon 06:30" and clock(second) == "Mon 06:30"
  expect first.texts(css("#train-6 .route")) == ["Unloader 2 → pile C"]
}

test "a save that can't be used starts the shift again" {
  set_time_limit(120s)
  text = each("nonsense", `{"number":0}`, `{"given":[{"at":64,"order":{"hold":77}}]}`)
  tab = open_tab("/")
  tab.store(:local, "shift", text)
  tab.reload()
  expect clock(tab) == "Mon 06:00" and tab.texts(css("#train-5 .state")) == ["Needs a route"]
}

test "Undo takes back a whole proposal, for good" {
  set_time_limit(120s)
  tab = open_at_bad_result()
  expect tab.is_disabled("Undo")
  tab.click("Send T9 from Mt Karri for Indian Osprey")
  tab.click("Undo")
  tab.reload()
  expect tab.texts(css("#ship-0 .state")) == ["Loading · 40,000 t aboard"]
  expect tab.count(css("#train-8 .route")) == 0
}

test "Undo can't turn back the clock" {
  set_time_limit(120s)
  tab = open_tab("/")
  tab.click("Send T6 to pile A by unloader 1")
  expect not tab.is_disabled("Undo")
  run_on(tab)
  expect tab.is_disabled("Undo")
}
