import test_tabs { BrowserTab, css, open_blank_tab, open_tab, wait }
import ../saving { later_save }
import ./playing { clock, open_at_bad_result, run_on }

with test_tabs

test "a reload comes back to the same moment" {
  set_time_limit(120s)
  tab = open_at_bad_result()
  tab.reload()
  expect clock(tab) == "Mon 13:00"
  expect tab.texts(css("#ship-0 .state")) == ["Loading · 40,000 t aboard"]
}

test "a second tab takes over the shift, and the first follows it" {
  set_time_limit(120s)
  first = open_tab("/")
  first.click("Send T6 to pile A by unloader 1")
  first.click("Run")
  wait(850ms)
  second = open_tab("/")
  second.click("Send T7 to pile C by unloader 2")
  wait(2s)
  expect first.is_visible("Run") and first.is_disabled("Undo")
  expect clock(first) == "Mon 06:30" and clock(second) == "Mon 06:30"
  expect first.texts(css("#train-6 .route")) == ["Unloader 2 → pile C"]
}

test "a save that can't be used starts the shift again" {
  set_time_limit(120s)
  text = each("nonsense", `{"number":0}`, `{"given":[{"at":64,"order":{"hold":77}}]}`)
  tab = open_tab("/")
  tab.store(:local, "shift", text)
  tab.reload()
  expect clock(tab) == "Mon 06:00" and tab.texts(css("#train-5 .state")) == ["Needs a route"]
  expect tab.is_visible(notice)
}

const notice = "Your saved shift couldn't be played back, so it has started again."
const stops_no_ship = `{"number":7,"now":90,"given":[{"at":64,"order":{"hold":77}}]}`

fn open_with_text(saved: Str) -> BrowserTab {
  tab = open_blank_tab()
  tab.store(:local, "shift", saved)
  tab.visit("/")
  tab
}

test "a save with top-ups and a withdrawal opens as it was left" {
  set_time_limit(120s)
  tab = open_with_text(later_save)
  expect clock(tab) == "Mon 18:00" and tab.texts(css(".spent strong")) == ["$35,700"]
  expect tab.texts(css("#ship-0 :is(.badge, .state)")) == ["On grade", "Sailed Mon 17:15"]
  expect tab.texts(css("#ship-0 .gauge strong")) == ["61.77%", "4.34%", "0.085%"]
  expect tab.texts(css(".stockpile .name"))[..2] == ["A · 7 t", "B · 18,778 t"]
  expect tab.count(css(".top-up .left")) == 0
  tab.click("Lab")
  cells = tab.texts(css("tbody tr:has([aria-label='Trace T3']) td"))
  expect cells[3] == "+0.10 58.22" and cells[6] == "Confirmed"
}

test "a first visit has no notice of a lost save, and nor has a good save" {
  set_time_limit(120s)
  tab = open_tab("/")
  expect not tab.is_visible(notice)
  tab.press("s")
  tab.reload()
  expect tab.count(css("#train-5 .route")) == 1 and not tab.is_visible(notice)
}

test "the notice of a lost save stays while someone only looks around" {
  set_time_limit(120s)
  tab = open_with_text(stops_no_ship)
  expect tab.texts(css("h1 small")) == ["Shift 7"] and clock(tab) == "Mon 06:00"
  for target in ["Stockpiles", "Route T7", "3×"] { tab.click(target) }
  wait(10m)
  expect tab.is_visible(notice)
}

type Answer = dismiss | route | run | let_planner_drive | new_shift

test "the notice of a lost save goes for good once it's dismissed, or play goes on" {
  set_time_limit(120s)
  tab = open_with_text(each(stops_no_ship, "nonsense"))
  expect tab.is_visible(notice)
  match each(Answer.all) {
    :dismiss => tab.click("Dismiss")
    :route => tab.click("Send T6 to pile A by unloader 1")
    :run => tab.click("Run")
    :let_planner_drive => tab.click("Let the planner drive")
    :new_shift => for target in ["New shift", "Start"] { tab.click(target) }
  }

  expect not tab.is_visible(notice)
  tab.reload()
  expect clock(tab) == "Mon 06:00" and not tab.is_visible(notice)
}

test "full storage neither keeps the notice up nor raises it" {
  set_time_limit(120s)
  tab = open_with_text(each(stops_no_ship, "nonsense"))
  tab.set_storage_full(true)
  tab.click("Dismiss")
  expect not tab.is_visible(notice)

  tab.set_storage_full(false)
  tab.press("s")
  tab.set_storage_full(true)
  tab.click("Undo")
  expect not tab.is_visible(notice)
}

test "another tab's save raises the notice just when it makes this one start again" {
  set_time_limit(120s)
  tab = open_tab("/")
  tab.press("s")

  // An open page keeps its shift if what's saved can't be read at all.
  tab.store(:local, "shift", "nonsense")
  expect not tab.is_visible(notice) and tab.count(css("#train-5 .route")) == 1
  tab.store(:local, "shift", stops_no_ship)
  expect tab.is_visible(notice) and tab.count(css("#train-5 .route")) == 0
  open_tab("/").press("s")
  expect not tab.is_visible(notice) and tab.count(css("#train-5 .route")) == 1
}

test "Undo takes back a whole offer, for good" {
  set_time_limit(120s)
  tab = open_at_bad_result()
  expect tab.is_disabled("Undo")
  tab.click("Send T9 from Mt Karri for Indian Osprey")
  tab.click("Undo")
  tab.reload()
  expect tab.texts(css("#ship-0 .state")) == ["Loading · 40,000 t aboard"]
  expect tab.count(css("#train-8 .route")) == 0
}

test "Undo can't turn back the clock" {
  set_time_limit(120s)
  tab = open_tab("/")
  tab.click("Send T6 to pile A by unloader 1")
  expect not tab.is_disabled("Undo")
  run_on(tab)
  expect tab.is_disabled("Undo")
}
