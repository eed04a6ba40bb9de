// Steps that several page tests share.
import test_tabs { BrowserTab, css, open_tab, wait }

// Runs the clock until it stops by itself.
pub fn run_on(tab: BrowserTab) {
  tab.click("Run")
  while tab.is_visible("Pause") { wait(400ms) }
}

// Runs the clock to that time, past anything that stops it.
pub fn run_to(tab: BrowserTab, time: Str) {
  while clock(tab) != time {
    if not tab.is_visible("Pause") { tab.click("Run") }
    wait(200ms)
  }

  if tab.is_visible("Pause") { tab.click("Pause") }
}

// Presses S until it routes no more trains.
pub fn take_suggestions(tab: BrowserTab) {
  while tab.is_visible(css(".picker .primary")) { tab.press("s") }
}

pub fn clock(tab: BrowserTab) -> Text { tab.texts(css(".clock time"))[0] }

pub fn open_record(tab: BrowserTab, train: Str) {
  tab.click(css("[role='tab']", text: "Lab"))
  tab.click("Trace {train}")
}

// Types one level of a train's result by hand, and leaves the Lab tab showing.
pub fn enter_result(tab: BrowserTab, train: Str, field: Str, typed: Str) {
  open_record(tab, train)
  tab.type(field, typed)
  tab.click("Record result")
}

// Reads a part of the card of Indian Osprey, shift 1's first ship. The Ships tab has to be showing.
pub fn osprey(tab: BrowserTab, part: Str) -> List<Text> {
  expect tab.is_visible(css("#ship-0"))
  tab.texts(css("#ship-0 {part}"))
}

// Plays shift 1 up to 13:00, when the lab finds that T4 is low in iron. By then it's buried under
// T6, and Indian Osprey has 40,000 t of the pile aboard.
pub fn open_at_bad_result() -> BrowserTab {
  tab = open_tab("/")
  tab.click("Send T6 to pile A by unloader 1")
  tab.click("Send T7 to pile B by unloader 1")
  tab.click("Send T8 to pile B by unloader 2")
  run_on(tab)
  tab.click("Start loading Indian Osprey")
  run_on(tab)
  tab
}
