// In shift 1, Indian Osprey is the first ship, and has pile A. Kashima Maru is next, and has pile
// B.
import test_tabs { BrowserTab, css, open_tab }
import ../shift { Shift }
import ../ticks
import ./moments { open_with, orders_since }
import ./playing { enter_result, osprey, run_on, run_to }

with test_tabs

fn fill_in(tab: BrowserTab, pile: Str, tons: Str) {
  tab.click("Top up from pile {pile}")
  tab.type("Tons", tons)
}

fn add(tab: BrowserTab, ship: Str, pile: Str, tons: Str) {
  tab.click("Add a top-up for {ship}")
  fill_in(tab, pile, tons)
  tab.click("Give the top-up")
}

fn preview(tab: BrowserTab) -> List<Text> { tab.texts(css(".preview > *")) }

test "a top-up is previewed, loaded last, corrected by a result and saved" {
  set_time_limit(120s)
  tab = open_tab("/")
  tab.click("Add a top-up for Indian Osprey")
  expect preview(tab) == ["Pile B has 35,137 t that isn't set aside for other ships."]
  tab.type("Tons", "18600")
  expect preview(tab) == ["62.51 Fe 4.28 SiO₂ 0.085 P", "The cargo would be on grade."]
  expect osprey(tab, ".badge") == ["18,593 t short"]
  tab.click("Give the top-up")
  expect tab.is_focused("Change the top-up for Indian Osprey")
  expect osprey(tab, ".left") == ["Top-up: 18,600 t to come from pile B"]
  expect osprey(tab, ".waiting dt").last() == "By sailing, Mon 17:15"
  expect tab.texts(css("#ship-1 .badge")) == ["57,222 t short"]

  run_to(tab, "Mon 09:00")
  expect osprey(tab, ".state") == ["Ready to load"]
  tab.click("Start loading Indian Osprey")
  run_to(tab, "Mon 15:15")
  expect osprey(tab, ".state") == ["Loading · 60,400 t aboard"]
  expect tab.texts(css(".stockpile .name"))[0] == "A · 7 t"
  tab.click("Send T6 to pile A by unloader 1")
  expect tab.texts(css(".stockpile tspan")) == ["· filling", "· drawing"]
  run_to(tab, "Mon 15:45")
  expect osprey(tab, ".left") == ["Top-up: 13,600 t to come from pile B"]
  run_to(tab, "Mon 17:15")
  expect osprey(tab, ".gauge strong") == ["61.77%", "4.34%", "0.085%"]
  expect osprey(tab, ".top-up").is_empty()

  tab.click("Timeline")
  expect tab.texts(css(".lane[aria-label='Indian Osprey'] .drawing")) == ["Pile A", "Pile B"]
  expect tab.attribute(css(".lane[aria-label='Pile B'] .drawing"), "data-tip")
    == "Indian Osprey loading, Mon 15:15 to Mon 17:15"

  enter_result(tab, "T3", "Iron %", "55.00")
  for _ in 0..2 {
    tab.click("Ships")
    expect osprey(tab, ".state") == ["Sailed Mon 17:15"]
    shares = tab.attribute(css("#ship-0 .bands"), "data-tip") else ""
    expect shares.ends_with(", 9,270 t from T3 and 9,330 t from T5")
    expect osprey(tab, ".gauge strong")[0] == "61.39% (misses)"
    expect osprey(tab, ".badge") == ["Off grade: $112,180"]
    expect tab.texts(css(".stockpile text"))[2..4] == ["B · 18,778 t", "58.42% Fe"]
    tab.reload()
  }
}

test "a top-up is refused with a reason, replaced, removed by choosing its pile, and undone" {
  set_time_limit(120s)
  tab = open_tab("/")
  too_much = "That's more than the pile holds, less what's set aside there for other ships."
  tab.click("Add a top-up for Indian Osprey")
  for (pile, tons, reason) in [
    ("A", "1000", "A top-up has to come from a pile that isn't the ship's own."),
    ("B", "0", "A top-up has to be at least 1 t."),
    ("B", "79001", "That's more than the ship has room for."),
    ("B", "35138", too_much),
  ] {
    fill_in(tab, pile, tons)
    tab.click("Give the top-up")
    expect preview(tab) == [reason] and osprey(tab, ".left").is_empty()
  }

  for tons in ["1.5", "35137"] {
    tab.type("Tons", tons)
    tab.click("Give the top-up")
  }

  tab.click("Change the top-up for Indian Osprey")
  expect tab.value("Tons") == "35137"
  tab.type("Tons", "18,600")
  tab.click("Give the top-up")

  add(tab, "Bohai Spirit", "B", "16538")
  expect preview(tab) == [too_much]
  tab.type("Tons", "16537")
  tab.click("Give the top-up")
  tab.click("Load Bohai Spirit from pile B")
  expect tab.count(css("#ship-2 .left")) == 0
  tab.click("Undo")
  expect tab.texts(css("#ship-2 .left")) == ["Top-up: 16,537 t to come from pile B"]
  expect orders_since(Shift(1), tab)
    == [:top_up(0, 1, 35_137), :top_up(0, 1, 18_600), :top_up(2, 1, 16_537)]
}

test "at its top-up's pile, a ship waits for a train that has begun, and goes before the next" {
  set_time_limit(120s)
  tab = open_tab("/")
  add(tab, "Indian Osprey", "B", "18600")
  for train in ["T7", "T8", "T9"] {
    tab.click("Route {train}")
    tab.click("Send {train} to pile B by unloader 2")
  }

  expect osprey(tab, ".gauge strong") == ["63.10%", "4.05%", "0.093% (misses)"]
  expect osprey(tab, ".badge") == ["Off grade: $102,700"]
  expect osprey(tab, ".waiting div:last-child > *") == ["By sailing, Mon 19:30", "$5,400"]
  tab.click("Change the top-up for Indian Osprey")
  expect preview(tab)[1] == "The cargo would be off grade, with a penalty of $102,700."
  tab.click("Cancel")

  // T8's result comes after T9 would have begun.
  warning = "for the lab would give up pile B, which could change this cargo."
  run_to(tab, "Mon 09:00")
  expect osprey(tab, ".state") == ["Ready to load"]
  expect osprey(tab, ".lab")[0].ends_with("Waiting {warning}")
  tab.click("Start loading Indian Osprey")
  expect osprey(tab, ".lab")[0].ends_with("Stopping {warning}")
  for time in ["Mon 15:15", "Mon 17:15"] {
    run_to(tab, time)
    expect osprey(tab, ".state") == ["Can't draw while T8 is filling pile B · 60,400 t aboard"]
  }

  run_to(tab, "Mon 17:30")
  expect osprey(tab, ".state") == ["Loading · 60,400 t aboard"]
  run_to(tab, "Mon 19:30")
  expect osprey(tab, ".state") == ["Sailed Mon 19:30"]
  shares = tab.attribute(css("#ship-0 .bands"), "data-tip") else ""
  expect shares.contains("T8") and not shares.contains("T9")
  tab.click("Timeline")
  expect tab.count(css(".bar[data-tip^='T9 unloading, Mon 19:30']")) == 1
}

test "a ship stops at ore that's set aside, and goes on when that top-up is removed" {
  set_time_limit(120s)
  tab = open_tab("/")
  tab.click("Add a top-up for Cape Heron")
  fill_in(tab, "A", "10000")
  expect preview(tab)[1] == "The cargo would be 67,000 t short."
  tab.click("Give the top-up")
  expect tab.texts(css("[aria-label='Cape Heron'] .badge")) == ["67,000 t short"]
  expect osprey(tab, ".badge") == ["28,593 t short"]

  run_to(tab, "Mon 09:00")
  tab.click("Start loading Indian Osprey")
  for time in ["Mon 14:15", "Mon 16:00"] {
    run_to(tab, time)
    expect osprey(tab, ".state")
      == ["Stopped, since the rest of pile A is set aside · 50,407 t aboard"]
    expect tab.texts(css(".stockpile .name"))[0] == "A · 10,000 t"
  }

  tab.click("Remove the top-up for Cape Heron")
  run_to(tab, "Mon 17:00")
  expect osprey(tab, ".state") == ["Stopped, since pile A is empty · 60,407 t aboard"]
}

test "once the shift is over, no top-up can be given, changed or removed" {
  set_time_limit(120s)
  var played = Shift(1)
  played.run_until(ticks.shift_end - 1)
  played.give(:top_up(0, 1, 1000))
  tab = open_with(played)
  tab.click("Change the top-up for Indian Osprey")
  expect tab.count(css(".top-up button:disabled")) == 0
  run_on(tab)
  expect tab.count(css(".top-up button:disabled")) == 6 and tab.count(css(".ship form")) == 0
}
