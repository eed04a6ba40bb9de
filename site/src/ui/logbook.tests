import test_tabs { css, open_tab }
import ./moments { Moment, attributes, open_with, shift_at }
import ./playing { enter_result, open_at_bad_result, run_on }
import ./format

with test_tabs

test "the log has the newest first" {
  set_time_limit(120s)
  tab = open_at_bad_result()
  tab.click("Log")
  lines = tab.texts(css(".log span"))
  expect lines[0] == "Lab: T5 has 61.83% iron, not 61.67%. That takes pile B from 61.67% to 61.72%."
  expect lines[1].starts_with("Lab: T4 has 58.65% iron, not 61.53%.")
  expect lines[2] == "T7 finished unloading onto pile B."
  expect lines.has("Indian Osprey dropped anchor.")
  expect lines.last() == "T1 finished unloading onto pile A."
  expect tab.texts(css(".log time")).last() == "Sun 19:00"
}

test "a ship that's let sail off grade is logged so, and its penalty is charged" {
  set_time_limit(120s)
  tab = open_at_bad_result()
  while not tab.has_text(css("#ship-0 .state"), "Sailed") { run_on(tab) }
  tab.click("Log")
  expect tab.texts(css(".log span"))
    .has("Indian Osprey sailed with 61.15% iron, off grade as far as was known.")

  // T6's result has taken off another step since, so the cargo is 45 under, which is $1.90 a ton.
  expect (tab.attribute(css(".spent"), "data-tip") else "").ends_with("Penalties $150,100")
}

test "every entry has its time and names its own train or ship, and only surprises stand out" {
  set_time_limit(120s)
  played = shift_at(each(Moment.surprise, :sailed_off_grade))
  (port, tab, entries) = (played.port, open_with(played), played.log.reversed())
  tab.click("Log")
  expect tab.texts(css(".log time")) == entries.map(entry => ticks.label(entry.at))
  (lines, classes) = (tab.texts(css(".log span")), attributes(tab, ".log li", "class"))
  for at, entry in entries {
    match entry.event {
      :emptied(train, pile) =>
        expect lines[at] == "T{train + 1} finished unloading onto {format.pile(pile)}."
      :anchored(ship) => expect lines[at] == "{port.ships[ship].name} dropped anchor."
      :sailed(ship, found) => {
        (name, iron) = (port.ships[ship].name, format.level(found.iron, :iron))
        verdict = if port.ships[ship].product.penalty(found, 1000) == 0 { "on" } else { "off" }
        expect lines[at] == "{name} sailed with {iron}% iron, {verdict} grade as far as was known."
      }
      :assayed(made) => expect lines[at].starts_with("Lab: T{made.train + 1} has ")
      :corrected_by_hand(_) | :withdrawn(_) => panic("none was entered")
    }

    is_surprise = entry.event is :assayed(made) and journal.surprise(made.was, made.now) is not none
    expect (classes[at] == "surprise") == is_surprise
  }
}

test "a correction that leaves the iron alone is logged with what it did change" {
  set_time_limit(120s)
  tab = open_tab("/")
  enter_result(tab, "T4", "Silica %", "6.70")
  tab.click("Log")

  // T4 is 35% of the pile, so its 40 steps make 14 there.
  expect tab.texts(css(".log span"))[0]
    == "By hand: T4 has 6.70% silica, not 6.30%. That takes pile A from 4.09% to 4.23%."
}
