import json
import test_tabs { BrowserTab, css, open_tab, wait }
import ../saving
import ../shift { Shift }
import ./moments { levels, open_with, places_of, shift_at }
import ./playing { clock, open_at_bad_result }

with test_tabs

test "a correction is previewed, and then reaches the pile, the ship and the forecast" {
  set_time_limit(120s)
  tab = open_at_bad_result()
  tab.click("Stockpiles")
  tab.click("Trace T1")
  expect tab.texts(css(".places li > span:first-child"))
    == ["10,512 t in pile A", "10,080 t in Indian Osprey"]
  expect tab.is_disabled("Record result")

  // T1 is 25.2% of the blend, so 4 more points of iron add 1.008.
  tab.type("Iron %", "68.19")
  expect tab.texts(css(".places .blend > .levels"))
    == ["62.16 Fe 3.98 SiO₂ 0.082 P", "62.16 Fe 3.98 SiO₂ 0.082 P"]
  expect tab.texts(css(".stockpile .detail"))[0] == "61.16% Fe · drawing"

  tab.click("Record result")
  expect tab.texts(css(".stockpile .detail"))[0] == "62.16% Fe · drawing"
  tab.click("Ships")
  expect tab.texts(css("#ship-0 .badge")) == ["On grade"]
}

test "a result that's blank, absurd or abandoned changes nothing" {
  set_time_limit(120s)
  typed = each("", "abc", "615", "-1", "61.555")
  tab = open_tab("/")
  tab.click("Stockpiles")
  tab.click("Trace T4")
  tab.type("Iron %", typed)
  tab.click("Record result")
  expect tab.is_visible("Correct its grade")

  tab.type("Iron %", "50")
  tab.click("Close")
  expect tab.texts(css(".stockpile .detail"))[0] == "63.31% Fe"
  tab.click("Trace T4")
  expect tab.value("Iron %") == "61.53"
}

test "opening a record stops the clock" {
  set_time_limit(120s)
  tab = open_tab("/")
  tab.click("Stockpiles")
  tab.click("Run")
  tab.click("Trace T4")
  wait(2s)
  expect clock(tab) == "Mon 06:00" and tab.is_visible("Due Mon 13:00")
}

test "a train's record has its estimate, its result, and every place that its ore has reached" {
  set_time_limit(120s)
  played = shift_at(:sailed_off_grade)
  (port, tab) = (played.port, open_with(played))
  tab.click("Lab")
  for id, train in port.trains {
    load = port.stock.loads[id]
    tab.click("Trace T{id + 1}")
    expect tab.texts(css(".record h2")) == ["T{id + 1} from {train.mine.label}"]
    result = if train.is_assayed {
      levels(load.grade)
    } else {
      train.emptied.map(at => "Due {ticks.label(at + train.lab_delay)}")
        else "Due {ticks.span(train.lab_delay)} after it's unloaded"
    }

    expect tab.texts(css(".grades dd")) == [levels(train.estimate), result]
    expect tab.is_visible("Where its {format.tons(load.tons)} are")
    var places = List<Text>()
    if load.left > 0 { places.push("{format.tons(load.left)} on the train") }
    for place in places_of(port, id) {
      found = port.stock.blend(place.heap) else panic("it has ore")
      places.push("{format.tons(place.tons)} in {place.name}")
      places.push(levels(found, product: place.product))
    }

    expect tab.texts(css(".places li > span")) == places
    tab.click("Close")
  }
}

test "each of the three levels that are typed is recorded, for that train alone" {
  set_time_limit(120s)
  tab = open_at_bad_result()
  tab.click("Stockpiles")
  tab.click("Trace T4")
  fields = ["Iron %", "Silica %", "Phosphorus %"]
  expect fields.map(field => tab.value(field)) == ["58.65", "6.45", "0.053"]
  for at, typed in ["60.01", "7.02", "0.093"] { tab.type(fields[at], typed) }
  expect tab.texts(css(".places del"))[0] == "61.16 Fe 3.98 SiO₂ 0.082 P"

  before = tab.texts(css("#pile-0 .layer .levels"))
  tab.click("Record result")
  tab.reload()
  tab.click("Stockpiles")
  expect tab.texts(css("#pile-0 .layer .levels"))
    == [before[0], "60.01 Fe 7.02 SiO₂ 0.093 P", before[2], before[3]]

  // Phosphorus moved most. T4 is 25.8% of the blend, so its 40 steps make 10 there.
  tab.click("Log")
  expect tab.texts(css(".log span"))[0]
    == "By hand: T4 has 0.093% phosphorus, not 0.053%. That takes pile A from 0.082% to 0.092% and Indian Osprey from 0.082% to 0.092%."
}

fn lab_says(tab: BrowserTab, train: Str) -> Text {
  tab.texts(css("tbody tr:has([aria-label='Trace {train}']) td"))[6]
}

fn enter_silica(tab: BrowserTab, train: Str, typed: Str) {
  tab.click("Trace {train}")
  tab.type("Silica %", typed)
  tab.click("Record result")
}

test "a result that's entered by hand is marked so, also after a reload" {
  set_time_limit(120s)
  tab = open_tab("/")
  tab.click("Lab")
  enter_silica(tab, "T4", "6.70")
  if each(false, true) {
    tab.reload()
    tab.click("Lab")
  }

  expect lab_says(tab, "T4") == "By hand" and lab_says(tab, "T1") == "Confirmed"
  tab.click("Trace T4")
  expect tab.texts(css(".grades > *"))[2..] == ["Entered by hand", "61.53 Fe 6.70 SiO₂ 0.055 P"]
  tab.click("Close")
  tab.click("Trace T1")
  expect tab.texts(css(".grades dt")) == ["Mine's estimate", "Lab result"]
}

test "an entry that's undone leaves the lab's result due again" {
  set_time_limit(120s)
  tab = open_tab("/")
  tab.click("Lab")
  enter_silica(tab, "T4", "6.70")
  tab.click("Undo")
  expect lab_says(tab, "T4") == "Due Mon 13:00"
  tab.click("Trace T4")
  expect tab.texts(css(".grades > *"))[2..] == ["Lab result", "Due Mon 13:00"]
}

test "an entry that replaces the lab's result is marked too, even if it's typed back again" {
  set_time_limit(120s)
  tab = open_at_bad_result()
  tab.click("Lab")
  for typed in ["6.70", "6.45"] {
    enter_silica(tab, "T4", typed)
    expect lab_says(tab, "T4") == "By hand"
    tab.click("Trace T4")
    expect tab.texts(css(".grades > *"))[2..]
      == ["Entered by hand", "58.65 Fe {typed} SiO₂ 0.053 P"]
    tab.click("Close")
  }
}

test "a record that's left open doesn't put the estimate back over the lab's result" {
  set_time_limit(120s)
  tab = open_tab("/")
  tab.click("Lab")
  tab.click("Trace T4")

  // In the other tab, the lab finds 58.65% iron where 61.53% was expected.
  _ = open_at_bad_result()
  tab.type("Phosphorus %", "0.060")
  tab.click("Record result")
  tab.click("Trace T4")
  expect tab.texts(css(".grades dd"))[1] == "58.65 Fe 6.45 SiO₂ 0.060 P"
}

type Elsewhere = lab_result | entered_by_hand | new_shift | unrelated_order

test "whatever another tab does, an open record is the same as one that's opened afterward" {
  set_time_limit(120s)
  var played = Shift(1)
  tab = open_with(played)
  tab.click("Lab")
  tab.click("Trace T4")
  match each(Elsewhere.all) {
    :lab_result => played.run_until(100)
    :entered_by_hand => played.give(:correct(3, Grade { iron: 6001, silica: 702, phosphorus: 93 }))
    :new_shift => played = Shift(2)
    :unrelated_order => played.give(:call_extra(:karri, :short))
  }

  tab.store(:local, "shift", json.encode(saving.save(played)))
  followed = read_record(tab)
  tab.click("Close")
  tab.click("Trace T4")
  expect followed == read_record(tab)
}

fn read_record(tab: BrowserTab) -> List<Text> {
  fields = ["Iron %", "Silica %", "Phosphorus %"]
  tab.texts(css(".record")) + fields.map(field => tab.value(field))
}
