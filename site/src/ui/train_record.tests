import json
import test_tabs { BrowserTab, css, open_tab, wait }
import ../planner
import ../saving
import ../shift { Shift }
import ./moments { levels, open_with, places_of, shift_at }
import ./playing { clock, enter_result, open_at_bad_result, open_record, osprey, run_on, run_to }

with test_tabs

test "a correction is previewed, and then reaches the pile, the ship and the forecast" {
  set_time_limit(120s)
  tab = open_at_bad_result()
  tab.click("Stockpiles")
  tab.click("Trace T1")
  expect tab.texts(css(".places li > span:first-child"))
    == ["10,512 t in pile A", "10,080 t in Indian Osprey"]
  expect tab.is_disabled("Record result")

  // T1 is 25.2% of the blend, so 4 more points of iron add 1.008.
  tab.type("Iron %", "68.19")
  expect tab.texts(css(".places .blend > .levels"))
    == ["62.16 Fe 3.98 SiO₂ 0.082 P", "62.16 Fe 3.98 SiO₂ 0.082 P"]
  expect tab.texts(css(".stockpile .detail"))[0] == "61.16% Fe · drawing"

  tab.click("Record result")
  expect tab.texts(css(".stockpile .detail"))[0] == "62.16% Fe · drawing"
  tab.click("Ships")
  expect tab.texts(css("#ship-0 .badge")) == ["On grade"]
}

test "a result that's blank, absurd or abandoned changes nothing" {
  set_time_limit(120s)
  typed = each("", "abc", "615", "-1", "61.555")
  tab = open_tab("/")
  tab.click("Stockpiles")
  tab.click("Trace T4")
  tab.type("Iron %", typed)
  tab.click("Record result")
  expect tab.is_visible("Correct its grade")

  tab.type("Iron %", "50")
  tab.click("Close")
  expect tab.texts(css(".stockpile .detail"))[0] == "63.31% Fe"
  tab.click("Trace T4")
  expect tab.value("Iron %") == "61.53"
}

test "opening a record stops the clock" {
  set_time_limit(120s)
  tab = open_tab("/")
  tab.click("Stockpiles")
  tab.click("Run")
  tab.click("Trace T4")
  wait(2s)
  expect clock(tab) == "Mon 06:00" and tab.is_visible("Due Mon 13:00")
}

test "a train's record has its estimate, its result, and every place that its ore has reached" {
  set_time_limit(120s)
  played = shift_at(:sailed_off_grade)
  (port, tab) = (played.port, open_with(played))
  tab.click("Lab")
  for id, train in port.trains {
    load = port.stock.loads[id]
    tab.click("Trace T{id + 1}")
    expect tab.texts(css(".record h2")) == ["T{id + 1} from {train.mine.label}"]
    result = if train.has_result {
      levels(load.grade)
    } else {
      train.emptied.map(at => "Due {ticks.label(at + train.lab_delay)}")
        else "Due {ticks.span(train.lab_delay)} after it's unloaded"
    }

    expect tab.texts(css(".grades dd")) == [levels(train.estimate), result]
    expect tab.is_visible("Where its {format.tons(load.tons)} are")
    var places = List<Text>()
    if load.left > 0 { places.push("{format.tons(load.left)} on the train") }
    for place in places_of(port, id) {
      found = port.stock.blend(place.heap) else panic("it has ore")
      places.push("{format.tons(place.tons)} in {place.name}")
      places.push(levels(found, product: place.product))
    }

    expect tab.texts(css(".places li > span")) == places
    tab.click("Close")
  }
}

test "each of the three levels that are typed is recorded, for that train alone" {
  set_time_limit(120s)
  tab = open_at_bad_result()
  tab.click("Stockpiles")
  tab.click("Trace T4")
  fields = ["Iron %", "Silica %", "Phosphorus %"]
  expect fields.map(field => tab.value(field)) == ["58.65", "6.45", "0.053"]
  for at, typed in ["60.01", "7.02", "0.093"] { tab.type(fields[at], typed) }
  expect tab.texts(css(".places del"))[0] == "61.16 Fe 3.98 SiO₂ 0.082 P"

  before = tab.texts(css("#pile-0 .layer .levels"))
  tab.click("Record result")
  tab.reload()
  tab.click("Stockpiles")
  expect tab.texts(css("#pile-0 .layer .levels"))
    == [before[0], "60.01 Fe 7.02 SiO₂ 0.093 P", before[2], before[3]]

  // Phosphorus moved most. T4 is 25.8% of the blend, so its 40 steps make 10 there.
  tab.click("Log")
  expect tab.texts(css(".log span"))[0]
    == "By hand: T4 has 0.093% phosphorus, not 0.053%. That takes pile A from 0.082% to 0.092% and Indian Osprey from 0.082% to 0.092%."
}

fn lab_says(tab: BrowserTab, train: Str) -> Text {
  tab.texts(css("tbody tr:has([aria-label='Trace {train}']) td"))[6]
}

test "a result that's entered by hand is marked so, also after a reload" {
  set_time_limit(120s)
  tab = open_tab("/")
  enter_result(tab, "T4", "Silica %", "6.70")
  if each(false, true) {
    tab.reload()
    tab.click("Lab")
  }

  expect lab_says(tab, "T4") == "By hand" and lab_says(tab, "T1") == "Confirmed"
  tab.click("Trace T4")
  expect tab.texts(css(".grades > *"))[2..] == ["Entered by hand", "61.53 Fe 6.70 SiO₂ 0.055 P"]
  tab.click("Close")
  tab.click("Trace T1")
  expect tab.texts(css(".grades dt")) == ["Mine's estimate", "Lab result"]
}

test "an entry that's undone leaves the lab's result due again" {
  set_time_limit(120s)
  tab = open_tab("/")
  enter_result(tab, "T4", "Silica %", "6.70")
  tab.click("Undo")
  expect lab_says(tab, "T4") == "Due Mon 13:00"
  tab.click("Trace T4")
  expect tab.texts(css(".grades > *"))[2..] == ["Lab result", "Due Mon 13:00"]
}

test "an entry that replaces the lab's result is marked too, even if it's typed back again" {
  set_time_limit(120s)
  tab = open_at_bad_result()
  for typed in ["6.70", "6.45"] {
    enter_result(tab, "T4", "Silica %", typed)
    expect lab_says(tab, "T4") == "By hand"
    tab.click("Trace T4")
    expect tab.texts(css(".grades > *"))[2..]
      == ["Entered by hand", "58.65 Fe {typed} SiO₂ 0.053 P"]
    tab.click("Close")
  }
}

test "a record that's left open doesn't put the estimate back over the lab's result" {
  set_time_limit(120s)
  tab = open_tab("/")
  tab.click("Lab")
  tab.click("Trace T4")

  // In the other tab, the lab finds 58.65% iron where 61.53% was expected.
  _ = open_at_bad_result()
  tab.type("Phosphorus %", "0.060")
  tab.click("Record result")
  tab.click("Trace T4")
  expect tab.texts(css(".grades dd"))[1] == "58.65 Fe 6.45 SiO₂ 0.060 P"
}

type Elsewhere = lab_result | entered_by_hand | withdrawn | new_shift | unrelated_order

test "whatever another tab does, an open record is the same as one that's opened afterward" {
  set_time_limit(120s)
  var played = Shift(1)
  tab = open_with(played)
  tab.click("Lab")
  tab.click("Trace T4")
  match each(Elsewhere.all) {
    :lab_result => played.run_until(100)
    :entered_by_hand => played.give(:correct(3, Grade { iron: 6001, silica: 702, phosphorus: 93 }))
    :withdrawn => {
      played.give(:correct(3, Grade { iron: 6001, silica: 702, phosphorus: 93 }))
      tab.store(:local, "shift", json.encode(saving.save(played)))
      expect tab.is_visible("Withdraw")
      played.give(:withdraw(3))
    }
    :new_shift => played = Shift(2)
    :unrelated_order => played.give(:call_extra(:karri, :short))
  }

  tab.store(:local, "shift", json.encode(saving.save(played)))
  followed = read_record(tab)
  tab.click("Close")
  tab.click("Trace T4")
  expect followed == read_record(tab)
}

fn read_record(tab: BrowserTab) -> List<Text> {
  fields = ["Iron %", "Silica %", "Phosphorus %"]
  tab.texts(css(".record")) + fields.map(field => tab.value(field))
}

fn withdraw(tab: BrowserTab, train: Str) {
  open_record(tab, train)
  tab.click("Withdraw")
  expect tab.count(css(".record")) == 0
}

// What the Lab tab and the record say of a train's result. The button has to agree with them.
fn result_of(tab: BrowserTab, train: Str) -> List<Text> {
  open_record(tab, train)
  recorded = tab.texts(css(".grades > *"))[2..]
  expect tab.is_visible("Withdraw") == (recorded[0] == "Entered by hand")
  tab.click("Close")
  [lab_says(tab, train), recorded[0], recorded[1]]
}

fn pile_a(tab: BrowserTab) -> Text {
  tab.click("Stockpiles")
  tab.texts(css("#pile-0 .levels"))[0]
}

fn log_of(tab: BrowserTab) -> List<Text> {
  tab.click("Log")
  tab.texts(css(".log span"))
}

fn spent(tab: BrowserTab) -> Text { tab.texts(css(".spent strong"))[0] }

test "a result that's withdrawn before the lab reports leaves the estimate, and is logged" {
  set_time_limit(120s)
  tab = open_tab("/")
  expect result_of(tab, "T4") == ["Due Mon 13:00", "Lab result", "Due Mon 13:00"]
  enter_result(tab, "T4", "Iron %", "51.53")
  expect pile_a(tab).starts_with("59.82 Fe")
  run_to(tab, "Mon 07:00")
  withdraw(tab, "T4")
  expect result_of(tab, "T4") == ["Due Mon 13:00", "Lab result", "Due Mon 13:00"]
  expect tab.texts(css("tbody tr:has([aria-label='Trace T4']) td"))[3] == "61.53"
  expect pile_a(tab).starts_with("63.31 Fe")
  expect log_of(tab).filter(line => line.contains("T4 has")) == [
    "Withdrawn: T4 has 61.53% iron, not 51.53%. That takes pile A from 59.82% to 63.31%.",
    "By hand: T4 has 51.53% iron, not 61.53%. That takes pile A from 63.31% to 59.82%.",
  ]
}

test "one withdrawal drops every entry, is undone and saved, and can be typed over" {
  set_time_limit(120s)
  confirmed: List<Text> = ["Confirmed", "Lab result", "64.19 Fe 2.76 SiO₂ 0.115 P"]
  tab = open_tab("/")
  expect result_of(tab, "T1") == confirmed
  enter_result(tab, "T1", "Iron %", "60.00")
  run_to(tab, "Mon 06:15")
  open_record(tab, "T1")
  tab.type("Iron %", "61.00")
  tab.type("Phosphorus %", "0.150")
  tab.click("Record result")
  expect pile_a(tab) == "62.22 Fe 4.09 SiO₂ 0.107 P"
  run_to(tab, "Mon 06:30")
  withdraw(tab, "T1")
  expect result_of(tab, "T1") == confirmed and pile_a(tab) == "63.31 Fe 4.09 SiO₂ 0.095 P"

  tab.click("Undo")
  expect result_of(tab, "T1") == ["By hand", "Entered by hand", "61.00 Fe 2.76 SiO₂ 0.150 P"]
  withdraw(tab, "T1")
  tab.reload()
  expect result_of(tab, "T1") == confirmed
  enter_result(tab, "T1", "Iron %", "60.00")
  expect lab_says(tab, "T1") == "By hand" and pile_a(tab).starts_with("61.88 Fe")
}

test "a withdrawal brings in the lab's result, if that fell due after the typing" {
  set_time_limit(120s)
  var played = Shift(1)
  played.give(:correct(3, Grade { iron: 5153, silica: 630, phosphorus: 55 }))
  played.run_until(92)
  tab = open_with(played)
  withdraw(tab, "T4")
  expect result_of(tab, "T4") == ["Surprise", "Lab result", "58.65 Fe 6.45 SiO₂ 0.053 P"]
  expect log_of(tab)[0].starts_with("Withdrawn: T4 has 58.65% iron, not 51.53%.")
}

test "a result can be withdrawn whatever is in the form, and Enter doesn't withdraw it" {
  set_time_limit(120s)
  tab = open_tab("/")
  enter_result(tab, "T1", "Iron %", "60.00")
  open_record(tab, "T1")
  tab.type("Iron %", "61.00")
  tab.press_in("Iron %", "enter")
  expect result_of(tab, "T1") == ["By hand", "Entered by hand", "61.00 Fe 2.76 SiO₂ 0.115 P"]
  open_record(tab, "T1")
  tab.type("Iron %", each("", "abc", "62.00"))
  tab.click("Withdraw")
  expect result_of(tab, "T1") == ["Confirmed", "Lab result", "64.19 Fe 2.76 SiO₂ 0.115 P"]
}

test "the offers that a mistake brought go when it's withdrawn" {
  set_time_limit(120s)
  tab = open_tab("/")
  tab.click("Send T6 to pile A by unloader 1")
  card = osprey(tab, "> *")
  enter_result(tab, "T4", "Iron %", "59.00")
  tab.click("Ships")
  expect not osprey(tab, ".offers").is_empty()
  withdraw(tab, "T4")
  tab.click("Ships")
  expect osprey(tab, ".offers").is_empty() and osprey(tab, "> *") == card
}

test "a withdrawal takes the penalty off a cargo that has sailed" {
  set_time_limit(120s)
  var played = Shift(1)
  played.give(:top_up(0, 1, 18_600))
  played.run_until(ticks.shift_start + 3 * ticks.per_hour)
  played.give(:start_loading(0))
  tab = open_with(played)
  run_to(tab, "Mon 17:15")
  enter_result(tab, "T3", "Iron %", "55.00")
  tab.click("Ships")
  expect osprey(tab, ".badge") == ["Off grade: $112,180"]
  run_to(tab, "Mon 17:30")
  expect spent(tab) == "$145,480"
  withdraw(tab, "T3")
  tab.click("Ships")
  expect spent(tab) == "$33,300" and osprey(tab, ".badge") == ["On grade"]
  expect osprey(tab, ".gauge strong") == ["61.77%", "4.34%", "0.085%"]
  expect tab.texts(css(".stockpile .detail"))[1] == "60.02% Fe"
}

test "the report notes results that were entered by hand until the last is withdrawn" {
  set_time_limit(120s)
  tab = open_with(planner.play(1))
  expect (clock(tab), spent(tab)) == ("Wed 19:45", "$88,200")
  enter_result(tab, "T1", "Iron %", "55.00")
  enter_result(tab, "T2", "Iron %", "65.00")
  expect tab.texts(css("dd.yours"))[4] == "You: $440,540"
  withdraw(tab, "T1")
  expect tab.texts(css("dd.yours"))[4] == "You: $88,200"
  tab.click("Ships")
  expect osprey(tab, ".gauge strong")[0] == "61.81%"
  expect tab.texts(css(".verdict"))
    == ["You matched the planner. Some lab results were entered by hand."]
  withdraw(tab, "T2")
  tab.click("Ships")
  expect osprey(tab, ".gauge strong")[0] == "61.69%"
  expect tab.texts(css(".verdict")) == ["You matched the planner."]
}

// In shift 8, the last ship sails at tick 308 with ore from T23, whose result is still to come.
test "the clock can run on to a result, if withdrawing one leaves the shift unfinished" {
  set_time_limit(120s)
  saved = saving.Saved { ..saving.save(planner.play(8)), now: 308 }
  tab = open_with(saving.restore(saved) else panic("it was refused"))
  enter_result(tab, "T23", "Iron %", "55.00")
  expect tab.is_visible("The shift is over.")
  withdraw(tab, "T23")
  expect not tab.is_visible("The shift is over.")
  run_on(tab)
  expect clock(tab) == ticks.label(317)
  expect tab.texts(css(".verdict")) == ["You matched the planner."]
}
