import test_tabs { css }
import ./moments { Moment, ids, open_with, places_of, shift_at }
import ./playing { open_at_bad_result }

with test_tabs

test "the lab's table has each result, its change, and where the ore is" {
  set_time_limit(120s)
  tab = open_at_bad_result()
  tab.click("Lab")
  expect tab.texts(css("tbody tr:has([aria-label='Trace T4']) td")) == [
    "T4",
    "Dingo Range",
    "21,102",
    "−2.88 58.65",
    "+0.15 6.45",
    "−0.002 0.053",
    "Surprise",
    "pile A, Indian Osprey",
  ]
  expect tab.texts(css("tbody tr:has([aria-label='Trace T6']) td"))[3..]
    == ["57.90", "3.50", "0.047", "Due Mon 14:15", "pile A, Indian Osprey"]

  tab.click("Trace T9")
  expect tab.texts(css(".places li")) == ["20,332 t on the train"]
}

fn reading(known: Int, estimate: Int, element: Element) -> Text {
  (level, change) = (format.level(known, element), format.level((known - estimate).abs(), element))
  if known == estimate { return level }
  if known > estimate { "+{change} {level}" } else { "−{change} {level}" }
}

test "every train has a row, with its own result and places" {
  set_time_limit(120s)
  played = shift_at(each(Moment.all))
  (port, tab) = (played.port, open_with(played))
  tab.click("Lab")
  expect tab.texts(css("tbody td")) == ids(port.trains.size).flat_map(id => {
    (train, load) = (port.trains[id], port.stock.loads[id])
    (known, estimate) = (load.grade, train.estimate)
    is_surprise = (known.iron - estimate.iron).abs() > 50
      or (known.silica - estimate.silica).abs() > 40
      or (known.phosphorus - estimate.phosphorus).abs() > 6
    is_by_hand =
      played.log.any(entry => entry.event is :corrected_by_hand(made) and made.train == id)
    result = if is_by_hand {
      "By hand"
    } else if train.has_result {
      if is_surprise { "Surprise" } else { "Confirmed" }
    } else {
      train.emptied.map(at => "Due {ticks.label(at + train.lab_delay)}") else "Estimate"
    }

    [
      "T{id + 1}",
      train.mine.label,
      load.tons.with_commas(),
      reading(known.iron, estimate.iron, :iron),
      reading(known.silica, estimate.silica, :silica),
      reading(known.phosphorus, estimate.phosphorus, :phosphorus),
      result,
      places_of(port, id).map(place => place.name).join(", "),
    ]
  })
}

test "each element's heading sorts the trains by that element" {
  set_time_limit(120s)
  played = shift_at(:sailed_off_grade)
  (loads, tab) = (played.port.stock.loads, open_with(played))
  tab.click("Lab")
  for element in Element.all {
    tab.click(css("th button", text: "{element.symbol} %"))
    shown = tab.texts(css("tbody .tag")).filter_map(tag => tag[1..].to_int())
    expect shown.map(number => loads[number - 1].grade.level(element))
      == loads.map(load => load.grade.level(element)).sorted()
  }
}
