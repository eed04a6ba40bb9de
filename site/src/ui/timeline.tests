import test_tabs { css, open_tab }
import ../forecast
import ./moments { Moment, attributes, open_with, shift_at }

with test_tabs

test "the timeline has what was done, and what the routes will lead to" {
  set_time_limit(120s)
  tab = open_tab("/")
  tab.click("Timeline")
  expect tab.texts(css("[aria-label='Pile A'] .bar")) == ["T1", "T2", "T4"]
  expect tab.texts(css("[aria-label='Pile A'] .mine-karri")) == ["T1", "T2"]

  tab.click("Send T6 to pile A by unloader 1")
  expect tab.texts(css("[aria-label='Pile A'] .bar")) == ["T1", "T2", "T4", "T6", "Indian Osprey"]

  // The chart starts 12 hours back and is 48 wide, so 09:00 is 15/48 of the way across.
  loading = css("[aria-label='Pile A'] .drawing")
  expect tab.attribute(loading, "data-tip") == "Indian Osprey loading, Mon 09:00 to Mon 17:00"
  expect tab.attribute(css("[aria-label='Indian Osprey'] .waiting"), "data-tip")
    == "In port, Mon 09:00 to Mon 17:00"
  style = tab.attribute(loading, "style") else ""
  expect style.contains("31.25%") and style.contains("16.67%")
}

// The chart runs from 12 hours ago to 36 hours ahead, and a bar that's outside it has no tip.
fn tip(what: Str, from: Tick, to: Tick, now: Tick) -> Text? {
  if to <= max(from, now - 48) or from >= now + 144 { return none }
  if to >= now + 144 { return "{what}, from {ticks.label(from)}" }
  "{what}, {ticks.label(from)} to {ticks.label(to)}"
}

test "each lane has its own pile's or ship's work, past and to come" {
  set_time_limit(120s)
  played = shift_at(each(Moment.all))
  (now, future, tab) = (played.port.now, forecast.of(played.port).future, open_with(played))
  tab.click("Timeline")
  for pile in equipment.piles {
    expect attributes(tab, ".lane[aria-label='Pile {equipment.letter(pile)}'] .bar", "data-tip")
      == future.history.filter(span => span.pile == pile).filter_map(span => match span.job {
        :fill(train, _) => tip("T{train + 1} unloading", span.from, span.to, now)
        :draw(ship, _) => tip("{future.ships[ship].name} loading", span.from, span.to, now)
        :idle => none
      })
  }

  for id, ship in future.ships {
    spans = future.history.filter(
      span => span.job is :draw(drawer, _)
        and drawer == id
        and tip("", span.from, span.to, now) is not none
    )
    stay = tip("In port", ship.arrives, ship.sailed else now + 999, now)
    expect attributes(tab, ".lane[aria-label='{ship.name}'] .bar", "data-tip")
      == [stay].filter_map(shown => shown)
        + spans.filter_map(span => tip("Loading", span.from, span.to, now))
    expect tab.texts(css(".lane[aria-label='{ship.name}'] .drawing"))
      == spans.map(span => "Pile {equipment.letter(span.pile)}")
  }
}

test "the scale is marked every six hours, with now a quarter of the way across" {
  set_time_limit(120s)
  tab = open_tab("/")
  tab.click("Timeline")
  expect tab.texts(css(".scale .strip span"))
    == ["Mon 00:00", "Mon 06:00", "Mon 12:00", "Mon 18:00", "Tue 00:00", "Tue 06:00", "Tue 12:00"]
  expect tab.attribute(css(".scale .strip span", text: "Mon 06:00"), "style") == "left: 25%;"
}
