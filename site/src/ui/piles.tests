import test_tabs { css, open_tab }
import ../shift { Shift }
import ./moments { Moment, attributes, levels, open_with, shift_at }
import ./playing { open_at_bad_result }

with test_tabs

test "a pile lists its layers from the top down, under its blend" {
  tab = open_tab("/")
  expect tab.texts(css(".stockpile .detail"))
    == ["63.31% Fe", "59.78% Fe · filling", "Empty", "Empty"]
  expect tab.count(css(".stockpile .layer")) == 5 and tab.count(css(".stockpile .estimated")) == 3

  tab.click("Stockpiles")
  expect tab.texts(css("#pile-0 .tag")) == ["T4", "T2", "T1"]
  expect tab.texts(css("#pile-0 .tons")) == ["60,407 t", "21,102 t", "18,713 t", "20,592 t"]
  expect tab.texts(css("#pile-0 .levels"))[..2]
    == ["63.31 Fe 4.09 SiO₂ 0.095 P", "61.53 Fe 6.30 SiO₂ 0.055 P"]
  expect tab.texts(css(".doing"))[..2] == ["Next for Indian Osprey", "Being filled by T5"]
  expect tab.texts(css("#pile-2 p")) == ["Empty, with room for 125,000 t."]
}

test "the tally has every ton of the first seven trains" {
  set_time_limit(120s)
  tab = open_at_bad_result()
  tab.click("Stockpiles")
  expect tab.texts(css(".tally")) == ["140,382 t unloaded = 100,382 t in piles + 40,000 t in ships"]
}

test "every pile has its own layers, blend and work, and the tally adds up" {
  set_time_limit(120s)
  played = shift_at(each(Moment.all))
  (port, tab) = (played.port, open_with(played))
  tab.click("Stockpiles")
  stacked = port.stock.piles.sum(pile => pile.received - pile.sent)
  shipped = port.stock.piles.sum(pile => pile.sent)
  expect tab.texts(css(".tally b")) == [stacked + shipped, stacked, shipped].map(format.tons)

  for id, pile in port.stock.piles {
    next = port.ships.filter(ship => ship.pile == id and ship.sailed is none).first()
    work = match port.jobs()[id] {
      :fill(train, _) => "Being filled by T{train + 1}"
      :draw(ship, _) => "Being drawn by {port.ships[ship].name}"
      :idle => next.map(ship => "Next for {ship.name}") else "Not for any ship"
    }

    expect tab.texts(css("#pile-{id} header > *")) == ["Pile {equipment.letter(id)}", work]
    expect tab.texts(css("#pile-{id} .total > *")) == match port.stock.blend(pile.layers) {
      some(found) => ["All", format.tons(pile.received - pile.sent), levels(found)]
      none => []
    }

    expect tab.texts(css("#pile-{id} .layer > *")) == pile.layers.reversed().flat_map(lot => {
      ["T{lot.train + 1}", format.tons(lot.tons), levels(port.stock.loads[lot.train].grade)]
    })

    expect attributes(tab, "#pile-{id} .bands span", "data-tip") == pile.layers.map(lot => {
      "{format.tons(lot.tons)} from T{lot.train + 1}, {port.trains[lot.train].mine.label}"
    })
  }
}

test "a pile's bands are as wide as their share of a full pile" {
  set_time_limit(120s)
  tab = open_tab("/")
  tab.click("Stockpiles")

  // T1 has 20,592 t of the 125,000.
  expect (tab.attribute(css("#pile-0 .bands span", text: "T1"), "style") else "").contains("16.5%")
}

test "a pile shows what's still set aside in it, and for whom" {
  set_time_limit(120s)
  var played = Shift(1)
  played.give_all([:top_up(0, 1, 18_600), :top_up(2, 1, 500), :choose_pile(1, 2)])
  played.run_until(76)
  played.give(:start_loading(0))

  // Indian Osprey has finished with pile A, and has had one tick at pile B.
  played.run_until(102)
  played.give(:hold(0))
  tab = open_with(played)
  tab.click("Stockpiles")
  expect tab.texts(css("#pile-1 .set-aside"))
    == ["16,100 t set aside for Indian Osprey", "500 t set aside for Bohai Spirit"]
  expect tab.count(css(".set-aside")) == 2
  expect tab.texts(css(".doing"))[..2]
    == ["Next for {played.port.ships[4].name}", "Next for Indian Osprey"]

  tab.click("Ships")
  tab.click("Remove the top-up for Indian Osprey")
  tab.click("Stockpiles")
  expect tab.texts(css(".set-aside")) == ["500 t set aside for Bohai Spirit"]
  expect tab.texts(css(".doing"))[..2] == ["Next for Indian Osprey", "Next for Bohai Spirit"]
}
