import test_tabs { css, open_tab }
import ../equipment
import ./format
import ./moments { Moment, open_with, shift_at }
import ./playing { open_at_bad_result }

with test_tabs

test "the picture has the trains that are here, and ore flows to the pile that's being filled" {
  tab = open_tab("/")
  expect tab.texts(css(".scene .train")) == ["T5", "T6"]

  // Pile B's middle is at 609, and unloader 2's conveyor runs along 112.
  expect (tab.attribute(css(".flow-line.mine-dingo"), "d") else "").contains("112 H609 V")
  expect tab.count(css(".flow-line")) == 1 and tab.count(css(".wheel")) == 0
}

test "a ship's hold is drawn as full as it is, by train" {
  set_time_limit(120s)
  tab = open_at_bad_result()
  expect tab.count(css(".wheel")) == 1

  // T4 has 10,332 t of the 79,000, after 19,241 t of Mt Karri, in a hold that's 196 wide from 46.
  band = css(".scene .cargo.mine-dingo")
  expect (tab.attribute(band, "width") else "").starts_with("25.6")
  expect (tab.attribute(band, "x") else "").starts_with("93.7")
}

test "a gauge's dot is on the right of its limit when that's met, and on the left when it isn't" {
  set_time_limit(120s)
  tab = open_tab("/")

  // The iron is 171 steps inside, which is past the end of its gauge.
  expect (tab.attribute(css("#ship-0 .gauge:nth-child(1) i"), "style") else "").contains("98%")

  // The silica is 31 steps inside, on a gauge that reaches 120. The phosphorus is 5 over, of 20.
  expect (tab.attribute(css("#ship-0 .gauge:nth-child(2) i"), "style") else "").contains("62.9")
  expect (tab.attribute(css("#ship-0 .gauge:nth-child(3) i"), "style") else "").contains("37.5%")
}

test "a layer in the picture opens its train's record" {
  set_time_limit(120s)
  tab = open_tab("/")
  tab.click(css(".scene .layer[data-tip*='from T1,']"))
  expect tab.is_visible("T1 from Mt Karri")
}

test "each pile in the picture has its own tons, iron and layers, and each ship its own cargo" {
  set_time_limit(120s)
  played = shift_at(each(Moment.all))
  (port, jobs, tab) = (played.port, played.port.jobs(), open_with(played))
  expect tab.texts(css(".stockpile text")) == equipment.piles.flat_map(id => {
    pile = port.stock.piles[id]
    iron = port.stock.blend(pile.layers).map(found => "{format.level(found.iron, :iron)}% Fe")
    work = match jobs[id] {
      :idle => ""
      :fill(_, _) => " · filling"
      :draw(_, _) => " · drawing"
    }

    ["{equipment.letter(id)} · {format.tons(pile.tons())}", "{iron else "Empty"}{work}"]
  })

  layers = port.stock.piles.flat_map(pile => pile.layers)
  expect tab.count(css(".stockpile .layer")) == layers.size
  for lot in layers {
    train = port.trains[lot.train]
    tip = "{format.tons(lot.tons)} from T{lot.train + 1}, {train.mine.label}"
    expect tab.count(css(".stockpile .mine-{train.mine.name}[data-tip='{tip}'] path"))
      == if train.has_result { 1 } else { 2 }
  }

  expect tab.texts(css(".scene .ship text")) == port.ships.map(ship => ship.name)
  aboard = port.stock.holds.flat_map(hold => hold.lots).map(lot => port.trains[lot.train].mine)
  for mine in equipment.Mine.all {
    expect tab.count(css(".scene .cargo.mine-{mine.name}")) == aboard.count(other => other == mine)
  }

  expect tab.count(css(".flow-line")) == jobs.count(job => job != :idle)
}

test "a ship is drawn at its own berth" {
  set_time_limit(120s)
  played = shift_at(:second_berth)
  (port, tab) = (played.port, open_with(played))
  ship = port.ships.first_where(each => each.berth == 1) else panic("the berth is free")
  expect (tab.attribute(css(".scene .ship", text: ship.name), "style") else "").contains(
    "(1104px, 284px)"
  )
  expect (tab.attribute(css(".flow-line.blended"), "d") else "").contains("L1092 228 ")
}

test "a train rolls into its own unloader as it's emptied, and the next stands in a siding" {
  set_time_limit(120s)
  tab = open_tab("/")

  // T5 has tipped 16,500 t of 18,741, so it's 88% of the way along the 192 from 16.
  style = tab.attribute(css(".scene .train", text: "T5"), "style") else ""
  expect style.contains("(185.0") and style.contains(" 280px)")
  expect (tab.attribute(css(".scene .train", text: "T6"), "style") else "").contains(
    "(40px, 180px)"
  )
}

test "a mound's area is in proportion to the tons under it" {
  set_time_limit(120s)
  tab = open_tab("/")

  // T4 tops pile A off at 60,407 t of 125,000, and the root of that share is 0.695.
  top = css(".scene .layer[data-tip*='from T4,']")
  expect (tab.attribute(top, "style") else "").contains("scale(0.695")
}
