// The ledger of where every ton is: still on its train, in a pile, or in a ship.
import ./grade { Element, Grade, Part, Tons }
import ./lots { Lot }

pub const pile_capacity = 125_000

// A train's ore, with the best grade that's known for it. `left` is what's still in the wagons.
pub data Load { tons: Tons, left: Tons, grade: Grade }

// The layers run from the ground up. `received` and `sent` are totals for all time.
pub data Pile { layers: List<Lot> = [], received: Int = 0, sent: Int = 0 }

pub data Hold { capacity: Tons, lots: List<Lot> = [] }

// What one pile does for one tick of the clock, and the most tons that can move in that time.
pub type Job = idle | fill(train: Size, rate: Tons) | draw(ship: Size, rate: Tons)

pub type Stock {
  pub readonly loads: List<Load> = [],
  pub readonly piles: List<Pile>,
  pub readonly holds: List<Hold> = [],
}
  // Every ton that has left a train is in a pile or a ship, and there's no other ore in either.
  claim every train: Int {
    @piles.sum(pile => lots.share(pile.layers, train))
        + @holds.sum(hold => lots.share(hold.lots, train))
      == tipped(@loads, train)
  }
  claim every pile in @piles { lots.weight(pile.layers) == pile.received - pile.sent }
  // No pile and no ship is ever overfilled.
  claim every pile in @piles { lots.weight(pile.layers) <= pile_capacity }
  claim every hold in @holds { lots.weight(hold.lots) <= hold.capacity }

spec fn tipped(loads: [Load], train: Int) -> Int {
  if 0 <= train < loads.size { loads[train].tons - loads[train].left } else { 0 }
}

pub fn Stock.new(pile_count: Size) -> Stock { Stock { piles: List.filled(pile_count, Pile {}) } }

pub fn Stock.add_train(edit self, tons: Tons, estimate: Grade) {
  claim @loads == old @loads + [Load { tons, left: tons, grade: estimate }]
  claim @piles == old @piles and @holds == old @holds

  @loads.push(Load { tons, left: tons, grade: estimate })
}

pub fn Stock.add_ship(edit self, capacity: Tons) { @holds.push(Hold { capacity }) }

pub fn Pile.tons(self) -> Int { lots.tons(@layers) }
pub fn Pile.room(self) -> Int { pile_capacity - @tons() }
pub fn Hold.tons(self) -> Int { lots.tons(@lots) }
pub fn Hold.room(self) -> Int { @capacity - @tons() }

// Each pile only took ore in, or only gave ore out. That goes for its totals and for each layer.
pub spec fn never_both(before: [Pile], after: [Pile]) -> Bool {
  after.size == before.size and every at in 0..before.size {
    (after[at].sent == before[at].sent and lots.is_within(before[at].layers, after[at].layers))
      or (after[at].received == before[at].received
        and lots.is_within(after[at].layers, before[at].layers))
  }
}

// Does one tick's work, given a job for each pile. Nothing else moves ore.
pub fn Stock.work(edit self, jobs: [Job]) {
  require jobs.size == @piles.size
  claim never_both(old @piles, @piles)
  claim @loads.size == old @loads.size and every train, load in old @loads {
    @loads[train].tons == load.tons and @loads[train].grade == load.grade
  }

  for pile, job in jobs {
    match job {
      :idle => {}
      :fill(train, rate) => @fill(pile, train, rate)
      :draw(ship, rate) => @draw(pile, ship, rate)
    }
  }
}

fn Stock.fill(edit self, pile: Size, train: Size, rate: Tons) {
  tons = min(rate, min(@loads[train].left, @piles[pile].room()))
  @loads[train].left -= tons
  lots.lay(edit @piles[pile].layers, Lot { train, tons })
  @piles[pile].received += tons
}

fn Stock.draw(edit self, pile: Size, ship: Size, rate: Tons) {
  tons = min(rate, min(@piles[pile].tons(), @holds[ship].room()))
  if tons == 0 { return }
  lots.reclaim(edit @piles[pile].layers, edit @holds[ship].lots, tons)
  @piles[pile].sent += tons
}

// How much of an element some lots hold, going by what's known of each train.
pub spec fn content(loads: [Load], heap: [Lot], element: Element) -> Int {
  heap.sum(lot => lot.tons * level_of(loads, lot.train, element))
}

spec fn level_of(loads: [Load], train: Int, element: Element) -> Int {
  if 0 <= train < loads.size { loads[train].grade.level(element) } else { 0 }
}

// The grade of a pile's layers or a ship's lots, or none if they're empty.
pub fn Stock.blend(self, heap: [Lot]) -> Grade? {
  claim (result is none) == (lots.weight(heap) == 0)
  claim if result is some(mixed) {
    every element: Element {
      grade.is_mean(
        mixed.level(element),
        content(@loads, heap, element),
        lots.weight(heap),
        element,
      )
    }
  }

  grade.blend(heap.map(lot => Part { tons: lot.tons, grade: @loads[lot.train].grade }))
}

// Replaces a train's grade with the lab's. It moves no ore.
pub fn Stock.correct(edit self, train: Size, found: Grade) {
  claim @piles == old @piles and @holds == old @holds
  claim @loads.size == old @loads.size and every other, load in old @loads {
    @loads[other] == if other == train { Load { ..load, grade: found } } else { load }
  }

  claim every heap: List<Lot> {
    every element: Element { follows_correction(heap, element, train, old @loads, @loads) }
  }

  spec before = @loads
  @loads[train].grade = found
  prove every heap: List<Lot> {
    every element: Element { follows_correction(heap, element, train, before, @loads) }
  } by {
    correction_reaches(heap, element, train, before, @loads)
  }
}

// A pile or a cargo changes by just the tons that it has from the train, times the correction.
spec fn follows_correction(
  heap: [Lot],
  element: Element,
  train: Int,
  before: [Load],
  after: [Load],
) -> Bool {
  correction = level_of(after, train, element) - level_of(before, train, element)
  content(after, heap, element)
    == content(before, heap, element) + lots.share(heap, train) * correction
}

proof fn correction_reaches(
  heap: [Lot],
  element: Element,
  train: Int,
  before: [Load],
  after: [Load],
) {
  require after.size == before.size
  require every other in 0..before.size { other == train or after[other] == before[other] }
  claim follows_correction(heap, element, train, before, after)

  top = heap.last() else return
  rest = heap[..heap.size - 1]
  correction_reaches(rest, element, train, before, after)
  prove lots.share(heap, train) == lots.share(rest, train) + top.share(train)
  prove content(before, heap, element)
    == content(before, rest, element) + top.tons * level_of(before, top.train, element)
  prove content(after, heap, element)
    == content(after, rest, element) + top.tons * level_of(after, top.train, element)
}
