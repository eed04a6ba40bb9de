// The ledger of where every ton is: still on its train, in a pile, or in a ship.
import ./grade { Element, Grade, Part, Tons }
import ./lots { Lot }

pub const pile_capacity = 125_000

// A train's ore, with the best grade that's known for it. `left` is what's still in the wagons.
pub data Load { tons: Tons, left: Tons, grade: Grade }

// The layers run from the ground up. `received` and `sent` are totals for all time.
pub data Pile { layers: List<Lot> = [], received: Int = 0, sent: Int = 0 }

pub data Hold { capacity: Tons, lots: List<Lot> = [] }

// What one pile does for one tick of the clock, and the most tons that can move in that time.
pub type Job = idle | fill(train: Size, rate: Tons) | draw(ship: Size, rate: Tons)

pub type Stock {
  pub readonly loads: List<Load> = [],
  pub readonly piles: List<Pile>,
  pub readonly holds: List<Hold> = [],
}
  // Every ton that has left a train is in a pile or a ship, and there's no other ore in either.
  claim every train: Int {
    @piles.sum(pile => lots.share(pile.layers, train))
        + @holds.sum(hold => lots.share(hold.lots, train))
      == tipped(@loads, train)
  }
  claim every pile in @piles { lots.weight(pile.layers) == pile.received - pile.sent }
  // No pile and no ship is ever overfilled.
  claim every pile in @piles { lots.weight(pile.layers) <= pile_capacity }
  claim every hold in @holds { lots.weight(hold.lots) <= hold.capacity }
  claim every pub method { never_back(old self, self) }

spec fn tipped(loads: [Load], train: Int) -> Int {
  if 0 <= train < loads.size { loads[train].tons - loads[train].left } else { 0 }
}

pub fn Stock.new(pile_count: Size) -> Stock { Stock { piles: List.filled(pile_count, Pile {}) } }

pub fn Stock.add_train(edit self, tons: Tons, estimate: Grade) {
  claim @loads == old @loads + [Load { tons, left: tons, grade: estimate }]
  claim @piles == old @piles and @holds == old @holds

  @loads.push(Load { tons, left: tons, grade: estimate })
}

pub fn Stock.add_ship(edit self, capacity: Tons) { @holds.push(Hold { capacity }) }

pub fn Pile.tons(self) -> Int { lots.tons(@layers) }
pub fn Pile.room(self) -> Int { pile_capacity - @tons() }
pub fn Hold.tons(self) -> Int { lots.tons(@lots) }
pub fn Hold.room(self) -> Int { @capacity - @tons() }

// Each pile only took ore in, or only gave ore out. That goes for its totals and for each layer.
pub spec fn never_both(before: [Pile], after: [Pile]) -> Bool {
  after.size == before.size and every at in 0..before.size {
    (after[at].sent == before[at].sent and lots.is_within(before[at].layers, after[at].layers))
      or (after[at].received == before[at].received
        and lots.is_within(after[at].layers, before[at].layers))
  }
}

// No ore went back onto a train, or came out of a ship. A ship that was full is just as it was.
pub spec fn never_back(before: Stock, after: Stock) -> Bool {
  after.loads.size >= before.loads.size
    and after.holds.size >= before.holds.size
    and (every train, load in before.loads {
      after.loads[train].tons == load.tons and after.loads[train].left <= load.left
    })
    and every ship, hold in before.holds { is_kept(hold, after.holds[ship]) }
}

pub spec fn is_kept(before: Hold, after: Hold) -> Bool {
  after.capacity == before.capacity
    and lots.is_within(before.lots, after.lots)
    and (not before.is_full() or after == before)
}

pub spec fn Hold.is_full(self) -> Bool { lots.weight(@lots) == @capacity }

spec fn Job.tips(self, train: Int) -> Bool { self is :fill(id, _) and id == train }
spec fn Job.loads(self, ship: Int) -> Bool { self is :draw(id, _) and id == ship }

// No train is at two piles, and nor is any ship.
pub spec fn are_apart(jobs: [Job]) -> Bool {
  every at, job in jobs {
    every other in jobs[..at] {
      match job {
        :idle => true
        :fill(train, _) => not other.tips(train)
        :draw(ship, _) => not other.loads(ship)
      }
    }
  }
}

// Each pile did its job, and no pile, train or ship that had none was touched.
pub spec fn did_jobs(before: Stock, after: Stock, jobs: [Job]) -> Bool {
  after.loads.size == before.loads.size
    and after.holds.size == before.holds.size
    and jobs.size <= after.piles.size == before.piles.size
    and (every pile, was in before.piles {
      match jobs.get(pile) else Job.idle {
        :idle => after.piles[pile] == was
        :fill(train, rate) => train < before.loads.size
          and was_tipped(
            train,
            rate,
            before.loads[train],
            after.loads[train],
            was,
            after.piles[pile],
          )
        :draw(ship, rate) => ship < before.holds.size
          and was_drawn(rate, was, after.piles[pile], before.holds[ship], after.holds[ship])
      }
    })
    and (every train, load in before.loads {
      after.loads[train].left == load.left or any job in jobs { job.tips(train) }
    })
    and every ship, hold in before.holds {
      after.holds[ship] == hold or any job in jobs { job.loads(ship) }
    }
}

// As much ore left the train as could, and the pile gained that and nothing else.
spec fn was_tipped(
  train: Int,
  rate: Int,
  load: Load,
  load_after: Load,
  pile: Pile,
  pile_after: Pile,
) -> Bool {
  tons = min(rate, min(load.left, pile_capacity - lots.weight(pile.layers)))
  load_after.left == load.left - tons
    and lots.weight(pile_after.layers) == lots.weight(pile.layers) + tons
    and every other: Int {
      lots.share(pile_after.layers, other) - lots.share(pile.layers, other)
        == if other == train { tons } else { 0 }
    }
}

// The ship took as much as it could, and of each train's ore it gained just what the pile lost.
spec fn was_drawn(rate: Int, pile: Pile, pile_after: Pile, hold: Hold, hold_after: Hold) -> Bool {
  tons = min(rate, min(lots.weight(pile.layers), hold.capacity - lots.weight(hold.lots)))
  lots.weight(hold_after.lots) == lots.weight(hold.lots) + tons
    and lots.weight(pile_after.layers) == lots.weight(pile.layers) - tons
    and every train: Int {
      lots.share(hold_after.lots, train) - lots.share(hold.lots, train)
        == lots.share(pile.layers, train) - lots.share(pile_after.layers, train)
    }
}

// Does one tick's work, given a job for each pile. Nothing else moves ore.
pub fn Stock.work(edit self, jobs: [Job]) {
  require jobs.size == @piles.size
  proved require are_apart(jobs)
  claim never_both(old @piles, @piles)
  claim did_jobs(old self, self, jobs)
  claim @loads.size == old @loads.size and every train, load in old @loads {
    @loads[train].tons == load.tons and @loads[train].grade == load.grade
  }

  for pile, job in jobs {
    invariant did_jobs(old self, self, jobs[..pile])

    match job {
      :idle => {}
      :fill(train, rate) => @fill(pile, train, rate)
      :draw(ship, rate) => @draw(pile, ship, rate)
    }
  }
}

fn Stock.fill(edit self, pile: Size, train: Size, rate: Tons) {
  tons = min(rate, min(@loads[train].left, @piles[pile].room()))
  @loads[train].left -= tons
  lots.lay(edit @piles[pile].layers, Lot { train, tons })
  @piles[pile].received += tons
}

fn Stock.draw(edit self, pile: Size, ship: Size, rate: Tons) {
  tons = min(rate, min(@piles[pile].tons(), @holds[ship].room()))
  if tons == 0 { return }
  lots.reclaim(edit @piles[pile].layers, edit @holds[ship].lots, tons)
  @piles[pile].sent += tons
}

// How much of an element some lots hold, going by what's known of each train.
pub spec fn content(loads: [Load], heap: [Lot], element: Element) -> Int {
  heap.sum(lot => lot.tons * level_of(loads, lot.train, element))
}

spec fn level_of(loads: [Load], train: Int, element: Element) -> Int {
  if 0 <= train < loads.size { loads[train].grade.level(element) } else { 0 }
}

// The grade of a pile's layers or a ship's lots, or none if they're empty.
pub fn Stock.blend(self, heap: [Lot]) -> Grade? {
  claim (result is none) == (lots.weight(heap) == 0)
  claim if result is some(mixed) {
    every element: Element {
      grade.is_mean(
        mixed.level(element),
        content(@loads, heap, element),
        lots.weight(heap),
        element,
      )
    }
  }

  grade.blend(@parts(heap))
}

// Each lot's tons, with the best grade that's known for its train.
pub fn Stock.parts(self, heap: [Lot]) -> List<Part> {
  heap.map(lot => Part { tons: lot.tons, grade: @loads[lot.train].grade })
}

// Gives a train a new grade: the lab's, one that was typed, or its estimate again. It moves no ore.
pub fn Stock.correct(edit self, train: Size, found: Grade) {
  claim is_corrected(old self, self, train, found)

  spec before = @loads
  @loads[train].grade = found
  prove every heap: List<Lot> {
    every element: Element { follows_correction(heap, element, train, before, @loads) }
  } by {
    correction_reaches(heap, element, train, before, @loads)
  }
}

// The train has the new grade, every pile and cargo has followed it, and nothing else has changed.
pub spec fn is_corrected(before: Stock, after: Stock, train: Size, found: Grade) -> Bool {
  after.piles == before.piles
    and after.holds == before.holds
    and after.loads.size == before.loads.size
    and (every other, load in before.loads {
      after.loads[other] == if other == train { Load { ..load, grade: found } } else { load }
    })
    and every heap: List<Lot> {
      every element: Element {
        follows_correction(heap, element, train, before.loads, after.loads)
      }
    }
}

// A pile or a cargo changes by just the tons that it has from the train, times the correction.
spec fn follows_correction(
  heap: [Lot],
  element: Element,
  train: Int,
  before: [Load],
  after: [Load],
) -> Bool {
  correction = level_of(after, train, element) - level_of(before, train, element)
  content(after, heap, element)
    == content(before, heap, element) + lots.share(heap, train) * correction
}

proof fn correction_reaches(
  heap: [Lot],
  element: Element,
  train: Int,
  before: [Load],
  after: [Load],
) {
  require after.size == before.size
  require every other in 0..before.size { other == train or after[other] == before[other] }
  claim follows_correction(heap, element, train, before, after)

  top = heap.last() else return
  rest = heap[..heap.size - 1]
  correction_reaches(rest, element, train, before, after)
  prove lots.share(heap, train) == lots.share(rest, train) + top.share(train)
  prove content(before, heap, element)
    == content(before, rest, element) + top.tons * level_of(before, top.train, element)
  prove content(after, heap, element)
    == content(after, rest, element) + top.tons * level_of(after, top.train, element)
}
