// What the claims mean by a top-up's tons, and the proofs that a pile keeps them. None of it runs.
part of port

// The tons of a ship's top-up that are still to come from this pile.
pub spec fn Port.tons_set_aside_for(self, id: Int, pile: Int) -> Int {
  top_up = @ships.get(id)?.top_up else return 0
  if top_up.pile == pile { min(top_up.tons, @room_in(id)) } else { 0 }
}

// The same, for the first `count` ships together. For all of them, it's what's set aside there.
pub spec fn Port.tons_set_aside(self, count: Int, pile: Int) -> Int {
  claim if (every ship in @ships { ship.top_up is none }) { result == 0 }

  if count <= 0 {
    0
  } else {
    @tons_set_aside(count - 1, pile) + @tons_set_aside_for(count - 1, pile)
  }
}

// No pile holds fewer tons than are set aside in it, and no ship's top-up is from its own pile.
pub spec fn Port.has_its_top_ups(self) -> Bool {
  (every id, pile in @stock.piles { @tons_set_aside(@ships.size, id) <= lots.weight(pile.layers) })
    and every ship in @ships { ship.top_up?.pile != ship.pile }
}

// Each top-up went down by just what its ship took from its pile.
pub spec fn loaded_top_ups(before: Port, after: Port, jobs: [Job]) -> Bool {
  every id in 0..before.ships.size { loaded_top_up(before, after, jobs, id) }
}

spec fn loaded_top_up(before: Port, after: Port, jobs: [Job], id: Int) -> Bool {
  given = before.ships.get(id)?.top_up
  after.ships.get(id)?.top_up == given
    and if given is some(top_up) {
      is_there = jobs.get(top_up.pile) is some(:draw(drawer, _)) and drawer == id
      before.tons_set_aside_for(id, top_up.pile) - after.tons_set_aside_for(id, top_up.pile)
        == if is_there { before.room_in(id) - after.room_in(id) } else { 0 }
    }
}

// If just one ship's top-up changes, what's set aside changes by as much.
pub proof fn set_aside_follows(before: Port, after: Port, count: Int, pile: Int, ship: Int) {
  require every id in 0..count {
    id == ship or after.tons_set_aside_for(id, pile) == before.tons_set_aside_for(id, pile)
  }

  claim after.tons_set_aside(count, pile) - before.tons_set_aside(count, pile)
    == if 0 <= ship < count {
      after.tons_set_aside_for(ship, pile) - before.tons_set_aside_for(ship, pile)
    } else {
      0
    }

  if count > 0 { set_aside_follows(before, after, count - 1, pile, ship) }
}

// A tick's jobs, if they were all ordered, take nothing that's set aside for another ship.
proof fn top_ups_last(before: Port, after: Port, jobs: [Job]) {
  require is_tick(before, after, jobs)
  claim if before.has_its_top_ups() {
    after.has_its_top_ups() and loaded_top_ups(before, after, jobs)
  }

  if not before.has_its_top_ups() { return }
  prove every id in 0..before.ships.size { loaded_top_up(before, after, jobs, id) }

  prove every id, pile in after.stock.piles {
    after.tons_set_aside(after.ships.size, id) <= lots.weight(pile.layers)
  } by {
    one_pile_lasts(before, after, jobs, id)
  }
}

spec fn is_tick(before: Port, after: Port, jobs: [Job]) -> Bool {
  stock.did_jobs(before.stock, after.stock, jobs)
    and stock.never_back(before.stock, after.stock)
    and jobs.size == before.stock.piles.size
    and (every pile, job in jobs { before.is_ordered(pile, job) })
    and after.ships.size == before.ships.size
    and every id, was in before.ships {
      after.ships[id].pile == was.pile and after.ships[id].top_up == was.top_up
    }
}

proof fn one_pile_lasts(before: Port, after: Port, jobs: [Job], pile: Int) {
  require is_tick(before, after, jobs) and 0 <= pile < jobs.size
  require before.has_its_top_ups() and loaded_top_ups(before, after, jobs)
  claim after.tons_set_aside(after.ships.size, pile) <= lots.weight(after.stock.piles[pile].layers)

  drawer: Int = if jobs[pile] is :draw(id, _) { id } else { -1 }
  set_aside_follows(before, after, before.ships.size, pile, drawer)
}
