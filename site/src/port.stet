// The port as its controller knows it. It holds no lab result that hasn't been reported, so nothing
// that's worked out from it can see the future.
import ./contract { Product }
import ./equipment { Mine, PileId, Route, Unloader }
import ./grade { Grade, Tons }
import ./lots
import ./stock { Job, Stock }
import ./ticks { Tick }

part port_top_up_proofs

// A train's ore is in the stock, at the same position as the train, and so is a ship's hold.
// `has_result` means that its grade is the lab's or was entered by hand, and so isn't the estimate.
pub data Train {
  mine: Mine,
  arrives: Tick,
  estimate: Grade,
  lab_delay: Size,
  is_extra: Bool = false,
  route: Route? = none,
  emptied: Tick? = none,
  has_result: Bool = false,
  ticks_waited: Int = 0,
}

// The last tons of a cargo, which come from a second pile.
pub data TopUp { pile: PileId, tons: Tons }

pub data Ship {
  name: Text,
  product: Product,
  arrives: Tick,
  dollars_per_hour: Int,
  pile: PileId,
  top_up: TopUp? = none,
  berth: Int? = none,
  is_cleared: Bool = false,
  sailed: Tick? = none,
  ticks_waited: Int = 0,
}

// A stretch of time for which a pile had one job.
pub data Span { pile: PileId, job: Job, from: Tick, to: Tick }

pub data Port {
  now: Tick = 0,
  stock: Stock = Stock(equipment.pile_count),
  trains: List<Train> = [],
  ships: List<Ship> = [],
  history: List<Span> = [],
}

// Every ship has a hold, and none has sailed before that was full.
pub spec fn Port.has_sailed_full(self) -> Bool {
  @stock.holds.size == @ships.size
    and every id, ship in @ships { ship.sailed is none or @stock.holds[id].is_full() }
}

// A ship that has been told to load has a berth, and no two ships have the same one.
pub spec fn Port.has_berths_apart(self) -> Bool {
  every id, ship in @ships {
    if ship.berth is some(berth) {
      0 <= berth < equipment.berth_count
        and every other_id, other in @ships { other_id == id or other.berth != berth }
    } else {
      not ship.is_cleared
    }
  }
}

pub spec fn Port.room_in(self, id: Int) -> Int {
  hold = @stock.holds.get(id) else return 0
  hold.capacity - lots.weight(hold.lots)
}

pub fn train_name(train: Int) -> Text { "T{train + 1}" }

// The lab's sample is cut as the train is emptied.
pub fn Train.lab_due(self) -> Tick? { @emptied.map(at => at + @lab_delay) }

pub fn Port.add_train(edit self, take train: Train, tons: Tons) {
  @stock.add_train(tons, train.estimate)
  @trains.push(train)
}

pub fn Port.add_ship(edit self, take ship: Ship, tons: Tons) {
  @stock.add_ship(tons)
  @ships.push(ship)
}

pub fn Port.record_result(edit self, train: Size, found: Grade) {
  claim stock.is_corrected(old @stock, @stock, train, found)
  claim @now == old @now and @ships == old @ships
  claim @trains.size == old @trains.size and every id, was in old @trains {
    @trains[id] == if id == train { Train { ..was, has_result: true } } else { was }
  }

  @stock.correct(train, found)
  @trains[train].has_result = true
}

pub fn Port.restore_estimate(edit self, train: Size) {
  @stock.correct(train, @trains[train].estimate)
  @trains[train].has_result = false
}

pub fn Port.has_begun(self, train: Size) -> Bool {
  @stock.loads[train].left < @stock.loads[train].tons
}

pub fn Port.fits(self, train: Size, pile: PileId) -> Bool {
  @stock.loads[train].left <= @stock.piles[pile].room()
}

// A top-up is loaded last, so what's left of it is as much of it as the ship has room for.
pub fn Port.top_up_left(self, ship: Size) -> Int {
  top_up = @ships[ship].top_up else return 0
  min(top_up.tons, @stock.holds[ship].room())
}

// What the ship has still to take from its own pile.
pub fn Port.own_need(self, ship: Size) -> Int { @stock.holds[ship].room() - @top_up_left(ship) }

// Whether it has come to its top-up, and so needs nothing more from its own pile.
pub fn Port.is_topping_up(self, ship: Size) -> Bool {
  @ships[ship].top_up is not none and @own_need(ship) == 0
}

pub fn Port.pile_in_use(self, ship: Size) -> PileId {
  if @ships[ship].top_up is some(top_up) and @is_topping_up(ship) { return top_up.pile }
  @ships[ship].pile
}

pub fn Port.set_aside_for(self, ship: Size, pile: PileId) -> Int {
  if @ships[ship].top_up?.pile == pile { @top_up_left(ship) } else { 0 }
}

pub fn Port.set_aside(self, pile: PileId) -> Int {
  claim result == @tons_set_aside(@ships.size, pile)

  var tons = 0
  for ship in 0..@ships.size { tons += @set_aside_for(ship, pile) }

  tons
}

pub fn Port.free_tons(self, pile: PileId) -> Int { @stock.piles[pile].tons() - @set_aside(pile) }

// What the pile holds, less what's set aside there for other ships.
pub fn Port.tons_open_to(self, ship: Size, pile: PileId) -> Int {
  @free_tons(pile) + @set_aside_for(ship, pile)
}

// What the ship would draw in the next tick, if it had its pile in use to itself.
fn Port.next_draw(self, ship: Size) -> Int {
  wanted = if @is_topping_up(ship) {
    @top_up_left(ship)
  } else {
    min(@own_need(ship), @free_tons(@ships[ship].pile))
  }

  min(wanted, equipment.ship_loading_rate)
}

// What each pile does in the next tick. A train that has begun is never interrupted. After that a
// ship comes before a train, and ships and trains each go in the order that they arrived.
pub fn Port.jobs(self) -> List<Job> {
  claim result.size == equipment.pile_count
  claim every pile, job in result { @is_ordered(pile, job) }
  claim @has_unloaders_apart(result)

  var jobs = List.filled(equipment.pile_count, Job.idle), busy = List<Unloader>()
  queue = @routed_trains_here()
  for (train, route) in queue {
    if @has_begun(train) { assign(edit jobs, edit busy, train, route) }
  }

  for id, ship in @ships {
    if not ship.is_cleared { continue }
    (pile, tons) = (@pile_in_use(id), @next_draw(id))
    if jobs[pile] == :idle and tons > 0 { jobs[pile] = :draw(id, tons) }
  }

  for (train, route) in queue {
    // The jobs so far were all ordered, and `busy` has each unloader that they use.
    invariant @is_planned(jobs, busy)

    if @fits(train, route.pile) { assign(edit jobs, edit busy, train, route) }
  }

  jobs
}

// A train that's here tips where it was routed, at its unloader's rate. A ship that was told to
// load draws on its own pile, but not on what's set aside there, until its room is just its top-up.
// Then it draws on the other.
pub spec fn Port.is_ordered(self, pile: Int, job: Job) -> Bool {
  match job {
    :idle => true
    :fill(id, rate) => @trains.get(id) is some(train)
      and train.arrives <= @now
      and train.route is some(route)
      and route.pile == pile
      and rate == route.unloader.rate
    :draw(id, rate) => @ships.get(id) is some(ship)
      and ship.is_cleared
      and if ship.top_up is some(top_up) and @room_in(id) <= top_up.tons {
        pile == top_up.pile and rate == min(equipment.ship_loading_rate, @room_in(id))
      } else {
        rest = @room_in(id) - (ship.top_up?.tons else 0)
        pile == ship.pile
          and @stock.piles.get(pile) is some(own)
          and rate == min(
            equipment.ship_loading_rate,
            min(rest, lots.weight(own.layers) - @tons_set_aside(@ships.size, pile)),
          )
      }
  }
}

// No unloader is filling two piles.
spec fn Port.has_unloaders_apart(self, jobs: [Job]) -> Bool {
  every pile, job in jobs {
    every other_pile, other in jobs {
      other_pile == pile or @unloader_for(job) is none or @unloader_for(job) != @unloader_for(other)
    }
  }
}

spec fn Port.unloader_for(self, job: Job) -> Unloader? {
  if job is :fill(train, _) { @trains.get(train)?.route?.unloader } else { none }
}

spec fn Port.is_planned(self, jobs: [Job], busy: [Unloader]) -> Bool {
  @has_unloaders_apart(jobs) and every pile, job in jobs {
    @is_ordered(pile, job) and if @unloader_for(job) is some(unloader) { busy.has(unloader) }
  }
}

fn Port.routed_trains_here(self) -> List<(Size, Route)> {
  claim every (id, route) in result {
    @trains.get(id) is some(train) and train.route == route and train.arrives <= @now
  }

  var queue = List<(Size, Route)>()
  for id, train in @trains {
    if train.route is some(route) and train.arrives <= @now and train.emptied is none {
      queue.push((id, route))
    }
  }

  queue.sort_by(((id, _)) => @trains[id].arrives)
  queue
}

// Gives the train its pile and its unloader, if both are free.
fn assign(edit jobs: List<Job>, edit busy: List<Unloader>, train: Size, route: Route) {
  if jobs[route.pile] != :idle or busy.has(route.unloader) { return }
  jobs[route.pile] = :fill(train, route.unloader.rate)
  busy.push(route.unloader)
}

pub fn is_unloading(jobs: [Job], train: Size) -> Bool {
  jobs.any(job => job is :fill(id, _) and id == train)
}

pub fn is_loading(jobs: [Job], ship: Size) -> Bool {
  jobs.any(job => job is :draw(id, _) and id == ship)
}

// Runs the port for a quarter of an hour.
pub fn Port.tick(edit self) {
  claim stock.never_both(old @stock.piles, @stock.piles)
  claim stock.never_back(old @stock, @stock)
  claim stock.did_jobs(old @stock, @stock, old @jobs())
  claim @now == old @now + 1
  claim if (old self).has_sailed_full() { @has_sailed_full() }
  claim if (old self).has_its_top_ups() {
    @has_its_top_ups() and loaded_top_ups(old self, self, old @jobs())
  }

  claim @stock.loads.size == old @stock.loads.size
    and every id, load in old @stock.loads { @stock.loads[id].grade == load.grade }

  // A train's sample is cut in the tick that empties it.
  claim @trains.size == old @trains.size and every id, was in old @trains {
    is_just_emptied = was.emptied is none and @stock.loads.get(id)?.left == 0
    emptied = if is_just_emptied { some(@now) } else { was.emptied }
    @trains[id] == Train { ..was, emptied, ticks_waited: @trains[id].ticks_waited }
  }

  // A ship sails in the tick that fills it.
  claim @ships.size == old @ships.size and every id, was in old @ships {
    waited = Ship { ..was, ticks_waited: @ships[id].ticks_waited }
    is_just_filled = was.is_cleared and @stock.holds.get(id) is some(hold) and hold.is_full()
    @ships[id]
      == if is_just_filled {
        Ship { ..waited, sailed: @now, is_cleared: false, berth: none }
      } else {
        waited
      }
  }

  jobs = @jobs()
  if @now >= ticks.shift_start { @count_waiting(jobs) }
  @stock.work(jobs)
  record(edit @history, jobs, @now)
  @now += 1
  @send_off_finished()
  proof top_ups_last(old self, self, jobs)
}

fn record(edit history: List<Span>, jobs: [Job], now: Tick) {
  for pile, done in jobs {
    if done == :idle { continue }

    // A ship's last draw on a pile is often a small one, which belongs in the same span.
    job: Job = if done is :draw(ship, _) { :draw(ship, equipment.ship_loading_rate) } else { done }
    latest = history.find_last_where(span => span.pile == pile)
    if latest is some(at) and history[at].job == job and history[at].to == now {
      history[at].to += 1
    } else {
      history.push(Span { pile, job, from: now, to: now + 1 })
    }
  }
}

fn Port.count_waiting(edit self, jobs: [Job]) {
  for id, edit train in @trains {
    if train.arrives <= @now and train.emptied is none and not is_unloading(jobs, id) {
      train.ticks_waited += 1
    }
  }

  for id, edit ship in @ships {
    if ship.arrives <= @now and ship.sailed is none and not is_loading(jobs, id) {
      ship.ticks_waited += 1
    }
  }
}

fn Port.send_off_finished(edit self) {
  for id, edit train in @trains {
    if train.emptied is none and @stock.loads[id].left == 0 { train.emptied = @now }
  }

  for id, edit ship in @ships {
    if ship.is_cleared and @stock.holds[id].room() == 0 {
      ship.sailed = @now
      ship.is_cleared = false
      ship.berth = none
    }
  }
}
