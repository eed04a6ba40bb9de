// What some orders would do to the whole port, going by the forecasts without them and with them.
import ./costs
import ./forecast { Forecast }
import ./port { Port }

// The ships whose cargoes would be completed off grade, or are complete and would have a higher
// penalty, in the order that they arrive.
pub fn spoiled(before: Forecast, after: Forecast) -> List<Size> {
  claim every id, becomes in after.ships {
    before.ships.get(id) is some(was) and result.has(id) == (becomes.penalty > was.penalty)
  }

  var found = List<Size>()
  for id, becomes in after.ships {
    if becomes.penalty > before.ships[id].penalty { found.push(id) }
  }

  found
}

// Whether a cargo that's complete would become short. That doesn't count as spoiling it.
pub fn leaves_a_cargo_short(before: Forecast, after: Forecast) -> Bool {
  claim result or every id, was in before.ships {
    after.ships.get(id) is some(becomes) and (was.tons_short > 0 or becomes.tons_short == 0)
  }

  for id, was in before.ships {
    becomes = after.ships[id]
    if was.tons_short == 0 and becomes.tons_short > 0 { return true }
  }

  false
}

// How much higher the penalties come to in the second forecast.
pub fn added_penalties(before: Forecast, after: Forecast) -> Int {
  after.ships.sum(outlook => outlook.penalty) - before.ships.sum(outlook => outlook.penalty)
}

// How much lower they come to, on just the cargoes that are complete in both.
pub fn avoided_penalties(before: Forecast, after: Forecast) -> Int {
  var total = 0
  for id, was in before.ships {
    becomes = after.ships[id]
    if was.tons_short == 0 and becomes.tons_short == 0 { total += was.penalty - becomes.penalty }
  }

  total
}

// How much more the waiting costs in the second forecast, for the trains and the ships that have an
// end in sight in both. A train that only the second unloads counts from now, since what it has
// waited so far is on the bill either way.
pub fn added_waiting(port: Port, before: Forecast, after: Forecast) -> Int {
  var total = 0
  for id, was in before.ships {
    if was.sails is not none and after.ships[id].sails is not none {
      total += after.ships[id].waiting_cost - was.waiting_cost
    }
  }

  for id, train in after.future.trains {
    if train.emptied is none { continue }
    was = before.future.trains.get(id)
    waited = if was is some(earlier) and earlier.emptied is not none {
      earlier.ticks_waited
    } else {
      port.trains.get(id)?.ticks_waited else 0
    }

    total += costs.of_train_waiting(train.ticks_waited - waited)
  }

  total
}
