// An offer is a way to correct or finish one ship's cargo, with what it would cost and save.
import ./costs
import ./equipment { Mine }
import ./forecast { Forecast, Outlook }
import ./impact
import ./orders { Consist, Order }
import ./port { Port, TopUp }

pub type Source = timetabled(train: Size) | extra(mine: Mine, consist: Consist)

pub type Remedy = top_up(TopUp) | trains(List<Source>)

pub fn Remedy.as_top_up(self) -> TopUp? {
  if self is :top_up(top_up) { top_up } else { none }
}

pub fn Remedy.sources(self) -> [Source] {
  if self is :trains(plan) { plan } else { [] }
}

pub data Penalty { ship: Size, dollars: Int }

// `saving` is the figure that's shown: the penalties that are avoided on cargoes that are complete
// either way, less the fees and the added waiting. `other_penalties` has each other ship whose
// cargo the offer would complete off grade, and `raised_penalties` each whose complete cargo's
// penalty it would raise. Offers are judged by `net_gain`, which counts every complete cargo's
// penalty. Both sums leave out that another ship may have been counting on a timetabled train,
// which `takes_needed_ore` warns of.
pub data Offer {
  remedy: Remedy,
  orders: List<Order>,
  outlook: Outlook,
  fees: Int,
  added_waiting: Int,
  saving: Int,
  other_penalties: List<Penalty>,
  raised_penalties: List<Penalty>,
  net_gain: Int,
  takes_needed_ore: Bool,
}

// A short cargo has no end in sight without the offer, so none of the added waiting is its own.
pub fn Offer.holds_up_others(self, before: Outlook) -> Bool {
  before.tons_short > 0 and @added_waiting > 0
}

// Each other ship whose short cargo would be completed off grade is named, with its penalty.
spec fn hides_no_penalty(named: [Penalty], before: Forecast, after: Forecast, ship: Size) -> Bool {
  every id, becomes in after.ships {
    was_short = before.ships.get(id) is some(was) and was.tons_short > 0
    if id != ship and was_short and becomes.tons_short == 0 and becomes.penalty > 0 {
      any each in named { each.ship == id and each.dollars == becomes.penalty }
    }
  }
}

// So is each other ship whose complete cargo would have a higher penalty.
spec fn hides_no_rise(named: [Penalty], before: Forecast, after: Forecast, ship: Size) -> Bool {
  every id, becomes in after.ships {
    is_raised =
      before.ships.get(id) is some(was) and was.tons_short == 0 and becomes.penalty > was.penalty
    if id != ship and is_raised and becomes.tons_short == 0 {
      any each in named { each.ship == id and each.dollars == becomes.penalty }
    }
  }
}

pub spec fn Offer.hides_nothing(self, before: Forecast, after: Forecast, ship: Size) -> Bool {
  after.ships.get(ship) == @outlook
    and hides_no_penalty(@other_penalties, before, after, ship)
    and hides_no_rise(@raised_penalties, before, after, ship)
}

// An offer's figures, from the forecasts without its orders and with them.
pub fn price(
  port: Port,
  before: Forecast,
  after: Forecast,
  ship: Size,
  remedy: Remedy,
  given: [Order],
) -> Offer {
  claim result.orders == given and result.hides_nothing(before, after, ship)

  added_waiting = impact.added_waiting(port, before, after)
  outlay = fees(remedy.sources()) + added_waiting
  others = impact.spoiled(before, after)
    .filter(id => id != ship)
    .map(id => Penalty { ship: id, dollars: after.ships[id].penalty })
  Offer {
    remedy,
    orders: given,
    outlook: after.ships[ship],
    fees: fees(remedy.sources()),
    added_waiting,
    saving: impact.avoided_penalties(before, after) - outlay,
    other_penalties: others.filter(each => before.ships[each.ship].tons_short > 0),
    raised_penalties: others.filter(each => before.ships[each.ship].tons_short == 0),
    net_gain: -impact.added_penalties(before, after) - outlay,
    takes_needed_ore: remedy.sources().any(source => source is :timetabled(_))
      and after.ships.any(outlook => outlook.tons_short > 0),
  }
}

pub fn fees(plan: [Source]) -> Int {
  plan.sum(source => if source is :extra(_, consist) {
    costs.of_extra_train(consist.tons)
  } else {
    0
  })
}
