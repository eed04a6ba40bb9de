// A lot is some of one train's ore, lying in a pile or in a ship. It has no grade of its own.
// That's kept once, with the train, so a lab correction can't miss any of the places that the ore
// has reached.
import ./grade { Tons }

pub data Lot { train: Size, tons: Tons }

pub fn Lot.share(self, train: Int) -> Int {
  if @train == train { @tons } else { 0 }
}

// What the lots weigh, and how much of that came on one train.
pub spec fn weight(lots: [Lot]) -> Int { lots.sum(lot => lot.tons) }
pub spec fn share(lots: [Lot], train: Int) -> Int { lots.sum(lot => lot.share(train)) }

pub fn tons(lots: [Lot]) -> Int {
  claim result == weight(lots)

  lots.sum(lot => lot.tons)
}

pub fn tons_from(lots: [Lot], train: Int) -> Int {
  claim result == share(lots, train)

  lots.sum(lot => lot.share(train))
}

// Lays ore on top. It joins the top lot if that's from the same train.
pub fn lay(edit lots: List<Lot>, added: Lot) {
  claim weight(lots) == weight(old lots) + added.tons
  claim every train: Int {
    share(lots, train) == share(old lots, train) + added.share(train)
  }

  if added.tons == 0 { return }
  if lots.last() is some(top) and top.train == added.train {
    lots[lots.size - 1].tons += added.tons
  } else {
    lots.push(added)
  }
}

// Moves ore off the top of one heap and onto another, until that much has moved or none is left.
// Returns the tons that moved.
pub fn transfer(edit from: List<Lot>, edit to: List<Lot>, wanted: Tons) -> Tons {
  claim result == min(wanted, weight(old from))
  claim weight(from) == weight(old from) - result and weight(to) == weight(old to) + result
  claim every train: Int {
    share(from, train) + share(to, train) == share(old from, train) + share(old to, train)
  }

  var moved: Tons = 0
  while moved < wanted {
    invariant moved <= wanted and weight(from) == weight(old from) - moved
    invariant weight(to) == weight(old to) + moved
    invariant every train: Int {
      share(from, train) + share(to, train) == share(old from, train) + share(old to, train)
    }

    top = from.pop() else break
    taken = min(top.tons, wanted - moved)
    lay(edit to, Lot { train: top.train, tons: taken })
    if taken < top.tons { from.push(Lot { train: top.train, tons: top.tons - taken }) }
    moved += taken
  }

  moved
}
