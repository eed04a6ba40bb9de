// A lot is some of one train's ore, lying in a pile or in a ship. It has no grade of its own.
// That's kept once, with the train, so a lab correction can't miss any of the places that the ore
// has reached.
import ./grade { Tons }

pub data Lot { train: Size, tons: Tons }

pub fn Lot.share(self, train: Int) -> Int {
  if @train == train { @tons } else { 0 }
}

// What the lots weigh, and how much of that came on one train.
pub spec fn weight(lots: [Lot]) -> Int { lots.sum(lot => lot.tons) }
pub spec fn share(lots: [Lot], train: Int) -> Int { lots.sum(lot => lot.share(train)) }

pub spec fn is_within(less: [Lot], more: [Lot]) -> Bool {
  every train: Int { share(less, train) <= share(more, train) }
}

pub fn tons(lots: [Lot]) -> Int {
  claim result == weight(lots)

  lots.sum(lot => lot.tons)
}

pub fn tons_from(lots: [Lot], train: Int) -> Int {
  claim result == share(lots, train)

  lots.sum(lot => lot.share(train))
}

// Adds ore to its own train's lot, or else as a new lot on top.
pub fn lay(edit lots: List<Lot>, added: Lot) {
  claim weight(lots) == weight(old lots) + added.tons
  claim every train: Int {
    share(lots, train) == share(old lots, train) + added.share(train)
  }

  if added.tons == 0 { return }
  if lots.find_where(lot => lot.train == added.train) is some(at) {
    lots[at].tons += added.tons
  } else {
    lots.push(added)
  }
}

// Cuts a slice of that many tons down through all the layers, as a reclaimer does, and puts it in
// the hold.
pub fn reclaim(edit layers: List<Lot>, edit hold: List<Lot>, wanted: Tons) {
  require 0 < wanted <= tons(layers)
  claim weight(layers) == weight(old layers) - wanted and weight(hold) == weight(old hold) + wanted
  claim every train: Int {
    share(layers, train) + share(hold, train) == share(old layers, train) + share(old hold, train)
  }

  claim is_within(layers, old layers) and is_within(old hold, hold)

  cuts = slice(layers, wanted)
  var kept = List<Lot>()
  for at, layer in layers {
    invariant weight(kept) == weight(layers[..at]) - cuts[..at].sum()
    invariant is_within(kept, layers[..at])
    invariant weight(hold) == weight(old hold) + cuts[..at].sum()

    // Each layer that has been cut is split between what's kept and the hold.
    invariant every train: Int {
      share(kept, train) + share(hold, train) == share(layers[..at], train) + share(old hold, train)
    }

    lay(edit hold, Lot { ..layer, tons: cuts[at] })
    lay(edit kept, Lot { ..layer, tons: layer.tons - cuts[at] })
  }

  layers = kept
}

// The whole tons that each layer gives to a slice. What's rounded off one is carried to the next.
fn slice(layers: [Lot], wanted: Tons) -> List<Int> {
  proved require 0 < wanted <= weight(layers)
  claim result.size == layers.size and result.sum() == wanted
  claim every at, layer in layers { is_fair_cut(result[at], layer.tons, wanted, weight(layers)) }

  whole = tons(layers)
  var cuts = List<Int>(), carry = 0
  for at, layer in layers {
    invariant cuts.size == at and 0 <= carry < whole
    invariant cuts.sum() * whole + carry == wanted * weight(layers[..at])

    due = wanted * layer.tons + carry
    cuts.push(due / whole)
    carry = due % whole
  }

  cuts
}

// A cut is less than a ton from the layer's exact share of the slice.
spec fn is_fair_cut(cut: Int, layer: Int, wanted: Int, whole: Int) -> Bool {
  (cut - 1) * whole < wanted * layer < (cut + 1) * whole
}
