// Where things stand in the picture of the port, which is 1400 wide and 310 high.
import ../equipment { PileId, Unloader }
import ../lots { Lot }
import ../stock

pub const ground = 240.0
pub const pile_half_width = 84.0
const pile_height = 108.0

pub fn pile_x(pile: PileId) -> F64 { 435.0 + 174.0 * F64(pile) }

pub fn track_y(unloader: Unloader) -> F64 {
  if unloader == :one { 222.0 } else { 280.0 }
}

pub fn gantry_y(unloader: Unloader) -> F64 {
  if unloader == :one { 94.0 } else { 112.0 }
}

pub fn berth_y(berth: Int) -> F64 {
  if berth == 0 { 206.0 } else { 284.0 }
}

// A mound's size next to a full pile's. Its area in the picture is in proportion to its tons.
pub fn mound_scale(tons: Int) -> F64 { (F64(tons) / F64(stock.pile_capacity)).sqrt() }

pub fn peak_y(tons: Int) -> F64 { ground - pile_height * mound_scale(tons) }

// A full pile, standing on the origin.
pub const mound = "M-84 0 Q-76 -3 -68 -16 L-12 -101 Q0 -116 12 -101 L68 -16 Q76 -3 84 0 Z"

// A layer is drawn as the mound that it and all the layers under it make.
pub data Mound { train: Size, scale: F64 }

// The outermost comes first, so that those inside it are drawn over it.
pub fn mounds(layers: [Lot]) -> List<Mound> {
  var found = List<Mound>(), tons = 0
  for layer in layers {
    tons += layer.tons
    found.push(Mound { train: layer.train, scale: mound_scale(tons) })
  }

  found.reversed()
}

expect mounds([Lot { train: 4, tons: 31_250 }, Lot { train: 2, tons: 93_750 }])
  == [Mound { train: 2, scale: 1.0 }, Mound { train: 4, scale: 0.5 }]
