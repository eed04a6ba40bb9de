// What each train really holds. Only the shift asks, and only when a result falls due.
import random
import ./grade { Grade }

const chance_of_surprise = 0.2

pub fn assay(shift_number: Int, id: Size, estimate: Grade, is_extra: Bool) -> Grade {
  var rng = random.new(shift_number * 100 + id)
  var found = Grade {
    iron: estimate.iron + rng.between(-30, 30),
    silica: estimate.silica + rng.between(-20, 20),
    phosphorus: estimate.phosphorus + rng.between(-3, 3),
  }

  // Extra trains are loaded from stock that the mine has already sampled.
  if is_extra or not rng.chance(chance_of_surprise) { return found }
  match rng.below(3) {
    0 => found.iron -= rng.between(220, 320)
    1 => found.phosphorus += rng.between(28, 42)
    else => {
      // The shovel has cut into a band of shale.
      shale = rng.between(180, 260)
      found.silica += shale
      found.iron -= shale / 2
    }
  }

  found
}
