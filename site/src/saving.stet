// A shift is saved as its number and the orders that were given. Playing those again rebuilds the
// port by its own rules, so no saved text can put it in a state that breaks them.
import json { Json }
import ./shift { Given, Shift, ShiftNumber }

pub data Saved { number: ShiftNumber = 1, now: Int = 0, given: List<Given> = [] }
pub Saved is Json

pub fn save(played: Shift) -> Saved {
  Saved { number: played.number, now: played.port.now, given: played.given }
}

// This is none if one of the orders is refused.
pub fn restore(saved: Saved) -> Shift? {
  var played = Shift(saved.number)
  for given in saved.given {
    played.run_until(given.at)
    played.replay(given.order) catch _ { return none }
  }

  played.run_until(saved.now)
  played
}
