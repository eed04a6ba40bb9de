// Sentences about what has happened, and what needs doing.
import ../alerts { Alert }
import ../forecast { Outlook }
import ../grade { Element }
import ../journal { Correction, Event, Place }
import ../lab_wait { LabWait }
import ../port { Port, train_name }
import ../ticks
import ./format

pub fn place(port: Port, found: Place) -> Text {
  match found {
    :pile(id) => format.pile(id)
    :ship(id) => port.ships[id].name
  }
}

// It speaks of the element that was a surprise, or else of the first that changed.
pub fn correction(port: Port, made: Correction) -> Text {
  changed = Element.all.first_where(each => made.was.level(each) != made.now.level(each))
  element = journal.surprise(made.was, made.now) else (changed else Element.iron)
  (was, now) = (format.percent(made.was, element), format.percent(made.now, element))
  result = "{train_name(made.train)} has {now} {element.label.lower_ascii()}"
  if was == now { return "{result}, as expected." }
  moves = made.changes.map(change => {
    (from, to) = (format.percent(change.was, element), format.percent(change.now, element))
    "{place(port, change.place)} from {from} to {to}"
  })

  if moves.is_empty() {
    "{result}, not {was}."
  } else {
    "{result}, not {was}. That takes {format.list(moves)}."
  }
}

pub fn verdict(cargo: Outlook) -> Text {
  if cargo.tons_short > 0 {
    return "The cargo would be {format.tons(cargo.tons_short)} short."
  }

  if cargo.penalty == 0 { return "The cargo would be on grade." }
  "The cargo would be off grade, with a penalty of {format.dollars(cargo.penalty)}."
}

pub fn lab_estimate(wait: LabWait, cargo_tons: Int) -> Text {
  share = "{(100 * wait.tons).ceil_div(cargo_tons)}% of the ore is an estimate"
  if wait.last_due > ticks.shift_end { return "{share} for the rest of the shift." }
  "{share} until {ticks.label(wait.last_due)}."
}

// The sentence that follows the estimate, with the space before it.
pub fn lab_price(wait: LabWait, is_loading: Bool) -> Text {
  match wait.price {
    none | some(:dollars(0)) => ""
    some(:dollars(cost)) if wait.may_lose_berth =>
      " Waiting for the lab would add {format.dollars(cost)}, if a berth is still free."
    some(:dollars(cost)) => " Waiting for the lab would add {format.dollars(cost)}."
    some(:gives_up(pile)) => {
      verb = if is_loading { "Stopping" } else { "Waiting" }
      " {verb} for the lab would give up {format.pile(pile)}, which could change this cargo."
    }
  }
}

pub fn alert(port: Port, raised: Alert) -> Text {
  match raised {
    :off_grade(ship) => "{port.ships[ship].name} is heading off grade."
    :needs_route(train) => "{train_name(train)} needs an unloader and a pile."
    :needs_room(train) => "{train_name(train)} has no room on its pile."
    :ready(ship, true) => "{port.ships[ship].name} is ready to load, with every lab result in."
    :ready(ship, false) => "{port.ships[ship].name} can load now, or wait for the lab."
    :needs_ore(ship) => "{port.ships[ship].name} needs more ore."
    :needs_berth(ship) => "{port.ships[ship].name} is waiting for a berth, and no ship is loading."
  }
}

pub fn event(port: Port, happened: Event) -> Text {
  match happened {
    :emptied(train, pile) => "{train_name(train)} finished unloading onto {format.pile(pile)}."
    :anchored(ship) => "{port.ships[ship].name} dropped anchor."
    :sailed(ship, found) => {
      verdict = if port.ships[ship].product.accepts(found) { "on grade" } else { "off grade" }
      "{port.ships[ship].name} sailed with {format.percent(found, :iron)} iron, {verdict} as far as was known."
    }
    :assayed(made) => "Lab: {correction(port, made)}"
    :corrected_by_hand(made) => "By hand: {correction(port, made)}"
    :withdrawn(made) => "Withdrawn: {correction(port, made)}"
  }
}
