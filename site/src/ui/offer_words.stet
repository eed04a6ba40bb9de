// All that's said of a ship's offers. `before` is always the ship's outlook without them.
import ../forecast { Outlook }
import ../offers { Offer, Penalty, Remedy, Source }
import ../port { Port, train_name }
import ../ticks
import ../top_ups
import ./format
import ./words

// A piece of a paragraph, with any spaces around it.
pub type Phrase = plain(Text) | good(Text) | bad(Text)

pub fn heading(found: [Offer], before: Outlook) -> Text {
  if not before.is_off_grade() { return "To finish the cargo" }
  has_top_up = found.any(offer => offer.remedy is :top_up(_))
  if has_top_up { "To correct the cargo" } else { "Corrective trains" }
}

pub fn no_help(is_shift_over: Bool) -> Text {
  found = "No corrective train was found that would pay."
  if is_shift_over { found } else { "{found} Try another pile, or take the penalty." }
}

pub fn what(port: Port, ship: Size, remedy: Remedy) -> Text {
  action = match remedy {
    :top_up(_) if port.ships[ship].top_up is none => "Top up with"
    :top_up(_) => "Replace the top-up with"
    :trains(_) if port.ships[ship].is_cleared => "Stop loading, and add"
    :trains(_) => "Add"
  }

  "{action} {ore(port, remedy)}"
}

pub fn verb(remedy: Remedy) -> Text {
  if remedy is :top_up(_) { "Take" } else { "Send" }
}

pub fn button_label(port: Port, ship: Size, remedy: Remedy) -> Text {
  "{verb(remedy)} {ore(port, remedy)} for {port.ships[ship].name}"
}

fn ore(port: Port, remedy: Remedy) -> Text {
  match remedy {
    :top_up(top_up) => "{format.tons(top_up.tons)} from {format.pile(top_up.pile)}"
    :trains(plan) => format.list(plan.map(source => train(port, source)))
  }
}

fn train(port: Port, source: Source) -> Text {
  match source {
    :timetabled(id) => "{train_name(id)} from {port.trains[id].mine.label}"
    :extra(mine, consist) => "an extra {format.tons(consist.tons)} from {mine.label}"
  }
}

// What the offer would cost and do, first for its own ship and then for the others.
pub fn sums(port: Port, before: Outlook, offer: Offer) -> List<Phrase> {
  var said = if before.is_off_grade() { correcting(offer) } else { finishing(before, offer) }
  if not offer.other_penalties.is_empty() {
    said.extend([:plain(" "), :bad(other_penalties(port, offer.other_penalties))])
  }

  if not offer.raised_penalties.is_empty() {
    said.extend([:plain(" "), :bad(raised_penalties(port, offer.raised_penalties))])
  }

  if offer.remedy is :top_up(top_up) {
    owners = top_ups.owners(port, top_up.pile).map(owner => "{owner}'s")
    if not owners.is_empty() { said.push(:plain(" That's {format.list(owners)} own pile.")) }
  }

  said
}

fn correcting(offer: Offer) -> List<Phrase> {
  (fees, waiting) = (format.dollars(offer.fees), format.dollars(offer.added_waiting))
  var said: List<Phrase> = [:plain("{fees} in fees, {waiting} more waiting. ")]
  if offer.saving > 0 {
    said.push(:good("Saves {format.dollars(offer.saving)}"))
  } else {
    said.push(:bad("Costs {format.dollars(-offer.saving)} more than it saves"))
  }

  if offer.takes_needed_ore { said.push(:plain(", but a later ship may need this ore")) }
  said.push(:plain("."))
  if offer.outlook.is_off_grade() {
    remains = "A penalty of {format.dollars(offer.outlook.penalty)} would remain."
    said.extend([:plain(" "), :bad(remains)])
  }

  said
}

fn finishing(before: Outlook, offer: Offer) -> List<Phrase> {
  sails = offer.outlook.sails else return []
  (fees, waiting) = (format.dollars(offer.fees), format.dollars(offer.outlook.waiting_cost))
  var cost = "{fees} in fees. Sails {ticks.label(sails)}, after {waiting} of waiting. "
  if offer.holds_up_others(before) {
    added = format.dollars(offer.added_waiting)
    cost += "It would add {added} of waiting for other ships and trains. "
  }

  verdict = words.verdict(offer.outlook)
  [:plain(cost), if offer.outlook.is_off_grade() { :bad(verdict) } else { :plain(verdict) }]
}

fn other_penalties(port: Port, penalties: [Penalty]) -> Text {
  cargoes = penalties.map(each => {
    "{port.ships[each.ship].name}'s cargo off grade, with a penalty of {format.dollars(each.dollars)}"
  })

  "It would complete {cargoes.join(", and ")}."
}

fn raised_penalties(port: Port, penalties: [Penalty]) -> Text {
  rises = penalties.map(
    each => "{port.ships[each.ship].name}'s penalty to {format.dollars(each.dollars)}"
  )
  "It would raise {rises.join(", and ")}."
}
