// The top-up and the corrective trains that are offered for one ship.
import ../advice
import ../offers { Offer, Source }
import ../port { TopUp, train_name }
import ../ticks
import ../top_ups
import ./console
import ./format
import ./parts { Levels }
import ./words

pub view Corrections(ship: Size) {
  live found = advice.offers_for(console.port, console.expected, ship)
  live is_off_grade = console.expected.ships[ship].is_off_grade()

  if not @found.is_empty() {
    <section class="corrections">
      <h4>
        if not @is_off_grade {
          "To finish the cargo"
        } else if @found.any(offer => offer.remedy.as_top_up() is not none) {
          "To correct the cargo"
        } else {
          "Corrective trains"
        }
      </h4>
      for at, offer in @found key at {
        <OfferRow ship={ship} offer={offer} is_best={at == 0}/>
      }
    </section>
  } else if @is_off_grade and console.port.ships[ship].sailed is none {
    <p class="no-help">
      "No corrective train was found that would pay."
      if not console.is_over { " Try another pile, or take the penalty." }
    </p>
  }
}

fn name(source: Source) -> Text {
  match source {
    :timetabled(train) => "{train_name(train)} from {console.port.trains[train].mine.label}"
    :extra(mine, consist) => "an extra {format.tons(consist.tons)} from {mine.label}"
  }
}

fn amount(top_up: TopUp) -> Text { "{format.tons(top_up.tons)} from {format.pile(top_up.pile)}" }

view OfferRow(ship: Size, offer: Offer, is_best: Bool) {
  live before = console.expected.ships[ship]
  live trains = format.list(offer.remedy.sources().map(source => name(source)))
  live top_up = offer.remedy.as_top_up()

  // A short cargo has no end in sight without the offer, so none of the added waiting is its own.
  live holds_up_others = @before.tons_short > 0 and offer.added_waiting > 0

  <div class="offer">
    <p class="what">
      if @top_up is some(top_up) {
        if console.port.ships[ship].top_up is none {
          "Top up with {amount(top_up)}"
        } else {
          "Replace the top-up with {amount(top_up)}"
        }
      } else if console.port.ships[ship].is_cleared {
        "Stop loading, and add {@trains}"
      } else {
        "Add {@trains}"
      }
    </p>
    if offer.outlook.grade is some(found) {
      <Levels found={found} product={console.port.ships[ship].product}/>
    }
    <p class="sums">
      if @before.is_off_grade() {
        "{format.dollars(offer.fees)} in fees, {format.dollars(offer.added_waiting)} more waiting. "
        if offer.saving > 0 {
          <b class="good">"Saves {format.dollars(offer.saving)}"</b>
        } else {
          <b class="bad">"Costs {format.dollars(-offer.saving)} more than it saves"</b>
        }
        if offer.takes_needed_ore { ", but a later ship may need this ore" }
        "."
        if offer.outlook.is_off_grade() {
          " "
          <b class="bad">"A penalty of {format.dollars(offer.outlook.penalty)} would remain."</b>
        }
      } else if offer.outlook.sails is some(sails) {
        "{format.dollars(offer.fees)} in fees. Sails {ticks.label(sails)}, after {format.dollars(offer.outlook.waiting_cost)} of waiting. "
        if @holds_up_others {
          "It would add {format.dollars(offer.added_waiting)} of waiting for other ships and trains. "
        }
        if offer.outlook.is_off_grade() {
          <b class="bad">{words.verdict(offer.outlook)}</b>
        } else {
          {words.verdict(offer.outlook)}
        }
      }
      if not offer.other_penalties.is_empty() {
        " " <b class="bad">{words.other_penalties(console.port, offer.other_penalties)}</b>
      }
      if not offer.raised_penalties.is_empty() {
        " " <b class="bad">{words.raised_penalties(console.port, offer.raised_penalties)}</b>
      }
      if @top_up is some(top_up) {
        owners = top_ups.owners(console.port, top_up.pile).map(owner => "{owner}'s")
        if not owners.is_empty() { " That's {format.list(owners)} own pile." }
      }
    </p>
    <button
      class="small"
      class.primary={
        (@top_up is not none and not @holds_up_others)
          or (is_best and @before.is_off_grade() and offer.net_gain > 0)
      }
      aria-label="{@top_up.map(each => "Take {amount(each)}") else "Send {@trains}"} for {console.port.ships[ship].name}"
      on.click={if event.click_count < 2 { console.give(offer.orders) }}
    >
      if @top_up is none { "Send" } else { "Take" }
    </button>
  </div>
}
