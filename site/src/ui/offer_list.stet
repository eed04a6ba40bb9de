// The top-up and the corrective trains that are offered for one ship.
import ../advice
import ../offers { Offer }
import ./console
import ./offer_words
import ./parts { Levels }

pub view OfferList(ship: Size) {
  live found = advice.offers_for(console.port, console.expected, ship)
  live before = console.expected.ships[ship]

  if not @found.is_empty() {
    <section class="offers">
      <h4>{offer_words.heading(@found, @before)}</h4>
      for at, offer in @found key at {
        <OfferRow
          ship={ship}
          offer={offer}
          is_highlighted={advice.highlighted(@found, @before) == at}
        />
      }
    </section>
  } else if @before.is_off_grade() and console.port.ships[ship].sailed is none {
    <p class="no-help">{offer_words.no_help(console.is_over)}</p>
  }
}

view OfferRow(ship: Size, offer: Offer, is_highlighted: Bool) {
  live phrases = offer_words.sums(console.port, console.expected.ships[ship], offer)

  <div class="offer">
    <p class="what">{offer_words.what(console.port, ship, offer.remedy)}</p>
    if offer.outlook.grade is some(found) {
      <Levels found={found} product={console.port.ships[ship].product}/>
    }
    <p class="sums">
      for at, phrase in @phrases key at {
        match phrase {
          :plain(text) => "{text}"
          :good(text) => <b class="good">{text}</b>
          :bad(text) => <b class="bad">{text}</b>
        }
      }
    </p>
    <button
      class="small"
      class.primary={is_highlighted}
      aria-label={offer_words.button_label(console.port, ship, offer.remedy)}
      on.click={if event.click_count < 2 { console.give(offer.orders) }}
    >
      {offer_words.verb(offer.remedy)}
    </button>
  </div>
}
