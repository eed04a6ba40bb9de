// The part of a ship's card that shows its top-up, and the form for giving it one.
import ../equipment { PileId }
import ../forecast
import ../orders { Order }
import ./console
import ./format
import ./parts { Levels }
import ./words

pub view TopUp(id: Size) {
  var is_open = false
  live ship = console.port.ships[id]

  fn toggle() {
    if not @is_open { console.stop_clock() }
    @is_open = not @is_open
  }

  fn close() {
    @is_open = false
    Window.focus("top-up-{id}")
  }

  <div class="top-up">
    if @ship.top_up is some(top_up) {
      <p class="left">
        "Top-up: {format.tons(console.port.top_up_left(id))} to come from {format.pile(top_up.pile)}"
      </p>
    }
    verb = if @ship.top_up is none { "Add a top-up" } else { "Change the top-up" }
    <button
      class="small"
      id="top-up-{id}"
      aria-label="{verb} for {@ship.name}"
      aria-expanded={@is_open and not console.is_over}
      disabled={console.is_over}
      on.click={toggle()}
    >
      if @ship.top_up is none { "Add a top-up" } else { "Change" }
    </button>
    if @ship.top_up is not none {
      <button
        class="small"
        aria-label="Remove the top-up for {@ship.name}"
        disabled={console.is_over}
        on.click={console.give([:remove_top_up(id)])}
      >
        "Remove"
      </button>
    }
  </div>
  if @is_open and not console.is_over {
    // Undo, an offer or another tab can change the ship meanwhile, and then the form starts over.
    <Form key={(@ship.name, @ship.pile, @ship.top_up)} id={id} on.close={close()}/>
  }
}

// The form opens on the pile that the top-up has now, or else on the one that can give the most.
fn first_pile(id: Size) -> PileId {
  ship = console.port.ships[id]
  if ship.top_up is some(top_up) { return top_up.pile }
  others = equipment.piles.filter(pile => pile != ship.pile)
  others.max_by(pile => console.port.tons_open_to(id, pile)) else panic("there are four piles")
}

view Form(id: Size, on.close) {
  var pile = first_pile(id)
  var tons: Int? = console.port.ships[id].top_up.map(_ => console.port.top_up_left(id))
  live order = @tons.map(count => Order.top_up(id, @pile, count))

  fn give() {
    if @order is some(typed) and console.give([typed]) { on.close() }
  }

  <form
    aria-label="Top-up for {console.port.ships[id].name}"
    on.submit={give()}
    on.keydown.escape={on.close()}
  >
    <div class="fields">
      <div class="segmented" role="group" aria-label="Pile for the top-up">
        for each in equipment.piles {
          <button
            type="button"
            class="small"
            aria-pressed={@pile == each}
            aria-label="Top up from {format.pile(each)}"
            on.click={@pile = each}
          >
            {equipment.letter(each)}
          </button>
        }
      </div>
      <label>"Tons" <input inputmode="numeric" required autofocus value={edit @tons}/></label>
    </div>
    <div class="preview" role="status">
      if @order is some(typed) {
        <Preview id={id} order={typed}/>
      } else {
        <p class="muted">
          "Pile {equipment.letter(@pile)} has {format.tons(console.port.tons_open_to(id, @pile))} that isn't set aside for other ships."
        </p>
      }
    </div>
    <footer>
      <button type="button" class="small" on.click={on.close()}>"Cancel"</button>
      <button class="small primary">"Give the top-up"</button>
    </footer>
  </form>
}

view Preview(id: Size, order: Order) {
  live outlook = forecast.after(console.port, [order]).map(ahead => ahead.ships[id])

  if console.shift.refusal(order) is some(why) {
    <p class="bad">{why.reason}</p>
  } else if @outlook is some(cargo) and cargo.grade is some(found) {
    <Levels found={found} product={console.port.ships[id].product}/>
    <p class.bad={cargo.is_off_grade()}>{words.verdict(cargo)}</p>
  }
}
