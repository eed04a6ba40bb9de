import widgets/dialog
import widgets/shortcuts
import ../contract { Product }
import ../costs
import ../equipment { Mine, Unloader }
import ../ticks
import ./console
import ./format
import ./keys
import ./parts { Levels }

var is_open = false

pub fn open() {
  console.stop_clock()
  @is_open = true
}

pub view Help() {
  if @is_open {
    <dialog.Dialog class="help" aria-label="How it works" on.close={@is_open = false}>
      <h2 tabindex="-1" autofocus>"How it works"</h2>
      <p>
        "Five ships each want a blend that no one mine makes. Load them all for as little as you can."
      </p>
      <ol>
        <li>
          <b>"Route each train. "</b>
          "Its ore becomes a layer on a pile, and can't be dug out again."
        </li>
        <li>
          <b>"Load each ship. "</b>
          "It takes a slice through every layer. A pile can't be filled while it's being drawn."
        </li>
        <li>
          <b>"Watch the lab. "</b>
          "Striped ore is only an estimate, and about one train in five turns out badly. A corrective train can often save the cargo, until it sails."
        </li>
        <li>
          <b>"Top up a cargo. "</b>
          "On its card, a ship can be given some tons from a second pile. They're set aside, so no other ship can take them, and they're loaded last, as a slice of that pile as it is then."
        </li>
      </ol>
      <div class="columns">
        <section>
          <h3>"What the mines send, in %"</h3>
          for mine in Mine.all {
            <p class="entry">
              <span class="swatch mine-{mine.name}">{mine.label}</span>
              <Levels found={mine.usual_grade()}/>
            </p>
          }
          <h3>"Least iron and most impurity"</h3>
          for product in Product.all {
            <p class="entry"><span>{product.label}</span><Levels found={product.limits()}/></p>
          }
        </section>
        <section>
          <h3>"Equipment and costs"</h3>
          for unloader in Unloader.all {
            <p>
              "Unloader {unloader.number} reaches piles {equipment.letter(unloader.first_pile)} to {equipment.letter(unloader.last_pile)}, at {format.tons(unloader.rate * ticks.per_hour)}/h."
            </p>
          }
          <p>
            "A waiting train costs {format.dollars(costs.train_dollars_per_hour)}/h. An off-grade cargo costs $1 a ton, and more for a wider miss."
          </p>
          <h3>"Keys"</h3>
          <shortcuts.Sheet commands={keys.commands}/>
        </section>
      </div>
      <footer><button class="primary" on.click={@is_open = false}>"Got it"</button></footer>
    </dialog.Dialog>
  }
}
