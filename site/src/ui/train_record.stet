// One train's record: where its ore has gone, and a form to correct its grade.
import widgets/dialog
import ../grade { Grade }
import ../journal
import ../port { train_name }
import ../ticks
import ./console
import ./format
import ./parts { Levels }
import ./words

type Hundredths = Decimal(2)
type Thousandths = Decimal(3)
type Iron = Hundredths where 30 <= it <= 70, "Iron is from 30 to 70%."
type Silica = Hundredths where 0 <= it <= 25, "Silica is from 0 to 25%."
type Phosphorus = Thousandths where 0 <= it <= 1, "Phosphorus is from 0 to 1%."

var shown: Size? = none

pub fn open(train: Size) {
  console.stop_clock()
  @shown = train
}

pub view TrainRecord() {
  if @shown is some(id) and console.port.trains.get(id) is some(train) {
    <dialog.Dialog class="record" aria-label="Record of {train_name(id)}" on.close={@shown = none}>
      <h2>"{train_name(id)} from {train.mine.label}"</h2>
      <dl class="grades">
        <dt>"Mine's estimate"</dt>
        <dd><Levels found={train.estimate}/></dd>
        <dt>
          if console.shift.is_entered_by_hand(id) { "Entered by hand" } else { "Lab result" }
        </dt>
        <dd>
          if train.has_result {
            <Levels found={console.port.stock.loads[id].grade}/>
          } else if train.lab_due() is some(due) {
            "Due {ticks.label(due)}"
          } else {
            "Due {ticks.span(train.lab_delay)} after it's unloaded"
          }
        </dd>
      </dl>
      // Another tab can change the grade while this is open, and then the form starts over.
      known = console.port.stock.loads[id].grade
      <CorrectionForm key={(id, known)} id={id} known={known}/>
    </dialog.Dialog>
  }
}

view CorrectionForm(id: Size, known: Grade) {
  var iron: Iron? = Iron.of(Hundredths.units(known.iron))
  var silica: Silica? = Silica.of(Hundredths.units(known.silica))
  var phosphorus: Phosphorus? = Phosphorus.of(Thousandths.units(known.phosphorus))
  live typed = entered(@iron, @silica, @phosphorus)

  fn save() {
    found = @typed else return
    console.give([:correct(id, found)])
    @shown = none
  }

  fn withdraw() {
    console.give([:withdraw(id)])
    @shown = none
  }

  <Whereabouts id={id} found={@typed else known}/>
  <form on.submit={save()}>
    <h3>"Correct its grade"</h3>
    <p class="muted">
      "Type a result to see what it would change above. Recording it takes the place of the lab's."
    </p>
    <div class="fields">
      <label>"Iron %" <input inputmode="decimal" required value={edit @iron}/></label>
      <label>"Silica %" <input inputmode="decimal" required value={edit @silica}/></label>
      <label>"Phosphorus %" <input inputmode="decimal" required value={edit @phosphorus}/></label>
    </div>
    <footer>
      if console.shift.is_entered_by_hand(id) {
        <button type="button" class="withdraw" on.click={withdraw()}>"Withdraw"</button>
      }
      <button type="button" on.click={@shown = none}>"Close"</button>
      <button class="primary" disabled={@typed == known}>"Record result"</button>
    </footer>
  </form>
}

fn entered(iron: Iron?, silica: Silica?, phosphorus: Phosphorus?) -> Grade? {
  Grade { iron: (try iron).units, silica: (try silica).units, phosphorus: (try phosphorus).units }
}

// Every place that has this train's ore, with the grade that it would have if `found` were right.
view Whereabouts(id: Size, found: Grade) {
  live load = console.port.stock.loads[id]
  live changes = journal.correction(console.port, id, found).changes

  <h3>"Where its {format.tons(@load.tons)} are"</h3>
  <ul class="places">
    if @load.left > 0 {
      <li><span>"{format.tons(@load.left)} on the train"</span></li>
    }
    for change in @changes key change.place {
      product = if change.place is :ship(ship) {
        some(console.port.ships[ship].product)
      } else {
        none
      }
      <li>
        <span>"{format.tons(change.tons)} in {words.place(console.port, change.place)}"</span>
        <span class="blend">
          if change.now != change.was { <del><Levels found={change.was}/></del> }
          <Levels found={change.now} product={product}/>
        </span>
      </li>
    }
  </ul>
}
