// The button and the form for calling a train that isn't on the timetable.
import icons { Icon }
import widgets/dialog
import ../costs
import ../equipment { Mine }
import ../orders { Consist }
import ../ticks
import ./console
import ./format
import ./parts { Levels }

pub view ExtraTrain(on.call: Size) {
  var is_open = false
  var mine = Mine.karri
  var consist = Consist.medium
  live left = orders.extras_left(console.port)

  fn open() {
    console.stop_clock()
    @is_open = true
  }

  fn call() {
    @is_open = false
    if console.give([:call_extra(@mine, @consist)]) { on.call(console.port.trains.size - 1) }
  }

  <button class="small ghost" disabled={@left == 0} on.click={open()}>
    <Icon name={icons.plus}/>"Extra train"
  </button>
  if @is_open {
    <dialog.Dialog aria-label="Call an extra train" on.close={@is_open = false}>
      <h2>"Call an extra train"</h2>
      <form on.submit={call()}>
        <fieldset>
          <legend>"Mine"</legend>
          for each in Mine.all {
            <label>
              <input
                type="radio"
                name="mine"
                aria-label={each.label}
                checked={@mine == each}
                on.change={@mine = each}
              />
              <span class="choice">{each.label} <Levels found={each.usual_grade()}/></span>
            </label>
          }
        </fieldset>
        <fieldset>
          <legend>"Size"</legend>
          for each in Consist.all {
            <label>
              <input
                type="radio"
                name="size"
                aria-label={format.tons(each.tons)}
                checked={@consist == each}
                on.change={@consist = each}
              />
              <span class="choice">
                {format.tons(each.tons)} <span>
                  {format.dollars(costs.of_extra_train(each.tons))}
                </span>
              </span>
            </label>
          }
        </fieldset>
        <p class="muted">
          "It would arrive {ticks.label(console.port.now + orders.extra_lead)}. The railway has {@left} to spare."
        </p>
        <footer>
          <button type="button" on.click={@is_open = false}>"Cancel"</button>
          <button class="primary">"Call it"</button>
        </footer>
      </form>
    </dialog.Dialog>
  }
}
