import icons { Icon }
import widgets/dialog
import ../shift { ShiftNumber }
import ./console

pub fn after(number: ShiftNumber) -> ShiftNumber { ShiftNumber.of(number + 1) else 1 }

pub view NewShift() {
  var is_open = false
  var number: ShiftNumber? = none

  fn open() {
    console.stop_clock()
    @number = after(console.shift.number)
    @is_open = true
  }

  fn start() {
    console.start(@number else return)
    @is_open = false
  }

  <button class="ghost" on.click={open()}><Icon name={icons.calendar_plus}/>"New shift"</button>
  if @is_open {
    <dialog.Dialog aria-label="Start a new shift" on.close={@is_open = false}>
      <h2>"Start a new shift"</h2>
      <form on.submit={start()}>
        <label>
          "Shift number"
          <input inputmode="numeric" required value={edit @number}/>
        </label>
        <p>
          "A number always gives the same trains, ships and lab results, so a friend can try yours."
        </p>
        if not console.is_over {
          <p class="muted">"What you've done in shift {console.shift.number} will be lost."</p>
        }
        <footer>
          <button type="button" on.click={@is_open = false}>"Cancel"</button>
          <button class="primary">"Start"</button>
        </footer>
      </form>
    </dialog.Dialog>
  }
}
