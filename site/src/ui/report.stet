// The end of a shift: what it cost, beside what the planner spends on the same trains and ships.
import ../costs { Bill }
import ../planner
import ../shift { ShiftNumber }
import ./console
import ./format
import ./new_shift

pub view Report(number: ShiftNumber) {
  live par = costs.so_far(planner.play(number).port)
  live bill = console.bill
  live ships = console.expected.ships
  live sailed = console.port.ships.count(ship => ship.sailed is not none)
  live on_grade = List
    .filled_by(@ships.size, id => id)
    .count(id => console.port.ships[id].sailed is not none and @ships[id].penalty == 0)
  live on_estimates = costs.cargoes_on_estimates(console.port)
  live longest = max(1, max(@bill.total(), @par.total()))

  <section class="report" aria-labelledby="report-title">
    <h2 id="report-title">"{@on_grade} of {@ships.size} cargoes sailed on grade"</h2>
    <p class="verdict">
      if @sailed < @ships.size {
        "Time ran out with {(@ships.size - @sailed).with_noun("ship", "ships")} still to load."
      } else {
        {compare(@bill, @par)}
      }
      if @on_estimates > 0 {
        " {@on_estimates.with_noun("cargo is", "cargoes are")} billed on estimates."
      }
      if console.shift.has_results_by_hand() { " Some lab results were entered by hand." }
    </p>
    <p class="key">
      <span class="yours">"You"</span><span class="par">"The planner, on the same shift"</span>
    </p>
    <dl>
      <Line
        name="Ships waiting"
        yours={@bill.ships_waiting}
        par={@par.ships_waiting}
        longest={@longest}
      />
      <Line
        name="Trains waiting"
        yours={@bill.trains_waiting}
        par={@par.trains_waiting}
        longest={@longest}
      />
      <Line
        name="Extra trains"
        yours={@bill.extra_trains}
        par={@par.extra_trains}
        longest={@longest}
      />
      <Line name="Penalties" yours={@bill.penalties} par={@par.penalties} longest={@longest}/>
      <Line name="Total" yours={@bill.total()} par={@par.total()} longest={@longest}/>
    </dl>
    <div class="row">
      <button class="primary" on.click={console.start(new_shift.after(number))}>
        "Next shift"
      </button>
      <button on.click={console.start(number)}>"Try this one again"</button>
    </div>
  </section>
}

fn compare(bill: Bill, par: Bill) -> Text {
  saved = par.total() - bill.total()
  if saved > 0 { return "You beat the planner by {format.dollars(saved)}." }
  if saved == 0 {
    "You matched the planner."
  } else {
    "The planner spends {format.dollars(-saved)} less."
  }
}

view Line(name: Str, yours: Int, par: Int, longest: Int) {
  <div class="line">
    <dt>{name}</dt>
    <dd class="yours">
      <i style.width="{70 * yours / longest}%"></i>
      <span class="sr-only">"You: "</span>
      {format.dollars(yours)}
    </dd>
    <dd class="par">
      <i style.width="{70 * par / longest}%"></i>
      <span class="sr-only">"Planner: "</span>
      {format.dollars(par)}
    </dd>
  </div>
}
