// The tabs beside the list of trains.
import widgets/tabs
import ./lab_table { LabTable }
import ./logbook { Logbook }
import ./piles { Piles }
import ./ships { Ships }
import ./timeline { Timeline }

table Panel | label: Str {
  ships     | "Ships"
  piles     | "Stockpiles"
  timeline  | "Timeline"
  lab       | "Lab"
  log       | "Log"
}

var shown = Panel.ships

pub fn show_ship(ship: Size) {
  @shown = :ships
  Window.focus("ship-{ship}")
}

pub view Panels() {
  <section class="panels">
    <tabs.Tabs
      id="panels"
      aria-label="Panels"
      items={Panel.all}
      selected={@shown}
      on.select={@shown = value}
    >
      view label(panel) { {panel.label} }
    </tabs.Tabs>
    <tabs.Panel id="panels" class="panel">
      match @shown {
        :ships => <Ships/>
        :piles => <Piles/>
        :timeline => <Timeline/>
        :lab => <LabTable/>
        :log => <Logbook/>
      }
    </tabs.Panel>
  </section>
}
