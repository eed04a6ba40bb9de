// The tabs beside the list of trains.
import widgets/tabs
import ./piles { Piles }
import ./ships { Ships }

table Panel | label: Str {
  ships     | "Ships"
  piles     | "Stockpiles"
}

var shown = Panel.ships

pub fn show_ship(ship: Size) {
  @shown = :ships
  Window.focus("ship-{ship}")
}

pub view Panels() {
  <section class="panels">
    <tabs.Tabs
      id="panels"
      aria-label="Panels"
      items={Panel.all}
      selected={@shown}
      on.select={@shown = value}
    >
      view label(panel) { {panel.label} }
    </tabs.Tabs>
    <tabs.Panel id="panels" class="panel">
      match @shown {
        :ships => <Ships/>
        :piles => <Piles/>
      }
    </tabs.Panel>
  </section>
}
