// The sidings where trains wait, and the two unloaders.
import ../equipment { Unloader }
import ../port { Port, is_unloading, train_name }
import ../stock { Job }
import ./geometry

const sidings = 3
const wagons = 8

// A train comes into sight this many ticks before it arrives.
const approach = 8

data Placed { key train: Size, x: F64, y: F64, scale: F64 }

fn siding_y(row: Int) -> F64 { 180.0 - 19.0 * F64(row) }

// Trains wait in the sidings in the order that they came, and roll into a shed as they're emptied.
fn place_trains(port: Port, jobs: [Job]) -> List<Placed> {
  var placed = List<Placed>(), row = 0
  for id in List.filled_by(port.trains.size, id => id).sorted_by(id => port.trains[id].arrives) {
    (train, load) = (port.trains[id], port.stock.loads[id])
    if train.emptied is not none or train.arrives > port.now + approach { continue }
    if train.route is some(route) and is_unloading(jobs, id) {
      tipped = 1.0 - F64(load.left) / F64(load.tons)
      placed.push(Placed {
        train: id,
        x: 16.0 + 192.0 * tipped,
        y: geometry.track_y(route.unloader),
        scale: 1.0,
      })
    } else if row < sidings {
      x = 40.0 - 30.0 * F64(max(0, train.arrives - port.now))
      placed.push(Placed { train: id, x, y: siding_y(row), scale: 0.8 })
      row += 1
    }
  }

  placed
}

pub view Railway(port: Port, jobs: [Job]) {
  <g>
    for row in 0..sidings { <path class="track" d="M0 {siding_y(row) + 1.0} h262"/> }
    for unloader in Unloader.all {
      <path class="track" d="M0 {geometry.track_y(unloader) + 1.0} h300"/>
    }
    // This clips each train where it goes into the shed.
    <svg width="300" height="310">
      for placed in place_trains(port, jobs) {
        <g
          class="train glides mine-{port.trains[placed.train].mine.name}"
          style.transform="translate({placed.x}px, {placed.y}px) scale({placed.scale})"
        >
          <Consist name={train_name(placed.train)}/>
        </g>
      }
    </svg>
    for unloader in Unloader.all {
      <g transform="translate(256 {geometry.track_y(unloader)})">
        <path class="shed" d="M0 3V-28l38-10 38 10V3z"/>
        <text y="-7" x="38">"Unloader {unloader.number}"</text>
      </g>
    }
  </g>
}

// The locomotive pushes from behind, so that its number stays in sight.
view Consist(name: Str) {
  <path class="locomotive" d="M0-3V-13l6-8h40v18z"/>
  <text class="number" x="25" y="-7">{name}</text>
  for wagon in 0..wagons {
    x = 48 + 24 * wagon
    <path class="load" d="M{x + 1} -13q10-11 20 0z"/>
    <path class="wagon" d="M{x} -13h22l-2 10h-18z"/>
  }
  <path class="wheels" d="M5-2H238"/>
}
