// The two berths, and the anchorage beyond them.
import ../equipment
import ../port { Port }
import ./geometry

const hold_width = 196.0

data Mooring { x: F64, y: F64, scale: F64 }

// A ship that's far out at sea, or has sailed, is off the right of the picture.
fn mooring(port: Port, id: Size) -> Mooring {
  ship = port.ships[id]
  if ship.berth is some(berth) {
    return Mooring { x: 1104.0, y: geometry.berth_y(berth), scale: 1.0 }
  }

  if ship.sailed is not none { return Mooring { x: 1420.0, y: 240.0, scale: 1.0 } }
  place = port.ships[..id].count(other => other.berth is none and other.sailed is none)
  x = min(1420.0, 1085.0 + 108.0 * F64(place) + 12.0 * F64(max(0, ship.arrives - port.now)))
  Mooring { x, y: 134.0, scale: 0.36 }
}

pub view Harbor(port: Port) {
  <g>
    for berth in 0..equipment.berth_count {
      y = geometry.berth_y(berth)
      <path class="jetty" d="M1058 {y - 6.0} H1360"/>
      <text class="detail" x="1330" y={y + 19.0}>"Berth {berth + 1}"</text>
      <path class="belt" d="M1066 247 L1092 {y - 56.0} H1204"/>
    }
    for id, ship in port.ships key id {
      at = mooring(port, id)
      <g class="ship" style.transform="translate({at.x}px, {at.y}px) scale({at.scale})">
        <Vessel port={port} id={id} is_at_anchor={ship.berth is none and ship.sailed is none}/>
      </g>
    }
  </g>
}

view Vessel(port: Port, id: Size, is_at_anchor: Bool) {
  live hold = port.stock.holds[id]

  <path class="bridge" d="M6-30v-16h6v-8h22v24zM15-54v-8h8v8z"/>
  <path class="hull" d="M0-30H252l8-5h22L262 0H10z"/>
  <path class="keel" d="M8-5H265L262 0H10z"/>
  <rect class="hold" x="46" y="-37" width={hold_width} height="12"/>
  for at, lot in @hold.lots key lot.train {
    <rect
      class="cargo mine-{port.trains[lot.train].mine.name}"
      x={
        46.0 + hold_width * F64(@hold.lots[..at].sum(earlier => earlier.tons)) / F64(@hold.capacity)
      }
      y="-37"
      width={hold_width * F64(lot.tons) / F64(@hold.capacity)}
      height="12"
    />
  }
  <text class.far={is_at_anchor} x="140" y={if is_at_anchor { -72 } else { -10 }}>
    {port.ships[id].name}
  </text>
}
