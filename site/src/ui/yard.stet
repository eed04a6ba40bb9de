// The four piles, and the conveyors that fill them and draw from them.
import ../equipment { PileId, Unloader }
import ../lots
import ../port { Port, train_name }
import ../stock { Job }
import ./format
import ./geometry
import ./train_record

pub view Yard(port: Port, jobs: [Job]) {
  <g>
    for unloader in Unloader.all { <Gantry unloader={unloader}/> }
    <path class="belt" d="M350 247H1066"/>
    for pile in equipment.piles {
      match jobs[pile] {
        :fill(train, _) => <Stream port={port} train={train} pile={pile}/>
        :draw(ship, _) => <Reclaimer port={port} ship={ship} pile={pile}/>
        :idle => {}
      }
      <Stockpile port={port} pile={pile} job={jobs[pile]}/>
    }
  </g>
}

fn conveyor(unloader: Unloader, end: F64) -> Text {
  (top, start) = (geometry.gantry_y(unloader), geometry.track_y(unloader) - 30.0)
  "M{if unloader == :one { 290 } else { 318 }} {start} L{if unloader == :one { 330 } else { 362 }} {top} H{end}"
}

view Gantry(unloader: Unloader) {
  live top = geometry.gantry_y(unloader)

  <path class="belt" d={conveyor(unloader, geometry.pile_x(unloader.last_pile) + 87.0)}/>
  for pile in unloader.first_pile..=unloader.last_pile {
    <path class="leg" d="M{geometry.pile_x(pile) + 87.0} {@top} V{geometry.ground}"/>
    <path class="chute" d="M{geometry.pile_x(pile) - 7.0} {@top} h14 l-4 9 h-6 z"/>
  }
}

view Stream(port: Port, train: Size, pile: PileId) {
  route = port.trains[train].route else return
  peak = geometry.peak_y(port.stock.piles[pile].tons())

  <path
    class="flow-line mine-{port.trains[train].mine.name}"
    d="{conveyor(route.unloader, geometry.pile_x(pile))} V{peak + 4.0}"
  />
}

view Reclaimer(port: Port, ship: Size, pile: PileId) {
  berth = port.ships[ship].berth else return
  toe = geometry.pile_x(pile)
    + geometry.pile_half_width * geometry.mound_scale(port.stock.piles[pile].tons())

  <path
    class="flow-line blended"
    d="M{toe} 247 H1066 L1092 {geometry.berth_y(berth) - 56.0} H1200 v30"
  />
  <g transform="translate({toe + 2.0} 229)">
    <g class="wheel"><circle r="11"/><path d="M-11 0h22M0-11v22M-8-8l16 16M8-8l-16 16"/></g>
  </g>
}

view Stockpile(port: Port, pile: PileId, job: Job) {
  live layers = port.stock.piles[pile].layers

  <g class="stockpile" transform="translate({geometry.pile_x(pile)} {geometry.ground})">
    <path class="capacity" d={geometry.mound}/>
    for mound in geometry.mounds(@layers) key mound.train {
      train = port.trains[mound.train]
      <g
        class="layer glides mine-{train.mine.name}"
        style.transform="scale({mound.scale})"
        data-tip="{format.tons(lots.tons_from(@layers, mound.train))} from {train_name(mound.train)}, {train.mine.label}"
        role="presentation"
        on.click={train_record.open(mound.train)}
      >
        <path d={geometry.mound}/>
        if not train.has_result { <path class="estimated" d={geometry.mound}/> }
      </g>
    }
    <text class="name" y="30">
      "{equipment.letter(pile)} · {format.tons(port.stock.piles[pile].tons())}"
    </text>
    <text class="detail" y="47">
      if port.stock.blend(@layers) is some(found) {
        "{format.percent(found, :iron)} Fe"
      } else {
        "Empty"
      }
      match job {
        :fill(_, _) => <tspan class="filling">" · filling"</tspan>
        :draw(_, _) => <tspan class="drawing">" · drawing"</tspan>
        :idle => {}
      }
    </text>
  </g>
}
