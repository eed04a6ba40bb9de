// Each pile's layers, from the top down, under a tally of every ton that has been unloaded.
import ../equipment { PileId }
import ../port { train_name }
import ../stock
import ./console
import ./format
import ./gauges { Bands }
import ./parts { Levels, TrainTag }
import ./train_record

pub view Piles() {
  live ledger = console.port.stock

  <p class="tally">
    <b>{format.tons(@ledger.loads.sum(load => load.tons - load.left))}</b>" unloaded = "
    <b>{format.tons(@ledger.piles.sum(pile => pile.tons()))}</b>" in piles + "
    <b>{format.tons(@ledger.holds.sum(hold => hold.tons()))}</b>" in ships"
  </p>
  <div class="piles">
    for id in equipment.piles { <PileCard id={id}/> }
  </div>
}

fn doing(id: PileId) -> Text {
  match console.jobs[id] {
    :fill(train, _) => "Being filled by {train_name(train)}"
    :draw(ship, _) => "Being drawn by {console.port.ships[ship].name}"
    :idle =>
      next_ship(id).map(ship => "Next for {console.port.ships[ship].name}") else "Not for any ship"
  }
}

// The first ship that would draw on the pile if it were loading, or else that will top up from it.
fn next_ship(pile: PileId) -> Size? {
  waiting = List
    .filled_by(console.port.ships.size, id => id)
    .filter(id => console.port.ships[id].sailed is none)
  if waiting.first_where(id => console.port.pile_in_use(id) == pile) is some(id) { return id }
  waiting.first_where(id => console.port.set_aside_for(id, pile) > 0)
}

view PileCard(id: PileId) {
  live pile = console.port.stock.piles[id]

  <article class="pile" id="pile-{id}">
    <header><h3>"Pile {equipment.letter(id)}"</h3><span class="doing">{doing(id)}</span></header>
    <Bands port={console.port} heap={@pile.layers} whole={stock.pile_capacity}/>
    for ship_id, ship in console.port.ships key ship_id {
      tons = console.port.set_aside_for(ship_id, id)
      if tons > 0 {
        <p class="set-aside">"{format.tons(tons)} set aside for {ship.name}"</p>
      }
    }
    if console.port.stock.blend(@pile.layers) is some(found) {
      <p class="total">
        <span>"All"</span>
        <span class="tons">{format.tons(@pile.tons())}</span>
        <Levels found={found}/>
      </p>
    } else {
      <p class="muted">"Empty, with room for {format.tons(stock.pile_capacity)}."</p>
    }
    for layer in @pile.layers.reversed() key layer.train {
      <button
        class="plain layer"
        aria-label="Trace {train_name(layer.train)}"
        on.click={train_record.open(layer.train)}
      >
        <TrainTag port={console.port} train={layer.train}/>
        <span class="tons">{format.tons(layer.tons)}</span>
        <Levels found={console.port.stock.loads[layer.train].grade}/>
      </button>
    }
  </article>
}
