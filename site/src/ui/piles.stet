// Each pile's layers, from the top down, under a tally of every ton that has been unloaded.
import ../equipment { PileId }
import ../port { train_name }
import ../stock
import ./console
import ./format
import ./gauges { Bands }
import ./parts { Levels, TrainTag }
import ./train_record

pub view Piles() {
  live ledger = console.port.stock

  <p class="tally">
    <b>{format.tons(@ledger.loads.sum(load => load.tons - load.left))}</b>" unloaded = "
    <b>{format.tons(@ledger.piles.sum(pile => pile.tons()))}</b>" in piles + "
    <b>{format.tons(@ledger.holds.sum(hold => hold.tons()))}</b>" in ships"
  </p>
  <div class="piles">
    for id in equipment.piles { <PileCard id={id}/> }
  </div>
}

fn doing(id: PileId) -> Text {
  match console.jobs[id] {
    :fill(train, _) => "Being filled by {train_name(train)}"
    :draw(ship, _) => "Being drawn by {console.port.ships[ship].name}"
    :idle => {
      next = console.port.ships.first_where(ship => ship.pile == id and ship.sailed is none)
      next.map(ship => "Next for {ship.name}") else "Not for any ship"
    }
  }
}

view PileCard(id: PileId) {
  live pile = console.port.stock.piles[id]

  <article class="pile" id="pile-{id}">
    <header><h3>"Pile {equipment.letter(id)}"</h3><span class="doing">{doing(id)}</span></header>
    <Bands port={console.port} heap={@pile.layers} whole={stock.pile_capacity}/>
    if console.port.stock.blend(@pile.layers) is some(found) {
      <p class="total">
        <span>"All"</span>
        <span class="tons">{format.tons(@pile.tons())}</span>
        <Levels found={found}/>
      </p>
    } else {
      <p class="muted">"Empty, with room for {format.tons(stock.pile_capacity)}."</p>
    }
    for layer in @pile.layers.reversed() key layer.train {
      <button
        class="plain layer"
        aria-label="Trace {train_name(layer.train)}"
        on.click={train_record.open(layer.train)}
      >
        <TrainTag port={console.port} train={layer.train}/>
        <span class="tons">{format.tons(layer.tons)}</span>
        <Levels found={console.port.stock.loads[layer.train].grade}/>
      </button>
    }
  </article>
}
