// A cargo's grade against its contract, and the trains that it's made of.
import ../contract { Product }
import ../grade { Element, Grade }
import ../lots { Lot }
import ../port { Port, train_name }
import ./format

// How many steps from the limit each end of a gauge is.
table reach(element: Element) -> F64 {
  :iron       => 150.0
  :silica     => 120.0
  :phosphorus => 20.0
}

// The limit is in the middle of a gauge, and its good side is always the right.
fn position(product: Product, found: Grade, element: Element) -> F64 {
  over = F64(found.level(element) - product.limits().level(element))
  margin = if element.is_impurity { -over } else { over }
  (50.0 + 50.0 * margin / reach(element)).clamp(2.0, 98.0)
}

pub view Gauges(product: Product, found: Grade?) {
  <div class="gauges">
    for element in Element.all {
      is_miss = found is some(known) and product.miss(known, element) > 0
      <div class="gauge" class.miss={is_miss}>
        <span>{element.label}</span>
        <span class="track" aria-hidden="true">
          if found is some(known) { <i style.left="{position(product, known, element)}%"></i> }
        </span>
        <strong>
          if found is some(known) { {format.percent(known, element)} } else { "–" }
          if is_miss { <span class="sr-only">" (misses)"</span> }
        </strong>
        <small>
          "{if element.is_impurity { "max" } else { "min" }} {format.level(product.limits().level(element), element)}"
        </small>
      </div>
    }
  </div>
}

// A bar that's `whole` tons long, with a band for each train. Its own tip has all of the bands', so
// that the keyboard needs only one stop.
pub view Bands(port: Port, heap: [Lot], whole: Int) {
  shares = heap.map(lot => "{format.tons(lot.tons)} from {train_name(lot.train)}")
  tip = if heap.is_empty() { none } else { some(format.list(shares)) }

  <div class="bands" tabindex={tip.map(_ => 0)} data-tip={tip}>
    for lot in heap key lot.train {
      train = port.trains.get(lot.train) else continue
      <span
        class="mine-{train.mine.name}"
        class.striped={not train.has_result}
        style.width="{(100.0 * F64(lot.tons) / F64(whole)).round_to(1)}%"
        data-tip="{format.tons(lot.tons)} from {train_name(lot.train)}, {train.mine.label}"
      >
        if lot.tons * 10 >= whole { {train_name(lot.train)} }
      </span>
    }
  </div>
}
