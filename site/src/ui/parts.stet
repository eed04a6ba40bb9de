// Small pieces that several panels use.
import ../contract { Product }
import ../grade { Element, Grade }
import ../port { Port, train_name }
import ./format

// A train's number in its mine's color, which is striped while its grade is only an estimate.
pub view TrainTag(port: Port, train: Size) {
  <span
    class="tag mine-{port.trains[train].mine.name}"
    class.striped={not port.trains[train].has_result}
  >
    {train_name(train)}
  </span>
}

// A grade on one line. Given a product, it marks each level that misses.
pub view Levels(found: Grade, product: Product? = none) {
  <span class="levels">
    for element in Element.all {
      is_miss = product is some(wanted) and wanted.miss(found, element) > 0
      <span class.miss={is_miss}>
        {format.level(found.level(element), element)}
        <small>" {element.symbol}"</small>
        if is_miss { <span class="sr-only">" (misses)"</span> }
        " "
      </span>
    }
  </span>
}
