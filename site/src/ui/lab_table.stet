// Every train's grade as it's known now, and how far that is from the mine's estimate.
import fields
import extra/data_table
import ../grade { Element }
import ../journal
import ../port { train_name }
import ../shift { Shift }
import ../ticks
import ./console
import ./format
import ./parts { TrainTag }
import ./train_record
import ./words

data Row {
  train: Int,
  mine: Text,
  tons: Int,
  iron: Int,
  silica: Int,
  phosphorus: Int,
  result: Text,
  places: Text,
}

Row is fields.Fields

fn row_for(played: Shift, id: Size) -> Row {
  port = played.port
  (train, load) = (port.trains[id], port.stock.loads[id])
  result = if played.is_entered_by_hand(id) {
    "By hand"
  } else if train.has_result {
    if journal.surprise(train.estimate, load.grade) is none { "Confirmed" } else { "Surprise" }
  } else {
    train.lab_due().map(due => "Due {ticks.label(due)}") else "Estimate"
  }

  Row {
    train: id,
    mine: train.mine.label,
    tons: load.tons,
    iron: load.grade.iron,
    silica: load.grade.silica,
    phosphorus: load.grade.phosphorus,
    result,
    places: journal.trace_train(port, id).map(held => words.place(port, held.place)).join(", "),
  }
}

pub view LabTable() {
  // A shift has at most 30 trains, so they all fit on one page.
  var query = data_table.Query { page_size: 50 }
  live rows = List.filled_by(console.port.trains.size, id => row_for(console.shift, id))
  live columns = [
    data_table.column("train", "Train"),
    data_table.column("mine", "Mine"),
    data_table.column("tons", "Tons"),
    data_table.column("iron", "Fe %"),
    data_table.column("silica", "SiO₂ %"),
    data_table.column("phosphorus", "P %"),
    data_table.column("result", "Lab"),
    data_table.column("places", "Ore is in", cell_class: "wrap"),
  ]
  live table =
    data_table.table(@rows, row => "{row.train}", @columns, @query, on.query: @query = value)

  <data_table.Table table={@table} label="Lab results" class="lab-table">
    view cell(row, field) {
      if field == "train" {
        <button
          class="plain"
          aria-label="Trace {train_name(row.train)}"
          on.click={train_record.open(row.train)}
        >
          <TrainTag port={console.port} train={row.train}/>
        </button>
      } else if Element.from_name(field) is some(element) {
        <Reading train={row.train} element={element}/>
      } else if field == "tons" {
        {row.tons.with_commas()}
      } else {
        <span class.bad={field == "result" and row.result == "Surprise"}>
          {@table.cell_text(row, field)}
        </span>
      }
    }
  </data_table.Table>
}

view Reading(train: Size, element: Element) {
  known = (console.port.stock.loads.get(train) else return).grade.level(element)
  change = known - console.port.trains[train].estimate.level(element)

  if change != 0 {
    <small class="change">
      "{if change > 0 { "+" } else { "−" }}{format.level(change.abs(), element)} "
    </small>
  }
  {format.level(known, element)}
}
