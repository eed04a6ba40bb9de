import ../equipment { Mine }
import ../grade { Grade }
import ../helpers { empty_port, stack }

type Slip = Int where -2 <= it <= 2

test "a result is called expected only if no level moved, and otherwise one that did is given" (
  iron: Slip,
  silica: Slip,
  phosphorus: Slip,
) {
  var port = empty_port()
  stack(edit port, :karri, 2000, 0)
  was = Mine.karri.usual_grade()
  now = Grade {
    iron: was.iron + 30 * iron,
    silica: was.silica + 30 * silica,
    phosphorus: was.phosphorus + 4 * phosphorus,
  }

  line = correction(port, journal.correction(port, 0, now))
  expect line.ends_with("as expected.") == (now == was)
  expect now == was or Element.all.any(element => {
    (from, to) = (format.percent(was, element), format.percent(now, element))
    from != to and line.ends_with("not {from}. That takes pile A from {from} to {to}.")
  })
}
