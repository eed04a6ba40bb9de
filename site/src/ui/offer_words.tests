import ../helpers { add_ship, empty_port }

test "one sentence names each ship that an offer would complete off grade" {
  var port = empty_port()
  for _ in 0..3 { add_ship(edit port, :standard, 5000, 0) }
  named = [Penalty { ship: 1, dollars: 6300 }, Penalty { ship: 2, dollars: 12_000 }]
  expect other_penalties(port, named)
    == "It would complete Ship 2's cargo off grade, with a penalty of $6,300, and Ship 3's cargo off grade, with a penalty of $12,000."
}
