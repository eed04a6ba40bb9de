import ./planner

test "a shift comes back as it was, at any point" (number: ShiftNumber, length: u8) {
  set_time_limit(120s)
  var played = Shift(number)
  for _ in 0..length {
    played.tick()
    planner.take_turn(edit played)
  }

  expect restore(json.decode<Saved>(json.encode(save(played)))) == played
}

test "any saved text gives a shift or nothing, without a panic" (saved: Saved) {
  _ = restore(saved)
}

test "a time far in the future stops at the shift's end" {
  expect restore(Saved { now: Int.max_value() })?.is_over() == true
}

test "an order that the port would refuse spoils the save" {
  expect restore(Saved { given: [Given { at: 64, order: :start_loading(4) }] }) is none
}
