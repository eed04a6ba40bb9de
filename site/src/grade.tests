const rich = Grade { iron: 6400, silica: 300, phosphorus: 120 }
const poor = Grade { iron: 5800, silica: 600, phosphorus: 40 }

test "a blend leans toward its heavier part" {
  mixed = blend([Part { tons: 30_000, grade: rich }, Part { tons: 10_000, grade: poor }])
  expect mixed == Grade { iron: 6250, silica: 375, phosphorus: 100 }
}

test "a single ton of worse ore shows in the figure" {
  with_poor = blend([Part { tons: 99_999, grade: rich }, Part { tons: 1, grade: poor }])
  expect with_poor == Grade { iron: 6399, silica: 301, phosphorus: 120 }
}

test "nothing has no grade" {
  expect blend([]) is none
  expect blend([Part { tons: 0, grade: rich }]) is none
}

test "the order of the parts makes no difference" (parts: List<Part>) {
  expect blend(parts) == blend(parts.reversed())
}
