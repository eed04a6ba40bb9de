test "a cargo that's exactly on every limit is accepted" (product: Product) {
  expect product.accepts(product.limits())
  expect product.penalty(product.limits(), 80_000) == 0
}

test "one step past any limit is off grade" {
  limits = Product.standard.limits()
  expect not Product.standard.accepts(Grade { ..limits, iron: 6159 })
  expect not Product.standard.accepts(Grade { ..limits, silica: 441 })
  expect not Product.standard.accepts(Grade { ..limits, phosphorus: 91 })
}

test "a penalty adds up the misses, and gives no credit for a limit that's beaten" {
  // That's $1, with 20 steps of iron at 2 cents and 3 of phosphorus at 10, so $1.70 a ton.
  found = Grade { iron: 6140, silica: 300, phosphorus: 93 }
  expect Product.standard.penalty(found, 80_000) == 136_000

  // Here it's $1, with 15 steps of silica at 2 cents.
  expect Product.standard.penalty(Grade { iron: 6400, silica: 455, phosphorus: 50 }, 1000) == 1300
}
