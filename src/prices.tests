test "the first year is at the table's prices" {
  expect PriceIndex.after(0, 3.5).price(85.50, 120.5) == 10_302.75
}

test "inflation compounds" {
  expect PriceIndex.after(1, 10).price(1000, 1) == 1100
  expect PriceIndex.after(3, 10).price(1000, 1) == 1331
  expect PriceIndex.after(2, -50).price(1000, 1) == 250
  expect PriceIndex.after(100, 3).price(1_000_000, 1) == 19_218_631.98
}

test "a price is rounded once, with a half going up" {
  expect PriceIndex.after(0, 0).price(0.01, 0.5) == 0.01
  expect PriceIndex.after(0, 0).price(0.01, 0.49) == 0

  // Rounding each year, or before multiplying by the quantity, would lose these increases.
  expect PriceIndex.after(10, 4).price(0.10, 1) == 0.15
  expect PriceIndex.after(1, 4).price(0.10, 1000) == 104
}

test "a price that's too large to hold is none" {
  largest = Amount.units(Int.max_value())
  expect PriceIndex.after(0, 5).price(largest, 1) == largest
  expect PriceIndex.after(1, 5).price(largest, 1) is none
}
