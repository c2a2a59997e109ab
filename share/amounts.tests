test "a cost is rounded down to the cent" {
  expect cost(24, 18.00) == 27.00
  expect cost(1, 19.99) == 1.24  // and not 1.25, from 1.249375
  expect cost(800, 999.99) == 49_999.50
}

test "amounts are written as they would be on a label" {
  expect dollars(0.05) == "$0.05" and dollars(1234.50) == "$1,234.50"
  expect per_pound(18.00) == "$18.00/lb"
  expect weight(15) == "15 oz" and weight(16) == "1 lb" and weight(37) == "2 lb 5 oz"
}
