test "an order stands at its limit or under it" {
  order = Order { ounces: 32, limit: 20.00, if_higher: each(:cancel, :shrink) }
  expect order.ounces_at(20.00) == 32 and order.ounces_at(5.00) == 32
}

test "a cent over the limit cancels an order, or costs it an ounce" {
  expect Order { ounces: 32, limit: 20.00, if_higher: :cancel }.ounces_at(20.01) is none
  expect Order { ounces: 32, limit: 20.00, if_higher: :shrink }.ounces_at(20.01) == 31
}

test "a shrunken order is rounded down, and drops under an ounce" {
  order = Order { ounces: 32, limit: 20.00, if_higher: :shrink }
  expect order.ounces_at(25.00) == 25  // from 25.6
  expect order.ounces_at(640.00) == 1 and order.ounces_at(640.01) is none
}

test "shrinking is the same as taking off an ounce at a time" (
  ounces: Ounces,
  limit: Price,
  price: Price,
) {
  var left: Int = ounces
  while price * left > limit * ounces { left -= 1 }
  expect (Order { ounces, limit, if_higher: :shrink }.ounces_at(price) else 0) == left
}
