// Money and weight, and how they're written.

pub const ounces_per_pound = 16
pub const max_pounds = 50
pub const max_catch_pounds = 9_999

pub type Usd = Decimal(2)

// Dollars a pound.
pub type Price = Usd where 0.01 <= it <= 999.99, "Enter a price from $0.01 to $999.99."

// The weight of one order, or of one piece of fish.
pub type Ounces = Int where 1 <= it <= max_pounds * ounces_per_pound

// How many ounces of a fish the fishmonger has for orders.
pub type Catch = Int where 1 <= it <= max_catch_pounds * ounces_per_pound

// This rounds down to the cent, since rounding up could take an order past its customer's limit.
pub fn cost(ounces: Ounces, price: Price) -> Usd {
  claim result.units * 16 <= ounces * price.units < (result.units + 1) * 16

  Usd.units(ounces * price.units / ounces_per_pound)
}

pub fn dollars(amount: Usd) -> Text {
  "${(amount.units / 100).with_commas()}.{(amount.units % 100).zero_pad(2)}"
}

pub fn per_pound(price: Price) -> Text { "{dollars(price)}/lb" }

pub fn weight(ounces: Int) -> Text {
  match (ounces / ounces_per_pound, ounces % ounces_per_pound) {
    (0, rest) => "{rest} oz"
    (pounds, 0) => "{pounds} lb"
    (pounds, rest) => "{pounds} lb {rest} oz"
  }
}
