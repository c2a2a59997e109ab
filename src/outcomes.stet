// What has become of an order.
import time { Date }
import ../share/amounts { Ounces, Price, Usd, cost }
import ./state { Cut, Fish }

// A piece of fish as both its customer and the fishmonger are shown it.
pub data Portion { ounces: Ounces, price: Price, cost: Usd }

pub fn Portion.new(cut: Cut, price: Price) -> Portion {
  Portion { ounces: cut.ounces, price, cost: cost(cut.ounces, price) }
}

pub type Outcome = waiting | not_landed | dropped | filled(Portion)

pub fn outcome_of(fish: Fish, cut: Cut?, today: Date) -> Outcome {
  match fish.status {
    :expected => if today <= fish.day { :waiting } else { :not_landed }
    :priced(price) => if cut is some(piece) { :filled(Portion(piece, price)) } else { :dropped }
  }
}
