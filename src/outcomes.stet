// What has become of an order.
import fields
import time { Date }
import ../share/amounts { Ounces, Price, Usd, cost }
import ./state { Cut, Fish }

pub type Stage = to_cut | wrapped | collected | ran_out

pub fn stage_of(cut: Cut) -> Stage {
  match cut.pickup {
    :due => if cut.is_wrapped { :wrapped } else { :to_cut }
    :paid(_) => :collected
    :ran_out => :ran_out
  }
}

// A piece of fish as both its customer and the fishmonger are shown it.
pub data Portion { ounces: Ounces, price: Price, cost: Usd, stage: Stage }

pub Portion is fields.Fields

pub fn Portion.new(cut: Cut, posted: Price) -> Portion {
  claim result.ounces == cut.ounces
  claim match cut.pickup {
    :due => result.cost == cost(cut.ounces, posted)
    :paid(payment) => result.cost == cost(cut.ounces, payment.price)
    :ran_out => result.cost == 0
  }

  price = cut.payment()?.price else posted
  charged: Usd = if cut.pickup is :ran_out { 0 } else { cost(cut.ounces, price) }
  Portion { ounces: cut.ounces, price, cost: charged, stage: stage_of(cut) }
}

pub fn Portion.is_waiting(self) -> Bool { @stage is :to_cut | :wrapped }

pub fn Portion.to_pay(self) -> Usd {
  if @is_waiting() { @cost } else { 0 }
}

pub fn Portion.paid(self) -> Usd {
  if @stage is :collected { @cost } else { 0 }
}

pub type Outcome = waiting | not_landed | dropped(Price) | filled(Portion)

pub fn outcome_of(fish: Fish, cut: Cut?, today: Date) -> Outcome {
  match fish.status {
    :expected => if today <= fish.day { :waiting } else { :not_landed }
    :called_off => :not_landed
    :priced(price) => if cut is some(piece) {
      :filled(Portion(piece, price))
    } else {
      :dropped(price)
    }
  }
}
