// What has become of an order.
import fields
import time { Date }
import ../share/amounts { Ounces, Price, Usd, cost }
import ./state { Cut, Fish }

pub type Stage = to_cut | wrapped | collected | ran_out

pub fn stage_of(cut: Cut) -> Stage {
  match cut.pickup {
    :due => if cut.is_wrapped { :wrapped } else { :to_cut }
    :paid(_) => :collected
    :ran_out => :ran_out
  }
}

// A piece of fish as both its customer and the fishmonger are shown it.
pub data Portion { ounces: Ounces, price: Price, cost: Usd, stage: Stage }

pub Portion is fields.Fields

pub fn Portion.new(cut: Cut, posted: Price) -> Portion {
  claim result.ounces == cut.ounces
  claim match cut.pickup {
    :due => result.cost == cost(cut.ounces, posted) and result.stage is :to_cut | :wrapped
    :paid(payment) => result.cost == cost(cut.ounces, payment.price) and result.stage is :collected
    :ran_out => result.cost == 0 and result.stage is :ran_out
  }

  // The price that's shown is the one that the piece is charged at.
  claim result.price == if cut.pickup is :paid(payment) { payment.price } else { posted }

  price = cut.payment()?.price else posted
  charged: Usd = if cut.pickup is :ran_out { 0 } else { cost(cut.ounces, price) }
  Portion { ounces: cut.ounces, price, cost: charged, stage: stage_of(cut) }
}

pub fn Portion.is_waiting(self) -> Bool { @stage is :to_cut | :wrapped }

// What one customer's pieces come to. The receipt, the counter and the email all add up with this.
pub data Bill { to_pay: Usd, paid: Usd }

pub fn Bill.new(portions: [Portion]) -> Bill {
  claim result.to_pay.units == cents_at(:to_cut, portions) + cents_at(:wrapped, portions)
  claim result.paid.units == cents_at(:collected, portions)

  // Nobody is asked for money once all their fish is collected or has run out.
  claim if portions.all(portion => portion.stage is :collected | :ran_out) { result.to_pay == 0 }

  var bill = Bill { to_pay: 0, paid: 0 }
  for portion in portions {
    if portion.is_waiting() { bill.to_pay += portion.cost }
    if portion.stage is :collected { bill.paid += portion.cost }
  }

  bill
}

spec fn cents_at(stage: Stage, portions: [Portion]) -> Int {
  portions.filter(portion => portion.stage == stage).sum(portion => portion.cost.units)
}

pub type Outcome = waiting | not_landed | dropped(Price) | sold_out | filled(Portion)

pub fn Outcome.portion(self) -> Portion? {
  if self is :filled(portion) { portion } else { none }
}

pub fn outcome_of(fish: Fish, cut: Cut?, is_short: Bool, today: Date) -> Outcome {
  match fish.status {
    :expected => if today <= fish.day { :waiting } else { :not_landed }
    :called_off => :not_landed
    :priced(price) => if cut is some(piece) {
      :filled(Portion(piece, price))
    } else if is_short {
      :sold_out
    } else {
      :dropped(price)
    }
  }
}
