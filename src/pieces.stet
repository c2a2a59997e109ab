// A piece is the fish that an order gets. This is how it's shown, and what it costs.
import fields
import ../share/amounts { Ounces, Price, Usd, cost }
import ./state { Cut }

pub type Stage = to_cut | wrapped | collected | ran_out

pub fn stage_of(cut: Cut) -> Stage {
  match cut.pickup {
    :due => if cut.is_wrapped { :wrapped } else { :to_cut }
    :paid(_) => :collected
    :ran_out => :ran_out
  }
}

// Its customer and the fishmonger are shown the same.
pub data Piece { ounces: Ounces, price: Price, cost: Usd, stage: Stage }

pub Piece is fields.Fields

pub fn Piece.new(cut: Cut, posted: Price) -> Piece {
  claim result.ounces == cut.ounces
  claim match cut.pickup {
    :due => result.cost == cost(cut.ounces, posted) and result.stage is :to_cut | :wrapped
    :paid(payment) => result.cost == cost(cut.ounces, payment.price) and result.stage is :collected
    :ran_out => result.cost == 0 and result.stage is :ran_out
  }

  // The price that's shown is the one that the piece is charged at.
  claim result.price == if cut.pickup is :paid(payment) { payment.price } else { posted }

  price = cut.payment()?.price else posted
  charged: Usd = if cut.pickup is :ran_out { 0 } else { cost(cut.ounces, price) }
  Piece { ounces: cut.ounces, price, cost: charged, stage: stage_of(cut) }
}

pub fn Piece.is_waiting(self) -> Bool { @stage is :to_cut | :wrapped }

// What one customer's pieces come to. The receipt, the counter and the email all add up with this.
pub data Bill { to_pay: Usd, paid: Usd }

pub fn Bill.new(pieces: [Piece]) -> Bill {
  claim result.to_pay.units == cents_at(:to_cut, pieces) + cents_at(:wrapped, pieces)
  claim result.paid.units == cents_at(:collected, pieces)

  // Nobody is asked for money once all their fish is collected or has run out.
  claim if pieces.all(piece => piece.stage is :collected | :ran_out) { result.to_pay == 0 }

  var bill = Bill { to_pay: 0, paid: 0 }
  for piece in pieces {
    if piece.is_waiting() { bill.to_pay += piece.cost }
    if piece.stage is :collected { bill.paid += piece.cost }
  }

  bill
}

spec fn cents_at(stage: Stage, pieces: [Piece]) -> Int {
  pieces.filter(piece => piece.stage == stage).sum(piece => piece.cost.units)
}
