// A piece is the fish that an order gets. This is how it's shown, and what it costs.
import fields
import ../share/amounts { Ounces, Price, Usd, cost }
import ./state { SavedPiece }

pub type Stage = to_cut | cut | collected | ran_out

pub fn stage_of(saved: SavedPiece) -> Stage {
  match saved.pickup {
    :due => if saved.is_cut { :cut } else { :to_cut }
    :paid(_) => :collected
    :ran_out => :ran_out
  }
}

// Its customer and the fishmonger are shown the same.
pub data Piece { ounces: Ounces, price: Price, cost: Usd, stage: Stage }

pub Piece is fields.Fields

pub fn Piece.new(saved: SavedPiece, posted: Price) -> Piece {
  claim result.ounces == saved.ounces
  claim match saved.pickup {
    :due => result.cost == cost(saved.ounces, posted) and result.stage is :to_cut | :cut
    :paid(payment) =>
      result.cost == cost(saved.ounces, payment.price) and result.stage is :collected
    :ran_out => result.cost == 0 and result.stage is :ran_out
  }

  // The price that's shown is the one that the piece is charged at.
  claim result.price == if saved.pickup is :paid(payment) { payment.price } else { posted }

  price = saved.payment()?.price else posted
  charged: Usd = if saved.pickup is :ran_out { 0 } else { cost(saved.ounces, price) }
  Piece { ounces: saved.ounces, price, cost: charged, stage: stage_of(saved) }
}

pub fn Piece.is_waiting(self) -> Bool { @stage is :to_cut | :cut }

// What one customer's pieces come to. The receipt, the counter and the email all add up with this.
pub data Bill { to_pay: Usd, paid: Usd }

pub fn Bill.new(pieces: [Piece]) -> Bill {
  claim result.to_pay.units == cents_at(:to_cut, pieces) + cents_at(:cut, pieces)
  claim result.paid.units == cents_at(:collected, pieces)

  // Nobody is asked for money once all their fish is collected or has run out.
  claim if pieces.all(piece => piece.stage is :collected | :ran_out) { result.to_pay == 0 }

  var bill = Bill { to_pay: 0, paid: 0 }
  for piece in pieces {
    if piece.is_waiting() { bill.to_pay += piece.cost }
    if piece.stage is :collected { bill.paid += piece.cost }
  }

  bill
}

spec fn cents_at(stage: Stage, pieces: [Piece]) -> Int {
  pieces.filter(piece => piece.stage == stage).sum(piece => piece.cost.units)
}
