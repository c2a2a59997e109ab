// What has become of an order.
import time { Date }
import ../share/amounts { Price }
import ./pieces { Piece }
import ./state { Fish, SavedPiece }

pub type Outcome = waiting | not_landed | dropped(Price) | sold_out | filled(Piece)

pub fn Outcome.piece(self) -> Piece? {
  if self is :filled(piece) { piece } else { none }
}

pub fn outcome_of(fish: Fish, saved: SavedPiece?, is_short: Bool, today: Date) -> Outcome {
  match fish.status {
    :expected => if today <= fish.day { :waiting } else { :not_landed }
    :called_off => :not_landed
    :priced(price) => if saved is some(found) {
      :filled(Piece(found, price))
    } else if is_short {
      :sold_out
    } else {
      :dropped(price)
    }
  }
}
