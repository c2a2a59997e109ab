// What has become of a customer's orders. Their page and their email both tell them from this, so
// nothing here may look inside an order.
import time { Date }
import ../share/amounts { Price }
import ./access
import ./call_offs
import ./catches
import ./offers { ExplainedOffer }
import ./pieces { Piece }
import ./state { OrderKey, State }

// An order has lapsed if its day ended with no price. The board and the email say nothing of a
// called-off one that `is_left_out`, though it's still on the receipt.
pub type Outcome =
  | waiting
  | lapsed
  | called_off(is_left_out: Bool)
  | dropped(Price)
  | sold_out
  | filled(Piece)

pub fn Outcome.piece(self) -> Piece? {
  if self is :filled(piece) { piece } else { none }
}

pub data Report {
  fish_id: Int,
  fish_name: Text,
  day: Date,
  outcome: Outcome,
  offer: ExplainedOffer?,
}

// All of the customer's orders, or just those for one day. Unless its day is asked for, a call-off
// is left out once that's over.
pub fn reports(db: State, customer_id: Str, today: Date, only: Date? = none) -> List<Report> {
  ordered = access.order_keys(db, customer_id)
  ordered.filter_map(key => report(db, (key.0, customer_id), ordered, today, only))
}

// `ordered` has the keys of all the customer's orders.
pub fn report(db: State, key: OrderKey, ordered: [OrderKey], today: Date, only: Date?) -> Report? {
  fish = db.fish.get(key.0) else panic("a fish is never removed")
  if only is some(day) and fish.day != day { return none }
  outcome: Outcome = match fish.status {
    :expected => if today <= fish.day { :waiting } else { :lapsed }
    :called_off => :called_off(
      is_left_out: fish.day < (only else today) or call_offs.is_left_out(db.fish, ordered, key.0)
    )
    :priced(price) => at_price(db, key, price)
  }

  offer = offers.explained(db, key, fish, today)
  Report { fish_id: key.0, fish_name: fish.name, day: fish.day, outcome, offer }
}

fn at_price(db: State, key: OrderKey, price: Price) -> Outcome {
  if db.pieces.get(key) is some(saved) { return :filled(Piece(saved, price)) }
  if catches.short_by(db.shorts, db.pieces, key) > 0 { :sold_out } else { :dropped(price) }
}
