// The counter: what each customer is collecting on a market day, and what they owe.
import calls { CallError, Seen }
import fields
import time { Date }
import server/backend { Now, Staff, Tx }
import ../share/amounts { Ounces, Usd, dollars }
import ./calendar
import ./cutting
import ./market_days { DayChoice }
import ./order_mail
import ./pieces { Bill, Piece }
import ./state { FishTable, OrderKey, Payment, Pieces, SavedPiece, Stall, State }

// A piece at the counter, and which fish it's of.
pub data PieceInBag { key fish_id: Int, name: Text, piece: Piece }

// All of one customer's fish for one day.
pub data Bag {
  day: Date,
  customer_id: Text,
  customer: Text,
  ticket: Text,
  pieces: List<PieceInBag> = [],
  to_pay: Usd = 0,
  paid: Usd = 0,
  is_waiting: Bool = false,
}

pub Bag is fields.Fields

fn Bag.keys(self) -> List<OrderKey> { @pieces.map(it => (it.fish_id, @customer_id)) }

// The fish and the weight of each piece that's waiting, whether or not it's been cut.
fn Bag.waiting(self) -> List<(Int, Ounces)> {
  @pieces.filter(it => it.piece.is_waiting()).map(it => (it.fish_id, it.piece.ounces))
}

fn Bag.collected(self) -> List<PieceInBag> { @pieces.filter(it => it.piece.stage is :collected) }

// `undoable` has the ids of the customers whose latest payment can be undone.
pub data Counter { days: DayChoice, bags: List<Bag>, undoable: Set<Text> }

export query list(_: Staff, db: State, now: Now, day: Date?) -> Counter {
  days = market_days.choose(db, day, calendar.today(db.stall, now))
  bags = bags_by_customer(db, days.day).values()
  paid_today = bags.filter(
    bag => latest_visit(db.pieces, bag) is some(at) and calendar.is_same_day(db.stall, at, now)
  )
  Counter { days, bags, undoable: Set.of(paid_today.map(bag => bag.customer_id)) }
}

fn bags_by_customer(db: State, day: Date) -> Map<Text, Bag> {
  var bags = Map<Text, Bag>()
  for fish in cutting.fish_to_cut(db, day) {
    for on_list in fish.pieces {
      cutting.PieceOnList { fish_id, customer_id, customer, ticket, piece } = on_list
      edit bag = bags.get_or_insert(customer_id, Bag { day, customer_id, customer, ticket })
      bag.pieces.push(PieceInBag { fish_id, name: fish.name, piece })
      if piece.is_waiting() { bag.is_waiting = true }
    }
  }

  for _, edit bag in bags {
    bill = Bill(bag.pieces.map(it => it.piece))
    bag.to_pay = bill.to_pay
    bag.paid = bill.paid
  }

  bags
}

// Records that the customer has paid for everything that was waiting for them, and taken it. The
// money has changed hands by now, so only different fish or a different total stops this.
export mutation hand_over(_: Staff, edit db: State, edit tx: Tx, seen: Seen<Bag>) {
  bag = bag_now(db, seen.value)
  check_same_sale(seen.value, bag)
  if not bag.is_waiting {
    fail calls.invalid("{bag.customer} has nothing left to collect.")
  }

  mark_paid(edit db.pieces, db.fish, bag.keys(), tx.now)
}

fn check_same_sale(shown: Bag, bag: Bag) {
  (was, now) = (shown.waiting(), bag.waiting())
  if now == was and bag.to_pay == shown.to_pay { return }

  paid_for = bag.collected().map(it => it.fish_id)
  if not was.is_empty() and was.all(piece => paid_for.has(piece.0)) {
    fail changed("{bag.customer} has already paid, so this payment wasn’t recorded.")
  }

  total = dollars(bag.to_pay)
  why: Text = if now == was {
    "Their total has changed from {dollars(shown.to_pay)} to {total}."
  } else if now.map(piece => piece.0) == was.map(piece => piece.0) {
    "The weight of their fish has changed, and it now comes to {total}."
  } else {
    "The pieces that are waiting for them have changed, and now come to {total}."
  }

  fail changed("{bag.customer}’s payment wasn’t recorded. {why}")
}

fn mark_paid(edit pieces: Pieces, fish: FishTable, keys: [OrderKey], now: Moment) {
  for key in keys {
    // Each piece is as it was, or else it was due and is now paid for at the posted price.
    invariant every other: OrderKey {
      pieces.row(other) == (old pieces).row(other)
        or ((old pieces).row(other) is some(was)
          and was.pickup is :due
          and fish.row(other.0)?.price() is some(posted)
          and pieces.row(other)
            == SavedPiece { ..was, pickup: :paid(Payment { price: posted, at: now }) })
    }

    piece = pieces.get(key) else panic("a bag is made of pieces")
    price = fish.get(key.0)?.price() else panic("only a fish with a price has pieces")
    if piece.pickup is :due {
      pieces.put(key, SavedPiece { ..piece, pickup: :paid(Payment { price, at: now }) })
    }
  }
}

// For a slip of the finger. If the customer has come twice, this only undoes the later visit.
export mutation undo_hand_over(_: Staff, edit db: State, edit tx: Tx, seen: Seen<Bag>) {
  bag = bag_now(db, seen.value)
  paid_at = visit_to_undo(db.pieces, db.stall, seen.value, bag, tx.now)
  mark_due(edit db.pieces, bag.keys(), paid_at)
  order_mail.tell(edit db.held_mail, edit tx, bag.customer_id, bag.day)
}

// This takes parts of the State, and not all of it, so that it plainly can't see the orders. That
// lets `undoing_a_payment_ignores_orders` in seal.stet finish, though only by the longer search. A
// small edit here or in `undo_hand_over` can lose that proof, so run `stet prove --thorough` after
// one.
fn visit_to_undo(pieces: Pieces, stall: Stall, shown: Bag, bag: Bag, now: Moment) -> Moment {
  if bag.collected() != shown.collected() {
    fail changed("{bag.customer}’s pickup wasn’t undone, since what they’ve paid has changed.")
  }

  paid_at = latest_visit(pieces, bag)
    else fail calls.invalid("{bag.customer} hasn’t collected anything yet.")
  if not calendar.is_same_day(stall, paid_at, now) {
    fail calls.invalid("A payment can only be undone on the day that it was recorded.")
  }

  paid_at
}

fn latest_visit(pieces: Pieces, bag: Bag) -> Moment? {
  bag.keys().filter_map(key => pieces.get(key)?.payment()?.at).max()
}

fn mark_due(edit pieces: Pieces, keys: [OrderKey], paid_at: Moment) {
  for key in keys {
    // Each piece is as it was, or else it was paid for on that visit and is now due.
    invariant every other: OrderKey {
      pieces.row(other) == (old pieces).row(other)
        or ((old pieces).row(other) is some(was)
          and was.payment()?.at == paid_at
          and pieces.row(other) == SavedPiece { ..was, pickup: :due })
    }

    piece = pieces.get(key) else panic("a bag is made of pieces")
    if piece.payment()?.at == paid_at { pieces.put(key, SavedPiece { ..piece, pickup: :due }) }
  }
}

fn bag_now(db: State, shown: Bag) -> Bag {
  bags = bags_by_customer(db, shown.day)
  bags.get(shown.customer_id) else fail calls.not_found("They have no fish that day.")
}

// This is how `check_unchanged` refuses, but that would compare the whole bag.
fn changed(message: Str) -> CallError { calls.invalid(message).with_code("changed_elsewhere") }
