// A customer's own orders.
import calls { Edit, Seen }
import time { Date }
import server/backend { Now, Tx, User }
import server/private_rows { Private }
import ../share/amounts { max_pounds }
import ../share/order_form { OrderForm }
import ../share/terms { Order }
import ./access
import ./calendar
import ./call_offs
import ./catches
import ./offers { Offer, offer_for }
import ./outcomes { Outcome, outcome_of }
import ./part_fills
import ./queue
import ./state { State }

pub data OwnOrder {
  key fish_id: Int,
  fish_name: Text,
  day: Date,
  order: Order,
  outcome: Outcome,
  offer: Offer?,
  is_part_filled: Bool,

  // Whether the board says that this was called off.
  has_notice: Bool,

  // These are for the wording of an offer.
  has_catch: Bool,
  is_at_first_price: Bool,
}

export query mine(user: User, db: State, now: Now) -> List<OwnOrder> {
  today = calendar.today(db.stall, now)
  found = access.order_keys(db, user.id).map(key => look_up(db, user, key.0, today))
  found.filter_map(own => own)
}

pub fn look_up(db: State, user: User, fish_id: Int, today: Date) -> OwnOrder? {
  (fish, order) = (try db.fish.get(fish_id), try access.own_order(db, user, fish_id))
  key = (fish_id, user.id)
  is_short = catches.short_by(db.shorts, db.pieces, key) > 0
  outcome = outcome_of(fish, db.pieces.get(key), is_short, today)
  OwnOrder {
    fish_id,
    fish_name: fish.name,
    day: fish.day,
    order,
    outcome,
    offer: offer_for(db, key, today),
    is_part_filled: outcome is :filled(piece) and part_fills.is_part_filled(db, key, order, piece.ounces),
    has_notice: fish.status is :called_off
      and fish.day >= today
      and not call_offs.is_superseded(db.fish, access.order_keys(db, user.id), fish_id),
    has_catch: fish.catch_ounces is not none,
    is_at_first_price: fish.is_at_first_price(),
  }
}

// Places an order or changes one. The form begins from none if there isn't one yet.
export mutation save(
  user: User,
  edit db: State,
  edit tx: Tx,
  fish_id: Int,
  change: Edit<OrderForm?>,
) -> OrderForm? {
  require user.id == tx.user_id  // The server supplies both, but a proof doesn't know that.

  // A customer's order for an open fish is saved as they typed it, unless their form is out of
  // date.
  claim if not access.is_fishmonger(user)
      and is_open(old db, fish_id, tx.now)
      and change.over(
        access.own_order(old db, user, fish_id).map(saved => OrderForm(saved))
      ) returns form
      and form?.order() is some(wanted) {
    succeeds and db.orders.row((fish_id, tx.user_id)) == Private(tx.user_id, wanted)
  }

  access.check_may_order(user)
  check_open(db, fish_id, tx.now)
  was = access.own_order(db, user, fish_id)
  typed = change.over(was.map(saved => OrderForm(saved)))
  order = typed?.order() else fail calls.invalid("Order from 1 oz to {max_pounds} lb.")
  db.orders.put((fish_id, tx.user_id), Private(tx.user_id, order))
  if order.ounces > (was?.ounces else 0) {
    queue.send_to_back(edit db.places, (fish_id, tx.user_id))
  }

  OrderForm(order)
}

// allow(mass-assignment): the order that was seen is only compared
export mutation withdraw(user: User, edit db: State, edit tx: Tx, fish_id: Int, seen: Seen<Order>) {
  claim if is_open(old db, fish_id, tx.now)
      and access.own_order(old db, user, fish_id) == seen.value {
    succeeds and db.orders.row((fish_id, tx.user_id)) is none
  }

  order = access.own_order(db, user, fish_id) else return
  check_open(db, fish_id, tx.now)
  seen.check_unchanged(order)
  db.orders.remove((fish_id, tx.user_id))
  db.places.remove((fish_id, tx.user_id))
}

spec fn is_open(db: State, fish_id: Int, now: Moment) -> Bool {
  db.fish.row(fish_id) is some(fish)
    and fish.status is :expected
    and calendar.today(db.stall, now) <= fish.day
}

fn check_open(db: State, fish_id: Int, now: Moment) {
  fish = db.listed_fish(fish_id)
  if fish.status is :priced(_) {
    fail calls.invalid("The price of {fish.name} has been posted, so its orders are closed.")
  }

  if fish.status is :called_off { fail calls.invalid("{fish.name} isn’t coming in after all.") }
  if fish.day < calendar.today(db.stall, now) { fail calls.invalid("That market day is over.") }
}
