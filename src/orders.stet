// A customer's own orders.
import calls { Edit, Seen }
import time { Date }
import server/backend { Now, Tx, User }
import server/private_rows { Private }
import ../share/amounts { max_pounds }
import ../share/order_form { OrderForm }
import ../share/terms { Order }
import ./access
import ./calendar
import ./offers { ExplainedOffer }
import ./outcomes { Outcome, Report }
import ./part_fills
import ./queue
import ./state { State }

// An order's Report, and what only its customer's page can add by looking inside it.
pub data OwnOrder {
  key fish_id: Int,
  fish_name: Text,
  day: Date,
  outcome: Outcome,
  offer: ExplainedOffer?,
  order: Order,
  is_part_filled: Bool,
}

export query mine(user: User, db: State, now: Now) -> List<OwnOrder> {
  reports = outcomes.reports(db, user.id, calendar.today(db.stall, now))
  reports.filter_map(report => with_order(db, user, report))
}

pub fn with_order(db: State, user: User, report: Report) -> OwnOrder? {
  Report { fish_id, fish_name, day, outcome, offer } = report
  order = try access.own_order(db, user, fish_id)
  is_part_filled = outcome is :filled(piece)
    and part_fills.is_part_filled(db, (fish_id, user.id), order, piece.ounces)
  OwnOrder { fish_id, fish_name, day, outcome, offer, order, is_part_filled }
}

// Places an order or changes one. The form begins from none if there isn't one yet.
export mutation save(
  user: User,
  edit db: State,
  edit tx: Tx,
  fish_id: Int,
  change: Edit<OrderForm?>,
) -> OrderForm? {
  require user.id == tx.user_id  // The server supplies both, but a proof doesn't know that.

  // A customer's order for an open fish is saved as they typed it, unless their form is out of
  // date.
  claim if not access.is_fishmonger(user)
      and is_open(old db, fish_id, tx.now)
      and change.over(
        access.own_order(old db, user, fish_id).map(saved => OrderForm(saved))
      ) returns form
      and form?.order() is some(wanted) {
    succeeds and db.orders.row((fish_id, tx.user_id)) == Private(tx.user_id, wanted)
  }

  access.check_may_order(user)
  check_open(db, fish_id, tx.now)
  was = access.own_order(db, user, fish_id)
  typed = change.over(was.map(saved => OrderForm(saved)))
  order = typed?.order() else fail calls.invalid("Order from 1 oz to {max_pounds} lb.")
  db.orders.put((fish_id, tx.user_id), Private(tx.user_id, order))
  if order.ounces > (was?.ounces else 0) {
    queue.send_to_back(edit db.places, (fish_id, tx.user_id))
  }

  OrderForm(order)
}

// allow(mass-assignment): the order that was seen is only compared
export mutation withdraw(user: User, edit db: State, edit tx: Tx, fish_id: Int, seen: Seen<Order>) {
  claim if is_open(old db, fish_id, tx.now)
      and access.own_order(old db, user, fish_id) == seen.value {
    succeeds and db.orders.row((fish_id, tx.user_id)) is none
  }

  order = access.own_order(db, user, fish_id) else return
  check_open(db, fish_id, tx.now)
  seen.check_unchanged(order)
  db.orders.remove((fish_id, tx.user_id))
  db.places.remove((fish_id, tx.user_id))
}

spec fn is_open(db: State, fish_id: Int, now: Moment) -> Bool {
  db.fish.row(fish_id) is some(fish)
    and fish.status is :expected
    and calendar.today(db.stall, now) <= fish.day
}

fn check_open(db: State, fish_id: Int, now: Moment) {
  fish = db.listed_fish(fish_id)
  if fish.status is :priced(_) {
    fail calls.invalid("The price of {fish.name} has been posted, so its orders are closed.")
  }

  if fish.status is :called_off { fail calls.invalid("{fish.name} isn’t coming in after all.") }
  if fish.day < calendar.today(db.stall, now) { fail calls.invalid("That market day is over.") }
}
