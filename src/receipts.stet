// What a customer is getting on each market day, and what they'll pay at the stall.
import time { Date }
import server/backend { Now, User }
import ../share/amounts { Usd }
import ./calendar
import ./orders { OwnOrder }
import ./pieces { Bill }
import ./state { State }
import ./tickets

// `undecided` is the most that the orders with no price yet could add.
pub data Receipt {
  key day: Date,
  orders: List<OwnOrder> = [],
  to_pay: Usd = 0,
  paid: Usd = 0,
  undecided: Usd = 0,
}

// Both lists begin with the day that's nearest to today.
pub data Receipts { ticket: Text, upcoming: List<Receipt>, past: List<Receipt> }

export query mine(user: User, db: State, now: Now) -> Receipts {
  (all, today) = (one_for_each_day(orders.mine(user, db, now)), calendar.today(db.stall, now))
  Receipts {
    ticket: tickets.number(db, user.id),
    upcoming: all.filter(receipt => receipt.day >= today),
    past: all.filter(receipt => receipt.day < today).reversed(),
  }
}

fn one_for_each_day(own_orders: [OwnOrder]) -> List<Receipt> {
  var by_day = Map<Date, List<OwnOrder>>()
  for own in own_orders { by_day.get_or_insert(own.day, []).push(own) }

  by_day.map((day, that_days) => Receipt(day, that_days)).sorted_by(receipt => receipt.day)
}

fn Receipt.new(day: Date, own_orders: [OwnOrder]) -> Receipt {
  Bill { to_pay, paid } = Bill(own_orders.filter_map(own => own.outcome.piece()))
  undecided = own_orders.filter(own => own.outcome is :waiting).sum(own => own.order.ceiling())
  Receipt { day, orders: own_orders, to_pay, paid, undecided }
}
