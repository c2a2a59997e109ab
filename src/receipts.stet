// What a customer is getting on each market day, and what they'll pay at the stall.
import time { Date }
import server/backend { Now, User }
import ../share/amounts { Usd }
import ./calendar
import ./orders { OwnOrder }
import ./state { State }
import ./tickets

// `undecided` is the most that the orders with no price yet could add.
pub data Receipt {
  key day: Date,
  orders: List<OwnOrder> = [],
  to_pay: Usd = 0,
  paid: Usd = 0,
  undecided: Usd = 0,
}

// Both lists begin with the day that's nearest to today.
pub data Receipts { ticket: Text, upcoming: List<Receipt>, past: List<Receipt> }

export query mine(user: User, db: State, now: Now) -> Receipts {
  (all, today) = (one_for_each_day(orders.mine(user, db, now)), calendar.today(db.stall, now))
  Receipts {
    ticket: tickets.number(user.id),
    upcoming: all.filter(receipt => receipt.day >= today),
    past: all.filter(receipt => receipt.day < today).reversed(),
  }
}

fn one_for_each_day(own_orders: [OwnOrder]) -> List<Receipt> {
  var by_day = Map<Date, Receipt>()
  for own in own_orders {
    by_day.get_or_insert(own.day, Receipt { day: own.day }).add(own)
  }

  by_day.values().sorted_by(receipt => receipt.day)
}

fn Receipt.add(edit self, own: OwnOrder) {
  @orders.push(own)
  match own.outcome {
    :waiting => @undecided += own.order.ceiling()
    :filled(portion) => {
      @to_pay += portion.to_pay()
      @paid += portion.paid()
    }
    :not_landed | :dropped(_) => {}
  }
}
