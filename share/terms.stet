// What a customer asks for, and what that gets them at a given price. The server settles orders
// with this, and the page uses it to show what would happen.
import json { Json }
import ./amounts { Ounces, Price, Usd, cost }

pub type IfHigher = cancel | shrink

pub data Order { ounces: Ounces, limit: Price, if_higher: IfHigher }

// All of an order is its customer's to see and to set.
pub Order is Json

// The most that this order can ever cost.
pub fn Order.ceiling(self) -> Usd { cost(@ounces, @limit) }

// Returns the weight that the customer gets, or none if the order drops.
pub fn Order.ounces_at(self, price: Price) -> Ounces? {
  // This is in sixteenths of a cent, so nothing is rounded.
  spec budget = @ounces * @limit.units

  claim if price <= @limit { result == @ounces }
  claim if price > @limit and @if_higher is :cancel { result is none }

  // A shrunken order is within the budget, and one more ounce wouldn't be.
  claim if price > @limit and @if_higher is :shrink {
    (result else 0) * price.units <= budget < ((result else 0) + 1) * price.units
  }

  if price <= @limit { return @ounces }
  match @if_higher {
    :cancel => none
    :shrink => Ounces.of(@ounces * @limit.units / price.units)
  }
}

// Whether any price at all would get this order just that weight.
pub fn Order.can_come_to(self, ounces: Ounces) -> Bool {
  claim result == any price: Price { @ounces_at(price) == ounces }

  // If any price does, so does the highest at which the budget covers that weight.
  highest: Price = Price.of(Usd.units(@ounces * @limit.units / ounces)) else 999.99
  @ounces_at(highest) == ounces
}

// Nobody gets more than they ordered, or pays more than their weight at their limit, whether they
// pay the price that settled their order or a lower one.
pub proof fn never_over_the_ceiling(order: Order, settled_at: Price, paid_at: Price) {
  claim if order.ounces_at(settled_at) is some(ounces) and paid_at <= settled_at {
    ounces <= order.ounces
      and cost(ounces, paid_at) <= order.ceiling()
      and cost(ounces, paid_at).units * 16 <= order.ounces * order.limit.units
  }
}

// A lower price never gets anyone less fish.
pub proof fn cheaper_is_never_less(order: Order, lower: Price, higher: Price) {
  claim if lower <= higher {
    (order.ounces_at(lower) else 0) >= (order.ounces_at(higher) else 0)
  }
}
