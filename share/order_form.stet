// An order as a customer types it, with its weight in pounds and ounces.
import ./amounts { Ounces, Price, max_pounds, ounces_per_pound }
import ./terms { IfHigher, Order }

pub type Pounds = Int where 0 <= it <= max_pounds, "Enter 0 to 50 pounds."
pub type OddOunces = Int where 0 <= it < ounces_per_pound, "Enter 0 to 15 ounces."

// Either part of the weight may be left blank.
pub data OrderForm {
  pounds: Pounds?,
  ounces: OddOunces?,
  limit: Price,
  if_higher: IfHigher = :cancel,
}

pub fn OrderForm.new(order: Order) -> OrderForm {
  claim result.order() == order

  OrderForm {
    pounds: order.ounces / ounces_per_pound,
    ounces: order.ounces % ounces_per_pound,
    limit: order.limit,
    if_higher: order.if_higher,
  }
}

// Returns none if the weight comes to nothing, or to too much.
pub fn OrderForm.order(self) -> Order? {
  spec typed = (@pounds else 0) * 16 + (@ounces else 0)
  claim (result is none) == (typed == 0 or typed > 50 * 16)
  claim if result is some(order) {
    order.ounces == typed and order.limit == @limit and order.if_higher == @if_higher
  }

  ounces = try Ounces.of((@pounds else 0) * ounces_per_pound + (@ounces else 0))
  Order { ounces, limit: @limit, if_higher: @if_higher }
}
