// What a customer does and is told, by the calls that their page would make.
import calls { Edit, ExportCall }
import server/scenarios { TestClient, anonymous }
import ../../share/amounts { Ounces, Price }
import ../../share/order_form { OrderForm }
import ../../share/terms { IfHigher, Order }
import ../board { Listing }
import ../offers { Offer }
import ../orders

pub const a_pound = Order { ounces: 16, limit: 20.00, if_higher: :cancel }
pub const two_pounds = Order { ..a_pound, ounces: 32 }

pub fn ordering(
  fish_id: Int,
  ounces: Ounces,
  limit: Price,
  if_higher: IfHigher = :cancel,
) -> ExportCall<OrderForm?> {
  Server.orders.save(fish_id, Edit.of(none, some(OrderForm(Order { ounces, limit, if_higher }))))
}

pub fn place(
  customer: TestClient,
  fish_id: Int,
  ounces: Ounces,
  limit: Price,
  if_higher: IfHigher = :cancel,
) {
  _ = customer.send(ordering(fish_id, ounces, limit, if_higher))
}

pub fn changing(fish_id: Int, was: Order, now: Order) -> ExportCall<OrderForm?> {
  Server.orders.save(fish_id, Edit.of(some(OrderForm(was)), some(OrderForm(now))))
}

pub fn listings() -> List<Listing> {
  anonymous().send(Server.board.upcoming()).days.flat_map(market => market.fish)
}

pub fn orders_of(customer: TestClient) -> List<Order> {
  customer.send(Server.orders.mine()).map(own => own.order)
}

// What has become of each of the customer's orders, in a few words.
pub fn settled(customer: TestClient) -> List<Text> {
  customer.send(Server.orders.mine()).map(own => match own.outcome {
    :filled(piece) => "{piece.ounces} oz for {piece.cost}"
    :waiting => "waiting"
    :lapsed | :called_off(_) => "not landed"
    :dropped(_) => "dropped"
    :sold_out => "sold out"
  })
}

pub fn cod_offer(customer: TestClient) -> Offer? {
  customer.send(Server.orders.mine())[0].offer?.terms
}
