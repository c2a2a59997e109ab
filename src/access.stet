// Who may see and do what. An export that takes `Staff` is only for fishmongers, and any other test
// of who the user is belongs here.
import calls
import server/backend { Staff, User }
import server/private_rows
import ../share/amounts { Ounces }
import ../share/terms { Order }
import ./roles { Role }
import ./state { OrderKey, State }

pub fn is_fishmonger(user: User) -> Bool { user.role >= Role.fishmonger.rank() }
pub fn is_owner(user: User) -> Bool { user.role >= Role.owner.rank() }

pub fn check_may_give_roles(fishmonger: Staff) {
  if fishmonger.role < Role.owner.rank() { fail calls.forbidden("You aren't allowed to do that.") }
}

// Whether People offers to change the account that has this id and rank. server/members keeps the
// same rule when a change is sent.
pub fn may_change_account(fishmonger: Staff, id: Str, rank: Int) -> Bool {
  rank < fishmonger.role
    or (rank == fishmonger.role and rank >= Role.owner.rank() and id != fishmonger.id)
}

pub fn check_may_order(user: User) {
  if is_fishmonger(user) {
    fail calls.forbidden("You set the prices, so you can’t order.")
  }
}

// This is the only way to see an order, and it takes no customer but the user.
pub fn own_order(db: State, user: User, fish_id: Int) -> Order? {
  claim if result is not none { db.orders.row((fish_id, user.id))?.owner == user.id }

  sealed = try db.orders.get((fish_id, user.id))
  copy try sealed.read(private_rows.read_as(user.id))
}

// Which fish someone has ordered is a secret too, so only use this for what they are sent.
pub fn order_keys(db: State, customer_id: Str) -> List<OrderKey> {
  claim every key: OrderKey {
    result.has(key) == (db.orders.row(key)?.owner == customer_id)
  }

  claim result.strictly_sorted((a, b) => a < b)

  db.orders.all_with_key(it => it.customer, customer_id).keys()
}

// This is all that the stall can learn of an order. It takes the price from the board, so nobody
// can ask what another price would sell.
pub fn weight_at_posted_price(db: State, key: OrderKey) -> Ounces? {
  claim if db.fish.row(key.0)?.status is some(:priced(posted)) and db.orders.row(key) is some(row) {
    row.read(private_rows.read_as(row.owner)) is some(order) and result == order.ounces_at(posted)
  } else {
    result is none
  }

  price = try db.fish.get(key.0)?.price()
  sealed = try db.orders.get(key)
  sealed.read(private_rows.read_as(sealed.owner))?.ounces_at(price)
}
