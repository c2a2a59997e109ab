// Who may see and do what. An export that takes `Staff` is only for fishmongers, and any other test
// of who the user is belongs here.
import calls
import server/backend { User }
import server/private_rows
import ../share/terms { Order }
import ./roles { Role }
import ./state { State }

pub fn is_fishmonger(user: User) -> Bool { user.role >= Role.fishmonger.rank() }

pub fn check_may_order(user: User) {
  if is_fishmonger(user) {
    fail calls.forbidden("You set the prices, so you can’t order.")
  }
}

// This is the only way to see an order, and it takes no customer but the user.
pub fn own_order(db: State, user: User, fish_id: Int) -> Order? {
  claim if result is not none { db.orders.row((fish_id, user.id))?.owner == user.id }

  sealed = try db.orders.get((fish_id, user.id))
  copy try sealed.read(private_rows.read_as(user.id))
}

pub fn ordered_fish_ids(db: State, user: User) -> List<Int> {
  db.orders.all_with_key(it => it.customer, user.id).keys().map(((fish_id, _)) => fish_id)
}
