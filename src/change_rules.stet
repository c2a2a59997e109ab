// What each of the rules in `State.rules` means. Each function says whether a change, from `before`
// to `after`, keeps its rule.
import server/saved_state { Tx }
import ./calendar
import ./roles { Role }
import ./state { State }

fn is_by_fishmonger(tx: Tx) -> Bool { tx.role >= Role.fishmonger.rank() }

pub fn names_are_own(before: State, after: State, tx: Tx) -> Bool {
  is_by_fishmonger(tx) or after.names.all_changes(before.names, (id, _, _) => id == tx.user_id)
}

// ## Fish

pub fn board_is_fishmongers(before: State, after: State, tx: Tx) -> Bool {
  is_by_fishmonger(tx) or after.fish.all_changes(before.fish, (_, _, _) => false)
}

pub fn fish_stay_the_same(before: State, after: State) -> Bool {
  after.fish.all_changes(before.fish, (_, old_fish, new_fish) => {
    was = old_fish else return true
    new_fish is some(fish) and fish.name == was.name and fish.day == was.day
  })
}

// ## Orders

pub fn orders_are_own(before: State, after: State, tx: Tx) -> Bool {
  after.orders.all_changes(before.orders, ((_, customer_id), _, new_order) => {
    customer_id == tx.user_id and (new_order is none or new_order?.owner == customer_id)
  })
}

pub fn orders_are_in_time(before: State, after: State, tx: Tx) -> Bool {
  after.orders.all_changes(before.orders, ((fish_id, _), _, _) => {
    after.fish.get(fish_id) is some(fish) and calendar.today(tx.now) <= fish.day
  })
}
