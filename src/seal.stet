// Proves that orders stay sealed. Nothing calls this code. Each proof makes the same call in two
// worlds that differ only in their orders, and compares all that the caller could see. So add a
// line here for each new export that reads the State.
import time { Date }
import server/backend { Now, Staff, User }
import server/private_rows { Private }
import server/store
import ../share/terms { Order }
import ./account
import ./board
import ./cutting
import ./listing
import ./pickups
import ./stall
import ./state { OrderIndexes, OrderKey, State }

pub type Orders = store.Table<OrderKey, Private<Order>, store.InMemory, OrderIndexes>

// Any saved data at all, and any other orders that it might have had instead.
pub data Worlds { real: State, other_orders: Orders }

fn with_orders(db: State, orders: Orders) -> State {
  var other = copy db
  other.orders = copy orders
  other
}

fn Worlds.other(self) -> State { with_orders(@real, @other_orders) }

type Reply<T, E> = sent(T) | refused(E)

fn reply<T, E>(call: fn() -> T fails E) -> Reply<T, E> {
  :sent(call() catch refusal { return :refused(refusal) })
}

// ## Reading

fn Worlds.read_alike<T: Owned, E>(self, query: fn(State) -> T fails E) -> ProofOnly<Bool> {
  (one, other) = (reply(() => query(@real)), reply(() => query(@other())))
  proof_only(identical(one, other))
}

pub fn the_stalls_lists_ignore_orders(
  worlds: Worlds,
  staff: Staff,
  user: User,
  now: Now,
  day: Date?,
) -> ProofOnly<Bool> fails nothing {
  claim result

  all_of([
    worlds.read_alike(db => account.my_name(user, db)),
    worlds.read_alike(db => board.upcoming(db, now)),
    worlds.read_alike(db => cutting.list(staff, db, now, day)),
    worlds.read_alike(db => listing.suggestions(staff, db, now)),
    worlds.read_alike(db => pickups.list(staff, db, now, day)),
    worlds.read_alike(db => stall.details(db)),
    worlds.read_alike(db => stall.zones(staff, db)),
  ])
}

fn all_of(facts: [ProofOnly<Bool>]) -> ProofOnly<Bool> { proof_only(every fact in facts { fact }) }
