// Proves that orders stay sealed. Nothing calls this code. Each proof makes the same call in two
// worlds that differ only in their orders, and compares all that the caller could see. So add a
// line here for each new export that reads the State.
import calls { Edit, Seen }
import time { Date }
import server/backend { Now, Staff, Tx, User }
import server/private_rows { Private }
import server/store
import ../share/amounts { Ounces, Price }
import ../share/catch_form { CatchForm }
import ../share/order_form { OrderForm }
import ../share/terms { Order }
import ./access
import ./account
import ./board
import ./calendar
import ./cutting
import ./listing
import ./offers
import ./orders
import ./pickups
import ./prices
import ./receipts
import ./stall
import ./state { FishName, HeldMail, Note, OrderIndexes, OrderKey, Places, State }

pub type Orders = store.Table<OrderKey, Private<Order>, store.InMemory, OrderIndexes>

// Any saved data at all, and any other orders that it might have had instead. The places in the
// queue and the emails that are being held follow from the orders, so those may differ too.
pub data Worlds { real: State, other_orders: Orders, other_places: Places, other_mail: HeldMail }

fn with_orders(
  db: State,
  other_orders: Orders,
  other_places: Places,
  other_mail: HeldMail,
) -> State {
  var other = copy db
  other.orders = copy other_orders
  other.places = copy other_places
  other.held_mail = copy other_mail
  other
}

fn Worlds.other(self) -> State {
  with_orders(@real, @other_orders, @other_places, @other_mail)
}

type Reply<T, E> = sent(T) | refused(E)

fn reply<T, E>(call: fn() -> T fails E) -> Reply<T, E> {
  :sent(call() catch refusal { return :refused(refusal) })
}

// ## Reading

fn Worlds.read_alike<T: Owned, E>(self, query: fn(State) -> T fails E) -> ProofOnly<Bool> {
  (one, other) = (reply(() => query(@real)), reply(() => query(@other())))
  proof_only(identical(one, other))
}

pub fn the_stalls_lists_ignore_orders(
  worlds: Worlds,
  staff: Staff,
  user: User,
  now: Now,
  day: Date?,
) -> ProofOnly<Bool> fails nothing {
  claim result

  all_of([
    worlds.read_alike(db => account.my_name(user, db)),
    worlds.read_alike(db => board.upcoming(db, now)),
    worlds.read_alike(db => cutting.list(staff, db, now, day)),
    worlds.read_alike(db => listing.suggestions(staff, db, now)),
    worlds.read_alike(db => pickups.list(staff, db, now, day)),
    worlds.read_alike(db => stall.details(db)),
    worlds.read_alike(db => stall.zones(staff, db)),
  ])
}

fn all_of(facts: [ProofOnly<Bool>]) -> ProofOnly<Bool> { proof_only(every fact in facts { fact }) }

// ## A fishmonger's changes

// The mutation gets the same reply in both worlds, and they still differ only in their orders and
// the mail for customers, so these proofs apply to the next call too.
fn Worlds.change_alike<T: Owned, E>(
  self,
  tx: Tx,
  mutation: fn(edit State, edit Tx) -> T fails E,
) -> ProofOnly<Bool> {
  var one_db = copy @real, one_tx = copy tx, other_db = @other(), other_tx = copy tx

  // allow(lost-edit): nothing here is saved
  one = reply(() => mutation(edit one_db, edit one_tx))

  // allow(lost-edit): nothing here is saved
  other = reply(() => mutation(edit other_db, edit other_tx))
  unsealed = with_orders(other_db, one_db.orders, one_db.places, one_db.held_mail)
  proof_only(identical(one, other) and identical(one_db, unsealed))
}

pub fn listing_a_fish_ignores_orders(
  worlds: Worlds,
  staff: Staff,
  start: Tx,
  day: Date,
  name: FishName,
  note: Note,
) -> ProofOnly<Bool> fails nothing {
  claim result

  worlds.change_alike(start, (db, tx) => listing.add(staff, edit db, edit tx, day, name, note))
}

pub fn changing_a_note_ignores_orders(
  worlds: Worlds,
  staff: Staff,
  start: Tx,
  fish_id: Int,
  note: Edit<Note>,
) -> ProofOnly<Bool> fails nothing {
  claim result

  worlds.change_alike(start, (db, _) => listing.change_note(staff, edit db, fish_id, note))
}

pub fn calling_off_ignores_orders(
  worlds: Worlds,
  staff: Staff,
  start: Tx,
  fish_id: Int,
) -> ProofOnly<Bool> fails nothing {
  claim result

  worlds.change_alike(start, (db, tx) => listing.call_off(staff, edit db, edit tx, fish_id))
}

pub fn changing_the_stall_ignores_orders(
  worlds: Worlds,
  staff: Staff,
  start: Tx,
  details: Edit<stall.Details>,
) -> ProofOnly<Bool> fails nothing {
  claim result

  worlds.change_alike(start, (db, tx) => stall.update(staff, edit db, edit tx, details))
}

pub fn lowering_a_price_ignores_orders(
  worlds: Worlds,
  staff: Staff,
  start: Tx,
  fish_id: Int,
  price: Price,
) -> ProofOnly<Bool> fails nothing {
  claim result

  worlds.change_alike(start, (db, tx) => prices.lower(staff, edit db, edit tx, fish_id, price))
}

pub fn changing_a_catch_ignores_orders(
  worlds: Worlds,
  staff: Staff,
  start: Tx,
  fish_id: Int,
  change: Edit<CatchForm>,
) -> ProofOnly<Bool> fails nothing {
  claim result

  worlds.change_alike(
    start,
    (db, tx) => prices.change_catch(staff, edit db, edit tx, fish_id, change),
  )
}

pub fn cutting_ignores_orders(
  worlds: Worlds,
  staff: Staff,
  start: Tx,
  piece: Seen<cutting.Piece>,
  is_set: Bool,
  expects_undo: Bool,
) -> ProofOnly<Bool> fails nothing {
  claim result

  all_of([
    worlds.change_alike(start, (db, _) => cutting.set_wrapped(staff, edit db, piece, is_set)),
    worlds.change_alike(
      start,
      (db, tx) => cutting.set_ran_out(staff, edit db, edit tx, piece, is_set, expects_undo),
    ),
  ])
}

pub fn handing_over_ignores_orders(
  worlds: Worlds,
  staff: Staff,
  start: Tx,
  bag: Seen<pickups.Bag>,
) -> ProofOnly<Bool> fails nothing {
  claim result

  all_of([
    worlds.change_alike(start, (db, tx) => pickups.hand_over(staff, edit db, edit tx, bag)),
    worlds.change_alike(start, (db, tx) => pickups.undo_hand_over(staff, edit db, edit tx, bag)),
  ])
}

// ## Posting a price

// This is none both for an order that drops and for no order.
spec fn weight_at(table: Orders, key: OrderKey, price: Price) -> Ounces? {
  sealed = try table.row(key)
  sealed.read(private_rows.read_as(sealed.owner))?.ounces_at(price)
}

// Afterward, the worlds can only differ in a cut of this fish, for an order that gets different
// weights at this price.
pub fn a_price_only_tells_what_to_cut(
  worlds: Worlds,
  staff: Staff,
  start: Tx,
  fish_id: Int,
  price: Price,
) -> ProofOnly<Bool> fails nothing {
  claim result

  var one_db = copy worlds.real
  var one_tx = copy start
  var other_db = worlds.other()
  var other_tx = copy start

  // allow(lost-edit): nothing here is saved
  one = reply(() => prices.post(staff, edit one_db, edit one_tx, fish_id, price))

  // allow(lost-edit): nothing here is saved
  other = reply(() => prices.post(staff, edit other_db, edit other_tx, fish_id, price))
  var rest = with_orders(other_db, one_db.orders, one_db.places, one_db.held_mail)

  // allow(lost-edit): nothing here is saved
  rest.cuts = copy one_db.cuts

  // The reply and the other tables are the same, which leaves only the cuts.
  prove identical(one, other)
  prove identical(one_db, rest)
  proof_only(
    identical(one, other) and identical(one_db, rest) and every key: OrderKey {
      one_db.cuts.row(key) == other_db.cuts.row(key)
        or (one is :sent(_)
          and key.0 == fish_id
          and weight_at(worlds.real.orders, key, price)
            != weight_at(worlds.other_orders, key, price))
    }
  )
}

// ## Customers

fn only_changes_orders<T: Owned, E>(
  db: State,
  tx: Tx,
  mutation: fn(edit State, edit Tx) -> T fails E,
) -> ProofOnly<Bool> {
  var after = copy db, used_tx = copy tx

  // allow(lost-edit): nothing here is saved
  _ = reply(() => mutation(edit after, edit used_tx))
  rest = with_orders(after, db.orders, db.places, after.held_mail)
  proof_only(identical(rest, db))
}

pub fn ordering_leaves_no_other_trace(
  before: State,
  user: User,
  start: Tx,
  fish_id: Int,
  change: Edit<OrderForm?>,
  seen: Seen<Order>,
) -> ProofOnly<Bool> fails nothing {
  claim result

  all_of([
    only_changes_orders(
      before,
      start,
      (db, tx) => orders.save(user, edit db, edit tx, fish_id, change),
    ),
    only_changes_orders(
      before,
      start,
      (db, tx) => orders.withdraw(user, edit db, edit tx, fish_id, seen),
    ),
  ])
}

// The customer's own orders are the same in both worlds.
spec fn Worlds.agree_on(self, customer_id: Str) -> Bool {
  every key: OrderKey {
    (one, other) = (@real.orders.row(key), @other_orders.row(key))
    if key.1 == customer_id or one?.owner == customer_id or other?.owner == customer_id {
      identical(one, other)
    }
  }
}

pub fn ordering_ignores_others(
  worlds: Worlds,
  user: User,
  start: Tx,
  fish_id: Int,
  change: Edit<OrderForm?>,
  seen: Seen<Order>,
  offer: Seen<offers.Offer>,
) -> ProofOnly<Bool> fails nothing {
  claim result

  are_alike = all_of([
    worlds.change_alike(start, (db, tx) => orders.save(user, edit db, edit tx, fish_id, change)),
    worlds.change_alike(start, (db, tx) => orders.withdraw(user, edit db, edit tx, fish_id, seen)),
    worlds.change_alike(start, (db, tx) => offers.accept(user, edit db, edit tx, fish_id, offer)),
  ])
  proof_only(if start.user_id == user.id and worlds.agree_on(user.id) { are_alike })
}

pub fn a_customers_lists_ignore_others(worlds: Worlds, user: User, now: Now) -> ProofOnly<Bool>
    fails nothing {
  proved require worlds.agree_on(user.id)
  claim result

  // The index finds the same keys in both worlds, and each key finds the same order.
  (other, today) = (worlds.other(), calendar.today(worlds.real.stall, now))
  (keys, other_keys) = (access.order_keys(worlds.real, user.id), access.order_keys(other, user.id))
  proof same_members_sorted(keys, other_keys, (a, b) => a < b)
  proof map_same(
    keys,
    key => orders.look_up(worlds.real, user, key.0, today),
    key => orders.look_up(other, user, key.0, today),
  )
  orders_are_alike = worlds.read_alike(db => orders.mine(user, db, now))
  prove orders_are_alike
  all_of([orders_are_alike, worlds.read_alike(db => receipts.mine(user, db, now))])
}
