// Proves that orders stay sealed. Nothing calls this code. Each proof makes the same call in two
// worlds that differ only in their orders, and compares all that the caller could see. So add a
// line here for each new export that reads the State.
import calls { Edit, Seen }
import time { Date }
import server/backend { Now, Staff, Tx, User }
import server/private_rows { Private }
import ../share/amounts { Ounces, Price }
import ../share/catch_form { CatchForm }
import ../share/order_form { OrderForm }
import ../share/terms { Order }
import ./access
import ./account
import ./board
import ./calendar
import ./catches
import ./cutting
import ./histories
import ./listing
import ./market_days
import ./offers
import ./orders
import ./outcomes
import ./pickups
import ./prices
import ./queue
import ./receipts
import ./stall
import ./state {
  FishName, HeldMail, Note, OrderKey, Orders, PartFills, Pieces, Places, Shorts, State,
}

// The orders, and the tables that follow from them.
pub data Sealed {
  orders: Orders,
  places: Places,
  shorts: Shorts,
  part_fills: PartFills,
  held_mail: HeldMail,
}

fn Sealed.new(db: State) -> Sealed {
  Sealed {
    orders: copy db.orders,
    places: copy db.places,
    shorts: copy db.shorts,
    part_fills: copy db.part_fills,
    held_mail: copy db.held_mail,
  }
}

// Any saved data at all, and any other orders that it might have had instead.
pub data Worlds { real: State, instead: Sealed }

fn with_orders(db: State, sealed: Sealed) -> State {
  var other = copy db
  other.orders = copy sealed.orders
  other.places = copy sealed.places
  other.shorts = copy sealed.shorts
  other.part_fills = copy sealed.part_fills
  other.held_mail = copy sealed.held_mail
  other
}

fn Worlds.other(self) -> State { with_orders(@real, @instead) }

type Reply<T, E> = sent(T) | refused(E)

fn reply<T, E>(call: fn() -> T fails E) -> Reply<T, E> {
  :sent(call() catch refusal { return :refused(refusal) })
}

// A query that's built with `filter_map` needs this. If `f` and `g` might panic, first `map` the
// list with each, which tells the prover that those calls return.
proof fn filter_map_same<T: Exact, U: Exact>(xs: [T], f: fn(T) -> U?, g: fn(T) -> U?) {
  require every x in xs { identical(f(x), g(x)) }
  claim identical(xs.filter_map(f), xs.filter_map(g))

  if xs.size > 0 { filter_map_same(xs[..xs.size - 1], f, g) }
}

// ## Reading

fn Worlds.read_alike<T: Owned, E>(self, query: fn(State) -> T fails E) -> ProofOnly<Bool> {
  (one, other) = (reply(() => query(@real)), reply(() => query(@other())))
  proof_only(identical(one, other))
}

pub fn the_stalls_lists_ignore_orders(
  worlds: Worlds,
  staff: Staff,
  user: User,
  now: Now,
  day: Date?,
) -> ProofOnly<Bool> fails nothing {
  claim result

  all_of([
    worlds.read_alike(db => account.my_name(user, db)),
    worlds.read_alike(db => board.upcoming(db, now)),
    worlds.read_alike(db => histories.list(staff, db, now)),
    worlds.read_alike(db => listing.suggestions(staff, db, now)),
    worlds.read_alike(db => pickups.list(staff, db, now, day)),
    worlds.read_alike(db => stall.details(db)),
    worlds.read_alike(db => stall.zones(staff, db)),
  ])
}

// All that it tells of the orders with no piece is how many are short, and by how much in all.
pub fn the_cutting_list_only_tells_totals(
  worlds: Worlds,
  staff: Staff,
  now: Now,
  day: Date?,
) -> ProofOnly<Bool> fails nothing {
  proved require every id: Int {
    worlds.real.fish.row(id)?.catch_ounces is none
      or catches.shortfall(worlds.real.shorts, worlds.real.pieces, id)
        == catches.shortfall(worlds.instead.shorts, worlds.real.pieces, id)
  }

  claim result

  (real, other) = (worlds.real, worlds.other())
  shown = market_days.choose(real, day, calendar.today(real.stall, now)).day
  ids = real.fish.all_with_key(it => it.day, shown).keys()
  (found, other_found) =
    (ids.map(id => catches.figures_of(real, id)), ids.map(id => catches.figures_of(other, id)))
  prove every i in 0..ids.size { identical(found[i], other_found[i]) }
  proof filter_map_same(
    ids,
    id => catches.figures_of(real, id),
    id => catches.figures_of(other, id),
  )
  worlds.read_alike(db => cutting.list(staff, db, now, day))
}

fn all_of(facts: [ProofOnly<Bool>]) -> ProofOnly<Bool> { proof_only(every fact in facts { fact }) }

// ## A fishmonger's changes

// The mutation gets the same reply in both worlds, and they still differ only in what's sealed,
// so these proofs apply to the next call too.
fn Worlds.change_alike<T: Owned, E>(
  self,
  tx: Tx,
  mutation: fn(edit State, edit Tx) -> T fails E,
) -> ProofOnly<Bool> {
  var one_db = copy @real, one_tx = copy tx, other_db = @other(), other_tx = copy tx

  // allow(lost-edit): nothing here is saved
  one = reply(() => mutation(edit one_db, edit one_tx))

  // allow(lost-edit): nothing here is saved
  other = reply(() => mutation(edit other_db, edit other_tx))
  unsealed = with_orders(other_db, Sealed(one_db))
  proof_only(identical(one, other) and identical(one_db, unsealed))
}

pub fn listing_a_fish_ignores_orders(
  worlds: Worlds,
  staff: Staff,
  start: Tx,
  day: Date,
  name: FishName,
  note: Note,
) -> ProofOnly<Bool> fails nothing {
  claim result

  worlds.change_alike(start, (db, tx) => listing.add(staff, edit db, edit tx, day, name, note))
}

pub fn changing_a_note_ignores_orders(
  worlds: Worlds,
  staff: Staff,
  start: Tx,
  fish_id: Int,
  note: Edit<Note>,
) -> ProofOnly<Bool> fails nothing {
  claim result

  worlds.change_alike(start, (db, _) => listing.change_note(staff, edit db, fish_id, note))
}

pub fn calling_off_ignores_orders(
  worlds: Worlds,
  staff: Staff,
  start: Tx,
  fish_id: Int,
) -> ProofOnly<Bool> fails nothing {
  claim result

  worlds.change_alike(start, (db, tx) => listing.call_off(staff, edit db, edit tx, fish_id))
}

pub fn changing_the_stall_ignores_orders(
  worlds: Worlds,
  staff: Staff,
  start: Tx,
  details: Edit<stall.Details>,
) -> ProofOnly<Bool> fails nothing {
  claim result

  worlds.change_alike(start, (db, tx) => stall.update(staff, edit db, edit tx, details))
}

pub fn lowering_a_price_ignores_orders(
  worlds: Worlds,
  staff: Staff,
  start: Tx,
  fish_id: Int,
  price: Price,
) -> ProofOnly<Bool> fails nothing {
  claim result

  worlds.change_alike(start, (db, tx) => prices.lower(staff, edit db, edit tx, fish_id, price))
}

pub fn changing_a_catch_ignores_orders(
  worlds: Worlds,
  staff: Staff,
  start: Tx,
  fish_id: Int,
  change: Edit<CatchForm>,
) -> ProofOnly<Bool> fails nothing {
  claim result

  worlds.change_alike(
    start,
    (db, tx) => prices.change_catch(staff, edit db, edit tx, fish_id, change),
  )
}

pub fn cutting_ignores_orders(
  worlds: Worlds,
  staff: Staff,
  start: Tx,
  piece: Seen<cutting.SeenPiece>,
  is_set: Bool,
  expects_undo: Bool,
) -> ProofOnly<Bool> fails nothing {
  claim result

  all_of([
    worlds.change_alike(start, (db, _) => cutting.set_cut(staff, edit db, piece, is_set)),
    worlds.change_alike(
      start,
      (db, tx) => cutting.set_ran_out(staff, edit db, edit tx, piece, is_set, expects_undo),
    ),
  ])
}

pub fn handing_over_ignores_orders(
  worlds: Worlds,
  staff: Staff,
  start: Tx,
  bag: Seen<pickups.Bag>,
) -> ProofOnly<Bool> fails nothing {
  claim result

  worlds.change_alike(start, (db, tx) => pickups.hand_over(staff, edit db, edit tx, bag))
}

// This is easily lost. See the comment on `pickups.visit_to_undo`.
pub fn undoing_a_payment_ignores_orders(
  worlds: Worlds,
  staff: Staff,
  start: Tx,
  bag: Seen<pickups.Bag>,
) -> ProofOnly<Bool> fails nothing {
  claim result

  worlds.change_alike(start, (db, tx) => pickups.undo_hand_over(staff, edit db, edit tx, bag))
}

// ## Posting a price

// This is none both for an order that drops and for no order.
spec fn weight_at(table: Orders, key: OrderKey, price: Price) -> Ounces? {
  sealed = try table.row(key)
  sealed.read(private_rows.read_as(sealed.owner))?.ounces_at(price)
}

// The same orders for this fish stand in both worlds, at the same weights and one behind another in
// the same way. Any others have dropped.
spec fn Worlds.have_one_queue(self, fish_id: Int, price: Price) -> Bool {
  every key: OrderKey {
    key.0 != fish_id
      or weight_at(@real.orders, key, price) == weight_at(@instead.orders, key, price)
  }
    and every a: OrderKey {
      every b: OrderKey {
        if a != b
            and a.0 == fish_id
            and b.0 == fish_id
            and weight_at(@real.orders, a, price) is not none
            and weight_at(@real.orders, b, price) is not none {
          (queue.is_ahead(@real, a, b) and queue.is_ahead(@other(), a, b))
            or (queue.is_ahead(@real, b, a) and queue.is_ahead(@other(), b, a))
        }
      }
    }
}

// Afterward, all else that can differ is this fish's pieces. With no catch, that's only for an
// order that gets different weights at this price.
pub fn a_price_only_tells_what_to_cut(
  worlds: Worlds,
  staff: Staff,
  start: Tx,
  fish_id: Int,
  price: Price,
  form: CatchForm,
) -> ProofOnly<Bool> fails nothing {
  claim result

  var one_db = copy worlds.real
  var one_tx = copy start
  var other_db = worlds.other()
  var other_tx = copy start

  // allow(lost-edit): nothing here is saved
  one = reply(() => prices.post(staff, edit one_db, edit one_tx, fish_id, price, form))

  // allow(lost-edit): nothing here is saved
  other = reply(() => prices.post(staff, edit other_db, edit other_tx, fish_id, price, form))
  var rest = with_orders(other_db, Sealed(one_db))

  // allow(lost-edit): nothing here is saved
  rest.pieces = copy one_db.pieces

  // The reply and the other tables are the same, which leaves only the pieces.
  prove identical(one, other)
  prove identical(one_db, rest)
  proof_only(
    identical(one, other) and identical(one_db, rest) and every key: OrderKey {
      one_db.pieces.row(key) == other_db.pieces.row(key)
        or (one is :sent(_)
          and key.0 == fish_id
          and (form != CatchForm {}
            or weight_at(worlds.real.orders, key, price)
              != weight_at(worlds.instead.orders, key, price)))
    }
  )
}

// Whatever the catch, it makes no difference to who is served or who is short.
pub fn a_dropped_order_looks_like_none(
  worlds: Worlds,
  staff: Staff,
  start: Tx,
  fish_id: Int,
  price: Price,
  form: CatchForm,
) -> ProofOnly<Bool> fails nothing {
  proved require worlds.have_one_queue(fish_id, price)
  proved require every key: OrderKey {
    worlds.real.shorts.row(key) == worlds.instead.shorts.row(key)
  }

  claim result

  var one_db = copy worlds.real
  var one_tx = copy start
  var other_db = worlds.other()
  var other_tx = copy start

  // allow(lost-edit): nothing here is saved
  one = reply(() => prices.post(staff, edit one_db, edit one_tx, fish_id, price, form))

  // allow(lost-edit): nothing here is saved
  _ = reply(() => prices.post(staff, edit other_db, edit other_tx, fish_id, price, form))
  if one is :sent(_) {
    // These are the two worlds once they have the price, and before anyone is served.
    (priced, other_priced) = (
      State { ..copy worlds.real, fish: copy one_db.fish },
      State { ..worlds.other(), fish: copy other_db.fish },
    )
    (turns, other_turns) = (queue.turns(priced, fish_id), queue.turns(other_priced, fish_id))
    prove every key: OrderKey {
      key.0 != fish_id
        or (access.weight_at_posted_price(priced, key) == weight_at(worlds.real.orders, key, price)
          and access.weight_at_posted_price(other_priced, key)
            == weight_at(worlds.real.orders, key, price))
    }

    // So both lines have the same turns, in the same order.
    prove every turn in turns { other_turns.has(turn) }
    prove every turn in other_turns { turns.has(turn) }
    prove turns.strictly_sorted((a, b) => queue.is_ahead(priced, a.key, b.key))
    prove other_turns.strictly_sorted((a, b) => queue.is_ahead(priced, a.key, b.key))
    proof same_members_sorted(turns, other_turns, (a, b) => queue.is_ahead(priced, a.key, b.key))
  }

  proof_only(
    every key: OrderKey {
      one_db.pieces.row(key) == other_db.pieces.row(key)
        and one_db.shorts.row(key) == other_db.shorts.row(key)
    }
  )
}

// ## Customers

fn only_changes_orders<T: Owned, E>(
  db: State,
  tx: Tx,
  mutation: fn(edit State, edit Tx) -> T fails E,
) -> ProofOnly<Bool> {
  var after = copy db, used_tx = copy tx

  // allow(lost-edit): nothing here is saved
  _ = reply(() => mutation(edit after, edit used_tx))
  rest =
    with_orders(after, Sealed { ..Sealed(after), orders: copy db.orders, places: copy db.places })
  proof_only(identical(rest, db))
}

pub fn ordering_leaves_no_other_trace(
  before: State,
  user: User,
  start: Tx,
  fish_id: Int,
  change: Edit<OrderForm?>,
  seen: Seen<Order>,
) -> ProofOnly<Bool> fails nothing {
  claim result

  all_of([
    only_changes_orders(
      before,
      start,
      (db, tx) => orders.save(user, edit db, edit tx, fish_id, change),
    ),
    only_changes_orders(
      before,
      start,
      (db, tx) => orders.withdraw(user, edit db, edit tx, fish_id, seen),
    ),
  ])
}

// The customer's own orders are the same in both worlds.
spec fn Worlds.agree_on(self, customer_id: Str) -> Bool {
  every key: OrderKey {
    (one, other) = (@real.orders.row(key), @instead.orders.row(key))
    if key.1 == customer_id or one?.owner == customer_id or other?.owner == customer_id {
      identical(one, other)
        and @real.shorts.row(key) == @instead.shorts.row(key)
        and @real.part_fills.row(key) == @instead.part_fills.row(key)
    }
  }
}

pub fn ordering_ignores_others(
  worlds: Worlds,
  user: User,
  start: Tx,
  fish_id: Int,
  change: Edit<OrderForm?>,
  seen: Seen<Order>,
  offer: Seen<offers.Offer>,
) -> ProofOnly<Bool> fails nothing {
  claim result

  are_alike = all_of([
    worlds.change_alike(start, (db, tx) => orders.save(user, edit db, edit tx, fish_id, change)),
    worlds.change_alike(start, (db, tx) => orders.withdraw(user, edit db, edit tx, fish_id, seen)),
    worlds.change_alike(start, (db, tx) => offers.accept(user, edit db, edit tx, fish_id, offer)),
  ])
  proof_only(if start.user_id == user.id and worlds.agree_on(user.id) { are_alike })
}

pub fn a_customers_lists_ignore_others(worlds: Worlds, user: User, now: Now) -> ProofOnly<Bool>
    fails nothing {
  proved require worlds.agree_on(user.id)
  claim result

  // The index finds the same keys in both worlds, and each key finds the same order.
  (other, today) = (worlds.other(), calendar.today(worlds.real.stall, now))
  (keys, other_keys) = (access.order_keys(worlds.real, user.id), access.order_keys(other, user.id))
  proof same_members_sorted(keys, other_keys, (a, b) => a < b)
  found = keys.map(key => outcomes.report(worlds.real, (key.0, user.id), keys, today, none))
  other_found = keys.map(key => outcomes.report(other, (key.0, user.id), other_keys, today, none))
  prove every i in 0..keys.size { identical(found[i], other_found[i]) }
  proof filter_map_same(
    keys,
    key => outcomes.report(worlds.real, (key.0, user.id), keys, today, none),
    key => outcomes.report(other, (key.0, user.id), other_keys, today, none),
  )
  proof filter_map_same(
    outcomes.reports(worlds.real, user.id, today),
    report => orders.with_order(worlds.real, user, report),
    report => orders.with_order(other, user, report),
  )
  orders_are_alike = worlds.read_alike(db => orders.mine(user, db, now))
  prove orders_are_alike
  all_of([orders_are_alike, worlds.read_alike(db => receipts.mine(user, db, now))])
}

// The proofs above keep the pieces the same. Of other people's, a customer can only tell what they
// leave of a catch.
pub fn a_customer_only_learns_what_is_left(
  real: State,
  other_pieces: Pieces,
  user: User,
  now: Now,
  start: Tx,
  fish_id: Int,
  offer: Seen<offers.Offer>,
) -> ProofOnly<Bool> fails nothing {
  proved require start.user_id == user.id and every id: Int {
    real.pieces.row((id, user.id)) == other_pieces.row((id, user.id))
      and (real.fish.row(id)?.catch_ounces is none
        or catches.total(real.pieces, id) == catches.total(other_pieces, id))
  }

  claim result

  other = State { ..copy real, pieces: copy other_pieces }
  (today, keys) = (calendar.today(real.stall, now), access.order_keys(real, user.id))
  other_keys = access.order_keys(other, user.id)
  proof same_members_sorted(keys, other_keys, (a, b) => a < b)
  found = keys.map(key => outcomes.report(real, (key.0, user.id), keys, today, none))
  other_found = keys.map(key => outcomes.report(other, (key.0, user.id), other_keys, today, none))
  prove every i in 0..keys.size { identical(found[i], other_found[i]) }
  proof filter_map_same(
    keys,
    key => outcomes.report(real, (key.0, user.id), keys, today, none),
    key => outcomes.report(other, (key.0, user.id), other_keys, today, none),
  )
  proof filter_map_same(
    outcomes.reports(real, user.id, today),
    report => orders.with_order(real, user, report),
    report => orders.with_order(other, user, report),
  )
  (mine, other_mine) =
    (reply(() => orders.mine(user, real, now)), reply(() => orders.mine(user, other, now)))
  prove identical(mine, other_mine)
  (bill, other_bill) =
    (reply(() => receipts.mine(user, real, now)), reply(() => receipts.mine(user, other, now)))

  var one_db = copy real, one_tx = copy start, other_db = copy other, other_tx = copy start

  // allow(lost-edit): nothing here is saved
  taken = reply(() => offers.accept(user, edit one_db, edit one_tx, fish_id, offer))

  // allow(lost-edit): nothing here is saved
  other_taken = reply(() => offers.accept(user, edit other_db, edit other_tx, fish_id, offer))
  proof_only(
    identical(mine, other_mine) and identical(bill, other_bill) and identical(taken, other_taken)
  )
}
