// What each of the rules in `State.rules` means. Each function says whether a change, from `before`
// to `after`, keeps its rule.
import server/private_rows
import server/saved_state { Tx }
import ./access
import ./calendar
import ./catches
import ./queue
import ./roles { Role }
import ./state { OrderKey, SavedPiece, State, kind_of }

fn is_by_fishmonger(tx: Tx) -> Bool { tx.role >= Role.fishmonger.rank() }

pub fn names_are_own(before: State, after: State, tx: Tx) -> Bool {
  is_by_fishmonger(tx) or after.names.all_changes(before.names, (id, _, _) => id == tx.user_id)
}

// ## Tickets

// An account has a name from when it joins or is invited.
pub fn accounts_get_tickets(before: State, after: State) -> Bool {
  have_one =
    after.names.all_changes(before.names, (id, _, name) => name is none or after.tickets.has(id))
  have_one
    and after.tickets.all_new_values(
      before.tickets,
      ticket => ticket,
      ticket => before.tickets.count_by(it => it.number, ticket) == 0,
    )
}

// A ticket only goes with its account, when an invitation is withdrawn.
pub fn tickets_stay_the_same(before: State, after: State) -> Bool {
  after.tickets.all_changes(before.tickets, (id, old_ticket, new_ticket) => {
    old_ticket is none or (new_ticket is none and not after.names.has(id))
  })
}

// ## Fish

pub fn board_is_fishmongers(before: State, after: State, tx: Tx) -> Bool {
  is_by_fishmonger(tx)
    or (after.stall == before.stall and after.fish.all_changes(before.fish, (_, _, _) => false))
}

pub fn fish_stay_the_same(before: State, after: State) -> Bool {
  after.fish.all_changes(before.fish, (_, old_fish, new_fish) => {
    was = old_fish else return true
    new_fish is some(fish) and fish.name == was.name and fish.day == was.day
  })
}

// A second listing could be given a higher price.
pub fn kinds_are_listed_once(before: State, after: State) -> Bool {
  after.fish.all_changes(before.fish, (_, old_fish, new_fish) => {
    fish = new_fish else return true
    old_fish is not none or after.fish.count_by(it => it.kind, (kind_of(fish.name), fish.day)) <= 1
  })
}

pub fn prices_never_rise(before: State, after: State) -> Bool {
  after.fish.all_changes(before.fish, (_, old_fish, new_fish) => {
    some(:priced(was)) = old_fish?.status else return true
    new_fish?.status is some(:priced(price)) and price <= was
  })
}

// Its orders are still saved, so reopening it or giving it a price would bring them back.
pub fn called_off_is_final(before: State, after: State) -> Bool {
  after.fish.all_changes(before.fish, (_, old_fish, new_fish) => {
    old_fish?.status != :called_off or new_fish?.status == :called_off
  })
}

pub fn prices_are_set_on_the_day(before: State, after: State, tx: Tx) -> Bool {
  after.fish.all_new_values(
    before.fish,
    fish => (fish.price(), fish.day),
    ((price, day)) => { price is none or day == calendar.today(after.stall, tx.now) },
  )
}

pub fn catches_are_set_on_the_day(before: State, after: State, tx: Tx) -> Bool {
  after.fish.all_changes(before.fish, (_, old_fish, new_fish) => {
    fish = new_fish else return true
    fish.catch_ounces == old_fish?.catch_ounces
      or (fish.price() is not none and fish.day == calendar.today(after.stall, tx.now))
  })
}

// The other rules take the day from the stall's zone. This reads every fish, but only when that
// changes.
pub fn zone_keeps_deadlines(before: State, after: State, tx: Tx) -> Bool {
  if after.stall.zone == before.stall.zone { return true }
  (old_today, new_today) =
    (calendar.today(before.stall, tx.now), calendar.today(after.stall, tx.now))
  before.fish.all().values().all(fish => {
    fish.status is not :expected or (fish.day < old_today) == (fish.day < new_today)
  })
}

// Any new zone moves the midnights that begin and end a day, even if it's the same date in both
// just now. A stall that has never posted a price may still be setting up, and is let off.
pub fn market_days_stay_put(before: State, after: State, tx: Tx) -> Bool {
  if after.stall.zone == before.stall.zone { return true }
  (old_today, new_today) =
    (calendar.today(before.stall, tx.now), calendar.today(after.stall, tx.now))
  listed = before.fish.all().values()
  listed.all(fish => fish.price() is none)
    or listed.all(
      fish => fish.status is :called_off or (fish.day < old_today and fish.day < new_today)
    )
}

// Fish can be paid for between markets, when the zone may change.
pub fn payment_days_stay_put(before: State, after: State, tx: Tx) -> Bool {
  after.stall == before.stall or before.pieces.all().values().all(piece => {
    payment = piece.payment() else return true
    tx.now < payment.at or after.stall.zone_at(payment.at) == before.stall.zone_at(payment.at)
  })
}

// ## Orders

pub fn orders_are_own(before: State, after: State, tx: Tx) -> Bool {
  after.orders.all_changes(before.orders, ((_, customer_id), _, new_order) => {
    customer_id == tx.user_id and (new_order is none or new_order?.owner == customer_id)
  })
}

// Someone who ordered before they became a fishmonger may still withdraw that.
pub fn fishmongers_dont_order(before: State, after: State, tx: Tx) -> Bool {
  not is_by_fishmonger(tx)
    or after.orders.all_changes(before.orders, (_, _, new_order) => new_order is none)
}

pub fn orders_are_in_time(before: State, after: State, tx: Tx) -> Bool {
  after.orders.all_changes(before.orders, ((fish_id, _), _, _) => {
    after.fish.get(fish_id) is some(fish)
      and fish.status is :expected
      and calendar.today(after.stall, tx.now) <= fish.day
  })
}

// A withdrawn order's place goes with it.
pub fn places_follow_orders(before: State, after: State) -> Bool {
  after.orders.all_changes(before.orders, (key, _, _) => has_its_place(before, after, key))
    and after.places.all_changes(before.places, (key, _, _) => has_its_place(before, after, key))
}

fn has_its_place(before: State, after: State, key: OrderKey) -> Bool {
  place = after.places.get(key)
  ounces = ounces_ordered(after, key) else return place is none
  if ounces <= (ounces_ordered(before, key) else 0) { return place == before.places.get(key) }
  (place else 0) > queue.last_place(before.places, key.0)
}

fn ounces_ordered(db: State, key: OrderKey) -> Int? {
  sealed = try db.orders.get(key)
  try sealed.read(private_rows.read_as(key.1))?.ounces
}

// ## Pieces

pub fn pieces_stay_priced(before: State, after: State) -> Bool {
  new_pieces_are_priced = after.pieces.all_changes(before.pieces, ((fish_id, _), old_piece, _) => {
    old_piece is not none or after.fish.get(fish_id)?.price() is not none
  })

  prices_stay = after.fish.all_changes(before.fish, (_, old_fish, new_fish) => {
    old_fish?.price() is none or new_fish?.price() is not none
  })

  new_pieces_are_priced and prices_stay
}

fn is_being_posted(before: State, after: State, fish_id: Int) -> Bool {
  before.fish.get(fish_id)?.price() is none and after.fish.get(fish_id)?.price() is not none
}

pub fn standing_orders_get_pieces(before: State, after: State) -> Bool {
  after.fish.all_changes(before.fish, (fish_id, _, _) => {
    if not is_being_posted(before, after, fish_id) { return true }
    left = catches.left(after, fish_id)
    after.orders.keys_in(:under(fish_id)).all(key => {
      ounces = access.weight_at_posted_price(after, key) else return true
      after.pieces.has(key) or (after.shorts.has(key) and left is some(spare) and ounces > spare)
    })
  })
}

// So a dropped order is never short, and a lower price changes none.
pub fn shorts_follow_orders(before: State, after: State) -> Bool {
  after.shorts.all_changes(before.shorts, (key, _, ounces) => {
    is_being_posted(before, after, key.0)
      and ounces is not none
      and ounces == access.weight_at_posted_price(after, key)
  })
}

// This adds up a fish's pieces whenever its catch or one of their weights changes. Those that come
// with a new catch are only added up once.
pub fn pieces_fit_the_catch(before: State, after: State) -> Bool {
  new_catches_fit = after.fish.all_changes(before.fish, (fish_id, _, _) => {
    not has_new_catch(before, after, fish_id) or fits(after, fish_id)
  })

  new_catches_fit
    and after.pieces.all_changes(before.pieces, ((fish_id, _), old_piece, new_piece) => {
      old_piece?.ounces == new_piece?.ounces
        or has_new_catch(before, after, fish_id)
        or fits(after, fish_id)
    })
}

fn has_new_catch(before: State, after: State, fish_id: Int) -> Bool {
  before.fish.get(fish_id)?.catch_ounces != after.fish.get(fish_id)?.catch_ounces
}

fn fits(db: State, fish_id: Int) -> Bool { (catches.left(db, fish_id) else 0) >= 0 }

// This also means that a piece is never removed, and that a fish with no price has none.
pub fn pieces_follow_orders(before: State, after: State) -> Bool {
  after.pieces.all_changes(before.pieces, (key, old_piece, new_piece) => {
    piece = new_piece else return false
    if old_piece?.ounces == piece.ounces { return true }
    whole = access.weight_at_posted_price(after, key) else return false
    piece.ounces == whole
      or (not is_being_posted(before, after, key.0)
        and (old_piece?.ounces else 0) + 4 <= piece.ounces < whole
        and catches.left(after, key.0) == 0)
  })
}

// Whatever gives a piece a new weight has to record whether that's all that its order gets.
pub fn part_fills_follow_offers(before: State, after: State) -> Bool {
  after.pieces.all_changes(before.pieces, (key, _, _) => has_its_part_fill(before, after, key))
    and after.part_fills.all_changes(
      before.part_fills,
      (key, _, _) => has_its_part_fill(before, after, key),
    )
}

fn has_its_part_fill(before: State, after: State, key: OrderKey) -> Bool {
  (recorded, ounces) = (after.part_fills.get(key), after.pieces.get(key)?.ounces)
  if ounces == before.pieces.get(key)?.ounces or is_being_posted(before, after, key.0) {
    return recorded == before.part_fills.get(key)
  }

  whole = access.weight_at_posted_price(after, key)
  if ounces == whole { recorded is none } else { recorded == whole }
}

// This shares no arithmetic with the code that settles orders, so it would catch a mistake there.
pub fn pieces_are_within_orders(before: State, after: State) -> Bool {
  after.pieces.all_changes(before.pieces, (key, old_piece, new_piece) => {
    piece = new_piece else return true
    if old_piece?.ounces == piece.ounces { return true }
    price = after.fish.get(key.0)?.price() else return false
    sealed = after.orders.get(key) else return false
    order = sealed.read(private_rows.read_as(sealed.owner)) else return false
    piece.ounces <= order.ounces and piece.ounces * price.units <= order.ounces * order.limit.units
  })
}

pub fn weights_stay_settled(before: State, after: State, tx: Tx) -> Bool {
  after.pieces.all_changes(before.pieces, ((fish_id, customer_id), old_piece, new_piece) => {
    was_settled = before.fish.get(fish_id)?.price() is not none
    not was_settled or old_piece?.ounces == new_piece?.ounces or customer_id == tx.user_id
  })
}

pub fn progress_is_fishmongers(before: State, after: State, tx: Tx) -> Bool {
  is_by_fishmonger(tx) or after.pieces.all_changes(before.pieces, (_, old_piece, new_piece) => {
    (old_piece?.is_untouched() else true) and (new_piece?.is_untouched() else true)
  })
}

pub fn payments_are_as_posted(before: State, after: State) -> Bool {
  after.pieces.all_changes(before.pieces, ((fish_id, _), old_piece, new_piece) => {
    payment = new_piece?.payment() else return true
    old_piece?.payment() == payment
      or (old_piece?.pickup == :due and after.fish.get(fish_id)?.price() == payment.price)
  })
}

// A piece that ran out costs nothing, so the money that was taken for it would leave the books.
pub fn paid_pieces_stay_paid(before: State, after: State) -> Bool {
  after.pieces.all_changes(before.pieces, (_, old_piece, new_piece) => {
    was = old_piece else return true
    was.pickup is not :paid(_)
      or new_piece == was
      or new_piece == SavedPiece { ..was, pickup: :due }
  })
}

// With the next rule, this means that a bill that's been settled can't come back on a later day.
pub fn old_payments_are_final(before: State, after: State, tx: Tx) -> Bool {
  after.pieces.all_changes(before.pieces, (_, old_piece, _) => {
    payment = old_piece?.payment() else return true
    calendar.is_same_day(before.stall, payment.at, tx.now)
  })
}

pub fn running_out_becomes_final(before: State, after: State, tx: Tx) -> Bool {
  after.pieces.all_changes(before.pieces, ((fish_id, _), old_piece, _) => {
    old_piece?.pickup != :ran_out
      or before.fish.get(fish_id)?.day == calendar.today(before.stall, tx.now)
  })
}
