// A piece is part filled if the last offer that its customer accepted was cut down to what was
// left. That shows that they wanted more, so only they are told.
import ../share/amounts { Ounces }
import ../share/terms { Order }
import ./catches
import ./state { OrderKey, PartFills, State }

// They've accepted an offer of `taken`, and their order gets `whole` at the current price.
pub fn record(edit part_fills: PartFills, key: OrderKey, taken: Ounces, whole: Ounces?) {
  if whole is some(ounces) and taken < ounces {
    part_fills.put(key, ounces)
  } else {
    part_fills.remove(key)
  }
}

// `ounces` is the weight of this order's piece.
pub fn is_part_filled(db: State, key: OrderKey, order: Order, ounces: Ounces) -> Bool {
  if db.part_fills.has(key) { return true }

  // An older release didn't record it. The offer must have been cut down if the order is still
  // short, or if no price would give that weight. Otherwise it can't be told from one that shrank.
  catches.short_by(db.shorts, db.pieces, key) > 0 or not order.can_come_to(ounces)
}
