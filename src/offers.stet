// When a price is lowered, an order that had dropped or shrunk may be worth more fish. Its customer
// is offered that, and isn't just given it. They may have made other plans, and a fishmonger could
// otherwise find everyone's limit by walking the price down.
import calls { Seen }
import time { Date }
import server/backend { Tx, User }
import ../share/amounts { Ounces, Usd, cost }
import ./access
import ./calendar
import ./state { Cut, OrderKey, State }

pub data Offer { ounces: Ounces, cost: Usd }

pub fn offer_for(db: State, key: OrderKey, today: Date) -> Offer? {
  fish = try db.fish.get(key.0)
  ounces = try access.weight_at_posted_price(db, key)
  if fish.day != today { return none }
  if db.cuts.get(key) is some(cut) and (cut.ounces >= ounces or not cut.is_untouched()) {
    return none
  }

  Offer { ounces, cost: cost(ounces, try fish.price()) }
}

export mutation accept(_: User, edit db: State, edit tx: Tx, fish_id: Int, seen: Seen<Offer>) {
  offer = offer_for(db, (fish_id, tx.user_id), calendar.today(db.stall, tx.now))
    else fail calls.invalid("That’s no longer on offer. Your fish may already have been cut.")
  seen.check_unchanged(offer)
  db.cuts.put((fish_id, tx.user_id), Cut { ounces: offer.ounces })
}
