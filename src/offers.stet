// When a price is lowered, an order that had dropped or shrunk may be worth more fish, and one that
// was short may get some of what's left. Its customer is offered that, and isn't just given it.
// They may have made other plans, and a fishmonger could otherwise find everyone's limit by walking
// the price down.
import calls { Seen }
import time { Date }
import server/backend { Tx, User }
import ../share/amounts { Ounces, Usd, cost, dollars, weight }
import ./access
import ./calendar
import ./catches
import ./part_fills
import ./state { Fish, OrderKey, SavedPiece, State }

// Any less isn't worth offering, unless it completes an order.
const smallest_part = 4

pub data Offer { ounces: Ounces, cost: Usd }

// The weight that a customer has, and the greater one that they would get at the current price.
pub data Wish { has: Int, wants: Ounces } where 0 <= has < wants

pub fn wish_of(db: State, key: OrderKey, today: Date) -> Wish? {
  if db.fish.get(key.0)?.day != today { return none }
  (wants, piece) = (try access.weight_at_posted_price(db, key), db.pieces.get(key))
  has: Int = piece?.ounces else 0
  if has >= wants or piece?.is_untouched() == false { return none }
  Wish { has, wants }
}

// `left` is none if there's enough for everyone.
pub fn Wish.offered(self, left: Int?) -> Ounces? {
  claim if result is some(ounces) { @has < ounces <= @wants }
  claim match left {
    some(spare) if @wants - @has > spare => if spare >= 4 {
      result == @has + spare
    } else {
      result is none
    }
    else => result == @wants
  }

  spare = left else return @wants
  if @wants - @has <= spare { return @wants }
  if spare >= smallest_part { @has + spare } else { none }
}

fn offer_for(db: State, key: OrderKey, today: Date) -> Offer? {
  wish = try wish_of(db, key, today)
  ounces = try wish.offered(catches.left(db, key.0))
  Offer { ounces, cost: cost(ounces, try db.fish.get(key.0)?.price()) }
}

// What the page and the email need to word an offer. Only its `terms` have to be unchanged when
// it's accepted.
pub data ExplainedOffer { terms: Offer, is_at_first_price: Bool, has_catch: Bool }

pub fn explained(db: State, key: OrderKey, fish: Fish, today: Date) -> ExplainedOffer? {
  ExplainedOffer {
    terms: try offer_for(db, key, today),
    is_at_first_price: fish.is_at_first_price(),
    has_catch: fish.catch_ounces is not none,
  }
}

export mutation accept(_: User, edit db: State, edit tx: Tx, fish_id: Int, seen: Seen<Offer>) {
  key = (fish_id, tx.user_id)
  today = calendar.today(db.stall, tx.now)
  offer = offer_for(db, key, today)
    else fail calls.invalid("That’s no longer on offer. {why_none(db, key, today)}")
  seen.check_unchanged(
    offer,
    message: "The price or what’s left has changed, so the offer is now {weight(offer.ounces)} for {dollars(offer.cost)}.",
  )
  db.pieces.put(key, SavedPiece { ounces: offer.ounces })
  whole = access.weight_at_posted_price(db, key)
  part_fills.record(edit db.part_fills, key, offer.ounces, whole)
}

fn why_none(db: State, key: OrderKey, today: Date) -> Literal {
  if wish_of(db, key, today) is not none { return "There isn’t enough left." }
  if db.fish.get(key.0) is some(fish) and fish.day < today { return "Market day is over." }
  match db.pieces.get(key) {
    some(piece) if piece.pickup is :ran_out => "Your fish has run out."
    some(piece) if not piece.is_untouched() => "Your fish has already been cut."
    else => "You have all that you’d get at this price."
  }
}
