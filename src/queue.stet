// The order in which a fish's orders are served.
import ../share/amounts { Catch, Ounces }
import ./access
import ./state { Cut, Cuts, OrderKey, Places, Shorts, State }

// This counts and doesn't read the clock, so two orders never tie, and a clock that's set back lets
// nobody in front.
pub fn send_to_back(edit places: Places, key: OrderKey) {
  claim places.differs_only_at(old places, key)
  claim places.row(key) is some(place) and every other: OrderKey {
    if other.0 == key.0 and (old places).row(other) is some(earlier) { earlier < place }
  }

  last = places.all_by(it => it.in_line).under(key.0).reversed().limit(1).values().first()
  places.put(key, (last else 0) + 1)
}

// An order that stands, and the weight that it stands to get.
pub data Turn { key: OrderKey, ounces: Ounces }

// The fish's orders that stand at its posted price, from the front of the queue.
pub fn turns(db: State, fish_id: Int) -> List<Turn> {
  standing = db.orders.keys_in(:under(fish_id))
    .filter_map(key => Turn { key, ounces: try access.weight_at_posted_price(db, key) })
  standing.sorted_by(turn => rank(db, turn.key))
}

// Orders from before there was a queue come first, by their tickets.
fn rank(db: State, key: OrderKey) -> (Int, Int) {
  (db.places.get(key) else 0, db.tickets.get(key.1) else panic("every account has a ticket"))
}

// An order that doesn't fit gets nothing, and a later, smaller one may still fit.
pub fn serve(edit cuts: Cuts, edit shorts: Shorts, in_line: [Turn], catch_ounces: Catch?) {
  var given = 0
  for turn in in_line {
    if catch_ounces is some(most) and given + turn.ounces > most {
      shorts.put(turn.key, turn.ounces)
    } else {
      cuts.put(turn.key, Cut { ounces: turn.ounces })
      given += turn.ounces
    }
  }
}
