// The order in which a fish's orders are served.
import ./state { OrderKey, Places }

// This counts and doesn't read the clock, so two orders never tie, and a clock that's set back lets
// nobody in front.
pub fn send_to_back(edit places: Places, key: OrderKey) {
  claim places.differs_only_at(old places, key)
  claim places.row(key) is some(place) and every other: OrderKey {
    if other.0 == key.0 and (old places).row(other) is some(earlier) { earlier < place }
  }

  last = places.all_by(it => it.in_line).under(key.0).reversed().limit(1).values().first()
  places.put(key, (last else 0) + 1)
}
