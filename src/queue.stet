// The order in which a fish's orders are served, and serving them from its catch.
import ../share/amounts { Catch, Ounces }
import ./access
import ./catches
import ./state { OrderKey, Pieces, Places, SavedPiece, Shorts, State }

// This counts and doesn't read the clock, so two orders never tie, and a clock that's set back lets
// nobody in front.
pub fn send_to_back(edit places: Places, key: OrderKey) {
  place = last_place(places, key.0) + 1
  places.put(key, place)
}

// Returns 0 if nobody has one.
pub fn last_place(places: Places, fish_id: Int) -> Int {
  claim every key: OrderKey {
    if key.0 == fish_id and places.row(key) is some(place) { place <= result }
  }

  last = places.all_by(it => it.in_line).under(fish_id).reversed().limit(1).to_list().first()
  last?.1 else 0
}

// An order that stands, and the weight that it stands to get.
pub data Turn { key: OrderKey, ounces: Ounces }

// The fish's orders that stand at its posted price, from the front of the queue.
pub fn turns(db: State, fish_id: Int) -> List<Turn> {
  claim are_those_that_stand(result, db, fish_id)
  claim is_first_come_first(result, db)

  sorted_by_rank(standing(db, fish_id), db)
}

pub spec fn are_those_that_stand(found: [Turn], db: State, fish_id: Int) -> Bool {
  found.all_distinct(turn => turn.key)
    and every turn in found {
      turn.key.0 == fish_id and access.weight_at_posted_price(db, turn.key) == turn.ounces
    }
    and every key: OrderKey {
      if key.0 == fish_id and access.weight_at_posted_price(db, key) is some(ounces) {
        found.has(Turn { key, ounces })
      }
    }
}

fn standing(db: State, fish_id: Int) -> List<Turn> {
  claim are_those_that_stand(result, db, fish_id)

  var found = List<Turn>()
  keys = db.orders.keys_in(:under(fish_id))
  for done, key in keys {
    invariant found.all_distinct(turn => turn.key)
    invariant every turn in found {
      keys[..done].has(turn.key) and access.weight_at_posted_price(db, turn.key) == turn.ounces
    }

    invariant every other in keys[..done] {
      if access.weight_at_posted_price(db, other) is some(ounces) {
        found.has(Turn { key: other, ounces })
      }
    }

    if access.weight_at_posted_price(db, key) is some(ounces) { found.push(Turn { key, ounces }) }
  }

  found
}

// Each rank is only looked up once.
fn sorted_by_rank(unsorted: [Turn], db: State) -> List<Turn> {
  claim every turn in result { unsorted.has(turn) }
  claim every turn in unsorted { result.has(turn) }
  claim if unsorted.all_distinct(turn => turn.key) { result.all_distinct(turn => turn.key) }
  claim is_first_come_first(result, db)

  ranked = unsorted.map(turn => (rank(db, turn.key), turn)).sorted_by(row => row.0)
  prove every row in ranked { row.0 == rank(db, row.1.key) }
  ranked.map(row => row.1)
}

pub spec fn is_first_come_first(in_line: [Turn], db: State) -> Bool {
  every j in 0..in_line.size {
    every i in 0..j { not is_ahead(db, in_line[j].key, in_line[i].key) }
  }
}

pub spec fn is_ahead(db: State, one: OrderKey, other: OrderKey) -> Bool {
  match (db.places.row(one), db.places.row(other)) {
    (some(place), some(other_place)) => place < other_place
    (none, some(_)) => true
    (some(_), none) => false
    (none, none) => db.tickets.row(one.1) is some(ticket)
      and db.tickets.row(other.1) is some(other_ticket)
      and ticket < other_ticket
  }
}

// Orders from before there was a queue come first, by their tickets.
fn rank(db: State, key: OrderKey) -> (Int, Int) {
  (db.places.get(key) else 0, db.tickets.get(key.1) else panic("every account has a ticket"))
}

spec fn fits(ounces: Int, catch_ounces: Catch?) -> Bool {
  if catch_ounces is some(most) { ounces <= most }
}

// What these orders take between them, if each is served that fits in what the earlier ones left.
spec fn taken_by(in_line: [Turn], catch_ounces: Catch?) -> Int {
  claim result >= 0 and fits(result, catch_ounces)

  last = in_line.last() else return 0
  earlier = taken_by(in_line[..in_line.size - 1], catch_ounces)
  if fits(earlier + last.ounces, catch_ounces) { earlier + last.ounces } else { earlier }
}

pub spec fn is_served_in_turn(
  pieces: Pieces,
  shorts: Shorts,
  in_line: [Turn],
  catch_ounces: Catch?,
) -> Bool {
  every i, turn in in_line {
    if fits(taken_by(in_line[..i], catch_ounces) + turn.ounces, catch_ounces) {
      pieces.row(turn.key) == SavedPiece { ounces: turn.ounces }
    } else {
      pieces.row(turn.key) is none and shorts.row(turn.key) == turn.ounces
    }
  }
}

// Each row is as it was, or else an order in the line has been given its piece or been left short.
pub spec fn only_serves(
  pieces: Pieces,
  old_pieces: Pieces,
  shorts: Shorts,
  old_shorts: Shorts,
  in_line: [Turn],
) -> Bool {
  every key: OrderKey {
    (piece, short) = (pieces.row(key), shorts.row(key))
    (piece == old_pieces.row(key) and short == old_shorts.row(key)) or any turn in in_line {
      turn.key == key
        and if piece is none {
          old_pieces.row(key) is none and short == turn.ounces
        } else {
          piece == SavedPiece { ounces: turn.ounces } and short == old_shorts.row(key)
        }
    }
  }
}

// An order that doesn't fit gets nothing, and a later, smaller one may still fit.
pub fn serve(
  edit pieces: Pieces,
  edit shorts: Shorts,
  fish_id: Int,
  in_line: [Turn],
  catch_ounces: Catch?,
) {
  require pieces.count_under(fish_id) == 0
  proved require in_line.all_distinct(turn => turn.key)
    and every turn in in_line { turn.key.0 == fish_id }
  claim is_served_in_turn(pieces, shorts, in_line, catch_ounces)
  claim only_serves(pieces, old pieces, shorts, old shorts, in_line)
  claim fits(catches.total(pieces, fish_id), catch_ounces)
  claim every turn in in_line {
    pieces.row(turn.key) is not none
      or (shorts.row(turn.key) is not none
        and not fits(catches.total(pieces, fish_id) + turn.ounces, catch_ounces))
  }

  prove every key: OrderKey { key.0 != fish_id or pieces.row(key) is none }
  var given = 0
  for done, turn in in_line {
    invariant given == taken_by(in_line[..done], catch_ounces)
      and given == catches.total(pieces, fish_id)
    invariant every i in 0..done { taken_by(in_line[..i], catch_ounces) <= given }
    invariant every i in done..in_line.size { pieces.row(in_line[i].key) is none }
    invariant is_served_in_turn(pieces, shorts, in_line[..done], catch_ounces)
    invariant only_serves(pieces, old pieces, shorts, old shorts, in_line[..done])

    if catch_ounces is some(most) and given + turn.ounces > most {
      shorts.put(turn.key, turn.ounces)
    } else {
      pieces.put(turn.key, SavedPiece { ounces: turn.ounces })
      given += turn.ounces
    }
  }
}
