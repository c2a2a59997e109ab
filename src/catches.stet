// How much of a fish the fishmonger has for orders, and how much of that is left.
import calls
import time { Date }
import ../share/amounts { Catch, max_catch_pounds, ounces_per_pound, weight }
import ../share/catch_form { CatchForm }
import ./state { OrderKey, Pieces, Shorts, State }

// Returns none if the form is blank.
pub fn read_form(form: CatchForm) -> Catch? {
  spec typed = (form.pounds else 0) * 16 + (form.ounces else 0)
  spec is_blank = form.pounds is none and form.ounces is none
  claim succeeds == (is_blank or 1 <= typed <= 9_999 * 16)
  claim if succeeds {
    if is_blank { result is none } else { result == typed }
  }

  if form == CatchForm {} { return none }
  total = Catch.of((form.pounds else 0) * ounces_per_pound + (form.ounces else 0))
    else fail calls.invalid(
      "Enter a catch from 1 oz to {max_catch_pounds.with_commas()} lb, or leave it blank."
    )
  total
}

// A proof can follow a sum over the whole table through each change to it.
pub spec fn total(pieces: Pieces, fish_id: Int) -> Int {
  pieces.entries().sum(row => if row.0.0 == fish_id { row.1.ounces } else { 0 })
}

// This includes those that are collected or ran out.
pub fn weight_of_pieces(pieces: Pieces, fish_id: Int) -> Int {
  claim result == total(pieces, fish_id)

  rows = pieces.all().under(fish_id).to_list()
  spec of_this_fish = pieces.entries().filter(row => row.0.0 == fish_id)
  prove rows.strictly_sorted((a, b) => a.0 < b.0)
  prove of_this_fish.strictly_sorted((a, b) => a.0 < b.0)
  proof same_members_sorted(rows, of_this_fish, (a, b) => a.0 < b.0)
  rows.sum(row => row.1.ounces)
}

// Returns none if there's enough for everyone.
pub fn left(db: State, fish_id: Int) -> Int? {
  (try db.fish.get(fish_id)?.catch_ounces) - weight_of_pieces(db.pieces, fish_id)
}

// What the order stood to get at the first price, less its piece, if that's more than nothing.
pub fn short_by(shorts: Shorts, pieces: Pieces, key: OrderKey) -> Int {
  stood_to_get = shorts.get(key) else return 0
  max(stood_to_get - (pieces.get(key)?.ounces else 0), 0)
}

// How many of the fish's orders are short, and by how many ounces in all.
pub fn shortfall(shorts: Shorts, pieces: Pieces, fish_id: Int) -> (Int, Int) {
  gaps = shorts.keys_in(:under(fish_id)).map(key => short_by(shorts, pieces, key))
  (gaps.count(gap => gap > 0), gaps.sum())
}

// The last two are all that the fishmonger is told of the orders that are short.
pub data Figures {
  fish_id: Int,
  catch_ounces: Catch,
  left: Int,
  short_orders: Int,
  short_ounces: Int,
}

// This leaves out a fish that has no catch.
pub fn figures_on(db: State, day: Date) -> List<Figures> {
  db.fish.all_with_key(it => it.day, day).keys().filter_map(id => figures_of(db, id))
}

pub fn figures_of(db: State, fish_id: Int) -> Figures? {
  catch_ounces = try db.fish.get(fish_id)?.catch_ounces
  (short_orders, short_ounces) = shortfall(db.shorts, db.pieces, fish_id)
  Figures { fish_id, catch_ounces, left: try left(db, fish_id), short_orders, short_ounces }
}
