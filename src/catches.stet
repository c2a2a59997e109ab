// How much of a fish the fishmonger has for orders, and how much of that is left.
import calls
import time { Date }
import ../share/amounts { Catch, max_catch_pounds, ounces_per_pound, weight }
import ../share/catch_form { CatchForm }
import ./state { Cuts, OrderKey, State }

// Returns none if the form is blank.
pub fn read_form(form: CatchForm) -> Catch? {
  spec typed = (form.pounds else 0) * 16 + (form.ounces else 0)
  spec is_blank = form.pounds is none and form.ounces is none
  claim succeeds == (is_blank or 1 <= typed <= 9_999 * 16)
  claim if succeeds {
    if is_blank { result is none } else { result == typed }
  }

  if form == CatchForm {} { return none }
  total = Catch.of((form.pounds else 0) * ounces_per_pound + (form.ounces else 0))
    else fail calls.invalid(
      "Enter a catch from 1 oz to {max_catch_pounds.with_commas()} lb, or leave it blank."
    )
  total
}

// This includes those that are collected or ran out.
pub fn weight_of_pieces(cuts: Cuts, fish_id: Int) -> Int {
  cuts.all().under(fish_id).to_list().sum(((_, cut)) => cut.ounces)
}

// Returns none if there's enough for everyone.
pub fn left(db: State, fish_id: Int) -> Int? {
  (try db.fish.get(fish_id)?.catch_ounces) - weight_of_pieces(db.cuts, fish_id)
}

// What the order stood to get at the first price, less its piece, if that's more than nothing.
pub fn short_by(db: State, key: OrderKey) -> Int {
  stood_to_get = db.shorts.get(key) else return 0
  max(stood_to_get - (db.cuts.get(key)?.ounces else 0), 0)
}

// All that the fishmonger is told of the orders that are short.
pub data Figures { catch_ounces: Catch, left: Int, short_orders: Int, short_ounces: Int }

// By the id of each of that day's fish that has a catch.
pub fn figures_on(db: State, day: Date) -> Map<Int, Figures> {
  var found = Map<Int, Figures>()
  for id in db.fish.all_with_key(it => it.day, day).keys() {
    if figures_of(db, id) is some(figures) { found[id] = figures }
  }

  found
}

fn figures_of(db: State, fish_id: Int) -> Figures? {
  catch_ounces = try db.fish.get(fish_id)?.catch_ounces
  gaps = db.shorts.keys_in(:under(fish_id)).map(key => short_by(db, key))
  Figures {
    catch_ounces,
    left: try left(db, fish_id),
    short_orders: gaps.count(gap => gap > 0),
    short_ounces: gaps.sum(),
  }
}
