// Posting a fish's price and its catch, which settles its orders.
import calls { Edit }
import server/backend { Staff, Tx }
import ../share/amounts { Price, per_pound, weight }
import ../share/catch_form { CatchForm }
import ./access
import ./calendar
import ./catches
import ./offers
import ./order_mail
import ./queue
import ./state { Fish, OrderKey, State }

// Nothing that refuses this depends on the orders, so a price can't be tried out.
export mutation post(
  _: Staff,
  edit db: State,
  edit tx: Tx,
  fish_id: Int,
  price: Price,
  catch_form: CatchForm = CatchForm {},
) {
  claim succeeds
    == ((old db).fish.row(fish_id) is some(listed)
      and listed.status is :expected
      and listed.day == calendar.today((old db).stall, tx.now)
      and catches.read_form(catch_form) returns _)
  claim if succeeds { db.fish.row(fish_id)?.status == :priced(price) }
  claim if fails { identical(db, old db) }

  // The catch is saved as it was typed, and shared out from the front of the queue.
  claim if succeeds and catches.read_form(catch_form) returns typed {
    in_line = queue.turns(State { ..old db, fish: db.fish }, fish_id)
    db.fish.row(fish_id)?.catch_ounces == typed
      and queue.is_served_in_turn(db.pieces, db.shorts, in_line, typed)
      and queue.only_serves(db.pieces, (old db).pieces, db.shorts, (old db).shorts, in_line)
  }

  fish = todays_fish(db, fish_id, tx.now)
  if fish.status is :priced(posted) {
    fail calls.invalid("{fish.name} has already been posted at {per_pound(posted)}.")
  }

  catch_ounces = catches.read_form(catch_form)
  db.fish.put(fish_id, Fish { ..fish, status: :priced(price), catch_ounces, first_price: price })
  turns = queue.turns(db, fish_id)
  queue.serve(edit db.pieces, edit db.shorts, fish_id, turns, catch_ounces)
  order_mail.tell_all_who_ordered(edit db, edit tx, fish_id, fish.day)
  prove queue.are_those_that_stand(turns, db, fish_id)
    and queue.is_first_come_first(turns, db)
    and queue.is_served_in_turn(db.pieces, db.shorts, turns, catch_ounces)
  prove every key: OrderKey {
    if key.0 == fish_id and access.weight_at_posted_price(db, key) is some(ounces) {
      db.pieces.has(key)
        or (db.shorts.has(key) and catches.left(db, fish_id) is some(spare) and ounces > spare)
    }
  }
}

// This makes each piece that hasn't been collected cheaper, and changes no weights.
export mutation lower(_: Staff, edit db: State, edit tx: Tx, fish_id: Int, price: Price) {
  claim succeeds
    == ((old db).fish.row(fish_id) is some(listed)
      and listed.status is :priced(was)
      and price < was
      and listed.day == calendar.today((old db).stall, tx.now))
  claim if succeeds { db.fish.row(fish_id)?.status == :priced(price) }

  fish = todays_fish(db, fish_id, tx.now)
  posted = fish.price() else fail calls.invalid("{fish.name} has no price to lower.")
  if price >= posted {
    fail calls.invalid("{fish.name} is posted at {per_pound(posted)}, and can only go down.")
  }

  db.fish.put(fish_id, Fish { ..fish, status: :priced(price) })
  left = catches.left(db, fish_id)
  for key in db.orders.keys_in(:under(fish_id)) {
    if offers.wish_of(db, key, fish.day)?.offered(left) is not none {
      order_mail.tell(edit db.held_mail, edit tx, key.1, fish.day)
    }
  }
}

// This changes no piece. More fish only makes offers.
export mutation change_catch(
  _: Staff,
  edit db: State,
  edit tx: Tx,
  fish_id: Int,
  change: Edit<CatchForm>,
) -> CatchForm {
  claim identical(db.pieces, (old db).pieces)

  // On market day, any catch that covers the pieces is saved, unless the form is out of date.
  claim if (old db).fish.row(fish_id) is some(listed)
      and listed.price() is not none
      and listed.day == calendar.today((old db).stall, tx.now)
      and change.over(CatchForm(listed.catch_ounces)) returns form
      and catches.read_form(form) returns typed
      and (typed is none or (typed else 0) >= catches.total((old db).pieces, fish_id)) {
    succeeds and db.fish.row(fish_id) == Fish { ..listed, catch_ounces: typed }
  }

  if db.listed_fish(fish_id).price() is none {
    fail calls.invalid("A catch can only be changed once its price is posted.")
  }

  fish = todays_fish(db, fish_id, tx.now)
  catch_ounces = catches.read_form(change.over(CatchForm(fish.catch_ounces)))
  given = catches.weight_of_pieces(db.pieces, fish_id)
  if catch_ounces is some(most) and most < given {
    fail calls.invalid("The pieces already come to {weight(given)}, so the catch can’t be less.")
  }

  was_left = catches.left(db, fish_id)
  db.fish.put(fish_id, Fish { ..fish, catch_ounces })
  left = catches.left(db, fish_id)
  for key in db.orders.keys_in(:under(fish_id)) {
    wish = offers.wish_of(db, key, fish.day) else continue
    if (wish.offered(left) else 0) > (wish.offered(was_left) else 0) {
      order_mail.tell(edit db.held_mail, edit tx, key.1, fish.day)
    }
  }

  CatchForm(catch_ounces)
}

// Customers count on having until market day to order.
fn todays_fish(db: State, fish_id: Int, now: Moment) -> Fish {
  (fish, today) = (db.listed_fish(fish_id), calendar.today(db.stall, now))
  if fish.status is :called_off { fail calls.invalid("{fish.name} has been called off.") }
  if today < fish.day {
    fail calls.invalid("A price can’t be posted before market day.")
  }

  if today > fish.day { fail calls.invalid("That market day is over.") }
  fish
}
