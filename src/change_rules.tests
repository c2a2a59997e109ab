// These tests break each rule on purpose. The mutations never do, so nothing else would notice if
// one were weakened or removed.
import time
import server/private_rows { Private }
import server/saved_state
import ../share/amounts { Catch, Ounces, Price }
import ../share/terms { Order }
import ./helpers/days { friday, monday, next_friday, saturday }
import ./state { Fish, FormerZone, Payment, Place, SavedPiece, Status, Ticket }

const cod = 1
const tuna = 2
const two_pounds = Order { ounces: 32, limit: 20.00, if_higher: :shrink }

// Ann has ordered cod for Friday. Her tuna has been priced, and has shrunk.
fn sample_state() -> State {
  var sample = State {}
  sample.names.insert("ann", "ann")
  sample.tickets.insert("ann", 1234)
  sample.fish.insert(cod, Fish { day: friday, name: "Cod", note: "" })
  sample.orders.insert((cod, "ann"), Private("ann", two_pounds))
  sample.fish.insert(tuna, Fish { day: friday, name: "Tuna", note: "", status: :priced(25.00) })
  sample.orders.insert((tuna, "ann"), Private("ann", two_pounds))
  sample.pieces.insert((tuna, "ann"), SavedPiece { ounces: 25 })
  sample
}

// Returns the rule that this edit of the sample breaks, if any. Flo is the fishmonger.
fn broken_rule(user_id: Str, day: time.Date = friday, make_edit: fn(edit State)) -> Text? {
  broken_rule_from(sample_state(), user_id, day, make_edit)
}

fn broken_rule_from(
  before: State,
  user_id: Str,
  day: time.Date = friday,
  make_edit: fn(edit State),
) -> Text? {
  role: Role = if user_id == "flo" { :fishmonger } else { :customer }
  var after = copy before, tx = saved_state.fake_tx(user_id, day.start_of_day() + 15h, role.rank())
  make_edit(edit after)
  saved_state.run_rules(before, after, edit tx)
  tx.broken_rule.map(rule => "{rule.text()}")
}

fn change_fish(edit db: State, id: Int, change: fn(edit Fish)) { expect db.fish.update(id, change) }

test "only a fishmonger names someone else" {
  expect broken_rule(each("ann", "flo"), db => db.names.put("ann", "Ann")) is none
  expect broken_rule("bo", db => db.names.put("ann", "Ann"))
    == "only a fishmonger names someone else"
}

fn add_bo(edit db: State, ticket: Ticket) {
  db.names.put("bo", "Bo")
  db.tickets.put("bo", ticket)
}

test "every account is given a ticket of its own" {
  rule = "every account is given a ticket of its own"
  expect broken_rule("bo", db => add_bo(edit db, 1235)) is none
  expect broken_rule("bo", db => add_bo(edit db, 1234)) == rule
  expect broken_rule("bo", db => db.names.put("bo", "Bo")) == rule
}

test "a ticket never changes" {
  expect broken_rule("flo", db => db.tickets.put("ann", 1235)) == "a ticket never changes"
  expect broken_rule("flo", db => db.tickets.remove("ann")) == "a ticket never changes"
}

test "only a fishmonger changes the board" {
  hake = Fish { day: friday, name: "Hake", note: "" }
  expect broken_rule("flo", db => db.fish.put(9, hake)) is none
  expect broken_rule("ann", db => db.fish.put(9, hake)) == "only a fishmonger changes the board"
  expect broken_rule("ann", db => { db.stall.zone = "UTC" })
    == "only a fishmonger changes the board"
}

test "a fish keeps its name and its day" {
  rule = "a fish keeps its name and its day"
  expect broken_rule("flo", db => change_fish(edit db, cod, fish => { fish.note = "Big" })) is none
  expect broken_rule("flo", db => change_fish(edit db, cod, fish => { fish.name = "Eel" })) == rule
  expect broken_rule("flo", db => change_fish(edit db, cod, fish => { fish.day = monday })) == rule
  expect broken_rule("flo", db => db.fish.remove(cod)) == rule
}

test "a kind of fish is listed once for a day" {
  again = Fish { day: friday, name: each("COD", "Tu\u{200b}na"), note: "" }
  expect broken_rule("flo", db => db.fish.put(9, Fish { ..again, day: next_friday })) is none
  expect broken_rule("flo", db => db.fish.put(9, again))
    == "a kind of fish is listed once for a day"

  // Two that are already saved can still be changed.
  var older = sample_state()
  older.fish.put(9, again)
  expect broken_rule_from(older, "flo", db => set_status(edit db, 9, :priced(18.00))) is none
}

fn set_status(edit db: State, id: Int, status: Status) {
  change_fish(edit db, id, fish => { fish.status = status })
}

test "a posted price is never raised" {
  expect broken_rule("flo", db => set_status(edit db, tuna, :priced(24.99))) is none
  expect broken_rule(
    "flo",
    db => set_status(edit db, tuna, each(:priced(25.01), :expected, :called_off)),
  ) == "a posted price is never raised"
}

test "a fish is called off for good" {
  expect broken_rule("flo", db => set_status(edit db, cod, :called_off)) is none

  var called_off = sample_state()
  set_status(edit called_off, cod, :called_off)
  status: Status = each(:expected, :priced(25.00))
  expect broken_rule_from(called_off, "flo", db => set_status(edit db, cod, status))
    == "a fish is called off for good"
}

test "a price is only set on market day" {
  expect broken_rule(
    "flo",
    each(monday, next_friday),
    db => set_status(edit db, cod, :priced(999.00)),
  ) == "a price is only set on market day"
}

// These changes are made at 15:00 UTC on Friday, when it's already Saturday in Auckland.
test "a new time zone neither ends nor reopens a fish's orders" {
  rule = "a new time zone neither ends nor reopens a fish's orders"
  var new_stall = State {}
  new_stall.fish.insert(cod, Fish { day: friday, name: "Cod", note: "" })
  expect broken_rule_from(new_stall, "flo", db => { db.stall.zone = "Europe/Lisbon" }) is none
  expect broken_rule("flo", db => { db.stall.zone = "Pacific/Auckland" }) == rule

  var lapsed = sample_state()
  lapsed.stall.zone = "Pacific/Auckland"
  expect broken_rule_from(lapsed, "flo", db => { db.stall.zone = "Europe/Lisbon" }) == rule
}

test "after the first price, the time zone only changes between markets" {
  rule = "after the first price, the time zone only changes between markets"
  expect broken_rule("flo", next_friday, db => { db.stall.zone = "Europe/Lisbon" }) is none
  expect broken_rule("flo", each(monday, friday), db => { db.stall.zone = "Europe/Lisbon" }) == rule

  // The tuna's day has to be over in both zones, though it has a price.
  var all_priced = sample_state()
  set_status(edit all_priced, cod, :called_off)
  (from, to) = each(("Pacific/Auckland", "Europe/Lisbon"), ("Europe/Lisbon", "Pacific/Auckland"))
  all_priced.stall.zone = from
  expect broken_rule_from(all_priced, "flo", db => { db.stall.zone = to }) == rule
}

fn force_order(edit db: State, fish_id: Int, customer_id: Str) {
  db.orders.put((fish_id, customer_id), Private(customer_id, Order { ..two_pounds, ounces: 8 }))
}

test "only its customer changes an order" {
  rule = "only its customer changes an order"
  expect broken_rule("ann", db => force_order(edit db, cod, "ann")) is none
  expect broken_rule("bo", db => force_order(edit db, cod, "ann")) == rule
  expect broken_rule("flo", db => db.orders.remove((cod, "ann"))) == rule
  expect broken_rule("ann", db => db.orders.put((cod, "ann"), Private("flo", two_pounds))) == rule
}

test "a fishmonger doesn't order, but may withdraw an order from before they were one" {
  rule = "a fishmonger doesn't order"
  expect broken_rule("flo", db => force_order(edit db, cod, "flo")) == rule

  var promoted = sample_state()
  promoted.orders.insert((cod, "flo"), Private("flo", two_pounds))
  expect broken_rule_from(promoted, "flo", db => force_order(edit db, cod, "flo")) == rule
  expect broken_rule_from(promoted, "flo", db => db.orders.remove((cod, "flo"))) is none
}

test "an order only changes while its fish is open" {
  rule = "an order only changes while its fish is open"
  expect broken_rule("ann", next_friday, db => force_order(edit db, cod, "ann")) == rule
  expect broken_rule("ann", db => force_order(edit db, each(tuna, 9), "ann")) == rule
}

test "an order goes to the back just when it's new or heavier" {
  rule = "an order goes to the back just when it's new or heavier"
  var queued = sample_state()
  queued.places.put((cod, "ann"), 2)
  force_order(edit queued, cod, "bo")
  queued.places.put((cod, "bo"), 5)

  // Ann has 32 oz, and Cy has no order.
  (name, ounces): (Str, Ounces) = each(("ann", 31), ("ann", 32), ("ann", 33), ("cy", 1))
  place: Place? = each(none, 1, 2, 5, 6)
  broken = broken_rule_from(queued, name, db => {
    db.orders.put((cod, name), Private(name, Order { ..two_pounds, ounces }))
    if place is some(number) {
      db.places.put((cod, name), number)
    } else {
      db.places.remove((cod, name))
    }
  })

  right_place = if name == "ann" and ounces <= 32 { 2 } else { 6 }
  expect if place == right_place { broken is none } else { broken == rule }
  expect broken_rule_from(queued, "flo", db => db.places.put((cod, "bo"), 1)) == rule
  expect broken_rule_from(queued, "ann", db => db.orders.remove((cod, "ann"))) == rule
}

fn post_cod(edit db: State, price: Price, anns_piece: SavedPiece) {
  set_status(edit db, cod, :priced(price))
  db.pieces.put((cod, "ann"), anns_piece)
}

test "every order that stands gets a piece" {
  expect broken_rule("flo", db => set_status(edit db, cod, :priced(999.00))) is none
  expect broken_rule("flo", db => set_status(edit db, cod, :priced(25.00)))
    == "every order that stands gets a piece, unless it doesn't fit"
}

fn set_catch(edit db: State, id: Int, catch_ounces: Catch?) {
  change_fish(edit db, id, fish => { fish.catch_ounces = catch_ounces })
}

// At $25, Ann stands to get 25 oz.
fn leave_ann_short(edit db: State, catch_ounces: Catch?, stood_to_get: Ounces? = 25) {
  set_status(edit db, cod, :priced(25.00))
  set_catch(edit db, cod, catch_ounces)
  if stood_to_get is some(ounces) { db.shorts.put((cod, "ann"), ounces) }
}

test "an order is only left short if it doesn't fit, and is then recorded" {
  rule = "every order that stands gets a piece, unless it doesn't fit"
  expect broken_rule("flo", db => leave_ann_short(edit db, 24)) is none
  expect broken_rule("flo", db => leave_ann_short(edit db, each(25, none))) == rule
  expect broken_rule("flo", db => leave_ann_short(edit db, 24, none)) == rule
}

test "who is short is settled with the first price" {
  rule = "who is short is settled with the first price"
  expect broken_rule("flo", db => leave_ann_short(edit db, 24, 32)) == rule
  expect broken_rule("flo", db => db.shorts.put((each(cod, tuna), "ann"), 25)) == rule

  var posted = sample_state()
  leave_ann_short(edit posted, 24)
  expect broken_rule_from(posted, "flo", db => db.shorts.remove((cod, "ann"))) == rule
}

test "a catch is only set on market day, once there's a price" {
  rule = "a catch is only set on market day, once there's a price"
  expect broken_rule("flo", db => set_catch(edit db, tuna, 25)) is none
  expect broken_rule("flo", saturday, db => set_catch(edit db, tuna, 25)) == rule
  expect broken_rule("flo", db => set_catch(edit db, cod, 25)) == rule
}

// The tuna is down to $20, so Ann would get 32 oz, and she has 25.
fn with_cheaper_tuna(catch_ounces: Catch) -> State {
  var cheaper = sample_state()
  set_status(edit cheaper, tuna, :priced(20.00))
  set_catch(edit cheaper, tuna, catch_ounces)
  cheaper
}

fn take_tuna(catch_ounces: Catch, ounces: Ounces) -> Text? {
  broken_rule_from(with_cheaper_tuna(catch_ounces), "ann", db => {
    db.pieces.put((tuna, "ann"), SavedPiece { ounces })
    if ounces < 32 { db.part_fills.put((tuna, "ann"), 32) }
  })
}

test "a fish's pieces never weigh more than its catch" {
  rule = "a fish's pieces never weigh more than its catch"
  expect take_tuna(32, 32) is none and take_tuna(31, 32) == rule
  expect broken_rule("flo", db => set_catch(edit db, tuna, 24)) == rule

  var ran_out = sample_state()
  ran_out.pieces.put((tuna, "ann"), SavedPiece { ounces: 25, pickup: :ran_out })
  expect broken_rule_from(ran_out, "flo", db => set_catch(edit db, tuna, 24)) == rule
}

test "a piece is recorded as part filled just when its last offer was cut down" {
  rule = "a piece is part filled just when its last offer was cut down"
  key = (tuna, Text("ann"))
  expect broken_rule_from(with_cheaper_tuna(29), "ann", db => db.pieces.put(key, SavedPiece {
    ounces: 29,
  })) == rule

  expect broken_rule("ann", db => db.part_fills.put(key, 32)) == rule

  var part_filled = with_cheaper_tuna(32)
  part_filled.part_fills.put(key, 32)
  expect broken_rule_from(part_filled, "ann", db => db.pieces.put(key, SavedPiece { ounces: 32 }))
    == rule
  expect broken_rule_from(part_filled, "flo", db => { db.part_fills.remove(key) }) == rule
}

test "a piece only grows part of the way by taking all that's left, if that's 4 oz or more" {
  rule = "a piece weighs what its order gets at the posted price, or takes all that's left"
  expect take_tuna(29, 29) is none
  expect take_tuna(30, 29) == rule and take_tuna(28, 28) == rule and take_tuna(33, 33) == rule

  in_part = broken_rule("flo", db => {
    post_cod(edit db, 25.00, SavedPiece { ounces: 20 })
    set_catch(edit db, cod, 20)
  })

  expect in_part == rule
}

test "a piece weighs what its order gets at the posted price" {
  rule = "a piece weighs what its order gets at the posted price, or takes all that's left"
  expect broken_rule("flo", db => post_cod(edit db, 25.00, SavedPiece { ounces: 25 })) is none
  expect broken_rule("flo", db => post_cod(edit db, 25.00, SavedPiece { ounces: each(24, 26) }))
    == rule
  expect broken_rule("flo", db => db.pieces.put((cod, "ann"), SavedPiece { ounces: 32 })) == rule
  expect broken_rule("flo", db => db.pieces.put((tuna, "bo"), SavedPiece { ounces: 25 })) == rule
  expect broken_rule("flo", db => db.pieces.remove((tuna, "ann"))) == rule
}

// The rule above refuses these first, so this asks the second rule directly.
test "nobody gets or owes more than they agreed to" {
  before = sample_state()
  var too_dear = copy before, too_heavy = copy before
  post_cod(edit too_dear, 25.00, SavedPiece { ounces: 26 })
  post_cod(edit too_heavy, 1.00, SavedPiece { ounces: 33 })
  expect not pieces_are_within_orders(before, too_dear)
  expect not pieces_are_within_orders(before, too_heavy)
}

// The rules refuse these changes first, so this asks the invariant directly. A start checks all the
// saved rows, as if they had been added to an empty State.
test "only a fish with a price has pieces" {
  var stray_piece = sample_state(), lost_price = sample_state()
  stray_piece.pieces.put((cod, "ann"), SavedPiece { ounces: 32 })
  set_status(edit lost_price, tuna, :expected)
  before = each(State {}, sample_state())
  expect pieces_stay_priced(before, sample_state())
  expect not pieces_stay_priced(before, stray_piece) and not pieces_stay_priced(before, lost_price)
}

test "only its customer changes a settled weight" {
  lowering_and_growing = broken_rule("flo", db => {
    set_status(edit db, tuna, :priced(20.00))
    db.pieces.put((tuna, "ann"), SavedPiece { ounces: 32 })
  })

  expect lowering_and_growing == "only its customer changes a settled weight"
}

test "only a fishmonger cuts and hands over" {
  piece = each(SavedPiece { ounces: 25, is_cut: true }, SavedPiece { ounces: 25, pickup: :ran_out })
  expect broken_rule("flo", db => db.pieces.put((tuna, "ann"), piece)) is none
  expect broken_rule("ann", db => db.pieces.put((tuna, "ann"), piece))
    == "only a fishmonger cuts and hands over"
}

const friday_morning = friday.start_of_day() + 13h

fn pay_for_tuna(edit db: State, price: Price, at: Moment = friday_morning) {
  db.pieces.put((tuna, "ann"), SavedPiece { ounces: 25, pickup: :paid(Payment { price, at }) })
}

test "a piece is paid for once, at the posted price" {
  expect broken_rule("flo", db => pay_for_tuna(edit db, 25.00)) is none
  expect broken_rule("flo", db => pay_for_tuna(edit db, 25.01))
    == "a piece is paid for once, at the posted price"

  var paid = sample_state()
  pay_for_tuna(edit paid, 25.00)
  expect broken_rule_from(paid, "flo", db => pay_for_tuna(edit db, 25.00, friday_morning + 1h))
    == "a piece is paid for once, at the posted price"
}

test "a piece that's paid for only changes by undoing that" {
  var paid = sample_state()
  pay_for_tuna(edit paid, 25.00)
  expect broken_rule_from(paid, "flo", db => db.pieces.put((tuna, "ann"), SavedPiece {
    ounces: 25,
  })) is none

  was = paid.pieces.get((tuna, "ann")) else never
  changed = each(SavedPiece { ..was, pickup: :ran_out }, SavedPiece { ..was, is_cut: true })
  expect broken_rule_from(paid, "flo", db => db.pieces.put((tuna, "ann"), changed))
    == "a piece that's paid for only changes by undoing that"
}

test "a payment is only undone on the day that it was recorded" {
  (paid_on, undone_on) = (each(friday, saturday), each(friday, saturday, next_friday))
  var paid = sample_state()

  // That's 23:00 at the stall, and already the next day in UTC.
  pay_for_tuna(edit paid, 25.00, paid_on.start_of_day() + 28h)
  broken = broken_rule_from(paid, "flo", undone_on, db => db.pieces.put((tuna, "ann"), SavedPiece {
    ounces: 25,
  }))

  rule = "a payment is only undone on the day that it was recorded"
  expect if undone_on == paid_on { broken is none } else { broken == rule }
}

test "a new time zone doesn't move the day of a payment" {
  var paid = sample_state()
  pay_for_tuna(edit paid, 25.00)
  paid.stall.former_zones = [FormerZone { name: "Europe/Lisbon", until: friday_morning + 48h }]
  expect broken_rule_from(paid, "flo", next_friday, db => { db.stall.zone = "UTC" }) is none
  expect broken_rule_from(paid, "flo", next_friday, db => db.stall.former_zones.clear())
    == "a new time zone doesn't move the day of a payment"

  paid.stall.former_zones.clear()
  expect broken_rule_from(paid, "flo", next_friday, db => { db.stall.zone = "UTC" })
    == "a new time zone doesn't move the day of a payment"
}

test "a piece that ran out only changes on its market day" {
  (due, gone) = (SavedPiece { ounces: 25 }, SavedPiece { ounces: 25, pickup: :ran_out })
  expect broken_rule("flo", saturday, db => db.pieces.put((tuna, "ann"), gone)) is none

  var ran_out = sample_state()
  ran_out.pieces.put((tuna, "ann"), gone)
  expect broken_rule_from(ran_out, "flo", db => db.pieces.put((tuna, "ann"), due)) is none
  expect broken_rule_from(ran_out, "flo", saturday, db => db.pieces.put((tuna, "ann"), due))
    == "a piece that ran out only changes on its market day"
}
