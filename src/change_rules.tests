// These tests break each rule on purpose. The mutations never do, so nothing else would notice if
// one were weakened or removed.
import time
import server/private_rows { Private }
import server/saved_state
import ../share/terms { Order }
import ./board { friday, monday, next_friday }
import ./state { Fish }

const cod = 1
const two_pounds = Order { ounces: 32, limit: 20.00, if_higher: :shrink }

// Ann has ordered cod for Friday.
fn sample_state() -> State {
  var sample = State {}
  sample.fish.insert(cod, Fish { day: friday, name: "Cod", note: "" })
  sample.orders.insert((cod, "ann"), Private("ann", two_pounds))
  sample
}

// Returns the rule that this edit of the sample breaks, if any. Flo is the fishmonger.
fn broken_rule(user_id: Str, day: time.Date = friday, make_edit: fn(edit State)) -> Text? {
  before = sample_state()
  role: Role = if user_id == "flo" { :fishmonger } else { :customer }
  var after = copy before, tx = saved_state.fake_tx(user_id, day.start_of_day() + 15h, role.rank())
  make_edit(edit after)
  saved_state.run_rules(before, after, edit tx)
  tx.broken_rule.map(rule => "{rule.text()}")
}

fn change_fish(edit db: State, id: Int, change: fn(edit Fish)) { expect db.fish.update(id, change) }

test "only a fishmonger names someone else" {
  expect broken_rule(each("ann", "flo"), db => db.names.put("ann", "Ann")) is none
  expect broken_rule("bo", db => db.names.put("ann", "Ann"))
    == "only a fishmonger names someone else"
}

test "only a fishmonger changes the board" {
  hake = Fish { day: friday, name: "Hake", note: "" }
  expect broken_rule("flo", db => db.fish.put(9, hake)) is none
  expect broken_rule("ann", db => db.fish.put(9, hake)) == "only a fishmonger changes the board"
}

test "a fish keeps its name and its day" {
  rule = "a fish keeps its name and its day"
  expect broken_rule("flo", db => change_fish(edit db, cod, fish => { fish.note = "Big" })) is none
  expect broken_rule("flo", db => change_fish(edit db, cod, fish => { fish.name = "Eel" })) == rule
  expect broken_rule("flo", db => change_fish(edit db, cod, fish => { fish.day = monday })) == rule
  expect broken_rule("flo", db => db.fish.remove(cod)) == rule
}

fn force_order(edit db: State, fish_id: Int, customer_id: Str) {
  db.orders.put((fish_id, customer_id), Private(customer_id, Order { ..two_pounds, ounces: 8 }))
}

test "only its customer changes an order" {
  rule = "only its customer changes an order"
  expect broken_rule("ann", db => force_order(edit db, cod, "ann")) is none
  expect broken_rule("bo", db => force_order(edit db, cod, "ann")) == rule
  expect broken_rule("flo", db => db.orders.remove((cod, "ann"))) == rule
  expect broken_rule("ann", db => db.orders.put((cod, "ann"), Private("flo", two_pounds))) == rule
}

test "an order only changes while its fish is open" {
  rule = "an order only changes while its fish is open"
  expect broken_rule("ann", next_friday, db => force_order(edit db, cod, "ann")) == rule
  expect broken_rule("ann", db => force_order(edit db, 9, "ann")) == rule
}
