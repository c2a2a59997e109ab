// Compares what the server says with what the model does.
import server/scenarios { Checkpoint, checkpoint, last_as_reply, wait }
import ../../share/amounts { Usd }
import ../cutting
import ../histories
import ../main { play }
import ../pickups
import ../receipts
import ./driver { Driver }
import ./plain_model { Model }
import ./steps { Kind, Step, Who, market_days }

pub fn check_lists(driver: Driver, model: Model, who: Who, day: Int) {
  rows = model.rows_of(who, day)
  totals = (model.to_pay(who, day), rows.sum(row => row.paid?.1 else 0))
  expected = rows.filter(row => row.ounces > 0).map(row => (row.ounces, row.stage()))

  bag = driver.bag(who, day)
  pieces = bag.pieces.map(it => it.piece)
  expect (bag.to_pay.units, bag.paid.units) == totals
  expect pieces.map(piece => (Int(piece.ounces), piece.stage)) == expected

  undoable = driver.flo.send(Server.pickups.list(market_days[day])).undoable
  expect undoable.has(bag.customer_id) == (model.visit_to_undo(who, day) is not none)

  list = driver.flo.send(Server.cutting.list(market_days[day]))
  expect list.figures
    == rows.filter_map(row => model.figures(row.kind, driver.fish_ids[Int(row.kind)]))
  on_list = list.fish.flat_map(fish => fish.pieces)
  expect on_list.filter(it => it.customer == who.name).map(it => it.piece) == pieces

  mine = driver.customers[Int(who)].send(Server.receipts.mine())
  (all, empty) = (mine.upcoming + mine.past, receipts.Receipt { day: market_days[day] })
  receipt = all.first_where(it => it.day == empty.day) else empty
  ordered = rows.filter(row => row.order is not none)
  expect (receipt.to_pay.units, receipt.paid.units) == totals
  expect receipt.orders.filter_map(own => own.outcome.piece()) == pieces
  expect receipt.orders.map(own => own.order) == ordered.filter_map(row => row.order)
  expect receipt.orders.map(own => own.offer.map(it => Int(it.terms.ounces)))
    == ordered.map(row => model.offer(row))
  for i, own in receipt.orders {
    (row, fish) = (ordered[i], model.fish[Int(ordered[i].kind)])
    expect own.is_part_filled == row.is_part_filled
    expect (own.outcome is :sold_out) == (model.short_by(row) > 0 and row.ounces == 0)
    offer = own.offer else continue
    expect offer.has_catch == (fish.catch_ounces is not none)
    expect offer.is_at_first_price == (fish.cents == fish.first_cents)
  }

  open = ordered.filter(row => model.is_open(row.kind)).filter_map(row => row.order)
  expect receipt.undecided.units == open.sum(order => order.ounces * order.limit.units / 16)
}

fn check_history(driver: Driver, model: Model, who: Who) {
  history = driver.flo.send(Server.histories.list()).get(driver.customer_ids[Int(who)])
  expect history == model.history(who)

  // What they've missed is what the counter would ask them for.
  bags = List.filled_by(min(model.today, market_days.size), day => driver.bag(who, day))
  expect (history?.to_pay else 0) == bags.sum(bag => bag.to_pay)
  expect (history?.missed else 0) == bags.sum(bag => bag.pieces.count(it => it.piece.is_waiting()))
}

fn check_mail(since: Checkpoint, model: Model, who: Who, expected_day: Int?) {
  sent = since.outgoing_calls("MAIL {who.name}@example.com")
  expect sent.size == if expected_day is none { 0 } else { 1 }
  day = expected_day else return
  (cents, lines) = (model.to_pay(who, day), last_as_reply(sent).body.lines().map(it => Text(it)))
  total = "To pay at Fish at Market Price: ${cents / 100}.{(cents % 100).zero_pad(2)}"
  expect lines.has(total)

  // Each order has a line, and a customer who adds those up gets the same total.
  rows = model.rows_of(who, day)
  fish_lines = lines.filter(line => Kind.from_name(line.cut(':').0) is not none)
  expect fish_lines.size == rows.count(row => row.order is not none)
  expect cents_before(".", fish_lines) == cents
  expect cents_before(", already paid.", fish_lines) == rows.sum(row => row.paid?.1 else 0)

  expect fish_lines.count(line => line.ends_with(": sold out before your turn."))
    == rows.count(row => row.ounces == 0 and model.short_by(row) > 0)
  offered = rows.filter(row => model.offer(row) is not none).map(row => model.fish[Int(row.kind)])
  expect lines
      .filter(line => line.contains("you can ask for"))
      .map(line => (line.contains("come down"), line.contains("isn't held")))
    == offered.map(fish => (fish.cents != fish.first_cents, fish.catch_ounces is not none))
}

// Adds up the amounts that are followed by just this ending.
fn cents_before(ending: Str, lines: [Text]) -> Int {
  lines
    .filter_map(line => Usd.read(try (try line.cut_last('$').1).strip_suffix(ending)))
    .sum(amount => amount.units)
}

// After each step, the two have to agree on whether it was allowed, and on what everyone is told.
pub fn compare(steps: [Step]) {
  play(() => {
    var driver = Driver(), model = Model {}
    for step in steps {
      (since, before) = (checkpoint(), copy model)
      was_allowed = driver.apply(model, step)
      expect (step, was_allowed) == (step, model.apply(step))
      wait(6m)
      for who in Who.all {
        check_mail(
          since,
          model,
          who,
          if model != before { model.mail_for(before, who, step) } else { none },
        )
        check_history(driver, model, who)
        for day in 0..market_days.size {
          check_lists(driver, model, who, day)

          // Whatever the step was, nobody comes to owe more unawares.
          if model.to_pay(who, day) > before.to_pay(who, day) and step is not :take_offer(_, _) {
            expect not since.outgoing_calls("MAIL {who.name}@example.com").is_empty()
          }
        }
      }

      expect since.outgoing_calls("MAIL admin@example.com").is_empty()

      // Nothing is down in these markets, so no queue has anything to report.
      expect since.log_lines().filter(line => line.contains("jobs:")) == []
    }
  })
}
