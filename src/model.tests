// Plays generated markets on the server and on a plain model of NOTES.md, which shares none of its
// code. After each step they have to agree on whether it was allowed, and on what everyone is told.
import calls { Edit, Seen }
import test_tabs
import server/scenarios { Checkpoint, TestClient, checkpoint, last_as_reply, wait }
import ../share/amounts { Catch, Ounces, Price }
import ../share/catch_form { CatchForm }
import ../share/order_form { OrderForm }
import ../share/terms { Order }
import ./catches { Figures }
import ./cutting { Piece }
import ./helpers/accounts { fishmonger, id_of, joined, signed_in }
import ./helpers/days { friday, monday, wait_days }
import ./helpers/fishmongers { changing_catch, list_fish }
import ./helpers/pages { notices, press, words_for }
import ./helpers/server { restart }
import ./histories { History }
import ./listing
import ./main { play }
import ./offers { Offer }
import ./orders
import ./outcomes { Stage }
import ./pickups { Bag }
import ./prices
import ./receipts

type Who = ann | bo

const market_days = [monday, friday]

// `day` is a position in `market_days`.
table Kind | day: Int {
  cod      | 0
  hake     | 0
  tuna     | 1
}

// These give odd cents, a tie with each limit, and an order that shrinks to nothing.
table Level | price: Price {
  high      | 31.07
  middle    | 19.99
  low       | 12.35
}

table Terms | order: Order {
  thrifty   | Order { ounces: 37, limit: 12.35, if_higher: :shrink }
  firm      | Order { ounces: 21, limit: 19.99, if_higher: :cancel }
  lavish    | Order { ounces: 7, limit: 31.07, if_higher: :cancel }
  tiny      | Order { ounces: 1, limit: 19.99, if_higher: :shrink }
}

// With those orders, these fit one or both exactly, or leave 3 oz, 4 oz or more.
table Haul | ounces: Catch? {
  plenty   | none
  fair     | 44
  poor     | 25
  scant    | 10
}

type Step =
  | order(Who, Kind, Terms)
  | withdraw(Who, Kind)
  | post(Kind, Level, Haul)
  | change_catch(Kind, Haul)
  | lower(Kind, Level)
  | call_off(Kind)
  | take_offer(Who, Kind)
  | set_wrapped(Who, Kind, Bool)
  | set_ran_out(Who, Kind, Bool)
  | hand_over(Who, Kind)
  | undo_hand_over(Who, Kind)
  | next_market
  | restart

// ## The model

data ModelFish {
  cents: Int? = none,
  first_cents: Int? = none,
  catch_ounces: Catch? = none,
  is_called_off: Bool = false,
}

// One customer's dealings in one fish. `paid` has the number of the visit, and the cents.
data Row {
  who: Who,
  kind: Kind,
  order: Order? = none,
  ounces: Int = 0,
  is_wrapped: Bool = false,
  ran_out: Bool = false,
  took_what_was_left: Bool = false,
  paid: (Int, Int)? = none,
}

fn Row.is_due(self) -> Bool { @ounces > 0 and not @ran_out and @paid is none }

fn Row.stage(self) -> Stage {
  if @paid is not none { return :collected }
  if @ran_out { :ran_out } else if @is_wrapped { :wrapped } else { :to_cut }
}

fn Row.ounces_at(self, cents: Int) -> Int {
  order = @order else return 0
  if cents > order.limit.units and order.if_higher is :cancel { return 0 }
  var left: Int = order.ounces
  while left * cents > order.ounces * order.limit.units { left -= 1 }
  left
}

// `earlier_visits` is how many of the visits were before today. All the fish share one `queue`.
data Model {
  today: Int = 0,
  visits: Int = 0,
  earlier_visits: Int = 0,
  fish: List<ModelFish> = Kind.all.map(_ => ModelFish {}),
  rows: List<Row> = Kind.all.flat_map(kind => Who.all.map(who => Row { who, kind })),
  queue: List<(Who, Kind)> = [],
}

fn position(who: Who, kind: Kind) -> Int { Int(kind) * Who.all.size + Int(who) }

fn Model.is_open(self, kind: Kind) -> Bool {
  @fish[Int(kind)] == ModelFish {} and @today <= kind.day
}

fn Model.given(self, kind: Kind) -> Int {
  @rows.filter(row => row.kind == kind).sum(row => row.ounces)
}

fn Model.fits(self, kind: Kind, extra: Int) -> Bool {
  @fish[Int(kind)].catch_ounces.map(most => @given(kind) + extra <= most) else true
}

fn Model.offer(self, row: Row) -> Int? {
  whole = row.ounces_at(try @fish[Int(row.kind)].cents)
  if row.stage() is not :to_cut or @today != row.kind.day { return none }
  var ounces = row.ounces
  while ounces < whole and @fits(row.kind, ounces + 1 - row.ounces) { ounces += 1 }
  if ounces > row.ounces and (ounces == whole or ounces - row.ounces >= 4) { ounces } else { none }
}

fn Model.short_by(self, row: Row) -> Int {
  first_cents = @fish[Int(row.kind)].first_cents else return 0
  max(row.ounces_at(first_cents) - row.ounces, 0)
}

fn Model.figures(self, kind: Kind, fish_id: Int) -> Figures? {
  catch_ounces = try @fish[Int(kind)].catch_ounces
  short = @rows.filter(row => row.kind == kind and @short_by(row) > 0)
  Figures {
    fish_id,
    catch_ounces,
    left: catch_ounces - @given(kind),
    short_orders: short.size,
    short_ounces: short.sum(row => @short_by(row)),
  }
}

fn Model.cost(self, kind: Kind, ounces: Int) -> Int {
  ounces * (@fish[Int(kind)].cents else 0) / 16
}

fn Model.rows_of(self, who: Who, day: Int) -> List<Row> {
  @rows.filter(row => row.who == who and row.kind.day == day)
}

fn Model.to_pay(self, who: Who, day: Int) -> Int {
  @rows_of(who, day).filter(row => row.is_due()).sum(row => @cost(row.kind, row.ounces))
}

fn Model.history(self, who: Who) -> History? {
  pieces = @rows.filter(row => row.who == who and row.ounces > 0)
  missed = pieces.filter(row => row.is_due() and row.kind.day < @today)
  History {
    orders: pieces.size,
    latest: market_days[try pieces.map(row => row.kind.day).max()],
    missed: missed.size,
    to_pay: amounts.Usd.units(missed.sum(row => @cost(row.kind, row.ounces))),
  }
}

fn Model.visit_to_undo(self, who: Who, day: Int) -> Int? {
  @rows_of(who, day).filter_map(row => row.paid?.0).filter(visit => visit > @earlier_visits).max()
}

// Returns false if the step isn't allowed.
fn Model.apply(edit self, step: Step) -> Bool {
  match step {
    :order(who, kind, terms) => {
      if not @is_open(kind) { return false }
      if terms.order.ounces > (@rows[position(who, kind)].order?.ounces else 0) {
        @queue.retain(entry => entry != (who, kind))
        @queue.push((who, kind))
      }

      @rows[position(who, kind)].order = terms.order
    }
    :withdraw(who, kind) => {
      if @rows[position(who, kind)].order is not none and not @is_open(kind) { return false }
      @rows[position(who, kind)].order = none
    }
    :post(kind, level, haul) => {
      if not @is_open(kind) or @today != kind.day { return false }
      cents = level.price.units
      @fish[Int(kind)] = ModelFish { cents, first_cents: cents, catch_ounces: haul.ounces }
      for (who, _) in @queue.filter(entry => entry.1 == kind) {
        ounces = @rows[position(who, kind)].ounces_at(cents)
        if @fits(kind, ounces) { @rows[position(who, kind)].ounces = ounces }
      }
    }
    :change_catch(kind, haul) => {
      if @fish[Int(kind)].cents is none or @today != kind.day { return false }
      if haul.ounces is some(most) and most < @given(kind) { return false }
      @fish[Int(kind)].catch_ounces = haul.ounces
    }
    :lower(kind, level) => {
      if @today != kind.day or level.price.units >= (@fish[Int(kind)].cents else 0) { return false }
      @fish[Int(kind)].cents = level.price.units
    }
    :call_off(kind) => {
      if @fish[Int(kind)].cents is not none { return false }
      @fish[Int(kind)].is_called_off = true
    }
    :take_offer(who, kind) => {
      ounces = @offer(@rows[position(who, kind)]) else return false
      whole = @rows[position(who, kind)].ounces_at(@fish[Int(kind)].cents else 0)
      @rows[position(who, kind)].ounces = ounces
      @rows[position(who, kind)].took_what_was_left = ounces < whole
    }
    :set_wrapped(who, kind, is_wrapped) => {
      edit row = @rows[position(who, kind)]
      if not row.is_due() { return false }
      row.is_wrapped = is_wrapped
    }
    :set_ran_out(who, kind, ran_out) => {
      edit row = @rows[position(who, kind)]
      if row.ounces == 0 or row.paid is not none { return false }
      if row.ran_out and not ran_out and @today != kind.day { return false }
      row.ran_out = ran_out
    }
    :hand_over(who, kind) => {
      due = @rows_of(who, kind.day).filter(row => row.is_due())
      if due.is_empty() { return false }
      @visits += 1
      for row in due {
        @rows[position(who, row.kind)].paid = (@visits, @cost(row.kind, row.ounces))
      }
    }
    :undo_hand_over(who, kind) => {
      latest = @visit_to_undo(who, kind.day) else return false
      for row in @rows_of(who, kind.day) {
        if row.paid?.0 == latest { @rows[position(who, row.kind)].paid = none }
      }
    }
    :next_market => {
      @today += 1
      @earlier_visits = @visits
    }
    :restart => {}
  }

  true
}

// The day that this customer is emailed about, after a step that changed something.
fn Model.mail_for(self, before: Model, who: Who, step: Step) -> Int? {
  match step {
    :change_catch(kind, _) => {
      row = @rows[position(who, kind)]
      if (@offer(row) else 0) > (before.offer(row) else 0) { kind.day } else { none }
    }
    :post(kind, _, _) | :call_off(kind) if @rows[position(who, kind)].order is not none => kind.day
    :lower(kind, _) if @offer(@rows[position(who, kind)]) is not none => kind.day
    :set_ran_out(whose, kind, _) | :undo_hand_over(whose, kind) if whose == who => kind.day
    else => none
  }
}

// ## The server

data Scene {
  flo: TestClient,
  customers: List<TestClient>,
  customer_ids: List<Text>,
  fish_ids: List<Int>,
}

fn Scene.new() -> Scene {
  (flo, customers) = (fishmonger(), Who.all.map(who => joined(who.name)))
  customer_ids = Who.all.map(who => id_of(flo, who.name))
  fish_ids = Kind.all.map(kind => list_fish(flo, kind.name, market_days[kind.day]))
  Scene { flo, customers, customer_ids, fish_ids }
}

fn Scene.bag(self, who: Who, day: Int) -> Bag {
  bags = @flo.send(Server.pickups.list(market_days[day])).bags
  empty = Bag {
    day: market_days[day],
    customer_id: @customer_ids[Int(who)],
    customer: who.name,
    ticket: "",
  }

  copy (bags.first_where(bag => bag.customer == who.name) else empty)
}

fn Scene.piece(self, row: Row) -> Seen<Piece> {
  (fish_id, customer_id) = (@fish_ids[Int(row.kind)], @customer_ids[Int(row.who)])
  Seen.of(Piece { fish_id, customer_id, ounces: Ounces.of(row.ounces) else 1, stage: row.stage() })
}

// Sends the step even if a screen wouldn't offer it, with what the model says a screen would show.
fn Scene.apply(edit self, model: Model, step: Step) -> Bool {
  reply = match step {
    :order(who, kind, terms) => {
      was = model.rows[position(who, kind)].order.map(order => OrderForm(order))
      change = Edit.of(was, some(OrderForm(terms.order)))
      @customers[Int(who)].post_call(Server.orders.save(@fish_ids[Int(kind)], change))
    }
    :withdraw(who, kind) => {
      seen = Seen.of(model.rows[position(who, kind)].order else Terms.firm.order)
      @customers[Int(who)].post_call(Server.orders.withdraw(@fish_ids[Int(kind)], seen))
    }
    :post(kind, level, haul) =>
      @flo.post_call(Server.prices.post(@fish_ids[Int(kind)], level.price, CatchForm(haul.ounces)))
    :change_catch(kind, haul) => @flo.post_call(
      changing_catch(@fish_ids[Int(kind)], model.fish[Int(kind)].catch_ounces, haul.ounces)
    )
    :lower(kind, level) => @flo.post_call(Server.prices.lower(@fish_ids[Int(kind)], level.price))
    :call_off(kind) => @flo.post_call(Server.listing.call_off(@fish_ids[Int(kind)]))
    :take_offer(who, kind) => {
      row = model.rows[position(who, kind)]
      most = model.offer(row) else row.ounces_at(model.fish[Int(kind)].cents else 0)
      offer = Offer {
        ounces: Ounces.of(most) else 1,
        cost: amounts.Usd.units(model.cost(kind, most)),
      }

      @customers[Int(who)].post_call(Server.offers.accept(@fish_ids[Int(kind)], Seen.of(offer)))
    }
    :set_wrapped(who, kind, is_wrapped) => @flo.post_call(
      Server.cutting.set_wrapped(@piece(model.rows[position(who, kind)]), is_wrapped)
    )
    :set_ran_out(who, kind, ran_out) =>
      @flo.post_call(Server.cutting.set_ran_out(@piece(model.rows[position(who, kind)]), ran_out))
    :hand_over(who, kind) => @flo.post_call(Server.pickups.hand_over(Seen.of(@bag(who, kind.day))))
    :undo_hand_over(who, kind) =>
      @flo.post_call(Server.pickups.undo_hand_over(Seen.of(@bag(who, kind.day))))
    :next_market => {
      wait_days(4)

      // A session only lasts 30 days.
      @flo = fishmonger()
      @customers = Who.all.map(who => signed_in(who.name))
      return true
    }
    :restart => {
      restart()
      return true
    }
  }

  expect reply.status() < 500
  reply.status() == 200
}

// An open page has time to show each step.
fn Scene.follow(edit self, edit model: Model, steps: [Step]) {
  for step in steps {
    expect (step, @apply(model, step)) == (step, model.apply(step))
    wait(3s)
  }
}

// ## Comparing them

fn Scene.check_lists(self, model: Model, who: Who, day: Int) {
  rows = model.rows_of(who, day)
  totals = (model.to_pay(who, day), rows.sum(row => row.paid?.1 else 0))
  pieces = rows.filter(row => row.ounces > 0).map(row => (row.ounces, row.stage()))

  bag = @bag(who, day)
  portions = bag.items.map(item => item.portion)
  expect (bag.to_pay.units, bag.paid.units) == totals
  expect portions.map(portion => (Int(portion.ounces), portion.stage)) == pieces

  undoable = @flo.send(Server.pickups.list(market_days[day])).undoable
  expect undoable.has(bag.customer_id) == (model.visit_to_undo(who, day) is not none)

  list = @flo.send(Server.cutting.list(market_days[day]))
  expect list.figures == rows.filter_map(row => model.figures(row.kind, @fish_ids[Int(row.kind)]))
  lines = list.fish.flat_map(fish => fish.lines)
  expect lines.filter(line => line.customer == who.name).map(line => line.portion) == portions

  mine = @customers[Int(who)].send(Server.receipts.mine())
  (all, empty) = (mine.upcoming + mine.past, receipts.Receipt { day: market_days[day] })
  receipt = all.first_where(it => it.day == empty.day) else empty
  ordered = rows.filter(row => row.order is not none)
  expect (receipt.to_pay.units, receipt.paid.units) == totals
  expect receipt.orders.filter_map(own => own.outcome.portion()) == portions
  expect receipt.orders.map(own => own.order) == ordered.filter_map(row => row.order)
  expect receipt.orders.map(own => own.offer.map(it => Int(it.ounces)))
    == ordered.map(row => model.offer(row))
  for i, own in receipt.orders {
    (row, fish) = (ordered[i], model.fish[Int(ordered[i].kind)])
    expect own.took_what_was_left == row.took_what_was_left
    expect own.is_short == (model.short_by(row) > 0)
    expect (own.outcome is :sold_out) == (own.is_short and row.ounces == 0)
    expect own.has_catch == (fish.catch_ounces is not none)
    expect own.is_at_first_price == (fish.cents == fish.first_cents)
  }

  open = ordered.filter(row => model.is_open(row.kind)).filter_map(row => row.order)
  expect receipt.undecided.units == open.sum(order => order.ounces * order.limit.units / 16)
}

fn Scene.check_history(self, model: Model, who: Who) {
  history = @flo.send(Server.histories.list()).get(@customer_ids[Int(who)])
  expect history == model.history(who)

  // What they've missed is what the counter would ask them for.
  bags = List.filled_by(min(model.today, market_days.size), day => @bag(who, day))
  expect (history?.to_pay else 0) == bags.sum(bag => bag.to_pay)
  expect (history?.missed else 0)
    == bags.sum(bag => bag.items.count(item => item.portion.is_waiting()))
}

fn check_mail(since: Checkpoint, model: Model, who: Who, expected_day: Int?) {
  sent = since.outgoing_calls("MAIL {who.name}@example.com")
  expect sent.size == if expected_day is none { 0 } else { 1 }
  day = expected_day else return
  (cents, lines) = (model.to_pay(who, day), last_as_reply(sent).body.lines().map(it => Text(it)))
  total = "To pay at Fish at Market Price: ${cents / 100}.{(cents % 100).zero_pad(2)}"
  expect lines.has(total)

  // Each order has a line, and a customer who adds those up gets the same total.
  rows = model.rows_of(who, day)
  fish_lines = lines.filter(line => Kind.from_name(line.cut(':').0) is not none)
  expect fish_lines.size == rows.count(row => row.order is not none)
  expect cents_before(".", fish_lines) == cents
  expect cents_before(", already paid.", fish_lines) == rows.sum(row => row.paid?.1 else 0)

  expect fish_lines.count(line => line.ends_with(": sold out before your turn."))
    == rows.count(row => row.ounces == 0 and model.short_by(row) > 0)
  offered = rows.filter(row => model.offer(row) is not none).map(row => model.fish[Int(row.kind)])
  expect lines
      .filter(line => line.contains("you can ask for"))
      .map(line => (line.contains("come down"), line.contains("isn't held")))
    == offered.map(fish => (fish.cents != fish.first_cents, fish.catch_ounces is not none))
}

// Adds up the amounts that are followed by just this ending.
fn cents_before(ending: Str, lines: [Text]) -> Int {
  lines
    .filter_map(line => amounts.Usd.read(try (try line.cut_last('$').1).strip_suffix(ending)))
    .sum(amount => amount.units)
}

fn compare(steps: [Step]) {
  play(() => {
    var scene = Scene(), model = Model {}
    for step in steps {
      (since, before) = (checkpoint(), copy model)
      was_allowed = scene.apply(model, step)
      expect (step, was_allowed) == (step, model.apply(step))
      wait(6m)
      for who in Who.all {
        check_mail(
          since,
          model,
          who,
          if model != before { model.mail_for(before, who, step) } else { none },
        )
        scene.check_history(model, who)
        for day in 0..market_days.size {
          scene.check_lists(model, who, day)

          // Whatever the step was, nobody comes to owe more unawares.
          if model.to_pay(who, day) > before.to_pay(who, day) and step is not :take_offer(_, _) {
            expect not since.outgoing_calls("MAIL {who.name}@example.com").is_empty()
          }
        }
      }

      expect since.outgoing_calls("MAIL admin@example.com").is_empty()

      // Nothing is down in these markets, so no queue has anything to report.
      expect since.log_lines().filter(line => line.contains("jobs:")) == []
    }
  })
}

type Steps = List<Step> where 12 <= it.size <= 24

test "any market agrees with the model" (steps: Steps) with scenarios {
  set_time_limit(5m)
  compare(steps)
}

// Steps alone seldom get as far as a bag with two pieces in it.
test "any afternoon at a busy stall agrees with the model" (
  terms: [Terms; 6],
  cod: Level,
  hake: Level,
  hauls: [Haul; 2],
  steps: Steps,
) with scenarios {
  set_time_limit(5m)
  morning =
    Model {}.rows.map(row => Step.order(row.who, row.kind, terms[position(row.who, row.kind)]))
  compare(morning + [Step.post(:cod, cod, hauls[0]), Step.post(:hake, hake, hauls[1])] + steps)
}

const full_week: List<Step> = [
  :order(:ann, :cod, :thrifty), :order(:ann, :hake, :lavish), :order(:ann, :tuna, :firm),
  :order(:bo, :cod, :firm), :order(:bo, :hake, :tiny), :withdraw(:bo, :hake),
  :post(:cod, :high, :plenty), :hand_over(:ann, :cod), :post(:hake, :high, :plenty),
  :lower(:cod, :middle), :take_offer(:bo, :cod), :set_wrapped(:bo, :cod, true),
  :set_ran_out(:bo, :cod, true), :hand_over(:ann, :cod), :undo_hand_over(:ann, :cod), :restart,
  :next_market, :post(:tuna, :low, :plenty), :change_catch(:tuna, :poor), :call_off(:tuna),
  :hand_over(:ann, :tuna), :hand_over(:ann, :cod), :undo_hand_over(:ann, :cod),
  :undo_hand_over(:ann, :cod), :set_ran_out(:bo, :cod, false),
]

test "a week with a step of every kind agrees with the model" with scenarios { compare(full_week) }

test "a week in which each step is sent twice agrees with the model" with scenarios {
  compare(full_week.flat_map(step => List.filled(if step is :next_market { 1 } else { 2 }, step)))
}

const short_week: List<Step> = [
  :order(:ann, :cod, :firm), :order(:bo, :cod, :firm), :order(:ann, :cod, :thrifty),
  :order(:bo, :hake, :firm), :order(:ann, :hake, :thrifty), :order(:bo, :hake, :lavish),
  :post(:cod, :middle, :poor), :take_offer(:ann, :cod), :change_catch(:cod, :scant),
  :change_catch(:cod, :fair), :restart, :lower(:cod, :low), :take_offer(:ann, :cod),
  :post(:hake, :high, :scant), :set_ran_out(:bo, :hake, true), :take_offer(:ann, :hake),
  :change_catch(:hake, :plenty), :hand_over(:ann, :cod), :change_catch(:cod, :plenty), :next_market,
  :take_offer(:ann, :hake), :change_catch(:hake, :fair),
]

test "a week of short catches agrees with the model" with scenarios { compare(short_week) }

const week_of_no_shows: List<Step> = [
  :order(:ann, :cod, :thrifty), :order(:ann, :hake, :lavish), :order(:ann, :tuna, :firm),
  :order(:bo, :cod, :firm), :order(:bo, :tuna, :firm), :post(:cod, :middle, :plenty),
  :post(:hake, :high, :plenty), :lower(:hake, :low), :set_wrapped(:ann, :cod, true), :next_market,
  :post(:tuna, :low, :poor), :next_market, :hand_over(:ann, :cod), :undo_hand_over(:ann, :cod),
  :set_ran_out(:ann, :hake, true), :restart, :hand_over(:bo, :cod),
]

test "a week of no-shows agrees with the model" with scenarios { compare(week_of_no_shows) }

// ## Why a piece is small

fn Scene.check_words(self, model: Model, who: Who) {
  row = model.rows[position(who, :cod)]
  if row.ounces == 0 { return }
  [_, badge, why] = words_for(@customers[Int(who)]) else never
  is_small = row.ounces < (row.order?.ounces else 0)
  would_get = row.ounces_at(model.fish[Int(Kind.cod)].cents else 0)
  expect badge
    == if row.took_what_was_left { "Part filled" } else if is_small { "Shrunk" } else { "Stands" }
  expect why.contains("There wasn’t enough left") == row.took_what_was_left
  expect why.contains("The price was higher")
    == (not row.took_what_was_left and would_get > row.ounces)
}

test "a piece is part filled just when its latest offer was cut down to what was left" (
  bos_terms: Terms,
  first_haul: Haul,
  rounds: [(Level, Haul, Who); 3],
) with scenarios, test_tabs {
  set_time_limit(5m)
  play(() => {
    var scene = Scene(), model = Model {}
    scene.follow(edit model, [
      :order(:ann, :cod, :thrifty),
      :order(:bo, :cod, bos_terms),
      :post(:cod, :high, first_haul),
    ])
    for (level, haul, taker) in rounds {
      scene.follow(edit model, [
        :lower(:cod, level),
        :change_catch(:cod, haul),
        :take_offer(taker, :cod),
      ])
      for who in Who.all { scene.check_words(model, who) }
    }
  })
}

// ## The counter, while other devices are at work

table Meanwhile | step: Step {
  cut           | :set_wrapped(:ann, :cod, true)
  uncut         | :set_wrapped(:ann, :cod, false)
  cut_hake      | :set_wrapped(:ann, :hake, true)
  run_out       | :set_ran_out(:ann, :cod, true)
  find_more     | :set_ran_out(:ann, :cod, false)
  post_hake     | :post(:hake, :middle, :plenty)
  lower         | :lower(:cod, :low)
  take_offer    | :take_offer(:ann, :cod)
  pay           | :hand_over(:ann, :cod)
  undo          | :undo_hand_over(:ann, :cod)
  bo_pays       | :hand_over(:bo, :cod)
}

type Interlude = List<Meanwhile> where it.size <= 3

const counter_opens: List<Step> = [
  :order(:ann, :cod, :thrifty), :order(:ann, :hake, :lavish), :order(:bo, :cod, :firm),
  :post(:cod, :middle, :plenty),
]

// The pieces that Ann would take, and what she would pay for them.
fn Model.anns_sale(self) -> (List<(Kind, Int)>, Int) {
  due = @rows_of(:ann, 0).filter(row => row.is_due())
  (due.map(row => (row.kind, row.ounces)), @to_pay(:ann, 0))
}

fn Model.anns_payments(self) -> List<(Kind, Int)> {
  @rows_of(:ann, 0).filter_map(row => (row.kind, (try row.paid).1))
}

test "a payment is recorded just when its pieces and its total are as they were shown" (
  before: Interlude,
  while_asking: Interlude,
) with scenarios, test_tabs {
  set_time_limit(5m)
  play(() => {
    var scene = Scene(), model = Model {}
    scene.follow(edit model, counter_opens)
    tab = scene.flo.open_tab("/pickups")
    scene.follow(edit model, before.map(it => it.step))
    (pieces, cents) = model.anns_sale()
    if pieces.is_empty() { return }

    press(tab, "Hand over to ann")
    scene.follow(edit model, while_asking.map(it => it.step))
    press(tab, "Paid ${cents / 100}.{(cents % 100).zero_pad(2)}")
    if model.anns_sale() == (pieces, cents) {
      expect model.apply(:hand_over(:ann, :cod)) and notices(tab) == []
    } else {
      expect notices(tab) is [notice]
        and notice.starts_with("ann")
        and notice.contains("wasn’t recorded")
    }

    for who in Who.all { scene.check_lists(model, who, 0) }
  })
}

test "an Undo goes through just when what's been paid is as it was shown" (
  before: Interlude,
  while_asking: Interlude,
) with scenarios, test_tabs {
  set_time_limit(5m)
  play(() => {
    var scene = Scene(), model = Model {}
    scene.follow(edit model, counter_opens + [Meanwhile.pay.step, Meanwhile.post_hake.step])
    tab = scene.flo.open_tab("/pickups")
    scene.follow(edit model, before.map(it => it.step))
    payments = model.anns_payments()
    if payments.is_empty() { return }

    press(tab, "Undo the pickup by ann")
    for meanwhile in while_asking {
      scene.follow(edit model, [meanwhile.step])

      // The question goes once there's nothing left to undo.
      if model.anns_payments().is_empty() {
        expect not tab.is_visible("Mark it unpaid")
        return
      }
    }

    press(tab, "Mark it unpaid")
    if model.anns_payments() == payments {
      expect model.apply(:undo_hand_over(:ann, :cod)) and notices(tab) == []
    } else {
      expect notices(tab) is [notice] and notice.starts_with("ann")
    }

    for who in Who.all { scene.check_lists(model, who, 0) }
  })
}
