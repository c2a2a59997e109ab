// A plain model of NOTES.md, under its headings. It gives its answers in some of the
// program's types, but must never call the program's functions, or one slip would be in both.
import ../../share/amounts { Catch, Usd }
import ../../share/terms { Order }
import ../catches { Figures }
import ../histories { History }
import ../pieces { Stage }
import ./steps { Kind, Step, Who, market_days }

// Prices are in cents a pound.
pub data ModelFish {
  cents: Int? = none,
  first_cents: Int? = none,
  catch_ounces: Catch? = none,
  is_called_off: Bool = false,
}

// One customer's dealings in one fish. `ounces` is the weight of their piece, or 0 if they have
// none. `paid` has the number of the visit, and the cents.
pub data Row {
  who: Who,
  kind: Kind,
  order: Order? = none,
  ounces: Int = 0,
  is_cut: Bool = false,
  ran_out: Bool = false,
  is_part_filled: Bool = false,
  paid: (Int, Int)? = none,
}

// `today` is a position in `market_days`, or past its end. `earlier_visits` is how many of the
// visits to the counter were before today. All the fish share one `queue`.
pub data Model {
  today: Int = 0,
  visits: Int = 0,
  earlier_visits: Int = 0,
  fish: List<ModelFish> = Kind.all.map(_ => ModelFish {}),
  rows: List<Row> = Kind.all.flat_map(kind => Who.all.map(who => Row { who, kind })),
  queue: List<(Who, Kind)> = [],
}

pub fn position(who: Who, kind: Kind) -> Int { Int(kind) * Who.all.size + Int(who) }

pub fn Model.rows_of(self, who: Who, day: Int) -> List<Row> {
  @rows.filter(row => row.who == who and row.kind.day == day)
}

// This and each step's own function return false if the step isn't allowed.
pub fn Model.apply(edit self, step: Step) -> Bool {
  match step {
    :order(who, kind, terms) => @order(who, kind, terms.order)
    :withdraw(who, kind) => @withdraw(who, kind)
    :post(kind, level, haul) => @post(kind, level.price.units, haul.ounces)
    :change_catch(kind, haul) => @change_catch(kind, haul.ounces)
    :lower(kind, level) => @lower(kind, level.price.units)
    :call_off(kind) => @call_off(kind)
    :take_offer(who, kind) => @take_offer(who, kind)
    :set_cut(who, kind, is_cut) => @set_cut(who, kind, is_cut)
    :set_ran_out(who, kind, ran_out) => @set_ran_out(who, kind, ran_out)
    :hand_over(who, kind) => @hand_over(who, kind.day)
    :undo_hand_over(who, kind) => @undo_hand_over(who, kind.day)
    :next_market => @next_market()
    :restart => true
  }
}

fn Model.next_market(edit self) -> Bool {
  @today += 1
  @earlier_visits = @visits
  true
}

// ## Fish and prices

fn Model.lower(edit self, kind: Kind, cents: Int) -> Bool {
  if @today != kind.day or cents >= (@fish[Int(kind)].cents else 0) { return false }
  @fish[Int(kind)].cents = cents
  true
}

fn Model.call_off(edit self, kind: Kind) -> Bool {
  if @fish[Int(kind)].cents is not none { return false }
  @fish[Int(kind)].is_called_off = true
  true
}

// ## Orders

// It has no price, isn't called off, and its day hasn't passed.
pub fn Model.is_open(self, kind: Kind) -> Bool {
  @fish[Int(kind)] == ModelFish {} and @today <= kind.day
}

fn Model.order(edit self, who: Who, kind: Kind, order: Order) -> Bool {
  if not @is_open(kind) { return false }
  if order.ounces > (@rows[position(who, kind)].order?.ounces else 0) {
    @queue.retain(entry => entry != (who, kind))
    @queue.push((who, kind))
  }

  @rows[position(who, kind)].order = order
  true
}

fn Model.withdraw(edit self, who: Who, kind: Kind) -> Bool {
  if @rows[position(who, kind)].order is not none and not @is_open(kind) { return false }
  @rows[position(who, kind)].order = none
  true
}

// The weight that the order stands at, or 0 if it drops.
pub fn Row.ounces_at(self, cents: Int) -> Int {
  order = @order else return 0
  if cents > order.limit.units and order.if_higher is :cancel { return 0 }
  var ounces: Int = order.ounces
  while ounces * cents > order.ounces * order.limit.units { ounces -= 1 }
  ounces
}

// ## Pieces and the catch

fn Model.post(edit self, kind: Kind, cents: Int, catch_ounces: Catch?) -> Bool {
  if not @is_open(kind) or @today != kind.day { return false }
  @fish[Int(kind)] = ModelFish { cents, first_cents: cents, catch_ounces }
  for (who, _) in @queue.filter(entry => entry.1 == kind) {
    ounces = @rows[position(who, kind)].ounces_at(cents)
    if @fits(kind, ounces) { @rows[position(who, kind)].ounces = ounces }
  }

  true
}

fn Model.change_catch(edit self, kind: Kind, catch_ounces: Catch?) -> Bool {
  if @fish[Int(kind)].cents is none or @today != kind.day { return false }
  if catch_ounces is some(most) and most < @given(kind) { return false }
  @fish[Int(kind)].catch_ounces = catch_ounces
  true
}

fn Model.given(self, kind: Kind) -> Int {
  @rows.filter(row => row.kind == kind).sum(row => row.ounces)
}

fn Model.fits(self, kind: Kind, extra: Int) -> Bool {
  @fish[Int(kind)].catch_ounces.map(most => @given(kind) + extra <= most) else true
}

// ## Paying

pub fn Row.is_due(self) -> Bool { @ounces > 0 and not @ran_out and @paid is none }

pub fn Model.cost(self, kind: Kind, ounces: Int) -> Int {
  ounces * (@fish[Int(kind)].cents else 0) / 16
}

pub fn Model.to_pay(self, who: Who, day: Int) -> Int {
  @rows_of(who, day).filter(row => row.is_due()).sum(row => @cost(row.kind, row.ounces))
}

fn Model.hand_over(edit self, who: Who, day: Int) -> Bool {
  due = @rows_of(who, day).filter(row => row.is_due())
  if due.is_empty() { return false }
  @visits += 1
  for row in due {
    @rows[position(who, row.kind)].paid = (@visits, @cost(row.kind, row.ounces))
  }

  true
}

// Their latest visit for that market, if it was today.
pub fn Model.visit_to_undo(self, who: Who, day: Int) -> Int? {
  @rows_of(who, day).filter_map(row => row.paid?.0).filter(visit => visit > @earlier_visits).max()
}

fn Model.undo_hand_over(edit self, who: Who, day: Int) -> Bool {
  latest = @visit_to_undo(who, day) else return false
  for row in @rows_of(who, day) {
    if row.paid?.0 == latest { @rows[position(who, row.kind)].paid = none }
  }

  true
}

fn Model.set_ran_out(edit self, who: Who, kind: Kind, ran_out: Bool) -> Bool {
  edit row = @rows[position(who, kind)]
  if row.ounces == 0 or row.paid is not none { return false }
  if row.ran_out and not ran_out and @today != kind.day { return false }
  row.ran_out = ran_out
  true
}

// ## Short orders and offers

pub fn Model.short_by(self, row: Row) -> Int {
  first_cents = @fish[Int(row.kind)].first_cents else return 0
  max(row.ounces_at(first_cents) - row.ounces, 0)
}

pub fn Model.figures(self, kind: Kind, fish_id: Int) -> Figures? {
  catch_ounces = try @fish[Int(kind)].catch_ounces
  short = @rows.filter(row => row.kind == kind and @short_by(row) > 0)
  Figures {
    fish_id,
    catch_ounces,
    left: catch_ounces - @given(kind),
    short_orders: short.size,
    short_ounces: short.sum(row => @short_by(row)),
  }
}

// The weight that they're offered in place of what they have.
pub fn Model.offer(self, row: Row) -> Int? {
  whole = row.ounces_at(try @fish[Int(row.kind)].cents)
  if row.stage() is not :to_cut or @today != row.kind.day { return none }
  var ounces = row.ounces
  while ounces < whole and @fits(row.kind, ounces + 1 - row.ounces) { ounces += 1 }
  if ounces > row.ounces and (ounces == whole or ounces - row.ounces >= 4) { ounces } else { none }
}

fn Model.take_offer(edit self, who: Who, kind: Kind) -> Bool {
  ounces = @offer(@rows[position(who, kind)]) else return false
  whole = @rows[position(who, kind)].ounces_at(@fish[Int(kind)].cents else 0)
  @rows[position(who, kind)].ounces = ounces
  @rows[position(who, kind)].is_part_filled = ounces < whole
  true
}

// ## The cutting list and the counter

fn Model.set_cut(edit self, who: Who, kind: Kind, is_cut: Bool) -> Bool {
  edit row = @rows[position(who, kind)]
  if not row.is_due() { return false }
  row.is_cut = is_cut
  true
}

pub fn Row.stage(self) -> Stage {
  if @paid is not none { return :collected }
  if @ran_out { :ran_out } else if @is_cut { :cut } else { :to_cut }
}

// ## What a customer is told

// The day that this customer is emailed about, after a step that changed something.
pub fn Model.mail_for(self, before: Model, who: Who, step: Step) -> Int? {
  match step {
    :change_catch(kind, _) => {
      row = @rows[position(who, kind)]
      if (@offer(row) else 0) > (before.offer(row) else 0) { kind.day } else { none }
    }
    :post(kind, _, _) | :call_off(kind) if @rows[position(who, kind)].order is not none => kind.day
    :lower(kind, _) if @offer(@rows[position(who, kind)]) is not none => kind.day
    :set_ran_out(whose, kind, _) | :undo_hand_over(whose, kind) if whose == who => kind.day
    else => none
  }
}

// ## People

pub fn Model.history(self, who: Who) -> History? {
  pieces = @rows.filter(row => row.who == who and row.ounces > 0)
  missed = pieces.filter(row => row.is_due() and row.kind.day < @today)
  History {
    orders: pieces.size,
    latest: market_days[try pieces.map(row => row.kind.day).max()],
    missed: missed.size,
    to_pay: Usd.units(missed.sum(row => @cost(row.kind, row.ounces))),
  }
}
