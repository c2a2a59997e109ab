// What the server saves. Rows are held in memory, and each change is synced to a log on disk before
// the reply is sent.
import calls
import time
import unicode
import server/members
import server/private_rows { Private }
import server/saved_state
import server/store
import ../share/amounts { Catch, Ounces, Price }
import ../share/terms { Order }
import ./change_rules
import ./roles { Role }

// A form shows the message that follows each `where`.
pub type UserName = Text
  where not it.is_blank() and it.char_count() <= 100, "Enter a name of up to 100 characters."

pub type FishName = Text
  where not it.is_blank() and it.char_count() <= 60, "Name the fish, in up to 60 characters."

pub type Note = Text where it.char_count() <= 200, "Keep this to 200 characters."

pub data FormerZone { name: Text, until: Moment }

pub data Stall {
  name: UserName = "Fish at Market Price",
  pickup: Note = "",
  zone: Text = "America/New_York",
  former_zones: List<FormerZone> = [],  // oldest first
}

pub fn Stall.zone_at(self, moment: Moment) -> Text {
  @former_zones.first_where(former => moment <= former.until)?.name else @zone
}

pub type Status = expected | priced(Price) | called_off

// One kind of fish, on one market day.
pub data Fish {
  day: time.Date,
  name: FishName,
  note: Note,
  status: Status = :expected,
  catch_ounces: Catch? = none,  // none if there's enough for everyone
  first_price: Price? = none,
}

pub fn Fish.price(self) -> Price? {
  if @status is :priced(price) { price } else { none }
}

// An older release saved no first price, but its fish only have offers if they've been lowered.
pub fn Fish.is_at_first_price(self) -> Bool { @first_price == @price() }

// Names that a customer would read as the same are one kind of fish. A browser shows any gap as one
// space, and some characters not at all.
pub fn kind_of(name: Str) -> Text {
  var visible = ""
  for c in name.chars {
    if c.is_space() or (unicode.is_printable(c) and not unicode.is_default_ignorable(c)) {
      visible.push_char(c)
    }
  }

  unicode.name_key(unicode.words(visible).join(" "))
}

// A fish that's been called off is in neither index. A rule keeps each kind to one fish a day,
// since a unique index would stop the server from starting on older rows that have two.
pub data FishIndexes { day: store.Index<time.Date>, kind: store.Index<(Text, time.Date)> }

pub FishIndexes is store.Indexes<Int, Fish> {
  fn add_keys(edit self, _id: Int, fish: Fish) {
    if fish.status is :called_off { return }
    @day.add(fish.day)
    @kind.add((kind_of(fish.name), fish.day))
  }
}

// A fish's id, and a customer's.
pub type OrderKey = (Int, Text)

pub data OrderIndexes { customer: store.Index<Text> }

pub OrderIndexes is store.Indexes<OrderKey, Private<Order>> {
  fn add_keys(edit self, _key: OrderKey, sealed: Private<Order>) { @customer.add(sealed.owner) }
}

// How far back an order is in its fish's queue.
pub type Place = Int where it >= 1

pub data PlaceIndexes { in_line: store.Index<(Int, Int)> }

pub PlaceIndexes is store.Indexes<OrderKey, Place> {
  fn add_keys(edit self, key: OrderKey, place: Place) { @in_line.add((key.0, place)) }
}

// This keeps the price, since that may be lowered after the customer has gone.
pub data Payment { price: Price, at: Moment }

pub type Pickup = due | paid(Payment) | ran_out

// What a standing order comes to once its price is posted. The fishmonger works from these, and
// never sees the orders themselves. pieces.stet works out how one is shown.
pub data SavedPiece { ounces: Ounces, is_cut: Bool = false, pickup: Pickup = :due }

// Saved data keeps the names that it was first given, here and in State's line below.
pub SavedPiece is store.Row { is_cut as "is_wrapped" }

pub fn SavedPiece.is_untouched(self) -> Bool { not @is_cut and @pickup is :due }

pub fn SavedPiece.payment(self) -> Payment? {
  if @pickup is :paid(payment) { payment } else { none }
}

pub type Ticket = Int where it >= 1_000

pub data TicketIndexes { number: store.Index<Int> }

pub TicketIndexes is store.Indexes<Text, Ticket> {
  fn add_keys(edit self, _user_id: Text, ticket: Ticket) { @number.add_unique(ticket) }
}

// A customer's id, and the market day that they're to be emailed about.
pub type MailKey = (Text, time.Date)

pub data MailIndexes { send_at: store.Due }

pub MailIndexes is store.Indexes<MailKey, Moment> {
  fn add_keys(edit self, _key: MailKey, send_at: Moment) { @send_at.add(send_at) }
}

// The tables. A function that takes one of these in place of the State plainly can't depend on the
// others, which helps seal.stet's proofs.
pub type Tickets = store.Table<Text, Ticket, store.InMemory, TicketIndexes>
pub type FishTable = store.Table<Int, Fish, store.InMemory, FishIndexes>
pub type Orders = store.Table<OrderKey, Private<Order>, store.InMemory, OrderIndexes>
pub type Pieces = store.Table<OrderKey, SavedPiece>
pub type Places = store.Table<OrderKey, Place, store.InMemory, PlaceIndexes>
pub type Shorts = store.Table<OrderKey, Ounces>
pub type PartFills = store.Table<OrderKey, Ounces>
pub type HeldMail = store.Table<MailKey, Moment, store.InMemory, MailIndexes>

pub type State {
  pub stall: Stall = Stall {},

  // By user id. Show these to others, and not email addresses.
  pub names: store.Table<Text, UserName> = store.Table(),
  pub tickets: Tickets = store.Table(),
  pub fish: FishTable = store.Table(),
  pub orders: Orders = store.Table(),
  pub pieces: Pieces = store.Table(),

  // These are as secret as the orders, and a customer isn't even shown their own. An order from
  // before there was a queue has none.
  pub places: Places = store.Table(),

  // What each order that didn't fit stood to get at the first price. The fishmonger is only shown
  // totals of these.
  pub shorts: Shorts = store.Table(),

  // What each order whose piece is part filled would have got. That's as secret as the orders.
  pub part_fills: PartFills = store.Table(),

  // When to send each email. This shows who has ordered, so it's as secret as the orders.
  pub held_mail: HeldMail = store.Table(),
}

pub State is store.Tables { pieces as "cuts" }

pub fn State.listed_fish(self, id: Int) -> Fish {
  @fish.get(id) else fail calls.not_found("That fish isn’t on the board.")
}

pub fn State.fish_of_kind(self, kind: Str, day: time.Date) -> Fish? {
  @fish.all_with_key(it => it.kind, (kind, day)).values().first()
}

spec fn State.pieces_have_prices(self) -> Bool {
  every key: OrderKey {
    @pieces.row(key) is none or @fish.row(key.0)?.price() is not none
  }
}

pub proof fn a_new_stall_has_no_stray_pieces() { claim State {}.pieces_have_prices() }

pub const database = saved_state.Database<State>.new()

// Users sign in with an email address that they've shown is theirs. Their session is in a cookie.
pub const store_options: saved_state.Options = saved_state.Options {
  members: members.Options {
    token_transport: :cookie,
    names: :confirmed_emails,
    // An owner who leaves can then be removed by another.
    top_role: Role.owner.rank(),
  },
}

pub State is saved_state.Stored {
  keeps_members = true
  keeps_jobs = true
  staff_role = Role.fishmonger.rank()  // The lowest rank for an export that takes `Staff`.

  // This runs after every change, whichever mutation, job or sign-up made it. If a rule is broken,
  // nothing is saved. Each `proved require` also proves that no mutation ever tries.
  fn rules(before: State, after: State, edit tx: saved_state.Tx) {
    // A new table won't compile until it's listed here, which is a reminder to give it rules.
    State {
      stall: _,
      names: _,
      tickets: _,
      fish: _,
      orders: _,
      pieces: _,
      places: _,
      shorts: _,
      part_fills: _,
      held_mail: _,
    } = after

    tx.guard_rule(
      "only a fishmonger names someone else",
      change_rules.names_are_own(before, after, tx),
    )

    kept_given = tx.keeps_rule(
      "every account is given a ticket of its own",
      change_rules.accounts_get_tickets(before, after),
    )
    proved require kept_given

    kept_tickets =
      tx.keeps_rule("a ticket never changes", change_rules.tickets_stay_the_same(before, after))
    proved require kept_tickets

    kept_board = tx.keeps_rule(
      "only a fishmonger changes the board",
      change_rules.board_is_fishmongers(before, after, tx),
    )
    proved require kept_board

    kept_fish = tx.keeps_rule(
      "a fish keeps its name and its day",
      change_rules.fish_stay_the_same(before, after),
    )
    proved require kept_fish

    kept_once = tx.keeps_rule(
      "a kind of fish is listed once for a day",
      change_rules.kinds_are_listed_once(before, after),
    )
    proved require kept_once

    kept_prices =
      tx.keeps_rule("a posted price is never raised", change_rules.prices_never_rise(before, after))
    proved require kept_prices

    kept_called_off = tx.keeps_rule(
      "a fish is called off for good",
      change_rules.called_off_is_final(before, after),
    )
    proved require kept_called_off

    kept_market_day = tx.keeps_rule(
      "a price is only set on market day",
      change_rules.prices_are_set_on_the_day(before, after, tx),
    )
    proved require kept_market_day

    kept_catch_day = tx.keeps_rule(
      "a catch is only set on market day, once there's a price",
      change_rules.catches_are_set_on_the_day(before, after, tx),
    )
    proved require kept_catch_day

    kept_deadlines = tx.keeps_rule(
      "a new time zone neither ends nor reopens a fish's orders",
      change_rules.zone_keeps_deadlines(before, after, tx),
    )
    proved require kept_deadlines

    kept_midnights = tx.keeps_rule(
      "after the first price, the time zone only changes between markets",
      change_rules.market_days_stay_put(before, after, tx),
    )
    proved require kept_midnights

    kept_payment_days = tx.keeps_rule(
      "a new time zone doesn't move the day of a payment",
      change_rules.payment_days_stay_put(before, after, tx),
    )
    proved require kept_payment_days

    kept_own_orders = tx.keeps_rule(
      "only its customer changes an order",
      change_rules.orders_are_own(before, after, tx),
    )
    proved require kept_own_orders

    kept_customers_only = tx.keeps_rule(
      "a fishmonger doesn't order",
      change_rules.fishmongers_dont_order(before, after, tx),
    )
    proved require kept_customers_only

    kept_in_time = tx.keeps_rule(
      "an order only changes while its fish is open",
      change_rules.orders_are_in_time(before, after, tx),
    )
    proved require kept_in_time

    kept_places = tx.keeps_rule(
      "an order goes to the back just when it's new or heavier",
      change_rules.places_follow_orders(before, after),
    )
    proved require kept_places

    kept_standing = tx.keeps_rule(
      "every order that stands gets a piece, unless it doesn't fit",
      change_rules.standing_orders_get_pieces(before, after),
    )
    proved require kept_standing

    kept_shorts = tx.keeps_rule(
      "who is short is settled with the first price",
      change_rules.shorts_follow_orders(before, after),
    )
    proved require kept_shorts

    kept_catches = tx.keeps_rule(
      "a fish's pieces never weigh more than its catch",
      change_rules.pieces_fit_the_catch(before, after),
    )
    proved require kept_catches

    kept_weights = tx.keeps_rule(
      "a piece weighs what its order gets at the posted price, or takes all that's left",
      change_rules.pieces_follow_orders(before, after),
    )
    proved require kept_weights

    kept_part_fills = tx.keeps_rule(
      "a piece is part filled just when its last offer was cut down",
      change_rules.part_fills_follow_offers(before, after),
    )
    proved require kept_part_fills

    kept_ceilings = tx.keeps_rule(
      "nobody gets or owes more than they agreed to",
      change_rules.pieces_are_within_orders(before, after),
    )
    proved require kept_ceilings

    kept_settled = tx.keeps_rule(
      "only its customer changes a settled weight",
      change_rules.weights_stay_settled(before, after, tx),
    )
    proved require kept_settled

    kept_progress = tx.keeps_rule(
      "only a fishmonger cuts and hands over",
      change_rules.progress_is_fishmongers(before, after, tx),
    )
    proved require kept_progress

    kept_payments = tx.keeps_rule(
      "a piece is paid for once, at the posted price",
      change_rules.payments_are_as_posted(before, after),
    )
    proved require kept_payments

    kept_ran_out = tx.keeps_rule(
      "a piece that ran out only changes on its market day",
      change_rules.running_out_becomes_final(before, after, tx),
    )
    proved require kept_ran_out

    // Posting a price overwrites its fish's pieces, so these rest on there being none yet.
    stays_paid = change_rules.paid_pieces_stay_paid(before, after)
    tx.guard_rule("a piece that's paid for only changes by undoing that", stays_paid)
    stays_final = change_rules.old_payments_are_final(before, after, tx)
    tx.guard_rule("a payment is only undone on the day that it was recorded", stays_final)
    if not tx.skips_proof {
      proved require if before.pieces_have_prices() { stays_paid }
      proved require if before.pieces_have_prices() { stays_final }
    }
  }

  // Unlike the rules, these are also checked of rows that another release saved.
  fn invariants(before: State, after: State, edit checks: saved_state.Checks) {
    stay_priced = change_rules.pieces_stay_priced(before, after)
    kept_priced = checks.keeps_rule("only a fish with a price has pieces", stay_priced)
    proved require kept_priced
    proved require if before.pieces_have_prices() and stay_priced and checks.have_passed() {
      after.pieces_have_prices()
    }
  }
}
