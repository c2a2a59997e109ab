// The cutting list: what to cut of each fish, and for whom.
import calls { Seen }
import fields
import time { Date }
import unicode
import server/backend { Now, Staff, Tx }
import ../share/amounts { Ounces, Price }
import ./account
import ./calendar
import ./catches { Figures }
import ./market_days { DayChoice }
import ./order_mail
import ./outcomes { Portion, Stage, stage_of }
import ./state { Cut, State }
import ./tickets

pub data Line { fish_id: Int, customer_id: Text, customer: Text, ticket: Text, portion: Portion }

pub Line is fields.Fields

// A fish that has no price has no lines.
pub data FishToCut { key id: Int, name: Text, price: Price?, lines: List<Line> }
pub data CuttingList { days: DayChoice, fish: List<FishToCut>, figures: List<Figures> }

export query list(_: Staff, db: State, now: Now, day: Date?) -> CuttingList {
  days = market_days.choose(db, day, calendar.today(db.stall, now))
  CuttingList { days, fish: fish_to_cut(db, days.day), figures: catches.figures_on(db, days.day) }
}

pub fn fish_to_cut(db: State, day: Date) -> List<FishToCut> {
  db.fish.all_with_key(it => it.day, day).to_list().map(((id, fish)) => FishToCut {
    id,
    name: fish.name,
    price: fish.price(),
    lines: if fish.price() is some(price) { lines_of(db, id, price) } else { [] },
  })
}

// The heaviest come first, so that they're cut while the fish is still whole.
fn lines_of(db: State, fish_id: Int, price: Price) -> List<Line> {
  var lines = List<Line>()
  for ((_, customer_id), cut) in db.cuts.all().under(fish_id).to_list() {
    (customer, ticket) = (account.name_of(db, customer_id), tickets.number(db, customer_id))
    lines.push(Line { fish_id, customer_id, customer, ticket, portion: Portion(cut, price) })
  }

  lines.sorted_by(line => (-line.portion.ounces, unicode.name_key(line.customer)))
}

// A line as the fishmonger saw it, without what can change harmlessly.
pub data Piece { fish_id: Int, customer_id: Text, ounces: Ounces, stage: Stage }

export mutation set_wrapped(_: Staff, edit db: State, seen: Seen<Piece>, is_wrapped: Bool) {
  cut = unchanged_cut(db, seen)
  if cut.pickup is not :due {
    fail calls.invalid("That piece is no longer waiting to be cut.")
  }

  db.cuts.put((seen.value.fish_id, seen.value.customer_id), Cut { ..cut, is_wrapped })
}

// For when the orders come to more fish than there is. After market day that's final, and
// `expects_undo` says that the fishmonger hasn't been told so.
export mutation set_ran_out(
  _: Staff,
  edit db: State,
  edit tx: Tx,
  seen: Seen<Piece>,
  ran_out: Bool,
  expects_undo: Bool = false,
) {
  var cut = unchanged_cut(db, seen)
  if cut.pickup is :paid(_) { fail calls.invalid("That piece has already been collected.") }
  if ran_out == (cut.pickup is :ran_out) { return }
  day = db.listed_fish(seen.value.fish_id).day
  if day != calendar.today(db.stall, tx.now) {
    if not ran_out {
      fail calls.invalid("“Ran out” can only be undone on that fish’s market day.")
    }

    if expects_undo {
      fail calls.invalid(
        "Market day has ended, so that would be final. Press again if you’re sure."
      )
    }
  }

  cut.pickup = if ran_out { :ran_out } else { :due }
  db.cuts.put((seen.value.fish_id, seen.value.customer_id), cut)
  order_mail.tell(edit db.held_mail, edit tx, seen.value.customer_id, day)
}

fn unchanged_cut(db: State, seen: Seen<Piece>) -> Cut {
  cut = db.cuts.get((seen.value.fish_id, seen.value.customer_id))
    else fail calls.not_found("That isn’t on the cutting list.")
  seen.check_unchanged(Piece { ..seen.value, ounces: cut.ounces, stage: stage_of(cut) })
  cut
}
