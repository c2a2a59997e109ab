// The cutting list: what to cut of each fish, and for whom.
import calls { Seen }
import fields
import time { Date }
import unicode
import server/backend { Now, Staff, Tx }
import ../share/amounts { Ounces, Price }
import ./account
import ./calendar
import ./catches { Figures }
import ./market_days { DayChoice }
import ./order_mail
import ./pieces { Piece, Stage, stage_of }
import ./state { SavedPiece, State }
import ./tickets

// A piece on the cutting list, and whose it is.
pub data PieceOnList { fish_id: Int, customer_id: Text, customer: Text, ticket: Text, piece: Piece }

pub PieceOnList is fields.Fields

// A fish that has no price has no pieces.
pub data FishToCut { key id: Int, name: Text, price: Price?, pieces: List<PieceOnList> }
pub data CuttingList { days: DayChoice, fish: List<FishToCut>, figures: List<Figures> }

export query list(_: Staff, db: State, now: Now, day: Date?) -> CuttingList {
  days = market_days.choose(db, day, calendar.today(db.stall, now))
  CuttingList { days, fish: fish_to_cut(db, days.day), figures: catches.figures_on(db, days.day) }
}

pub fn fish_to_cut(db: State, day: Date) -> List<FishToCut> {
  db.fish.all_with_key(it => it.day, day).to_list().map(((id, fish)) => FishToCut {
    id,
    name: fish.name,
    price: fish.price(),
    pieces: if fish.price() is some(price) { pieces_of(db, id, price) } else { [] },
  })
}

// The heaviest come first, so that they're cut while the fish is still whole.
fn pieces_of(db: State, fish_id: Int, price: Price) -> List<PieceOnList> {
  var pieces = List<PieceOnList>()
  for ((_, customer_id), saved) in db.pieces.all().under(fish_id).to_list() {
    (customer, ticket) = (account.name_of(db, customer_id), tickets.number(db, customer_id))
    pieces.push(PieceOnList { fish_id, customer_id, customer, ticket, piece: Piece(saved, price) })
  }

  pieces.sorted_by(it => (-it.piece.ounces, unicode.name_key(it.customer)))
}

// What a fishmonger's screen showed of a piece, without what can change harmlessly.
pub data SeenPiece { fish_id: Int, customer_id: Text, ounces: Ounces, stage: Stage }

export mutation set_cut(_: Staff, edit db: State, seen: Seen<SeenPiece>, is_cut: Bool) {
  piece = unchanged_piece(db, seen)
  if piece.pickup is not :due {
    fail calls.invalid("That piece is no longer waiting to be cut.")
  }

  db.pieces.put((seen.value.fish_id, seen.value.customer_id), SavedPiece { ..piece, is_cut })
}

// For when the orders come to more fish than there is. After market day that's final, and
// `expects_undo` says that the fishmonger hasn't been told so.
export mutation set_ran_out(
  _: Staff,
  edit db: State,
  edit tx: Tx,
  seen: Seen<SeenPiece>,
  ran_out: Bool,
  expects_undo: Bool = false,
) {
  var piece = unchanged_piece(db, seen)
  if piece.pickup is :paid(_) { fail calls.invalid("That piece has already been collected.") }
  if ran_out == (piece.pickup is :ran_out) { return }
  day = db.listed_fish(seen.value.fish_id).day
  if day != calendar.today(db.stall, tx.now) {
    if not ran_out {
      fail calls.invalid("“Ran out” can only be undone on that fish’s market day.")
    }

    if expects_undo {
      fail calls.invalid(
        "Market day has ended, so that would be final. Press again if you’re sure."
      )
    }
  }

  piece.pickup = if ran_out { :ran_out } else { :due }
  db.pieces.put((seen.value.fish_id, seen.value.customer_id), piece)
  order_mail.tell(edit db.held_mail, edit tx, seen.value.customer_id, day)
}

fn unchanged_piece(db: State, seen: Seen<SeenPiece>) -> SavedPiece {
  piece = db.pieces.get((seen.value.fish_id, seen.value.customer_id))
    else fail calls.not_found("That isn’t on the cutting list.")
  seen.check_unchanged(SeenPiece { ..seen.value, ounces: piece.ounces, stage: stage_of(piece) })
  piece
}
