// Each person's dealings with the stall, which tell a regular from a no-show.
import time { Date }
import server/backend { Now, Staff }
import ../share/amounts { Usd }
import ./calendar
import ./pieces { Piece }
import ./state { Fish, FishTable, Pieces, State }

// `missed` is how many of their pieces are still waiting from days that are over, and `to_pay` is
// what those come to.
pub data History { orders: Int = 0, latest: Date? = none, missed: Int = 0, to_pay: Usd = 0 }

// By user id. This leaves out anyone who has never had a piece.
export query list(_: Staff, db: State, now: Now) -> Map<Text, History> {
  spec today = calendar.today(db.stall, now)
  claim succeeds and every id: Text {
    is_history(of(result, id), id, db.fish.entries(), db.pieces, today)
  }

  // Nothing is held against someone whose pieces are all paid for, run out or not yet late.
  claim succeeds and every id: Text {
    is_blameless = every (fish_id, fish) in db.fish.entries() {
      if db.pieces.row((fish_id, id)) is some(saved) {
        today <= fish.day or saved.pickup is :paid(_) | :ran_out
      }
    }

    if is_blameless { of(result, id).missed == 0 and of(result, id).to_pay == 0 }
  }

  tally(db.fish, db.pieces, calendar.today(db.stall, now))
}

// This counts pieces. Counting the orders themselves would show who has ordered a fish that has no
// price, and whose order dropped or is short.
fn tally(fish: FishTable, pieces: Pieces, today: Date) -> Map<Text, History> {
  claim every id: Text {
    is_history(of(result, id), id, fish.entries(), pieces, today)
  }

  var found = Map<Text, History>()
  all_fish = fish.all().to_list()
  for done, (fish_id, listed) in all_fish {
    invariant every id: Text {
      is_history(of(found, id), id, all_fish[..done], pieces, today)
    }

    price = listed.price() else continue
    spec before = found
    for row in pieces.all().under(fish_id) {
      invariant every id: Text {
        if pieces.row((fish_id, id)) is some(saved) and not _rest.rows_left().has((fish_id, id)) {
          of(found, id) == of(before, id).with_piece(Piece(saved, price), listed.day, today)
        } else {
          of(found, id) == of(before, id)
        }
      }

      edit history = found.get_or_insert(row.key().1, History {})
      history = history.with_piece(Piece(row.value(), price), listed.day, today)
    }
  }

  found
}

fn History.with_piece(self, piece: Piece, day: Date, today: Date) -> History {
  is_missed = day < today and piece.is_waiting()
  History {
    orders: @orders + 1,
    latest: max(@latest else day, day),
    missed: if is_missed { @missed + 1 } else { @missed },
    to_pay: if is_missed { @to_pay + piece.cost } else { @to_pay },
  }
}

spec fn of(found: Map<Text, History>, id: Text) -> History { found.get(id) else History {} }

// What this person's pieces of these fish come to.
spec fn is_history(
  history: History,
  id: Text,
  fish: [(Int, Fish)],
  pieces: Pieces,
  today: Date,
) -> Bool {
  had = fish.filter(row => row.1.price() is not none and pieces.row((row.0, id)) is not none)
  missed = had.filter(row => row.1.day < today and pieces.row((row.0, id))?.pickup == :due)
  history.orders == had.size
    and is_last(history.latest, had.map(row => row.1.day))
    and history.missed == missed.size
    and history.to_pay.units == missed.sum(
      row => (pieces.row((row.0, id))?.ounces else 0) * (row.1.price()?.units else 0) / 16
    )
}

spec fn is_last(latest: Date?, days: [Date]) -> Bool {
  last = latest else return days.size == 0
  days.has(last) and every day in days { day <= last }
}
