// Each person's dealings with the stall, which tell a regular from a no-show.
import time { Date }
import server/backend { Now, Staff }
import ../share/amounts { Usd }
import ./calendar
import ./outcomes { Portion }
import ./state { Cuts, FishTable, State }

// `missed` is how many of their pieces are still waiting from days that are over, and `to_pay` is
// what those come to.
pub data History { orders: Int = 0, latest: Date? = none, missed: Int = 0, to_pay: Usd = 0 }

// By user id. This leaves out anyone who has never had a piece.
export query list(_: Staff, db: State, now: Now) -> Map<Text, History> {
  tally(db.fish, db.cuts, calendar.today(db.stall, now))
}

// This counts pieces. Counting the orders themselves would show who has ordered a fish that has no
// price, and whose order dropped or is short.
fn tally(fish: FishTable, cuts: Cuts, today: Date) -> Map<Text, History> {
  var found = Map<Text, History>()
  for (fish_id, listed) in fish.all().to_list() {
    price = listed.price() else continue
    for row in cuts.all().under(fish_id) {
      portion = Portion(row.value(), price)
      edit history = found.get_or_insert(row.key().1, History {})
      history.orders += 1
      history.latest = max(history.latest else listed.day, listed.day)
      if listed.day < today and portion.is_waiting() {
        history.missed += 1
        history.to_pay += portion.cost
      }
    }
  }

  found
}
