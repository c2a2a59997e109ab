// The fish for today and the days to come. Anyone may read this, as they could a chalkboard.
import time { Date }
import server/backend { Now }
import ../share/amounts { Price }
import ./calendar
import ./state { Note, State }

pub data Listing { key id: Int, name: Text, note: Note, price: Price? }
pub data MarketDay { key day: Date, fish: List<Listing> }

// `suggested_day` is the one that a fishmonger is most likely to list fish for.
pub data Board { today: Date, suggested_day: Date, days: List<MarketDay> }

export query upcoming(db: State, now: Now) -> Board by anyone {
  today = calendar.today(now)
  var by_day = Map<Date, List<Listing>>()
  for (id, fish) in db.fish.all_by(it => it.day).from(today).to_list() {
    by_day.get_or_insert(fish.day, [])
      .push(Listing { id, name: fish.name, note: fish.note, price: fish.price() })
  }

  days = by_day.map((day, fish) => MarketDay { day, fish })
  Board { today, suggested_day: calendar.friday_on_or_after(today), days }
}
