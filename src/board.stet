// The fish for today and the days to come. Anyone may read this, as they could a chalkboard.
import time { Date }
import server/backend { Now }
import ../share/amounts { Price }
import ./calendar
import ./state { Fish, Note, State, kind_of }

const max_past_prices = 4

pub data PastPrice { key day: Date, price: Price }

// `past_prices` are those of the same kind of fish, latest first. They help in choosing a limit.
pub data Listing {
  key id: Int,
  name: Text,
  note: Note,
  price: Price?,
  past_prices: List<PastPrice>,
}

pub data MarketDay { key day: Date, fish: List<Listing> }
pub data Board { today: Date, days: List<MarketDay> }

export query upcoming(db: State, now: Now) -> Board by anyone {
  today = calendar.today(db.stall, now)
  var by_day = Map<Date, List<Listing>>()
  for (id, fish) in db.fish.all_by(it => it.day).from(today).to_list() {
    listing = Listing {
      id,
      name: fish.name,
      note: fish.note,
      price: fish.price(),
      past_prices: past_prices(db, fish),
    }

    by_day.get_or_insert(fish.day, []).push(listing)
  }

  Board { today, days: by_day.map((day, fish) => MarketDay { day, fish }) }
}

// Each is from an earlier day than the one before it.
fn past_prices(db: State, fish: Fish) -> List<PastPrice> {
  var found = List<PastPrice>()
  for row in db.fish.all_by(it => it.kind).under(kind_of(fish.name)).reversed() {
    other = row.value()
    if other.day < (found.last()?.day else fish.day) and other.price() is some(price) {
      found.push(PastPrice { day: other.day, price })
    }

    if found.size == max_past_prices { break }
  }

  found
}
