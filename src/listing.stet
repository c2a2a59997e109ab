// How a fishmonger says which fish are expected. No answer or refusal here depends on the orders,
// so none can hint that there are any.
import calls { Edit }
import time { Date }
import unicode
import server/backend { Now, Staff, Tx }
import ./calendar
import ./order_mail
import ./state { Fish, FishName, Note, State, kind_of }

const max_weeks_ahead = 8
const recent_listings = 40

pub data RecentFish { key name: FishName, note: Note }
pub data Suggestions { day: Date, fish: List<RecentFish> }

// The coming Friday, and the recent fish that aren't listed for it yet. Once a Friday's prices
// start to go up, it's time for the next one.
export query suggestions(_: Staff, db: State, now: Now) -> Suggestions {
  today = calendar.today(db.stall, now)
  has_begun = db.fish.all_with_key(it => it.day, today).values().any(it => it.price() is not none)
  day = calendar.coming_friday(today, skip_today: has_begun)

  var kinds = Set<Text>(), recent = List<RecentFish>()
  for fish in db.fish.all_by(it => it.day).reversed().limit(recent_listings).values() {
    kind = kind_of(fish.name)
    if kinds.add(kind) and db.fish_of_kind(kind, day) is none {
      recent.push(RecentFish { name: fish.name, note: fish.note })
    }
  }

  Suggestions { day, fish: recent.sorted_by(it => kind_of(it.name)) }
}

// Returns the new fish's id.
export mutation add(
  _: Staff,
  edit db: State,
  edit tx: Tx,
  day: Date,
  name: FishName,
  note: Note,
) -> Int {
  days_ahead = time.days_between(calendar.today(db.stall, tx.now), day)
  if days_ahead < 0 {
    fail calls.invalid("That day has already passed.", field: "day")
  }

  if days_ahead > max_weeks_ahead * 7 {
    fail calls.invalid("Choose a day in the next {max_weeks_ahead} weeks.", field: "day")
  }

  trimmed = FishName.of(unicode.trim(name)) else fail calls.invalid("Name the fish.", field: "name")
  if db.fish_of_kind(kind_of(trimmed), day) is some(listed) {
    fail calls.invalid("{listed.name} is already listed for that day.", field: "name")
  }

  // Fish are never removed, so this is new. The gaps between ids from `tx.new_id` could count the
  // orders that were placed meanwhile.
  id = db.fish.size() + 1
  db.fish.insert(id, Fish { day, name: trimmed, note })
  id
}

export mutation change_note(_: Staff, edit db: State, fish_id: Int, note: Edit<Note>) -> Note {
  var fish = db.listed_fish(fish_id)
  fish.note = note.over(fish.note)
  db.fish.put(fish_id, fish)
  fish.note
}

// For a fish that didn't come in, or was listed by mistake. Its orders lapse, and stay sealed.
export mutation call_off(_: Staff, edit db: State, edit tx: Tx, fish_id: Int) {
  fish = db.listed_fish(fish_id)
  if fish.status is :priced(_) {
    fail calls.invalid("{fish.name} has a price. If you run out, say so on the cutting list.")
  }

  // A repeat would email everyone again, and could be timed over and over to count their orders.
  if fish.status is :called_off { return }
  db.fish.put(fish_id, Fish { ..fish, status: :called_off })
  order_mail.tell_all_who_ordered(edit db, edit tx, fish_id, fish.day)
}
