// The stall's name, where to find it, and its time zone.
import calls { Edit }
import time { Date }
import tzdata
import server/backend { Staff, Tx }
import ./calendar
import ./state { FormerZone, Note, Stall, State, UserName }

pub data Details { name: UserName, pickup: Note, zone: Text }

export query details(db: State) -> Details by anyone {
  Details { name: db.stall.name, pickup: db.stall.pickup, zone: db.stall.zone }
}

export query zones(_: Staff, _db: State) -> List<Text> { tzdata.names() }

export mutation update(_: Staff, edit db: State, edit tx: Tx, change: Edit<Details>) -> Details {
  typed = change.over(details(db))
  if tzdata.load(typed.zone) is none { fail calls.invalid("There’s no such time zone.") }
  var stall = Stall { ..db.stall, name: typed.name, pickup: typed.pickup, zone: typed.zone }
  if stall.zone != db.stall.zone {
    (today, new_today) = (calendar.today(db.stall, tx.now), calendar.today(stall, tx.now))
    check_between_markets(db, today, new_today)
    check_deadlines_hold(db, today, new_today)
    stall.former_zones.push(FormerZone { name: db.stall.zone, until: tx.now })
  }

  db.stall = stall
  typed
}

// A new zone moves the start and the end of each day that customers are counting on. Until its
// first price a stall may still be setting up, and may only find on the day that its zone is wrong.
fn check_between_markets(db: State, today: Date, new_today: Date) {
  listed = db.fish.all().values()
  if listed.all(fish => fish.price() is none) { return }
  to_come = listed.last_where(fish => {
    fish.status is not :called_off and (today <= fish.day or new_today <= fish.day)
  })

  fish = to_come else return
  fail calls.invalid(
    "The time zone can only change between markets. Try again once {fish.name}’s day is over."
  )
}

// Even while setting up, a new zone mustn't make orders lapse, or bring back those that have. This
// refuses whether or not the fish has any, so it doesn't give them away.
fn check_deadlines_hold(db: State, today: Date, new_today: Date) {
  in_between = db.fish.all().values().first_where(fish => {
    fish.status is :expected and (today <= fish.day < new_today or new_today <= fish.day < today)
  })

  fish = in_between else return
  effect = if new_today < today { "reopen" } else { "end" }
  fail calls.invalid(
    "That time zone would {effect} the market day for {fish.name}. Try again tomorrow."
  )
}
