// Which market day the fishmonger's lists are showing.
import time { Date }
import ./state { State }

// `earlier` and `later` are the market days on either side.
pub data DayChoice { day: Date, today: Date, earlier: Date?, later: Date? }

// With no day asked for, this is the latest one that has come, since later ones have nothing to
// cut.
pub fn choose(db: State, asked: Date?, today: Date) -> DayChoice {
  latest = db.fish.all_by(it => it.day).through(today).reversed().limit(1).values().first()?.day
  day = asked else latest else day_after(db, today) else today
  DayChoice { day, today, earlier: day_before(db, day), later: day_after(db, day) }
}

fn day_before(db: State, day: Date) -> Date? {
  db.fish.all_by(it => it.day).before(day).reversed().limit(1).values().first()?.day
}

fn day_after(db: State, day: Date) -> Date? {
  db.fish.all_by(it => it.day).after(day).limit(1).values().first()?.day
}
