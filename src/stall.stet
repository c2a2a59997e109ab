// The stall's name, where to find it, and its time zone.
import calls { Edit }
import tzdata
import server/backend { Staff }
import ./state { Note, Stall, State, UserName }

pub data Details { name: UserName, pickup: Note, zone: Text }

export query details(db: State) -> Details by anyone {
  Details { name: db.stall.name, pickup: db.stall.pickup, zone: db.stall.zone }
}

export query zones(_: Staff, _db: State) -> List<Text> { tzdata.names() }

export mutation update(_: Staff, edit db: State, change: Edit<Details>) -> Details {
  typed = change.over(details(db))
  if tzdata.load(typed.zone) is none { fail calls.invalid("There’s no such time zone.") }
  db.stall = Stall { name: typed.name, pickup: typed.pickup, zone: typed.zone }
  typed
}
