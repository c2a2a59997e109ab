// The stall's days.
import time { Date }
import tzdata

pub fn today(now: Moment) -> Date {
  zone = tzdata.load("America/New_York") else panic("that's a zone")
  zone.to_local(now).date
}

pub fn friday_on_or_after(day: Date) -> Date {
  day.plus_days((5 - day.weekday()).floor_mod(7)) else panic("the calendar ends on a Friday")
}
