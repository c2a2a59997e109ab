// The stall's days.
import time { Date }
import tzdata
import ./state { Stall }

pub fn today(stall: Stall, now: Moment) -> Date {
  zone = tzdata.load(stall.zone) else panic("a zone is checked before it's saved")
  zone.to_local(now).date
}

pub fn is_same_day(stall: Stall, earlier: Moment, now: Moment) -> Bool {
  today(stall, earlier) == today(stall, now)
}

pub fn coming_friday(from: Date, skip_today: Bool) -> Date {
  days_left = (5 - from.weekday()).floor_mod(7)
  from.plus_days(if days_left == 0 and skip_today { 7 } else { days_left })
    else panic("it's not yet the year 9999")
}
