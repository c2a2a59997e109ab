// The stall's days.
import time { Date }
import tzdata
import zone { Zone }
import ./state { Stall }

pub fn today(stall: Stall, now: Moment) -> Date { load(stall.zone).to_local(now).date }

// This goes by the zone that the stall had then, so a new one can't end that day or bring it back.
pub fn is_same_day(stall: Stall, earlier: Moment, now: Moment) -> Bool {
  local = load(stall.zone_at(earlier))
  local.to_local(earlier).date == local.to_local(now).date
}

fn load(name: Str) -> Zone {
  tzdata.load(name) else panic("a zone is checked before it's saved")
}

pub fn coming_friday(from: Date, skip_today: Bool) -> Date {
  days_left = (5 - from.weekday()).floor_mod(7)
  from.plus_days(if days_left == 0 and skip_today { 7 } else { days_left })
    else panic("it's not yet the year 9999")
}
