// The days that scenes are played on, and moving between them.
import time { Date }
import server/scenarios { checkpoint, move_clock, wait }

// Each scene starts on this Monday, just after 4 in the morning at the stall.
pub const monday = Date { year: 2027, month: 3, day: 1 }
pub const friday = Date { year: 2027, month: 3, day: 5 }
pub const saturday = Date { year: 2027, month: 3, day: 6 }
pub const sunday = Date { year: 2027, month: 3, day: 7 }
pub const next_monday = Date { year: 2027, month: 3, day: 8 }
pub const next_friday = Date { year: 2027, month: 3, day: 12 }

pub fn wait_days(count: Int) { wait(24h * count) }

// Sets the server's clock to this time at the stall, which is five hours behind UTC until March 14.
pub fn set_clock(day: Date, time_of_day: Duration) {
  move_clock(Duration.from_ms((day.start_of_day() + time_of_day + 5h).ms() - checkpoint().at))
}
