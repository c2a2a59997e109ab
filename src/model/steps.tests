// What can happen in a generated market. There are few values, so that steps often meet.
import ../../share/amounts { Catch, Price }
import ../../share/terms { Order }
import ../helpers/days { friday, monday }

pub type Who = ann | bo

pub const market_days = [monday, friday]

// `day` is a position in `market_days`.
pub table Kind | day: Int {
  cod          | 0
  hake         | 0
  tuna         | 1
}

// These give odd cents, a tie with each limit, and an order that shrinks to nothing.
pub table Level | price: Price {
  high          | 31.07
  middle        | 19.99
  low           | 12.35
}

pub table Terms | order: Order {
  thrifty       | Order { ounces: 37, limit: 12.35, if_higher: :shrink }
  firm          | Order { ounces: 21, limit: 19.99, if_higher: :cancel }
  lavish        | Order { ounces: 7, limit: 31.07, if_higher: :cancel }
  tiny          | Order { ounces: 1, limit: 19.99, if_higher: :shrink }
}

// With those orders, these fit one or both exactly, or leave 3 oz, 4 oz or more.
pub table Haul | ounces: Catch? {
  plenty       | none
  fair         | 44
  poor         | 25
  scant        | 10
}

pub type Step =
  | order(Who, Kind, Terms)
  | withdraw(Who, Kind)
  | post(Kind, Level, Haul)
  | change_catch(Kind, Haul)
  | lower(Kind, Level)
  | call_off(Kind)
  | take_offer(Who, Kind)
  | set_cut(Who, Kind, Bool)
  | set_ran_out(Who, Kind, Bool)
  | hand_over(Who, Kind)
  | undo_hand_over(Who, Kind)
  | next_market
  | restart
