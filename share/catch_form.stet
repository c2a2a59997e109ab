// A catch as the fishmonger types it, in pounds and ounces.
import ./amounts { Catch, max_catch_pounds, ounces_per_pound }
import ./order_form { OddOunces }

pub type CatchPounds = Int where 0 <= it <= max_catch_pounds, "Enter 0 to 9,999 pounds."

// Either part may be left blank. If both are, there's enough for everyone.
pub data CatchForm { pounds: CatchPounds? = none, ounces: OddOunces? = none }

pub fn CatchForm.new(catch_ounces: Catch?) -> CatchForm {
  total = catch_ounces else return CatchForm {}
  CatchForm { pounds: total / ounces_per_pound, ounces: total % ounces_per_pound }
}
