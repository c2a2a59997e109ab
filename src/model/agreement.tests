// Markets that are played on both the server and the model.
import server/scenarios
import ./comparisons { compare }
import ./plain_model { Model, position }
import ./steps { Haul, Level, Step, Terms }

type Steps = List<Step> where 12 <= it.size <= 24

test "any market agrees with the model" (steps: Steps) with scenarios {
  set_time_limit(5m)
  compare(steps)
}

// Steps alone seldom get as far as a bag with two pieces in it.
test "any afternoon at a busy stall agrees with the model" (
  terms: [Terms; 6],
  cod: Level,
  hake: Level,
  hauls: [Haul; 2],
  steps: Steps,
) with scenarios {
  set_time_limit(5m)
  morning =
    Model {}.rows.map(row => Step.order(row.who, row.kind, terms[position(row.who, row.kind)]))
  compare(morning + [Step.post(:cod, cod, hauls[0]), Step.post(:hake, hake, hauls[1])] + steps)
}

const full_week: List<Step> = [
  :order(:ann, :cod, :thrifty), :order(:ann, :hake, :lavish), :order(:ann, :tuna, :firm),
  :order(:bo, :cod, :firm), :order(:bo, :hake, :tiny), :withdraw(:bo, :hake),
  :post(:cod, :high, :plenty), :hand_over(:ann, :cod), :post(:hake, :high, :plenty),
  :lower(:cod, :middle), :take_offer(:bo, :cod), :set_cut(:bo, :cod, true),
  :set_ran_out(:bo, :cod, true), :hand_over(:ann, :cod), :undo_hand_over(:ann, :cod), :restart,
  :next_market, :post(:tuna, :low, :plenty), :change_catch(:tuna, :poor), :call_off(:tuna),
  :hand_over(:ann, :tuna), :hand_over(:ann, :cod), :undo_hand_over(:ann, :cod),
  :undo_hand_over(:ann, :cod), :set_ran_out(:bo, :cod, false),
]

test "a week with a step of every kind agrees with the model" with scenarios { compare(full_week) }

test "a week in which each step is sent twice agrees with the model" with scenarios {
  compare(full_week.flat_map(step => List.filled(if step is :next_market { 1 } else { 2 }, step)))
}

const short_week: List<Step> = [
  :order(:ann, :cod, :firm), :order(:bo, :cod, :firm), :order(:ann, :cod, :thrifty),
  :order(:bo, :hake, :firm), :order(:ann, :hake, :thrifty), :order(:bo, :hake, :lavish),
  :post(:cod, :middle, :poor), :take_offer(:ann, :cod), :change_catch(:cod, :scant),
  :change_catch(:cod, :fair), :restart, :lower(:cod, :low), :take_offer(:ann, :cod),
  :post(:hake, :high, :scant), :set_ran_out(:bo, :hake, true), :take_offer(:ann, :hake),
  :change_catch(:hake, :plenty), :hand_over(:ann, :cod), :change_catch(:cod, :plenty), :next_market,
  :take_offer(:ann, :hake), :change_catch(:hake, :fair),
]

test "a week of short catches agrees with the model" with scenarios { compare(short_week) }

const week_of_no_shows: List<Step> = [
  :order(:ann, :cod, :thrifty), :order(:ann, :hake, :lavish), :order(:ann, :tuna, :firm),
  :order(:bo, :cod, :firm), :order(:bo, :tuna, :firm), :post(:cod, :middle, :plenty),
  :post(:hake, :high, :plenty), :lower(:hake, :low), :set_cut(:ann, :cod, true), :next_market,
  :post(:tuna, :low, :poor), :next_market, :hand_over(:ann, :cod), :undo_hand_over(:ann, :cod),
  :set_ran_out(:ann, :hake, true), :restart, :hand_over(:bo, :cod),
]

test "a week of no-shows agrees with the model" with scenarios { compare(week_of_no_shows) }
