// Which of a customer's called-off orders their board and their email leave out. A fish that's
// listed again would otherwise be both canceled and coming.
import ./state { Fish, FishTable, OrderKey, kind_of }

// `ordered` has the keys of all their orders. One that's called off gives way to any of the same
// kind and day that isn't, or that was listed later.
pub fn is_left_out(all_fish: FishTable, ordered: [OrderKey], fish_id: Int) -> Bool {
  fish = all_fish.get(fish_id) else return false
  fish.status is :called_off and ordered.any(((other_id, _)) => {
    other = all_fish.get(other_id) else return false
    are_alike(fish, other) and (other.status is not :called_off or other_id > fish_id)
  })
}

fn are_alike(one: Fish, other: Fish) -> Bool {
  one.day == other.day and kind_of(one.name) == kind_of(other.name)
}

// If they're told that an order is canceled, they're told of no other for that kind and day. An
// order is only left out if it's called off, and they have another like it.
pub proof fn news_never_conflicts(all_fish: FishTable, ordered: [OrderKey]) {
  claim every key in ordered {
    if all_fish.row(key.0) is some(fish) {
      others = ordered.filter(
        other => other.0 != key.0
          and all_fish.row(other.0) is some(like)
          and like.day == fish.day
          and kind_of(like.name) == kind_of(fish.name)
      )
      if is_left_out(all_fish, ordered, key.0) {
        fish.status is :called_off and not others.is_empty()
      } else if fish.status is :called_off {
        every other in others { is_left_out(all_fish, ordered, other.0) }
      }
    }
  }
}
