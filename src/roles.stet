// Each account has one role, which is saved as its rank (`user.role`).
//
// Stet's libraries have their own words, which stay wherever those are called. A *member* is any
// account, and an *admin* is an owner. *Staff* are fishmongers and owners, so an export that takes
// `Staff` in place of `User` refuses a customer. The settings ADMIN_EMAIL and ADMIN_PASSWORD keep
// their names, since running servers already have them.

pub type Role = customer | fishmonger | owner

// The gap is for roles that you add later, since a saved rank can't change its meaning.
pub table Role.rank(self) -> Int {
  :customer   => 0
  :fishmonger => 1
  :owner      => 5
}

pub fn with_rank(rank: Int) -> Role {
  Role.all.filter(role => role.rank() <= rank).max_by(role => role.rank()) else :customer
}
