// Each account has one role, which is saved as its rank (`user.role`).
//
// Stet's `backend.Staff` means those who run an app, which here is the officers and the admins. An
// export that takes one in place of `User` refuses the people whom this app calls staff.
import calls

pub type Role = staff | officer | admin

// The gap is for roles that you add later, since a saved rank can't change its meaning.
pub table Role.rank(self) -> Int {
  :staff   => 0
  :officer => 1
  :admin   => 5
}

pub fn with_rank(rank: Int) -> Role {
  Role.all.filter(role => role.rank() <= rank).max_by(role => role.rank()) else :staff
}

pub fn check_at_least(rank: Int, least: Role) {
  if rank < least.rank() { fail calls.forbidden("You aren't allowed to do that.") }
}
