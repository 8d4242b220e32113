// Each account has one role, which is saved as its rank (`user.role`). An export that takes `Staff`
// in place of `User` refuses anyone whose rank is below a manager's.
import calls
import fields { Fields }

pub table Role | label: Str {
  salesperson  | "Salesperson"
  manager      | "Manager"
  admin        | "Admin"
}

pub Role is Fields

// The gap is for roles that you add later, since a saved rank can't change its meaning.
pub table Role.rank(self) -> Int {
  :salesperson => 0
  :manager     => 1
  :admin       => 5
}

// Every claim about a manager goes by rank, so they'd all hold if a salesperson had that rank too.
claim Role.salesperson.rank() < Role.manager.rank() < Role.admin.rank()

pub fn with_rank(rank: Int) -> Role {
  Role.all.filter(role => role.rank() <= rank).max_by(role => role.rank()) else :salesperson
}

pub fn check_at_least(rank: Int, least: Role) {
  if rank < least.rank() { fail calls.forbidden("You aren't allowed to do that.") }
}
