// Each account has one role, which is saved as its rank (`user.role`).
import fields

pub type Role = colleague | specialist | chief
pub Role is fields.Fields

// The gap leaves room for more roles, since a saved rank can't change its meaning.
pub table Role.rank(self) -> Int {
  :colleague  => 0
  :specialist => 1
  :chief      => 5
}

pub fn with_rank(rank: Int) -> Role {
  if rank >= Role.chief.rank() { return :chief }
  if rank >= Role.specialist.rank() { :specialist } else { :colleague }
}

// The rules compare ranks, so two roles that shared one would have each other's rights.
claim every role: Role { with_rank(role.rank()) == role }
