// Each account has one role, which is saved as its rank (`user.role`). A higher rank doesn't
// include a lower one's work: an admin looks after accounts, and isn't an accessibility engineer.

// The gap is for roles that are added later, since a saved rank can't change its meaning.
pub table Role | rank: Int | label: Str {
  member       | 0         | "Team member"
  engineer     | 1         | "Accessibility engineer"
  admin        | 5         | "Admin"
}

pub fn with_rank(rank: Int) -> Role { Role.all.first_where(role => role.rank == rank) else :member }
