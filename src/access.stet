// Who may do what.
import server/verbs

// Each role may do all that those before it may. Whoever signs up starts as a building manager,
// who has no elevators. The accounts store the rank.
pub table Role | rank: Int {
  manager      | 0
  mechanic     | 1
  supervisor   | 2
}

pub fn Role.of_rank(rank: Int) -> Role {
  Role.all.first_where(role => role.rank == rank) else panic("an account's rank is a role's")
}

// Callers who have at least that role.
pub type Mechanic = verbs.HasRole<Text, 1>
pub type Supervisor = verbs.HasRole<Text, 2>
