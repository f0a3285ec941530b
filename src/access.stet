// Who may do what.
import server/verbs

// Each role may do all that those before it may. Whoever signs up starts as a building manager,
// who has no elevators. The accounts store the rank.
pub table Role | rank: Int {
  manager      | 0
  mechanic     | 1
  supervisor   | 2
}

pub type Supervisor = verbs.HasRole<Text, 2>
