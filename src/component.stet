// The tree of components. Its roots are an elevator's systems, such as the doors or the drive.
import ./names { Code, Name }

pub const max_depth = 12

// The codes from a system down to a component, as in doors, door-operator, door-belt.
pub type Lineage = List<Code> where 1 <= it.size <= max_depth

pub data Component { name: Name, lineage: Lineage }

spec fn are_siblings(a: [Code], b: [Code]) -> Bool {
  a.size > 1 and b.size > 1 and a[..a.size - 1] == b[..b.size - 1]
}

// Two components are related if one is or contains the other, or if they have the same parent.
pub fn are_related(a: Lineage, b: Lineage) -> Bool {
  claim result == (a.is_prefix_of(b) or b.is_prefix_of(a) or are_siblings(a, b))

  // A fault in one system is never taken for a fault in another.
  claim if result { a[0] == b[0] }
  claim if a == b { result }

  // Siblings differ in their last code. Two systems have no parent, so they aren't siblings.
  compared = if a.size == b.size and a.size > 1 { a.size - 1 } else { min(a.size, b.size) }

  // Grouping compares every pair of visits, and the deepest code rules out an unrelated one at
  // once.
  a[compared - 1] == b[compared - 1] and a[..compared] == b[..compared]
}
