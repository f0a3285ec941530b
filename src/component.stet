// The tree of components. Its roots are an elevator's systems, such as the doors or the drive.
import ./names { Code, Name }

pub const max_depth = 12

// The codes from a system down to a component, as in doors, door-operator, door-belt.
pub type Lineage = List<Code> where 1 <= it.size <= max_depth

pub data Component { name: Name, lineage: Lineage }
