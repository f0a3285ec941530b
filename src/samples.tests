// Values that the tests of several modules use.
import time
import ./component { Lineage }
import ./names { Code }

pub fn at(timestamp: Str) -> Moment { time.parse(timestamp) else panic("that's a timestamp") }

// Reads a path such as "doors/operator/belt".
pub fn lineage(path: Str) -> Lineage {
  var codes = List<Code>()
  for code in path.split('/') { codes.push(code) }
  codes
}
