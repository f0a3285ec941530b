// Values that the tests of several modules use.
import time

pub fn at(timestamp: Str) -> Moment { time.parse(timestamp) else panic("that's a timestamp") }
