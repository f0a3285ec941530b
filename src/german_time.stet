// Weekends and contract years go by the clocks in Germany, wherever the server runs.
import time { Date }
import tzdata
import zone

const berlin: zone.Zone = tzdata.load("Europe/Berlin") else panic("the zone is built in")
const saturday = 6

pub fn date_of(moment: Moment) -> Date { berlin.to_local(moment).date }

// Returns how much of the time from `start` to `end` is on a Saturday or a Sunday.
pub fn weekend_time(start: Moment, end: Moment) -> Duration {
  claim if end <= start { result == 0s }

  var total = 0s, at = start
  while at < end {
    invariant if end <= start { at == start and total == 0s }

    day = date_of(at)
    next_day = day.plus_days(1) else panic("no visit is in the future")
    until = min(end, berlin.start_of_day(next_day))
    if day.weekday() >= saturday { total += until - at }
    at = until
  }

  total
}
