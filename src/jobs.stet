// Works out which repairs were one job, as when a heavy repair takes two mechanics.
import ./episodes { Finding, repairs }

// `id` is the position of one of the job's visits. Its times run from the start of its first repair
// to the end of its last.
pub data Job { id: Size, started_at: Moment, finished_at: Moment }

// Returns each visit's job. Repairs for the same fault are one job if their times overlap, directly
// or through another of them. `findings` are in the order that the visits began.
pub fn find(findings: [Finding]) -> List<Job> {
  var jobs = List<Job>()
  for at, finding in findings {
    var job = Job { id: at, started_at: finding.started_at, finished_at: finding.finished_at }
    if finding.is_repair {
      // It may join several, since two unrelated components can both be related to a third.
      var joined = List<Job>()
      for i, other in jobs {
        if finding.started_at < other.finished_at
            and not joined.has(other)
            and repairs(findings[i], finding) {
          joined.push(other)
          job.started_at = min(job.started_at, other.started_at)
          job.finished_at = max(job.finished_at, other.finished_at)
        }
      }

      for edit other in jobs {
        if joined.has(other) { other = job }
      }
    }

    jobs.push(job)
  }

  // A release belongs to the job that it begins during, but doesn't lengthen it or link it to
  // another. This comes last, as one that began with the job may have been reported before it.
  for at, finding in findings {
    if finding.is_repair { continue }
    for i, other in findings {
      if jobs[i].started_at <= finding.started_at < jobs[i].finished_at
          and repairs(other, finding) {
        jobs[at] = jobs[i]
        break
      }
    }
  }

  jobs
}
