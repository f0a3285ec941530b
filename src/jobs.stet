// Works out which repairs were one job, as when a heavy repair takes two mechanics.
import ./finding { Finding, repairs }

// `id` is the position of one of the job's visits. Its times run from the start of its first repair
// to the end of its last.
pub data Job { id: Size, started_at: Moment, finished_at: Moment }

fn Job.is_under_way(self, moment: Moment) -> Bool { @started_at <= moment < @finished_at }

// A job lasts until its repairs have ended. Overlapping repairs of one fault are one job, and so
// any chain of them is too. That leaves out follow-ups.
pub spec fn links_overlaps(findings: [Finding], jobs: [Job]) -> Bool {
  jobs.size <= findings.size and every j in 0..jobs.size {
    if findings[j].is_ordinary_repair() {
      findings[j].finished_at <= jobs[j].finished_at and every i in 0..j {
        if findings[i].follows is none
            and repairs(findings[i], findings[j])
            and findings[j].started_at < findings[i].finished_at {
          jobs[i] == jobs[j]
        }
      }
    }
  }
}

// No job goes on through a break in the work.
pub spec fn ends_at_breaks(findings: [Finding], jobs: [Job]) -> Bool {
  every j in 0..findings.size {
    if is_quiet_before(findings, j) {
      every i in 0..min(j, jobs.size) {
        if findings[i].is_ordinary_repair() { jobs[i].finished_at <= findings[j].started_at }
      }
    }
  }
}

// Every repair before the visit at `at`, unless it's a follow-up, had ended when that began, and no
// later visit began sooner.
pub spec fn is_quiet_before(findings: [Finding], at: Int) -> Bool {
  0 <= at < findings.size
    and (every i in 0..at {
      if findings[i].is_ordinary_repair() { findings[i].finished_at <= findings[at].started_at }
    })
    and every i in at..findings.size { findings[at].started_at <= findings[i].started_at }
}

// Returns each visit's job. Repairs for the same fault are one job if their times overlap, directly
// or through another of them. `findings` are in the order that the visits began.
pub fn find(findings: [Finding]) -> List<Job> {
  claim result.size == findings.size
  claim links_overlaps(findings, result)
  claim ends_at_breaks(findings, result)
  claim every at in 0..result.size { result[at].started_at <= findings[at].started_at }

  var jobs = List<Job>()
  for at, finding in findings {
    invariant jobs.size == at
    invariant links_overlaps(findings, jobs)
    invariant ends_at_breaks(findings, jobs)
    invariant every i in 0..at { jobs[i].started_at <= findings[i].started_at }

    var job = Job { id: at, started_at: finding.started_at, finished_at: finding.finished_at }

    // A repair may join several jobs, since two unrelated components can both be related to a
    // third.
    var joined = List<Job>()
    if finding.is_ordinary_repair() {
      for i, other in jobs {
        invariant job.started_at <= finding.started_at and finding.finished_at <= job.finished_at
        invariant every it in joined {
          finding.started_at < it.finished_at
            and job.started_at <= it.started_at
            and it.finished_at <= job.finished_at
        }

        invariant every k in 0..i {
          if finding.started_at < jobs[k].finished_at
              and findings[k].follows is none
              and repairs(findings[k], finding) {
            joined.has(jobs[k])
          }
        }

        if finding.started_at < other.finished_at
            and findings[i].follows is none
            and not joined.has(other)
            and repairs(findings[i], finding) {
          joined.push(other)
          job.started_at = min(job.started_at, other.started_at)
          job.finished_at = max(job.finished_at, other.finished_at)
        }
      }
    }

    if not joined.is_empty() {
      jobs = jobs.map(other => if joined.has(other) { job } else { other })
    }

    jobs.push(job)
  }

  // A release or a follow-up belongs to the job that it begins during, but doesn't lengthen it or
  // link it to another. This comes last, as one that began with the job may have been reported
  // before it.
  List.filled_by(jobs.size, at => if findings[at].is_ordinary_repair() {
    jobs[at]
  } else {
    job_under_way(findings, jobs, at)
  })
}

// An ordinary repair's job comes first, so that no follow-up takes a release away from it. Nothing
// joins a follow-up for damage, which would otherwise pass one release's free return on to another.
fn job_under_way(findings: [Finding], jobs: [Job], at: Size) -> Job {
  visit = findings[at]
  var of_follow_up: Job? = none
  for i, job in jobs {
    if job.is_under_way(visit.started_at) and repairs(findings[i], visit) {
      if findings[i].follows is none { return job }
      if not findings[i].cause.is_damage { of_follow_up = of_follow_up else job }
    }
  }

  of_follow_up else jobs[at]
}

// The visit at `at` has that job, or is a follow-up for its fault that begins during it.
pub spec fn is_on_job(findings: [Finding], jobs: [Job], job: Job, at: Int) -> Bool {
  jobs[at] == job
    or (findings[at].follows is not none
      and job.started_at <= findings[at].started_at < job.finished_at
      and any i in 0..findings.size {
        jobs[i] == job and findings[i].follows is none and repairs(findings[i], findings[at])
      })
}

// Returns the positions, from `first` on, of the reports on that visit's job. `find` gives a
// follow-up one job, but it's on each that it begins during. `findings` are in the order that the
// visits began.
pub fn reports_on(findings: [Finding], jobs: [Job], first: Size) -> List<Size> {
  require jobs.size == findings.size
  claim every at in result {
    at < findings.size and is_on_job(findings, jobs, jobs[first], at)
  }

  job = jobs[first]
  end = findings.partition_point(it => it.started_at <= job.finished_at)
  var own_repairs = List<Size>(), reports = List<Size>()
  for at in first..end {
    invariant every i in own_repairs {
      i < jobs.size and jobs[i] == job and findings[i].follows is none
    }

    if jobs[at] == job and findings[at].is_ordinary_repair() { own_repairs.push(at) }
  }

  for at in first..end {
    visit = findings[at]
    follows_during = job.is_under_way(visit.started_at)
      and visit.follows is not none
      and own_repairs.any(i => repairs(findings[i], visit))
    if jobs[at] == job or follows_during { reports.push(at) }
  }

  reports
}
