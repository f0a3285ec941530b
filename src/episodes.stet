// Groups one elevator's visits into fault episodes. episode_choice.stet picks each one's episode.
part episode_choice

import ./finding {
  Finding, agree, are_in_order, are_linked, are_one_crew, fits_one_fault, is_colleague,
  is_same_fault, repairs, shares_fault,
}
import ./jobs { Job }

// `episode` is the position of the episode's first visit. A return is a visit that begins once
// its episode's first job is over. But a follow-up is one just if the visit that it follows is.
pub data Placement { episode: Size, is_return: Bool }

// The visits that have been placed so far. `first_job_ends` is by episode, and has none for one
// that has had no repair.
type Grouping { placements: List<Placement>, first_job_ends: List<Moment?> }
  claim every placed in @placements { placed.episode < @first_job_ends.size }

// The episode had a repair before the visit at `at`, and its first job was over when that began.
pub spec fn is_first_job_over(
  findings: [Finding],
  job_of: [Job],
  placed: [Placement],
  episode: Int,
  at: Int,
) -> Bool {
  (any i in 0..at { findings[i].is_repair and placed[i].episode == episode }) and every i in 0..at {
    if findings[i].is_ordinary_repair()
        and placed[i].episode == episode
        and not placed[i].is_return {
      job_of[i].finished_at <= findings[at].started_at
    }
  }
}

// A visit that shares a repair's fault, and isn't a return, is in the episode of such a repair.
spec fn joins_colleagues(findings: [Finding], placed: [Placement]) -> Bool {
  every j in 0..placed.size {
    every i in 0..j {
      if shares_fault(findings[i], findings[j]) and not placed[j].is_return {
        any k in 0..j {
          shares_fault(findings[k], findings[j]) and placed[k].episode == placed[j].episode
        }
      }
    }
  }
}

// It's in that very repair's if they agree, or if it fits no other fault.
spec fn keeps_crews_together(findings: [Finding], placed: [Placement]) -> Bool {
  every j in 0..placed.size {
    every i in 0..j {
      if shares_fault(findings[i], findings[j])
          and not placed[j].is_return
          and (agree(findings[i], findings[j]) or fits_one_fault(findings, i, j)) {
        placed[i].episode == placed[j].episode
      }
    }
  }
}

// One of the job's reports that found no damage looks like the fault that `earlier` attended to.
pub spec fn job_fits(findings: [Finding], job_of: [Job], job: Job, earlier: Finding) -> Bool {
  any k in 0..findings.size {
    jobs.is_on_job(findings, job_of, job, k)
      and not findings[k].cause.is_damage
      and is_same_fault(earlier, findings[k])
  }
}

// `visit` is a follow-up for damage, and hadn't ended when `job` began.
pub spec fn is_unfinished_damage(visit: Finding, job: Job) -> Bool {
  visit.follows is not none
    and visit.cause is :misuse | :external
    and visit.finished_at > job.started_at
}

// The visit at `j` looks like the fault of the one at `i`, or is a return with a crew that does.
// Damage neither follows a crew nor leads one, and nobody returns to its unfinished follow-up.
pub spec fn may_follow(
  findings: [Finding],
  job_of: [Job],
  i: Int,
  j: Int,
  is_return: Bool,
) -> Bool {
  if is_return and is_unfinished_damage(findings[i], job_of[j]) { return false }
  is_same_fault(findings[i], findings[j])
    or (is_return
      and not findings[j].cause.is_damage
      and job_fits(findings, job_of, job_of[j], findings[i]))
}

// A visit has its own episode, unless it may follow a visit of the one that it's in.
spec fn keeps_faults_apart(findings: [Finding], job_of: [Job], placed: [Placement]) -> Bool {
  every j in 0..placed.size {
    placed[j].episode == j or any i in 0..j {
      placed[i].episode == placed[j].episode
        and may_follow(findings, job_of, i, j, placed[j].is_return)
    }
  }
}

// A visit that fits a return is one too, unless it's damage or a follow-up.
spec fn returns_stay_free(findings: [Finding], placed: [Placement]) -> Bool {
  every j in 0..placed.size {
    every i in 0..j {
      if placed[i].is_return
          and is_same_fault(findings[i], findings[j])
          and not findings[j].cause.is_damage
          and findings[j].follows is none {
        placed[j].is_return
      }
    }
  }
}

// No failed repair is missed, whatever came in between.
spec fn misses_no_failed_repair(findings: [Finding], job_of: [Job], placed: [Placement]) -> Bool {
  every j in 0..placed.size {
    every i in 0..j {
      if repairs(findings[i], findings[j])
          and not findings[j].cause.is_damage
          and findings[j].follows is none
          and not is_unfinished_damage(findings[i], job_of[j])
          and is_first_job_over(findings, job_of, placed, placed[i].episode, j) {
        placed[j].is_return
      }
    }
  }
}

// An episode with a repair has an end to its first job, and none of that job's repairs ends later.
spec fn Grouping.covers_every_repair(self, findings: [Finding], job_of: [Job]) -> Bool {
  every i in 0..@placements.size {
    if findings[i].is_repair {
      @first_job_ends[@placements[i].episode] is some(end)
        and (@placements[i].is_return
          or findings[i].follows is not none
          or job_of[i].finished_at <= end)
    }
  }
}

// Each such end is that of the job of one of the episode's first repairs.
spec fn Grouping.has_only_real_ends(self, findings: [Finding], job_of: [Job]) -> Bool {
  every episode in 0..findings.size {
    if @first_job_ends[episode] is some(end) {
      any i in 0..@placements.size {
        findings[i].is_ordinary_repair()
          and @placements[i].episode == episode
          and not @placements[i].is_return
          and job_of[i].finished_at == end
      }
    }
  }
}

// Places the visits one at a time, in the order that they began. `job_of` has each one's job.
pub fn group(findings: [Finding], job_of: [Job]) -> List<Placement> {
  proved require are_in_order(findings) and are_linked(findings)
  require job_of.size == findings.size
  claim result.size == findings.size
  claim every j in 0..result.size { result[j].episode <= j }
  claim every j in 0..result.size {
    if findings[j].follows is some(i) {
      result[j] == result[i]
    } else {
      result[j].is_return == is_first_job_over(findings, job_of, result, result[j].episode, j)
    }
  }

  claim every j in 0..result.size {
    if result[j].is_return {
      any i in 0..j {
        findings[i].is_ordinary_repair()
          and result[i].episode == result[j].episode
          and job_of[i].finished_at <= findings[j].started_at
      }
    }
  }

  // After one return to an episode, all of its visits are returns, except for follow-ups.
  claim every j in 0..result.size {
    every i in 0..j {
      if result[i].is_return
          and result[i].episode == result[j].episode
          and findings[j].follows is none {
        result[j].is_return
      }
    }
  }

  claim joins_colleagues(findings, result)
  claim keeps_crews_together(findings, result)
  claim keeps_faults_apart(findings, job_of, result)

  // A repair of new damage is never a return.
  claim every j in 0..result.size {
    if findings[j].is_repair and findings[j].cause.is_damage { not result[j].is_return }
  }

  claim misses_no_failed_repair(findings, job_of, result)
  claim returns_stay_free(findings, result)

  var grouping = Grouping { placements: [], first_job_ends: List.filled(findings.size, none) }
  var returns_by_job = Map<Job, Size?>()
  for at, finding in findings {
    invariant grouping.placements.size == at and grouping.first_job_ends.size == findings.size
    invariant grouping.covers_every_repair(findings, job_of)
    invariant grouping.has_only_real_ends(findings, job_of)
    invariant misses_no_failed_repair(findings, job_of, grouping.placements)
    invariant every i in 0..at {
      if grouping.placements[i].is_return { grouping.is_first_job_over(i, findings[i].started_at) }
    }

    invariant every seen, found in returns_by_job {
      if found is some(i) {
        i < at
          and job_fits(findings, job_of, seen, findings[i])
          and not is_unfinished_damage(findings[i], seen)
      }
    }

    invariant keeps_faults_apart(findings, job_of, grouping.placements)

    // A visit only has to join one of its crew, since those before it are already together.
    invariant keeps_crews_together(findings, grouping.placements)

    if finding.follows is some(followed) {
      grouping.placements.push(grouping.placements[followed])
      continue
    }

    // What a job came back to is worked out once, at its first report, so its whole crew shares it.
    job = job_of[at]
    returns_to =
      returns_by_job.get_or_insert_by(job, () => grouping.choose_for_job(findings, job_of, at))
    chosen = if finding.cause.is_damage {
      grouping.choose_for_damage(findings, job_of, at)
    } else {
      grouping.choose(findings[..at], finding, job, finding.started_at, returns_to)
    }

    episode = if chosen is some(i) { grouping.placements[i].episode } else { at }
    is_return = grouping.is_first_job_over(chosen, finding.started_at)

    prove every i in 0..at {
      if shares_fault(findings[i], finding) and not is_return and agree(findings[i], finding) {
        any m in i..at {
          shares_fault(findings[i], findings[m])
            and agree(findings[i], findings[m])
            and not grouping.placements[m].is_return
            and grouping.placements[m].episode == episode
        }
      }
    }

    prove if chosen is some(k) and k < at and agree(findings[k], finding) {
      every i in 0..at {
        shares_fault(findings[i], findings[k]) == shares_fault(findings[i], finding)
      }
    }

    grouping.placements.push(Placement { episode, is_return })
    if finding.is_repair and not is_return {
      end = job.finished_at
      grouping.first_job_ends[episode] = max(grouping.first_job_ends[episode] else end, end)
    }
  }

  grouping.placements
}

// Returns whether there's a visit, and its episode's first job was over by `moment`.
fn Grouping.is_first_job_over(self, visit: Size?, moment: Moment) -> Bool {
  visit is some(i) and @first_job_ends[@placements[i].episode] is some(end) and end <= moment
}
