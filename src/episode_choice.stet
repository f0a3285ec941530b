// Chooses the earlier visit whose episode a report joins.
part of episodes

// Returns the visit whose episode a report that isn't for damage joins, as things stood at
// `moment`, or none if it's a new fault. `job_returns_to` is the visit that its whole job came back
// to.
fn Grouping.choose(
  self,
  earlier: [Finding],
  finding: Finding,
  job: Job,
  moment: Moment,
  job_returns_to: Size?,
) -> Size? {
  require earlier.size <= @placements.size
  claim if result is some(found) {
    (result == job_returns_to and @is_first_job_over(found, moment))
      or (found < earlier.size
        and is_same_fault(earlier[found], finding)
        and if is_unfinished_damage(earlier[found], job) { not @is_first_job_over(found, moment) })
  }

  claim every i in 0..earlier.size {
    if @is_first_job_over(i, moment)
        and repairs(earlier[i], finding)
        and not is_unfinished_damage(earlier[i], job) {
      @is_first_job_over(result, moment)
    }
  }

  claim every i in 0..earlier.size {
    if @is_first_job_over(i, moment)
        and @placements[i].is_return
        and is_same_fault(earlier[i], finding)
        and not is_unfinished_damage(earlier[i], job) {
      @is_first_job_over(result, moment)
    }
  }

  claim if not @is_first_job_over(result, moment) { @is_right_colleague(earlier, finding, result) }

  crews_return: Size? = if @is_first_job_over(job_returns_to, moment) {
    job_returns_to
  } else {
    none
  }

  // `latest` is the last resort, but is found first for speed. A new fault fits nothing, and then
  // takes one pass over the visits and not one for each step. Nor need a step look past `latest`.
  latest = @latest_fit(earlier, finding, job, moment) else return crews_return
  visits = earlier[..latest + 1]

  // The first four make it a return, so that nothing in between can hide one. A colleague who found
  // no damage is next, since in the episode of some damage the fault would use a second callout.
  @failed_repair(visits, finding, job, moment)
    else @earlier_return(visits, finding, job, moment)
    else @release_since_repaired(visits, finding, latest, moment)
    else crews_return
    else @colleague_to_join(visits, finding, moment)
    else @repair_under_way(visits, finding, moment)
    else latest
}

// New damage never joins an episode that has had a repair. But a release during the repair of that
// damage isn't new, and joins it just as if it had been reported first.
fn Grouping.choose_for_damage(self, findings: [Finding], job_of: [Job], at: Size) -> Size? {
  claim if result is some(found) {
    found < at
      and is_same_fault(findings[found], findings[at])
      and if findings[at].is_repair { @first_job_ends[@placements[found].episode] is none }
  }

  finding = findings[at]
  last_before(at, i => {
    is_during_its_repair = not finding.is_repair
      and findings[i].is_ordinary_repair()
      and findings[i].cause.is_damage
      and job_of[i] == job_of[at]
    may_join = is_during_its_repair or @first_job_ends[@placements[i].episode] is none
    may_join and is_same_fault(findings[i], finding)
  })
}

// Returns a visit to the fault that a job came back to, if any of its reports shows that one wasn't
// fixed. `first` is the job's first report that isn't a follow-up.
fn Grouping.choose_for_job(self, findings: [Finding], job_of: [Job], first: Size) -> Size? {
  proved require are_linked(findings)
  require job_of.size == findings.size
  claim if result is some(found) {
    found < first
      and job_fits(findings, job_of, job_of[first], findings[found])
      and not is_unfinished_damage(findings[found], job_of[first])
  }

  job = job_of[first]
  for at in jobs.reports_on(findings, job_of, first) {
    if findings[at].cause.is_damage { continue }

    // A follow-up counts here, or a colleague who forgot `follows` could use a second callout.
    chosen: Size? = match findings[at].follows {
      none => @choose(findings[..first], findings[at], job, job.started_at, job_returns_to: none)
      some(followed) => if followed < first { followed } else { none }
    }

    if @is_first_job_over(chosen, job.started_at) { return chosen }
  }

  none
}

// Returns the latest visit that `finding` fits, and whose episode it may join.
fn Grouping.latest_fit(
  self,
  earlier: [Finding],
  finding: Finding,
  job: Job,
  moment: Moment,
) -> Size? {
  last_before(earlier.size, i => {
    is_same_fault(earlier[i], finding)
      and not (is_unfinished_for(earlier[i], job) and @is_first_job_over(i, moment))
  })
}

// Returns the latest repair that `finding` fits and could be a return to.
fn Grouping.failed_repair(
  self,
  earlier: [Finding],
  finding: Finding,
  job: Job,
  moment: Moment,
) -> Size? {
  last_before(
    earlier.size,
    i => @may_return_to(earlier, i, job, moment) and repairs(earlier[i], finding),
  )
}

// Returns the latest return that `finding` fits. With no failed repair, that's a release.
fn Grouping.earlier_return(
  self,
  earlier: [Finding],
  finding: Finding,
  job: Job,
  moment: Moment,
) -> Size? {
  last_before(earlier.size, i => {
    @may_return_to(earlier, i, job, moment)
      and @placements[i].is_return
      and is_same_fault(earlier[i], finding)
  })
}

// Returns `latest` if its episode's first job is over, and `finding` fits no repair that's under
// way. With no failed repair, `latest` is then a release from before the end of that job.
fn Grouping.release_since_repaired(
  self,
  earlier: [Finding],
  finding: Finding,
  latest: Size,
  moment: Moment,
) -> Size? {
  if not @is_first_job_over(latest, moment) { return none }
  if @repair_under_way(earlier, finding, moment) is none { latest } else { none }
}

// Returns the latest repair that `finding` fits and whose episode's first job isn't over. With no
// colleague to join, that's a repair of damage.
fn Grouping.repair_under_way(self, earlier: [Finding], finding: Finding, moment: Moment) -> Size? {
  last_before(earlier.size, i => not @is_first_job_over(i, moment) and repairs(earlier[i], finding))
}

// Returns whether a report on `job` could be a return to the visit at `at`.
fn Grouping.may_return_to(self, earlier: [Finding], at: Size, job: Job, moment: Moment) -> Bool {
  @is_first_job_over(at, moment) and not is_unfinished_for(earlier[at], job)
}

// A job can't have come back to a follow-up for damage that hadn't ended when it began.
fn is_unfinished_for(visit: Finding, job: Job) -> Bool {
  visit.follows is not none and visit.cause.is_damage and job.started_at < visit.finished_at
}

// What `joins_colleagues` and `keeps_crews_together` need of each visit's choice.
spec fn Grouping.is_right_colleague(
  self,
  earlier: [Finding],
  finding: Finding,
  chosen: Size?,
) -> Bool {
  k = chosen else return every it in earlier { not shares_fault(it, finding) }
  k < earlier.size and every i in 0..earlier.size {
    if shares_fault(earlier[i], finding) {
      is_first = every h in 0..i { not shares_fault(earlier[h], finding) }
      shares_fault(earlier[k], finding)
        and (if agree(earlier[i], finding) {
          any m in i..earlier.size {
            shares_fault(earlier[m], finding)
              and agree(earlier[m], finding)
              and @placements[m].episode == @placements[k].episode
          }
        })
        and if is_first and is_same_fault(earlier[i], earlier[k]) {
          k == i or agree(earlier[k], finding)
        }
    }
  }
}

// Returns the colleague whose episode `finding` joins. That's the first that it fits, so that a
// later one, who fitted another fault too and joined its episode, can't split a crew. Only if
// `finding` fits a repair of that other fault itself, and none of its own crew came before it, does
// it go there.
fn Grouping.colleague_to_join(self, earlier: [Finding], finding: Finding, moment: Moment) -> Size? {
  require earlier.size <= @placements.size
  proved require every i in 0..earlier.size {
    if is_colleague(earlier[i], finding) { not @is_first_job_over(i, moment) }
  }

  claim @is_right_colleague(earlier, finding, result)

  first = try first_before(
    earlier.size,
    i => not @is_first_job_over(i, moment) and is_colleague(earlier[i], finding),
  )
  episode = @placements[first].episode
  last_elsewhere = last_before(
    earlier.size,
    i => @placements[i].episode != episode and is_colleague(earlier[i], finding),
  ) else return first

  earlier.find_last_where(it => are_one_crew(it, finding) and is_colleague(it, finding))
    else earlier[..last_elsewhere + 1].find_last_where(
      it => is_colleague(it, finding) and not is_on_crews_fault(it, earlier, first, finding)
    )
    else first
}

// Returns whether `other` fits the repair at `first`, or one that `finding` would have met first if
// their crew had reported in another order. Each has its own repeat window.
fn is_on_crews_fault(other: Finding, earlier: [Finding], first: Size, finding: Finding) -> Bool {
  is_same_fault(earlier[first], other) or earlier[first..].any(it => {
    it.started_at == earlier[first].started_at
      and are_one_crew(it, earlier[first])
      and is_colleague(it, finding)
      and is_same_fault(it, other)
  })
}

fn first_before(end: Size, matches: fn(Size) -> Bool) -> Size? {
  claim if result is some(found) { found < end and matches(found) }
  claim every i in 0..(result else end) { not matches(i) }

  for i in 0..end {
    if matches(i) { return i }
  }

  none
}

fn last_before(end: Size, matches: fn(Size) -> Bool) -> Size? {
  claim if result is some(found) {
    found < end and matches(found)
  } else {
    every i in 0..end { not matches(i) }
  }

  for i in reverse 0..end {
    if matches(i) { return i }
  }

  none
}
