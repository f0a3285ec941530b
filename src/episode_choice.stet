// Chooses the earlier visit whose episode a report joins.
part of episodes

// Returns the visit whose episode `finding` joins, as things stood at `moment`. A failed repair
// comes first and then a release that was a return, so that nothing in between can hide them. Next
// is a colleague who found no damage, since damage may have its own episode, in which the fault
// would use a second callout.
fn Grouping.previous_for_fault(
  self,
  earlier: [Finding],
  finding: Finding,
  job: Job,
  moment: Moment,
) -> Size? {
  require earlier.size <= @placements.size
  claim if result is some(found) {
    found < earlier.size
      and is_same_fault(earlier[found], finding)
      and if is_unfinished_damage(earlier[found], job) { not @was_left(found, moment) }
  }

  claim every i in 0..earlier.size {
    if @was_left(i, moment)
        and repairs(earlier[i], finding)
        and not is_unfinished_damage(earlier[i], job) {
      @was_left(result, moment)
    }
  }

  claim every i in 0..earlier.size {
    if @was_left(i, moment)
        and @placements[i].is_return
        and is_same_fault(earlier[i], finding)
        and not is_unfinished_damage(earlier[i], job) {
      @was_left(result, moment)
    }
  }

  claim if not @was_left(result, moment) { @is_right_colleague(earlier, finding, result) }

  latest = try last_before(earlier.size, i => {
    is_same_fault(earlier[i], finding)
      and not (is_unfinished_for(earlier[i], job) and @was_left(i, moment))
  })

  rest = earlier[..latest + 1]
  @last_to_return_to(rest, job, moment, i => repairs(rest[i], finding))
    else @last_to_return_to(
      rest,
      job,
      moment,
      i => @placements[i].is_return and is_same_fault(rest[i], finding),
    )
    else @colleague_to_join(rest, finding, moment)
    else last_before(rest.size, i => not @was_left(i, moment) and repairs(rest[i], finding))
    else latest
}

// Returns the last visit that `matches`, of those that a report on `job` could be a return to.
fn Grouping.last_to_return_to(
  self,
  earlier: [Finding],
  job: Job,
  moment: Moment,
  matches: fn(Size) -> Bool,
) -> Size? {
  last_before(
    earlier.size,
    i => @was_left(i, moment) and not is_unfinished_for(earlier[i], job) and matches(i),
  )
}

// A job can't have come back to a follow-up for damage that hadn't ended when it began.
fn is_unfinished_for(visit: Finding, job: Job) -> Bool {
  visit.follows is not none and visit.cause.is_damage and job.started_at < visit.finished_at
}

// What `joins_colleagues` and `keeps_crews_together` need of each visit's choice.
spec fn Grouping.is_right_colleague(
  self,
  earlier: [Finding],
  finding: Finding,
  chosen: Size?,
) -> Bool {
  k = chosen else return every it in earlier { not shares_fault(it, finding) }
  k < earlier.size and every i in 0..earlier.size {
    if shares_fault(earlier[i], finding) {
      is_first = every h in 0..i { not shares_fault(earlier[h], finding) }
      shares_fault(earlier[k], finding)
        and (if agree(earlier[i], finding) {
          any m in i..earlier.size {
            shares_fault(earlier[m], finding)
              and agree(earlier[m], finding)
              and @placements[m].episode == @placements[k].episode
          }
        })
        and if is_first and is_same_fault(earlier[i], earlier[k]) {
          k == i or agree(earlier[k], finding)
        }
    }
  }
}

// Returns the colleague whose episode `finding` joins. That's the first that it fits, so that a
// later one, who fitted another fault too and joined its episode, can't split a crew. Only if
// `finding` fits a repair of that other fault itself, and none of its own crew came before it, does
// it go there.
fn Grouping.colleague_to_join(self, earlier: [Finding], finding: Finding, moment: Moment) -> Size? {
  require earlier.size <= @placements.size
  proved require every i in 0..earlier.size {
    if is_colleague(earlier[i], finding) { not @was_left(i, moment) }
  }

  claim @is_right_colleague(earlier, finding, result)

  first = try first_before(
    earlier.size,
    i => not @was_left(i, moment) and is_colleague(earlier[i], finding),
  )
  episode = @placements[first].episode
  last_elsewhere = last_before(
    earlier.size,
    i => @placements[i].episode != episode and is_colleague(earlier[i], finding),
  ) else return first

  earlier.find_last_where(it => are_one_crew(it, finding) and is_colleague(it, finding))
    else earlier[..last_elsewhere + 1].find_last_where(
      it => is_colleague(it, finding) and not is_on_crews_fault(it, earlier, first, finding)
    )
    else first
}

// Returns whether `other` fits the repair at `first`, or one that `finding` would have met first if
// their crew had reported in another order. Each has its own repeat window.
fn is_on_crews_fault(other: Finding, earlier: [Finding], first: Size, finding: Finding) -> Bool {
  is_same_fault(earlier[first], other) or earlier[first..].any(it => {
    it.started_at == earlier[first].started_at
      and are_one_crew(it, earlier[first])
      and is_colleague(it, finding)
      and is_same_fault(it, other)
  })
}

// Returns a visit to the fault that a job came back to, if any of its reports shows that one wasn't
// fixed. `first` is the job's first report that isn't a follow-up.
fn Grouping.unfixed_before_job(self, findings: [Finding], job_of: [Job], first: Size) -> Size? {
  proved require are_linked(findings)
  require job_of.size == findings.size
  claim if result is some(found) {
    found < first
      and job_fits(findings, job_of, job_of[first], findings[found])
      and not is_unfinished_damage(findings[found], job_of[first])
  }

  job = job_of[first]
  for at in jobs.reports_on(findings, job_of, first) {
    if findings[at].cause.is_damage { continue }

    // A follow-up counts here, or a colleague who forgot `follows` could use a second callout.
    previous: Size? = match findings[at].follows {
      none => @previous_for_fault(findings[..first], findings[at], job, job.started_at)
      some(followed) => if followed < first { followed } else { none }
    }

    if @was_left(previous, job.started_at) { return previous }
  }

  none
}

// New damage never joins an episode that has had a repair. But a release during the repair of that
// damage isn't new, and joins it just as if it had been reported first.
fn Grouping.previous_for_damage(self, findings: [Finding], job_of: [Job], at: Size) -> Size? {
  claim if result is some(found) {
    found < at
      and is_same_fault(findings[found], findings[at])
      and if findings[at].is_repair { @repaired_at[@placements[found].episode] is none }
  }

  finding = findings[at]
  last_before(at, i => {
    is_during_its_repair = not finding.is_repair
      and findings[i].is_ordinary_repair()
      and findings[i].cause.is_damage
      and job_of[i] == job_of[at]
    may_join = is_during_its_repair or @repaired_at[@placements[i].episode] is none
    may_join and is_same_fault(findings[i], finding)
  })
}

fn first_before(end: Size, matches: fn(Size) -> Bool) -> Size? {
  claim if result is some(found) { found < end and matches(found) }
  claim every i in 0..(result else end) { not matches(i) }

  for i in 0..end {
    if matches(i) { return i }
  }

  none
}

fn last_before(end: Size, matches: fn(Size) -> Bool) -> Size? {
  claim if result is some(found) {
    found < end and matches(found)
  } else {
    every i in 0..end { not matches(i) }
  }

  for i in reverse 0..end {
    if matches(i) { return i }
  }

  none
}
