// Works out the charges for all of one elevator's visits. Charges aren't stored, so they can't fall
// out of step with a correction, a late report or a new contract.
import time { Date }
import ./charges { Allowance, Decision, Reason, Shares }
import ./contract { Contract, Coverage }
import ./episodes { Placement }
import ./finding {
  Finding, agree, are_in_order, are_linked, fits_one_fault, is_same_fault, repairs, shares_fault,
}
import ./jobs { Job }
import ./work { Cost }

// The day of the failure decides which contract year a visit belongs to.
pub data Facts { finding: Finding, failed_on: Date, cost: Cost }

// `episode` is a position among the visits, and `year` is one among the contracts.
pub data Settlement { episode: Size, year: Size?, reason: Reason, shares: Shares }

spec fn callouts_in(settlements: [Settlement], year: Int) -> Int {
  settlements.count(
    it => it.reason is :callout_used and it.year is some(its_year) and its_year == year
  )
}

spec fn repair_cents(cost: Cost) -> Int {
  cost.travel.units
    + cost.labor.units
    + cost.weekend_surcharge.units
    + cost.minor_parts.units
    + cost.major_parts.units
}

spec fn adds_up(cost: Cost, shares: Shares) -> Bool {
  shares.plan.units + shares.manufacturer.units + shares.customer.units
    == cost.release.units + repair_cents(cost)
}

// Under any contract, the customer pays no more than the repair, and a release alone is neither
// chargeable nor a callout.
spec fn spares_release(visit: Facts, contracts: [Contract], settled: Settlement) -> Bool {
  if not any year in contracts { year.covers(visit.failed_on) } { return true }
  settled.shares.customer.units <= repair_cents(visit.cost)
    and (visit.finding.is_repair or settled.reason is :passenger_release | :fault_not_fixed)
}

// A visit is counted in a year that covers it, and isn't charged for a reason that's untrue.
spec fn is_justified(visit: Facts, contracts: [Contract], settled: Settlement) -> Bool {
  is_right_year = match settled.year {
    some(year) => year < contracts.size and contracts[year].covers(visit.failed_on)
    none => every year in contracts { not year.covers(visit.failed_on) }
  }

  is_right_year and match settled.reason {
    :no_contract => settled.year is none
    :damage => visit.finding.cause is :misuse | :external
    :callout_used | :same_callout | :passenger_release | :no_callouts_left =>
      settled.year is not none
    :fault_not_fixed => true
  }
}

// Unless it's a free return, a visit has the first of these reasons that fits it.
spec fn has_first_reason(finding: Finding, settled: Settlement) -> Bool {
  if settled.reason is :fault_not_fixed { return true }
  if settled.year is none { return settled.reason is :no_contract }
  if not finding.is_repair { return settled.reason is :passenger_release }
  if finding.cause is :misuse | :external { return settled.reason is :damage }
  settled.reason is :same_callout | :no_callouts_left | :callout_used
}

// A visit's own cost is divided as its reason says, under the plan of its own contract year.
spec fn is_billed_by_the_terms(visit: Facts, contracts: [Contract], settled: Settlement) -> Bool {
  opaque
  decision: Decision = match settled.reason {
    :fault_not_fixed => :free_return
    :no_contract | :damage | :no_callouts_left => :chargeable
    :passenger_release | :callout_used | :same_callout => :included
  }

  coverage: Coverage? = if settled.year is some(year) and year < contracts.size {
    contracts[year].plan.coverage
  } else {
    none
  }

  charges.is_divided_by_the_terms(
    visit.cost, visit.finding.cause, decision, coverage, settled.shares,
  )
}

// The episode had a repair before the visit at `at`, and its first job was over when that began.
spec fn is_first_job_over(
  visits: [Facts],
  job_of: [Job],
  settled: [Settlement],
  episode: Int,
  at: Int,
) -> Bool {
  (any i in 0..at {
    visits[i].finding.is_repair and settled[i].episode == episode
  })
    and every i in 0..at {
      if visits[i].finding.is_ordinary_repair()
          and settled[i].episode == episode
          and settled[i].reason is not :fault_not_fixed {
        job_of[i].finished_at <= visits[at].finding.started_at
      }
    }
}

// The visit at `j` is for the fault of the repair at `i` beyond doubt, since they give the same
// diagnosis, failure time and trip counter, or since it fits no other fault.
spec fn is_surely_same_fault(visits: [Facts], i: Int, j: Int) -> Bool {
  findings = visits.map(visit => visit.finding)
  shares_fault(findings[i], findings[j])
    and (agree(findings[i], findings[j]) or fits_one_fault(findings, i, j))
}

pub fn callouts_used(settlements: [Settlement], year: Int) -> Size {
  claim result == callouts_in(settlements, year)

  settlements.count(it => it.reason is :callout_used and it.year == year)
}

// The visits get the callouts in the order that they began.
pub fn settle(visits: [Facts], contracts: [Contract]) -> List<Settlement> {
  proved require are_in_order(visits.map(visit => visit.finding))
  require are_linked(visits.map(visit => visit.finding))
  require every visit in visits {
    if visit.finding.follows is some(i) {
      i < visits.size and visits[i].failed_on == visit.failed_on
    }
  }

  spec job_of = jobs.find(visits.map(visit => visit.finding))
  claim result.size == visits.size

  // One episode uses at most one callout.
  claim every j in 0..result.size {
    every i in 0..j {
      if result[i].reason is :callout_used and result[j].reason is :callout_used {
        result[i].episode != result[j].episode
      }
    }
  }

  // A follow-up stays with the visit that it follows, and never costs a callout.
  claim every j in 0..result.size {
    if visits[j].finding.follows is some(i) {
      result[j].episode == result[i].episode
        and (result[j].reason is :fault_not_fixed) == (result[i].reason is :fault_not_fixed)
        and result[j].reason is not :callout_used
    }
  }

  // However long the wait was, one that follows an included repair is included too.
  claim every j in 0..result.size {
    if visits[j].finding.follows is some(i) and result[i].reason is :callout_used | :same_callout {
      result[j].reason is :same_callout
    }
  }

  // A crew's reports of one fault land in one episode, whatever is reported between them.
  claim every j in 0..result.size {
    every i in 0..j {
      if is_surely_same_fault(visits, i, j) and result[j].reason is not :fault_not_fixed {
        result[i].episode == result[j].episode
      }
    }
  }

  // So once a fault has a callout, its crew neither uses a second nor is charged for lack of one.
  claim every j in 0..result.size {
    every i in 0..j {
      if is_surely_same_fault(visits, i, j) and result[i].reason is :callout_used {
        result[j].reason is not :callout_used | :no_callouts_left
      }
    }
  }

  // Any report that looks like that fault uses a callout only for a second fault, which has none.
  claim every j in 0..result.size {
    every i in 0..j {
      if is_same_fault(visits[i].finding, visits[j].finding)
          and result[i].reason is :callout_used
          and result[j].reason is :callout_used {
        any k in 0..j {
          shares_fault(visits[k].finding, visits[j].finding)
            and result[k].episode == result[j].episode
            and result[k].reason is :no_contract | :no_callouts_left
            and result[k].year != result[j].year
        }
      }
    }
  }

  // Faults stay apart, so a new one isn't billed as a return, or put on another's callout.
  claim every j in 0..result.size {
    result[j].episode == j or any i in 0..j {
      result[i].episode == result[j].episode
        and episodes.may_follow(
          visits.map(visit => visit.finding),
          job_of,
          i,
          j,
          result[j].reason is :fault_not_fixed,
        )
    }
  }

  // The manufacturer is never billed for a return when the fault is new, or to repair new damage.
  claim every j in 0..result.size {
    if result[j].episode == j
        or (visits[j].finding.is_repair and visits[j].finding.cause is :misuse | :external) {
      result[j].reason is not :fault_not_fixed
    }
  }

  // A report shares a callout only if its episode has used one, and then isn't refused one.
  claim every j in 0..result.size {
    if result[j].reason is :same_callout | :no_callouts_left {
      (result[j].reason is :same_callout) == any i in 0..j {
        result[i].reason is :callout_used and result[i].episode == result[j].episode
      }
    }
  }

  // A repair that didn't hold is followed by a free return.
  claim every j in 0..result.size {
    every i in 0..j {
      if repairs(visits[i].finding, visits[j].finding)
          and not visits[j].finding.cause.is_damage
          and visits[j].finding.follows is none
          and not episodes.is_unfinished_damage(visits[i].finding, job_of[j])
          and is_first_job_over(visits, job_of, result, result[i].episode, j) {
        result[j].reason is :fault_not_fixed and result[j].shares.customer == 0
      }
    }
  }

  // Whatever makes a job, a failed repair costs the customer nothing once everyone has left.
  claim every j in 0..result.size {
    every i in 0..j {
      if repairs(visits[i].finding, visits[j].finding)
          and not visits[j].finding.cause.is_damage
          and visits[j].finding.follows is none
          and not episodes.is_unfinished_damage(visits[i].finding, job_of[j])
          and jobs.is_quiet_before(visits.map(visit => visit.finding), j) {
        result[j].reason is :fault_not_fixed and result[j].shares.customer == 0
      }
    }
  }

  // A failure within the repeat window of any free return is free too, whatever came between.
  claim every j in 0..result.size {
    every i in 0..j {
      if result[i].reason is :fault_not_fixed
          and is_same_fault(visits[i].finding, visits[j].finding)
          and not visits[j].finding.cause.is_damage
          and visits[j].finding.follows is none {
        result[j].reason is :fault_not_fixed and result[j].shares.customer == 0
      }
    }
  }

  // Nobody returns to a repair that's still under way.
  claim every j in 0..result.size {
    if result[j].reason is :fault_not_fixed {
      any i in 0..j {
        visits[i].finding.is_ordinary_repair()
          and result[i].episode == result[j].episode
          and visits[i].finding.finished_at <= visits[j].finding.started_at
      }
    }
  }

  // Unless it's a follow-up, a return is free just when its episode's first job is over.
  claim every j in 0..result.size {
    if visits[j].finding.follows is none {
      (result[j].reason is :fault_not_fixed)
        == is_first_job_over(visits, job_of, result, result[j].episode, j)
    }
  }

  // A year gives no more than its allowance, and refuses none of it.
  claim every year in 0..contracts.size { callouts_in(result, year) <= contracts[year].allowance() }
  claim every settled in result {
    if settled.reason is :no_callouts_left {
      settled.year is some(year)
        and year < contracts.size
        and callouts_in(result, year) == contracts[year].allowance()
    }
  }

  claim every i in 0..result.size { adds_up(visits[i].cost, result[i].shares) }
  claim every i in 0..result.size { spares_release(visits[i], contracts, result[i]) }
  claim every i in 0..result.size { is_justified(visits[i], contracts, result[i]) }
  claim every i in 0..result.size { has_first_reason(visits[i].finding, result[i]) }
  claim every i in 0..result.size { is_billed_by_the_terms(visits[i], contracts, result[i]) }

  findings = visits.map(visit => visit.finding)
  placements = episodes.group(findings, jobs.find(findings))
  var settlements = List<Settlement>(), used = List.filled(contracts.size, 0)
  var episodes_with_callout = Set<Int>()
  for at, visit in visits {
    invariant settlements.size == at and used.size == contracts.size
    invariant every i in 0..at {
      settlements[i].episode == placements[i].episode
        and (settlements[i].reason is :fault_not_fixed) == placements[i].is_return
        and if placements[i].is_return { settlements[i].shares.customer == 0 }
    }

    invariant every episode: Int {
      episodes_with_callout.has(episode) == any i in 0..at {
        settlements[i].reason is :callout_used and settlements[i].episode == episode
      }
    }

    invariant every i in 0..contracts.size {
      used[i] == callouts_in(settlements, i) and used[i] <= contracts[i].allowance()
    }

    invariant every i in 0..at {
      if settlements[i].reason is :no_callouts_left {
        settlements[i].year is some(full)
          and full < contracts.size
          and used[full] == contracts[full].allowance()
      }
    }

    invariant every i in 0..at {
      if settlements[i].reason is :same_callout {
        episodes_with_callout.has(settlements[i].episode)
      }
    }

    invariant every j in 0..at {
      every i in 0..j {
        if settlements[j].reason is :callout_used
            and settlements[i].episode == settlements[j].episode {
          settlements[i].reason is not :callout_used | :same_callout
            and if settlements[i].reason is :no_callouts_left {
              settlements[i].year != settlements[j].year
            }
        }
      }
    }

    invariant every i in 0..at { has_first_reason(visits[i].finding, settlements[i]) }

    invariant every i in 0..at {
      settlements[i].year == contracts.find_where(it => it.covers(visits[i].failed_on))
    }

    invariant every j in 0..at {
      if visits[j].finding.follows is some(i) {
        settlements[j].reason is not :callout_used
          and if settlements[i].reason is :callout_used | :same_callout {
            settlements[j].reason is :same_callout
          }
      }
    }

    Placement { episode, is_return } = placements[at]
    year = contracts.find_where(it => it.covers(visit.failed_on))
    allowance: Allowance = match year {
      none => :no_contract
      some(_) if episodes_with_callout.has(episode) => :not_needed
      some(i) => if used[i] < contracts[i].allowance() { :available } else { :used_up }
    }

    prove if visit.finding.follows is some(i) {
      i < at
        and settlements[i].year == year
        and placements[i] == placements[at]
        and visits[i].finding.is_repair
        and visit.finding.is_repair
        and visits[i].finding.cause == visit.finding.cause
    }

    reason = charges.decide(visit.finding, is_return, allowance)
    if reason is :callout_used and year is some(i) {
      used[i] += 1
      episodes_with_callout.add(episode)
    }

    coverage = year.map(i => contracts[i].plan.coverage)
    shares = charges.divide(visit.cost, visit.finding.cause, reason.decision, coverage)
    settlements.push(Settlement { episode, year, reason, shares })
  }

  prove every i in 0..visits.size { findings[i] == visits[i].finding }
  prove job_of == jobs.find(findings)
  prove every i in 0..visits.size {
    if visits[i].finding.is_ordinary_repair() {
      visits[i].finding.finished_at <= job_of[i].finished_at
    }
  }

  prove every j in 0..visits.size {
    every i in 0..=j {
      is_first_job_over(visits, job_of, settlements, settlements[i].episode, j)
        == episodes.is_first_job_over(findings, job_of, placements, placements[i].episode, j)
    }
  }

  prove every j in 0..visits.size {
    every i in 0..j {
      if repairs(findings[i], findings[j])
          and not findings[j].cause.is_damage
          and findings[j].follows is none
          and not episodes.is_unfinished_damage(findings[i], job_of[j])
          and is_first_job_over(visits, job_of, settlements, settlements[i].episode, j) {
        placements[j].is_return
      }
    }
  }

  prove every j in 0..visits.size {
    every i in 0..j {
      if findings[i].is_repair and jobs.is_quiet_before(findings, j) {
        is_first_job_over(visits, job_of, settlements, settlements[i].episode, j)
      }
    }
  }

  prove every j in 0..visits.size {
    every k in 0..j {
      if settlements[j].reason is :callout_used
          and shares_fault(findings[k], findings[j])
          and placements[k].episode == placements[j].episode {
        settlements[k].reason is :no_contract | :no_callouts_left
          and settlements[k].year != settlements[j].year
      }
    }
  }

  prove every j in 0..visits.size {
    every i in 0..j {
      if is_same_fault(findings[i], findings[j])
          and settlements[i].reason is :callout_used
          and settlements[j].reason is :callout_used {
        shares_fault(findings[i], findings[j]) and not placements[j].is_return and any k in 0..j {
          shares_fault(findings[k], findings[j]) and placements[k].episode == placements[j].episode
        }
      }
    }
  }

  settlements
}
