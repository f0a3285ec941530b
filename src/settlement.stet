// Works out the charges for all of one elevator's visits. Charges aren't stored, so they can't fall
// out of step with a correction, a late report or a new contract.
import time { Date }
import ./charges { Allowance, Reason, Shares }
import ./contract { Contract }
import ./episodes { Finding }
import ./work { Cost }

// The day of the failure decides which contract year a visit belongs to.
pub data Facts { finding: Finding, failed_on: Date, cost: Cost }

// `episode` is a position among the visits, and `year` is one among the contracts.
pub data Settlement { episode: Size, year: Size?, reason: Reason, shares: Shares }

pub fn callouts_used(settlements: [Settlement], year: Int) -> Size {
  settlements.count(it => it.reason is :callout_used and it.year == year)
}

// `visits` are in the order that they began, and get the callouts in that order.
pub fn settle(visits: [Facts], contracts: [Contract]) -> List<Settlement> {
  claim result.size == visits.size

  placements = episodes.group(visits.map(visit => visit.finding))
  var settlements = List<Settlement>(), used = List.filled(contracts.size, 0)
  for at, visit in visits {
    year = contracts.find_where(it => it.covers(visit.failed_on))
    allowance: Allowance = match year {
      none => :no_contract
      some(i) => if used[i] < contracts[i].allowance() { :available } else { :used_up }
    }

    reason = charges.decide(visit.finding, placements[at].is_return, allowance)
    if reason is :callout_used and year is some(i) { used[i] += 1 }

    coverage = year.map(i => contracts[i].plan.coverage)
    shares = charges.divide(visit.cost, visit.finding.cause, reason.decision, coverage)
    settlements.push(Settlement { episode: placements[at].episode, year, reason, shares })
  }

  settlements
}
