// Decides what kind of visit one visit is, and divides its cost.
import ./contract { Coverage }
import ./episodes { Cause, Finding }
import ./money { Amount }
import ./work { Cost }

pub type Decision = included | chargeable | free_return

pub table Reason    | decision: Decision {
  fault_not_fixed   | :free_return
  no_contract       | :chargeable
  passenger_release | :included
  damage            | :chargeable
  no_callouts_left  | :chargeable
  callout_used      | :included
  same_callout      | :included
}

// The state of the visit's contract year, before the visit. It's `not_needed` if the visit's
// episode has already used a callout.
pub type Allowance = no_contract | not_needed | used_up | available

pub fn decide(finding: Finding, is_return: Bool, allowance: Allowance) -> Reason {
  if is_return { return :fault_not_fixed }
  if allowance is :no_contract { return :no_contract }
  if not finding.is_repair { return :passenger_release }
  if finding.cause.is_damage { return :damage }
  if allowance is :not_needed { return :same_callout }
  if allowance is :used_up { :no_callouts_left } else { :callout_used }
}

pub data Shares { plan: Amount, manufacturer: Amount, customer: Amount }

// `coverage` is that of the visit's contract, if it has one.
pub fn divide(cost: Cost, cause: Cause, decision: Decision, coverage: Coverage?) -> Shares {
  claim result.plan + result.manufacturer + result.customer
    == cost.release
      + cost.travel
      + cost.labor
      + cost.weekend_surcharge
      + cost.minor_parts
      + cost.major_parts

  if decision is :free_return {
    return Shares { plan: 0, manufacturer: cost.total(), customer: 0 }
  }

  is_defect = cause is :manufacturing_defect
  manufacturer: Amount = if is_defect { cost.parts() } else { 0 }
  var plan: Amount = 0
  if coverage is some(covered) {
    plan += cost.release
    if decision is :included {
      plan += cost.travel + cost.labor
      if covered.weekends { plan += cost.weekend_surcharge }
      if not is_defect { plan += covered_parts(cost, covered) }
    }
  }

  Shares { plan, manufacturer, customer: cost.total() - plan - manufacturer }
}

pub proof fn a_release_adds_nothing_to_the_bill(
  cost: Cost,
  cause: Cause,
  decision: Decision,
  coverage: Coverage,
) {
  claim divide(cost, cause, decision, coverage).customer
    == divide(Cost { ..cost, release: 0 }, cause, decision, coverage).customer
}

fn covered_parts(cost: Cost, coverage: Coverage) -> Amount {
  money.percent_of(cost.minor_parts, coverage.minor_parts_percent)
    + money.percent_of(cost.major_parts, coverage.major_parts_percent)
}
