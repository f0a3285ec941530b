// Decides what kind of visit one visit is, and divides its cost.
import ./contract { Coverage }
import ./diagnosis { Cause }
import ./finding { Finding }
import ./money { Amount }
import ./work { Cost }

pub type Decision = included | chargeable | free_return

pub table Reason    | decision: Decision {
  fault_not_fixed   | :free_return
  no_contract       | :chargeable
  passenger_release | :included
  damage            | :chargeable
  no_callouts_left  | :chargeable
  callout_used      | :included
  same_callout      | :included
}

// The state of the visit's contract year, before the visit. It's `not_needed` if the visit's
// episode has already used a callout.
pub type Allowance = no_contract | not_needed | used_up | available

pub fn decide(finding: Finding, is_return: Bool, allowance: Allowance) -> Reason {
  if is_return { return :fault_not_fixed }
  if allowance is :no_contract { return :no_contract }
  if not finding.is_repair { return :passenger_release }
  if finding.cause.is_damage { return :damage }
  if allowance is :not_needed { return :same_callout }
  if allowance is :used_up { :no_callouts_left } else { :callout_used }
}

pub data Shares { plan: Amount, manufacturer: Amount, customer: Amount }

// Says who pays for each line of the cost, in cents.
pub spec fn is_divided_by_the_terms(
  cost: Cost,
  cause: Cause,
  decision: Decision,
  coverage: Coverage?,
  shares: Shares,
) -> Bool {
  (release, surcharge) = (cost.release.units, cost.weekend_surcharge.units)
  labor_and_travel = cost.labor.units + cost.travel.units
  parts = cost.minor_parts.units + cost.major_parts.units
  is_defect = cause is :manufacturing_defect
  (faulty_parts, other_parts) = if is_defect { (parts, 0) } else { (0, parts) }
  repair = labor_and_travel + surcharge + other_parts

  if decision is :free_return { return pays(shares, 0, release + repair + faulty_parts, 0) }
  terms = coverage else return pays(shares, 0, faulty_parts, release + repair)
  if decision is :chargeable { return pays(shares, release, faulty_parts, repair) }

  plan_parts = if is_defect {
    0
  } else {
    (cost.minor_parts.units * terms.minor_parts_percent + 50) / 100
      + (cost.major_parts.units * terms.major_parts_percent + 50) / 100
  }

  (plan_surcharge, own_surcharge) = if terms.weekends { (surcharge, 0) } else { (0, surcharge) }
  plan = release + labor_and_travel + plan_surcharge + plan_parts
  pays(shares, plan, faulty_parts, own_surcharge + other_parts - plan_parts)
}

spec fn pays(shares: Shares, plan: Int, manufacturer: Int, customer: Int) -> Bool {
  shares.plan.units == plan
    and shares.manufacturer.units == manufacturer
    and shares.customer.units == customer
}

// `coverage` is that of the visit's contract, if it has one.
pub fn divide(cost: Cost, cause: Cause, decision: Decision, coverage: Coverage?) -> Shares {
  claim is_divided_by_the_terms(cost, cause, decision, coverage, result)
  claim result.plan + result.manufacturer + result.customer
    == cost.release
      + cost.travel
      + cost.labor
      + cost.weekend_surcharge
      + cost.minor_parts
      + cost.major_parts

  // An included repair never bills the customer for labor or travel, and a full plan bills nothing.
  claim if decision is :included and coverage is some(terms) {
    result.customer <= cost.weekend_surcharge + cost.minor_parts + cost.major_parts
      and if terms.weekends
          and terms.minor_parts_percent == 100
          and terms.major_parts_percent == 100 {
            result.customer == 0
          }
  }

  if decision is :free_return {
    return Shares { plan: 0, manufacturer: cost.total(), customer: 0 }
  }

  is_defect = cause is :manufacturing_defect
  manufacturer: Amount = if is_defect { cost.parts() } else { 0 }
  var plan: Amount = 0
  if coverage is some(covered) {
    plan += cost.release
    if decision is :included {
      plan += cost.travel + cost.labor
      if covered.weekends { plan += cost.weekend_surcharge }
      if not is_defect { plan += covered_parts(cost, covered) }
    }
  }

  Shares { plan, manufacturer, customer: cost.total() - plan - manufacturer }
}

pub proof fn a_release_adds_nothing_to_the_bill(
  cost: Cost,
  cause: Cause,
  decision: Decision,
  coverage: Coverage,
) {
  claim divide(cost, cause, decision, coverage).customer
    == divide(Cost { ..cost, release: 0 }, cause, decision, coverage).customer
}

pub proof fn a_contract_never_raises_the_bill(
  cost: Cost,
  cause: Cause,
  decision: Decision,
  coverage: Coverage,
) {
  claim divide(cost, cause, decision, coverage).customer
    <= divide(cost, cause, :chargeable, none).customer
}

fn covered_parts(cost: Cost, coverage: Coverage) -> Amount {
  money.percent_of(cost.minor_parts, coverage.minor_parts_percent)
    + money.percent_of(cost.major_parts, coverage.major_parts_percent)
}
