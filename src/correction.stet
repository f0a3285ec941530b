// What is stored about a supervisor's corrections.
import ./changes { ChargeChange }
import ./diagnosis { Diagnosis }
import ./names { Remarks }

// What the latest correction made of a report. One that was withdrawn has no diagnosis.
pub data Amendment { diagnosis: Diagnosis? }

// `changes` has every visit whose charge was altered, and not only the one that was corrected. One
// that cancels a follow-up amends nothing, and is the only record of that.
pub data Correction {
  visit: Text,
  supervisor: Text,
  made_at: Moment,
  explanation: Remarks,
  before: Diagnosis,
  after: Diagnosis?,
  changes: List<ChargeChange>,
  cancels_follow_up: Bool = false,
}
