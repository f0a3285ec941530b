// What a mechanic, or a supervisor after them, says was wrong.
import ./names { Code }

// Damage is the customer's risk, and no plan covers its repair.
pub table Cause        | is_damage: Bool {
  wear                 | false
  manufacturing_defect | false
  not_found            | false
  misuse               | true
  external             | true
}

pub data Diagnosis { component: Code, cause: Cause }
