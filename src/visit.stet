// What is stored about a visit.
import ./episodes { Cause, RepeatWindow, Trips }
import ./names { Code, Remarks }
import ./work { Cost, Work }

pub data Diagnosis { component: Code, cause: Cause }

// A mechanic's report. `cost` and `repeat_window` come from the tariff as it stood when the report
// was made, so a later tariff leaves them alone. `work_left` announces a follow-up.
pub data Visit {
  mechanic: Text,
  failed_at: Moment,
  trip_counter: Trips,
  symptoms: Remarks,
  diagnosis: Diagnosis,
  work: Work,
  cost: Cost,
  repeat_window: RepeatWindow,
  work_left: Remarks? = none,
}
