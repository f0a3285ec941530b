// What is stored about a visit.
import ./diagnosis { Diagnosis }
import ./names { Name, Remarks }
import ./repeat_window { RepeatWindow, Trips }
import ./work { Cost, Work }

// The ids of the visit that announced a follow-up, and of the report that began their chain.
pub data Follows { visit: Text, first: Text }

// A mechanic's report. `cost` and `repeat_window` come from the tariff as it stood when the report
// was made, so a later tariff leaves them alone. `work_left` announces a follow-up, whose
// `failed_at` and `diagnosis` are copies of those that were reported first.
pub data Visit {
  mechanic: Text,
  failed_at: Moment,
  trip_counter: Trips,
  symptoms: Remarks,
  diagnosis: Diagnosis,
  work: Work,
  cost: Cost,
  repeat_window: RepeatWindow,
  work_left: Remarks? = none,
  follows: Follows? = none,
  order_number: Name? = none,
  trip_counter_at_finish: Trips? = none,
}
