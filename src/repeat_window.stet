// The days and the trips within which a failure is the same fault again.
pub type Trips = Int where 0 <= it <= 1_000_000_000
pub type Days = Int where 0 <= it <= 3_650

// How long a repair has to hold. The window closes when either limit is passed.
pub data RepeatWindow { days: Days, trips: Trips }
