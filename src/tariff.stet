// The maker's general terms, which apply to every elevator, with or without a contract.
import ./repeat_window { RepeatWindow }
import ./work { Rates }

pub data Tariff { rates: Rates, repeat_window: RepeatWindow }
