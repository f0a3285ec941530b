// The maker's general terms, which apply to every elevator, with or without a contract.
import ./episodes { RepeatWindow }
import ./work { Rates }

pub data Tariff { rates: Rates, repeat_window: RepeatWindow }
