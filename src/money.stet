// Amounts are net euros, and are exact to the cent.

pub type Euros = Decimal(2)
pub type Amount = Euros where it >= 0
pub type Price = Euros where 0 <= it <= 1_000_000
pub type Percent = Int where 0 <= it <= 100

// Half a cent is rounded up.
pub fn percent_of(amount: Amount, percent: Percent) -> Amount {
  claim result <= amount
  claim -50 < result.units * 100 - amount.units * percent <= 50

  amount.mul_div(percent, 100, :half_up) else panic("a share is no more than the whole")
}

expect percent_of(0.05, 50) == 0.03
expect percent_of(19.99, 100) == 19.99
