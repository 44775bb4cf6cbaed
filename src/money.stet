// Exact amounts of money. All of them are in one currency, which the program doesn't name.

// A total or a difference.
pub type Money = Decimal(2)

// A trillion. It leaves room to take a percentage of any amount, or add amounts up, in 64 bits.
pub const max_amount: Money = 1_000_000_000_000

// A premium, a deductible, a limit, a loss or a part of one.
pub type Amount = Money where 0 <= it <= max_amount

pub type Hundredths = Decimal(2)
pub type Percent = Hundredths where 0 <= it <= 100

// Rounds to the nearest cent, and half a cent up.
pub fn percent_of(amount: Amount, percent: Percent) -> Amount {
  claim result <= amount
  claim -5_000 < result.units * 10_000 - amount.units * percent.units <= 5_000

  Money.units((amount.units * percent.units + 5_000) / 10_000)
}

expect percent_of(100, 12.5) == 12.50
expect percent_of(0.01, 50) == 0.01
expect percent_of(0.01, 49.99) == 0
expect percent_of(max_amount, 100) == max_amount
