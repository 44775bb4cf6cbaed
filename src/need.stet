// Finds the least generous value of one term with which a policy wins, if nothing else changes.
import ./listing { Listing }
import ./money { Amount, Hundredths, Money, max_amount }
import ./policy { Claim, Policy }
import ./term { Term, Value }

// With `up_to`, the policy wins with that value and every more generous one, and with no other.
pub type Need = any_value | up_to(Value) | not_alone

pub fn to_win(listed: Listing, own: Size, varied: Term) -> Need {
  require own < listed.rows.size and listed.rows.size >= 2

  rival = listed.best_rival(own) else panic("another policy is listed")
  to_cost_under(listed.rows[rival].total, listed.policy_at(own), listed.year().claims, varied)
}

// A binary search is exact, since a less generous value never makes a policy cheaper.
fn to_cost_under(target: Money, offer: Policy, claims: [Claim], varied: Term) -> Need {
  // The levels below `low` win, and those from `high` on don't.
  var low = 0, high = level_count(varied)
  while low < high {
    middle = (low + high) / 2
    if value_at(varied, middle).applied_to(copy offer).yearly_cost(claims) < target {
      low = middle + 1
    } else {
      high = middle
    }
  }

  if low == 0 { return :not_alone }
  if low == level_count(varied) { :any_value } else { :up_to(value_at(varied, low - 1)) }
}

// A term's values are numbered by level, in steps of 0.01. Level 0 is the most generous.
fn level_count(varied: Term) -> Int {
  match varied {
    :premium | :claim_deductible | :yearly_deductible => max_amount.units + 1
    :customer_percent => 100_00 + 1
    :claim_limit | :yearly_limit => max_amount.units + 2
  }
}

fn value_at(varied: Term, level: Int) -> Value {
  require 0 <= level < level_count(varied)

  match varied {
    :premium => :premium(Money.units(level))
    :claim_deductible => :claim_deductible(Money.units(level))
    :yearly_deductible => :yearly_deductible(Money.units(level))
    :customer_percent => :customer_percent(Hundredths.units(level))
    :claim_limit => :claim_limit(limit_at(level))
    :yearly_limit => :yearly_limit(limit_at(level))
  }
}

// No limit comes first, and then the largest amount.
fn limit_at(level: Int) -> Amount? {
  if level == 0 { none } else { max_amount - Money.units(level - 1) }
}
