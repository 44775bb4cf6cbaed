// Finds the least generous value of one term with which a policy wins, if nothing else changes.
import ./listing { Listing }
import ./money { Amount, Hundredths, Money, max_amount }
import ./policy { Claim, Policy }
import ./term { Term, Value }

// With `up_to`, the policy wins with that value and every more generous one, and with no other.
pub type Need = any_value | up_to(Value) | not_alone

spec fn Need.is_met_by(self, value: Value) -> Bool {
  match self {
    :any_value => true
    :up_to(least) => value.is_as_generous(least)
    :not_alone => false
  }
}

pub fn to_win(listed: Listing, own: Size, varied: Term) -> Need {
  require own < listed.rows.size and listed.rows.size >= 2

  // An insurer that meets the figure beats every other listed policy, and one that doesn't can't.
  claim every value: Value {
    if value.term() == varied
        and cost_with(value, listed.policy_at(own), listed.year().claims) returns cost {
      result.is_met_by(value)
        == every row in 0..listed.rows.size { row == own or cost < listed.rows[row].total }
    }
  }

  claim if result is :up_to(least) { least.term() == varied }

  rival = listed.best_rival(own) else panic("another policy is listed")
  to_cost_under(listed.rows[rival].total, listed.policy_at(own), listed.year().claims, varied)
}

fn cost_with(value: Value, offer: Policy, claims: [Claim]) -> Money {
  claim result == value.applied_to(offer).yearly_cost(claims)

  value.applied_to(offer).yearly_cost(claims)
}

// A binary search is exact, since a less generous value never makes a policy cheaper.
fn to_cost_under(target: Money, offer: Policy, claims: [Claim], varied: Term) -> Need {
  claim every value: Value {
    if value.term() == varied and cost_with(value, offer, claims) returns cost {
      result.is_met_by(value) == (cost < target)
    }
  }

  claim if result is :up_to(least) { least.term() == varied }

  // The levels below `low` win, and those from `high` on don't.
  var low = 0, high = level_count(varied)
  while low < high {
    invariant 0 <= low <= high <= level_count(varied)
    invariant every value: Value {
      if value.term() == varied and cost_with(value, offer, claims) returns cost {
        if cost < target { level_of(value) < high } else { level_of(value) >= low }
      }
    }

    middle = (low + high) / 2
    tried = value_at(varied, middle)
    total = cost_with(tried, offer, claims)
    prove every value: Value {
      if value.term() == varied and cost_with(value, offer, claims) returns cost {
        (level_of(value) > middle or cost <= total) and (level_of(value) < middle or cost >= total)
      }
    } by {
      lower_level_costs_no_more(value, tried, offer, claims)
      lower_level_costs_no_more(tried, value, offer, claims)
    }

    if total < target { low = middle + 1 } else { high = middle }
  }

  if low == 0 { return :not_alone }
  if low == level_count(varied) { :any_value } else { :up_to(value_at(varied, low - 1)) }
}

proof fn lower_level_costs_no_more(better: Value, worse: Value, offer: Policy, claims: [Claim]) {
  claim if better.term() == worse.term()
      and level_of(better) <= level_of(worse)
      and cost_with(better, offer, claims) returns low
      and cost_with(worse, offer, claims) returns high {
    low <= high
  }

  if better.is_as_generous(worse) {
    policy.generous_terms_cost_no_more(better.applied_to(offer), worse.applied_to(offer), claims)
  }
}

// A term's values are numbered by level, in steps of 0.01. Level 0 is the most generous.
fn level_count(varied: Term) -> Int {
  match varied {
    :premium | :claim_deductible | :yearly_deductible => max_amount.units + 1
    :customer_percent => 100_00 + 1
    :claim_limit | :yearly_limit => max_amount.units + 2
  }
}

spec fn level_of(value: Value) -> Int {
  match value {
    :premium(amount) | :claim_deductible(amount) | :yearly_deductible(amount) => amount.units
    :customer_percent(share) => share.units
    :claim_limit(limit) | :yearly_limit(limit) => if limit is some(amount) {
      1 + max_amount.units - amount.units
    } else {
      0
    }
  }
}

fn value_at(varied: Term, level: Int) -> Value {
  require 0 <= level < level_count(varied)

  claim result.term() == varied and level_of(result) == level

  match varied {
    :premium => :premium(Money.units(level))
    :claim_deductible => :claim_deductible(Money.units(level))
    :yearly_deductible => :yearly_deductible(Money.units(level))
    :customer_percent => :customer_percent(Hundredths.units(level))
    :claim_limit => :claim_limit(limit_at(level))
    :yearly_limit => :yearly_limit(limit_at(level))
  }
}

// No limit comes first, and then the largest amount.
fn limit_at(level: Int) -> Amount? {
  if level == 0 { none } else { max_amount - Money.units(level - 1) }
}
