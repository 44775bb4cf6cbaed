// An insurance offer, and how it divides a year's claims between the customer and the insurer.
import ./money { Amount, Money, Percent, percent_of }

pub data Policy {
  name: Text,
  insurer: Text = "",
  // For the whole year.
  premium: Amount = 0,
  covers: List<Text> = [],
  claim_deductible: Amount = 0,
  yearly_deductible: Amount = 0,
  // The customer's share of what's left after the deductibles.
  customer_percent: Percent = 0,
  // The most that the insurer pays. None means that there's no limit.
  claim_limit: Amount? = none,
  yearly_limit: Amount? = none,
}

pub data Claim { coverage: Text, amount: Amount, description: Text = "" }

pub fn resized(claims: [Claim], varied: Size, size: Amount) -> List<Claim> {
  require varied < claims.size

  claim result.size == claims.size
  claim every i in 0..claims.size {
    result[i] == if i == varied { Claim { ..claims[i], amount: size } } else { claims[i] }
  }

  var changed = copy claims
  changed[varied].amount = size
  changed
}

// Where each cent of one claim goes. The customer pays every part but `insurer`.
pub data Split {
  uncovered: Amount = 0,
  claim_deductible: Amount = 0,
  yearly_deductible: Amount = 0,
  share: Amount = 0,
  over_limit: Amount = 0,
  insurer: Amount = 0,
}

pub fn Split.deductible(self) -> Money { @claim_deductible + @yearly_deductible }

pub fn Split.customer(self) -> Money { @uncovered + @deductible() + @share + @over_limit }

// What's left of a policy's yearly deductible and limit.
pub data Balance { deductible: Amount, limit: Amount? }

fn Policy.opening_balance(self) -> Balance {
  Balance { deductible: @yearly_deductible, limit: @yearly_limit }
}

fn capped(amount: Amount, limit: Amount?) -> Amount {
  if limit is some(most) { min(amount, most) } else { amount }
}

inline fn Policy.split_claim(self, loss: Claim, edit left: Balance) -> Split {
  if not @covers.has(loss.coverage) { return Split { uncovered: loss.amount } }
  @split_covered(loss.amount, edit left)
}

// Nearly all of a chart's time is spent here.
inline fn Policy.split_covered(self, amount: Amount, edit left: Balance) -> Split {
  claim_deductible = min(amount, @claim_deductible)
  yearly_deductible = min(amount - claim_deductible, left.deductible)
  shared_part = amount - claim_deductible - yearly_deductible
  share = percent_of(shared_part, @customer_percent)
  owed = shared_part - share
  insurer = capped(capped(owed, @claim_limit), left.limit)

  left.deductible -= yearly_deductible
  if left.limit is some(limit) { left.limit = limit - insurer }
  Split { claim_deductible, yearly_deductible, share, over_limit: owed - insurer, insurer }
}

// The terms of a policy, for one claim. `deducted` is how much of the yearly deductible the year's
// earlier claims have met, and `paid` is what the insurer paid on them. Both are in cents.
spec fn follows_terms(policy: Policy, loss: Claim, split: Split, deducted: Int, paid: Int) -> Bool {
  if not policy.covers.has(loss.coverage) { return split == Split { uncovered: loss.amount } }

  after_first = loss.amount.units - split.claim_deductible.units
  after_both = after_first - split.yearly_deductible.units
  owed = after_both - split.share.units
  claim_room = if policy.claim_limit is some(limit) { limit.units } else { owed }
  year_room = if policy.yearly_limit is some(limit) { limit.units - paid } else { owed }

  split.uncovered == 0
    and split.claim_deductible == min(loss.amount, policy.claim_deductible)
    and split.yearly_deductible.units == min(after_first, policy.yearly_deductible.units - deducted)
    and split.share.units == (after_both * policy.customer_percent.units + 5_000) / 10_000
    and split.insurer.units == min(owed, min(claim_room, year_room))
    and split.over_limit.units == owed - split.insurer.units
}

spec fn deducted(splits: [Split]) -> Int { splits.sum(split => split.yearly_deductible.units) }
spec fn paid_out(splits: [Split]) -> Int { splits.sum(split => split.insurer.units) }

// True if `left` is all that these splits leave of the yearly deductible and limit.
spec fn is_left(policy: Policy, left: Balance, splits: [Split]) -> Bool {
  left.deductible.units == policy.yearly_deductible.units - deducted(splits)
    and match policy.yearly_limit {
      some(limit) => left.limit is some(room) and room.units == limit.units - paid_out(splits)
      none => left.limit is none
    }
}

// Settles one year's claims in order, and returns a split for each.
pub fn Policy.settle(self, claims: [Claim]) -> List<Split> {
  claim result.size == claims.size
  claim every i in 0..claims.size {
    follows_terms(self, claims[i], result[i], deducted(result[..i]), paid_out(result[..i]))
  }

  // No cent is lost or paid twice.
  claim every i in 0..claims.size { result[i].customer() + result[i].insurer == claims[i].amount }

  // Nobody pays the yearly deductible twice, or is paid past the yearly limit.
  claim deducted(result) <= @yearly_deductible.units
  claim if @yearly_limit is some(limit) { paid_out(result) <= limit.units }

  var left = @opening_balance()
  var splits = List<Split>()
  for at, loss in claims {
    invariant splits.size == at
    invariant is_left(self, left, splits)
    invariant every i in 0..at {
      follows_terms(self, claims[i], splits[i], deducted(splits[..i]), paid_out(splits[..i]))
    }

    splits.push(@split_claim(loss, edit left))
  }

  splits
}

// What's left for the rest of the year, once the claim at `last` has been settled.
pub fn Policy.left_after(self, claims: [Claim], last: Size) -> Balance {
  require last < claims.size

  // What's left and what the year's settlement has used so far make up the whole.
  claim is_left(self, result, @settle(claims)[..last + 1])

  var left = @opening_balance()
  for at in 0..last + 1 {
    // This keeps in step with the whole year's settlement, since no claim depends on a later one.
    invariant is_left(self, left, @settle(claims)[..at])

    _ = @split_claim(claims[at], edit left)
  }

  left
}

// All that the customer pays in a year with these claims.
pub fn Policy.yearly_cost(self, claims: [Claim]) -> Money {
  claim result.units
    == @premium.units + claims.sum(loss => loss.amount.units) - paid_out(@settle(claims))

  @premium + @settle(claims).sum(split => split.customer())
}

// No limit is more generous than any amount.
pub spec fn is_limit_as_high(limit: Amount?, other: Amount?) -> Bool {
  if limit is some(amount) { other is some(lower) and lower <= amount } else { true }
}

// True if this one covers all that the other does, and each of its terms is at least as generous.
pub spec fn Policy.is_as_generous(self, other: Policy) -> Bool {
  other.covers.all(name => @covers.has(name))
    and @premium <= other.premium
    and @claim_deductible <= other.claim_deductible
    and @yearly_deductible <= other.yearly_deductible
    and @customer_percent <= other.customer_percent
    and is_limit_as_high(@claim_limit, other.claim_limit)
    and is_limit_as_high(@yearly_limit, other.yearly_limit)
}

pub proof fn generous_terms_cost_no_more(better: Policy, worse: Policy, claims: [Claim]) {
  require better.is_as_generous(worse)

  claim if better.yearly_cost(claims) returns low and worse.yearly_cost(claims) returns high {
    low <= high
  }

  if better.settle(claims) returns ours and worse.settle(claims) returns theirs {
    stays_ahead(better, worse, claims, ours, theirs, claims.size)
  }
}

spec fn is_settlement(policy: Policy, claims: [Claim], splits: [Split]) -> Bool {
  splits.size == claims.size and every i in 0..claims.size {
    follows_terms(policy, claims[i], splits[i], deducted(splits[..i]), paid_out(splits[..i]))
  }
}

// Better terms may pay less on a late claim, having reached the yearly limit sooner. But after any
// number of claims they've paid at least as much, and have no more of the deductible left.
proof fn stays_ahead(
  better: Policy,
  worse: Policy,
  claims: [Claim],
  ours: [Split],
  theirs: [Split],
  count: Int,
) {
  require better.is_as_generous(worse), 0 <= count <= claims.size
  require is_settlement(better, claims, ours), is_settlement(worse, claims, theirs)

  claim paid_out(ours[..count]) >= paid_out(theirs[..count])
  claim better.yearly_deductible.units - deducted(ours[..count])
    <= worse.yearly_deductible.units - deducted(theirs[..count])

  if count > 0 {
    last = count - 1
    stays_ahead(better, worse, claims, ours, theirs, last)
    if worse.covers.has(claims[last].coverage) {
      rounding_keeps_order(
        claims[last].amount.units - ours[last].deductible().units,
        better.customer_percent.units,
        claims[last].amount.units - theirs[last].deductible().units,
        worse.customer_percent.units,
      )
    }
  }
}

// Of a larger amount with a lower share for the customer, the insurer owes no less.
proof fn rounding_keeps_order(larger: Int, lower: Int, smaller: Int, higher: Int) {
  require 0 <= smaller <= larger, 0 <= lower <= higher <= 10_000

  claim larger - (larger * lower + 5_000) / 10_000 >= smaller - (smaller * higher + 5_000) / 10_000

  // That's so before the rounding, which is the same for both.
  prove larger * (10_000 - lower) >= smaller * (10_000 - higher)
}

// Says of each claim whether the policy covers it.
pub fn Policy.covered(self, claims: [Claim]) -> List<Bool> {
  claims.map(loss => @covers.has(loss.coverage))
}

// The yearly cost if the claim at `varied` has this size. Opening a chart asks for hundreds of
// these for each policy, so this compares no names and builds no list.
pub fn Policy.resized_cost(
  self,
  claims: [Claim],
  covered: [Bool],
  varied: Size,
  size: Amount,
) -> Money {
  proved require varied < claims.size and covered == @covered(claims)

  claim result == @yearly_cost(resized(claims, varied, size))

  var left = @opening_balance(), total: Money = @premium
  for at, loss in claims {
    invariant is_left(self, left, @settle(resized(claims, varied, size))[..at])
    invariant total.units
      == @premium.units
        + resized(claims, varied, size)[..at].sum(done => done.amount.units)
        - paid_out(@settle(resized(claims, varied, size))[..at])

    amount = if at == varied { size } else { loss.amount }
    total += amount
    if covered[at] { total -= @split_covered(amount, edit left).insurer }
  }

  total
}

// A yearly cost, by its causes.
pub data Breakdown {
  premium: Money,
  deductible: Money,
  share: Money,
  over_limit: Money,
  uncovered: Money,
}

pub fn Breakdown.total(self) -> Money { @premium + @deductible + @share + @over_limit + @uncovered }

pub fn Policy.breakdown(self, claims: [Claim]) -> Breakdown {
  claim result.total() == @yearly_cost(claims)

  // Each cause has its own part of every claim, and nothing else.
  claim result.premium == @premium
  claim result.deductible.units
    == @settle(claims).sum(split => split.claim_deductible.units + split.yearly_deductible.units)
  claim result.share.units == @settle(claims).sum(split => split.share.units)
  claim result.over_limit.units == @settle(claims).sum(split => split.over_limit.units)
  claim result.uncovered.units
    == claims.sum(loss => if @covers.has(loss.coverage) { 0 } else { loss.amount.units })

  // No insurer is told that a term which its policy doesn't have is to blame.
  claim if @claim_deductible == 0 and @yearly_deductible == 0 { result.deductible == 0 }
  claim if @customer_percent == 0 { result.share == 0 }
  claim if @claim_limit is none and @yearly_limit is none { result.over_limit == 0 }

  splits = @settle(claims)
  Breakdown {
    premium: @premium,
    deductible: splits.sum(split => split.deductible()),
    share: splits.sum(split => split.share),
    over_limit: splits.sum(split => split.over_limit),
    uncovered: splits.sum(split => split.uncovered),
  }
}
