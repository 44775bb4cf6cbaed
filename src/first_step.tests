import ./money { max_amount }
import ./samples { fire, one_year }

const free = Policy { name: "Free", covers: ["fire"] }
const flat = Policy { ..free, name: "Flat", premium: 1 }

// Flat beats this at any size that's more than 1 over the limit.
fn capped_at(limit: Amount) -> Policy { Policy { ..free, yearly_limit: limit } }

// The first step for the first of these policies, in a year that has just this claim.
fn step_for(take policies: List<Policy>, amount: Amount) -> Amount {
  listed = Listing.new(Frozen.of(one_year(policies, [fire(amount)])), [], 0)
  own = listed.row_of(0) else panic("there's no filter")
  scale.step_at(choose(listed, own, 0))
}

test "the finest candidate reaches 50 and twice the claim" {
  expect step_for([flat, capped_at(5)], each(0, 25)) == 1
  expect step_for([flat, capped_at(5)], 25.01) == 2
}

test "a win at a candidate's last size counts, and a tie there doesn't" {
  expect step_for([flat, capped_at(48.99)], 0) == 1
  expect step_for([flat, capped_at(49)], 0) == 2
}

test "a win at 0 alone counts" {
  expect step_for([Policy { ..free, yearly_deductible: 50_000 }, flat], 0) == 1
}

test "the tenth step is a candidate, and the eleventh isn't" {
  expect step_for([flat, capped_at(49_998.99)], 0) == 1000
  expect step_for([flat, capped_at(49_999)], 0) == 1
}

test "a policy that wins at every size opens on a step that reaches the deductibles" {
  expect step_for([free, Policy { ..flat, yearly_deductible: 50_000 }], 0) == 2000
}

test "the candidates end at the widest step" {
  rivals = [flat, capped_at(900_000_000_000)]
  amount: Amount = each(10_000_000_000, 500_000_000_000, 500_000_000_000.01, max_amount)
  expect step_for(rivals, amount) == 20_000_000_000
}
