const plain = Policy { name: "Plain", premium: 100, covers: ["fire"] }

fn fires(amounts: [Amount]) -> List<Claim> {
  amounts.map(amount => Claim { coverage: "fire", amount })
}

fn payouts(policy: Policy, amounts: [Amount]) -> List<Amount> {
  policy.settle(fires(amounts)).map(split => split.insurer)
}

test "a yearly deductible carries across claims" {
  expect payouts(Policy { ..plain, yearly_deductible: 500 }, [300, 300, 300]) == [0, 100, 300]
}

test "a per-claim deductible starts afresh" {
  expect payouts(Policy { ..plain, claim_deductible: 250 }, [300, 200, 300]) == [50, 0, 50]
}

test "a yearly limit carries across claims" {
  expect payouts(Policy { ..plain, yearly_limit: 500 }, [300, 300, 300]) == [300, 200, 0]
}

test "a per-claim limit starts afresh" {
  expect payouts(Policy { ..plain, claim_limit: 250 }, [300, 200, 300]) == [250, 200, 250]
}

test "a limit of zero pays nothing" {
  expect payouts(Policy { ..plain, claim_limit: 0 }, [300]) == [0]
}

test "the deductibles come off first, then the share, and the limit caps the rest" {
  policy = Policy {
    ..plain,
    claim_deductible: 50,
    yearly_deductible: 200,
    customer_percent: 20,
    claim_limit: 700,
  }

  expect policy.settle(fires([1250])) == [
    Split {
      claim_deductible: 50,
      yearly_deductible: 200,
      share: 200,
      over_limit: 100,
      insurer: 700,
    },
  ]
}

test "an odd cent is paid once" {
  split = Policy { ..plain, customer_percent: 50 }.settle(fires([100.01]))[0]
  expect split.customer() == 50.01 and split.insurer == 50
}

test "an uncovered loss counts in full, and leaves the deductible and the limit alone" {
  policy = Policy { ..plain, yearly_deductible: 200, yearly_limit: 300 }
  claims = [Claim { coverage: "flood", amount: 900 }, Claim { coverage: "fire", amount: 500 }]
  expect policy.settle(claims)
    == [Split { uncovered: 900 }, Split { yearly_deductible: 200, insurer: 300 }]
  expect policy.yearly_cost(claims) == 1200
}

test "a year without claims costs the premium" { expect plain.yearly_cost([]) == 100 }

test "a larger loss never makes the year cheaper" (
  terms: Policy,
  amounts: List<Amount>,
  a: Amount,
  b: Amount,
  at: Size,
) {
  policy = Policy { ..terms, covers: ["fire"] }
  var smaller = fires(amounts), larger = fires(amounts)
  smaller.insert(at % (amounts.size + 1), Claim { coverage: "fire", amount: min(a, b) })
  larger.insert(at % (amounts.size + 1), Claim { coverage: "fire", amount: max(a, b) })
  expect policy.yearly_cost(smaller) <= policy.yearly_cost(larger)
}

test "each cent of a cost is under its own cause" {
  policy = Policy {
    ..plain,
    claim_deductible: 10,
    yearly_deductible: 200,
    customer_percent: 20,
    claim_limit: 750,
  }

  claims = fires([1210, 60]) + [Claim { coverage: "flood", amount: 7 }]
  expect policy.breakdown(claims)
    == Breakdown { premium: 100, deductible: 220, share: 210, over_limit: 50, uncovered: 7 }
}

test "what's left for the year runs down to nothing, and only by its yearly terms" {
  policy = Policy { ..plain, claim_deductible: 50, yearly_deductible: 400, yearly_limit: 300 }
  claims = [Claim { coverage: "flood", amount: 900 }] + fires([300, 300, 300])
  expect policy.left_after(claims, 0) == Balance { deductible: 400, limit: 300 }
  expect policy.left_after(claims, 1) == Balance { deductible: 150, limit: 300 }
  expect policy.left_after(claims, 2) == Balance { deductible: 0, limit: 200 }
  expect policy.left_after(claims, 3) == Balance { deductible: 0, limit: 0 }
  expect plain.left_after(claims, 3) == Balance { deductible: 0, limit: none }
}
