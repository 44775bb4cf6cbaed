const policies = [
  Policy { name: "Fire", premium: 100, covers: ["fire"] },
  Policy { name: "Both", premium: 300, covers: ["flood", "fire"] },
  Policy { name: "Flood", premium: 150, covers: ["flood"] },
]

fn listed(required: [Text]) -> List<Size> {
  price_listed(policies, required, []).map(entry => entry.policy)
}

test "a policy is listed only if it has every required coverage" {
  expect listed([]) == [0, 1, 2]
  expect listed(["flood"]) == [1, 2]
  expect listed(["fire", "flood"]) == [1]
  expect listed(["theft"]).is_empty()
}

test "an uncovered loss sinks a low premium" {
  ranked = rank(price_listed(policies, [], [Claim { coverage: "flood", amount: 1000 }]))
  expect ranked == [
    Standing { policy: 2, total: 150, rank: 1 },
    Standing { policy: 1, total: 300, rank: 2 },
    Standing { policy: 0, total: 1100, rank: 3 },
  ]
}

test "equal totals share a rank and keep their order, and a cent parts them" {
  totals: List<Money> = [20, 20.01, 10, 20]
  ranked = rank(List.filled_by(totals.size, at => Priced { policy: at, total: totals[at] }))
  expect ranked.map(row => (row.rank, row.policy)) == [(1, 2), (2, 0), (2, 3), (4, 1)]
}

test "many policies that tie stay in the file's order" {
  unranked = List.filled_by(300, at => Priced { policy: at, total: Money.units(at * 7 % 3) })
  order = rank(unranked).map(row => (row.total, row.policy))
  expect order.size == 300 and order.is_sorted()
}

expect rank([]).is_empty()
