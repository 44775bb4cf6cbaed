import ./catalog { Catalog }
import ./policy { Policy }
import ./samples { fire, one_year }

const lean = Policy { name: "Lean", premium: 100, covers: ["fire"], yearly_deductible: 500 }

const capped = Policy {
  name: "Capped",
  premium: 300,
  covers: ["fire", "flood"],
  yearly_limit: 2000,
}

// Varies the first claim from 0 to 5,000.
fn winners(take source: Catalog, required: [Text] = []) -> List<Text> {
  listed = Listing.new(Frozen.of(source), required, 0)
  points = sweep(listed, 0, 0, Scale.around(0, scale.zoom_to_reach(5000)))
  spans(points).map(span => {
    names = points[span.first].cheapest.map(row => listed.policy_at(row).name).sorted().join("=")
    "{points[span.first].size}-{points[span.last].size} {names}"
  })
}

test "a policy can win at both ends, with a tie at each crossing" {
  expect winners(one_year([lean, capped], [fire(1)])) == [
    "0.00-100.00 Lean",
    "200.00-200.00 Capped=Lean",
    "300.00-2200.00 Capped",
    "2300.00-2300.00 Capped=Lean",
    "2400.00-5000.00 Lean",
  ]
}

test "the year's other claims still use up the deductible and the limit" {
  expect winners(one_year([lean, capped], [fire(1), fire(1050)]))
    == ["0.00-1200.00 Capped", "1300.00-5000.00 Lean"]
}

test "a policy that's filtered out is no rival" {
  dear = Policy { name: "Dear", premium: 9000, covers: ["fire", "flood"] }
  expect winners(one_year([lean, capped, dear], [fire(1)]), ["flood"]) == ["0.00-5000.00 Capped"]
}

test "a point has the policy's rank, and its gap to the best of the others" {
  expect compare([30, 10, 20, 10], 0, 7)
    == Point { size: 7, total: 30, rank: 4, rival: 1, rival_total: 10, cheapest: [1, 3] }
  expect compare([30, 10, 20, 10], 1, 7).gap() == 0
  expect compare([30, 10, 20], 1, 7).gap() == -10
}
