import ./policy { Policy }
import ./samples { fire, one_year }

const plain = Policy { name: "Plain", premium: 10, covers: ["fire"] }

// Charts a year's only claim for the cheapest policy. The third is listed only if it covers fire.
fn chart_of(third: Policy, amount: Amount) -> Chart {
  source = one_year([plain, plain, third], [fire(amount)])
  Chart.new(Frozen.of(Listing.new(Frozen.of(source), ["fire"], 0)), 0, 0)
}

test "with no win to show, the first step reaches 50, twice the claim and twice any deductibles" {
  steep = Policy { ..plain, claim_deductible: 2000, yearly_deductible: 500.01 }
  expect chart_of(plain, 0).sizes.step == 1
  expect chart_of(plain, 2500).sizes.step == 100
  expect chart_of(plain, 2500.01).sizes.step == 200
  expect chart_of(steep, 0).sizes.step == 200
  expect chart_of(Policy { ..steep, covers: ["flood"] }, 0).sizes.step == 1
}

test "the cursor goes past either edge and back without missing a step" {
  var shown = chart_of(plain, 0)
  for size in 1..=120 {
    shown.move_by(1)
    expect shown.point().size.units == size * 100
  }

  for size in reverse 0..120 {
    shown.move_by(-1)
    expect shown.point().size.units == size * 100
  }

  expect shown == chart_of(plain, 0)
}

test "a tie for the lowest cost isn't a win, and a tie for second place is a loss" {
  // The first two cost 10 at any size. The third costs the loss, up to 20.
  lean = Policy { ..plain, premium: 0, claim_deductible: 20 }
  expect chart_of(lean, 5).tally() == Tally { wins: 10, ties: 1, best: 0 }
  expect chart_of(lean, 25).tally() == Tally { wins: 0, ties: 41, best: 10 }
}
