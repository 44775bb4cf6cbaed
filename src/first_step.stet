// Chooses the step that a chart opens on.
import ./listing { Listing }
import ./money { Amount, Money }
import ./policy { Policy }
import ./scale { Scale, Zoom, widest_zoom }
import ./sweep

const candidate_count = 10

// A first step reaches at least this size, or a claim of nothing would be charted in cents.
const least_reach: Amount = 50

// Returns the finest of the candidates that show the policy start or stop winning most often.
pub fn choose(listed: Listing, own: Size, varied: Size) -> Zoom {
  require own < listed.rows.size and varied < listed.year().claims.size

  spec first = scale.zoom_to_reach(max(listed.year().claims[varied].amount * 2, 50))
  spec end = min(first + 10, widest_zoom + 1)
  claim if every zoom in first..end { change_count(listed, own, varied, zoom) == 0 } {
    result == zoom_past_deductibles(listed, varied)
  } else {
    first <= result < end
      and every zoom in first..end {
        change_count(listed, own, varied, zoom) <= change_count(listed, own, varied, result)
      }
      and every zoom in first..result {
        change_count(listed, own, varied, zoom) < change_count(listed, own, varied, result)
      }
  }

  // If the policy wins at some of a candidate's sizes and not at others, the chosen step has a win.
  claim every zoom in first..end {
    if sweep.wins(listed, own, varied, Scale.around(0, zoom)).has(true)
        and sweep.wins(listed, own, varied, Scale.around(0, zoom)).has(false) {
      sweep.wins(listed, own, varied, Scale.around(0, result)).has(true)
    }
  }

  finest = scale.zoom_to_reach(max(listed.year().claims[varied].amount * 2, least_reach))
  var best = finest, most = 0
  for zoom in finest..min(finest + candidate_count, widest_zoom + 1) {
    changes = change_count(listed, own, varied, zoom)
    if changes > most { (best, most) = (zoom, changes) }
  }

  if most > 0 { best } else { zoom_past_deductibles(listed, varied) }
}

fn change_count(listed: Listing, own: Size, varied: Size, zoom: Zoom) -> Size {
  unequal_pairs(sweep.wins(listed, own, varied, Scale.around(0, zoom)))
}

// Counts the neighboring pairs in which just one is a win.
fn unequal_pairs(wins: [Bool]) -> Size {
  require not wins.is_empty()

  claim result == range_list(1, wins.size).count(at => wins[at - 1] != wins[at])
  claim (result > 0) == (wins.has(true) and wins.has(false))

  var count: Size = 0
  for at in 1..wins.size {
    if wins[at - 1] != wins[at] { count += 1 }
  }

  count
}

// True if 50 steps of this many cents reach 50.00, twice the claim and twice any listed deductible.
spec fn reaches(listed: Listing, varied: Size, step: Int) -> Bool {
  step * 50 >= 50_00
    and step * 50 >= 2 * listed.year().claims[varied].amount.units
    and every row in 0..listed.rows.size { step * 50 >= 2 * deductibles(listed.policy_at(row)) }
}

spec fn deductibles(offer: Policy) -> Int {
  offer.claim_deductible.units + offer.yearly_deductible.units
}

fn zoom_past_deductibles(listed: Listing, varied: Size) -> Zoom {
  require varied < listed.year().claims.size

  claim result == widest_zoom or reaches(listed, varied, scale.step_at(result).units)
  claim every finer in 0..result { not reaches(listed, varied, scale.step_at(finer).units) }

  size = listed.year().claims[varied].amount
  var largest: Money = size
  for row in 0..listed.rows.size {
    invariant largest >= size
    invariant every done in 0..row { largest.units >= deductibles(listed.policy_at(done)) }

    // It's no larger than it has to be, which is why no finer step would do.
    invariant largest == size
      or any done in 0..row { largest.units == deductibles(listed.policy_at(done)) }

    offer = listed.policy_at(row)
    largest = max(largest, offer.claim_deductible + offer.yearly_deductible)
  }

  scale.zoom_to_reach(max(largest * 2, least_reach))
}
