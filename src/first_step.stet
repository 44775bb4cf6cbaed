// Chooses the step that a chart opens on.
import ./listing { Listing }
import ./money { Amount, Money }
import ./policy { Policy }
import ./scale { Zoom }

// Without this, a claim of nothing would be charted in cents.
const least_reach: Amount = 25

// True if 50 steps of this many cents reach 50.00, twice the claim and twice any listed deductible.
pub spec fn reaches(listed: Listing, varied: Size, step: Int) -> Bool {
  step * 50 >= 50_00
    and step * 50 >= 2 * listed.year().claims[varied].amount.units
    and every row in 0..listed.rows.size { step * 50 >= 2 * deductibles(listed.policy_at(row)) }
}

spec fn deductibles(offer: Policy) -> Int {
  offer.claim_deductible.units + offer.yearly_deductible.units
}

pub fn zoom_past_deductibles(listed: Listing, varied: Size) -> Zoom {
  require varied < listed.year().claims.size

  claim result == scale.widest_zoom or reaches(listed, varied, scale.step_at(result).units)
  claim every finer in 0..result { not reaches(listed, varied, scale.step_at(finer).units) }

  size = listed.year().claims[varied].amount
  var reach: Money = max(size, least_reach)
  for row in 0..listed.rows.size {
    invariant reach >= size and reach >= least_reach
    invariant every done in 0..row { reach.units >= deductibles(listed.policy_at(done)) }

    // It reaches no further than it has to, which is why no finer step would do.
    invariant reach == max(size, least_reach)
      or any done in 0..row { reach.units == deductibles(listed.policy_at(done)) }

    offer = listed.policy_at(row)
    reach = max(reach, offer.claim_deductible + offer.yearly_deductible)
  }

  scale.zoom_to_reach(reach * 2)
}
