// A sweep that's being looked at: which claim is varied, the sizes in view, and a cursor on one.
import ./listing { Listing }
import ./money { Amount, Money }
import ./scale { Position, Scale, Zoom }
import ./sweep { Point }

pub type Chart {
  pub readonly listing: Frozen<Listing>,
  // The policy's row in the listing, and the claim's position in the year.
  pub readonly own: Size,
  pub readonly varied: Size,
  pub readonly sizes: Scale,
  pub readonly points: Frozen<List<Point>>,
  pub cursor: Position,
}
  claim @points.value == sweep.sweep(@listing, @own, @varied, @sizes)

// Starts at the claim's own size, with steps that reach twice that and twice any listed deductible.
pub fn Chart.new(take listed: Frozen<Listing>, own: Size, varied: Size) -> Chart {
  require own < listed.rows.size and listed.rows.size >= 2 and varied < listed.year().claims.size

  size = listed.year().claims[varied].amount
  var reach: Money = max(size, least_reach)
  for row in 0..listed.rows.size {
    offer = listed.policy_at(row)
    reach = max(reach, offer.claim_deductible + offer.yearly_deductible)
  }

  chart_around(listed, own, varied, size, scale.zoom_to_reach(reach * 2))
}

// Without this, a claim of nothing would be charted in cents.
const least_reach: Amount = 25

fn chart_around(
  take listed: Frozen<Listing>,
  own: Size,
  varied: Size,
  size: Amount,
  zoom: Zoom,
) -> Chart {
  sizes = Scale.around(size, zoom)
  points = Frozen.of(sweep.sweep(listed, own, varied, sizes))
  cursor = sizes.position_of(size) else panic("a scale holds the size that it's around")
  Chart { listing: listed, own, varied, sizes, points, cursor }
}

pub fn Chart.point(self) -> read Point { @points[@cursor] }

// The sizes in view follow the cursor past either edge, as far as there are amounts.
pub fn Chart.move_by(edit self, steps: Int) {
  size = Amount.of(@point().size + @sizes.step * steps) else return
  if @sizes.position_of(size) is some(position) {
    @cursor = position
  } else {
    self = chart_around(@listing, @own, @varied, size, @sizes.zoom)
  }
}

// Takes wider steps, or finer ones if `levels` is negative, around the cursor.
pub fn Chart.widen(edit self, levels: Int) {
  zoom = Zoom.of(@sizes.zoom + levels) else return
  self = chart_around(@listing, @own, @varied, @point().size, zoom)
}
