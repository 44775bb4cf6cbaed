// A sweep that's being looked at: which claim is varied, the sizes in view, and a cursor on one.
import ./first_step
import ./listing { Listing }
import ./money { Amount, Money, max_amount }
import ./scale { Position, Scale, Zoom }
import ./sweep { Point, Span, beats_all }

pub type Chart {
  pub readonly listing: Frozen<Listing>,
  // The policy's row in the listing, and the claim's position in the year.
  pub readonly own: Size,
  pub readonly varied: Size,
  pub readonly sizes: Scale,
  pub readonly points: Frozen<List<Point>>,
  pub cursor: Position,
}
  claim @points.value == sweep.sweep(@listing, @own, @varied, @sizes)
  // The sizes go up in fixed steps.
  claim @points.size == 51
  claim every at, point in @points.value {
    point.size.units == @sizes.start.units + @sizes.step.units * at
  }

// True if it's a chart of this policy and this claim, against this listing.
pub spec fn Chart.is_of(self, listed: Listing, own: Int, varied: Int) -> Bool {
  @listing.value == listed and @own == own and @varied == varied
}

// The size that the cursor is on, in cents.
spec fn Chart.cursor_cents(self) -> Int { @sizes.start.units + @sizes.step.units * @cursor }

// True if the cursor is on this size, or on the step just below it.
spec fn Chart.is_near(self, cents: Int) -> Bool { 0 <= cents - @cursor_cents() < @sizes.step.units }

// The sizes start at 0, and the cursor at the claim's own size.
pub fn Chart.new(take listed: Frozen<Listing>, own: Size, varied: Size) -> Chart {
  require own < listed.rows.size and listed.rows.size >= 2 and varied < listed.year().claims.size

  claim result.is_of(listed, own, varied)
  claim result.sizes.start == 0 and result.is_near(listed.year().claims[varied].amount.units)
  claim result.sizes == Scale.around(0, first_step.choose(listed, own, varied))

  // If the policy wins at some sizes of a candidate step and not at others, a win is in view.
  spec finest = scale.zoom_to_reach(max((old listed).year().claims[varied].amount * 2, 50))
  claim every zoom in finest..min(finest + 10, scale.widest_zoom + 1) {
    if sweep.wins(listed, own, varied, Scale.around(0, zoom)).has(true)
        and sweep.wins(listed, own, varied, Scale.around(0, zoom)).has(false) {
      result.points.any(point => point.total < point.rival_total)
    }
  }

  size = listed.year().claims[varied].amount
  chart_around(listed, own, varied, size, first_step.choose(listed, own, varied))
}

fn chart_around(
  take listed: Frozen<Listing>,
  own: Size,
  varied: Size,
  size: Amount,
  zoom: Zoom,
) -> Chart {
  claim result.is_of(listed, own, varied)
  claim result.sizes.zoom == zoom and result.is_near(size.units)
  claim if size.units <= result.sizes.step.units * 50 { result.sizes.start == 0 }

  sizes = Scale.around(size, zoom)
  points = Frozen.of(sweep.sweep(listed, own, varied, sizes))
  cursor = sizes.position_of(size) else panic("a scale holds the size that it's around")
  Chart { listing: listed, own, varied, sizes, points, cursor }
}

pub fn Chart.point(self) -> read Point {
  claim result.size.units == @cursor_cents()

  @points[@cursor]
}

// The sizes in view follow the cursor past either edge, as far as there are amounts.
pub fn Chart.move_by(edit self, steps: Int) {
  claim @is_of(old @listing, old @own, old @varied)
  claim @sizes.step == old @sizes.step

  spec target = old (@cursor_cents() + @sizes.step.units * steps)
  claim if 0 <= target <= max_amount.units { @cursor_cents() == target } else { self == old self }
  claim if 0 <= old @cursor + steps <= 50 { @sizes == old @sizes }

  size = Amount.of(@point().size + @sizes.step * steps) else return
  if @sizes.position_of(size) is some(position) {
    @cursor = position
  } else {
    spec before = self
    self = chart_around(@listing, @own, @varied, size, @sizes.zoom)
    proof steps_line_up(
      @sizes.step.units,
      before.sizes.start.units,
      before.cursor + steps,
      @sizes.start.units,
      @cursor,
    )
  }
}

// Two scales with the same step share their sizes, since each starts at a whole number of steps.
proof fn steps_line_up(step: Int, start: Int, at: Int, new_start: Int, new_at: Int) {
  require step > 0, start % step == 0, new_start % step == 0
  require 0 <= start + step * at - (new_start + step * new_at) < step

  claim start + step * at == new_start + step * new_at

  apart = start / step + at - new_start / step - new_at
  prove start + step * at - (new_start + step * new_at) == step * apart
}

// Takes wider steps, or finer ones if `levels` is negative, around the cursor.
pub fn Chart.widen(edit self, levels: Int) {
  claim @is_of(old @listing, old @own, old @varied)
  claim @is_near(old @cursor_cents())

  spec target = old @sizes.zoom + levels
  claim if 0 <= target <= scale.widest_zoom { @sizes.zoom == target } else { self == old self }

  zoom = Zoom.of(@sizes.zoom + levels) else return
  self = chart_around(@listing, @own, @varied, @point().size, zoom)
}

// What each listed policy costs at one of the steps.
fn Chart.totals(self, at: Position) -> List<Money> {
  sweep.totals_at(@listing, @varied, @sizes.size_at(at))
}

spec fn is_lowest(totals: [Money], row: Int) -> Bool {
  0 <= row < totals.size and every total in totals { totals[row] <= total }
}

// `best` is the first step at which the policy does best against its rival.
pub data Tally { wins: Size, ties: Size, best: Position }

pub fn Chart.tally(self) -> Tally {
  claim result.wins == range_list(0, 51).count(at => beats_all(@totals(at), @own))
  claim result.ties == range_list(0, 51)
    .count(at => is_lowest(@totals(at), @own) and not beats_all(@totals(at), @own))
  claim every at in 0..51 { @points[result.best].gap() <= @points[at].gap() }
  claim every at in 0..result.best { @points[result.best].gap() < @points[at].gap() }

  Tally {
    wins: @points.count(point => point.gap() < 0),
    ties: @points.count(point => point.gap() == 0),
    best: @points.find_min_by(point => point.gap()) else panic("a sweep has points"),
  }
}

pub type Outcome = wins | ties

// Returns how the policy does in the sample itself, if no step does as well. The claim's own size
// may be between two steps, or out of view.
pub fn Chart.missed_outcome(self) -> Outcome? {
  require @own < @listing.rows.size

  spec ranked = @listing.rows.map(row => row.total)
  claim (result is some(:wins)) == (beats_all(ranked, @own) and @tally().wins == 0)
  claim (result is some(:ties))
    == (is_lowest(ranked, @own)
      and not beats_all(ranked, @own)
      and @tally().wins + @tally().ties == 0)

  Tally { wins, ties, .. } = @tally()
  if wins > 0 or @listing.rows[@own].total > @listing.rows[0].total { return none }
  if not @listing.is_tied(@own) { return :wins }
  if ties == 0 { :ties } else { none }
}

// The table of ranges names the policies of each span's first point. They're the cheapest at every
// step of that span, and no other policy is.
pub proof fn a_range_names_its_winners(shown: Chart, span: Span, at: Position, row: Size) {
  require span.first <= at <= span.last

  claim if sweep.spans(shown.points).has(span) {
    shown.points[span.first].cheapest.has(row) == is_lowest(shown.totals(at), row)
  }
}
