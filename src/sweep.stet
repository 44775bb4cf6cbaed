// Varies the size of one claim, and finds where one policy beats the others that are listed.
import ./listing { Listing }
import ./money { Amount, Money }
import ./policy { resized }
import ./scale { Position, Scale, step_count }

// How one policy does at one size. Policies are named by their rows in the listing.
pub data Point {
  size: Amount,
  total: Money,
  rank: Size,
  // The cheapest of the other policies.
  rival: Size,
  rival_total: Money,
  // Every policy that has the lowest total.
  cheapest: List<Size>,
}

// It's below 0 where the policy wins.
pub fn Point.gap(self) -> Money {
  claim result.units == @total.units - @rival_total.units

  @total - @rival_total
}

// What each listed policy costs if the year's claim at `varied` has this size.
pub fn totals_at(listed: Listing, varied: Size, size: Amount) -> List<Money> {
  claim result.size == listed.rows.size
  claim every row in 0..listed.rows.size {
    result[row] == listed.policy_at(row).yearly_cost(resized(listed.year().claims, varied, size))
  }

  claims = resized(listed.year().claims, varied, size)
  List.filled_by(listed.rows.size, row => listed.policy_at(row).yearly_cost(claims))
}

// True if each of these is a row of the listing, and none is named twice.
spec fn are_rising_rows(rows: [Size], row_count: Int) -> Bool {
  every i, row in rows { row < row_count and (i == 0 or rows[i - 1] < row) }
}

fn compare(totals: [Money], own: Size, size: Amount) -> Point {
  require own < totals.size and totals.size >= 2

  claim result.size == size and result.total == totals[own]
  claim result.rank == 1 + totals.count(total => total < totals[own])
  claim result.rival != own
    and result.rival < totals.size
    and result.rival_total == totals[result.rival]
  claim every row in 0..totals.size { row == own or result.rival_total <= totals[row] }
  claim every row in 0..totals.size {
    result.cheapest.has(row) == totals.all(other => totals[row] <= other)
  }

  claim are_rising_rows(result.cheapest, totals.size)

  // No insurer is told that it wins where another policy costs the same or less.
  claim (result.total < result.rival_total)
    == every row in 0..totals.size { row == own or totals[own] < totals[row] }

  var rival: Size = if own == 0 { 1 } else { 0 }
  for row, total in totals {
    if row != own and total < totals[rival] { rival = row }
  }

  lowest = min(totals[own], totals[rival])
  var cheapest = List<Size>()
  for row, total in totals {
    invariant are_rising_rows(cheapest, row)

    if total == lowest { cheapest.push(row) }
  }

  rank = 1 + totals.count(total => total < totals[own])
  Point { size, total: totals[own], rank, rival, rival_total: totals[rival], cheapest }
}

// Returns a point for each size of the scale, for the policy in row `own`. The whole year is
// settled again each time, since one claim changes what's left of a yearly deductible or limit.
pub fn sweep(listed: Listing, own: Size, varied: Size, sizes: Scale) -> List<Point> {
  claim result.size == step_count + 1
  claim every at in 0..=step_count {
    result[at] == compare(totals_at(listed, varied, sizes.size_at(at)), own, sizes.size_at(at))
  }

  // A chart shows the same wins that its step was chosen by.
  claim if wins(listed, own, varied, sizes) returns quick {
    every at in 0..=step_count { quick[at] == (result[at].total < result[at].rival_total) }
  }

  List.filled_by(step_count + 1, at => {
    size = sizes.size_at(at)
    compare(totals_at(listed, varied, size), own, size)
  })
}

pub spec fn beats_all(totals: [Money], own: Int) -> Bool {
  0 <= own < totals.size and every row, total in totals { row == own or totals[own] < total }
}

// Says only whether the policy in row `own` wins at each size, which is much quicker than a sweep.
pub fn wins(listed: Listing, own: Size, varied: Size, sizes: Scale) -> List<Bool> {
  require own < listed.rows.size and varied < listed.year().claims.size

  claim result.size == step_count + 1
  claim every at in 0..=step_count {
    if totals_at(listed, varied, sizes.size_at(at)) returns costs {
      result[at] == beats_all(costs, own)
    }
  }

  claims = listed.year().claims
  offer = listed.policy_at(own)
  covered = offer.covered(claims)
  totals = List.filled_by(
    step_count + 1,
    at => offer.resized_cost(claims, covered, varied, sizes.size_at(at)),
  )

  // At each size, the first rival that's as cheap. No more are priced there once it's found.
  var matched_by: List<Size?> = List.filled(step_count + 1, none)
  for row in 0..listed.rows.size {
    invariant matched_by.size == step_count + 1
    invariant every at in 0..=step_count {
      if matched_by[at] is some(found) {
        found < row
          and found != own
          and listed.policy_at(found).yearly_cost(resized(claims, varied, sizes.size_at(at)))
            <= totals[at]
      } else {
        every done in 0..row {
          done == own
            or totals[at]
              < listed.policy_at(done).yearly_cost(resized(claims, varied, sizes.size_at(at)))
        }
      }
    }

    if row == own { continue }

    rival = listed.policy_at(row)
    rival_covered = rival.covered(claims)
    matched_by = List.filled_by(step_count + 1, at => {
      if matched_by[at] is none
          and rival.resized_cost(claims, rival_covered, varied, sizes.size_at(at)) <= totals[at] {
        some(row)
      } else {
        matched_by[at]
      }
    })
  }

  matched_by.map(row => row is none)
}

// Neighboring points at which the same policies are the cheapest. `last` is included.
pub data Span { first: Position, last: Position }

// True if the spans run from the first point to just before `end`, with no gap and no overlap.
pub spec fn run_up_to(found: [Span], end: Int) -> Bool {
  end == (if found.last() is some(span) { span.last + 1 } else { 0 }) and every i, span in found {
    span.first <= span.last < end and span.first == if i == 0 { 0 } else { found[i - 1].last + 1 }
  }
}

pub fn spans(points: [Point]) -> List<Span> {
  require points.size <= step_count + 1

  claim run_up_to(result, points.size)
  claim every at in 0..points.size { result.count(span => span.first <= at <= span.last) == 1 }
  claim every span in result {
    every at in span.first..=span.last { points[at].cheapest == points[span.first].cheapest }
  }

  // A span ends only where the winners change.
  claim every span in result {
    span.last + 1 == points.size or points[span.last + 1].cheapest != points[span.last].cheapest
  }

  var found = List<Span>(), first = 0
  for at, point in points {
    invariant 0 <= first <= at and run_up_to(found, first)
    invariant if at == points.size {
      first == at
    } else {
      every i in first..=at { points[i].cheapest == points[first].cheapest }
    }

    invariant every i in 0..points.size {
      found.count(span => span.first <= i <= span.last) == if i < first { 1 } else { 0 }
    }

    if points.get(at + 1) is some(next) and next.cheapest == point.cheapest { continue }
    found.push(Span { first, last: at })
    first = at + 1
  }

  found
}
