// The ranking for one choice of coverages and sample year. A new choice makes a new Listing.
import ./catalog { Catalog, Year }
import ./policy { Policy }
import ./ranking { Standing, is_in_order, price_listed, rank }

pub type Listing {
  pub readonly catalog: Frozen<Catalog>,
  pub readonly required: List<Text>,
  pub readonly year_index: Size,
  pub readonly rows: List<Standing>,
  // Every frame asks for the selected policy's row, so that mustn't take a search.
  row_by_policy: List<Size?>,
}
  claim @year_index < @catalog.years.size
  claim @rows
    == rank(price_listed(@catalog.policies, @required, @catalog.years[@year_index].claims))
  claim every row in @rows { row.policy < @catalog.policies.size }
  claim is_index(@row_by_policy, @rows) and @row_by_policy.size == @catalog.policies.size
  claim is_in_order(@rows)
  claim every a in @rows {
    every b in @rows { (a.rank < b.rank) == (a.total < b.total) }
  }

pub fn Listing.new(
  take source: Frozen<Catalog>,
  take required: List<Text>,
  year_index: Size,
) -> Listing {
  require year_index < source.years.size

  rows = rank(price_listed(source.policies, required, source.years[year_index].claims))
  row_by_policy = index_by_policy(rows, source.policies.size)
  Listing { catalog: source, required, year_index, rows, row_by_policy }
}

// True if it has the row of each policy that's listed, and none for each of the others.
spec fn is_index(row_by_policy: [Size?], rows: [Standing]) -> Bool {
  every policy, found in row_by_policy {
    match found {
      some(row) => row < rows.size and rows[row].policy == policy
      none => rows.all(row => row.policy != policy)
    }
  }
}

fn index_by_policy(rows: [Standing], policy_count: Size) -> List<Size?> {
  claim result.size == policy_count and is_index(result, rows)

  var found: List<Size?> = List.filled(policy_count, none)
  for at, row in rows { found[row.policy] = at }

  found
}

pub fn Listing.year(self) -> read Year { @catalog.years[@year_index] }

pub fn Listing.policy_at(self, row: Size) -> read Policy {
  require row < @rows.size

  // A chart's claims find its policies and its year by these two methods, so they have to be the
  // ones that were ranked.
  claim result == @catalog.policies[@rows[row].policy]
  claim result.yearly_cost(@year().claims) == @rows[row].total

  @catalog.policies[@rows[row].policy]
}

// `policy` is a position in the list of all policies. Returns none if the filter leaves it out.
pub fn Listing.row_of(self, policy: Size) -> Size? {
  require policy < @catalog.policies.size

  claim (result is none) == @rows.all(row => row.policy != policy)
  claim if result is some(row) { row < @rows.size and @rows[row].policy == policy }

  @row_by_policy[policy]
}

pub fn Listing.is_tied(self, row: Size) -> Bool {
  require row < @rows.size

  claim result
    == any other in 0..@rows.size { other != row and @rows[other].total == @rows[row].total }

  [row - 1, row + 1].any(near => @rows.get(near) is some(other) and other.rank == @rows[row].rank)
}

// Returns the row of the cheapest other policy, or none if no other is listed. Of several that
// tie, it's the first.
pub fn Listing.best_rival(self, row: Size) -> Size? {
  require row < @rows.size

  claim (result is none) == (@rows.size == 1)
  claim if result is some(rival) {
    rival != row and rival < @rows.size and every other in 0..@rows.size {
      other == row or rival <= other and @rows[rival].total <= @rows[other].total
    }
  }

  if @rows.size < 2 { none } else if row == 0 { 1 } else { 0 }
}
