// The coverages that only one of the two files has. Each may be meant, but a misspelled one looks
// just the same. They depend on the files alone, so they're found just once.
import ./catalog { Catalog, Year }
import ./policy { Policy }

pub type Warnings {
  pub readonly source: Frozen<Catalog>,
  // What some policy has and no claim in any year needs.
  pub readonly unneeded: List<Text>,
  // For each year, what its claims need and no policy was loaded with, in the order of the claims.
  pub readonly unknown: List<Set<Text>>,
  // Each of those, and the first year that needs it.
  first_years: Map<Text, Size>,
}
  claim every name: Text {
    @unneeded.has(name)
      == (@source.policies.any(offer => offer.covers.has(name))
        and @source.years.all(year => year.claims.all(loss => loss.coverage != name)))
  }
  claim @unneeded.all_distinct(name => name)
  claim @unknown.size == @source.years.size
  claim every at, year in @source.years {
    every name: Text {
      @unknown[at].has(name)
        == (not @source.coverages.has(name) and year.claims.any(loss => loss.coverage == name))
    }
  }
  claim are_first_years(@first_years, @unknown)

pub fn Warnings.new(take source: Frozen<Catalog>) -> Warnings {
  claim result.source == old source

  known = Set.of(source.coverages)
  unknown = source.years.map(year => unknown_coverages(year, known))
  Warnings {
    source,
    unneeded: unneeded_coverages(source),
    unknown,
    first_years: first_years(unknown),
  }
}

// Returns the unknown coverages that only other years need, by year and then by claim. Each has the
// first year that needs it.
pub fn Warnings.unknown_outside(self, year: Size) -> List<(Str, Size)> {
  require year < @source.years.size

  claim every name: Text {
    result.any(found => found.0 == name)
      == (not @source.coverages.has(name)
        and @source.years.any(other => other.claims.any(loss => loss.coverage == name))
        and not @unknown[year].has(name))
  }

  var found = List<(Str, Size)>()
  for name, first in @first_years {
    // This runs for every frame, so it looks up only those that an earlier year needs.
    if first > year or first < year and not @unknown[year].has(name) { found.push((name, first)) }
  }

  found
}

fn unknown_coverages(year: Year, known: Set<Text>) -> Set<Text> {
  claim every name: Text {
    result.has(name) == (not known.has(name) and year.claims.any(loss => loss.coverage == name))
  }

  var found = Set<Text>()
  for loss in year.claims {
    if not known.has(loss.coverage) { _ = found.add(loss.coverage) }
  }

  found
}

// True if `found` has each coverage that's in any of these years, with the first that it's in.
spec fn are_first_years(found: Map<Text, Size>, years: [Set<Text>]) -> Bool {
  every name: Text {
    match found.get(name) {
      some(first) => first < years.size
        and years[first].has(name)
        and every at in 0..first { not years[at].has(name) }
      none => years.all(year => not year.has(name))
    }
  }
}

fn first_years(years: [Set<Text>]) -> Map<Text, Size> {
  claim are_first_years(result, years)

  var found = Map<Text, Size>()
  for at, year in years {
    for name in year {
      if not found.has(name) { found[name] = at }
    }
  }

  found
}

// The rarest are the likeliest slips, so they come first. Equal counts keep the file's order.
fn unneeded_coverages(source: Catalog) -> List<Text> {
  needed = needed_coverages(source.years)
  counts = coverage_counts(source.policies)
  counts.keys().filter(name => not needed.has(name)).sorted_by(name => counts[name])
}

fn needed_coverages(years: [Year]) -> Set<Text> {
  claim every name: Text {
    result.has(name) == years.any(year => year.claims.any(loss => loss.coverage == name))
  }

  Set.of(years.flat_map(year => year.claims.map(loss => loss.coverage)))
}

// How many policies have each coverage, in the order that the coverages first appear.
fn coverage_counts(policies: [Policy]) -> Map<Text, Int> {
  claim every name: Text {
    result.has(name) == policies.any(offer => offer.covers.has(name))
  }

  offered = policies.flat_map(offer => offer.covers)
  var counts = Map<Text, Int>()
  for at, name in offered {
    invariant every seen: Text { counts.has(seen) == offered[..at].has(seen) }

    counts.increment(name)
  }

  counts
}
