// Which policies are listed, and in what order.
import ./money { Money }
import ./policy { Claim, Policy }

// `policy` is a position in the list of all policies.
pub data Priced { policy: Size, total: Money }
pub data Standing { policy: Size, total: Money, rank: Size }

spec fn in_file_order(priced: [Priced]) -> Bool {
  every j in 0..priced.size {
    every i in 0..j { priced[i].policy < priced[j].policy }
  }
}

// Prices each policy that has all of the required coverages.
pub fn price_listed(policies: [Policy], required: [Text], claims: [Claim]) -> List<Priced> {
  claim every entry in result {
    entry.policy < policies.size and entry.total == policies[entry.policy].yearly_cost(claims)
  }

  claim every i in 0..policies.size {
    result.count(entry => entry.policy == i)
      == if required.all(coverage => policies[i].covers.has(coverage)) { 1 } else { 0 }
  }

  claim in_file_order(result)

  var found = List<Priced>()
  for at, candidate in policies {
    invariant every entry in found {
      entry.policy < at and entry.total == policies[entry.policy].yearly_cost(claims)
    }

    invariant every i in 0..at {
      found.count(entry => entry.policy == i)
        == if required.all(coverage => policies[i].covers.has(coverage)) { 1 } else { 0 }
    }

    if required.all(coverage => candidate.covers.has(coverage)) {
      found.push(Priced { policy: at, total: candidate.yearly_cost(claims) })
    }
  }

  found
}

// The cheaper of any two rows comes first, and if they tie, the one that's earlier in the file.
pub spec fn is_in_order(rows: [Standing]) -> Bool {
  every j in 0..rows.size {
    every i in 0..j {
      rows[i].total < rows[j].total
        or rows[i].total == rows[j].total and rows[i].policy < rows[j].policy
    }
  }
}

// Puts the cheapest first. Equal totals share a rank and keep their order, as in 1, 2, 2, 4.
pub fn rank(unranked: [Priced]) -> List<Standing> {
  claim is_permutation(result.map(row => Priced { policy: row.policy, total: row.total }), unranked)
  claim every row in result {
    row.rank == 1 + unranked.count(other => other.total < row.total)
  }

  claim every i in 1..result.size { result[i - 1].total <= result[i].total }
  claim if in_file_order(unranked) { is_in_order(result) }

  // No policy ranks below a dearer one, or apart from one that costs the same.
  claim every a in result {
    every b in result { (a.rank < b.rank) == (a.total < b.total) }
  }

  sorted = unranked.sorted_by(entry => entry.total)

  sorted.map(entry => Standing {
    policy: entry.policy,
    total: entry.total,
    rank: 1 + cheaper_count(sorted, entry.total),
  })
}

fn cheaper_count(sorted: [Priced], total: Money) -> Size {
  claim if every i in 0..sorted.size {
    every j in i..sorted.size { sorted[i].total <= sorted[j].total }
  } {
    result == sorted.count(other => other.total < total)
  }

  sorted.partition_point(other => other.total < total)
}
