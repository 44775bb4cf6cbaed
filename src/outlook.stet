// What it takes for one policy to win the chosen year, and how it does in every sample year.
import ./listing { Listing }
import ./money { Money }
import ./need { Need }
import ./term { Term }

// `gap` is the policy's cost less its best rival's.
pub data Placing { total: Money, rank: Size, is_tied: Bool, gap: Money }

// `needs` has one for each term, and `placings` one for each year.
pub data Outlook { needs: List<Need>, placings: List<Placing> }

pub fn Outlook.new(listed: Listing, own: Size) -> Outlook {
  require own < listed.rows.size and listed.rows.size >= 2

  claim every varied: Term {
    result.needs[Int(varied)] == need.to_win(listed, own, varied)
  }

  claim result.placings.size == listed.catalog.years.size
  claim every year, placed in result.placings {
    placed == placing(Listing.new(listed.catalog, listed.required, year), listed.rows[own].policy)
  }

  Outlook {
    needs: Term.all.map(varied => need.to_win(listed, own, varied)),
    placings: List.filled_by(listed.catalog.years.size, year => {
      placing(Listing.new(listed.catalog, copy listed.required, year), listed.rows[own].policy)
    }),
  }
}

// `policy` is a position in the list of all policies.
fn placing(listed: Listing, policy: Size) -> Placing {
  claim any row, standing in listed.rows {
    (standing.policy, standing.total, standing.rank) == (policy, result.total, result.rank)
      and result.is_tied == listed.is_tied(row)
      and listed.best_rival(row) is some(best)
      and result.gap.units == standing.total.units - listed.rows[best].total.units
  }

  own = listed.row_of(policy) else panic("every year lists the same policies")
  rival = listed.best_rival(own) else panic("another policy is listed")
  standing = listed.rows[own]
  Placing {
    total: standing.total,
    rank: standing.rank,
    is_tied: listed.is_tied(own),
    gap: standing.total - listed.rows[rival].total,
  }
}
