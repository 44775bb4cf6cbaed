// A second model, which hands each claim out a cent at a time. It checks the whole way from the
// files' text to the ranking and the chart. It's written from the spec, and its prices call none of
// the program's code and none of model.tests, so that one slip can't be in two of them.
import ./app { App }
import ./catalog { Catalog }

// With so few values, ties and exhausted limits are common.
type Peril = fire | flood
type Few = Int where 0 <= it <= 6

// Amounts are in cents.
data Terms {
  premium: Few,
  peril: Peril,
  covers_both: Bool,
  claim_deductible: Few,
  yearly_deductible: Few,
  quarters_shared: Few,
  claim_limit: Few?,
  yearly_limit: Few?,
} where quarters_shared <= 4

data Loss { peril: Peril, cents: u8 }

fn Terms.covers(self, peril: Peril) -> Bool { @covers_both or @peril == peril }

// Hands each claim out a cent at a time.
fn Terms.cost(self, losses: [Loss]) -> Int {
  var cost: Int = @premium, met_this_year = 0, paid_this_year = 0
  for loss in losses {
    cost += loss.cents
    if not @covers(loss.peril) { continue }

    var sharable = 0
    for cent in 0..Int(loss.cents) {
      if cent < @claim_deductible { continue }
      if met_this_year < @yearly_deductible { met_this_year += 1 } else { sharable += 1 }
    }

    // The insurer's part rounds half a cent down, since the customer's rounds it up.
    for cent in 0..(sharable * (4 - @quarters_shared) + 1) / 4 {
      if @claim_limit == cent or @yearly_limit == paid_this_year { break }
      paid_this_year += 1
    }
  }

  cost - paid_this_year
}

fn cell(cents: Int?) -> Text {
  if cents is some(n) { "{n / 100}.{(n % 100).zero_pad(2)}" } else { "" }
}

fn load(policies: [Terms], losses: [Loss]) -> App {
  var policies_csv = "policy,insurer,covers,customer_percent,premium,"
  policies_csv.add("claim_deductible,yearly_deductible,claim_limit,yearly_limit\n")
  for at, terms in policies {
    covers = if terms.covers_both { "fire;flood" } else { terms.peril.name }
    amounts: List<Int?> = [
      terms.premium,
      terms.claim_deductible,
      terms.yearly_deductible,
      terms.claim_limit,
      terms.yearly_limit,
    ]
    policies_csv.add(
      "P{at},,{covers},{terms.quarters_shared * 25},{amounts.map(n => cell(n)).join(",")}\n"
    )
  }

  var claims_csv = "year,description,coverage,amount\nQuiet,,,\n"
  for loss in losses {
    claims_csv.add("Busy,,{loss.peril.name},{cell(loss.cents)}\n")
  }

  var state = App.new(Catalog.read(policies_csv, claims_csv))
  state.choose_year(1)
  state
}

test "the ranking and the chart agree with the model" (
  policies: [Terms; 4],
  losses: [Loss; 3],
  required: Peril?,
  picks: (u8, u8),
) {
  var state = load(policies, losses)
  if required is some(peril) { state.toggle_coverage(peril.name) }

  listed = policies.filter(terms => required is none or required is some(p) and terms.covers(p))
  rows = state.listing.rows
  expect rows.map(row => row.total.units) == listed.map(terms => terms.cost(losses)).sorted()
  for row in rows {
    expect row.total.units == policies[row.policy].cost(losses)
    expect row.rank == 1 + listed.count(terms => terms.cost(losses) < row.total.units)
  }

  if rows.size < 2 { return }
  (own, varied) = (picks.0 % rows.size, picks.1 % losses.size)
  state.select_row(own)
  state.selected_claim = varied
  state.open_chart()
  :chart(shown) = edit state.screen else panic("there's a claim and a rival")

  // Go to the cents from 0 to 50.
  shown.cursor = 0
  shown.widen(-shown.sizes.zoom)
  for cents, point in shown.points.value {
    var changed = losses
    changed[varied].cents = u8(cents)
    costs = rows.map(row => policies[row.policy].cost(changed))
    expect point.size.units == cents and point.total.units == costs[own]
    expect (point.gap() < 0) == (costs.count(cost => cost <= costs[own]) == 1)
    expect point.cheapest.size == costs.count(cost => cost == costs.min())
    expect point.cheapest.all(row => costs[row] == costs.min())
  }
}
