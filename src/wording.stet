// How amounts and terms are put into words, and the styles that the screens share.
import extra/tui { Style }
import ./catalog { Year }
import ./money { Amount, Money, Percent }
import ./policy { Policy }

pub const strong = Style { bold: true }
pub const muted = Style { dim: true }
pub const winning = Style { color: :green }
pub const tied = Style { color: :yellow }
pub const losing = Style { color: :red }
pub const tried = Style { color: :magenta, bold: true }

// A gap is a policy's cost less its rival's.
pub fn gap_style(gap: Money) -> Style {
  if gap < 0 { winning } else if gap > 0 { losing } else { tied }
}

// The rival's name comes after this.
pub fn compared(gap: Money) -> Text {
  if gap == 0 { return "the same as" }
  "{cash(gap.abs())} {if gap < 0 { "less" } else { "more" }} than"
}

pub fn cash(amount: Money) -> Text { amount.text().with_commas() }

// A difference, with its sign.
pub fn signed(amount: Money) -> Text {
  if amount > 0 { "+{cash(amount)}" } else { cash(amount) }
}

pub fn percentage(share: Percent) -> Text { "{share.text().without_trailing_zeros()}%" }

pub fn rank(place: Size, is_tied: Bool) -> Text { "{if is_tied { "=" } else { "" }}{place}" }

pub fn full_name(offer: Policy) -> Text {
  if offer.insurer.is_empty() { offer.name } else { "{offer.name} ({offer.insurer})" }
}

pub fn losses(year: Year) -> Text {
  if year.claims.is_empty() { return "no losses" }

  total = year.claims.sum(loss => loss.amount)
  "{year.claims.size.with_noun("claim", "claims")}, {cash(total)} in losses"
}

pub fn coverages(offer: Policy) -> Text {
  if offer.covers.is_empty() { "nothing" } else { offer.covers.join(", ") }
}

pub fn terms(offer: Policy) -> Text {
  deductible = per_period(unless_zero(offer.claim_deductible), unless_zero(offer.yearly_deductible))
  limit = per_period(offer.claim_limit, offer.yearly_limit)
  share = percentage(offer.customer_percent)
  "Deductible: {deductible} · Customer's share: {share} · Limit: {limit}"
}

fn unless_zero(amount: Amount) -> Amount? {
  if amount == 0 { none } else { amount }
}

fn per_period(per_claim: Amount?, per_year: Amount?) -> Text {
  match (per_claim, per_year) {
    (some(first), some(second)) => "{cash(first)} a claim and {cash(second)} a year"
    (some(amount), none) => "{cash(amount)} a claim"
    (none, some(amount)) => "{cash(amount)} a year"
    (none, none) => "none"
  }
}

expect terms(Policy { name: "A" }) == "Deductible: none · Customer's share: 0% · Limit: none"

expect terms(Policy {
  name: "A",
  claim_deductible: 1,
  yearly_deductible: 2000,
  customer_percent: 12.5,
  claim_limit: 0,
}) == "Deductible: 1.00 a claim and 2,000.00 a year · Customer's share: 12.5% · Limit: 0.00 a claim"

expect terms(Policy { name: "A", yearly_deductible: 5, yearly_limit: 9 })
  == "Deductible: 5.00 a year · Customer's share: 0% · Limit: 9.00 a year"
