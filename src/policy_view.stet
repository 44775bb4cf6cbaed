// One policy in the chosen year: why it ranks where it does, and who pays what on each claim.
import unicode
import extra/term_ui as ui
import extra/tui { Style }
import ./app { App }
import ./listing { Listing }
import ./money { Money }
import ./naming { name_key }
import ./policy { Balance, Breakdown, Claim, Policy, Split }
import ./wording { cash, signed }

// Two rules, the headings, a claim, up to three rows on what the customer pays, and what's left.
const rows_for_claims = 8

// This is as wide as the largest total.
const max_name_width = 20

const column_gap = 3

table Column  | title: Str       | width: ui.Length | align: ui.Align {
  description | "Claim"          | :weighted(3)     | :left
  coverage    | "Coverage"       | :weighted(2)     | :left
  loss        | "Loss"           | :fit             | :right
  insurer     | " Insurer pays"  | :fit             | :right
  customer    | " Customer pays" | :fit             | :right
}

pub fn show(edit state: App) {
  listed = state.listing
  offer = listed.catalog.policies[state.selected_policy()]
  row = state.selected_row()
  rival = if row is some(own) { listed.best_rival(own) } else { none }
  headline = row.map(own => verdict(listed, own)) else why_unlisted(offer, listed.required)

  ui.panel(
    wording.full_name(offer),
    height: :fill,
    padding: (1, 0),
    () => ui.with_size((room, rows) => {
      ui.label(headline, style: wording.strong)
      explain(listed, offer, rival, room, spare_rows: rows - 1 - rows_for_claims)
      ui.separator()
      state.selected_claim = show_claims(offer, listed.year().claims, state.selected_claim, room)
    }),
  )

  if state.can_chart() and ui.is_pressed(:enter, help: "vary") { state.open_chart() }
  if listed.year().claims.get(state.selected_claim) is some(loss) {
    help = if offer.covers.has(loss.coverage) { "drop cover" } else { "add cover" }
    if ui.is_pressed(:char('t'), help: help) { state.switch_coverage() }
  }

  if state.has_rival() and ui.is_pressed(:char('w'), help: "to win") { state.open_outlook() }
  if ui.is_pressed(:char('y'), help: "year") { state.picker = :year(listed.year_index) }
  if ui.is_pressed(:escape, help: "back") { state.open_ranking() }
}

fn verdict(listed: Listing, row: Size) -> Text {
  rival = listed.best_rival(row)
    else return "The only policy listed, so there's no rival to chart it against"
  gap = listed.rows[row].total - listed.rows[rival].total
  name = wording.full_name(listed.policy_at(rival))
  "Rank {listed.rows[row].rank} of {listed.rows.size}: {wording.compared(gap)} {name}"
}

fn why_unlisted(offer: Policy, required: [Text]) -> Text {
  lacking = required.filter(name => not offer.covers.has(name))
  "Not ranked, since the filter needs {lacking.join(", ")}"
}

table Cause  | title: Str {
  premium    | "Premium"
  deductible | "Deductibles"
  share      | "Customer's share"
  over_limit | "Over the limit"
  uncovered  | "Not covered"
  total      | "Yearly cost"
}

fn Cause.amount(self, cost: Breakdown) -> Money {
  match self {
    :premium => cost.premium
    :deductible => cost.deductible
    :share => cost.share
    :over_limit => cost.over_limit
    :uncovered => cost.uncovered
    :total => cost.total()
  }
}

// Shows the policy's terms and the causes of its cost, leaving out any cause that costs neither it
// nor its best rival anything. If there are too few rows, the terms are dropped before the causes,
// since the ranking shows them too.
fn explain(listed: Listing, offer: Policy, rival: Size?, room: Size, spare_rows: Int) {
  var compared: List<Policy> = [offer]
  if rival is some(row) { compared.push(listed.policy_at(row)) }
  costs = compared.map(shown => shown.breakdown(listed.year().claims))
  causes = Cause.all.filter(cause => cause is :total or costs.any(cost => cause.amount(cost) > 0))
  rows_for_terms = spare_rows - 1 - causes.size
  if rows_for_terms < 0 { return }

  terms = wording.terms(offer)
  if 1 + tui.wrap([tui.Run { text: terms }], room).size <= rows_for_terms {
    ui.label("Covers {wording.coverages(offer)}", style: wording.muted)
    ui.text(terms, style: wording.muted)
  }

  causes_table(causes, compared.map(shown => shown.name), costs, room)
}

fn causes_table(causes: [Cause], names: [Text], costs: [Breakdown], room: Size) {
  narrowed = width_beside_difference(costs, room)
  headings = distinct_headings(names, narrowed else max_name_width)

  ui.row(gap: column_gap, () => {
    ui.column(width: :fit, () => {
      ui.label("")
      for cause in causes { ui.label(cause.title) }
    })

    for at, cost in costs {
      ui.column(width: :fit, () => {
        ui.label(headings[at], style: wording.strong, align: :right)
        for cause in causes { ui.label(cash(cause.amount(cost)), align: :right) }
      })
    }

    if narrowed is not none and costs is [own, theirs] {
      ui.column(width: :fit, () => {
        ui.label("Difference", style: wording.strong, align: :right)
        for cause in causes {
          gap = cause.amount(own) - cause.amount(theirs)
          ui.label(signed(gap), style: wording.gap_style(gap), align: :right)
        }
      })
    }
  })
}

// Two insurers may use the same name, and two long names may start alike.
fn distinct_headings(names: [Text], width: Size) -> List<Text> {
  short = names.map(name => unicode.truncate(name, width))
  if short is [own, theirs] and name_key(own) == name_key(theirs) {
    return ["This policy", "Best rival"].map(role => unicode.truncate(role, width))
  }

  short
}

// Returns how wide each policy's column can be, or none if the difference has to be left out. A
// name can be cut short, but an amount can't.
fn width_beside_difference(costs: [Breakdown], room: Size) -> Size? {
  title_width = try Cause.all.map(cause => cause.title.size).max()
  amount_width = try costs.map(cost => cash(cost.total()).size).max()
  difference_width = max("Difference".size, "+".size + amount_width)
  width = (room - title_width - difference_width - 3 * column_gap) / 2
  if width < amount_width { none } else { min(width, max_name_width) }
}

// Returns the claim that's now selected.
fn show_claims(offer: Policy, claims: [Claim], selected: Size, room: Size) -> Size {
  if claims.is_empty() {
    ui.text("This year has no claims, so only the premium counts.")
    return 0
  }

  splits = offer.settle(claims)
  row = claims_table(claims, splits, selected)
  ui.separator()
  ui.text("Customer pays: {customer_parts(splits[row])}")
  carried = carried_over(offer, offer.left_after(claims, row))
  ui.label(if carried.size <= room { carried } else { carried.replace(" of the ", " ") })
  row
}

fn claims_table(claims: [Claim], splits: [Split], selected: Size) -> Size {
  columns = Column.all.map(c => ui.TableColumn { title: c.title, width: c.width, align: c.align })
  ui.table_list("claims", columns, claims.size, selected, (row, at) => {
    column = Column.all[at]
    text = match column {
      :description => claims[row].description
      :coverage => claims[row].coverage
      :loss => cash(claims[row].amount)
      :insurer => cash(splits[row].insurer)
      :customer => cash(splits[row].customer())
    }

    style = if splits[row].uncovered > 0 { wording.losing } else { Style {} }
    ui.label(text, style: style, align: column.align)
  })
}

fn customer_parts(split: Split) -> Text {
  parts: List<(Money, Str)> = [
    (split.uncovered, "not covered"),
    (split.deductible(), "deductible"),
    (split.share, "share"),
    (split.over_limit, "over the limit"),
  ]

  paid = parts.filter(part => part.0 > 0).map(((amount, reason)) => "{cash(amount)} {reason}")
  if paid.is_empty() { "nothing" } else { paid.join(" + ") }
}

fn carried_over(offer: Policy, left: Balance) -> Text {
  var parts = List<Text>()
  if offer.yearly_deductible > 0 { parts.push("{cash(left.deductible)} of the deductible") }
  if left.limit is some(limit) { parts.push("{cash(limit)} of the limit") }

  if parts.is_empty() { return "Nothing carries on to the next claim." }
  "Left for the year: {parts.join(", ")}"
}
