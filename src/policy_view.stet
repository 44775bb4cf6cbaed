// One policy in the chosen year: why it ranks where it does, and who pays what on each claim.
import extra/term_ui as ui
import extra/tui { Style }
import ./app { App }
import ./listing { Listing }
import ./money { Money }
import ./policy { Breakdown, Claim, Policy, Split }
import ./wording { cash, signed }

const cause_titles: [Str] = ["Premium", "Deductible", "Share", "Over limit", "Uncovered", "Total"]

table Column  | title: Str       | width: ui.Length | align: ui.Align {
  description | "Claim"          | :weighted(3)     | :left
  coverage    | "Coverage"       | :weighted(2)     | :left
  loss        | "Loss"           | :fit             | :right
  insurer     | " Insurer pays"  | :fit             | :right
  customer    | " Customer pays" | :fit             | :right
}

pub fn show(edit state: App) {
  listed = state.listing
  offer = listed.policy_at(state.selected)
  claims = listed.year().claims
  ui.panel(wording.full_name(offer), height: :fill, padding: (1, 0), () => {
    ui.label(verdict(listed, state.selected), style: wording.strong)
    ui.label("Covers {offer.covers.join(", ")}", style: wording.muted)
    ui.text(wording.terms(offer), style: wording.muted)
    ui.separator()
    causes_table(listed, state.selected)
    ui.separator()
    if claims.is_empty() {
      return ui.text("This year has no claims, so only the premium counts.")
    }

    splits = offer.settle(claims)
    state.selected_claim = claims_table(claims, splits, state.selected_claim)
    ui.separator()
    ui.text("Customer pays: {customer_parts(splits[state.selected_claim])}")
    ui.label(carried_over(offer, splits[..state.selected_claim + 1]))
  })

  if state.can_chart() and ui.is_pressed(:enter, help: "vary this claim") { state.open_chart() }
  if ui.is_pressed(:char('y'), help: "year") { state.picker = :year(listed.year_index) }
  if ui.is_pressed(:escape, help: "back") { state.screen = :ranking }
}

fn verdict(listed: Listing, row: Size) -> Text {
  rival = listed.best_rival(row)
    else return "The only policy listed, so there's no rival to chart it against"
  gap = listed.rows[row].total - listed.rows[rival].total
  name = wording.full_name(listed.policy_at(rival))
  "Rank {listed.rows[row].rank} of {listed.rows.size}: {wording.compared(gap)} {name}"
}

// In the order of `cause_titles`.
fn causes(cost: Breakdown) -> List<Money> {
  [cost.premium, cost.deductible, cost.share, cost.over_limit, cost.uncovered, cost.total()]
}

// Sets each cause of the policy's cost beside the same for its best rival.
fn causes_table(listed: Listing, row: Size) {
  own = causes(listed.policy_at(row).breakdown(listed.year().claims))
  rival = listed.best_rival(row)
  theirs = rival.map(at => causes(listed.policy_at(at).breakdown(listed.year().claims)))
  ui.row(gap: 2, () => {
    ui.column(width: :fill, () => {
      ui.label("")
      ui.label(listed.policy_at(row).name)
      if rival is some(at) {
        ui.label(listed.policy_at(at).name)
        ui.label("Difference")
      }
    })

    for at, title in cause_titles {
      ui.column(width: :fit, () => {
        ui.label(title, style: wording.strong, align: :right)
        ui.label(cash(own[at]), align: :right)
        if theirs is some(other) {
          gap = own[at] - other[at]
          ui.label(cash(other[at]), align: :right)
          ui.label(signed(gap), style: wording.gap_style(gap), align: :right)
        }
      })
    }
  })
}

fn claims_table(claims: [Claim], splits: [Split], selected: Size) -> Size {
  columns = Column.all.map(c => ui.TableColumn { title: c.title, width: c.width, align: c.align })
  ui.table_list("claims", columns, claims.size, selected, (row, at) => {
    column = Column.all[at]
    text = match column {
      :description => claims[row].description
      :coverage => claims[row].coverage
      :loss => cash(claims[row].amount)
      :insurer => cash(splits[row].insurer)
      :customer => cash(splits[row].customer())
    }

    style = if splits[row].uncovered > 0 { wording.losing } else { Style {} }
    ui.label(text, style: style, align: column.align)
  })
}

fn customer_parts(split: Split) -> Text {
  parts: List<(Money, Str)> = [
    (split.uncovered, "not covered"),
    (split.deductible(), "deductible"),
    (split.share, "share"),
    (split.over_limit, "over the limit"),
  ]

  paid = parts.filter(part => part.0 > 0).map(((amount, reason)) => "{cash(amount)} {reason}")
  if paid.is_empty() { "nothing" } else { paid.join(" + ") }
}

// Says what's left of the yearly deductible and limit once these claims are settled.
fn carried_over(offer: Policy, settled: [Split]) -> Text {
  var parts = List<Text>()
  if offer.yearly_deductible > 0 {
    left = offer.yearly_deductible - settled.sum(split => split.yearly_deductible)
    parts.push("{cash(left)} of the deductible")
  }

  if offer.yearly_limit is some(limit) {
    parts.push("{cash(limit - settled.sum(split => split.insurer))} of the limit")
  }

  if parts.is_empty() { return "Nothing carries on to the next claim." }
  "Left for the year: {parts.join(", ")}"
}
