// One policy's terms: what each would have to be for a win, and how the policy does in each year.
import extra/term_ui as ui
import ./app { App, TermsScreen }
import ./listing { Listing }
import ./need { Need }
import ./outlook { Placing }
import ./policy { Policy }
import ./term { Term, Value }
import ./wording { cash, signed }

const column_gap = 2

pub fn show(edit state: App) {
  listed = state.listing
  offer = listed.policy_at(state.selected)
  :terms(shown) = edit state.screen else panic("this is the screen that's open")
  ui.panel(
    "What it takes for {wording.full_name(offer)} to win",
    height: :fill,
    padding: (1, 0),
    () => {
      shown.selected = terms_table(shown, offer)
      ui.separator()
      ui.with_size((_, rows) => show_years(listed, shown.outlook.placings, rows))
    },
  )

  if ui.is_pressed(:char('y'), help: "year") { state.picker = :year(listed.year_index) }
  if ui.is_pressed(:escape, help: "back") { state.close_terms() }
}

table Column | title: Str | align: ui.Align {
  term       | "Term"     | :left
  value      | " Value"   | :right
  need       | " To win"  | :left
}

// Returns the term that's now selected.
fn terms_table(shown: TermsScreen, offer: Policy) -> Term {
  columns = Column.all.map(c => ui.TableColumn { title: c.title, width: :fit, align: c.align })
  height: ui.Length = :fixed(1 + Term.all.size)
  chosen = ui.table_list(
    "terms",
    columns,
    Term.all.size,
    Int(shown.selected),
    height: height,
    (row, at) => {
      column = Column.all[at]
      text = match column {
        :term => "{Term.all[row].title}"
        :value => " {value_text(Term.all[row].value_in(offer))}"
        :need => " {need_text(shown.outlook.needs[row])}"
      }

      ui.label(text, align: column.align)
    },
  )

  Term.all[chosen]
}

fn value_text(value: Value) -> Text {
  match value {
    :premium(amount) | :claim_deductible(amount) | :yearly_deductible(amount) => cash(amount)
    :customer_percent(share) => wording.percentage(share)
    :claim_limit(limit) | :yearly_limit(limit) => limit.map(amount => cash(amount)) else "no limit"
  }
}

fn need_text(needed: Need) -> Text {
  match needed {
    :any_value => "any"
    :not_alone => "not alone"
    :up_to(value) if value is :claim_limit(_) | :yearly_limit(_) => "at least {value_text(value)}"
    :up_to(value) => "at most {value_text(value)}"
  }
}

table Figure | title: Str {
  total      | "Yearly cost"
  rank       | "Rank"
  gap        | "vs. best rival"
}

fn Figure.text(self, placed: Placing) -> Text {
  match self {
    :total => cash(placed.total)
    :rank => wording.rank(placed.rank, placed.is_tied)
    :gap => signed(placed.gap)
  }
}

// Shows as many years as fit, around the chosen one.
fn show_years(listed: Listing, placings: [Placing], rows: Size) {
  has_headings = rows >= 3
  room = if has_headings { rows - 1 } else { rows }
  count = if placings.size <= room { placings.size } else { max(room - 1, 1) }
  first = (listed.year_index - count / 2).clamp(0, placings.size - count)

  ui.row(gap: column_gap, () => {
    ui.column(width: :fill, () => {
      if has_headings { ui.label("Sample year", style: wording.strong) }
      for year in first..first + count {
        style = if year == listed.year_index { wording.strong } else { wording.muted }
        ui.label(listed.catalog.years[year].name, style: style)
      }
    })

    for figure in Figure.all {
      ui.column(width: :fit, () => {
        if has_headings { ui.label(figure.title, style: wording.strong, align: :right) }
        for placed in placings[first..first + count] {
          ui.label(figure.text(placed), style: wording.gap_style(placed.gap), align: :right)
        }
      })
    }
  })

  if count < placings.size and count < room {
    ui.label(
      "{(placings.size - count).with_noun("more year", "more years")} left out",
      style: wording.muted,
    )
  }
}
