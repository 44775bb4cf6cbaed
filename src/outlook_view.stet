// One policy's outlook: what each term would have to be for a win, and how it does in each year.
import extra/term_ui as ui
import extra/tui { Style }
import ./app { App, Field, OutlookScreen }
import ./listing { Listing }
import ./need { Need }
import ./outlook { Placing }
import ./policy { Policy }
import ./term { Term, Value }
import ./wording { cash, signed }

const column_gap = 2

pub fn show(edit state: App) {
  listed = state.listing
  offer = listed.catalog.policies[state.selected_policy()]
  loaded = state.loaded.policies[state.selected_policy()]
  :outlook(shown) = edit state.screen else panic("this is the screen that's open")

  var is_submitted = false
  title = "What it takes for {wording.full_name(offer)} to win"
  ui.panel(title, height: :fill, padding: (1, 0), () => ui.with_size((room, _) => {
    terms_table(edit shown, term_rows(offer, loaded, shown.outlook.needs), room)
    if edit shown.field is some(field) {
      is_submitted = show_field(edit field, shown.selected)
    } else {
      ui.separator()
    }

    ui.with_size((_, rows) => show_years(listed, shown.outlook.placings, rows))
  }))

  if shown.field is not none {
    if ui.is_pressed(:escape, help: "cancel") { shown.field = none }
    if is_submitted { state.submit_field() }
    return
  }

  if ui.is_pressed(:enter, help: "try a value") { shown.field = Field {} }
  if ui.is_pressed(:char('y'), help: "year") { state.picker = :year(listed.year_index) }
  if ui.is_pressed(:escape, help: "back") { state.close_outlook() }
}

// Returns true at Enter.
fn show_field(edit field: Field, edited: Term) -> Bool {
  var is_submitted = false
  ui.row(gap: 1, () => {
    ui.label("{edited.title} to try:", style: wording.tried)
    is_submitted = ui.text_input("value", edit field.typed)
  })

  if field.refusal is some(reason) { ui.text(reason, style: wording.losing) }
  is_submitted
}

// `loaded` is none unless the term is being tried.
data TermRow { title: Text, value: Text, loaded: Text?, need: Text }

fn term_rows(offer: Policy, loaded: Policy, needs: [Need]) -> List<TermRow> {
  Term.all.map(shown => {
    (value, was) = (shown.value_in(offer), shown.value_in(loaded))
    TermRow {
      title: shown.title,
      value: value_text(value),
      loaded: if value == was { none } else { value_text(was) },
      need: need_text(needs[Int(shown)]),
    }
  })
}

table Column | title: Str | align: ui.Align {
  term       | "Term"     | :left
  value      | "Value"    | :right
  loaded     | ""         | :left
  need       | "To win"   | :left
}

// With `is_stacked`, a loaded value goes under the tried one, and not beside it.
fn Column.lines(self, row: TermRow, is_stacked: Bool) -> List<Text> {
  match (self, row.loaded) {
    (:term, some(_)) if is_stacked => [row.title, "  loaded"]
    (:term, _) => [row.title]
    (:value, some(was)) if is_stacked => [row.value, was]
    (:value, _) => [row.value]
    (:loaded, some(was)) if not is_stacked => ["(loaded {was})"]
    (:loaded, _) => []
    (:need, _) => [row.need]
  }
}

fn Column.width(self, rows: [TermRow], is_stacked: Bool) -> Size {
  var widest: Size = @title.size
  for line in rows.flat_map(row => @lines(row, is_stacked)) { widest = max(widest, line.size) }
  widest
}

fn terms_table(edit shown: OutlookScreen, rows: [TermRow], room: Size) {
  // Each column has a space or the scroll bar after it.
  is_stacked = Column.all.sum(column => column.width(rows, is_stacked: false) + 1) > room
  columns = Column.all.map(c => ui.TableColumn {
    title: c.title,
    width: :fixed(c.width(rows, is_stacked)),
    align: c.align,
  })

  // An open field keeps the focus, and stays on its term.
  is_active = shown.field is none
  chosen = ui.table_list(
    "terms",
    columns,
    rows.size,
    Int(shown.selected),
    takes_focus: is_active,
    height: :fixed(1 + rows.sum(row => Column.value.lines(row, is_stacked).size)),
    (row, at) => term_cell(rows[row], Column.all[at], is_stacked),
  )

  if is_active { shown.selected = Term.all[chosen] }
}

fn term_cell(row: TermRow, column: Column, is_stacked: Bool) {
  style = if column is :value and row.loaded is not none { wording.tried } else { Style {} }
  for at, line in column.lines(row, is_stacked) {
    ui.label(line, style: if at == 0 { style } else { Style {} }, align: column.align)
  }
}

fn value_text(value: Value) -> Text {
  match value {
    :premium(amount) | :claim_deductible(amount) | :yearly_deductible(amount) => cash(amount)
    :customer_percent(share) => wording.percentage(share)
    :claim_limit(limit) | :yearly_limit(limit) => limit.map(amount => cash(amount)) else "no limit"
  }
}

fn need_text(needed: Need) -> Text {
  match needed {
    :any_value => "any"
    :not_alone => "not alone"
    :up_to(value) if value is :claim_limit(_) | :yearly_limit(_) => "at least {value_text(value)}"
    :up_to(value) => "at most {value_text(value)}"
  }
}

table Figure | title: Str {
  total      | "Yearly cost"
  rank       | "Rank"
  gap        | "vs. best rival"
}

fn Figure.text(self, placed: Placing) -> Text {
  match self {
    :total => cash(placed.total)
    :rank => wording.rank(placed.rank, placed.is_tied)
    :gap => signed(placed.gap)
  }
}

// Shows as many years as fit, around the chosen one.
fn show_years(listed: Listing, placings: [Placing], rows: Size) {
  has_headings = rows >= 3
  room = if has_headings { rows - 1 } else { rows }
  count = if placings.size <= room { placings.size } else { max(room - 1, 1) }
  first = (listed.year_index - count / 2).clamp(0, placings.size - count)

  ui.row(gap: column_gap, () => {
    ui.column(width: :fill, () => {
      if has_headings { ui.label("Sample year", style: wording.strong) }
      for year in first..first + count {
        style = if year == listed.year_index { wording.strong } else { wording.muted }
        ui.label(listed.catalog.years[year].name, style: style)
      }
    })

    for figure in Figure.all {
      ui.column(width: :fit, () => {
        if has_headings { ui.label(figure.title, style: wording.strong, align: :right) }
        for placed in placings[first..first + count] {
          ui.label(figure.text(placed), style: wording.gap_style(placed.gap), align: :right)
        }
      })
    }
  })

  if count < placings.size and count < room {
    ui.label(
      "{(placings.size - count).with_noun("more year", "more years")} left out",
      style: wording.muted,
    )
  }
}
