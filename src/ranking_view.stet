// The first screen: the listed policies, with the cheapest at the top.
import extra/term_ui as ui
import extra/tui { Style }
import ./app { App }
import ./listing { Listing }
import ./wording { cash, signed }

// Together, the policy and its insurer need about this many columns to be recognized.
const least_names_width = 18

table Column | title: Str     | align: ui.Align {
  rank       | "Rank"         | :right
  policy     | "Policy"       | :left
  insurer    | "Insurer"      | :left
  premium    | " Premium"     | :right
  claims     | " On claims"   | :right
  total      | " Yearly cost" | :right
  behind     | " vs. best"    | :right
}

pub fn show(edit state: App) {
  listed = state.listing
  loaded = listed.catalog.policies.size.with_noun("policy", "policies")
  title = "{listed.rows.size.with_commas()} of {loaded}"
  ui.panel(title, height: :fill, padding: (1, 0), () => {
    if listed.rows.is_empty() {
      return ui.text("No policy covers all of those. Press f to change the filter.")
    }

    ui.with_size((room, _) => state.select_row(ranking_table(listed, state.listed_row(), room)))
    offer = listed.catalog.policies[state.selected_policy()]
    ui.separator()
    ui.label("{wording.full_name(offer)} covers {wording.coverages(offer)}")
    ui.text(wording.terms(offer), style: wording.muted)
  })

  if ui.is_pressed(:enter, help: "open") { state.open_policy() }
  if state.has_rival() and ui.is_pressed(:char('w'), help: "to win") { state.open_outlook() }
  if ui.is_pressed(:char('f'), help: "filter") { state.picker = :coverage(0) }
  if ui.is_pressed(:char('y'), help: "year") { state.picker = :year(listed.year_index) }
}

fn ranking_table(listed: Listing, selected: Size, room: Size) -> Size {
  shown = columns_that_fit(listed, room)
  columns =
    shown.map(c => ui.TableColumn { title: c.title, width: c.width(listed), align: c.align })
  ui.table_list("ranking", columns, listed.rows.size, selected, (row, at) => {
    column = shown[at]
    style = if listed.rows[row].rank == 1 { wording.winning } else { Style {} }
    ui.label(cell(listed, row, column), style: style, align: column.align)
  })
}

// The two parts of the cost give way to the names and the totals.
fn columns_that_fit(listed: Listing, room: Size) -> List<Column> {
  // Each column has a space or the scroll bar after it.
  needed = Column.all.sum(column => if column.width(listed) is :fixed(n) { n + 1 } else { 1 })
  Column.all.filter(
    column => needed + least_names_width <= room or column is not :premium | :claims
  )
}

// A column of numbers is as wide as its largest.
fn Column.width(self, listed: Listing) -> ui.Length {
  policies = listed.catalog.policies
  largest = match self {
    :policy => return :weighted(3)
    :insurer => return :weighted(2)
    :premium => listed.rows.find_max_by(row => policies[row.policy].premium)
    :claims => listed.rows.find_max_by(row => row.total - policies[row.policy].premium)
    :rank => return :fixed(max(@title.size, "={listed.rows.size}".size))
    :total | :behind => Size.of(listed.rows.size - 1)
  }

  :fixed(max(@title.size, cell(listed, largest else panic("the table has rows"), self).size))
}

fn cell(listed: Listing, row: Size, column: Column) -> Text {
  standing = listed.rows[row]
  offer = listed.policy_at(row)
  match column {
    :rank => wording.rank(standing.rank, listed.is_tied(row))
    :policy => offer.name
    :insurer => offer.insurer
    :premium => cash(offer.premium)
    :claims => cash(standing.total - offer.premium)
    :total => cash(standing.total)
    :behind => if standing.rank == 1 {
      "cheapest"
    } else {
      signed(standing.total - listed.rows[0].total)
    }
  }
}
