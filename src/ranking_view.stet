// The first screen: the listed policies, with the cheapest at the top.
import extra/term_ui as ui
import extra/tui { Style }
import ./app { App }
import ./listing { Listing }
import ./wording { cash, signed }

table Column | title: Str     | width: ui.Length | align: ui.Align {
  rank       | "Rank"         | :fit             | :right
  policy     | "Policy"       | :weighted(3)     | :left
  insurer    | "Insurer"      | :weighted(2)     | :left
  premium    | " Premium"     | :fit             | :right
  claims     | " On claims"   | :fit             | :right
  total      | " Yearly cost" | :fit             | :right
  behind     | " vs. best"    | :fit             | :right
}

pub fn show(edit state: App) {
  listed = state.listing
  loaded = listed.catalog.policies.size.with_noun("policy", "policies")
  title = "{listed.rows.size.with_commas()} of {loaded}"
  ui.panel(title, height: :fill, padding: (1, 0), () => {
    if listed.rows.is_empty() {
      return ui.text("No policy covers all of those. Press f to change the filter.")
    }

    state.selected = ranking_table(listed, state.selected)
    offer = listed.policy_at(state.selected)
    ui.separator()
    ui.label("{wording.full_name(offer)} covers {offer.covers.join(", ")}")
    ui.text(wording.terms(offer), style: wording.muted)
  })

  if ui.is_pressed(:enter, help: "open") { state.open_policy() }
  if ui.is_pressed(:char('f'), help: "filter") { state.picker = :coverage(0) }
  if ui.is_pressed(:char('y'), help: "year") { state.picker = :year(listed.year_index) }
}

fn ranking_table(listed: Listing, selected: Size) -> Size {
  columns = Column.all.map(c => ui.TableColumn { title: c.title, width: c.width, align: c.align })
  ui.table_list("ranking", columns, listed.rows.size, selected, (row, at) => {
    column = Column.all[at]
    style = if listed.rows[row].rank == 1 { wording.winning } else { Style {} }
    ui.label(cell(listed, row, column), style: style, align: column.align)
  })
}

fn cell(listed: Listing, row: Size, column: Column) -> Text {
  standing = listed.rows[row]
  offer = listed.policy_at(row)
  match column {
    :rank => "{if listed.is_tied(row) { "=" } else { "" }}{standing.rank}"
    :policy => offer.name
    :insurer => offer.insurer
    :premium => cash(offer.premium)
    :claims => cash(standing.total - offer.premium)
    :total => cash(standing.total)
    :behind => if standing.rank == 1 {
      "cheapest"
    } else {
      signed(standing.total - listed.rows[0].total)
    }
  }
}
