// The dialogs that choose the sample year and the required coverages.
import extra/term_ui as ui
import ./app { App }
import ./wording

// A longer list scrolls.
const max_rows = 10

pub fn show(edit state: App) {
  match state.picker {
    some(:year(cursor)) => pick_year(edit state, cursor)
    some(:coverage(cursor)) => pick_coverages(edit state, cursor)
    none => {}
  }
}

fn pick_year(edit state: App, cursor: Size) {
  source = state.listing.catalog
  ui.dialog("years", "Sample year", width: :fixed(60), () => {
    height: ui.Length = :fixed(min(source.years.size, max_rows))
    row = ui.list("years", source.years.size, cursor, height: height, at => ui.row(gap: 2, () => {
      ui.label(source.years[at].name, width: :fill)
      ui.label(wording.losses(source.years[at]))
    }))

    state.picker = :year(row)

    if ui.is_pressed(:enter, help: "choose") {
      state.choose_year(row)
      state.picker = none
    }

    if ui.is_pressed(:escape, help: "cancel") { state.picker = none }
    if ui.is_pressed(:char('q'), help: "quit") { ui.quit() }
  })
}

fn pick_coverages(edit state: App, cursor: Size) {
  listed = state.listing
  coverages = listed.catalog.coverages
  ui.dialog("coverages", "Must cover", width: :fixed(40), () => {
    height: ui.Length = :fixed(min(coverages.size, max_rows))
    row = ui.list("coverages", coverages.size, cursor, height: height, at => {
      mark = if listed.required.has(coverages[at]) { "x" } else { " " }
      ui.label("[{mark}] {coverages[at]}")
    })

    state.picker = :coverage(row)

    if ui.is_pressed(:char(' '), help: "tick or untick") { state.toggle_coverage(coverages[row]) }
    if ui.is_pressed(:enter, help: "done") or ui.is_pressed(:escape) { state.picker = none }
    if ui.is_pressed(:char('q'), help: "quit") { ui.quit() }
  })
}
