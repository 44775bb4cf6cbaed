// What every screen has: a heading that says what's being compared, and a line of keys.
import extra/term_ui as ui
import ./app { App }
import ./chart_view
import ./listing { Listing }
import ./pickers
import ./policy_view
import ./ranking_view
import ./terms_view
import ./wording

pub fn show(edit state: App) {
  heading(state.listing)
  match state.screen {
    :ranking => ranking_view.show(edit state)
    :policy => policy_view.show(edit state)
    :chart(_) => chart_view.show(edit state)
    :terms(_) => terms_view.show(edit state)
  }

  if ui.is_pressed(:char('q'), help: "quit") { ui.quit() }
  ui.key_help()
  pickers.show(edit state)
}

fn heading(listed: Listing) {
  ui.with_size(height: :fixed(1), (room, _) => {
    losses = ": {wording.losses(listed.year())}"
    name = wording.shortened(listed.year().name, room - 1 - losses.size)
    ui.label(" {name}{losses}", style: wording.strong)
  })

  if not listed.required.is_empty() { ui.label(" Must cover: {listed.required.join(", ")}") }

  // Such a loss may be meant, but a misspelled coverage looks just the same.
  unknown = listed.coverages_nobody_has()
  if not unknown.is_empty() {
    ui.label(" No loaded policy covers: {unknown.join(", ")}", style: wording.losing)
  }
}
