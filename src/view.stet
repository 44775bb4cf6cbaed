// What every screen has: a heading that says what's being compared, any warnings, and the keys.
import unicode
import extra/term_ui as ui
import ./app { App }
import ./chart_view
import ./listing { Listing }
import ./outlook_view
import ./pickers
import ./policy_view
import ./ranking_view
import ./trial_line
import ./warnings_view
import ./wording

pub fn show(edit state: App) {
  if not state.on_trial.is_empty() { trial_line.show(state) }
  heading(state.listing)
  warnings_view.show(state)
  match state.screen {
    :ranking => ranking_view.show(edit state)
    :policy => policy_view.show(edit state)
    :chart(_) => chart_view.show(edit state)
    :outlook(_) => outlook_view.show(edit state)
  }

  if state.is_typing() {
    // `key_help` would leave out Enter, which is the field's own key.
    ui.label("enter try it  escape cancel", style: wording.muted)
  } else {
    common_keys(edit state)
    ui.key_help()
  }

  pickers.show(edit state)
}

fn common_keys(edit state: App) {
  // A chart keeps its own copy of the listing, so the terms mustn't change under it.
  can_undo = not state.on_trial.is_empty() and state.screen is not :chart(_)
  if can_undo and ui.is_pressed(:char('u'), help: "undo trials") { state.end_trials() }
  if ui.is_pressed(:char('q'), help: "quit") { ui.quit() }
}

fn heading(listed: Listing) {
  ui.with_size(height: :fixed(1), (room, _) => {
    losses = ": {wording.losses(listed.year())}"
    name = unicode.truncate(listed.year().name, room - 1 - losses.size)
    ui.label(" {name}{losses}", style: wording.strong)
  })

  if not listed.required.is_empty() { ui.label(" Must cover: {listed.required.join(", ")}") }
}
