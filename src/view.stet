// What every screen has: a heading that says what's being compared, and a line of keys.
import extra/term_ui as ui
import ./app { App }
import ./listing { Listing }
import ./ranking_view
import ./wording { cash }

pub fn show(edit state: App) {
  heading(state.listing)
  ranking_view.show(edit state)
  if ui.is_pressed(:char('q'), help: "quit") { ui.quit() }
  ui.key_help()
}

fn heading(listed: Listing) {
  claims = listed.year().claims
  losses = cash(claims.sum(loss => loss.amount))
  ui.label(
    " {listed.year().name}: {claims.size.with_noun("claim", "claims")}, {losses} in losses",
    style: wording.strong,
  )
}
