// The two warnings at the top, and which screen has which.
import extra/term_ui as ui
import ./app { App }
import ./warnings { Warnings }
import ./wording

pub fn show(state: App) {
  (found, year) = (state.warnings, state.listing.year_index)
  match state.screen {
    :ranking => {
      warn_of_unknown(unknown_in(found, year))
      warn_of_unneeded(found.unneeded.join(", "))
    }
    :policy | :chart(_) => warn_of_unknown(unknown_in(found, year))
    // This screen has figures for every year.
    :outlook(_) => warn_of_unknown(unknown_in_every_year(found, year))
  }
}

fn unknown_in(found: Warnings, year: Size) -> Text {
  // `keys` would copy every name, for every frame.
  var names = List<Str>()
  for name in found.unknown[year] { names.push(name) }
  names.join(", ")
}

fn unknown_in_every_year(found: Warnings, chosen: Size) -> Text {
  var names = unknown_in(found, chosen)
  for (name, year) in found.unknown_outside(chosen) {
    if not names.is_empty() { names.add(", ") }
    names.add("{name} (in {found.source.years[year].name})")
  }

  names
}

fn warn_of_unknown(names: Str) { warn("No loaded policy covers", names) }

fn warn_of_unneeded(names: Str) { warn("No sample claim needs", names) }

fn warn(warning: Str, names: Str) {
  if not names.is_empty() { ui.label(" {warning}: {names}", style: wording.losing) }
}
