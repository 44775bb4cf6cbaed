// The line at the top that names the policies on trial, or counts those that don't fit.
import extra/term_ui as ui
import extra/tui
import ./app { App }
import ./wording

const start = " Trying other terms for: "

// In a very narrow terminal, the count is cut before the first name loses these columns.
const least_name_width = 4

pub fn show(state: App) {
  names = state.on_trial.map(at => wording.full_name(state.loaded.policies[at]))
  open = state.on_trial.find_where(at => some(at) == state.selected)
  ui.component("trials", () => ui.with_size(height: :fixed(1), (columns, _) => {
    ui.label("{start}{fitted(names, open, columns - start.size)}", style: wording.tried)
  }))
}

// `open` is the position in `names` of the open or selected policy, if that's on trial.
fn fitted(names: [Text], open: Size?, room: Int) -> Text {
  shown = choose_names(names, open, room)
  ending = and_more(names.size - shown.size)

  // Only a name that's alone can be too long.
  listed = shown.map(at => names[at]).join(", ")
  "{tui.truncate(listed, max(room - ending.size, least_name_width))}{ending}"
}

// Returns the positions of the names to show, in the order that they're shown.
fn choose_names(names: [Text], open: Size?, room: Int) -> List<Size> {
  require not names.is_empty() and (open else 0) < names.size

  claim if open is some(at) { result.has(at) }

  // So the count of the rest is right.
  claim result.all(at => at < names.size) and result.all_distinct(at => at)

  first = open else 0
  if tui.display_width(names.join(", ")) <= room {
    in_order: List<Size> = List.filled_by(names.size, at => at)
    prove in_order[first] == first
    return in_order
  }

  var shown: List<Size> = [first], width = tui.display_width(names[first])
  for at, name in names {
    invariant shown.all(seen => seen == first or seen < at)

    if at == first { continue }

    width += ", ".size + tui.display_width(name)
    if width + and_more(names.size - shown.size - 1).size > room { break }
    shown.push(at)
  }

  shown
}

fn and_more(count: Int) -> Text {
  if count == 0 { "" } else { " and {count.with_commas()} more" }
}
