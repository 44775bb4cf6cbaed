// The deeper screen: where one policy beats the others, as one claim grows.
import unicode
import extra/term_ui as ui
import extra/tui { Style }
import ./app { App }
import ./chart { Chart, Tally }
import ./plot
import ./sweep { Span }
import ./wording { cash }

// A longer list scrolls.
const max_span_rows = 5

const span_columns = [
  ui.TableColumn { title: "From", width: :fit, align: :right },
  ui.TableColumn { title: "To", width: :fit, align: :right },
  ui.TableColumn { title: " Cheapest at these steps" },
]

pub fn show(edit state: App) {
  if edit state.screen is :chart(shown) { show_chart(edit shown) }
  if ui.is_pressed(:char('c'), help: "next claim") { state.chart_next_claim() }
  if ui.is_pressed(:escape, help: "back") { state.screen = :policy }
}

fn show_chart(edit shown: Chart) {
  name = wording.full_name(shown.listing.policy_at(shown.own))
  ui.panel("When {name} wins", height: :fill, padding: (1, 0), () => {
    ui.text(summary(shown), style: wording.strong)
    ui.with_size(
      height: :fixed(1),
      (room, _) => ui.label(caption(shown, room), style: wording.muted),
    )
    ui.canvas((edit frame) => plot.draw(edit frame, shown.points, shown.cursor))
    ui.text(readout(shown), style: wording.gap_style(shown.point().gap()))
    ui.separator()
    spans_table(edit shown)
  })

  if ui.is_pressed(:left, help: "smaller") { shown.move_by(-1) }
  if ui.is_pressed(:right, help: "larger") { shown.move_by(1) }
  if ui.is_pressed(:char('+'), help: "zoom in") or ui.is_pressed(:char('=')) { shown.widen(-1) }
  if ui.is_pressed(:char('-'), help: "out") { shown.widen(1) }
}

// If it's too long, the names are cut short and not the amounts.
fn caption(shown: Chart, room: Size) -> Text {
  loss = shown.listing.year().claims[shown.varied]
  start = "Steps of {cash(shown.sizes.step)} in "
  end = ", {cash(loss.amount)} in the sample)"
  spare = room - start.size - " (".size - end.size
  coverage =
    unicode.truncate(loss.coverage, max(spare / 2, spare - tui.display_width(loss.description)))
  description = unicode.truncate(loss.description, spare - tui.display_width(coverage))
  "{start}{description} ({coverage}{end}"
}

fn summary(shown: Chart) -> Text {
  points = shown.points
  Tally { wins, ties, best } = shown.tally()
  missed = shown.missed_outcome().map(outcome => ", but {outcome.name} in the sample")
  if ties > 0 {
    return "Wins at {wins} of these {points.size} sizes, and ties at {ties}{missed else ""}"
  }

  if wins > 0 { return "Wins at {wins} of these {points.size} sizes" }
  if missed is some(caveat) { return "Wins at none of these sizes{caveat}" }

  closest = points[best]
  "Wins at none of these sizes. It's closest at {cash(closest.size)}, {cash(closest.gap())} behind."
}

fn readout(shown: Chart) -> Text {
  point = shown.point()
  rival = wording.full_name(shown.listing.policy_at(point.rival))
  outcome = "costs {cash(point.total)}, rank {point.rank}"
  "At {cash(point.size)}: {outcome}, {wording.compared(point.gap())} {rival}"
}

// Lists who is cheapest where. The selected row is the one that the cursor is in.
fn spans_table(edit shown: Chart) {
  spans = sweep.spans(shown.points)
  current = spans.find_where(span => span.last >= shown.cursor) else panic("spans cover every size")
  height: ui.Length = :fixed(1 + min(spans.size, max_span_rows))
  chosen = ui.table_list(
    "spans",
    span_columns,
    spans.size,
    current,
    height: height,
    (row, column) => { span_cell(shown, spans[row], column) },
  )

  if chosen != current { shown.cursor = spans[chosen].first }
}

fn span_cell(shown: Chart, span: Span, column: Size) {
  first = shown.points[span.first]
  style = if first.gap() <= 0 { wording.gap_style(first.gap()) } else { Style {} }
  match column {
    0 => ui.label(cash(first.size), style: style, align: :right)
    1 => ui.label(" {cash(shown.points[span.last].size)}", style: style, align: :right)
    else => {
      names = first.cheapest.map(row => wording.full_name(shown.listing.policy_at(row)))
      ui.label(
        " {if names.size > 1 { "Tie of {names.size}: " } else { "" }}{names.join(", ")}",
        style: style,
      )
    }
  }
}
