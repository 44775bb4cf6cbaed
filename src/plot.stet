// Draws a sweep as bars: up where the policy beats its best rival, and down where it loses.
import extra/tui { Frame, Style }
import ./money { Money }
import ./sweep { Point }
import ./wording { cash }

// Besides the bars, there's a row each for the zero line, the cursor and the sizes.
const other_rows = 3
const steps_between_labels = 10

pub fn draw(edit frame: Frame, points: [Point], cursor: Size) {
  most_saved = max(-(points.map(point => point.gap()).min() else return), 0)
  most_lost = max(points.map(point => point.gap()).max() else return, 0)
  top_label = if most_saved > 0 { "wins by {cash(most_saved)}" } else { "" }
  bottom_label = if most_lost > 0 { "loses by {cash(most_lost)}" } else { "" }
  margin = max(max(top_label.size, bottom_label.size), "tie".size) + 1

  bar_rows = frame.rows - other_rows
  room = frame.columns - margin
  if bar_rows < 2 or room < 1 {
    return frame.put(0, 0, "No room for the chart", wording.muted)
  }

  above = rows_above(bar_rows, most_saved, most_lost)
  for (row, label) in [(0, top_label), (above, "tie"), (bar_rows, bottom_label)] {
    frame.put(margin - 1 - label.size, row, label, wording.muted)
  }

  // If the bars don't all fit, those around the cursor are drawn.
  width = max(room / points.size, 1)
  shown = min(room, points.size)
  first = (cursor - shown / 2).clamp(0, points.size - shown)
  var free_column = 0
  for at in first..first + shown {
    column = margin + (at - first) * width
    if at == cursor {
      for row in 0..=bar_rows { frame.put(column, row, "┊", wording.muted) }
      frame.put(column, bar_rows + 1, "▲", wording.strong)
    }

    gap = points[at].gap()
    style = wording.gap_style(gap)
    frame.put(column, above, (if gap == 0 { "=" } else { "─" }).repeat(width), style)
    if gap < 0 {
      bar(edit frame, column, width, above, :up, halves(-gap, most_saved, above), style)
    }

    if gap > 0 {
      bar(edit frame, column, width, above, :down, halves(gap, most_lost, bar_rows - above), style)
    }

    if at % steps_between_labels == 0 {
      if at != cursor { frame.put(column, bar_rows + 1, "╵", wording.muted) }
      size_label(edit frame, column, points[at].size, edit free_column)
    }
  }
}

// Shares the rows between wins and losses in proportion, but gives each a row if it has any bars.
fn rows_above(rows: Size, most_saved: Money, most_lost: Money) -> Size {
  if most_saved == 0 { return 0 }
  if most_lost == 0 { return rows }

  share = rows.mul_div(most_saved.units, (most_saved + most_lost).units, :half_up)
    else panic("a share is no more than the whole")
  share.clamp(1, rows - 1)
}

// A bar's length in half rows. It's rounded up, so that even a win by a cent can be seen.
fn halves(amount: Money, largest: Money, rows: Size) -> Size {
  (rows * 2).mul_div(amount.units, largest.units, :up) else panic("no bar passes the largest")
}

table Direction | row_step: Int | half_block: Str {
  up            | -1            | "▄"
  down          | 1             | "▀"
}

fn bar(
  edit frame: Frame,
  column: Int,
  width: Size,
  zero_row: Size,
  direction: Direction,
  length: Size,
  style: Style,
) {
  for distance in 1..=length.ceil_div(2) {
    block = if distance * 2 <= length { "█" } else { direction.half_block }
    frame.put(column, zero_row + distance * direction.row_step, block.repeat(width), style)
  }
}

// Centers a size under its column, unless it would run into the label before it.
fn size_label(edit frame: Frame, column: Int, size: Money, edit free_column: Int) {
  label = cash(size).trim_suffix(".00")
  start = min(column - label.size / 2, frame.columns - label.size)
  if start < free_column { return }

  frame.put(start, frame.rows - 1, label, wording.muted)
  free_column = start + label.size + 1
}
