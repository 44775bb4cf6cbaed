// The claim sizes that a chart tries: evenly spaced, and the same on a terminal of any width.
import ./money { Amount, Money, max_amount }

pub const step_count = 50

// One of the sizes, counted from the smallest.
pub type Position = Size where it <= step_count

// The steps go 0.01, 0.02, 0.05, 0.10 and so on, until one chart reaches the largest amount.
const widest_zoom = 37
pub type Zoom = Size where it <= widest_zoom

table leading_digit(place: Int) -> Int {
  0    => 1
  1    => 2
  else => 5
}

fn step_at(zoom: Zoom) -> Amount { Money.units(leading_digit(zoom % 3) * Int.pow(10, zoom / 3)) }

expect step_at(widest_zoom) * step_count == max_amount

pub type Scale { pub readonly zoom: Zoom, pub readonly start: Amount, pub readonly step: Amount }
  where step > 0 and start.units + step.units * step_count <= max_amount.units

// Returns the finest zoom at which a chart that starts at 0 reaches this size, or else the widest.
pub fn zoom_to_reach(size: Money) -> Zoom {
  for zoom in 0..widest_zoom {
    if step_at(zoom) * step_count >= size { return zoom }
  }

  widest_zoom
}

// Starts at 0 if that reaches this size, and otherwise has it in the middle, or as near to the
// middle as the largest amount allows.
pub fn Scale.around(size: Amount, zoom: Zoom) -> Scale {
  step = step_at(zoom)
  if size <= step * step_count { return Scale { zoom, start: 0, step } }

  centered = step * (size.units / step.units - step_count / 2)
  Scale { zoom, start: min(centered, max_amount - step * step_count), step }
}

pub fn Scale.size_at(self, position: Position) -> Amount { @start + @step * position }

// Returns the position of this size, or of the step just below it. It's none outside the scale.
pub fn Scale.position_of(self, size: Money) -> Position? {
  if size < @start { none } else { Position.of((size - @start).units / @step.units) }
}
