// The claim sizes that a chart tries: evenly spaced, and the same on a terminal of any width.
import ./money { Amount, Money, max_amount }

pub const step_count = 50

// One of the sizes, counted from the smallest.
pub type Position = Size where it <= step_count

// The steps go 0.01, 0.02, 0.05, 0.10 and so on, until one chart reaches the largest amount.
pub const widest_zoom = 37
pub type Zoom = Size where it <= widest_zoom

table leading_digit(place: Int) -> Int {
  0    => 1
  1    => 2
  else => 5
}

pub fn step_at(zoom: Zoom) -> Amount {
  Money.units(leading_digit(zoom % 3) * Int.pow(10, zoom / 3))
}

expect step_at(widest_zoom) * step_count == max_amount

pub type Scale { pub readonly zoom: Zoom, pub readonly start: Amount, pub readonly step: Amount }
  where step > 0 and start.units + step.units * step_count <= max_amount.units
  claim @step == step_at(@zoom)
  claim @start.units % @step.units == 0

// Returns the finest zoom at which a chart that starts at 0 reaches this size, or else the widest.
pub fn zoom_to_reach(size: Money) -> Zoom {
  claim result == widest_zoom or step_at(result).units * 50 >= size.units
  claim every finer in 0..result { step_at(finer).units * 50 < size.units }

  for zoom in 0..widest_zoom {
    if step_at(zoom) * step_count >= size { return zoom }
  }

  widest_zoom
}

// Starts at 0 if that reaches this size, and otherwise has it in the middle, or as near to the
// middle as the largest amount allows.
pub fn Scale.around(size: Amount, zoom: Zoom) -> Scale {
  claim result.zoom == zoom
  claim result.start.units <= size.units <= result.start.units + result.step.units * 50
  claim (result.start == 0) == (size.units <= result.step.units * 50)

  step = step_at(zoom)
  if size <= step * step_count { return Scale { zoom, start: 0, step } }

  centered = step * (size.units / step.units - step_count / 2)
  Scale { zoom, start: min(centered, max_amount - step * step_count), step }
}

pub fn Scale.size_at(self, position: Position) -> Amount { @start + @step * position }

// Returns the position of this size, or of the step just below it. It's none outside the scale.
pub fn Scale.position_of(self, size: Money) -> Position? {
  claim (result is not none) == (@start.units <= size.units < @start.units + @step.units * 51)
  claim if result is some(at) {
    0 <= size.units - (@start.units + @step.units * at) < @step.units
  }

  if size < @start { none } else { Position.of((size - @start).units / @step.units) }
}
