test "the steps are round numbers" {
  zooms: List<Zoom> = [0, 1, 2, 3, 12, 13]
  expect zooms.map(zoom => step_at(zoom)) == [0.01, 0.02, 0.05, 0.10, 100, 200]
  for zoom in 3..=widest_zoom { expect step_at(zoom) == step_at(zoom - 3) * 10 }
}

test "the finest zoom that reaches a size is chosen" {
  expect step_at(zoom_to_reach(0)) == 0.01
  expect step_at(zoom_to_reach(5000)) == 100
  expect step_at(zoom_to_reach(5000.01)) == 200
  expect zoom_to_reach(max_amount * 4) == widest_zoom
}

test "a scale starts at 0 while it can" {
  expect Scale.around(5000, 12).start == 0
  expect Scale.around(5100, 12).start == 2600
}

test "a scale holds the size that it was made for, and its sizes are whole steps" (
  size: Amount,
  zoom: Zoom,
) {
  for tried in [size, max_amount - size] {
    scale = Scale.around(tried, zoom)
    position = scale.position_of(tried) else panic("the size is outside the scale")
    expect scale.size_at(position) <= tried < scale.size_at(position) + scale.step
    expect scale.start.units % scale.step.units == 0
  }
}
