fn drawn(gaps: [Money], size: (Int, Int), cursor: Size, start: Int = 0) -> Text {
  points = List.filled_by(gaps.size, at => Point {
    size: Money.units((start + at) * 100),
    total: gaps[at],
    rank: 1,
    rival: 1,
    rival_total: 0,
    cheapest: [],
  })

  var frame = Frame.new(size)
  draw(edit frame, points, cursor)
  frame.text().lines().map(line => "|{line.trim_end()}").join("\n")
}

test "wins go up, losses go down, and a tie is marked on the line" {
  expect drawn([-4, -3, -1, 0, 1, 2], (20, 6), 3) == """
    | wins by 4.00 █▄ ┊
    |              ██▄┊
    |          tie ───=──
    |loses by 2.00    ┊▀█
    |              ╵  ▲
    |              0
    """
}

test "a win by a cent is seen beside the largest loss" {
  expect drawn([-0.01, 1_000_000_000_000], (32, 6), 1) == """
    |                 wins by 0.01 █┊
    |                          tie ──
    |                               █
    |loses by 1,000,000,000,000.00  █
    |                              ╵▲
    |                              0
    """
}

test "every tenth size is written under its own bar" {
  expect drawn([0; 21], (28, 5), 1, start: 990).lines().last_items(2).join("\n") == """
    |    ╵▲        ╵         ╵
    |   990      1,000     1,010
    """
}

test "a narrow chart shows the bars around the cursor" {
  expect drawn([-2, -2, -2, -1, 0, -2], (16, 5), 5).contains("tie ─=─")
}

test "a chart that can't fit says so" {
  expect drawn([1, 2], (30, 4), 0).contains("No room for the chart")
}
