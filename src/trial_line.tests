// The line at the top, when the names of the policies on trial are many or long.
import random { Rng }
import extra/tui
import ./driver { Program, after, down, escape, home }
import ./policy { Policy }
import ./samples { fire, one_year }

// A name's first word is its own, and has no digits.
fn first_word(at: Int) -> Text { "Plan{Char(u8(at) + 'A')}" }

// A control character is drawn as ?, and so takes a column.
fn random_name(edit rng: Rng, at: Int) -> Text {
  filler = ["x", " 保险", "e\u{301}", "\x01"][rng.below(4)]
  "{first_word(at)}{filler.repeat([0, 1, 2, 3, 5, 8, 13, 60][rng.below(8)])}"
}

// Every policy is listed, in the file's order. Those at `tried` are on trial.
fn with_trials(names: [Text], tried: [Int], columns: Size) -> Program {
  policies = names.map(name => Policy { name, covers: ["fire"] })
  var program = after("", one_year(policies, [fire(5)]), size: (columns, 24))
  for at in tried {
    program.state.select_row(at)
    program.state.try_value(:yearly_limit(9))
  }

  program.draw()
  program
}

// Tries each ending, from the one with the most names. The line starts with a space.
fn expected_line(names: [Text], tried: [Int], open: Int, columns: Int) -> Text {
  start = "Trying other terms for: "
  whole = "{start}{tried.map(at => names[at]).join(", ")}"
  if tui.display_width(whole) < columns { return whole }

  ordered = tried.sorted_by(at => at != open).map(at => names[at])
  for count in reverse 1..ordered.size {
    line = "{start}{ordered[..count].join(", ")} and {ordered.size - count} more"
    if tui.display_width(line) < columns { return line }
  }

  ending = if ordered.size > 1 { " and {ordered.size - 1} more" } else { "" }
  "{start}{tui.truncate(ordered[0], columns - 1 - start.size - ending.size)}{ending}"
}

test "every policy on trial is named or counted, and the open one is named" (seed: u64) {
  set_time_limit(120s)
  var rng = random.new(seed)
  names = List.filled_by(2 + rng.below(15), at => random_name(edit rng, at))
  some_tried = rng.below(names.size)
  tried = List.filled_by(names.size, at => at).filter(at => at == some_tried or rng.below(3) > 0)
  columns = [80, 50 + rng.below(100)][rng.below(2)]
  var program = with_trials(names, tried, columns)

  open = rng.below(names.size)
  program.state.select_row(open)

  // These lead to the ranking, the policy, what it takes, and the chart.
  for keys in ["", "\r", "w", "{escape}\r"] {
    program.press(keys)
    line = program.top()
    named = tried.filter(at => line.contains(first_word(at)))
    counted = line.words().filter_map(word => word.to_int()).sum()
    expect named.size + counted == tried.size and named.has(open) == tried.has(open)
    expect line == expected_line(names, tried, open, columns).replace("\x01", "?")
  }
}

test "a very narrow line keeps the start of the open policy's name" {
  (columns, ending) = each((40, "Bet… and 1 more"), (36, "Bet… and 1…"))
  program = with_trials(["Alpha plan", "Beta plan"], [0, 1], columns)
  expect program.top() == "Trying other terms for: {ending}"
}

test "a large count isn't cut short" {
  names = List.filled(1500, "Plan ".repeat(20))
  expect fitted(names, none, 30) == "Plan Plan Plan… and 1,499 more"
}

// Per Visit is third, Per Visit Plus is then fifth, and Everyday is first throughout.
const three_trials = "{down}{down}\rt{escape}{home}{down.repeat(4)}\rt{escape}{home}\rt"

// Selects the policy with this name in the ranking.
fn Program.select(edit self, name: Str) {
  @press(home)
  for _ in 0..9 {
    if @selection.contains(name) { return }
    @press(down)
  }

  panic("it isn't listed")
}

test "the open policy is named first if the trials don't all fit" {
  program = after("{three_trials}{each("", "\r", "w")}")
  expect program.top()
    == "Trying other terms for: Everyday (Northpaw), Per Visit (Fetchwell) and 1 more"
}

test "so is the selected one, if it's on trial, and the file's order comes back if they fit" {
  (selected, names) = each(
    ("Per Visit Plus", "Per Visit Plus (Fetchwell) and 2 more"),
    ("Premier", "Per Visit (Fetchwell) and 2 more"),
  )

  var program = after("{three_trials}{escape}")
  program.select(selected)
  expect program.top() == "Trying other terms for: {names}"

  program.resize((120, 24))
  expect program.top()
    == "Trying other terms for: Per Visit (Fetchwell), Per Visit Plus (Fetchwell), Everyday (Northpaw)"
}
