// How names and blank cells reach the screens. catalog.tests checks what they load as.
import random { Rng }
import ./catalog { Catalog }
import ./driver { after, down, escape }
import ./samples { catalog_of }

test "a slip in a year's name makes a new year, without a warning" {
  var program = after("", samples.edited("Typical year,Cut paw", "Typcal year,Cut paw"))
  expect program.top() == "Typical year: 3 claims, 635.75 in losses"
  expect program.text.lines()[1] == "9 of 9 policies"
  expect program.shows("1 Everyday Northpaw 420.00 127.15 547.15 cheapest")
  expect program.shows("4 Safety Net Northpaw 180.00 635.75 815.75 +268.60")

  program.press("y{down}")
  expect program.state.loaded.years.size == 5
  expect program.selection == "Typcal year 1 claim, 420.00 in losses"
}

test "a cell or a coverage that only looks filled leaves the ranking as it was" {
  (was, now) = each(
    ("2500,", "2500,\u{200b}"),
    ("96,accident", "96,accident;\u{200b}"),
    ("Checkup", "\u{200b}"),
    ("No claims,,,", "No claims,,,\n\u{200b},,,"),
  )

  source = samples.edited(was, now)
  expect source.years.size == 4 and source.coverages.size == 4
  expect after("", source).drawn() == after("").drawn()
  expect after("{down}w", source).text.contains("Yearly limit no limit")
}

test "a claim whose description only looks filled is listed by its coverage" {
  expect after("\r", samples.edited("Checkup", "\u{200b}")).text
    .contains("\nwellness wellness 140.00")
}

test "a description of two lines is listed on one" {
  expect after("\r", samples.edited("Checkup", "\"Checkup\nand shots\"")).text
    .contains("\nCheckup and shots wellness 140.00")
}

test "a line break or a tab in a policy's name shows as a space" {
  source = samples.edited("Everyday", "\"Everyday{each("\n", "\t")}Care\"")
  expect after("", source).drawn().contains("Everyday Care (Northpaw) covers")
  expect after("\r", source).drawn().contains("╭ Everyday Care (Northpaw) ─")
}

test "a year's name of two lines is on one in the picker, and beside its figures" {
  source = samples.edited("Typical year,Checkup", "\"Typical\nyear\",Checkup")
  expect after("y", source).text.contains("Typical year 4 claims")
  expect after("w", source).text.contains("\nTypical year 631.15")
}

// Files in which `gap` comes between the words of every name. A policy's coverage can't have a
// line break, so it gets `flat_gap`. Both warnings have something to name.
fn spaced_catalog(gap: Str, flat_gap: Str) -> Catalog {
  policies = """
    "Plan~one","Big~firm",1,"house^fire;hail^storm",,,,,
    "Plan~two","Small~firm",2,"house^fire",,,,,
    """
  claims = """
    "Bad~year","Shed~burns","house~fire",50
    "Bad~year",,"black~mold",50
    "Wet~year","Roof~leaks","heavy~rain",50
    """

  catalog_of(policies.replace("~", gap).replace("^", flat_gap), claims.replace("~", gap))
}

fn random_gap(edit rng: Rng, pieces: [Str]) -> Text {
  List.filled_by(1 + rng.below(3), _ => "{pieces[rng.below(pieces.size)]}").join("")
}

const flat_spaces: List<Str> = [" ", "\t", "\u{a0}", "\u{3000}", " \u{200b} "]

const line_breaks: List<Str> = [
  "\n",
  "\r\n",
  "\r",
  "\x0b",
  "\x0c",
  "\u{85}",
  "\u{2028}",
  "\u{2029}",
]

test "whatever parts the words of a name, every screen is as it is with one space" (seed: u64) {
  set_time_limit(120s)
  var rng = random.new(seed)
  gap = random_gap(edit rng, flat_spaces + line_breaks)
  flat_gap = random_gap(edit rng, flat_spaces)
  var odd = after("", spaced_catalog(gap, flat_gap))
  var plain = after("", spaced_catalog(" ", " "))

  // Both pickers, a policy, its chart, what it takes, and a trial that takes it off the list.
  for keys in ["", "y", "{escape}f ", "\r\r", "\r", "{escape}w", "{escape}t", escape] {
    odd.press(keys)
    plain.press(keys)
    expect odd.drawn() == plain.drawn()
  }
}
