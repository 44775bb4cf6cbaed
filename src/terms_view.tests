// The screen of what it takes to win, at 80 by 24.
import ./catalog { Catalog }
import ./samples
import ./view

const down = "\x1b[B"
const home = "\x1b[H"
const end = "\x1b[F"
const escape = "\x1b"

// `text` and `selection` are from the last frame, without its borders and padding.
type Program { state: App, session: ui.Session, text: Text = "", selection: Text = "" }

fn squeezed(text: Str) -> Text {
  text.lines().map(line => line.replace("│", " ").words().list().join(" ")).join("\n")
}

fn Program.press(edit self, keys: Str) {
  @session.send_keys(keys, uses_alt: false)
  frame =
    @session.render((edit provider) => with ui.View = edit provider { view.show(edit @state) })
  (@text, @selection) = (squeezed(frame.text()), squeezed(ui.highlighted_text(frame)))
}

fn after(keys: Str, take source: Catalog = samples.pet_insurance()) -> Program {
  var program = Program { state: App.new(source), session: ui.Session.new((80, 24)) }
  program.press(keys)
  program
}

// True if the screen has these whole lines.
fn Program.shows(self, lines: Str) -> Bool { "\n{@text}\n".contains("\n{lines}\n") }

test "a loser sees what to change, in whichever year is picked" {
  var program = after("{down}{down}w")
  expect program.text.contains("What it takes for Per Visit (Fetchwell) to win")
  expect program.shows("Typical year 848.00 3 +216.85")
  expect program.shows("""
    Premium 348.00 at most 131.14
    Deductible per claim 120.00 at most 47.71
    Yearly deductible 0.00 not alone
    Customer's share 0% not alone
    Limit per claim 1,500.00 not alone
    Yearly limit 6,000.00 not alone
    """)

  program.press("y{down}\r")
  expect program.shows("Limit per claim 1,500.00 at least 4,308.01")
  expect program.text.count("not alone") == 5
}

test "a winner sees its room to spare, and how it does in each year" {
  program = after("w")
  expect program.shows("""
    Premium 420.00 at most 620.59
    Deductible per claim 0.00 at most 62.68
    Yearly deductible 0.00 at most 250.74
    Customer's share 20% at most 38.99%
    Limit per claim no limit at least 191.81
    Yearly limit 2,000.00 at least 644.01
    """)
  expect program.shows("""
    Sample year Yearly cost Rank vs. best rival
    Typical year 631.15 1 -200.60
    One big accident 3,480.00 8 +2,520.00
    Long illness 7,295.80 8 +6,335.80
    No claims 420.00 =5 +324.00
    """)
  expect not program.text.contains("left out")
}

test "only the listed policies have to be beaten, and a tie isn't enough" {
  var program = after("f{down}{down} \rw")
  expect program.shows("Premium 420.00 at most 677.42")

  program.press("y{end}\r")
  expect program.shows("No claims 420.00 =1 0.00")
  expect program.shows("Premium 420.00 at most 419.99") and program.text.count("not alone") == 5
}

test "with no claims, only the premium matters" {
  program = after("y{end}\r{home}w")
  expect program.shows("Premium 96.00 at most 179.99") and program.text.count(" any\n") == 5
}

test "w opens nothing without another listed policy" {
  (rows, keys) = each(
    ("A,,1,fire,,,,,", ""),
    ("A,,1,fire,,,,,", "\r"),
    ("A,,1,fire,,,,,\nB,,1,flood,,,,,", "f \r"),
    ("A,,1,fire,,,,,\nB,,1,flood,,,,,", "f {down} \r"),
  )

  source = Catalog.read("{samples.policies_csv.lines()[0]}\n{rows}", samples.claims_csv)
  expect after("{keys}w", source).text == after(keys, source).text
}

test "w is in the hints, and Escape goes back to where it was pressed" {
  keys = each("{down}", "{down}\r{down}")
  (before, back) = (after(keys), after("{keys}w{down}{down}{escape}"))
  expect before.text.contains("w to win")
  expect (back.text, back.selection) == (before.text, before.selection)
}

test "the selected term stays through a change of year" {
  expect after("w").selection.starts_with("Premium")
  expect after("w{down}{down}y{down}\r").selection.starts_with("Yearly deductible")
}

test "if the years don't all fit, the chosen one is in view and the rest are counted" {
  count = each(10, 11, 12, 13, 30)
  chosen = each(0, count / 2, count - 1)
  years = List.filled_by(count, year => "Year {year},,,\n").join("")
  source = Catalog.read(samples.policies_csv, "{samples.claims_csv.lines()[0]}\n{years}")

  program = after("wy{down.repeat(chosen)}\r", source)
  in_view = program.text.count(" 96.00 1 -84.00\n")
  expect program.shows("Year {chosen} 96.00 1 -84.00")
  expect in_view == if count <= 11 { count } else { 10 }
  expect program.shows("{count - in_view} more years left out") == (count > 11)
}
