// The screen of what it takes to win, and trials, at 80 by 24.
import ./driver { after, backspace, down, end, escape, home, up }
import ./samples { catalog_of }

test "a loser sees what to change, in whichever year is picked" {
  var program = after("{down}{down}w")
  expect program.text.contains("What it takes for Per Visit (Fetchwell) to win")
  expect program.shows("Typical year 848.00 3 +216.85")
  expect program.shows("""
    Premium 348.00 at most 131.14
    Deductible per claim 120.00 at most 47.71
    Yearly deductible 0.00 not alone
    Customer's share 0% not alone
    Limit per claim 1,500.00 not alone
    Yearly limit 6,000.00 not alone
    """)

  program.press("y{down}\r")
  expect program.shows("Limit per claim 1,500.00 at least 4,308.01")
  expect program.text.count("not alone") == 5
}

test "a winner sees its room to spare, and how it does in each year" {
  program = after("w")
  expect program.shows("""
    Premium 420.00 at most 620.59
    Deductible per claim 0.00 at most 62.68
    Yearly deductible 0.00 at most 250.74
    Customer's share 20% at most 38.99%
    Limit per claim no limit at least 191.81
    Yearly limit 2,000.00 at least 644.01
    """)
  expect program.shows("""
    Sample year Yearly cost Rank vs. best rival
    Typical year 631.15 1 -200.60
    One big accident 3,480.00 8 +2,520.00
    Long illness 7,295.80 8 +6,335.80
    No claims 420.00 =5 +324.00
    """)
  expect not program.text.contains("left out")
}

test "only the listed policies have to be beaten, and a tie isn't enough" {
  var program = after("f{down}{down} \rw")
  expect program.shows("Premium 420.00 at most 677.42")

  program.press("y{end}\r")
  expect program.shows("No claims 420.00 =1 0.00")
  expect program.shows("Premium 420.00 at most 419.99") and program.text.count("not alone") == 5
}

test "with no claims, only the premium matters" {
  program = after("y{end}\r{home}w")
  expect program.shows("Premium 96.00 at most 179.99") and program.text.count(" any\n") == 5
}

test "w opens nothing without another listed policy" {
  (rows, keys) = each(
    ("A,,1,fire,,,,,", ""),
    ("A,,1,fire,,,,,", "\r"),
    ("A,,1,fire,,,,,\nB,,1,flood,,,,,", "f \r"),
    ("A,,1,fire,,,,,\nB,,1,flood,,,,,", "f {down} \r"),
  )

  source = catalog_of(rows)
  expect after("{keys}w", source).drawn() == after(keys, source).drawn()
}

test "w is in the hints, and Escape goes back to where it was pressed" {
  keys = each("{down}", "{down}\r{down}")
  (before, back) = (after(keys), after("{keys}w{down}{down}{escape}"))
  expect before.text.contains("w to win")
  expect (back.drawn(), back.selection) == (before.drawn(), before.selection)
}

test "the selected term stays through a change of year" {
  expect after("w").selection.starts_with("Premium")
  expect after("w{down}{down}y{down}\r").selection.starts_with("Yearly deductible")
}

test "if the years don't all fit, the chosen one is in view and the rest are counted" {
  count = each(10, 11, 12, 13, 30)
  chosen = each(0, count / 2, count - 1)
  years = List.filled_by(count, year => "Year {year},,,\n").join("")
  source = catalog_of(claims: years)

  program = after("wy{down.repeat(chosen)}\r", source)
  in_view = program.text.count(" 96.00 1 -84.00\n")
  expect program.shows("Year {chosen} 96.00 1 -84.00")
  expect in_view == if count <= 11 { count } else { 10 }
  expect program.shows("{count - in_view} more years left out") == (count > 11)
}

test "with few rows for the years, their headings go first, and then the count of the rest" {
  (rows, lines) = each(
    (
      15,
      "Sample year Yearly cost Rank vs. best rival\nTypical year 631.15 1 -200.60\n3 more years left out",
    ),
    (14, "Typical year 631.15 1 -200.60\n3 more years left out"),
    (13, "Typical year 631.15 1 -200.60"),
  )

  // There's a rule above them, and the border below.
  expect after("w", size: (80, rows)).shows("\n{lines}\n")
}

const essential_line = "Trying other terms for: Essential (Burrow)"

// Essential is eighth, and its yearly deductible is the third row.
const try_essential = "{down.repeat(7)}w{down}{down}\r100\r"

test "two trials take a policy from eighth to first, and u takes it back" {
  var program = after("{down.repeat(7)}w")
  expect program.shows("Typical year 1,028.73 8 +397.58") and program.text.count("not alone") == 6

  program.press("{down}{down}\r100\r")
  expect program.top() == essential_line
  expect program.selection == "Yearly deductible 100.00 (loaded 500.00) not alone"
  expect program.shows("Typical year 748.73 2 +117.58")
  expect program.shows("Premium 264.00 at most 146.41")
  expect program.shows("Customer's share 30% at most 15.58%")

  program.press("{up}{up}\r146.42\r")
  expect program.shows("Typical year 631.15 =1 0.00")
  program.press(escape)
  expect program.selection == "=1 Essential Burrow 146.42 484.73 631.15 cheapest"
  expect program.shows("{program.selection}\n=1 Everyday Northpaw 420.00 211.15 631.15 cheapest")

  program.press("w\r146.41\r")
  expect program.shows("Typical year 631.14 1 -0.01")

  program.press("u")
  expect program.drawn() == after("{down.repeat(7)}w").drawn()
  program.press(escape)
  expect program.selection == "8 Essential Burrow 264.00 764.73 1,028.73 +397.58"
  expect program.drawn() == after(down.repeat(7)).drawn()
}

test "a rival's trial counts everywhere, adds up with others and outlasts a filter" {
  var program = after("{down.repeat(6)}w\r800\r{escape}{home}w")
  expect program.shows("Premium 420.00 at most 588.84")
  program.press("{escape}\r")
  expect program.shows("Rank 1 of 9: 168.85 less than Premier (Tailwind)")

  program.press("\r")
  expect program.top() == "Trying other terms for: Premier (Tailwind)"
  expect program.text.contains("Wins at 50 of these 51 sizes\nSteps of 20.00 in Checkup")
  expect program.shows("0.00 980.00 Everyday (Northpaw)")

  program.press("{escape}{escape}{try_essential}{escape}f{end} \r")
  expect program.top() == "{essential_line}, Premier (Tailwind)"
  program.press("{down}w\r960\r")
  expect program.top() == essential_line and not program.text.contains("loaded")
}

test "a refused value changes nothing, and the field stays open with the reason" {
  (row, typed, reason) = each(
    (3, "0.2", "may be a fraction"),
    (3, "101", "has to be from 0 to 100"),
    (0, "1.500", "has to be an amount"),
    (0, "q", "has to be an amount"),
    (0, "", "premium is blank"),
  )

  var program = after("w{down.repeat(row)}\r{typed}\r")
  expect program.shows("{Term.all[row].title} to try: {typed}".trim())
  expect program.text.contains(reason) and not program.session.has_quit()
  program.press(escape)
  expect program.drawn() == after("w").drawn() and program.shows("Typical year 631.15 1 -200.60")

  program.press("\r")
  expect program.shows("{Term.all[row].title} to try:") and not program.text.contains(reason)
}

test "a field doesn't take CSV's quotation marks" {
  program = after("w\r\"100\"\r")
  expect program.shows("""
    Premium to try: "100"
    premium is ""100"", but has to be an amount such as 1200 or 1200.50
    """)
  expect program.shows("Typical year 631.15 1 -200.60") and not program.text.contains("Trying")
}

test "a blank limit is no limit" {
  program = after("w{end}\r\r")
  expect program.selection.starts_with("Yearly limit no limit (loaded 2,000.00)")
  expect program.shows("One big accident 1,432.00 3 +472.00")
}

test "a tried limit that only looks filled is no limit" {
  expect after("w{end}\r\u{200b}\r").text.contains("Yearly limit no limit (loaded 2,000.00)")
}

test "a field takes every letter, stays on its term, and can be mended with Backspace" {
  var program = after("{try_essential}\r\t{down}5uyqw\r")
  expect program.shows("Yearly deductible to try: 5uyqw") and program.top() == essential_line
  expect program.shows("enter try it escape cancel")
  program.press("{backspace.repeat(4)}0\r")
  expect program.selection.starts_with("Yearly deductible 50.00 (loaded 500.00)")
}

test "the loaded value ends a trial, however it's written" {
  expect after("{try_essential}\r{each("500", " 500.0")}\r").drawn()
    == after("{down.repeat(7)}w").drawn()
  expect after("w{down}\r5\r\r{each("", "0")}\r").drawn() == after("w").drawn()
}

test "u ends all trials on any screen but a chart, and is in the hints there" {
  keys = each("", "\r", "w")
  var program = after("w\r1\r{escape}{try_essential}{escape}y{end}\r{keys}")
  expect program.top() == "{essential_line}, Everyday (Northpaw)"
  expect program.text.contains("u undo trials q quit")
  program.press("u")
  expect program.drawn() == after("{down.repeat(7)}y{end}\r{keys}").drawn()

  charted = after("{try_essential}{escape}\r\ru")
  expect charted.top() == essential_line and not charted.text.contains("undo")
}

test "a loaded value that doesn't fit beside the tried one goes under it" {
  rows = "A,,1000000000000,fire,,,,,\nB,,1000000000000,fire,,,,,"
  source = catalog_of(rows)
  expect after("w\r999999999999\r", source).selection == """
    Premium 999,999,999,999.00 at most 999,999,999,999.99
    loaded 1,000,000,000,000.00
    """
}

test "no click takes the typing away from an open field" {
  var program = after("w\r")
  program.send(each(program.session.active_events().filter(event => event is :mouse(_))))
  program.press("q")
  expect program.shows("Premium to try: q") and not program.session.has_quit()
}

test "a long ranking scrolls to wherever a trial, or its end, moves the selected policy" {
  rows = List.filled_by(60, n => "P{n},,{n},fire,,,,,\n").join("")
  source = catalog_of(rows)
  var program = after("w\r99\r{escape}", source)
  expect program.selection.starts_with("60 P0 99.00")
  program.press("u")
  expect program.selection.starts_with("1 P0 0.00")
}
