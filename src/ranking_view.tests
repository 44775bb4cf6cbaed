import ./driver { after, down, end }
import ./samples { catalog_of }

test "the policies are ranked by their cost in the first year" {
  expect after("").text.contains("Typical year: 4 claims, 1,055.75 in losses")
  expect after("").text.contains("""
    Rank Policy Insurer Premium On claims Yearly cost vs. best
    1 Everyday Northpaw 420.00 211.15 631.15 cheapest
    2 Accident Only Burrow 96.00 735.75 831.75 +200.60
    3 Per Visit Fetchwell 348.00 500.00 848.00 +216.85
    4 Complete Burrow 648.00 240.58 888.58 +257.43
    5 Per Visit Plus Fetchwell 540.00 365.00 905.00 +273.85
    6 Classic Tailwind 420.00 523.15 943.15 +312.00
    7 Premier Tailwind 960.00 0.00 960.00 +328.85
    8 Essential Burrow 264.00 764.73 1,028.73 +397.58
    9 Safety Net Northpaw 180.00 1,055.75 1,235.75 +604.60
    """)
}

test "the selected policy's terms are shown" {
  expect after(down).selection.starts_with("2 Accident Only")
  expect after(down).text.contains("""
    Accident Only (Burrow) covers accident
    Deductible: 100.00 a claim · Customer's share: 0% · Limit: 2,500.00 a claim
    """)
}

test "another year ranks the policies again, and the selection follows its policy" {
  expect after("y{down}\r").text.contains("One big accident: 2 claims, 5,060.00 in losses")
  expect after("y{down}\r").text.contains("1 Premier Tailwind 960.00 0.00 960.00 cheapest")
  expect after("y{down}\r").selection == "8 Everyday Northpaw 420.00 3,060.00 3,480.00 +2,520.00"
}

test "equal totals are shown with a shared rank" {
  expect after("y{end}\r").text.contains("""
    4 Per Visit Fetchwell 348.00 0.00 348.00 +252.00
    =5 Everyday Northpaw 420.00 0.00 420.00 +324.00
    =5 Classic Tailwind 420.00 0.00 420.00 +324.00
    7 Per Visit Plus Fetchwell 540.00 0.00 540.00 +444.00
    """)
}

test "a filter ranks only the policies that have every ticked coverage" {
  screen = after("f{down}{down} {down} \r").text
  expect screen.contains("Must cover: dental, wellness") and screen.contains("3 of 9 policies")
  expect screen.contains("""
    1 Everyday Northpaw 420.00 211.15 631.15 cheapest
    2 Complete Burrow 648.00 240.58 888.58 +257.43
    3 Premier Tailwind 960.00 0.00 960.00 +328.85
    """)
}

test "a filter that nothing meets says so, and can be undone" {
  source = catalog_of("A,,1,fire,,,,,\nB,,2,flood,,,,,", "Quiet,,,")
  expect after("f {down} \r", source).text.contains("No policy covers all of those.")
  expect after("f {down} \rf \r", source).text.contains("1 B 2.00 0.00 2.00 cheapest")
}

test "large amounts leave room for the names and the totals in the ranking" {
  source = catalog_of(
    "Depot,,125000000000,fire,,,,,0\nFull,,250000000000,fire,,,,,",
    "Y,,fire,900000000000",
  )

  expect after("", source).text.contains("2 Depot 1,025,000,000,000.00 +775,000,000,000.00")
}

test "every policy that shares the first rank is green, and no other" {
  source = catalog_of("A,,1,fire,,,,,\nB,,1.01,fire,,,,,\nC,,1,fire,,,,,", "Quiet,,,")
  expect after(end, source).words_in(:green)
    == ["=1 A 1.00 0.00 1.00 cheapest", "=1 C 1.00 0.00 1.00 cheapest"]
}
