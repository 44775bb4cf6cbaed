import ./driver { after, down, end, escape }
import ./samples { catalog_of }

// Classic is sixth in the first year.
const open_classic = "{down.repeat(5)}\r"

test "an open policy says why it ranks where it does" {
  expect after(open_classic).text.contains("Rank 6 of 9: 312.00 more than Everyday (Northpaw)")
  expect after(open_classic).text.contains("""
    Classic Everyday Difference
    Premium 420.00 420.00 0.00
    Deductibles 250.00 0.00 +250.00
    Customer's share 133.15 211.15 -78.00
    Not covered 140.00 0.00 +140.00
    Yearly cost 943.15 631.15 +312.00
    """)
}

test "the cheapest policy is compared with the next, and a tie is called one" {
  expect after("\r").text.contains("Rank 1 of 9: 200.60 less than Accident Only (Burrow)")
  expect after("{down}\r", catalog_of("A,,1,fire,,,,,\nB,,1,fire,,,,,", "Quiet,,,")).text
    .contains("Rank 1 of 2: the same as A")
}

test "an open policy shows who pays what on each claim" {
  expect after(open_classic).text.contains("""
    Claim Coverage Loss Insurer pays Customer pays
    Checkup wellness 140.00 0.00 140.00
    Ear infection illness 185.50 0.00 185.50
    Cut paw accident 420.00 284.40 135.60
    Upset stomach illness 310.25 248.20 62.05
    """)
}

test "the selected claim is explained, with what carries on to the next" {
  expect after(open_classic).text.contains("Customer pays: 140.00 not covered")
  expect after("{open_classic}{down}").text
    .contains("Left for the year: 64.50 of the deductible, 10,000.00 of the limit")
  expect after("{open_classic}{down}{down}").text.contains("""
    Customer pays: 64.50 deductible + 71.10 share
    Left for the year: 0.00 of the deductible, 9,715.60 of the limit
    """)
}

test "losses in the millions are shown in full" {
  source = catalog_of("Home,,9000,fire,,,10,,2000000\nAll,,50000,fire,,,,,", "Y,,fire,12000000")
  expect after("{down}\r", source).text.contains("""
    Over the limit 8,800,000.00 0.00 +8,800,000.00
    Yearly cost 10,009,000.00 50,000.00 +9,959,000.00
    """)
}

test "long names don't cut an amount short" {
  source = catalog_of(
    "Homeowners Comprehensive,,9000,fire,,,,,\nHouseholders Essentials,,900,fire,,,10,,500000",
    "Y,House burns down after lightning strike,fire,1800000",
  )

  expect after("\r", source).text.contains("Yearly cost 9,000.00 1,300,900.00 -1,291,900.00")
  expect after("\r\r", source).text.contains("(fire, 1,800,000.00 in the sample)")
}

test "a filter and a warning don't take the causes off the screen" {
  source = catalog_of("A,,1,fire,,,,,\nB,,2,fire,,,,,", "Y,,mold,5")
  expect after("f \r\r", source).text.contains("Not covered 5.00 5.00 0.00")
  expect after("f \r\r", source).text.contains("Deductible: none")
}

test "terms that wrap don't take the claims off the screen" {
  source = catalog_of("A,,1,fire,1000,2500,12.5,250000,1000000", "Y,,fire,420000\nY,,mold,3000")
  expect after("\r", source, size: (44, 24)).selection.contains("250,000")
}

test "two insurers' policies of the same name can be told apart in the causes" {
  source = catalog_of("Standard,North,1,fire,,,,,\nStandard,South,2,fire,,,,,", "Quiet,,,")
  expect after("{down}\r", source).text
    .contains("This policy Best rival Difference\nPremium 2.00 1.00 +1.00")
}

test "a short terminal loses the coverages and terms first, and then the causes" {
  (rows, has_terms, has_causes) =
    each((21, true, true), (20, false, true), (19, false, true), (18, false, false))
  program = after("\r", size: (80, rows))
  expect program.shows("Covers accident, illness, dental, wellness") == has_terms
  expect program.text.contains("Deductible: none") == has_terms
  expect program.shows("Yearly cost 631.15 831.75 -200.60") == has_causes
  if not has_causes {
    expect program.text.contains(each("Checkup", "Ear infection", "Cut paw", "Upset stomach"))
  }
}

test "a small terminal still shows the claims" {
  expect after(open_classic, size: (70, 14)).text.contains("310.25 248.20 62.05")
}

test "the year can be changed while a policy is open" {
  screen = after("\r{end}y{down}\r").text
  expect screen.contains("Rank 8 of 9")
    and screen.contains("960.00 share + 1,840.00 over the limit")
  expect after("\ry{end}\r").text.contains("This year has no claims")
}

test "Escape goes back to the ranking, at the same policy" {
  expect after("{open_classic}{escape}").selection.starts_with("6 Classic")
}
