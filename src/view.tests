import ./catalog { Catalog }
import ./driver { Program, after, down, end, escape, left, right }
import ./samples { catalog_of }

test "the policies are ranked by their cost in the first year" {
  expect after("").text.contains("Typical year: 4 claims, 1,055.75 in losses")
  expect after("").text.contains("""
    Rank Policy Insurer Premium On claims Yearly cost vs. best
    1 Everyday Northpaw 420.00 211.15 631.15 cheapest
    2 Accident Only Burrow 96.00 735.75 831.75 +200.60
    3 Per Visit Fetchwell 348.00 500.00 848.00 +216.85
    4 Complete Burrow 648.00 240.58 888.58 +257.43
    5 Per Visit Plus Fetchwell 540.00 365.00 905.00 +273.85
    6 Classic Tailwind 420.00 523.15 943.15 +312.00
    7 Premier Tailwind 960.00 0.00 960.00 +328.85
    8 Essential Burrow 264.00 764.73 1,028.73 +397.58
    9 Safety Net Northpaw 180.00 1,055.75 1,235.75 +604.60
    """)
}

test "the selected policy's terms are shown" {
  expect after(down).selection.starts_with("2 Accident Only")
  expect after(down).text.contains("""
    Accident Only (Burrow) covers accident
    Deductible: 100.00 a claim · Customer's share: 0% · Limit: 2,500.00 a claim
    """)
}

test "another year ranks the policies again, and the selection follows its policy" {
  expect after("y{down}\r").text.contains("One big accident: 2 claims, 5,060.00 in losses")
  expect after("y{down}\r").text.contains("1 Premier Tailwind 960.00 0.00 960.00 cheapest")
  expect after("y{down}\r").selection == "8 Everyday Northpaw 420.00 3,060.00 3,480.00 +2,520.00"
}

test "the picker opens on the chosen year, from either screen" {
  keys = "y{down}\r{each("", "\r")}"
  expect after("{keys}y\r").drawn() == after(keys).drawn()
}

test "Escape leaves the year as it was" {
  expect after("y{down}{escape}").drawn() == after("").drawn()
}

test "q quits while a picker is open" { expect after(each("fq", "yq")).session.has_quit() }

// Sends one of the keys or clicks that the last frame listens for, other than q.
fn Program.send_choice(edit self, choice: u8) {
  events = @session.active_events().filter(event => event is not :key(:char('q'), _))
  @send(events[choice % events.size])
}

test "q quits from wherever the other keys lead" (choices: [u8; 12]) {
  var program = after("")
  for choice in choices {
    expect not program.session.has_quit()
    program.send_choice(choice)
  }

  // In a field, q is typed.
  program.press(if program.state.is_typing() { "{escape}q" } else { "q" })
  expect program.session.has_quit()
}

test "equal totals are shown with a shared rank" {
  expect after("y{end}\r").text.contains("""
    4 Per Visit Fetchwell 348.00 0.00 348.00 +252.00
    =5 Everyday Northpaw 420.00 0.00 420.00 +324.00
    =5 Classic Tailwind 420.00 0.00 420.00 +324.00
    7 Per Visit Plus Fetchwell 540.00 0.00 540.00 +444.00
    """)
}

test "a filter ranks only the policies that have every ticked coverage" {
  screen = after("f{down}{down} {down} \r").text
  expect screen.contains("Must cover: dental, wellness") and screen.contains("3 of 9 policies")
  expect screen.contains("""
    1 Everyday Northpaw 420.00 211.15 631.15 cheapest
    2 Complete Burrow 648.00 240.58 888.58 +257.43
    3 Premier Tailwind 960.00 0.00 960.00 +328.85
    """)
}

test "the pickers show what's ticked, and each year's losses" {
  coverages = after("f {down}{down} ").text
  expect coverages.contains(each("[x] accident", "[ ] illness", "[x] dental", "[ ] wellness"))
  expect after("y").text.contains("Long illness 5 claims, 8,875.80 in losses")
  expect after("y").text.contains("No claims no losses")
}

test "unticking a coverage brings its policies back" {
  expect after("f{end} \rf{end} \r").drawn() == after("").drawn()
}

test "a filter that nothing meets says so, and can be undone" {
  source = catalog_of("A,,1,fire,,,,,\nB,,2,flood,,,,,", "Quiet,,,")
  expect after("f {down} \r", source).text.contains("No policy covers all of those.")
  expect after("f {down} \rf \r", source).text.contains("1 B 2.00 0.00 2.00 cheapest")
}

test "a loss that no policy covers is pointed out, in case it's misspelled" {
  screen = after("", catalog_of("A,,1,fire,,,,,", "Y,,frie,5\nY,,fire,9\nY,,frie,5")).text
  expect screen.contains("No loaded policy covers: frie\n")
    and screen.contains("1 A 1.00 10.00 11.00")
  expect not after("").text.contains("No loaded policy")
}

test "a slip in a year's name makes a new year, without a warning" {
  var program = after("", samples.edited("Typical year,Cut paw", "Typcal year,Cut paw"))
  expect program.top() == "Typical year: 3 claims, 635.75 in losses"
  expect program.text.lines()[1] == "9 of 9 policies"
  expect program.shows("1 Everyday Northpaw 420.00 127.15 547.15 cheapest")
  expect program.shows("4 Safety Net Northpaw 180.00 635.75 815.75 +268.60")

  program.press("y{down}")
  expect program.state.loaded.years.size == 5
  expect program.selection == "Typcal year 1 claim, 420.00 in losses"
}

test "a comma in a claim's coverage is part of one name" {
  program = after("", samples.edited("Cut paw,accident", `Cut paw,"accident, illness"`))
  expect program.shows("No loaded policy covers: accident, illness")
  expect program.shows("1 Everyday Northpaw 420.00 547.15 967.15 cheapest")
  expect program.shows("9 Premier Tailwind 960.00 420.00 1,380.00 +412.85")
}

fn misspelled_sample() -> Catalog {
  samples.edited("Northpaw,420,accident;illness", "Northpaw,420,accident;ilness")
}

test "a coverage that no claim needs is pointed out, and isn't taken for another" {
  screen = after("", misspelled_sample()).text
  expect screen.lines()[1] == "No sample claim needs: ilness"
  expect screen.contains("7 Everyday Northpaw 420.00 607.75 1,027.75")
  expect not after("").text.contains("No sample claim")
}

test "the unneeded coverages are the same in any year and with any filter" {
  (keys, choice) = each(("y{end}\r", "No claims: no losses"), ("f{down} \r", "Must cover: illness"))
  expect after(keys, misspelled_sample()).text.contains("{choice}\nNo sample claim needs: ilness\n")
}

test "each warning has its own line, and the rarest unneeded coverage comes first" {
  source = catalog_of(
    "A,,1,illness;Travel;dentl,,,,,\nB,,2,illness;travel;theft,,,,,",
    "Y,,illness,5\nY,,dental,5",
  )

  expect after("", source).text
    .contains("\nNo loaded policy covers: dental\nNo sample claim needs: dentl, theft, Travel\n")
}

test "unneeded coverages match by how they read, and a policy counts once for each" {
  source = catalog_of(
    "A,,1,Travel;water\u{a0}damage;Theft;theft;THEFT,,,,,\nB,,2,tra\u{200b}vel,,,,,",
    "Quiet,,,\nY,,Water Damage,0",
  )

  expect after("", source).text.lines()[1] == "No sample claim needs: Theft, Travel"
}

test "a long list of unneeded coverages keeps to one line" {
  covers = List.filled_by(40, n => "peril {n}").join(";")
  screen = after("", catalog_of("A,,1,{covers},,,,,", "Quiet,,,")).text
  lines = screen.lines()
  expect lines[1].starts_with("No sample claim needs: peril 0, peril 1, ")
    and lines[1].ends_with("…")
  expect lines[2].contains("1 of 1 policy")
}

// Classic is sixth in the first year.
const open_classic = "{down.repeat(5)}\r"

test "an open policy says why it ranks where it does" {
  expect after(open_classic).text.contains("Rank 6 of 9: 312.00 more than Everyday (Northpaw)")
  expect after(open_classic).text.contains("""
    Classic Everyday Difference
    Premium 420.00 420.00 0.00
    Deductibles 250.00 0.00 +250.00
    Customer's share 133.15 211.15 -78.00
    Not covered 140.00 0.00 +140.00
    Yearly cost 943.15 631.15 +312.00
    """)
}

test "the cheapest policy is compared with the next, and a tie is called one" {
  expect after("\r").text.contains("Rank 1 of 9: 200.60 less than Accident Only (Burrow)")
  expect after("{down}\r", catalog_of("A,,1,fire,,,,,\nB,,1,fire,,,,,", "Quiet,,,")).text
    .contains("Rank 1 of 2: the same as A")
}

test "an open policy shows who pays what on each claim" {
  expect after(open_classic).text.contains("""
    Claim Coverage Loss Insurer pays Customer pays
    Checkup wellness 140.00 0.00 140.00
    Ear infection illness 185.50 0.00 185.50
    Cut paw accident 420.00 284.40 135.60
    Upset stomach illness 310.25 248.20 62.05
    """)
}

test "the selected claim is explained, with what carries on to the next" {
  expect after(open_classic).text.contains("Customer pays: 140.00 not covered")
  expect after("{open_classic}{down}").text
    .contains("Left for the year: 64.50 of the deductible, 10,000.00 of the limit")
  expect after("{open_classic}{down}{down}").text.contains("""
    Customer pays: 64.50 deductible + 71.10 share
    Left for the year: 0.00 of the deductible, 9,715.60 of the limit
    """)
}

test "losses in the millions are shown in full" {
  source = catalog_of("Home,,9000,fire,,,10,,2000000\nAll,,50000,fire,,,,,", "Y,,fire,12000000")
  expect after("{down}\r", source).text.contains("""
    Over the limit 8,800,000.00 0.00 +8,800,000.00
    Yearly cost 10,009,000.00 50,000.00 +9,959,000.00
    """)
}

test "long names don't cut an amount short" {
  source = catalog_of(
    "Homeowners Comprehensive,,9000,fire,,,,,\nHouseholders Essentials,,900,fire,,,10,,500000",
    "Y,House burns down after lightning strike,fire,1800000",
  )

  expect after("\r", source).text.contains("Yearly cost 9,000.00 1,300,900.00 -1,291,900.00")
  expect after("\r\r", source).text.contains("(fire, 1,800,000.00 in the sample)")
}

test "large amounts leave room for the names and the totals in the ranking" {
  source = catalog_of(
    "Depot,,125000000000,fire,,,,,0\nFull,,250000000000,fire,,,,,",
    "Y,,fire,900000000000",
  )

  expect after("", source).text.contains("2 Depot 1,025,000,000,000.00 +775,000,000,000.00")
}

test "a filter and a warning don't take the causes off the screen" {
  source = catalog_of("A,,1,fire,,,,,\nB,,2,fire,,,,,", "Y,,mold,5")
  expect after("f \r\r", source).text.contains("Not covered 5.00 5.00 0.00")
  expect after("f \r\r", source).text.contains("Deductible: none")
}

test "terms that wrap don't take the claims off the screen" {
  source = catalog_of("A,,1,fire,1000,2500,12.5,250000,1000000", "Y,,fire,420000\nY,,mold,3000")
  expect after("\r", source, size: (44, 24)).selection.contains("250,000")
}

test "two insurers' policies of the same name can be told apart in the causes" {
  source = catalog_of("Standard,North,1,fire,,,,,\nStandard,South,2,fire,,,,,", "Quiet,,,")
  expect after("{down}\r", source).text
    .contains("This policy Best rival Difference\nPremium 2.00 1.00 +1.00")
}

test "a short terminal loses the coverages and terms first, and then the causes" {
  (rows, has_terms, has_causes) =
    each((21, true, true), (20, false, true), (19, false, true), (18, false, false))
  program = after("\r", size: (80, rows))
  expect program.shows("Covers accident, illness, dental, wellness") == has_terms
  expect program.text.contains("Deductible: none") == has_terms
  expect program.shows("Yearly cost 631.15 831.75 -200.60") == has_causes
  if not has_causes {
    expect program.text.contains(each("Checkup", "Ear infection", "Cut paw", "Upset stomach"))
  }
}

test "a small terminal still shows the claims" {
  expect after(open_classic, size: (70, 14)).text.contains("310.25 248.20 62.05")
}

test "the year can be changed while a policy is open" {
  screen = after("\r{end}y{down}\r").text
  expect screen.contains("Rank 8 of 9")
    and screen.contains("960.00 share + 1,840.00 over the limit")
  expect after("\ry{end}\r").text.contains("This year has no claims")
}

test "Escape goes back to the ranking, at the same policy" {
  expect after("{open_classic}{escape}").selection.starts_with("6 Classic")
}

// Lean costs 100 and the loss, up to 600. Capped costs 300, and whatever is over 2,000.
fn two_rivals() -> Catalog {
  catalog_of("Lean,,100,fire,,500,,,\nCapped,,300,fire,,,,,2000", "Y,Shed,fire,1500")
}

test "the chart says which policy is the cheapest at which sizes" {
  screen = after("\r\r", two_rivals()).text
  expect screen.contains("When Capped wins")
  expect screen.contains("""
    Wins at 20 of these 51 sizes, and ties at 2
    Steps of 100.00 in Shed (fire, 1,500.00 in the sample)
    """)
  expect screen.contains("At 1,500.00: costs 300.00, rank 1, 300.00 less than Lean")
  expect screen.contains("""
    From To Cheapest at these steps
    0.00 100.00 Lean
    200.00 200.00 Tie of 2: Capped, Lean
    300.00 2,200.00 Capped
    2,300.00 2,300.00 Tie of 2: Capped, Lean
    2,400.00 5,000.00 Lean
    """)
}

test "a policy that never wins is told where it comes closest" {
  source = catalog_of("Free,,0,fire,,200,,,\nDear,,900,fire,,,,,", "Y,Shed,fire,1500")
  expect after("{down}\r\r", source).text
    .contains("Wins at none of these sizes. It's closest at 200.00, 700.00 behind.")
}

test "a win in the sample isn't hidden by steps that pass over it" {
  source = catalog_of(
    "Lean,,100,fire,,500,,,\nCapped,,300,fire,,,,,1500\nSteep,,50,fire,,50000,,,",
    "Y,Shed,fire,1000",
  )

  expect after("\r", source).text.contains("Rank 1 of 3: 300.00 less than Lean")
  expect after("\r\r", source).text.contains("Wins at 30 of these 51 sizes")
  expect after("\r\r-----", source).text
    .contains("Wins at none of these sizes, but wins in the sample\nSteps of 2,000.00")
}

test "a loss in the sample that the steps pass over isn't pointed out" {
  source = catalog_of("Half,,100,fire,,,50%,,\nCapped,,301,fire,,,,404,", "Y,,fire,404")
  expect after(down, source).selection == "2 Half 100.00 202.00 302.00 +1.00"
  expect after("{down}\r\r", source)
    .shows("Wins at 51 of these 51 sizes\nSteps of 20.00 in fire (fire, 404.00 in the sample)")
}

test "a chart opens wide enough to show a win past a rival's limit" {
  source = catalog_of("Capped,,100,illness,,,,,5000\nOpen,,300,illness,,,,,", "Y,,illness,500")
  screen = after("{down}\r\r", source).text
  expect screen.contains("Wins at 24 of these 51 sizes, and ties at 1\nSteps of 200.00 in")
  expect screen.contains("\n5,400.00 10,000.00 Open\n")
}

test "a chart opens on both ends of a win, however steep a rival's deductible is" {
  source = catalog_of(
    "Bare,,100,illness,,50000,,,\nHalf,,200,illness,,,50,,\nFull,,500,illness,,,,,",
    "Y,,illness,100",
  )

  screen = after("{down}\r\r", source).text
  expect screen.contains("Wins at 19 of these 51 sizes, and ties at 2\nSteps of 20.00 in")
  expect screen.contains("\n220.00 580.00 Half\n")
}

test "the first look in README.md, and the claim after it" {
  first = after("\r\r").text
  expect first.contains("Wins at 33 of these 51 sizes\nSteps of 50.00 in Checkup")
  expect first.contains("\n0.00 1,600.00 Everyday (Northpaw)\n1,650.00 2,500.00 Premier")

  next = after("\r\rc").text
  expect next.contains("Wins at 26 of these 51 sizes\nSteps of 50.00 in Ear infection")
  expect next.contains("\n0.00 1,250.00 Everyday (Northpaw)\n")
}

test "a policy that wins on no candidate opens on a step that reaches the deductibles" {
  screen = after("{down.repeat(7)}\r\r").text
  expect screen.contains("When Essential (Burrow) wins") and screen.contains("Wins at none")
  expect screen.contains("Steps of 100.00 in Checkup")
}

test "the cursor moves by a step, or to the next change of winner" {
  (keys, expected) = each(
    (right, "At 1,600.00: costs 300.00, rank 1, 300.00 less than Lean"),
    (down, "At 2,300.00: costs 600.00, rank 1, the same as Lean"),
    ("{down}{right}", "At 2,400.00: costs 700.00, rank 2, 100.00 more than Lean"),
    (left.repeat(20), "At 0.00: costs 300.00, rank 2, 200.00 more than Lean"),
  )

  expect after("\r\r{keys}", two_rivals()).text.contains(expected)
}

test "the sizes in view follow the cursor past the edge" {
  expect after("\r\r{right.repeat(36)}", two_rivals()).text.contains("2,600.00 7,600.00 Lean")
}

test "a change of winner at the very last step has a range of its own" {
  source = catalog_of("Lean,,0,fire,,,100,,\nFull,,50,fire,,,,,", "Y,,fire,1")
  expect after("\r\r{down}", source).selection == "50.00 50.00 Tie of 2: Lean, Full"
}

test "= zooms in too, so that it needs no Shift" {
  expect after("\r\r=", two_rivals()).text.contains("Steps of 50.00 in Shed")
}

test "zooming finds a crossing to the cent, and stops at either end" {
  expect after("\r\r{down}{"+".repeat(20)}", two_rivals()).text.contains("""
    2,299.75 2,299.99 Capped
    2,300.00 2,300.00 Tie of 2: Capped, Lean
    2,300.01 2,300.25 Lean
    """)
  expect after("\r\r{"-".repeat(40)}{right.repeat(60)}", two_rivals()).text
    .contains("At 1,000,000,000,000.00:")
}

test "the selected claim is the one that's varied, and c goes round them all" {
  expect after("\r{down}\r").text.contains("in Ear infection (illness, 185.50 in the sample)")
  expect after("\r{end}\rc").text.contains("in Checkup (wellness, 140.00 in the sample)")
  expect after("\r\rcc{escape}").selection.starts_with("Cut paw")
}

test "a chart leaves the sample year as it was" {
  expect after("\r\r{right}-{escape}{escape}").drawn() == after("").drawn()
}

// A chart keeps its own copy of the listing, which a new key for a picker could leave behind.
test "whichever key is pressed on a chart, its rivals are the policies still listed" {
  var program = after("\r\r")
  program.send(each(program.session.active_events()))
  program.press(each("", " ", "{down}\r"))
  state = program.state
  if state.screen is :chart(shown) {
    expect shown.listing == state.listing
    expect (shown.own, shown.varied) == (state.listed_row(), state.selected_claim)
  }
}

test "there's no chart without a claim or a rival" {
  expect after("y{end}\r\r\r").text.contains("This year has no claims")
  expect after("\r\r", catalog_of("A,,1,fire,,,,,", "Y,,fire,5")).text.contains("there's no rival")
}

test "every policy that shares the first rank is green, and no other" {
  source = catalog_of("A,,1,fire,,,,,\nB,,1.01,fire,,,,,\nC,,1,fire,,,,,", "Quiet,,,")
  expect after(end, source).words_in(:green)
    == ["=1 A 1.00 0.00 1.00 cheapest", "=1 C 1.00 0.00 1.00 cheapest"]
}

test "on a chart, only a win is green, a tie is yellow and a loss is red" {
  program = after("\r\r{end}", two_rivals())
  expect program.words_in(:green) == ["300.00 2,200.00 Capped"]
  expect program.words_in(:yellow)
    == ["200.00 200.00 Tie of 2: Capped, Lean", "2,300.00 2,300.00 Tie of 2: Capped, Lean"]
  expect program.words_in(:red) == ["At 2,400.00: costs 700.00, rank 2, 100.00 more than Lean"]
}

// A panic in the view fails this test.
test "any keys and clicks work on a screen of any size" (choices: List<u8>, columns: u8, rows: u8) {
  extremes = catalog_of(
    "A,,1000000000000,fire,1000000000000,1000000000000,100,0,0\n\x1b[2J保险,,0,flood,,,,,",
    "Y,,flood,1000000000000\nY,,fire,0\nQuiet,,,",
  )

  for source in [samples.pet_insurance(), extremes] {
    var program = after("", source, size: (Int(columns), Int(rows % 50)))
    for choice in choices.first_items(40) {
      program.send_choice(choice)
      expect not program.drawn().contains("\x1b")
    }
  }
}

test "a cell of two lines loads, if one of them has too few commas to be a row" {
  screen = after("", samples.edited("Checkup", "\"Exam, shots, tags,\nand nails\"")).text
  expect screen.contains("Typical year: 4 claims")
  expect screen.contains("1 Everyday Northpaw 420.00 211.15 631.15")
}

test "a cell or a coverage that only looks filled leaves the ranking as it was" {
  (was, now) = each(
    ("2500,", "2500,\u{200b}"),
    ("96,accident", "96,accident;\u{200b}"),
    ("Checkup", "\u{200b}"),
    ("No claims,,,", "No claims,,,\n\u{200b},,,"),
  )

  source = samples.edited(was, now)
  expect source.years.size == 4 and source.coverages.size == 4
  expect after("", source).drawn() == after("").drawn()
  expect after("{down}w", source).text.contains("Yearly limit no limit")
}

test "a claim whose description only looks filled is listed by its coverage" {
  expect after("\r", samples.edited("Checkup", "\u{200b}")).text
    .contains("\nwellness wellness 140.00")
}

test "a tried limit that only looks filled is no limit" {
  expect after("w{end}\r\u{200b}\r").text.contains("Yearly limit no limit (loaded 2,000.00)")
}

test "a description of two lines is listed on one" {
  expect after("\r", samples.edited("Checkup", "\"Checkup\nand shots\"")).text
    .contains("\nCheckup and shots wellness 140.00")
}

test "a line break or a tab in a policy's name shows as a space" {
  source = samples.edited("Everyday", "\"Everyday{each("\n", "\t")}Care\"")
  expect after("", source).drawn().contains("Everyday Care (Northpaw) covers")
  expect after("\r", source).drawn().contains("╭ Everyday Care (Northpaw) ─")
}

test "a year's name of two lines is on one in the picker, and beside its figures" {
  source = samples.edited("Typical year,Checkup", "\"Typical\nyear\",Checkup")
  expect after("y", source).text.contains("Typical year 4 claims")
  expect after("w", source).text.contains("\nTypical year 631.15")
}
