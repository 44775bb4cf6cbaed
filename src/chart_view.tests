import ./catalog { Catalog }
import ./driver { after, down, end, escape, left, right, up }
import ./expected { Visit }
import ./model { Loss, Plan }
import ./samples { catalog_of }

// Lean costs 100 and the loss, up to 600. Capped costs 300, and whatever is over 2,000.
fn two_rivals() -> Catalog {
  catalog_of("Lean,,100,fire,,500,,,\nCapped,,300,fire,,,,,2000", "Y,Shed,fire,1500")
}

test "the chart says which policy is the cheapest at which sizes" {
  screen = after("\r\r", two_rivals()).text
  expect screen.contains("When Capped wins")
  expect screen.contains("""
    Wins at 20 of these 51 sizes, and ties at 2
    Steps of 100.00 in Shed (fire, 1,500.00 in the sample)
    """)
  expect screen.contains("At 1,500.00: costs 300.00, rank 1, 300.00 less than Lean")
  expect screen.contains("""
    From To Cheapest at these steps
    0.00 100.00 Lean
    200.00 200.00 Tie of 2: Capped, Lean
    300.00 2,200.00 Capped
    2,300.00 2,300.00 Tie of 2: Capped, Lean
    2,400.00 5,000.00 Lean
    """)
}

test "a policy that never wins is told where it comes closest" {
  source = catalog_of("Free,,0,fire,,200,,,\nDear,,900,fire,,,,,", "Y,Shed,fire,1500")
  expect after("{down}\r\r", source).text
    .contains("Wins at none of these sizes. It's closest at 200.00, 700.00 behind.")
}

test "a win in the sample isn't hidden by steps that pass over it" {
  source = catalog_of(
    "Lean,,100,fire,,500,,,\nCapped,,300,fire,,,,,1500\nSteep,,50,fire,,50000,,,",
    "Y,Shed,fire,1000",
  )

  expect after("\r", source).text.contains("Rank 1 of 3: 300.00 less than Lean")
  expect after("\r\r", source).text.contains("Wins at 30 of these 51 sizes")
  expect after("\r\r-----", source).text
    .contains("Wins at none of these sizes, but wins in the sample\nSteps of 2,000.00")
}

test "a loss in the sample that the steps pass over isn't pointed out" {
  source = catalog_of("Half,,100,fire,,,50%,,\nCapped,,301,fire,,,,404,", "Y,,fire,404")
  expect after(down, source).selection == "2 Half 100.00 202.00 302.00 +1.00"
  expect after("{down}\r\r", source)
    .shows("Wins at 51 of these 51 sizes\nSteps of 20.00 in fire (fire, 404.00 in the sample)")
}

test "a chart opens wide enough to show a win past a rival's limit" {
  source = catalog_of("Capped,,100,illness,,,,,5000\nOpen,,300,illness,,,,,", "Y,,illness,500")
  screen = after("{down}\r\r", source).text
  expect screen.contains("Wins at 24 of these 51 sizes, and ties at 1\nSteps of 200.00 in")
  expect screen.contains("\n5,400.00 10,000.00 Open\n")
}

test "a chart opens on both ends of a win, however steep a rival's deductible is" {
  source = catalog_of(
    "Bare,,100,illness,,50000,,,\nHalf,,200,illness,,,50,,\nFull,,500,illness,,,,,",
    "Y,,illness,100",
  )

  screen = after("{down}\r\r", source).text
  expect screen.contains("Wins at 19 of these 51 sizes, and ties at 2\nSteps of 20.00 in")
  expect screen.contains("\n220.00 580.00 Half\n")
}

test "the sample's first chart, and the claim after it" {
  first = after("\r\r").text
  expect first.contains("Wins at 33 of these 51 sizes\nSteps of 50.00 in Checkup")
  expect first.contains("\n0.00 1,600.00 Everyday (Northpaw)\n1,650.00 2,500.00 Premier")

  next = after("\r\rc").text
  expect next.contains("Wins at 26 of these 51 sizes\nSteps of 50.00 in Ear infection")
  expect next.contains("\n0.00 1,250.00 Everyday (Northpaw)\n")
}

test "a policy that wins on no candidate opens on a step that reaches the deductibles" {
  screen = after("{down.repeat(7)}\r\r").text
  expect screen.contains("When Essential (Burrow) wins") and screen.contains("Wins at none")
  expect screen.contains("Steps of 100.00 in Checkup")
}

test "the cursor moves by a step, or to the next change of winner" {
  (keys, expected) = each(
    (right, "At 1,600.00: costs 300.00, rank 1, 300.00 less than Lean"),
    (down, "At 2,300.00: costs 600.00, rank 1, the same as Lean"),
    ("{down}{right}", "At 2,400.00: costs 700.00, rank 2, 100.00 more than Lean"),
    (left.repeat(20), "At 0.00: costs 300.00, rank 2, 200.00 more than Lean"),
  )

  expect after("\r\r{keys}", two_rivals()).text.contains(expected)
}

test "the sizes in view follow the cursor past the edge" {
  expect after("\r\r{right.repeat(36)}", two_rivals()).text.contains("2,600.00 7,600.00 Lean")
}

test "a change of winner at the very last step has a range of its own" {
  source = catalog_of("Lean,,0,fire,,,100,,\nFull,,50,fire,,,,,", "Y,,fire,1")
  expect after("\r\r{down}", source).selection == "50.00 50.00 Tie of 2: Lean, Full"
}

test "= zooms in too, so that it needs no Shift" {
  expect after("\r\r=", two_rivals()).text.contains("Steps of 50.00 in Shed")
}

test "zooming finds a crossing to the cent, and stops at either end" {
  expect after("\r\r{down}{"+".repeat(20)}", two_rivals()).text.contains("""
    2,299.75 2,299.99 Capped
    2,300.00 2,300.00 Tie of 2: Capped, Lean
    2,300.01 2,300.25 Lean
    """)
  expect after("\r\r{"-".repeat(40)}{right.repeat(60)}", two_rivals()).text
    .contains("At 1,000,000,000,000.00:")
}

test "the selected claim is the one that's varied, and c goes round them all" {
  expect after("\r{down}\r").text.contains("in Ear infection (illness, 185.50 in the sample)")
  expect after("\r{end}\rc").text.contains("in Checkup (wellness, 140.00 in the sample)")
  expect after("\r\rcc{escape}").selection.starts_with("Cut paw")
}

test "a chart leaves the sample year as it was" {
  expect after("\r\r{right}-{escape}{escape}").drawn() == after("").drawn()
}

// A chart keeps its own copy of the listing, which a new key for a picker could leave behind.
test "whichever key is pressed on a chart, its rivals are the policies still listed" {
  var program = after("\r\r")
  program.send(each(program.session.active_events()))
  program.press(each("", " ", "{down}\r"))
  state = program.state
  if state.screen is :chart(shown) {
    expect shown.listing == state.listing
    expect (shown.own, shown.varied) == (state.listed_row(), state.selected_claim)
  }
}

test "there's no chart without a claim or a rival" {
  expect after("y{end}\r\r\r").text.contains("This year has no claims")
  expect after("\r\r", catalog_of("A,,1,fire,,,,,", "Y,,fire,5")).text.contains("there's no rival")
}

test "on a chart, only a win is green, a tie is yellow and a loss is red" {
  program = after("\r\r{end}", two_rivals())
  expect program.words_in(:green) == ["300.00 2,200.00 Capped"]
  expect program.words_in(:yellow)
    == ["200.00 200.00 Tie of 2: Capped, Lean", "2,300.00 2,300.00 Tie of 2: Capped, Lean"]
  expect program.words_in(:red) == ["At 2,400.00: costs 700.00, rank 2, 100.00 more than Lean"]
}

test "a long table of ranges scrolls to every one of them" {
  // Each costs more than the last and shares less, so each has its turn as the loss grows.
  plans = List.filled_by(5, n => Plan {
    name: "P{n}",
    covers: [:fire],
    premium: n * n * 100_00,
    claim_deductible: 0,
    yearly_deductible: 0,
    share: 100_00 - n * 25_00,
    claim_limit: none,
    yearly_limit: none,
  })

  visit = Visit { plans, years: [[Loss { peril: :fire, cents: 1500_00 }]] }
  var program = visit.start(), window = visit.first_window()
  expect visit.stretches(window).size == 9
  program.press("\r\r")
  visit.check_chart(window, program)
  for (key, by) in [(down, 1), (up, -1), (down, 1)] {
    for _ in 0..9 {
      visit.jump(edit window, by)
      program.press(key)
      visit.check_chart(window, program)
    }
  }

  // The table gets shorter while it's scrolled to its end.
  for _ in 0..6 {
    window.zoom_out()
    program.press("-")
    visit.check_chart(window, program)
  }
}

test "a chart's summary agrees with the ranking, wherever the claim falls between two steps" {
  bare = Plan {
    name: "",
    covers: [:fire],
    premium: 0,
    claim_deductible: 0,
    yearly_deductible: 0,
    share: 0,
    claim_limit: none,
    yearly_limit: none,
  }

  // P1 starts to win after 200, and loses, ties or wins at 2,000.
  plans: List<Plan> = [
    Plan { ..bare, name: "P0", premium: 100_00, yearly_deductible: 500_00 },
    Plan { ..bare, name: "P1", premium: 300_00, yearly_limit: each(1500_00, 1700_00, 1900_00) },
    Plan { ..bare, name: "P2", premium: 150_00, yearly_deductible: 50_000_00 },
  ]

  loss = Loss { peril: :fire, cents: each(0..=10) * 200_00 }
  visit = Visit { plans, years: [[loss]], row: each(0..3) }
  var program = visit.start(), window = visit.first_window()
  program.press("{down.repeat(visit.row)}\r\r")
  visit.check_chart(window, program)

  // Steps of 2,000 pass over the claim.
  var keys = ""
  while window.step < 2000_00 {
    window.zoom_out()
    keys.add("-")
  }

  expect window.step == 2000_00
  program.press(keys)
  visit.check_chart(window, program)
}
