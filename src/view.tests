import ./catalog { Catalog }
import ./driver { Program, after, down, end, escape }
import ./samples { catalog_of }

// Sends one of the keys or clicks that the last frame listens for, other than q.
fn Program.send_choice(edit self, choice: u8) {
  events = @session.active_events().filter(event => event is not :key(:char('q'), _))
  @send(events[choice % events.size])
}

test "q quits from wherever the other keys lead" (choices: [u8; 12]) {
  var program = after("")
  for choice in choices {
    expect not program.session.has_quit()
    program.send_choice(choice)
  }

  // In a field, q is typed.
  program.press(if program.state.is_typing() { "{escape}q" } else { "q" })
  expect program.session.has_quit()
}

test "a loss that no policy covers is pointed out, in case it's misspelled" {
  screen = after("", catalog_of("A,,1,fire,,,,,", "Y,,frie,5\nY,,fire,9\nY,,frie,5")).text
  expect screen.contains("No loaded policy covers: frie\n")
    and screen.contains("1 A 1.00 10.00 11.00")
  expect not after("").text.contains("No loaded policy")
}

test "a slip in a year's name makes a new year, without a warning" {
  var program = after("", samples.edited("Typical year,Cut paw", "Typcal year,Cut paw"))
  expect program.top() == "Typical year: 3 claims, 635.75 in losses"
  expect program.text.lines()[1] == "9 of 9 policies"
  expect program.shows("1 Everyday Northpaw 420.00 127.15 547.15 cheapest")
  expect program.shows("4 Safety Net Northpaw 180.00 635.75 815.75 +268.60")

  program.press("y{down}")
  expect program.state.loaded.years.size == 5
  expect program.selection == "Typcal year 1 claim, 420.00 in losses"
}

test "a comma in a claim's coverage is part of one name" {
  program = after("", samples.edited("Cut paw,accident", `Cut paw,"accident, illness"`))
  expect program.shows("No loaded policy covers: accident, illness")
  expect program.shows("1 Everyday Northpaw 420.00 547.15 967.15 cheapest")
  expect program.shows("9 Premier Tailwind 960.00 420.00 1,380.00 +412.85")
}

fn misspelled_sample() -> Catalog {
  samples.edited("Northpaw,420,accident;illness", "Northpaw,420,accident;ilness")
}

test "a coverage that no claim needs is pointed out, and isn't taken for another" {
  screen = after("", misspelled_sample()).text
  expect screen.lines()[1] == "No sample claim needs: ilness"
  expect screen.contains("7 Everyday Northpaw 420.00 607.75 1,027.75")
  expect not after("").text.contains("No sample claim")
}

test "the unneeded coverages are the same in any year and with any filter" {
  (keys, choice) = each(("y{end}\r", "No claims: no losses"), ("f{down} \r", "Must cover: illness"))
  expect after(keys, misspelled_sample()).text.contains("{choice}\nNo sample claim needs: ilness\n")
}

test "each warning has its own line, and the rarest unneeded coverage comes first" {
  source = catalog_of(
    "A,,1,illness;Travel;dentl,,,,,\nB,,2,illness;travel;theft,,,,,",
    "Y,,illness,5\nY,,dental,5",
  )

  expect after("", source).text
    .contains("\nNo loaded policy covers: dental\nNo sample claim needs: dentl, theft, Travel\n")
}

test "unneeded coverages match by how they read, and a policy counts once for each" {
  source = catalog_of(
    "A,,1,Travel;water\u{a0}damage;Theft;theft;THEFT,,,,,\nB,,2,tra\u{200b}vel,,,,,",
    "Quiet,,,\nY,,Water Damage,0",
  )

  expect after("", source).text.lines()[1] == "No sample claim needs: Theft, Travel"
}

test "a long list of unneeded coverages keeps to one line" {
  covers = List.filled_by(40, n => "peril {n}").join(";")
  screen = after("", catalog_of("A,,1,{covers},,,,,", "Quiet,,,")).text
  lines = screen.lines()
  expect lines[1].starts_with("No sample claim needs: peril 0, peril 1, ")
    and lines[1].ends_with("…")
  expect lines[2].contains("1 of 1 policy")
}

// A panic in the view fails this test.
test "any keys and clicks work on a screen of any size" (choices: List<u8>, columns: u8, rows: u8) {
  extremes = catalog_of(
    "A,,1000000000000,fire,1000000000000,1000000000000,100,0,0\n\x1b[2J保险,,0,flood,,,,,",
    "Y,,flood,1000000000000\nY,,fire,0\nQuiet,,,",
  )

  for source in [samples.pet_insurance(), extremes] {
    var program = after("", source, size: (Int(columns), Int(rows % 50)))
    for choice in choices.first_items(40) {
      program.send_choice(choice)
      expect not program.drawn().contains("\x1b")
    }
  }
}

test "a cell of two lines loads, if one of them has too few commas to be a row" {
  screen = after("", samples.edited("Checkup", "\"Exam, shots, tags,\nand nails\"")).text
  expect screen.contains("Typical year: 4 claims")
  expect screen.contains("1 Everyday Northpaw 420.00 211.15 631.15")
}

test "a cell or a coverage that only looks filled leaves the ranking as it was" {
  (was, now) = each(
    ("2500,", "2500,\u{200b}"),
    ("96,accident", "96,accident;\u{200b}"),
    ("Checkup", "\u{200b}"),
    ("No claims,,,", "No claims,,,\n\u{200b},,,"),
  )

  source = samples.edited(was, now)
  expect source.years.size == 4 and source.coverages.size == 4
  expect after("", source).drawn() == after("").drawn()
  expect after("{down}w", source).text.contains("Yearly limit no limit")
}

test "a claim whose description only looks filled is listed by its coverage" {
  expect after("\r", samples.edited("Checkup", "\u{200b}")).text
    .contains("\nwellness wellness 140.00")
}

test "a tried limit that only looks filled is no limit" {
  expect after("w{end}\r\u{200b}\r").text.contains("Yearly limit no limit (loaded 2,000.00)")
}

test "a description of two lines is listed on one" {
  expect after("\r", samples.edited("Checkup", "\"Checkup\nand shots\"")).text
    .contains("\nCheckup and shots wellness 140.00")
}

test "a line break or a tab in a policy's name shows as a space" {
  source = samples.edited("Everyday", "\"Everyday{each("\n", "\t")}Care\"")
  expect after("", source).drawn().contains("Everyday Care (Northpaw) covers")
  expect after("\r", source).drawn().contains("╭ Everyday Care (Northpaw) ─")
}

test "a year's name of two lines is on one in the picker, and beside its figures" {
  source = samples.edited("Typical year,Checkup", "\"Typical\nyear\",Checkup")
  expect after("y", source).text.contains("Typical year 4 claims")
  expect after("w", source).text.contains("\nTypical year 631.15")
}
