import ./catalog { Catalog }
import ./driver { after, down, end, escape }
import ./samples { catalog_of, claim_rows }

test "a loss that no policy covers is pointed out, in case it's misspelled" {
  screen = after("", catalog_of("A,,1,fire,,,,,", "Y,,frie,5\nY,,fire,9\nY,,frie,5")).text
  expect screen.contains("No loaded policy covers: frie\n")
    and screen.contains("1 A 1.00 10.00 11.00")
  expect not after("").text.contains("No loaded policy")
}

test "a comma in a claim's coverage is part of one name" {
  program = after("", samples.edited("Cut paw,accident", `Cut paw,"accident, illness"`))
  expect program.shows("No loaded policy covers: accident, illness")
  expect program.shows("1 Everyday Northpaw 420.00 547.15 967.15 cheapest")
  expect program.shows("9 Premier Tailwind 960.00 420.00 1,380.00 +412.85")
}

fn misspelled_sample() -> Catalog {
  samples.edited("Northpaw,420,accident;illness", "Northpaw,420,accident;ilness")
}

test "a coverage that no claim needs is pointed out, and isn't taken for another" {
  screen = after("", misspelled_sample()).text
  expect screen.lines()[1] == "No sample claim needs: ilness"
  expect screen.contains("7 Everyday Northpaw 420.00 607.75 1,027.75")
  expect not after("").text.contains("No sample claim")
}

test "the unneeded coverages are the same in any year and with any filter" {
  (keys, choice) = each(("y{end}\r", "No claims: no losses"), ("f{down} \r", "Must cover: illness"))
  expect after(keys, misspelled_sample()).text.contains("{choice}\nNo sample claim needs: ilness\n")
}

test "each warning has its own line, and the rarest unneeded coverage comes first" {
  source = catalog_of(
    "A,,1,illness;Travel;dentl,,,,,\nB,,2,illness;travel;theft,,,,,",
    "Y,,illness,5\nY,,dental,5",
  )

  expect after("", source).text
    .contains("\nNo loaded policy covers: dental\nNo sample claim needs: dentl, theft, Travel\n")
}

test "unneeded coverages match by how they read, and a policy counts once for each" {
  source = catalog_of(
    "A,,1,Travel;water\u{a0}damage;Theft;theft;THEFT,,,,,\nB,,2,tra\u{200b}vel,,,,,",
    "Quiet,,,\nY,,Water Damage,0",
  )

  expect after("", source).text.lines()[1] == "No sample claim needs: Theft, Travel"
}

test "a long list of unneeded coverages keeps to one line" {
  covers = List.filled_by(40, n => "peril {n}").join(";")
  screen = after("", catalog_of("A,,1,{covers},,,,,", "Quiet,,,")).text
  lines = screen.lines()
  expect lines[1].starts_with("No sample claim needs: peril 0, peril 1, ")
    and lines[1].ends_with("…")
  expect lines[2].contains("1 of 1 policy")
}

const misspelled_surgery = claim_rows.replace("Surgery,illness", "Surgery,ilness")

test "another year's figures come with a warning of a coverage that no policy has" {
  var program = after("{down}{down}", catalog_of(claims: misspelled_surgery))
  expect not program.text.contains("No loaded policy")
  program.press("w")
  expect program.shows("No loaded policy covers: ilness (in Long illness)")
  expect program.shows("Long illness 5,868.00 5 +1,128.00")
  program.press(escape)
  expect not program.text.contains("No loaded policy")
}

test "that warning names the chosen year's coverages first" {
  claims = "{misspelled_surgery}Typical year,Boarding,kennel,90\n"
  var program = after("w", catalog_of(claims: claims))
  expect program.shows("No loaded policy covers: kennel, ilness (in Long illness)")
  program.press("y{down}{down}\r")
  expect program.shows("No loaded policy covers: ilness, kennel (in Typical year)")
  program.press(escape)
  expect program.shows("No loaded policy covers: ilness")
}

test "that warning goes by the years that are out of view too" {
  quiet = List.filled_by(30, n => "Quiet {n},,,\n").join("")
  claims = "{claim_rows}{quiet}Last,,kennel,90\n"
  program = after("w", catalog_of(claims: claims))
  expect program.shows("No loaded policy covers: kennel (in Last)")
  expect program.text.contains("more years left out") and not program.text.contains("\nLast ")
}
