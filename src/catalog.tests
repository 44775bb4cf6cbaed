import unicode
import ./driver { after }
import ./samples

const one_policy = "Basic,Acme,100,fire,,,,,"
const one_claim = "Bad,Shed,fire,50"

// A # stands for the byte E9, which isn't UTF-8.
fn file_of(columns: [Str], rows: Str) -> List<u8> {
  "{columns.join(",")}\n{rows}".bytes.replace("#", [0xe9])
}

fn read_rows(policies: Str, claims: Str) -> Catalog {
  Catalog.read(file_of(policy_columns, policies), file_of(claim_columns, claims))
}

fn mistake_in(policies: Str, claims: Str) -> Text {
  _ = read_rows(policies, claims) catch e {
    return match e {
      BadPolicies(bad) => "policies {bad.mistake.line}: {bad.mistake.message}"
      BadClaims(bad) => "claims {bad.mistake.line}: {bad.mistake.message}"
    }
  }

  "none"
}

test "each column goes to its own term" {
  expect read_rows("Full,Acme,1.50,fire; theft,2,3,4,5,6", one_claim).policies == [
    Policy {
      name: "Full",
      insurer: "Acme",
      premium: 1.50,
      covers: ["fire", "theft"],
      claim_deductible: 2,
      yearly_deductible: 3,
      customer_percent: 4,
      claim_limit: 5,
      yearly_limit: 6,
    },
  ]
}

test "blank terms mean no deductible, no share and no limit" {
  expect read_rows(one_policy, one_claim).policies
    == [Policy { name: "Basic", insurer: "Acme", premium: 100, covers: ["fire"] }]
}

test "a share under 1% is priced if it has its sign, and a bare 1 is 1%" {
  (share, cost) = each(("0.2%", "102.00"), ("1", "110.00"), ("0.00", "100.00"))
  found = read_rows("A,,100,illness,,,{share},,", "Y,,illness,1000")
  expect found.policies[0].yearly_cost(found.years[0].claims).text() == cost
}

test "a year gathers its claims in the file's order, and may have none" {
  years = read_rows(one_policy, "B,,fire,3\nQuiet,,,\nA,,fire,2\nb,Shed,fire,1").years
  expect years.map(year => year.name) == ["B", "Quiet", "A"]
  expect years[1].claims.is_empty()
  expect years[0].claims == [
    Claim { coverage: "fire", amount: 3, description: "fire" },
    Claim { coverage: "fire", amount: 1, description: "Shed" },
  ]
}

test "a coverage matches whatever its case" {
  found = read_rows("A,,1,Dégât;dégât;,,,,,\nB,,1,fire; DÉGÂT,,,,,", "Y,,dégât,50\nY,,flood,7")
  expect found.coverages == ["Dégât", "fire"]
  expect found.policies.map(offer => offer.yearly_cost(found.years[0].claims)) == [8, 8]
}

test "a coverage that was pasted with a no-break space still covers its claim" {
  found = read_rows("A,,1,water\u{a0}damage,,,,,\nB,,2,water damage,,,,,", "Y,,water damage,900")
  expect found.policies.map(offer => offer.yearly_cost(found.years[0].claims)) == [1, 2]
}

test "coverages on two lines of one cell aren't taken for one coverage" {
  expect mistake_in("A,,1,\"fire\ntheft\",,,,,", one_claim)
    == "policies 2: covers needs a semicolon between coverages, not a line break"
}

// What web pages and word processors leave between words, and what they leave unseen anywhere.
const spaces: [Str] = [" ", "  ", "\t", "\u{a0}", "\u{202f}", "\u{3000}"]
const unseen: [Str] = ["", "\u{ad}", "\u{200b}", "\u{200e}", "\u{2060}", "\u{feff}"]

test "names that read the same are the same, in every column that has one" {
  var pieces: List<Text> = ["", " ", "o", "n", each(spaces), "c", "e", "\u{301}", " ", ""]
  pieces[each(0..pieces.size)].add(each(unseen))
  (plain, pasted) = ("on cé", pieces.join(""))

  found =
    read_rows("A,,1,{plain},,,,,\nB,,2,{pasted},,,,,", "{plain},,{plain},50\n{pasted},,{pasted},50")
  expect found.coverages.size == 1 and found.years.map(year => year.claims.size) == [2]
  expect found.policies.map(offer => offer.yearly_cost(found.years[0].claims)) == [1, 2]
  expect mistake_in("{plain},{plain},1,fire,,,,,\n{pasted},{pasted},1,fire,,,,,", one_claim)
    .starts_with("policies 3: this insurer already has")
}

test "names that read differently stay apart" {
  found = read_rows("A,,1,on cé,,,,,", "Y,,{each("oncé", "on ce", "on-cé", "o ncé")},50")
  expect found.policies[0].yearly_cost(found.years[0].claims) == 51
}

test "a line break in a list of coverages needs a semicolon beside it" {
  line_break = each("\n", "\r\n", "\r", "\x0b", "\x0c", "\u{85}", "\u{2028}", "\u{2029}")
  expect read_rows("A,,1,\"fire;{line_break}theft{line_break}\",,,,,", one_claim).coverages
    == ["fire", "theft"]
  expect mistake_in("A,,1,\"fire{line_break}theft\",,,,,", one_claim).ends_with("not a line break")
}

test "a mistake in a policy is reported with its line" {
  (rows, expected) = each(
    ("", "1: there are no policies"),
    (",Acme,1,fire,,,,,", "2: policy is blank"),
    ("A,Acme,,fire,,,,,", "2: premium is blank"),
    ("A,Acme,1,;,,,,,", "2: covers is blank"),
    (`A,Acme,1,"fire,theft",,,,,`, "2: covers needs a semicolon between coverages, not a comma"),
    (
      "A,X,1,fire,,,,,\nA,Y,1,fire,,,,,\na,x,2,fire,,,,,",
      "4: this insurer already has a policy named a",
    ),
  )

  expect mistake_in(rows, one_claim) == "policies {expected}"
}

test "a mistake in a claim is reported with its line" {
  (rows, expected) = each(
    ("", "1: there are no sample years"),
    (",Shed,fire,5", "2: year is blank"),
    ("Y,Shed,,", "2: coverage is blank"),
    ("Y,,fire,", "2: amount is blank"),
    ("Y,,fire;theft,5", "2: a claim has only one coverage"),
    (
      "Y,,fire,1000000000000\nZ,,fire,1\nY,,fire,0.01",
      "4: this year's claims add up to over 1,000,000,000,000.00",
    ),
  )

  expect mistake_in(one_policy, rows) == "claims {expected}"
}

// A row with each kind of mistake.
const bad_policies: [Str] = ["B,,x,fire,,,,,", "B,,1,fire", `B",,1,fire,,,,,`, "Caf#,,1,fire,,,,,"]
const bad_claims: [Str] = ["Y,,fire,x", "Y,,fire", `Y",,fire,1`, "Y,Caf#,fire,1", "Y,,fire,1#000"]

test "of two bad policies, the first is reported" {
  (first, second) = (each(bad_policies), each(bad_policies))
  alone = mistake_in("{one_policy}\n{first}", one_claim)
  expect alone.starts_with("policies 3: ")
  expect mistake_in("{one_policy}\n{first}\n{second}", one_claim) == alone
}

test "of two bad claims, the first is reported" {
  (first, second) = (each(bad_claims), each(bad_claims))
  alone = mistake_in(one_policy, "{one_claim}\n{first}")
  expect alone.starts_with("claims 3: ") and alone.contains("UTF-8") == first.has('#')
  expect mistake_in(one_policy, "{one_claim}\n{first}\n{second}") == alone
}

test "a row that runs on is reported ahead of any mistake in its cells, and after an earlier one" {
  first = each(`Y,",fire,1`, `",,fire,1`, `#,",fire,1`, `,",fire,1,`)
  last = each(`Y,",fire,x`, `Y,,",1`, `Y,",fire,1,`, `Y,",#,1`, `Y,",5" fire,1`, `Y,"Shed",fire,1`)
  expect mistake_in(one_policy, "{one_claim}\n{first}\n{last}")
    == "claims 3: this row runs on into another, so check its quotation marks"
  expect mistake_in(one_policy, "{each(bad_claims)}\n{first}\n{last}").starts_with("claims 2: ")
}

test "a cell of two lines loads, if one of them has too few commas to be a row" {
  screen = after("", samples.edited("Checkup", "\"Exam, shots, tags,\nand nails\"")).text
  expect screen.contains("Typical year: 4 claims")
  expect screen.contains("1 Everyday Northpaw 420.00 211.15 631.15")
}

test "headings that run on over every row leave nothing to load" {
  claims = "{claim_columns.join(",")},\"\n{one_claim},\n\",Shed,fire,50,"
  expect Catalog.read(file_of(policy_columns, one_policy), claims) fails BadClaims { .. }
}

test "a quotation mark that's never closed is reported as that" {
  expect mistake_in(one_policy, "Y,\",fire,1\n{one_claim}") == "claims 2: a quote isn't closed"
}

test "a number that can't be read never passes for a blank, in any column" {
  cell = each("none", "-", "-1", "1.500", "1 000", `"1,5"`, "1e3", "١٢", "1000000000000.01")
  at = each(2, 4, 5, 6, 7, 8)
  var cells: List<Text> = ["B", "", "1", "fire", "", "", "", "", ""]
  cells[at] = cell
  expect mistake_in("{one_policy}\n\n{cells.join(",")}", one_claim)
    .starts_with("policies 4: {policy_columns[at]} is ")
  expect mistake_in(one_policy, "{one_claim}\n\nY,,fire,{cell}").starts_with("claims 4: amount is ")
}

test "a number with an invisible character in it is refused" {
  cell = each("2500\u{200b}", "\u{200b}2500", "25\u{ad}00")
  expect mistake_in("A,,1,fire,,,,{cell},", one_claim)
    .starts_with("policies 2: claim_limit is \"{cell}\"")
}

// Every character that Unicode calls a space, or says is drawn as nothing.
fn blank_chars() -> List<Char> {
  var found = List<Char>()
  for code in 0..0xf_0000 {
    if Char.of(u32(code)) is some(char)
        and (char.is_space() or unicode.is_default_ignorable(char)) {
      found.push(char)
    }
  }

  found
}

const blanks: List<Char> = blank_chars()

// Most of those are reserved codes, so the early ones are chosen more often.
fn blank_text(picks: [u16]) -> Text {
  picks.map(pick => "{blanks[pick / 2 % if pick % 2 == 0 { 100 } else { blanks.size }]}").join("")
}

// What the files load as, or else their mistake.
fn outcome(policies: Str, claims: Str) -> (Catalog?, Text) {
  loaded: Catalog? = some(read_rows(policies, claims)) catch _ { none }
  (loaded, mistake_in(policies, claims))
}

test "whatever looks blank is read just as if it were empty, wherever it is" (picks: [u16; 3]) {
  blank = blank_text(picks[..1 + picks[0] % 3])
  policy: List<Text> = ["B", "Acme", "1", "fire", "2", "3", "4", "5", "6"]
  loss: List<Text> = ["Y", "Shed", "fire", "7"]

  // Each ~ is to be blank.
  policies = with_each_cell_marked(policy)
    + ["B,,1,\"fire;~\",,,,,", "B,,1,\"~;fire;~;flood\",,,,,", "B,,1,\"~;~\",,,,,"]
  claims = with_each_cell_marked(loss) + [`Y,"~","~","~"`]
  for row in policies {
    expect outcome(row.replace("~", blank), one_claim) == outcome(row.replace("~", ""), one_claim)
  }

  for row in claims {
    expect outcome(one_policy, row.replace("~", blank)) == outcome(one_policy, row.replace("~", ""))
  }

  for term in Term.all {
    expect (some(term.read_typed(blank)) catch _ { none })
      == (some(term.read_typed("")) catch _ { none })
  }
}

// Returns a row for each cell, with "~" in its place, and one with that in every cell.
fn with_each_cell_marked(cells: [Text]) -> List<Text> {
  var rows: List<Text> = [cells.map(_ => `"~"`).join(",")]
  for at in 0..cells.size {
    var marked = copy cells
    marked[at] = `"~"`
    rows.push(marked.join(","))
  }

  rows
}
