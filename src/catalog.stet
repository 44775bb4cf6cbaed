// The policies and the sample years, as read from their two files.
import ./cell { Refusal }
import ./money { Money, max_amount }
import ./naming { has_line_break, looks_blank, name_key, one_line }
import ./policy { Claim, Policy }
import ./sheet { Mistake, Row }
import ./term { Term }

pub data Year { name: Text, claims: List<Claim> = [] }

// `coverages` has each one that some policy was loaded with, in the order that they first appear.
pub data Catalog { policies: List<Policy>, coverages: List<Text>, years: List<Year> }
  where policies.size > 0 and years.size > 0

const policy_columns: [Str] = [
  "policy", "insurer", "premium", "covers", "claim_deductible", "yearly_deductible",
  "customer_percent", "claim_limit", "yearly_limit",
]

const claim_columns: [Str] = ["year", "description", "coverage", "amount"]

pub data BadPolicies { mistake: Mistake }
pub data BadClaims { mistake: Mistake }

pub fn Catalog.read(policies_csv: [u8], claims_csv: [u8]) -> Catalog {
  var spellings = Spellings {}
  policies = read_policies(policies_csv, edit spellings) catch mistake {
    fail BadPolicies { mistake }
  }

  coverages = spellings.by_key.values()
  years = read_years(claims_csv, edit spellings) catch mistake { fail BadClaims { mistake } }
  Catalog { policies, coverages, years }
}

// Gives each coverage the spelling that it first had, so that the rest of the program can use `==`.
type Spellings { by_key: Map<Text, Text> = Map() }

fn Spellings.first(edit self, name: Str) -> Text {
  @by_key.get_or_insert_by(name_key(name), () => one_line(name))
}

fn read_policies(file: [u8], edit spellings: Spellings) -> List<Policy> {
  var policies = List<Policy>(), seen = Set<(Text, Text)>()
  sheet.each_row(file, policy_columns, row => {
    found = read_policy(row, edit spellings)
    if not seen.add((name_key(found.name), name_key(found.insurer))) {
      fail Refusal { message: "this insurer already has a policy named {row.cell("policy").text}" }
    }

    policies.push(found)
  })

  if policies.is_empty() { fail Mistake { line: 1, message: "there are no policies" } }
  policies
}

fn read_policy(row: Row, edit spellings: Spellings) -> Policy {
  var covers = List<Text>()
  for name in row.cell("covers").text.split(';') {
    if looks_blank(name) { continue }

    if name.has(',') {
      fail Refusal { message: "covers needs a semicolon between coverages, not a comma" }
    }

    if has_line_break(name) {
      fail Refusal { message: "covers needs a semicolon between coverages, not a line break" }
    }

    covers.push_unique(spellings.first(name))
  }

  if covers.is_empty() { fail Refusal { message: "covers is blank" } }

  var offer = Policy {
    name: one_line(row.cell("policy").filled_text()),
    insurer: one_line(row.cell("insurer").text),
    covers,
  }

  for column in Term.all { offer = column.read(row.cell(column.name)).applied_to(offer) }
  offer
}

fn read_years(file: [u8], edit spellings: Spellings) -> List<Year> {
  var years = Map<Text, Year>(), totals = Map<Text, Money>()
  sheet.each_row(file, claim_columns, row => {
    name = row.cell("year").filled_text()
    key = name_key(name)
    edit year = years.get_or_insert_by(key, () => Year { name: one_line(name) })
    loss = read_claim(row, edit spellings) else return

    // This keeps every total that's worked out from the year far from overflowing.
    edit total = totals.get_or_insert(key, 0)
    total += loss.amount
    if total > max_amount {
      fail Refusal {
        message: "this year's claims add up to over {max_amount.text().with_commas()}",
      }
    }

    year.claims.push(loss)
  })

  if years.is_empty() {
    fail Mistake { line: 1, message: "there are no sample years" }
  }

  years.values()
}

// Returns none for a row that only names a year, which is how a year without claims is written.
fn read_claim(row: Row, edit spellings: Spellings) -> Claim? {
  if claim_columns.all(column => column == "year" or row.cell(column).is_blank()) { return none }

  coverage = spellings.first(row.cell("coverage").filled_text())
  if coverage.has(';') { fail Refusal { message: "a claim has only one coverage" } }

  description = if row.cell("description").is_blank() {
    coverage
  } else {
    one_line(row.cell("description").text)
  }

  Claim { coverage, amount: row.cell("amount").amount(), description }
}
