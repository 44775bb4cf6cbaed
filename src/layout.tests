// Checks that an 80 by 24 terminal shows what matters in full, however long the names and amounts
// are. Whether those amounts are right is for walks.tests.
import random { Rng }
import ./catalog { Catalog }
import ./driver { Program, after, backspace, down, escape }
import ./money { Amount, Money }
import ./policy { Claim, Policy }
import ./samples { one_year }
import ./term { Term, Value }
import ./wording { cash }

// It has no digits, so that any word on the screen that has one is a number.
fn random_name(edit rng: Rng, start: Str) -> Text {
  "{start}{[" and so on", " 保险"][rng.below(2)].repeat([0, 1, 2, 6][rng.below(4)])}"
}

fn random_amount(edit rng: Rng, most_digits: Int) -> Amount {
  Money.units(rng.below(Int.pow(10, most_digits - [0, 0, 1, 3][rng.below(4)]) + 1))
}

// Every policy has the first coverage, and none has the second.
fn random_catalog(edit rng: Rng) -> Catalog {
  digits = 4 + rng.below(11)
  coverages = [random_name(edit rng, "fire"), random_name(edit rng, "mold")]
  policies = ["Alder", "Birch", "Cedar"].map(name => Policy {
    name: random_name(edit rng, name),
    insurer: random_name(edit rng, "Acme"),
    premium: random_amount(edit rng, digits),
    covers: [coverages[0]],
    claim_deductible: random_amount(edit rng, digits - 1),
    yearly_deductible: random_amount(edit rng, digits - rng.below(2)),
    customer_percent: 33.33,
    claim_limit: random_amount(edit rng, digits),
    yearly_limit: random_amount(edit rng, digits),
  })

  claims = List.filled_by(3, at => Claim {
    coverage: coverages[if at == 2 { rng.below(2) } else { 0 }],
    amount: Money.units(random_amount(edit rng, digits).units / 3),
    description: random_name(edit rng, "Shed"),
  })

  var source = one_year(policies, claims)
  source.years[0].name = random_name(edit rng, "Year")
  source
}

// Whichever screen the keys lead to has to cut no number, and have the year's losses.
fn Program.press_and_check(edit self, keys: Str) {
  @press(keys)
  expect @text.words().filter(word => word.contains("…") and word.bytes.any(b => b.is_digit()))
    == []
  expect_amounts(@text, [@state.listing.year().claims.sum(loss => loss.amount)])
}

fn expect_amounts(text: Str, amounts: [Money]) {
  for amount in amounts { expect text.contains(cash(amount.abs())) }
}

fn Program.check_ranking(self) {
  (listed, row) = (@state.listing, @state.listed_row())
  expect @selection.contains(listed.policy_at(row).name.first_bytes(5))
  expect_amounts(@selection, [listed.rows[row].total])
  if listed.rows[row].rank > 1 {
    expect_amounts(@selection, [listed.rows[row].total - listed.rows[0].total])
  }
}

fn Program.check_policy(self) {
  offer = @state.listing.policy_at(@state.listed_row())
  claims = @state.listing.year().claims
  split = offer.settle(claims)[@state.selected_claim]
  expect_amounts(@selection, [
    claims[@state.selected_claim].amount,
    split.insurer,
    split.customer(),
  ])

  left = offer.left_after(claims, @state.selected_claim)
  parts: List<Money> = [split.deductible(), split.share, split.over_limit, left.deductible]
  expect_amounts(@text, parts.filter(part => part > 0))
  expect_amounts(@text, [left.limit else panic("each policy has one")])

  rival = @state.listing.best_rival(@state.listed_row()) else panic("three are listed")
  for row in [@state.listed_row(), rival] {
    cost = @state.listing.policy_at(row).breakdown(claims)
    causes = [cost.premium, cost.deductible, cost.share, cost.over_limit, cost.uncovered]
    expect_amounts(@text, causes.filter(cause => cause > 0) + [cost.total()])
  }
}

fn Program.check_chart(self) {
  :chart(shown) = @state.screen else panic("there's a claim and a rival")
  point = shown.point()
  sample = shown.listing.year().claims[shown.varied].amount
  expect_amounts(@text, [shown.sizes.step, sample, point.size, point.total])
  if point.gap() != 0 { expect_amounts(@text, [point.gap()]) }

  best = shown.points[shown.tally().best]
  if best.gap() > 0 and shown.missed_outcome() is none {
    expect_amounts(@text, [best.size, best.gap()])
  }

  expect @text.contains("▲")
}

fn check_screens(edit rng: Rng) {
  var program = after("", random_catalog(edit rng))
  program.state.select_row(rng.below(3))
  program.state.selected_claim = rng.below(3)

  program.check_from_ranking(["", "f \r"][rng.below(2)])
}

// Checks the ranking that these keys lead to, and then the selected policy and its chart.
fn Program.check_from_ranking(edit self, keys: Str) {
  @press_and_check(keys)
  @check_ranking()
  @press_and_check("\r")
  @check_policy()
  @press_and_check("\r")
  @check_chart()
}

test "80 by 24 is room enough" (seed: u64) {
  set_time_limit(120s)
  var rng = random.new(seed)
  for _ in 0..10 { check_screens(edit rng) }
}

// Returns none for a share, or for no limit.
fn amount_in(value: Value) -> Money? {
  match value {
    :premium(amount) | :claim_deductible(amount) | :yearly_deductible(amount) => amount
    :claim_limit(limit) | :yearly_limit(limit) => try limit
    :customer_percent(_) => none
  }
}

fn Program.check_outlook(self) {
  :outlook(shown) = @state.screen else panic("there's a rival")
  at = @state.selected_policy()
  var values = [@state.loaded, @state.listing.catalog].flat_map(
    source => Term.all.map(row => row.value_in(source.policies[at]))
  )
  for needed in shown.outlook.needs {
    if needed is :up_to(value) { values.push(value) }
  }

  expect_amounts(@text, values.filter_map(value => amount_in(value)))
  expect Term.all.all(row => @text.contains(row.title))

  placed = shown.outlook.placings[@state.listing.year_index]
  expect_amounts(@text, [placed.total, placed.gap])
  expect @state.is_typing() or @text.contains("more years left out")
}

test "80 by 24 is room enough for a trial of every term, under a filter and a warning" (seed: u64) {
  set_time_limit(120s)
  var rng = random.new(seed), source = random_catalog(edit rng)
  source.years[0].claims[2].coverage = "mold"
  source.years = List.filled(20, source.years[0])
  var program = after("", source)
  program.state.choose_year(rng.below(20))
  program.press_and_check("f \rw")

  digits = [4 + rng.below(11), 14][rng.below(2)]
  for row in Term.all {
    typed = if row is :customer_percent { "12.34" } else { random_amount(edit rng, digits).text() }
    program.press_and_check("\r{typed}x\r")
    program.check_outlook()
    expect program.text.contains("but has to be")
    program.press_and_check("{backspace}\r{down}")
    program.check_outlook()
  }

  expect not program.state.on_trial.is_empty()
  program.check_from_ranking(escape)
}

test "the terms and the causes never push the selected claim out of view" (seed: u64) {
  set_time_limit(120s)
  var rng = random.new(seed)
  var program = after("", random_catalog(edit rng))
  if each(false, true) { program.state.try_value(:customer_percent(12.34)) }
  program.press("f \r\r")
  for columns in [40, 41 + rng.below(60)] {
    for rows in 18..30 {
      program.resize((columns, rows))
      expect not program.selection.is_blank()
    }
  }
}

test "the two columns of causes never have the same heading" {
  stem = "Plan{"x".repeat(each(0..20))}"
  premium = Money.units(Int.pow(10, each(2, 8, 14)))
  policies = [stem, "{stem}{each("", "y", "\u{200b}")}"].map(name => Policy {
    name: "{name}z",
    premium,
    covers: ["fire"],
  })

  var program = after("", one_year(policies, []))
  program.press_and_check("\r")

  lines = program.text.lines().map(line => "{line}")
  first_cause = lines.find_where(line => line.contains("Premium")) else panic("there's a premium")
  headings = lines[first_cause - 1].replace("\u{200b}", "").words().map(word => "{word}")
  expect headings[0] != headings[1]
}
