// Checks that an 80 by 24 terminal shows what matters in full, however long the names and amounts
// are. Whether those amounts are right is for screens.tests.
import random { Rng }
import extra/term_ui as ui
import extra/tui { Frame }
import ./app { App }
import ./catalog { Catalog }
import ./chart { Chart }
import ./driver
import ./money { Amount, Money }
import ./policy { Claim, Policy }
import ./samples { catalog_of, one_year }
import ./term { Term, Value }
import ./view
import ./wording { cash }

// It has no digits, so that any word on the screen that has one is a number.
fn random_name(edit rng: Rng, start: Str) -> Text {
  "{start}{[" and so on", " 保险"][rng.below(2)].repeat([0, 1, 2, 6][rng.below(4)])}"
}

fn random_amount(edit rng: Rng, most_digits: Int) -> Amount {
  Money.units(rng.below(Int.pow(10, most_digits - [0, 0, 1, 3][rng.below(4)]) + 1))
}

// Every policy has the first coverage, and none has the second.
fn random_catalog(edit rng: Rng) -> Catalog {
  digits = 4 + rng.below(11)
  coverages = [random_name(edit rng, "fire"), random_name(edit rng, "mold")]
  policies = ["Alder", "Birch", "Cedar"].map(name => Policy {
    name: random_name(edit rng, name),
    insurer: random_name(edit rng, "Acme"),
    premium: random_amount(edit rng, digits),
    covers: [coverages[0]],
    claim_deductible: random_amount(edit rng, digits - 1),
    yearly_deductible: random_amount(edit rng, digits - rng.below(2)),
    customer_percent: 33.33,
    claim_limit: random_amount(edit rng, digits),
    yearly_limit: random_amount(edit rng, digits),
  })

  claims = List.filled_by(3, at => Claim {
    coverage: coverages[if at == 2 { rng.below(2) } else { 0 }],
    amount: Money.units(random_amount(edit rng, digits).units / 3),
    description: random_name(edit rng, "Shed"),
  })

  var source = one_year(policies, claims)
  source.years[0].name = random_name(edit rng, "Year")
  source
}

fn render(edit session: ui.Session, edit state: App) -> Frame {
  session.render((edit provider) => with ui.View = edit provider { view.show(edit state) })
}

data Screen { text: Text, selection: Text }

fn press(edit session: ui.Session, edit state: App, keys: Str) -> Screen {
  session.send_keys(keys, uses_alt: false)
  frame = render(edit session, edit state)
  text = frame.text()
  expect text.words().filter(word => word.contains("…") and word.bytes.any(b => b.is_digit())) == []
  expect_amounts(text, [state.listing.year().claims.sum(loss => loss.amount)])
  Screen { text, selection: ui.highlighted_text(frame) }
}

fn expect_amounts(text: Str, amounts: [Money]) {
  for amount in amounts { expect text.contains(cash(amount.abs())) }
}

fn Screen.check_ranking(self, state: App) {
  (listed, row) = (state.listing, state.selected)
  expect @selection.contains(listed.policy_at(row).name.first_bytes(5))
  expect_amounts(@selection, [listed.rows[row].total])
  if listed.rows[row].rank > 1 {
    expect_amounts(@selection, [listed.rows[row].total - listed.rows[0].total])
  }
}

fn Screen.check_policy(self, state: App) {
  offer = state.listing.policy_at(state.selected)
  claims = state.listing.year().claims
  split = offer.settle(claims)[state.selected_claim]
  expect_amounts(@selection, [claims[state.selected_claim].amount, split.insurer, split.customer()])

  left = offer.left_after(claims, state.selected_claim)
  parts: List<Money> = [split.deductible(), split.share, split.over_limit, left.deductible]
  expect_amounts(@text, parts.filter(part => part > 0))
  expect_amounts(@text, [left.limit else panic("each policy has one")])

  rival = state.listing.best_rival(state.selected) else panic("three are listed")
  for row in [state.selected, rival] {
    cost = state.listing.policy_at(row).breakdown(claims)
    causes = [cost.premium, cost.deductible, cost.share, cost.over_limit, cost.uncovered]
    expect_amounts(@text, causes.filter(cause => cause > 0) + [cost.total()])
  }
}

fn Screen.check_chart(self, shown: Chart) {
  point = shown.point()
  sample = shown.listing.year().claims[shown.varied].amount
  expect_amounts(@text, [shown.sizes.step, sample, point.size, point.total])
  if point.gap() != 0 { expect_amounts(@text, [point.gap()]) }

  best = shown.points[shown.tally().best]
  if best.gap() > 0 and shown.missed_outcome() is none {
    expect_amounts(@text, [best.size, best.gap()])
  }

  expect @text.contains("▲")
}

fn check_screens(edit rng: Rng) {
  var state = App.new(random_catalog(edit rng)), session = ui.Session.new((80, 24))
  (state.selected, state.selected_claim) = (rng.below(3), rng.below(3))

  check_from_ranking(edit session, edit state, ["", "f \r"][rng.below(2)])
}

// Checks the ranking that these keys lead to, and then the selected policy and its chart.
fn check_from_ranking(edit session: ui.Session, edit state: App, keys: Str) {
  ranking = press(edit session, edit state, keys)
  ranking.check_ranking(state)
  opened = press(edit session, edit state, "\r")
  opened.check_policy(state)
  charted = press(edit session, edit state, "\r")
  :chart(shown) = state.screen else panic("there's a claim and a rival")
  charted.check_chart(shown)
}

test "80 by 24 is room enough" (seed: u64) {
  set_time_limit(120s)
  var rng = random.new(seed)
  for _ in 0..10 { check_screens(edit rng) }
}

// Returns none for a share, or for no limit.
fn amount_in(value: Value) -> Money? {
  match value {
    :premium(amount) | :claim_deductible(amount) | :yearly_deductible(amount) => amount
    :claim_limit(limit) | :yearly_limit(limit) => try limit
    :customer_percent(_) => none
  }
}

fn Screen.check_terms(self, state: App) {
  :terms(shown) = state.screen else panic("there's a rival")
  at = state.listing.rows[state.selected].policy
  var values = [state.loaded, state.listing.catalog].flat_map(
    source => Term.all.map(row => row.value_in(source.policies[at]))
  )
  for needed in shown.outlook.needs {
    if needed is :up_to(value) { values.push(value) }
  }

  expect_amounts(@text, values.filter_map(value => amount_in(value)))
  expect Term.all.all(row => @text.contains(row.title))

  placed = shown.outlook.placings[state.listing.year_index]
  expect_amounts(@text, [placed.total, placed.gap])
  expect state.is_typing() or @text.contains("more years left out")
}

test "80 by 24 is room enough for a trial of every term, under a filter and a warning" (seed: u64) {
  set_time_limit(120s)
  var rng = random.new(seed), source = random_catalog(edit rng)
  source.years[0].claims[2].coverage = "mold"
  source.years = List.filled(20, source.years[0])
  var state = App.new(source), session = ui.Session.new((80, 24))
  state.choose_year(rng.below(20))
  _ = press(edit session, edit state, "f \rw")

  digits = [4 + rng.below(11), 14][rng.below(2)]
  for row in Term.all {
    typed = if row is :customer_percent { "12.34" } else { random_amount(edit rng, digits).text() }
    refused = press(edit session, edit state, "\r{typed}x\r")
    refused.check_terms(state)
    expect refused.text.contains("but has to be")
    tried = press(edit session, edit state, "\x7f\r\x1b[B")
    tried.check_terms(state)
  }

  expect not state.on_trial.is_empty()
  check_from_ranking(edit session, edit state, "\x1b")
}

test "the terms and the causes never push the selected claim out of view" (seed: u64) {
  set_time_limit(120s)
  var rng = random.new(seed)
  var state = App.new(random_catalog(edit rng)), session = ui.Session.new((80, 24))
  if each(false, true) { state.try_value(:customer_percent(12.34)) }
  session.send_keys("f \r\r")
  for columns in [40, 41 + rng.below(60)] {
    for rows in 18..30 {
      session.resize((columns, rows))
      expect not ui.highlighted_text(render(edit session, edit state)).is_blank()
    }
  }
}

test "the two columns of causes never have the same heading" {
  stem = "Plan{"x".repeat(each(0..20))}"
  premium = Money.units(Int.pow(10, each(2, 8, 14)))
  policies = [stem, "{stem}{each("", "y", "\u{200b}")}"].map(name => Policy {
    name: "{name}z",
    premium,
    covers: ["fire"],
  })

  var state = App.new(one_year(policies, []))
  var session = ui.Session.new((80, 24))

  lines = press(edit session, edit state, "\r").text.lines().map(line => "{line}")
  first_cause = lines.find_where(line => line.contains("Premium")) else panic("there's a premium")
  headings = lines[first_cause - 1].replace("\u{200b}", "").words().map(word => "{word}")
  expect headings[1] != headings[2]
}

// Files in which `gap` comes between the words of every name. A policy's coverage can't have a
// line break, so it gets `flat_gap`. Both warnings have something to name.
fn spaced_catalog(gap: Str, flat_gap: Str) -> Catalog {
  policies = """
    "Plan~one","Big~firm",1,"house^fire;hail^storm",,,,,
    "Plan~two","Small~firm",2,"house^fire",,,,,
    """
  claims = """
    "Bad~year","Shed~burns","house~fire",50
    "Bad~year",,"black~mold",50
    "Wet~year","Roof~leaks","heavy~rain",50
    """

  catalog_of(policies.replace("~", gap).replace("^", flat_gap), claims.replace("~", gap))
}

fn random_gap(edit rng: Rng, pieces: [Str]) -> Text {
  List.filled_by(1 + rng.below(3), _ => "{pieces[rng.below(pieces.size)]}").join("")
}

const flat_spaces: List<Str> = [" ", "\t", "\u{a0}", "\u{3000}", " \u{200b} "]

const line_breaks: List<Str> = [
  "\n",
  "\r\n",
  "\r",
  "\x0b",
  "\x0c",
  "\u{85}",
  "\u{2028}",
  "\u{2029}",
]

test "whatever parts the words of a name, every screen is as it is with one space" (seed: u64) {
  set_time_limit(120s)
  var rng = random.new(seed)
  gap = random_gap(edit rng, flat_spaces + line_breaks)
  flat_gap = random_gap(edit rng, flat_spaces)
  var odd = driver.after("", spaced_catalog(gap, flat_gap))
  var plain = driver.after("", spaced_catalog(" ", " "))

  // Both pickers, a policy, its chart, what it takes, and a trial that takes it off the list.
  for keys in ["", "y", "\x1bf ", "\r\r", "\r", "\x1bw", "\x1bt", "\x1b"] {
    odd.press(keys)
    plain.press(keys)
    expect render(edit odd.session, edit odd.state).text()
      == render(edit plain.session, edit plain.state).text()
  }
}
