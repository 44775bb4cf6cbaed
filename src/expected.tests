// What each of the four screens has to show, worked out from model.tests. It takes no figure and no
// wording from the program's code.
import ./catalog { Catalog }
import ./driver { Program, after }
import ./model { Ledger, Loss, Peril, Plan, Window, cash }

// Expects these whole lines, one under another. Unlike `shows`, a failure prints the screen.
fn Program.expect_lines(self, lines: [Text]) {
  expect "\n{@text}\n".contains("\n{lines.join("\n")}\n")
}

// The files, and what the user has chosen so far.
pub data Visit {
  // With any terms and coverages that are being tried.
  plans: List<Plan>,
  // The plans as they were loaded, once anything has been tried.
  loaded: List<Plan>? = none,
  years: List<List<Loss>>,
  year: Int = 0,
  ticked: List<Peril> = [],
  row: Int = 0,
  // The name of the open plan, while it lacks a ticked peril.
  unlisted: Text? = none,
  loss: Int = 0,
}

// The screen is large enough for any amount.
pub fn Visit.start(self) -> Program {
  source = Catalog.read(model.policies_csv(@plans), model.claims_csv(@years))
  after("", source, size: (140, 32))
}

pub fn Visit.losses(self) -> [Loss] { @years[@year] }

pub fn Visit.listed(self) -> List<Plan> { model.ranked(@plans, @ticked, @losses()) }

pub fn Visit.in_file(self) -> List<Plan> { @loaded else @plans }

// The position among all plans of the one that's open.
pub fn Visit.open_at(self) -> Int {
  name = @unlisted else @listed()[@row].name
  @plans.find_where(plan => plan.name == name) else panic("it's one of them")
}

pub fn Visit.has_rival(self) -> Bool { @unlisted is none and @listed().size >= 2 }

pub fn Visit.as_loaded(self, plan: Plan) -> Plan {
  @in_file().first_where(other => other.name == plan.name) else panic("it was loaded")
}

fn rank_of(cost: Int, costs: [Int]) -> Int { 1 + costs.count(other => other < cost) }

fn signed(cents: Int) -> Text { "{["-", "", "+"][cents.sign() + 1]}{cash(cents.abs())}" }

// The first of the cheapest rows but this one.
fn rival_of(row: Int, costs: [Int]) -> Int {
  others = List.filled_by(costs.size, at => (costs[at], at)).filter(pair => pair.1 != row)
  others.sorted()[0].1
}

fn versus(listed: [Plan], row: Int, costs: [Int]) -> Text {
  rival = rival_of(row, costs)
  gap = costs[row] - costs[rival]
  match gap.sign() {
    0 => "the same as {listed[rival].name}"
    1 => "{cash(gap)} more than {listed[rival].name}"
    else => "{cash(-gap)} less than {listed[rival].name}"
  }
}

// A screen has to warn of every year that it has figures for.
fn Visit.unknown_perils(self, has_every_year: Bool) -> List<Text> {
  chosen = model.unknown(@in_file(), @losses())
  var names = chosen.map(peril => "{peril.name}")
  if not has_every_year { return names }

  for peril in model.unknown(@in_file(), @years.flat_map(losses => losses)) {
    first = @years.find_where(losses => losses.any(loss => loss.peril == peril))
      else panic("some year has it")
    if not chosen.has(peril) { names.push("{peril.name} (in Y{first})") }
  }

  names
}

type Screen = ranking | policy | chart | outlook

fn Visit.check_heading(self, screen: Screen, program: Program) {
  lost = cash(@losses().sum(loss => loss.cents))
  var lines: List<Text> = [
    match @losses().size {
      0 => "Y{@year}: no losses"
      1 => "Y{@year}: 1 claim, {lost} in losses"
      else => "Y{@year}: {@losses().size} claims, {lost} in losses"
    },
  ]

  tried = @plans.filter(plan => plan.differs_from(@as_loaded(plan))).map(plan => plan.name)
  if not tried.is_empty() {
    lines.insert(0, "Trying other terms for: {tried.join(", ")}")
  }

  expect program.text.lines()[0] == lines[0]

  if not @ticked.is_empty() {
    lines.push("Must cover: {@ticked.map(peril => peril.name).join(", ")}")
  }

  unknown = @unknown_perils(has_every_year: screen is :outlook)
  if unknown.is_empty() {
    expect not program.text.contains("No loaded policy")
  } else {
    lines.push("No loaded policy covers: {unknown.join(", ")}")
  }

  unneeded: List<Peril> = if screen is :ranking { model.unneeded(@in_file(), @years) } else { [] }
  if unneeded.is_empty() {
    expect not program.text.contains("No sample claim")
  } else {
    lines.push("No sample claim needs: {unneeded.map(peril => peril.name).join(", ")}")
  }

  program.expect_lines(lines)
}

pub fn Visit.check_ranking(self, program: Program) {
  @check_heading(:ranking, program)
  listed = @listed()
  title = "{listed.size} of {@plans.size} policies"
  if listed.is_empty() {
    return program.expect_lines([
      title,
      "No policy covers all of those. Press f to change the filter.",
    ])
  }

  costs = listed.map(plan => plan.cost(@losses()))
  var rows = List<Text>()
  for at, plan in listed {
    cost = costs[at]
    mark = if costs.count(other => other == cost) > 1 { "=" } else { "" }
    behind = if cost == costs[0] { "cheapest" } else { signed(cost - costs[0]) }
    amounts = "{cash(plan.premium)} {cash(cost - plan.premium)} {cash(cost)}"
    rows.push("{mark}{rank_of(cost, costs)} {plan.name} {amounts} {behind}")
  }

  headings: List<Text> = [title, "Rank Policy Insurer Premium On claims Yearly cost vs. best"]
  program.expect_lines(headings + rows + [""])
  expect program.selection == rows[@row]
  program.expect_lines(["{listed[@row].name} covers {listed[@row].covers_text()}"])
}

fn causes(plan: Plan, losses: [Loss]) -> List<(Text, Int)> {
  sums = plan.ledger(losses)
  [
    ("Premium", plan.premium),
    ("Deductibles", sums.deductibles()),
    ("Customer's share", sums.share),
    ("Over the limit", sums.over_limit()),
    ("Not covered", sums.uncovered),
    ("Yearly cost", plan.cost(losses)),
  ]
}

pub fn Visit.check_policy(self, program: Program) {
  @check_heading(:policy, program)
  listed = @listed()
  costs = listed.map(plan => plan.cost(@losses()))
  opened = @plans[@open_at()]
  var compared: List<Plan> = [opened]
  var verdict = "The only policy listed, so there's no rival to chart it against"
  if @unlisted is not none {
    lacking = @ticked.filter(peril => not opened.covers.has(peril)).map(peril => peril.name)
    verdict = "Not ranked, since the filter needs {lacking.join(", ")}"
  } else if listed.size > 1 {
    compared.push(listed[rival_of(@row, costs)])
    verdict = "Rank {rank_of(costs[@row], costs)} of {listed.size}: {versus(listed, @row, costs)}"
  }

  program.expect_lines([opened.name, verdict, "Covers {opened.covers_text()}"])

  columns = compared.map(plan => causes(plan, @losses()))
  var lines: List<Text> = [compared.map(plan => plan.name).join(" ")]
  if compared.size == 2 { lines[0].add(" Difference") }
  for at, (title, _) in columns[0] {
    amounts = columns.map(column => column[at].1)
    if amounts.sum() == 0 and title != "Yearly cost" { continue }

    var cells = amounts.map(amount => cash(amount))
    if amounts is [own, theirs] { cells.push(signed(own - theirs)) }
    lines.push("{title} {cells.join(" ")}")
  }

  program.expect_lines(lines + [""])
  @check_claims(opened, program)
}

fn Visit.check_claims(self, plan: Plan, program: Program) {
  losses = @losses()
  if losses.is_empty() {
    return program.expect_lines(["This year has no claims, so only the premium counts."])
  }

  ledgers = List.filled_by(losses.size + 1, count => plan.ledger(losses[..count]))
  var rows: List<Text> = ["Claim Coverage Loss Insurer pays Customer pays"]
  for at, loss in losses {
    paid = ledgers[at + 1].paid - ledgers[at].paid
    rows.push("L{at} {loss.peril.name} {cash(loss.cents)} {cash(paid)} {cash(loss.cents - paid)}")
  }

  program.expect_lines(rows + [""])
  expect program.selection == rows[@loss + 1]
  program.expect_lines([
    customer_pays(ledgers[@loss], ledgers[@loss + 1]),
    left_over(plan, ledgers[@loss + 1]),
  ])
}

fn customer_pays(before: Ledger, now: Ledger) -> Text {
  parts: List<Text> = [
    "{cash(now.uncovered - before.uncovered)} not covered",
    "{cash(now.deductibles() - before.deductibles())} deductible",
    "{cash(now.share - before.share)} share",
    "{cash(now.over_limit() - before.over_limit())} over the limit",
  ]

  paid = parts.filter(part => not part.starts_with("0.00"))
  "Customer pays: {if paid.is_empty() { "nothing" } else { paid.join(" + ") }}"
}

fn left_over(plan: Plan, used: Ledger) -> Text {
  deductible = "{cash(plan.yearly_deductible - used.yearly_deductible)} of the deductible"
  match (plan.yearly_deductible, plan.yearly_limit.map(limit => cash(limit - used.paid))) {
    (0, none) => "Nothing carries on to the next claim."
    (_, none) => "Left for the year: {deductible}"
    (0, some(limit)) => "Left for the year: {limit} of the limit"
    (_, some(limit)) => "Left for the year: {deductible}, {limit} of the limit"
  }
}

const term_titles: [Str] = [
  "Premium",
  "Deductible per claim",
  "Yearly deductible",
  "Customer's share",
  "Limit per claim",
  "Yearly limit",
]

pub fn Visit.check_outlook(self, selected: Int, program: Program) {
  @check_heading(:outlook, program)
  listed = @listed()
  plan = listed[@row]
  rows = List.filled_by(6, row => {
    (value, was) = (plan.terms()[row], @as_loaded(plan).terms()[row])
    note = if value == was { "" } else { " (loaded {model.term_text(row, was)})" }
    needed = model.need(listed, @row, @losses(), row)
    "{term_titles[row]} {model.term_text(row, value)}{note} {needed}"
  })

  var years: List<Text> = ["", "Sample year Yearly cost Rank vs. best rival"]
  for year, losses in @years {
    costs = listed.map(other => other.cost(losses))
    cost = costs[@row]
    mark = if costs.count(other => other == cost) > 1 { "=" } else { "" }
    gap = cost - costs[rival_of(@row, costs)]
    years.push("Y{year} {cash(cost)} {mark}{rank_of(cost, costs)} {signed(gap)}")
  }

  headings: List<Text> = ["What it takes for {plan.name} to win", "Term Value To win"]
  program.expect_lines(headings + rows + years + [""])
  expect program.selection == rows[selected]
}

// What each listed policy costs at each of the window's sizes.
fn Visit.costs_across(self, window: Window) -> List<List<Int>> {
  listed = @listed()
  var losses = copy @losses()
  List.filled_by(51, at => {
    losses[@loss].cents = window.size_at(at)
    listed.map(plan => plan.cost(losses))
  })
}

pub data Stretch { from: Int, to: Int, winners: Text }

fn Stretch.line(self) -> Text { "{cash(@from)} {cash(@to)} {@winners}" }

pub fn Visit.stretches(self, window: Window) -> List<Stretch> {
  listed = @listed()
  var found = List<Stretch>()
  for at, costs in @costs_across(window) {
    var names = List<Text>()
    for row, cost in costs {
      if rank_of(cost, costs) == 1 { names.push(listed[row].name) }
    }

    winners = if names is [name] { name } else { "Tie of {names.size}: {names.join(", ")}" }
    size = window.size_at(at)
    if edit found.last() is some(last) and last.winners == winners {
      last.to = size
    } else {
      found.push(Stretch { from: size, to: size, winners })
    }
  }

  found
}

pub fn Visit.first_window(self) -> Window { Window.first(@listed(), @row, @losses(), @loss) }

// Goes to the start of the next stretch or the one before, if there is one.
pub fn Visit.jump(self, edit window: Window, by: Int) {
  stretches = @stretches(window)
  current = stretches.count(stretch => stretch.to < window.cursor)
  if stretches.get(current + by) is some(stretch) { window.cursor = stretch.from }
}

pub fn Visit.check_chart(self, window: Window, program: Program) {
  @check_heading(:chart, program)
  listed = @listed()
  across = @costs_across(window)
  gaps = across.map(costs => costs[@row] - costs[rival_of(@row, costs)])
  varied = @losses()[@loss]
  sample = "{varied.peril.name}, {cash(varied.cents)} in the sample"
  ranked = listed.map(plan => plan.cost(@losses()))
  program.expect_lines([
    "When {listed[@row].name} wins",
    summary(window, gaps, ranked[@row] - ranked[rival_of(@row, ranked)]),
    "Steps of {cash(window.step)} in L{@loss} ({sample})",
  ])

  cursor = (window.cursor - window.start) / window.step
  program.expect_bars(gaps, cursor)
  here = across[cursor]
  outcome = "costs {cash(here[@row])}, rank {rank_of(here[@row], here)}"
  program.expect_lines(["At {cash(window.cursor)}: {outcome}, {versus(listed, @row, here)}"])
  program.expect_stretches(@stretches(window), window.cursor)
}

// A chart never makes a policy out to be worse than the ranking has found it.
fn summary(window: Window, gaps: [Int], ranked_gap: Int) -> Text {
  least = gaps.sorted()[0]
  closest = window.size_at(gaps.find(least) else panic("it's one of them"))
  match (gaps.count(gap => gap < 0), gaps.count(gap => gap == 0)) {
    (0, 0) if ranked_gap < 0 => "Wins at none of these sizes, but wins in the sample"
    (0, 0) if ranked_gap == 0 => "Wins at none of these sizes, but ties in the sample"
    (0, ties) if ranked_gap < 0 =>
      "Wins at 0 of these 51 sizes, and ties at {ties}, but wins in the sample"
    (0, 0) => "Wins at none of these sizes. It's closest at {cash(closest)}, {cash(least)} behind."
    (wins, 0) => "Wins at {wins} of these 51 sizes"
    (wins, ties) => "Wins at {wins} of these 51 sizes, and ties at {ties}"
  }
}

// Expects a bar above the line at each win, one below it at each loss, and no others.
fn Program.expect_bars(self, gaps: [Int], cursor: Int) {
  cells = @drawn().lines().map(line => line.char_list())
  zero = @text.lines().find_where(line => line.words().first() == "tie")
    else panic("there's no line for ties")
  first = cells[zero].find_where(cell => cell is '─' | '=') else panic("the line is empty")
  width = cells[zero].count(cell => cell is '─' | '=') / gaps.size
  marks = cells.first_where(line => line.has('▲')) else panic("there's no cursor")
  expect marks.find('▲') == first + cursor * width
  for at, gap in gaps {
    column = first + at * width
    expect (cells[zero - 1][column] is '█' | '▄') == (gap < 0)
    expect (cells[zero][column] == '=') == (gap == 0)
    expect (cells[zero + 1][column] is '█' | '▀') == (gap > 0)
  }
}

// The table has room for five, and may have scrolled.
fn Program.expect_stretches(self, stretches: [Stretch], cursor: Int) {
  lines = stretches.map(stretch => stretch.line())
  expect @selection == lines[stretches.count(stretch => stretch.to < cursor)]

  top = lines.find_where(line => @text.contains("\n{line}\n")) else panic("one is selected")
  headings: List<Text> = ["From To Cheapest at these steps"]
  @expect_lines(headings + lines[top..top + min(lines.size, 5)] + [""])
}
