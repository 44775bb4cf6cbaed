// Presses random keys over random files, and after each one compares the screen with what the plain
// model says that it has to show.
import random { Rng }
import ./catalog { Catalog }
import ./driver { Program, after, down, escape, home, left, right, up }
import ./model { Ledger, Loss, Peril, Plan, Window, cash }

// Expects these whole lines, one under another. Unlike `shows`, a failure prints the screen.
fn Program.expect_lines(self, lines: [Text]) {
  expect "\n{@text}\n".contains("\n{lines.join("\n")}\n")
}

// The files, and what the user has chosen so far.
data Visit {
  // With any terms and coverages that are being tried.
  plans: List<Plan>,
  // The plans as they were loaded, once anything has been tried.
  loaded: List<Plan>? = none,
  years: List<List<Loss>>,
  year: Int = 0,
  ticked: List<Peril> = [],
  row: Int = 0,
  // The name of the open plan, while it lacks a ticked peril.
  unlisted: Text? = none,
  loss: Int = 0,
  has_trials: Bool = false,
  has_switches: Bool = false,
}

fn Visit.losses(self) -> [Loss] { @years[@year] }

fn Visit.listed(self) -> List<Plan> { model.ranked(@plans, @ticked, @losses()) }

fn Visit.in_file(self) -> List<Plan> { @loaded else @plans }

// The position among all plans of the one that's open.
fn Visit.open_at(self) -> Int {
  name = @unlisted else @listed()[@row].name
  @plans.find_where(plan => plan.name == name) else panic("it's one of them")
}

fn Visit.has_rival(self) -> Bool { @unlisted is none and @listed().size >= 2 }

fn Visit.as_loaded(self, plan: Plan) -> Plan {
  @in_file().first_where(other => other.name == plan.name) else panic("it was loaded")
}

fn rank_of(cost: Int, costs: [Int]) -> Int { 1 + costs.count(other => other < cost) }

fn signed(cents: Int) -> Text { "{["-", "", "+"][cents.sign() + 1]}{cash(cents.abs())}" }

// The first of the cheapest rows but this one.
fn rival_of(row: Int, costs: [Int]) -> Int {
  others = List.filled_by(costs.size, at => (costs[at], at)).filter(pair => pair.1 != row)
  others.sorted()[0].1
}

fn versus(listed: [Plan], row: Int, costs: [Int]) -> Text {
  rival = rival_of(row, costs)
  gap = costs[row] - costs[rival]
  match gap.sign() {
    0 => "the same as {listed[rival].name}"
    1 => "{cash(gap)} more than {listed[rival].name}"
    else => "{cash(-gap)} less than {listed[rival].name}"
  }
}

// A screen has to warn of every year that it has figures for.
fn Visit.unknown_perils(self, has_every_year: Bool) -> List<Text> {
  chosen = model.unknown(@in_file(), @losses())
  var names = chosen.map(peril => "{peril.name}")
  if not has_every_year { return names }

  for peril in model.unknown(@in_file(), @years.flat_map(losses => losses)) {
    first = @years.find_where(losses => losses.any(loss => loss.peril == peril))
      else panic("some year has it")
    if not chosen.has(peril) { names.push("{peril.name} (in Y{first})") }
  }

  names
}

// Only the ranking names any unneeded coverages.
fn Visit.check_heading(self, program: Program, unneeded: [Peril] = []) {
  lost = cash(@losses().sum(loss => loss.cents))
  var lines: List<Text> = [
    match @losses().size {
      0 => "Y{@year}: no losses"
      1 => "Y{@year}: 1 claim, {lost} in losses"
      else => "Y{@year}: {@losses().size} claims, {lost} in losses"
    },
  ]

  tried = @plans.filter(plan => plan.differs_from(@as_loaded(plan))).map(plan => plan.name)
  if not tried.is_empty() {
    lines.insert(0, "Trying other terms for: {tried.join(", ")}")
  }

  expect program.text.lines()[0] == lines[0]

  if not @ticked.is_empty() {
    lines.push("Must cover: {@ticked.map(peril => peril.name).join(", ")}")
  }

  unknown = @unknown_perils(has_every_year: program.text.contains("vs. best rival"))
  if unknown.is_empty() {
    expect not program.text.contains("No loaded policy")
  } else {
    lines.push("No loaded policy covers: {unknown.join(", ")}")
  }

  if unneeded.is_empty() {
    expect not program.text.contains("No sample claim")
  } else {
    lines.push("No sample claim needs: {unneeded.map(peril => peril.name).join(", ")}")
  }

  program.expect_lines(lines)
}

fn Visit.check_ranking(self, program: Program) {
  @check_heading(program, model.unneeded(@in_file(), @years))
  listed = @listed()
  title = "{listed.size} of {@plans.size} policies"
  if listed.is_empty() {
    return program.expect_lines([
      title,
      "No policy covers all of those. Press f to change the filter.",
    ])
  }

  costs = listed.map(plan => plan.cost(@losses()))
  var rows = List<Text>()
  for at, plan in listed {
    cost = costs[at]
    mark = if costs.count(other => other == cost) > 1 { "=" } else { "" }
    behind = if cost == costs[0] { "cheapest" } else { signed(cost - costs[0]) }
    amounts = "{cash(plan.premium)} {cash(cost - plan.premium)} {cash(cost)}"
    rows.push("{mark}{rank_of(cost, costs)} {plan.name} {amounts} {behind}")
  }

  headings: List<Text> = [title, "Rank Policy Insurer Premium On claims Yearly cost vs. best"]
  program.expect_lines(headings + rows + [""])
  expect program.selection == rows[@row]
  program.expect_lines(["{listed[@row].name} covers {listed[@row].covers_text()}"])
}

fn causes(plan: Plan, losses: [Loss]) -> List<(Text, Int)> {
  sums = plan.ledger(losses)
  [
    ("Premium", plan.premium),
    ("Deductibles", sums.deductibles()),
    ("Customer's share", sums.share),
    ("Over the limit", sums.over_limit()),
    ("Not covered", sums.uncovered),
    ("Yearly cost", plan.cost(losses)),
  ]
}

fn Visit.check_policy(self, program: Program) {
  @check_heading(program)
  listed = @listed()
  costs = listed.map(plan => plan.cost(@losses()))
  opened = @plans[@open_at()]
  var compared: List<Plan> = [opened]
  var verdict = "The only policy listed, so there's no rival to chart it against"
  if @unlisted is not none {
    lacking = @ticked.filter(peril => not opened.covers.has(peril)).map(peril => peril.name)
    verdict = "Not ranked, since the filter needs {lacking.join(", ")}"
  } else if listed.size > 1 {
    compared.push(listed[rival_of(@row, costs)])
    verdict = "Rank {rank_of(costs[@row], costs)} of {listed.size}: {versus(listed, @row, costs)}"
  }

  program.expect_lines([opened.name, verdict, "Covers {opened.covers_text()}"])

  columns = compared.map(plan => causes(plan, @losses()))
  var lines: List<Text> = [compared.map(plan => plan.name).join(" ")]
  if compared.size == 2 { lines[0].add(" Difference") }
  for at, (title, _) in columns[0] {
    amounts = columns.map(column => column[at].1)
    if amounts.sum() == 0 and title != "Yearly cost" { continue }

    var cells = amounts.map(amount => cash(amount))
    if amounts is [own, theirs] { cells.push(signed(own - theirs)) }
    lines.push("{title} {cells.join(" ")}")
  }

  program.expect_lines(lines + [""])
  @check_claims(opened, program)
}

fn Visit.check_claims(self, plan: Plan, program: Program) {
  losses = @losses()
  if losses.is_empty() {
    return program.expect_lines(["This year has no claims, so only the premium counts."])
  }

  ledgers = List.filled_by(losses.size + 1, count => plan.ledger(losses[..count]))
  var rows: List<Text> = ["Claim Coverage Loss Insurer pays Customer pays"]
  for at, loss in losses {
    paid = ledgers[at + 1].paid - ledgers[at].paid
    rows.push("L{at} {loss.peril.name} {cash(loss.cents)} {cash(paid)} {cash(loss.cents - paid)}")
  }

  program.expect_lines(rows + [""])
  expect program.selection == rows[@loss + 1]
  program.expect_lines([
    customer_pays(ledgers[@loss], ledgers[@loss + 1]),
    left_over(plan, ledgers[@loss + 1]),
  ])
}

fn customer_pays(before: Ledger, now: Ledger) -> Text {
  parts: List<Text> = [
    "{cash(now.uncovered - before.uncovered)} not covered",
    "{cash(now.deductibles() - before.deductibles())} deductible",
    "{cash(now.share - before.share)} share",
    "{cash(now.over_limit() - before.over_limit())} over the limit",
  ]

  paid = parts.filter(part => not part.starts_with("0.00"))
  "Customer pays: {if paid.is_empty() { "nothing" } else { paid.join(" + ") }}"
}

fn left_over(plan: Plan, used: Ledger) -> Text {
  deductible = "{cash(plan.yearly_deductible - used.yearly_deductible)} of the deductible"
  match (plan.yearly_deductible, plan.yearly_limit.map(limit => cash(limit - used.paid))) {
    (0, none) => "Nothing carries on to the next claim."
    (_, none) => "Left for the year: {deductible}"
    (0, some(limit)) => "Left for the year: {limit} of the limit"
    (_, some(limit)) => "Left for the year: {deductible}, {limit} of the limit"
  }
}

const term_titles: [Str] = [
  "Premium",
  "Deductible per claim",
  "Yearly deductible",
  "Customer's share",
  "Limit per claim",
  "Yearly limit",
]

fn Visit.check_terms(self, selected: Int, program: Program) {
  @check_heading(program)
  listed = @listed()
  plan = listed[@row]
  rows = List.filled_by(6, row => {
    (value, was) = (plan.terms()[row], @as_loaded(plan).terms()[row])
    note = if value == was { "" } else { " (loaded {model.term_text(row, was)})" }
    needed = model.need(listed, @row, @losses(), row)
    "{term_titles[row]} {model.term_text(row, value)}{note} {needed}"
  })

  var years: List<Text> = ["", "Sample year Yearly cost Rank vs. best rival"]
  for year, losses in @years {
    costs = listed.map(other => other.cost(losses))
    cost = costs[@row]
    mark = if costs.count(other => other == cost) > 1 { "=" } else { "" }
    gap = cost - costs[rival_of(@row, costs)]
    years.push("Y{year} {cash(cost)} {mark}{rank_of(cost, costs)} {signed(gap)}")
  }

  headings: List<Text> = ["What it takes for {plan.name} to win", "Term Value To win"]
  program.expect_lines(headings + rows + years + [""])
  expect program.selection == rows[selected]
}

// What each listed policy costs at each of the window's sizes.
fn Visit.costs_across(self, window: Window) -> List<List<Int>> {
  listed = @listed()
  var losses = copy @losses()
  List.filled_by(51, at => {
    losses[@loss].cents = window.size_at(at)
    listed.map(plan => plan.cost(losses))
  })
}

data Stretch { from: Int, to: Int, winners: Text }

fn Stretch.line(self) -> Text { "{cash(@from)} {cash(@to)} {@winners}" }

fn Visit.stretches(self, window: Window) -> List<Stretch> {
  listed = @listed()
  var found = List<Stretch>()
  for at, costs in @costs_across(window) {
    var names = List<Text>()
    for row, cost in costs {
      if rank_of(cost, costs) == 1 { names.push(listed[row].name) }
    }

    winners = if names is [name] { name } else { "Tie of {names.size}: {names.join(", ")}" }
    size = window.size_at(at)
    if edit found.last() is some(last) and last.winners == winners {
      last.to = size
    } else {
      found.push(Stretch { from: size, to: size, winners })
    }
  }

  found
}

fn Visit.check_chart(self, window: Window, program: Program) {
  @check_heading(program)
  listed = @listed()
  across = @costs_across(window)
  gaps = across.map(costs => costs[@row] - costs[rival_of(@row, costs)])
  varied = @losses()[@loss]
  sample = "{varied.peril.name}, {cash(varied.cents)} in the sample"
  ranked = listed.map(plan => plan.cost(@losses()))
  program.expect_lines([
    "When {listed[@row].name} wins",
    summary(window, gaps, ranked[@row] - ranked[rival_of(@row, ranked)]),
    "Steps of {cash(window.step)} in L{@loss} ({sample})",
  ])

  cursor = (window.cursor - window.start) / window.step
  program.expect_bars(gaps, cursor)
  here = across[cursor]
  outcome = "costs {cash(here[@row])}, rank {rank_of(here[@row], here)}"
  program.expect_lines(["At {cash(window.cursor)}: {outcome}, {versus(listed, @row, here)}"])
  program.expect_stretches(@stretches(window), window.cursor)
}

// A chart never makes a policy out to be worse than the ranking has found it.
fn summary(window: Window, gaps: [Int], ranked_gap: Int) -> Text {
  least = gaps.sorted()[0]
  closest = window.size_at(gaps.find(least) else panic("it's one of them"))
  match (gaps.count(gap => gap < 0), gaps.count(gap => gap == 0)) {
    (0, 0) if ranked_gap < 0 => "Wins at none of these sizes, but wins in the sample"
    (0, 0) if ranked_gap == 0 => "Wins at none of these sizes, but ties in the sample"
    (0, ties) if ranked_gap < 0 =>
      "Wins at 0 of these 51 sizes, and ties at {ties}, but wins in the sample"
    (0, 0) => "Wins at none of these sizes. It's closest at {cash(closest)}, {cash(least)} behind."
    (wins, 0) => "Wins at {wins} of these 51 sizes"
    (wins, ties) => "Wins at {wins} of these 51 sizes, and ties at {ties}"
  }
}

// Expects a bar above the line at each win, one below it at each loss, and no others.
fn Program.expect_bars(self, gaps: [Int], cursor: Int) {
  cells = @drawn().lines().map(line => line.char_list())
  zero = @text.lines().find_where(line => line.words().first() == "tie")
    else panic("there's no line for ties")
  first = cells[zero].find_where(cell => cell is '─' | '=') else panic("the line is empty")
  width = cells[zero].count(cell => cell is '─' | '=') / gaps.size
  marks = cells.first_where(line => line.has('▲')) else panic("there's no cursor")
  expect marks.find('▲') == first + cursor * width
  for at, gap in gaps {
    column = first + at * width
    expect (cells[zero - 1][column] is '█' | '▄') == (gap < 0)
    expect (cells[zero][column] == '=') == (gap == 0)
    expect (cells[zero + 1][column] is '█' | '▀') == (gap > 0)
  }
}

// The table has room for five, and may have scrolled.
fn Program.expect_stretches(self, stretches: [Stretch], cursor: Int) {
  lines = stretches.map(stretch => stretch.line())
  expect @selection == lines[stretches.count(stretch => stretch.to < cursor)]

  top = lines.find_where(line => @text.contains("\n{line}\n")) else panic("one is selected")
  headings: List<Text> = ["From To Cheapest at these steps"]
  @expect_lines(headings + lines[top..top + min(lines.size, 5)] + [""])
}

fn pick<T: Copy>(edit rng: Rng, choices: [T]) -> T { choices[rng.below(choices.size)] }

// Amounts are a few of one unit, so that ties and exhausted limits are common at every size.
fn random_plan(edit rng: Rng, take name: Text, unit: Int) -> Plan {
  var covers = copy Peril.all
  rng.shuffle(edit covers)
  Plan {
    name,
    covers: copy covers[..pick(edit rng, [1, 2, 2, 3, 3])],
    premium: rng.below(5) * unit,
    claim_deductible: rng.below(3) * unit,
    yearly_deductible: rng.below(4) * unit,
    share: pick(edit rng, [0, 0, 0, 12_50, 33_33, 50_00, 100_00]),
    claim_limit: if rng.below(3) == 0 { rng.below(6) * unit } else { none },
    yearly_limit: if rng.below(2) == 0 { rng.below(12) * unit } else { none },
  }
}

fn random_visit(edit rng: Rng) -> Visit {
  // With the last, a year's losses can reach the trillion that's allowed.
  unit = pick(edit rng, [1, 5_00, 100_00, 1_234_57, 25_000_000_000_00])
  plans = List.filled_by(2 + rng.below(4), at => random_plan(edit rng, "P{at}", unit))
  years = [2 + rng.below(3), 1, 0].map(count => List.filled_by(count, _ => {
    Loss { peril: pick(edit rng, Peril.all), cents: rng.below(11) * unit }
  }))

  Visit { plans, years }
}

// Each of the methods below makes a choice in the model, and returns the keys that make it.

fn move_in_list(edit rng: Rng, edit at: Int, count: Int) -> Text {
  by = pick(edit rng, [-1, 1, 1, 2])
  at = max(min(at + by, count - 1), 0)
  (if by < 0 { up } else { down }).repeat(by.abs())
}

fn Visit.follow(edit self, before: [Plan]) {
  name = before.get(@row)?.name
  @row = @listed().find_where(plan => @unlisted is none and some(plan.name) == name) else 0
}

// The plan at this position stays open, whether or not it's listed.
fn Visit.stay_on(edit self, at: Int) {
  row = @listed().find(@plans[at])
  @row = row else 0
  @unlisted = if row is none { @plans[at].name } else { none }
}

fn Visit.pick_year(edit self, edit rng: Rng) -> Text {
  before = @listed()
  (@year, @loss) = (pick(edit rng, [0, 0, 0, 1, 2]), 0)
  @follow(before)
  "y{home}{down.repeat(@year)}\r"
}

fn Visit.tick(edit self, edit rng: Rng) -> Text {
  before = @listed()
  offered = Set.of(@in_file().flat_map(plan => plan.covers)).keys()
  at = rng.below(offered.size)
  if @ticked.find(offered[at]) is some(found) {
    @ticked.remove(found)
  } else {
    @ticked.push(offered[at])
  }

  @follow(before)
  "f{down.repeat(at)} \r"
}

fn Visit.first_window(self) -> Window { Window.first(@listed(), @row, @losses(), @loss) }

fn Visit.change_chart(edit self, edit rng: Rng, edit window: Window) -> Text {
  key = [left, right, "+", "-", up, down, "c"][rng.below(7)]

  // Thirty presses take the cursor from the middle of a chart past its edge.
  presses = if [up, down, "c"].has(key) { 1 } else { pick(edit rng, [1, 1, 3, 30]) }
  for _ in 0..presses {
    match key {
      driver.left => window.move_by(-1)
      driver.right => window.move_by(1)
      driver.up => @jump(edit window, -1)
      driver.down => @jump(edit window, 1)
      "+" => window.zoom_in()
      "-" => window.zoom_out()
      else => {
        @loss = (@loss + 1) % @losses().size
        window = @first_window()
      }
    }
  }

  key.repeat(presses)
}

// Goes to the start of the next stretch or the one before, if there is one.
fn Visit.jump(self, edit window: Window, by: Int) {
  stretches = @stretches(window)
  current = stretches.count(stretch => stretch.to < window.cursor)
  if stretches.get(current + by) is some(stretch) { window.cursor = stretch.from }
}

// Tries a value that one of the plans was loaded with, which often makes a tie or ends a trial.
fn Visit.try_term(edit self, edit rng: Rng, row: Int) -> Text {
  before = @listed()
  loaded = @in_file()
  value = pick(edit rng, loaded).terms()[row]
  at = @plans.find(before[@row]) else panic("it's one of them")
  @plans[at] = before[@row].with_term(row, value)
  @loaded = loaded
  @follow(before)
  "\r{model.cell(value)}\r"
}

fn Visit.undo(edit self) -> Text {
  before = @listed()
  if @loaded.take() is some(loaded) { @plans = loaded }
  @follow(before)
  "u"
}

fn Visit.undo_while_open(edit self) -> Text {
  at = @open_at()
  keys = @undo()
  @stay_on(at)
  keys
}

fn Visit.switch_peril(edit self) -> Text {
  at = @open_at()
  @loaded = @in_file()
  (peril, was) = (@losses()[@loss].peril, @as_loaded(@plans[at]))
  @plans[at].switch(peril, was)
  @stay_on(at)
  "t"
}

// It ends on the screen that it came from. The trials that it leaves are checked on the others too.
fn browse_terms(edit rng: Rng, edit visit: Visit, edit program: Program) {
  var selected = 0
  program.press("w")
  visit.check_terms(selected, program)
  for _ in 0..5 {
    keys = match rng.below(8) {
      0 => visit.pick_year(edit rng)
      1 => visit.undo_while_open()
      else => {
        selected = rng.below(6)
        "{home}{down.repeat(selected)}{visit.try_term(edit rng, selected)}"
      }
    }

    program.press(keys)
    if not visit.has_rival() { return }
    visit.check_terms(selected, program)
  }

  program.press(escape)
}

fn browse_ranking(edit rng: Rng, edit visit: Visit, edit program: Program) {
  for _ in 0..3 {
    keys = match rng.below(5) {
      0 => visit.pick_year(edit rng)
      1 | 2 => visit.tick(edit rng)
      else => move_in_list(edit rng, edit visit.row, visit.listed().size)
    }

    program.press(keys)
    visit.check_ranking(program)
  }

  if visit.has_trials and rng.below(4) == 0 {
    keys = visit.undo()
    program.press(keys)
    visit.check_ranking(program)
  }

  if visit.has_trials and visit.listed().size >= 2 and rng.below(2) == 0 {
    browse_terms(edit rng, edit visit, edit program)
    visit.unlisted = none
    visit.check_ranking(program)
  }

  program.press("\r")
  if visit.listed().is_empty() { return visit.check_ranking(program) }

  visit.check_policy(program)
  browse_policy(edit rng, edit visit, edit program)
  visit.unlisted = none
  program.press(escape)
  visit.check_ranking(program)
}

fn browse_policy(edit rng: Rng, edit visit: Visit, edit program: Program) {
  for _ in 0..2 {
    keys = match rng.below(4) {
      0 => visit.pick_year(edit rng)
      else => move_in_list(edit rng, edit visit.loss, visit.losses().size)
    }

    program.press(keys)
    visit.check_policy(program)
  }

  if visit.has_switches { browse_switches(edit rng, edit visit, edit program) }

  if visit.has_trials and visit.has_rival() and rng.below(4) == 0 {
    browse_terms(edit rng, edit visit, edit program)
    visit.check_policy(program)
  }

  program.press("\r")
  if not visit.has_rival() or visit.losses().is_empty() { return visit.check_policy(program) }

  var window = visit.first_window()
  visit.check_chart(window, program)
  for _ in 0..5 {
    keys = visit.change_chart(edit rng, edit window)
    program.press(keys)
    visit.check_chart(window, program)
  }

  program.press(escape)
  visit.check_policy(program)
}

fn browse_switches(edit rng: Rng, edit visit: Visit, edit program: Program) {
  for _ in 0..6 {
    keys = match rng.below(12) {
      0 => visit.pick_year(edit rng)
      1 => visit.undo_while_open()
      2..=5 => move_in_list(edit rng, edit visit.loss, visit.losses().size)
      else => if visit.losses().is_empty() { "t" } else { visit.switch_peril() }
    }

    program.press(keys)
    visit.check_policy(program)
  }
}

// The screen is large enough for any amount.
fn Visit.start(self) -> Program {
  source = Catalog.read(model.policies_csv(@plans), model.claims_csv(@years))
  after("", source, size: (140, 32))
}

fn browse(seed: u64, has_trials: Bool = false, has_switches: Bool = false) {
  var rng = random.new(seed), visit = Visit { ..random_visit(edit rng), has_trials, has_switches }
  var program = visit.start()
  visit.check_ranking(program)
  for _ in 0..3 { browse_ranking(edit rng, edit visit, edit program) }
}

test "every screen agrees with the model" (seed: u64) {
  set_time_limit(120s)
  browse(seed)
}

test "every screen agrees with the model while other terms are tried" (seed: u64) {
  set_time_limit(120s)
  browse(seed, has_trials: true)
}

test "every screen agrees with the model while coverages are switched too" (seed: u64) {
  set_time_limit(120s)
  browse(seed, has_trials: true, has_switches: true)
}

// The visits above seldom leave two coverages unneeded, so they say little about the order.
test "with few claims, the unneeded coverages are in the model's order" (seed: u64) {
  var rng = random.new(seed), visit = random_visit(edit rng)
  visit.years.remove_range(0, 1 + rng.below(2))
  var program = visit.start()
  visit.check_ranking(program)
}

// Nor do they often have a loss that no plan covers.
test "with few coverages, each screen warns of all the years that it shows" (seed: u64) {
  set_time_limit(120s)
  var rng = random.new(seed), visit = random_visit(edit rng)
  for edit plan in visit.plans { plan.covers = [:flood] }
  visit.years = List.filled_by(5, _ => List.filled_by(rng.below(3), _ => {
    Loss { peril: pick(edit rng, Peril.all), cents: 100_00 }
  }))

  var program = visit.start()
  browse_terms(edit rng, edit visit, edit program)
  visit.check_ranking(program)
}

// Few seeds make a table that's too long to fit.
test "a visit in which the table of ranges has a scroll bar" { browse(139) }

test "a long table of ranges scrolls to every one of them" {
  // Each costs more than the last and shares less, so each has its turn as the loss grows.
  plans = List.filled_by(5, n => Plan {
    name: "P{n}",
    covers: [:fire],
    premium: n * n * 100_00,
    claim_deductible: 0,
    yearly_deductible: 0,
    share: 100_00 - n * 25_00,
    claim_limit: none,
    yearly_limit: none,
  })

  visit = Visit { plans, years: [[Loss { peril: :fire, cents: 1500_00 }]] }
  var program = visit.start(), window = visit.first_window()
  expect visit.stretches(window).size == 9
  program.press("\r\r")
  visit.check_chart(window, program)
  for (key, by) in [(down, 1), (up, -1), (down, 1)] {
    for _ in 0..9 {
      visit.jump(edit window, by)
      program.press(key)
      visit.check_chart(window, program)
    }
  }

  // The table gets shorter while it's scrolled to its end.
  for _ in 0..6 {
    window.zoom_out()
    program.press("-")
    visit.check_chart(window, program)
  }
}

test "a chart's summary agrees with the ranking, wherever the claim falls between two steps" {
  bare = Plan {
    name: "",
    covers: [:fire],
    premium: 0,
    claim_deductible: 0,
    yearly_deductible: 0,
    share: 0,
    claim_limit: none,
    yearly_limit: none,
  }

  // P1 starts to win after 200, and loses, ties or wins at 2,000.
  plans: List<Plan> = [
    Plan { ..bare, name: "P0", premium: 100_00, yearly_deductible: 500_00 },
    Plan { ..bare, name: "P1", premium: 300_00, yearly_limit: each(1500_00, 1700_00, 1900_00) },
    Plan { ..bare, name: "P2", premium: 150_00, yearly_deductible: 50_000_00 },
  ]

  loss = Loss { peril: :fire, cents: each(0..=10) * 200_00 }
  visit = Visit { plans, years: [[loss]], row: each(0..3) }
  var program = visit.start(), window = visit.first_window()
  program.press("{down.repeat(visit.row)}\r\r")
  visit.check_chart(window, program)

  // Steps of 2,000 pass over the claim.
  var keys = ""
  while window.step < 2000_00 {
    window.zoom_out()
    keys.add("-")
  }

  expect window.step == 2000_00
  program.press(keys)
  visit.check_chart(window, program)
}
