// Presses random keys over random files, and after each one compares the screen with the one that
// expected.tests describes.
import random { Rng }
import ./driver { Program, down, escape, home, left, right, up }
import ./expected { Visit }
import ./model { Loss, Peril, Plan, Window }

fn pick<T: Copy>(edit rng: Rng, choices: [T]) -> T { choices[rng.below(choices.size)] }

// Amounts are a few of one unit, so that ties and exhausted limits are common at every size.
fn random_plan(edit rng: Rng, take name: Text, unit: Int) -> Plan {
  var covers = copy Peril.all
  rng.shuffle(edit covers)
  Plan {
    name,
    covers: copy covers[..pick(edit rng, [1, 2, 2, 3, 3])],
    premium: rng.below(5) * unit,
    claim_deductible: rng.below(3) * unit,
    yearly_deductible: rng.below(4) * unit,
    share: pick(edit rng, [0, 0, 0, 12_50, 33_33, 50_00, 100_00]),
    claim_limit: if rng.below(3) == 0 { rng.below(6) * unit } else { none },
    yearly_limit: if rng.below(2) == 0 { rng.below(12) * unit } else { none },
  }
}

fn random_visit(edit rng: Rng) -> Visit {
  // With the last, a year's losses can reach the trillion that's allowed.
  unit = pick(edit rng, [1, 5_00, 100_00, 1_234_57, 25_000_000_000_00])
  plans = List.filled_by(2 + rng.below(4), at => random_plan(edit rng, "P{at}", unit))
  years = [2 + rng.below(3), 1, 0].map(count => List.filled_by(count, _ => {
    Loss { peril: pick(edit rng, Peril.all), cents: rng.below(11) * unit }
  }))

  Visit { plans, years }
}

// Each of the methods below makes a choice in the model, and returns the keys that make it.

fn move_in_list(edit rng: Rng, edit at: Int, count: Int) -> Text {
  by = pick(edit rng, [-1, 1, 1, 2])
  at = max(min(at + by, count - 1), 0)
  (if by < 0 { up } else { down }).repeat(by.abs())
}

fn Visit.follow(edit self, before: [Plan]) {
  name = before.get(@row)?.name
  @row = @listed().find_where(plan => @unlisted is none and some(plan.name) == name) else 0
}

// The plan at this position stays open, whether or not it's listed.
fn Visit.stay_on(edit self, at: Int) {
  row = @listed().find(@plans[at])
  @row = row else 0
  @unlisted = if row is none { @plans[at].name } else { none }
}

fn Visit.pick_year(edit self, edit rng: Rng) -> Text {
  before = @listed()
  (@year, @loss) = (pick(edit rng, [0, 0, 0, 1, 2]), 0)
  @follow(before)
  "y{home}{down.repeat(@year)}\r"
}

fn Visit.tick(edit self, edit rng: Rng) -> Text {
  before = @listed()
  offered = Set.of(@in_file().flat_map(plan => plan.covers)).keys()
  at = rng.below(offered.size)
  if @ticked.find(offered[at]) is some(found) {
    @ticked.remove(found)
  } else {
    @ticked.push(offered[at])
  }

  @follow(before)
  "f{down.repeat(at)} \r"
}

fn Visit.change_chart(edit self, edit rng: Rng, edit window: Window) -> Text {
  key = [left, right, "+", "-", up, down, "c"][rng.below(7)]

  // Thirty presses take the cursor from the middle of a chart past its edge.
  presses = if [up, down, "c"].has(key) { 1 } else { pick(edit rng, [1, 1, 3, 30]) }
  for _ in 0..presses {
    match key {
      driver.left => window.move_by(-1)
      driver.right => window.move_by(1)
      driver.up => @jump(edit window, -1)
      driver.down => @jump(edit window, 1)
      "+" => window.zoom_in()
      "-" => window.zoom_out()
      else => {
        @loss = (@loss + 1) % @losses().size
        window = @first_window()
      }
    }
  }

  key.repeat(presses)
}

// Tries a value that one of the plans was loaded with, which often makes a tie or ends a trial.
fn Visit.try_term(edit self, edit rng: Rng, row: Int) -> Text {
  before = @listed()
  loaded = @in_file()
  value = pick(edit rng, loaded).terms()[row]
  at = @plans.find(before[@row]) else panic("it's one of them")
  @plans[at] = before[@row].with_term(row, value)
  @loaded = loaded
  @follow(before)
  "\r{model.cell(value)}\r"
}

fn Visit.undo(edit self) -> Text {
  before = @listed()
  if @loaded.take() is some(loaded) { @plans = loaded }
  @follow(before)
  "u"
}

fn Visit.undo_while_open(edit self) -> Text {
  at = @open_at()
  keys = @undo()
  @stay_on(at)
  keys
}

fn Visit.switch_peril(edit self) -> Text {
  at = @open_at()
  @loaded = @in_file()
  (peril, was) = (@losses()[@loss].peril, @as_loaded(@plans[at]))
  @plans[at].switch(peril, was)
  @stay_on(at)
  "t"
}

// The model's visit and the program, which get the same keys.
type Walk {
  rng: Rng,
  visit: Visit,
  program: Program,
  has_trials: Bool = false,
  has_switches: Bool = false,
  // On a chart, where only the table of ranges can have one.
  has_seen_scroll_bar: Bool = false,
}

// It ends on the screen that it came from. The trials that it leaves are checked on the others too.
fn Walk.browse_outlook(edit self) {
  var selected = 0
  @program.press("w")
  @visit.check_outlook(selected, @program)
  for _ in 0..5 {
    keys = match @rng.below(8) {
      0 => @visit.pick_year(edit @rng)
      1 => @visit.undo_while_open()
      else => {
        selected = @rng.below(6)
        "{home}{down.repeat(selected)}{@visit.try_term(edit @rng, selected)}"
      }
    }

    @program.press(keys)
    if not @visit.has_rival() { return }
    @visit.check_outlook(selected, @program)
  }

  @program.press(escape)
}

fn Walk.browse_ranking(edit self) {
  for _ in 0..3 {
    keys = match @rng.below(5) {
      0 => @visit.pick_year(edit @rng)
      1 | 2 => @visit.tick(edit @rng)
      else => move_in_list(edit @rng, edit @visit.row, @visit.listed().size)
    }

    @program.press(keys)
    @visit.check_ranking(@program)
  }

  if @has_trials and @rng.below(4) == 0 {
    keys = @visit.undo()
    @program.press(keys)
    @visit.check_ranking(@program)
  }

  if @has_trials and @visit.listed().size >= 2 and @rng.below(2) == 0 {
    @browse_outlook()
    @visit.unlisted = none
    @visit.check_ranking(@program)
  }

  @program.press("\r")
  if @visit.listed().is_empty() { return @visit.check_ranking(@program) }

  @visit.check_policy(@program)
  @browse_policy()
  @visit.unlisted = none
  @program.press(escape)
  @visit.check_ranking(@program)
}

fn Walk.browse_policy(edit self) {
  for _ in 0..2 {
    keys = match @rng.below(4) {
      0 => @visit.pick_year(edit @rng)
      else => move_in_list(edit @rng, edit @visit.loss, @visit.losses().size)
    }

    @program.press(keys)
    @visit.check_policy(@program)
  }

  if @has_switches { @browse_switches() }

  if @has_trials and @visit.has_rival() and @rng.below(4) == 0 {
    @browse_outlook()
    @visit.check_policy(@program)
  }

  @program.press("\r")
  if not @visit.has_rival() or @visit.losses().is_empty() { return @visit.check_policy(@program) }

  var window = @visit.first_window()
  @check_chart(window)
  for _ in 0..5 {
    keys = @visit.change_chart(edit @rng, edit window)
    @program.press(keys)
    @check_chart(window)
  }

  @program.press(escape)
  @visit.check_policy(@program)
}

fn Walk.check_chart(edit self, window: Window) {
  @visit.check_chart(window, @program)
  if @program.drawn().contains("┃") { @has_seen_scroll_bar = true }
}

fn Walk.browse_switches(edit self) {
  for _ in 0..6 {
    keys = match @rng.below(12) {
      0 => @visit.pick_year(edit @rng)
      1 => @visit.undo_while_open()
      2..=5 => move_in_list(edit @rng, edit @visit.loss, @visit.losses().size)
      else => if @visit.losses().is_empty() { "t" } else { @visit.switch_peril() }
    }

    @program.press(keys)
    @visit.check_policy(@program)
  }
}

fn browse(seed: u64, has_trials: Bool = false, has_switches: Bool = false) -> Walk {
  var rng = random.new(seed)
  visit = random_visit(edit rng)
  var walk = Walk { rng, visit, program: visit.start(), has_trials, has_switches }
  visit.check_ranking(walk.program)
  for _ in 0..3 { walk.browse_ranking() }
  walk
}

test "every screen agrees with the model" (seed: u64) {
  set_time_limit(120s)
  _ = browse(seed)
}

test "every screen agrees with the model while other terms are tried" (seed: u64) {
  set_time_limit(120s)
  _ = browse(seed, has_trials: true)
}

test "every screen agrees with the model while coverages are switched too" (seed: u64) {
  set_time_limit(120s)
  _ = browse(seed, has_trials: true, has_switches: true)
}

// The visits above seldom leave two coverages unneeded, so they say little about the order.
test "with few claims, the unneeded coverages are in the model's order" (seed: u64) {
  var rng = random.new(seed), visit = random_visit(edit rng)
  visit.years.remove_range(0, 1 + rng.below(2))
  visit.check_ranking(visit.start())
}

// Nor do they often have a loss that no plan covers.
test "with few coverages, each screen warns of all the years that it shows" (seed: u64) {
  set_time_limit(120s)
  var rng = random.new(seed), visit = random_visit(edit rng)
  for edit plan in visit.plans { plan.covers = [:flood] }
  visit.years = List.filled_by(5, _ => List.filled_by(rng.below(3), _ => {
    Loss { peril: pick(edit rng, Peril.all), cents: 100_00 }
  }))

  var walk = Walk { rng, visit, program: visit.start() }
  walk.browse_outlook()
  walk.visit.check_ranking(walk.program)
}

// Few seeds make a table that's too long to fit.
test "a visit in which the table of ranges has a scroll bar" {
  expect browse(139).has_seen_scroll_bar
}
