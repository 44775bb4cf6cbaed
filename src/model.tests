// A plain model of the prices and the ranking, written from SPEC.md and NOTES.md. It calls none of
// the program's code, and has to stay that way. Amounts are in cents.

pub type Peril = fire | flood | theft

pub data Plan {
  name: Text,
  covers: List<Peril>,
  premium: Int,
  claim_deductible: Int,
  yearly_deductible: Int,
  // In hundredths of a percent.
  share: Int,
  claim_limit: Int?,
  yearly_limit: Int?,
}

// In the order of their rows on the screen.
pub fn Plan.terms(self) -> List<Int?> {
  [@premium, @claim_deductible, @yearly_deductible, @share, @claim_limit, @yearly_limit]
}

pub const share_row = 3

pub fn Plan.with_term(self, row: Int, value: Int?) -> Plan {
  match row {
    0 => Plan { ..self, premium: value else panic("a premium can't be blank") }
    1 => Plan { ..self, claim_deductible: value else 0 }
    2 => Plan { ..self, yearly_deductible: value else 0 }
    3 => Plan { ..self, share: value else 0 }
    4 => Plan { ..self, claim_limit: value }
    else => Plan { ..self, yearly_limit: value }
  }
}

// Gains or loses a peril. One that it was loaded with goes back to its place.
pub fn Plan.switch(edit self, peril: Peril, loaded: Plan) {
  match (@covers.find(peril), loaded.covers.find(peril)) {
    (some(at), _) => @covers.remove(at)
    (none, some(at)) => @covers.insert(loaded.covers[..at].count(p => @covers.has(p)), peril)
    (none, none) => @covers.push(peril)
  }
}

pub fn Plan.differs_from(self, other: Plan) -> Bool {
  @terms() != other.terms() or Peril.all.any(peril => @covers.has(peril) != other.covers.has(peril))
}

pub fn Plan.covers_text(self) -> Text {
  if @covers == [] { "nothing" } else { @covers.map(peril => peril.name).join(", ") }
}

pub data Loss { peril: Peril, cents: Int }

// The totals of all the losses so far. One loss's part is the difference that it makes to them.
pub data Ledger {
  lost: Int = 0,
  uncovered: Int = 0,
  claim_deductibles: Int = 0,
  yearly_deductible: Int = 0,
  share: Int = 0,
  paid: Int = 0,
}

pub fn Plan.ledger(self, losses: [Loss]) -> Ledger {
  var sums = Ledger {}, payable = 0
  for loss in losses {
    sums.lost += loss.cents
    if not @covers.has(loss.peril) {
      sums.uncovered += loss.cents
      continue
    }

    deducted_before = sums.deductibles()
    sums.claim_deductibles += min(loss.cents, @claim_deductible)
    sums.yearly_deductible =
      min(sums.lost - sums.uncovered - sums.claim_deductibles, @yearly_deductible)
    sharable = loss.cents - (sums.deductibles() - deducted_before)

    // The insurer's part rounds half a cent down, since the customer's rounds it up.
    owed = (sharable * (100_00 - @share) + 49_99) / 100_00
    sums.share += sharable - owed
    payable += min(owed, @claim_limit else owed)
    sums.paid = min(payable, @yearly_limit else payable)
  }

  sums
}

pub fn Ledger.deductibles(self) -> Int { @claim_deductibles + @yearly_deductible }

pub fn Ledger.over_limit(self) -> Int { @lost - @uncovered - @deductibles() - @share - @paid }

pub fn Plan.cost(self, losses: [Loss]) -> Int {
  sums = @ledger(losses)
  @premium + sums.lost - sums.paid
}

pub fn ranked(plans: [Plan], ticked: [Peril], losses: [Loss]) -> List<Plan> {
  var rows = List<Plan>()
  for plan in plans {
    if ticked.any(peril => not plan.covers.has(peril)) { continue }
    ahead = rows.count(row => row.cost(losses) <= plan.cost(losses))
    rows.insert(ahead, plan)
  }

  rows
}

pub fn unneeded(plans: [Plan], years: [List<Loss>]) -> List<Peril> {
  var found = List<Peril>()
  for holders in 1..=plans.size {
    for peril in plans.flat_map(plan => plan.covers) {
      if years.any(losses => losses.any(loss => loss.peril == peril)) { continue }
      if plans.count(plan => plan.covers.has(peril)) == holders { found.push_unique(peril) }
    }
  }

  found
}

// The perils of these losses that no plan covers, in the order that they first appear.
pub fn unknown(plans: [Plan], losses: [Loss]) -> List<Peril> {
  perils = Set.of(losses.map(loss => loss.peril)).keys()
  perils.filter(peril => plans.all(plan => not plan.covers.has(peril)))
}

pub fn cash(cents: Int) -> Text { "{(cents / 100).with_commas()}.{(cents % 100).zero_pad(2)}" }

pub fn cell(cents: Int?) -> Text {
  if cents is some(n) { cash(n).replace(",", "") } else { "" }
}

pub fn policies_csv(plans: [Plan]) -> Text {
  var file = "policy,insurer,covers,premium,claim_deductible,yearly_deductible,"
  file.add("customer_percent,claim_limit,yearly_limit\n")
  for plan in plans {
    covers = plan.covers.map(peril => peril.name).join(";")
    file.add("{plan.name},,{covers},{plan.terms().map(n => cell(n)).join(",")}\n")
  }

  file
}

// The years are named Y0, Y1 and so on, and each year's losses L0, L1 and so on.
pub fn claims_csv(years: [List<Loss>]) -> Text {
  var file = "year,description,coverage,amount\n"
  for year, losses in years {
    if losses.is_empty() { file.add("Y{year},,,\n") }
    for at, loss in losses {
      file.add("Y{year},L{at},{loss.peril.name},{cell(loss.cents)}\n")
    }
  }

  file
}

const trillion = 1_000_000_000_000_00

// Every step that a chart can have. Fifty of the last make a trillion.
fn all_steps() -> List<Int> {
  List
    .filled_by(13, n => Int.pow(10, n))
    .flat_map(ten => [ten, 2 * ten, 5 * ten])
    .filter(step => step * 50 <= trillion)
}

// The sizes that a chart has in view, and the one that its cursor is on.
pub data Window { start: Int, step: Int, cursor: Int }

fn wins(listed: [Plan], own: Int, losses: [Loss]) -> Bool {
  cost = listed[own].cost(losses)
  listed.count(plan => plan.cost(losses) <= cost) == 1
}

pub fn term_text(row: Int, value: Int?) -> Text {
  number = value else return "no limit"
  if row == share_row { "{cash(number).trim_suffix("0").trim_suffix(".0")}%" } else { cash(number) }
}

// What the term in this row has to be for a win.
pub fn need(listed: [Plan], own: Int, losses: [Loss], row: Int) -> Text {
  (best, worst) = if row > share_row {
    (trillion, 0)
  } else {
    (0, if row == share_row { 100_00 } else { trillion })
  }

  if wins_with(listed, own, losses, row, worst) { return "any" }
  if not wins_with(listed, own, losses, row, best) { return "not alone" }

  // Give way for as long as it still wins, in ever smaller steps.
  var value = best
  for digit in reverse 0.."{max(best, worst) - 1}".size {
    step = (worst - best).sign() * Int.pow(10, digit)
    while wins_with(listed, own, losses, row, value + step) { value += step }
  }

  "{if best < worst { "at most" } else { "at least" }} {term_text(row, value)}"
}

fn wins_with(listed: [Plan], own: Int, losses: [Loss], row: Int, value: Int) -> Bool {
  var tried = copy listed
  tried[own] = listed[own].with_term(row, value)
  wins(tried, own, losses)
}

// The neighboring pairs of this step's 51 sizes in which the policy wins at one and not the other.
fn changes(listed: [Plan], own: Int, losses: [Loss], varied: Int, step: Int) -> Int {
  var tried = copy losses
  var outcomes = List.filled_by(51, at => {
    tried[varied].cents = at * step
    wins(listed, own, tried)
  })

  outcomes.dedup()
  outcomes.size - 1
}

pub fn Window.first(listed: [Plan], own: Int, losses: [Loss], varied: Int) -> Window {
  loss = losses[varied]
  wide_enough = all_steps().filter(step => step * 50 >= max(50_00, 2 * loss.cents))
  candidates =
    wide_enough.first_items(10).map(step => (-changes(listed, own, losses, varied, step), step))
  if candidates.sorted().first_where(pair => pair.0 != 0) is some((_, step)) {
    return Window.around(loss.cents, step)
  }

  finest = all_steps().first_where(step => {
    step * 50 >= max(50_00, 2 * loss.cents)
      and listed.all(plan => step * 50 >= 2 * (plan.claim_deductible + plan.yearly_deductible))
  }) else trillion / 50

  Window.around(loss.cents, finest)
}

fn Window.around(size: Int, step: Int) -> Window {
  cursor = size - size % step
  start = if size <= 50 * step { 0 } else { min(cursor - 25 * step, trillion - 50 * step) }
  Window { start, step, cursor }
}

pub fn Window.size_at(self, at: Int) -> Int { @start + at * @step }

pub fn Window.move_by(edit self, steps: Int) {
  @cursor = (@cursor + steps * @step).clamp(0, trillion)
  if not (@start <= @cursor <= @size_at(50)) { self = Window.around(@cursor, @step) }
}

pub fn Window.zoom_in(edit self) {
  if all_steps().last_where(step => step < @step) is some(step) {
    self = Window.around(@cursor, step)
  }
}

pub fn Window.zoom_out(edit self) {
  if all_steps().first_where(step => step > @step) is some(step) {
    self = Window.around(@cursor, step)
  }
}
