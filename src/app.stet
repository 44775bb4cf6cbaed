// The state of the interface, and what the user can do to it.
import ./catalog { Catalog }
import ./chart { Chart }
import ./listing { Listing }
import ./outlook { Outlook }
import ./term { Term, Value }
import ./trial
import ./warnings { Warnings }

// Every screen but the ranking is about the selected policy.
pub type Screen = ranking | policy | chart(Chart) | outlook(OutlookScreen)

// The outlook is what it takes for a policy to win, which `w` shows.
pub data OutlookScreen {
  // This ranks every year, so it's found just once for each listing.
  outlook: Frozen<Outlook>,
  is_from_policy: Bool,
  selected: Term = :premium,
  field: Field? = none,
}

// A value that's being typed for the selected term, and why the last one was refused.
pub data Field { typed: Text = "", refusal: Text? = none }

// Each case holds the row that its cursor is on.
pub type Picker = year(Size) | coverage(Size)

pub type App {
  // The state is copied for each key, so anything large is frozen.
  pub readonly loaded: Frozen<Catalog>,
  // Its catalog has any tried terms and coverages. Every cost and rank comes from here.
  pub readonly listing: Frozen<Listing>,
  // The positions of the policies that have any of those.
  pub readonly on_trial: List<Size> = [],
  pub readonly warnings: Frozen<Warnings>,
  // A position in the list of all policies, or none on an empty ranking. Only a policy's own
  // screen stays on one that isn't listed, which it does after a trial takes that off the list.
  pub readonly selected: Size? = none,
  // One of the year's claims, or 0 if it has none.
  pub selected_claim: Size = 0,
  pub screen: Screen = :ranking,
  pub picker: Picker? = none,
}
  claim @listing.catalog.years == @loaded.years and @listing.catalog.coverages == @loaded.coverages
  // No trial changes a warning.
  claim @warnings.source == @loaded
  claim @listing.catalog.policies.size == @loaded.policies.size
  claim if @selected is some(at) { at < @loaded.policies.size }
  claim every at: Size {
    @on_trial.has(at)
      == (at < @loaded.policies.size and @listing.catalog.policies[at] != @loaded.policies[at])
  }
  claim trial.is_none_reordered(@listing.catalog.policies, @loaded.policies)
  // A policy isn't on trial for having lost a coverage and gained it again.
  claim every at, offer in @listing.catalog.policies {
    @on_trial.has(at)
      != (trial.has_same_terms(offer, @loaded.policies[at])
        and trial.is_same_set(offer.covers, @loaded.policies[at].covers))
  }
  claim every i in 1..@on_trial.size { @on_trial[i - 1] < @on_trial[i] }
  // A tried term can't pass for a real one.
  claim @on_trial.is_empty() == (@listing.catalog == @loaded)

pub fn App.new(take source: Catalog) -> App {
  claim result.loaded.value == old source and result.on_trial.is_empty()

  loaded = Frozen.of(source)
  listed = Frozen.of(Listing.new(loaded, [], 0))
  found = Frozen.of(Warnings.new(loaded))
  App { loaded, listing: listed, warnings: found, selected: listed.rows.first()?.policy }
}

// Returns none if no policy is selected, or if the filter leaves it out.
pub fn App.selected_row(self) -> Size? {
  claim (result is none) == @listing.rows.all(row => some(row.policy) != @selected)
  claim if result is some(row) { @listing.rows.get(row)?.policy == @selected }

  @listing.row_of(try @selected)
}

// For the screens that always have a policy.
pub fn App.selected_policy(self) -> Size { @selected else panic("a policy is selected") }

// For those on which it's always listed.
pub fn App.listed_row(self) -> Size { @selected_row() else panic("the selected policy is listed") }

pub fn App.select_row(edit self, row: Size) {
  require row < @listing.rows.size

  @selected = @listing.rows[row].policy
}

// If the selected policy isn't listed, the selection goes to the top.
pub fn App.open_ranking(edit self) {
  @screen = :ranking
  if @selected_row() is none { @selected = @listing.rows.first()?.policy }
}

pub fn App.open_policy(edit self) {
  if @selected is not none { @screen = :policy }
}

pub fn App.has_rival(self) -> Bool { @selected_row() is not none and @listing.rows.size >= 2 }

// True unless the outlook's screen has figures for another listing or policy.
spec fn App.is_outlook_fresh(self) -> Bool {
  if @screen is :outlook(shown) {
    @selected_row() is some(row) and shown.outlook.value == Outlook.new(@listing, row)
  } else {
    true
  }
}

pub fn App.open_outlook(edit self) {
  require @has_rival()

  claim @screen is :outlook(_) and @is_outlook_fresh()

  found = Frozen.of(Outlook.new(@listing, @listed_row()))
  @screen = :outlook(OutlookScreen { outlook: found, is_from_policy: @screen is :policy })
}

pub fn App.close_outlook(edit self) {
  if @screen is :outlook(shown) and shown.is_from_policy {
    @screen = :policy
  } else {
    @open_ranking()
  }
}

// A chart needs a claim to vary, and another policy to beat.
pub fn App.can_chart(self) -> Bool { @has_rival() and not @listing.year().claims.is_empty() }

// True if the screen is a chart of the selected policy and claim, against the policies now listed.
spec fn App.charts_selection(self) -> Bool {
  @screen is :chart(shown)
    and @selected_row() is some(row)
    and shown.is_of(@listing, row, @selected_claim)
}

pub fn App.open_chart(edit self) {
  claim self == App { ..old self, screen: @screen }
  claim if @can_chart() { @charts_selection() } else { @screen == old @screen }

  // No chart is withheld when there's a claim and a rival, whatever `can_chart` says.
  claim if @selected_claim < @listing.year().claims.size
      and @selected_row() is some(row)
      and @listing.best_rival(row) is not none {
    @charts_selection()
  }

  // Nor is there one of a policy that isn't listed.
  claim if @selected_row() is none { @screen == old @screen }

  if @can_chart() {
    @screen = :chart(Chart.new(@listing, @listed_row(), @selected_claim))
  }
}

pub fn App.chart_next_claim(edit self) {
  claim @listing == old @listing and @selected == old @selected
  claim if @can_chart() { @charts_selection() }

  spec next = old @selected_claim + 1
  claim if next < @listing.year().claims.size { @selected_claim == next }
  claim if next == @listing.year().claims.size { @selected_claim == 0 }

  @selected_claim = (@selected_claim + 1) % @listing.year().claims.size
  @open_chart()
}

pub fn App.choose_year(edit self, year_index: Size) {
  claim @listing.catalog == old @listing.catalog and @listing.required == old @listing.required
  claim @listing.year_index == year_index
  claim @is_outlook_fresh()

  @relist(Listing.new(@listing.catalog, @listing.required, year_index))
  @selected_claim = 0
}

pub fn App.toggle_coverage(edit self, coverage: Text) {
  claim @listing.catalog == old @listing.catalog and @listing.year_index == old @listing.year_index
  claim every name: Text {
    @listing.required.has(name) == ((old @listing.required).has(name) != (name == coverage))
  }

  var required = @listing.required
  if required.has(coverage) {
    required.retain(name => name != coverage)
  } else {
    required.push(coverage)
  }

  @relist(Listing.new(@listing.catalog, required, @listing.year_index))
}

// Gives the selected policy this value, on top of any other trials.
pub fn App.try_value(edit self, value: Value) {
  claim old @selected is some(at)
    and trial.is_changed(@listing.catalog, old @listing.catalog, at, value)
  claim @loaded == old @loaded and @is_outlook_fresh()
  claim @listing.required == old @listing.required
    and @listing.year_index == old @listing.year_index

  changed = trial.with_value(@listing.catalog, @selected_policy(), value)
  @relist(Listing.new(Frozen.of(changed), @listing.required, @listing.year_index))
}

// True if a policy's screen that was open still shows that policy.
spec fn App.keeps_policy_open(self, was: App) -> Bool {
  if was.screen is :policy { @screen is :policy and @selected == was.selected } else { true }
}

// The selected policy gains the selected claim's coverage, or loses it, on top of any other trials.
pub fn App.switch_coverage(edit self) {
  require @selected_claim < @listing.year().claims.size

  spec needed = old @listing.year().claims[@selected_claim].coverage
  claim old @selected is some(at)
    and trial.is_switched(@listing.catalog, old @listing.catalog, at, needed)
  claim @loaded == old @loaded and @warnings == old @warnings
  claim @listing.required == old @listing.required
    and @listing.year_index == old @listing.year_index
  claim @keeps_policy_open(old self) and @selected_claim == old @selected_claim

  tried = @selected_policy()
  coverage = @listing.year().claims[@selected_claim].coverage
  changed = trial.with_switch(@listing.catalog, tried, coverage, @loaded.policies[tried].covers)
  @relist(Listing.new(Frozen.of(changed), @listing.required, @listing.year_index))
}

pub fn App.end_trials(edit self) {
  claim @listing.catalog == old @loaded and @on_trial.is_empty() and @is_outlook_fresh()
  claim @listing.required == old @listing.required
    and @listing.year_index == old @listing.year_index
  claim @keeps_policy_open(old self)

  @relist(Listing.new(@loaded, @listing.required, @listing.year_index))
}

pub fn App.is_typing(self) -> Bool { @screen is :outlook(shown) and shown.field is not none }

// Tries the field's value and closes it, or leaves it open with the reason for refusing that.
pub fn App.submit_field(edit self) {
  :outlook(shown) = edit @screen else panic("only that screen has a field")
  edit field = shown.field else panic("the field is open")
  value = shown.selected.read_typed(field.typed) catch refusal {
    field.refusal = refusal.message
    return
  }

  shown.field = none
  @try_value(value)
}

// Every change of the year, the filter or the trials ends here. The selection is a policy and not a
// row, so it stays on that policy wherever it moves.
fn App.relist(edit self, take next: Listing) {
  proved require next.catalog.years == @loaded.years and next.catalog.coverages == @loaded.coverages
  proved require trial.is_none_reordered(next.catalog.policies, @loaded.policies)

  claim @listing.value == old next
  claim @loaded == old @loaded and @is_outlook_fresh()
  claim @keeps_policy_open(old self)
  claim if old @selected is some(at) and @listing.rows.any(row => row.policy == at) {
    @selected == at
      and (@screen is :outlook(_)) == (old @screen is :outlook(_) and @listing.rows.size >= 2)
  } else if @screen is :policy {
    @selected == old @selected
  } else {
    @screen is :ranking and @selected == @listing.rows.first()?.policy
  }

  @on_trial = trial.changed_policies(@loaded.policies, next.catalog.policies)
  @listing = Frozen.of(next)
  @fit_screen_to_listing()
}

// A new listing can leave out the selected policy or its rivals, or bring them back.
fn App.fit_screen_to_listing(edit self) {
  match @screen {
    :policy => {}
    :outlook(_) => if @has_rival() { @refresh_outlook() } else { @close_outlook() }
    // No key changes the listing under a chart, which has its own copy.
    :ranking | :chart(_) => if @selected_row() is none { @open_ranking() }
  }
}

fn App.refresh_outlook(edit self) {
  found = Frozen.of(Outlook.new(@listing, @listed_row()))
  if edit @screen is :outlook(shown) { shown.outlook = found }
}
