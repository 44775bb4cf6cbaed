// The state of the interface, and what the user can do to it.
import ./catalog { Catalog }
import ./chart { Chart }
import ./listing { Listing }

// Every screen but the ranking is about the selected policy.
pub type Screen = ranking | policy | chart(Chart)

// Each case holds the row that its cursor is on.
pub type Picker = year(Size) | coverage(Size)

pub data App {
  // The state is copied for each key, so anything large is frozen.
  listing: Frozen<Listing>,
  // A row of the listing, or 0 if that's empty.
  selected: Size = 0,
  // One of the year's claims, or 0 if it has none.
  selected_claim: Size = 0,
  screen: Screen = :ranking,
  picker: Picker? = none,
}

pub fn App.new(take source: Catalog) -> App {
  App { listing: Frozen.of(Listing.new(Frozen.of(source), [], 0)) }
}

pub fn App.open_policy(edit self) {
  if not @listing.rows.is_empty() { @screen = :policy }
}

// A chart needs a claim to vary, and another policy to beat.
pub fn App.can_chart(self) -> Bool {
  @listing.rows.size >= 2 and not @listing.year().claims.is_empty()
}

pub fn App.open_chart(edit self) {
  if @can_chart() {
    @screen = :chart(Chart.new(@listing, @selected, @selected_claim))
  }
}

pub fn App.chart_next_claim(edit self) {
  @selected_claim = (@selected_claim + 1) % @listing.year().claims.size
  @open_chart()
}

pub fn App.choose_year(edit self, year_index: Size) {
  @relist(Listing.new(@listing.catalog, @listing.required, year_index))
  @selected_claim = 0
}

pub fn App.toggle_coverage(edit self, coverage: Text) {
  var required = @listing.required
  if required.find(coverage) is some(at) { required.remove(at) } else { required.push(coverage) }
  @relist(Listing.new(@listing.catalog, required, @listing.year_index))
}

// The selection stays on its policy wherever that moves, or goes to the top if it's filtered out.
fn App.relist(edit self, take next: Listing) {
  followed = @listing.rows.get(@selected)?.policy
  @selected = next.rows.find_where(row => some(row.policy) == followed) else 0
  @listing = Frozen.of(next)
}
