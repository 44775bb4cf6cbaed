// The state of the interface, and what the user can do to it.
import ./catalog { Catalog }
import ./listing { Listing }

pub data App {
  // The state is copied for each key, so anything large is frozen.
  listing: Frozen<Listing>,
  // A row of the listing, or 0 if that's empty.
  selected: Size = 0,
}

pub fn App.new(take source: Catalog) -> App {
  App { listing: Frozen.of(Listing.new(Frozen.of(source), [], 0)) }
}
