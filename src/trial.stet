// Other terms and coverages, tried on a copy of the loaded policies.
import ./catalog { Catalog }
import ./policy { Policy }
import ./term { Value }

// True if the policy at `changed` now has this value, and all else is as it was.
pub spec fn is_changed(now: Catalog, was: Catalog, changed: Int, value: Value) -> Bool {
  now.years == was.years
    and now.coverages == was.coverages
    and now.policies.size == was.policies.size
    and every at, offer in was.policies {
      now.policies[at] == if at == changed { value.applied_to(offer) } else { offer }
    }
}

// `changed` is a position in the list of all policies.
pub fn with_value(source: Catalog, changed: Size, value: Value) -> Catalog {
  require changed < source.policies.size

  claim is_changed(result, source, changed, value)

  var policies = source.policies
  policies[changed] = value.applied_to(source.policies[changed])
  Catalog { ..source, policies }
}

// True if the policy at `changed` has gained or lost this coverage, and all else is as it was.
pub spec fn is_switched(now: Catalog, was: Catalog, changed: Int, coverage: Text) -> Bool {
  now.years == was.years
    and now.coverages == was.coverages
    and now.policies.size == was.policies.size
    and every at, offer in was.policies {
      if at == changed {
        has_same_terms(now.policies[at], offer) and every name: Text {
          now.policies[at].covers.has(name) == (offer.covers.has(name) != (name == coverage))
        }
      } else {
        now.policies[at] == offer
      }
    }
}

pub spec fn has_same_terms(now: Policy, was: Policy) -> Bool {
  Policy { ..now, covers: was.covers } == was
}

pub spec fn is_same_set(now: [Text], was: [Text]) -> Bool {
  now.all(name => was.has(name)) and was.all(name => now.has(name))
}

// True if no policy has just its loaded coverages in another order, so that `==` compares the sets.
pub spec fn is_none_reordered(now: [Policy], loaded: [Policy]) -> Bool {
  now.size == loaded.size and every at, offer in loaded {
    if is_same_set(now[at].covers, offer.covers) { now[at].covers == offer.covers }
  }
}

// The policy at `changed` gains this coverage, or loses it if it has it. `loaded` is what it
// covered in the file.
pub fn with_switch(source: Catalog, changed: Size, coverage: Text, loaded: [Text]) -> Catalog {
  require changed < source.policies.size

  claim is_switched(result, source, changed, coverage)
  claim if is_same_set(result.policies[changed].covers, loaded) {
    result.policies[changed].covers == loaded
  }

  var policies = source.policies
  policies[changed].covers = switched(source.policies[changed].covers, coverage, loaded)
  Catalog { ..source, policies }
}

// The loaded coverages come first, in their order, and then the others in the order gained.
fn switched(covers: [Text], coverage: Text, loaded: [Text]) -> List<Text> {
  claim every name: Text { result.has(name) == (covers.has(name) != (name == coverage)) }
  claim if is_same_set(result, loaded) { result == loaded }

  var held = covers.filter(name => name != coverage)
  if not covers.has(coverage) { held.push(coverage) }
  loaded.filter(name => held.has(name)) + held.filter(name => not loaded.has(name))
}

// Returns the positions of the policies that aren't as they were loaded, in the file's order.
pub fn changed_policies(loaded: [Policy], current: [Policy]) -> List<Size> {
  require loaded.size == current.size

  claim every at: Size {
    result.has(at) == (at < loaded.size and current[at] != loaded[at])
  }

  claim every i in 1..result.size { result[i - 1] < result[i] }

  var found = List<Size>()
  for at, offer in current {
    if offer != loaded[at] { found.push(at) }
  }

  found
}
