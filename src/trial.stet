// Other terms, tried on a copy of the loaded policies.
import ./catalog { Catalog }
import ./policy { Policy }
import ./term { Value }

// True if the policy at `changed` now has this value, and all else is as it was.
pub spec fn is_changed(now: Catalog, was: Catalog, changed: Int, value: Value) -> Bool {
  now.years == was.years
    and now.coverages == was.coverages
    and now.policies.size == was.policies.size
    and every at, offer in was.policies {
      now.policies[at] == if at == changed { value.applied_to(offer) } else { offer }
    }
}

// `changed` is a position in the list of all policies.
pub fn with_value(source: Catalog, changed: Size, value: Value) -> Catalog {
  require changed < source.policies.size

  claim is_changed(result, source, changed, value)

  var policies = source.policies
  policies[changed] = value.applied_to(source.policies[changed])
  Catalog { ..source, policies }
}

// Returns the positions of the policies that aren't as they were loaded, in the file's order.
pub fn changed_policies(loaded: [Policy], current: [Policy]) -> List<Size> {
  require loaded.size == current.size

  claim every at: Size {
    result.has(at) == (at < loaded.size and current[at] != loaded[at])
  }

  claim every i in 1..result.size { result[i - 1] < result[i] }

  var found = List<Size>()
  for at, offer in current {
    if offer != loaded[at] { found.push(at) }
  }

  found
}
