// Other terms, tried on a copy of the loaded policies.
import ./catalog { Catalog }
import ./policy { Policy }
import ./term { Value }

// `changed` is a position in the list of all policies.
pub fn with_value(source: Catalog, changed: Size, value: Value) -> Catalog {
  require changed < source.policies.size

  var policies = source.policies
  policies[changed] = value.applied_to(source.policies[changed])
  Catalog { ..source, policies }
}

// Returns the positions of the policies that aren't as they were loaded, in the file's order.
pub fn changed_policies(loaded: [Policy], current: [Policy]) -> List<Size> {
  require loaded.size == current.size

  var found = List<Size>()
  for at, offer in current {
    if offer != loaded[at] { found.push(at) }
  }

  found
}
