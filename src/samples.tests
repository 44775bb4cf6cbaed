// The files in sample/, for the tests of other modules.
import ./catalog { Catalog }

pub const policies_csv: Str = embed "../sample/policies.csv"
pub const claims_csv: Str = embed "../sample/claims.csv"

pub fn pet_insurance() -> Catalog {
  Catalog.read(policies_csv, claims_csv) catch _ { panic("the samples are valid") }
}

// The sample, with a text replaced in whichever file has it.
pub fn edited(was: Str, now: Str) -> Catalog {
  expect policies_csv.contains(was) or claims_csv.contains(was)
  Catalog.read(policies_csv.replace(was, now), claims_csv.replace(was, now))
}
