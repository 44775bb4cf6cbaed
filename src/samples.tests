// The files in sample/, for the tests of other modules.
import ./catalog { Catalog }

pub const policies_csv: Str = embed "../sample/policies.csv"
pub const claims_csv: Str = embed "../sample/claims.csv"

pub fn pet_insurance() -> Catalog {
  Catalog.read(policies_csv, claims_csv) catch _ { panic("the samples are valid") }
}
