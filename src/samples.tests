// The catalogs that the tests of other modules start from.
import ./catalog { Catalog, Year }
import ./money { Amount }
import ./policy { Claim, Policy }

// The files in sample/.
pub const policies_csv: Str = embed "../sample/policies.csv"
pub const claims_csv: Str = embed "../sample/claims.csv"

// The same, without their headings.
pub const policy_rows: Text = policies_csv.trim_prefix("{policies_csv.lines()[0]}\n")
pub const claim_rows: Text = claims_csv.trim_prefix("{claims_csv.lines()[0]}\n")

pub fn pet_insurance() -> Catalog {
  Catalog.read(policies_csv, claims_csv) catch _ { panic("the samples are valid") }
}

// The sample, with a text replaced in whichever file has it.
pub fn edited(was: Str, now: Str) -> Catalog {
  expect policies_csv.contains(was) or claims_csv.contains(was)
  Catalog.read(policies_csv.replace(was, now), claims_csv.replace(was, now))
}

// Reads these rows under the sample's headings. A file that's left out is the sample's own.
pub fn catalog_of(policies: Str = policy_rows, claims: Str = claim_rows) -> Catalog {
  Catalog.read("{policies_csv.lines()[0]}\n{policies}", "{claims_csv.lines()[0]}\n{claims}")
}

// Makes a catalog without reading any file. Its only year is named Y.
pub fn one_year(take policies: List<Policy>, take claims: List<Claim>) -> Catalog {
  coverages = Set.of(policies.flat_map(offer => offer.covers)).keys()
  Catalog { policies, coverages, years: [Year { name: "Y", claims }] }
}

pub fn fire(amount: Amount) -> Claim { Claim { coverage: "fire", amount } }
