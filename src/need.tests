import ./catalog { Catalog }
import ./samples { fire, one_year }

fn needs(take source: Catalog, name: Str, year: Size = 0, required: [Text] = []) -> List<Need> {
  listed = Listing.new(Frozen.of(source), required, year)
  own = listed.rows.find_where(row => listed.catalog.policies[row.policy].name == name)
    else panic("it's listed")
  Term.all.map(varied => to_win(listed, own, varied))
}

test "a loser is told what to change" {
  expect needs(samples.pet_insurance(), "Per Visit") == [
    :up_to(:premium(131.14)),
    :up_to(:claim_deductible(47.71)),
    :not_alone,
    :not_alone,
    :not_alone,
    :not_alone,
  ]
}

test "no single term is enough in 8 of the sample's 32 losing pairs" {
  source = Frozen.of(samples.pet_insurance())
  var losing = 0, stuck = 0
  for year in 0..source.years.size {
    listed = Listing.new(source, [], year)
    for own in 0..listed.rows.size {
      if own == 0 and not listed.is_tied(own) { continue }
      losing += 1
      if Term.all.all(varied => to_win(listed, own, varied) is :not_alone) { stuck += 1 }
    }
  }

  expect (stuck, losing) == (8, 32)
}

// What a free policy that pays for everything needs, against a rival that costs this much.
fn needs_against(rival_cost: Amount, loss: Amount) -> List<Need> {
  free = Policy { name: "Free", covers: ["fire"] }
  rival = Policy { ..free, name: "Rival", premium: rival_cost }
  needs(one_year([free, rival], [fire(loss)]), "Free")
}

test "a tie isn't a win" { expect needs_against(0, 5).all(found => found is :not_alone) }

test "a figure can be the most generous amount that a file allows" {
  expect needs_against(0.01, max_amount) == [
    :up_to(:premium(0)),
    :up_to(:claim_deductible(0)),
    :up_to(:yearly_deductible(0)),
    :up_to(:customer_percent(0)),
    :up_to(:claim_limit(max_amount)),
    :up_to(:yearly_limit(max_amount)),
  ]
}

test "if only the least generous value loses, that isn't any" {
  expect needs_against(max_amount, max_amount) == [
    :up_to(:premium(999_999_999_999.99)),
    :up_to(:claim_deductible(999_999_999_999.99)),
    :up_to(:yearly_deductible(999_999_999_999.99)),
    :up_to(:customer_percent(99.99)),
    :up_to(:claim_limit(0.01)),
    :up_to(:yearly_limit(0.01)),
  ]
}
