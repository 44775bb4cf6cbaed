// The six terms of a policy that an insurer can change, and their values.
import ./cell { Cell }
import ./money { Amount, Percent }
import ./policy { Policy, is_limit_as_high }

// Each is named as its column in the file is.
pub table Term      | title: Str {
  premium           | "Premium"
  claim_deductible  | "Deductible per claim"
  yearly_deductible | "Yearly deductible"
  customer_percent  | "Customer's share"
  claim_limit       | "Limit per claim"
  yearly_limit      | "Yearly limit"
}

// One term, with any value that a file allows for it.
pub type Value =
  | premium(Amount)
  | claim_deductible(Amount)
  | yearly_deductible(Amount)
  | customer_percent(Percent)
  | claim_limit(Amount?)
  | yearly_limit(Amount?)

pub spec fn Value.term(self) -> Term {
  match self {
    :premium(_) => :premium
    :claim_deductible(_) => :claim_deductible
    :yearly_deductible(_) => :yearly_deductible
    :customer_percent(_) => :customer_percent
    :claim_limit(_) => :claim_limit
    :yearly_limit(_) => :yearly_limit
  }
}

// It's false for values of two different terms.
pub spec fn Value.is_as_generous(self, other: Value) -> Bool {
  match (self, other) {
    (:premium(own), :premium(theirs)) => own <= theirs
    (:claim_deductible(own), :claim_deductible(theirs)) => own <= theirs
    (:yearly_deductible(own), :yearly_deductible(theirs)) => own <= theirs
    (:customer_percent(own), :customer_percent(theirs)) => own <= theirs
    (:claim_limit(own), :claim_limit(theirs)) => is_limit_as_high(own, theirs)
    (:yearly_limit(own), :yearly_limit(theirs)) => is_limit_as_high(own, theirs)
    else => false
  }
}

pub fn Term.value_in(self, offer: Policy) -> Value {
  claim result.term() == self

  match self {
    :premium => :premium(offer.premium)
    :claim_deductible => :claim_deductible(offer.claim_deductible)
    :yearly_deductible => :yearly_deductible(offer.yearly_deductible)
    :customer_percent => :customer_percent(offer.customer_percent)
    :claim_limit => :claim_limit(offer.claim_limit)
    :yearly_limit => :yearly_limit(offer.yearly_limit)
  }
}

pub fn Value.applied_to(self, take offer: Policy) -> Policy {
  claim every other: Term {
    other.value_in(result) == if other == @term() { self } else { other.value_in(old offer) }
  }

  claim (result.name, result.insurer, result.covers)
    == old (offer.name, offer.insurer, offer.covers)

  match self {
    :premium(premium) => Policy { ..offer, premium }
    :claim_deductible(claim_deductible) => Policy { ..offer, claim_deductible }
    :yearly_deductible(yearly_deductible) => Policy { ..offer, yearly_deductible }
    :customer_percent(customer_percent) => Policy { ..offer, customer_percent }
    :claim_limit(claim_limit) => Policy { ..offer, claim_limit }
    :yearly_limit(yearly_limit) => Policy { ..offer, yearly_limit }
  }
}

pub fn Term.read(self, given: Cell) -> Value {
  claim if succeeds { result.term() == self }

  match self {
    :premium => :premium(given.amount())
    :claim_deductible => :claim_deductible(given.optional_amount() else 0)
    :yearly_deductible => :yearly_deductible(given.optional_amount() else 0)
    :customer_percent => :customer_percent(given.percent())
    :claim_limit => :claim_limit(given.optional_amount())
    :yearly_limit => :yearly_limit(given.optional_amount())
  }
}

// Reads what was typed as if it were this term's cell in the file.
pub fn Term.read_typed(self, typed: Str) -> Value { @read(Cell.new(@name, typed)) }
