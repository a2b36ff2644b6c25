// The loss model that the user supplies, as a JSON file.
import bytes { Bytes }
import json { Json }

// Every amount in a model is exact as a float, which is how claim sizes are drawn.
pub type Amount = Int where 0 <= it <= 1_000_000_000_000_000

pub type Label = Text where is_label(it), "must be one line of text, and not blank"
pub type Frequency = F64 where 0.0 <= it <= 1e9, "must be 0 to 1000000000"
pub type Positive = F64 where 0.0 < it <= 1e15, "must be above 0, and at most 1e15"
pub type Lines = List<Line> where it.size > 0, "must have a line of business"

pub data Model { name: Label, currency: Label, lines: Lines }

// A line of business. Its number of claims in a year has a Poisson distribution. The insurer pays
// the part of each claim that's above `deductible`, and at most `limit`.
pub data Line {
  name: Label,
  claims_per_year: Frequency,
  severity: Severity,
  deductible: Amount = 0,
  limit: Amount? = none,
}

// The distribution of a claim's size.
pub type Severity = fixed(Fixed) | lognormal(Lognormal) | pareto(Pareto)

pub data Fixed { amount: Amount }
pub data Lognormal { median: Positive, sigma: Positive }
pub data Pareto { minimum: Positive, alpha: Positive }

pub Model is Json
pub Model is Bytes
pub Severity is Json { tag = :member("type") }

fn is_label(text: Str) -> Bool {
  not text.is_blank() and not text.chars.any(char => char.is_unsafe_to_print())
}

// A field that isn't known is an error, since a misspelled "limit" would change every figure.
pub fn parse(source: [u8]) -> Model { json.decode_strict<Model>(source, accepts_non_finite: false) }
