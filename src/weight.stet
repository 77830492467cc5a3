// Weights, and how they're written.

pub type Kg = Decimal(2)

// A bar, a plate or both. No barbell holds more than a tonne.
pub type Weight = Kg where 0 < it <= 1000

pub fn parse(text: Str) -> Weight? { Weight.of(try Kg.read(text)) }

// Writes a weight as a lifter would, as in "100" or "62.5".
pub fn format(weight: Kg) -> Text { weight.text().without_trailing_zeros() }

expect parse("1.25") == 1.25
expect parse(each("0", "-20", "1000.01", "1.125", "heavy", "")) is none
expect format(100) == "100" and format(62.5) == "62.5"

test "every weight is written exactly" {
  for hundredths in 1..=100_000 {
    expect parse(format(Kg.units(hundredths))) == Kg.units(hundredths)
  }
}
