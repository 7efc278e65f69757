// The quantities that an operator writes down. Their ranges are far wider than any canal needs, and
// are there to catch a wrong unit.

// In km/h.
pub type Speed = Decimal(2) where 1 <= it <= 200

// From crest to trough, in centimeters.
pub type Height = Decimal(1) where 0 <= it <= 500
