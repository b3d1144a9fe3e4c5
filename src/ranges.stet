// The ranges of the study file's numbers. Each is checked as the file is read, and a value outside
// it is refused with these words.

pub type Positive = F64 where it > 0.0, "must be above 0"
pub type NotNegative = F64 where it >= 0.0, "can't be negative"
pub type AtLeastOne = F64 where it >= 1.0, "must be at least 1"

pub type AirCelsius = F64
  where -100.0 <= it <= 100.0, "must be an air temperature, from -100 to 100"

pub type Minutes = Int where it >= 0, "can't be negative"
pub type LookAhead = Int where it >= 1, "must be at least 1"
