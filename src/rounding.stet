// Figures that are equal on paper can come out a hair apart in floating point. These are the three
// allowances for that. Each lets a value that's just short of a figure count as that figure. Their
// sizes differ on purpose, since each suits its own quantity, so don't make them one.

// A temperature's is a fixed amount, since a limit in °C may be zero or below.
const kelvin_allowance = 1e-9

// A load's is a share of the figure, since loads may be of any size.
const load_share_allowance = 1e-12

// An outage's is a fixed amount, since it's only ever compared with whole minutes.
const minute_allowance = 1e-9

// True if the temperature is under this figure. The arithmetic can make 20.4 + 52.3 a hair under
// 72.7, which isn't under it. Nor is a temperature that has overflowed.
pub fn is_under(celsius: F64, figure: F64) -> Bool { figure - celsius >= kelvin_allowance }

// True if the load is at or over this level. The arithmetic makes 400 kVA times 2.3 a hair under
// 920, which reaches it.
pub fn reaches(kva: F64, level: F64) -> Bool {
  claim if level > 0.0 and kva >= level { result }

  kva >= level * (1.0 - load_share_allowance)
}

// Rounds an outage down. The arithmetic can leave what's carried over a hair short of a whole
// minute, which counts as that minute.
pub fn whole_minutes(outage_minutes: F64) -> F64 { (outage_minutes + minute_allowance).floor() }
