// The quantities in the input. Each is an exact decimal, so nothing is rounded as it's read.

pub type Metres = Decimal(3)
pub type Kmh = Decimal(3)
pub type Permille = Decimal(3)
pub type Seconds = Decimal(3)

// The spec sets no limits. A billion is beyond any railway, and keeps the arithmetic in 64 bits.
pub type Length = Metres where 0 < it <= 1_000_000_000
pub type Distance = Metres where 0 <= it <= 1_000_000_000
pub type Speed = Kmh where 0 < it <= 1_000_000_000
pub type Time = Seconds where 0 <= it <= 1_000_000_000

// A train's head can get as far as the longest line, overlap and train put together.
pub type Position = Metres where 0 <= it <= 3_000_000_000

// Metres of rise in each kilometre, in the direction of travel, so downhill is negative.
pub type Gradient = Permille

// How quickly a train gains or loses speed. The limits are the owner's.
pub type MetresPerSecondSquared = Decimal(3)
pub type Rate = MetresPerSecondSquared where 0.01 <= it <= 5

// How long a train stands at a station. The limit is the owner's.
pub type Dwell = Seconds where 0 <= it <= 3600

// Writes a quantity exactly, with no more decimal places than it needs.
pub fn number_text<D: Decimal>(value: D) -> Text { value.text().without_trailing_zeros() }
