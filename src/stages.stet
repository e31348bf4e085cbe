// Times a train over a piece of track with one speed limit. It accelerates, holds its speed and
// then slows, and any of the three may take no time. Speeds are only ever rounded down, so what's
// timed is a way of driving that's really possible, and the fastest train takes no longer.
import ./driving { Rates }
import ./rules/journeys { Drive }
import ./units { Rate }

// A speed in millimetres an hour, up to 1,000 km/h. At the gentlest rate, a train gains one of
// these in 28 microseconds, so rounding to them costs far less than a hundredth of a second.
pub type MillimetresPerHour = Int where 0 <= it <= 1_000_000_000
pub type SquaredSpeed = Int where 0 <= it <= 1_000_000_000_000_000_000

// No block is slower than a metre an hour, and there's room to reach that within any millimetre.
const crawl = 1000
pub type MovingSpeed = MillimetresPerHour where it >= crawl

// At a crawl, a millimetre takes 3.6 seconds. Only claims and proofs use this.
pub const crawl_nanoseconds_per_millimetre = 3_600_000_000

pub type Millimetres = Int where 0 <= it <= 3_000_000_000_000

pub data Stage {
  length: Millimetres,
  entry: MillimetresPerHour,
  peak: MovingSpeed,
  exit: MillimetresPerHour,
} where entry <= peak and exit <= peak

// The stage as a journey's rival, if it begins at `from`.
pub spec fn Stage.drive(self, from: Int, dwell: Int) -> Drive {
  Drive { from, to: from + @length, entry: @entry, peak: @peak, exit: @exit, dwell }
}

// Returns how much the square of a speed changes over a distance, by v² = u² + 2as.
pub fn squared_change(rate: Rate, distance: Millimetres) -> i128 {
  claim result == 2 * 3600 * 3600 * rate.units * distance

  i128(2 * 3600 * 3600 * rate.units) * distance
}

// Whether there's room to accelerate to the peak and to slow from it.
pub fn Stage.fits(self, rates: Rates) -> Bool {
  claim never panics
  claim result == (@drive(0, 0).steady_distance(rates) >= 0)

  gained = i128(@peak * @peak - @entry * @entry)
  shed = i128(@peak * @peak - @exit * @exit)
  gained * rates.deceleration.units + shed * rates.acceleration.units
    <= squared_change(rates.acceleration, @length) * rates.deceleration.units
}

// Returns the stage with a lower peak, and with its ends brought down to that if they're above it.
fn Stage.capped(self, peak: MovingSpeed) -> Stage {
  Stage { length: @length, entry: min(@entry, peak), peak, exit: min(@exit, peak) }
}

// Takes the highest speeds that are allowed, and lowers the peak until there's room to reach it.
pub fn fastest(limits: Stage, rates: Rates) -> Stage {
  require limits.length > 0

  claim never panics
  claim result.peak <= limits.peak and result == limits.capped(result.peak)
  claim result.fits(rates)
  claim result.peak == limits.peak or not limits.capped(result.peak + 1).fits(rates)

  if limits.fits(rates) { return limits }

  above_crawl =
    (limits.peak - crawl).partition_point(extra => limits.capped(crawl + extra + 1).fits(rates))
  limits.capped(crawl + above_crawl)
}

// Rounds up. Changing between speeds u and v takes (v - u)² / 2av longer than covering the same
// track at v, so this is the time at the peak speed, plus that much for each end.
pub fn Stage.nanoseconds(self, rates: Rates) -> i128 {
  claim never panics
  claim if @fits(rates) {
    @drive(0, 0).moves_within(rates, result) and not @drive(0, 0).moves_within(rates, result - 1)
  }

  // That's at most twice the time at a crawl.
  claim if @fits(rates) {
    0 <= result <= @length * (2 * crawl_nanoseconds_per_millimetre)
  }

  (acceleration, deceleration) = (rates.acceleration.units, rates.deceleration.units)
  at_peak = squared_change(rates.acceleration, @length) * deceleration
  accelerating = i128((@peak - @entry) * (@peak - @entry)) * deceleration
  slowing = i128((@peak - @exit) * (@peak - @exit)) * acceleration
  per_second = i128(2 * 3600 * acceleration * deceleration) * @peak
  prove if @fits(rates) { accelerating + slowing <= at_peak } by {
    // Neither change of speed loses more time than its track would take at the peak.
    prove (@peak - @entry) * (@peak - @entry) <= @peak * @peak - @entry * @entry
    prove (@peak - @exit) * (@peak - @exit) <= @peak * @peak - @exit * @exit
  }

  prove 2 * at_peak * 1_000_000_000 <= @length * (2 * crawl_nanoseconds_per_millimetre) * per_second
  ((at_peak + accelerating + slowing) * 1_000_000_000).div_round(per_second, :ceiling) else never
}
