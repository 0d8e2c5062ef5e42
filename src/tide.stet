// The level of the sea, as a sum of harmonic constituents. Times are seconds since the dye's
// release.
import json { Json }
import math { tau }

pub const hour = 3600
pub const day = 24 * hour

// A little over a lunar day, so any span this long has a whole daily tide, or two half-daily ones.
pub const tidal_day = 25 * hour

const year = 365 * day

// The seconds between the levels that a search of the year looks at.
const interval = 600

// The metres by which the search for the highest level may miss it.
const shortfall = 0.001

pub type Level = F64 where -1000.0 <= it <= 1000.0, "must be -1000 to 1000"
pub type Amplitude = F64 where 0.0 <= it <= 100.0, "must be 0 to 100"
pub type Period = F64 where it >= 1.0, "must be at least 1"
pub type Phase = F64 where -360.0 <= it <= 360.0, "must be -360 to 360"

pub data Constituent { amplitude_m: Amplitude, period_h: Period, phase_deg: Phase = 0.0 }
pub data Tide { mean_level_m: Level = 0.0, constituents: List<Constituent> }

pub Tide is Json

pub fn Tide.level(self, time: F64) -> F64 {
  var level: F64 = @mean_level_m
  for wave in @constituents {
    turns = time / (wave.period_h * F64(hour)) - wave.phase_deg / 360.0
    level += wave.amplitude_m * (tau * turns).cos()
  }

  level
}

// The sea is never lower than this.
pub fn Tide.lowest_possible(self) -> F64 {
  @mean_level_m - @constituents.sum(wave => F64(wave.amplitude_m))
}

// The most that the sea's rise can speed up or slow down, in m/s².
fn Tide.greatest_acceleration(self) -> F64 {
  var total = 0.0
  for wave in @constituents {
    total += wave.amplitude_m * (tau / (wave.period_h * F64(hour))).powi(2)
  }

  total
}

// The highest level that the sea reaches in a year, or in `days` if that's longer, with a tidal day
// added at each end. It's a level that the sea really has, and at most `shortfall` too low.
pub fn Tide.highest(self, days: Int) -> F64 {
  end = F64(max(year, days * day) + tidal_day)
  acceleration = @greatest_acceleration()
  var time = F64(-tidal_day), highest = @level(end)
  while time < end {
    level = @level(time)
    highest = max(highest, level)

    // The sea is still at a crest, so it needs at least this long to rise to one that would matter.
    time += (2.0 * (highest - level + shortfall) / acceleration).sqrt()
  }

  highest
}

// When the sea rises or falls fastest in the year after the release.
fn Tide.strongest_time(self) -> Int {
  var strongest = 0, greatest = 0.0, before = @level(0.0)
  for time in 0..year by interval {
    after = @level(F64(time + interval))
    change = (after - before).abs()
    if change > greatest { (strongest, greatest) = (time, change) }
    before = after
  }

  strongest
}

// When the sea is highest in the year after the release, or lowest if `sign` is -1.
fn Tide.extreme_time(self, sign: F64) -> Int {
  var extreme = 0, greatest = sign * @level(0.0)
  for time in 0..year by interval {
    height = sign * @level(F64(time))
    if height > greatest { (extreme, greatest) = (time, height) }
  }

  extreme
}

// The tides of the year that moorings have to stand. The fastest isn't enough. A high culvert runs
// hardest on the highest tide, and a shallow entrance on the lowest.
pub fn Tide.harshest_times(self) -> List<Int> {
  claim result.has(@strongest_time())

  [@strongest_time(), @extreme_time(1.0), @extreme_time(-1.0)]
}

// When the sea was highest in the tidal day up to `time`, looking back in whole steps.
pub fn Tide.high_water_before(self, time: Int, step: Int) -> Int {
  var highest = time
  for steps in 1..=tidal_day / step {
    earlier = time - steps * step
    if @level(F64(earlier)) > @level(F64(highest)) { highest = earlier }
  }

  highest
}
