// Finds where a curve is steep. It follows the curve itself, and not the caller's volumes, which
// may be too far apart to show a jump.

import ./curve { Curve }
import ./ticks { Tick }
import ./titrant { Titrant }

// A part of the curve that's steep throughout, including both of its ends. It starts at its smaller
// volume, where it has its low pH with base, and its high pH with acid.
pub data Stretch { start_ml: F64, end_ml: F64, low_ph: F64, high_ph: F64 }

pub fn Stretch.has_volume(self, volume_ml: F64) -> Bool { @start_ml <= volume_ml <= @end_ml }

// A curve bends over tenths of a pH unit, unless an acid has dozens of protons with one pKa. So a
// stretch or a gap can only hide between two steps if its slope barely differs from the caller's
// limit.
const scan_step = ticks.per_ph / 1000

// The 0.001 pH that README.md promises. The claims use this, so that they can't drift with the
// step.
const resolution = 1_000_000

// Returns the stretches where each mL moves the pH by at least `steep_slope`, in order of volume.
pub fn find(curve: Curve, steep_slope: F64) -> List<Stretch> {
  claim are_in_order(result, curve.titrant)
  claim every stretch in result { stretch.is_steep(curve, steep_slope) }
  claim are_all_listed(result, curve, steep_slope)

  proof titrant.ph_follows_ticks(curve.titrant)
  first = curve.tick_at(0.0)
  last = curve.tick_at(F64.max_value())
  found = runs(first, last, tick => curve.slope_at(tick) >= steep_slope)
  stretches = found.map(((start, end)) => {
    (low_ph, high_ph) =
      curve.titrant.low_and_high(curve.titrant.ph_of(start), curve.titrant.ph_of(end))
    Stretch {
      // The first tick is a hair before the sample's own pH, so its volume would be negative.
      start_ml: if start == first { 0.0 } else { curve.volume_at(start) },
      end_ml: curve.volume_at(end),
      low_ph,
      high_ph,
    }
  })

  prove every at, run in found {
    identical(stretches[at].start_ph(curve.titrant), curve.titrant.ph_of(run.0))
      and identical(stretches[at].end_ph(curve.titrant), curve.titrant.ph_of(run.1))
  }

  stretches
}

spec fn Stretch.start_ph(self, liquid: Titrant) -> F64 {
  if liquid == :base { @low_ph } else { @high_ph }
}

spec fn Stretch.end_ph(self, liquid: Titrant) -> F64 {
  if liquid == :base { @high_ph } else { @low_ph }
}

// Whether a volume lies in one of the stretches, each of which includes both of its ends.
pub spec fn is_in_any(stretches: [Stretch], volume_ml: F64) -> Bool {
  any stretch in stretches { stretch.start_ml <= volume_ml <= stretch.end_ml }
}

// Whether each stretch spans some pH, and ends at a pH that comes before any later one starts.
pub spec fn are_in_order(stretches: [Stretch], liquid: Titrant) -> Bool {
  every at, stretch in stretches {
    stretch.low_ph < stretch.high_ph and every k in 0..at {
      liquid.is_before(stretches[k].end_ph(liquid), stretch.start_ph(liquid))
    }
  }
}

// Whether a stretch ends just where the curve stops being steep, and hides no wide gap.
pub spec fn Stretch.is_steep(self, curve: Curve, steep_slope: F64) -> Bool {
  first = curve.tick_at(0.0)
  last = curve.tick_at(F64.max_value())
  any run: (Tick, Tick) {
    @start_ph(curve.titrant) == curve.titrant.ph_of(run.0)
      and @end_ph(curve.titrant) == curve.titrant.ph_of(run.1)
      and identical(@start_ml, if run.0 == first { 0.0 } else { curve.volume_at(run.0) })
      and identical(@end_ml, curve.volume_at(run.1))
      and is_run(run, first, last, tick => curve.slope_at(tick) >= steep_slope)
      and has_no_wide_gap(run, tick => curve.slope_at(tick) >= steep_slope)
  }
}

// Whether each 0.001 pH of the curve that's steep throughout lies within one of the stretches.
pub spec fn are_all_listed(stretches: [Stretch], curve: Curve, steep_slope: F64) -> Bool {
  liquid = curve.titrant
  every from in curve.tick_at(0.0)..=curve.tick_at(F64.max_value()) - resolution {
    if holds_widely(from, tick => curve.slope_at(tick) >= steep_slope) {
      any stretch in stretches {
        liquid.is_no_later(stretch.start_ph(liquid), liquid.ph_of(from))
          and liquid.is_no_later(liquid.ph_of(from + resolution), stretch.end_ph(liquid))
      }
    }
  }
}

// Returns the first and last tick of each run of two or more where `holds` is true.
fn runs(first: Tick, last: Tick, holds: pure fn(Tick) -> Bool) -> List<(Tick, Tick)> {
  claim every run in result { run.0 < run.1 and is_run(run, first, last, holds) }
  claim are_apart(result)
  claim every run in result { has_no_wide_gap(run, holds) } by {
    prove every tick in run.0..=run.1 - resolution { holds(next_scanned(first, tick)) }
  }

  claim every tick in first..=last - resolution {
    if holds_widely(tick, holds) {
      any run in result { run.0 <= tick and tick + resolution <= run.1 }
    }
  } by {
    if holds_widely(tick, holds) {
      scanned = next_scanned(first, tick)
      prove first <= scanned < last
      prove holds(scanned) and holds(scanned + 1)
      prove is_covered(result, scanned)

      // The run that covers the scanned tick only ends where `holds` does, so it reaches both ends.
      if result.first_where(run => run.0 <= scanned <= run.1) is some(run) {
        prove is_run(run, first, last, holds)
        prove run.0 <= tick
        prove tick + resolution <= run.1
      }
    }
  }

  var found = List<(Tick, Tick)>()
  var start: Tick? = if holds(first) { first } else { none }
  var from = first
  while from < last {
    invariant first <= from <= max(first, last)
    invariant from == last or (from - first) % scan_step == 0
    invariant (start is not none) == holds(from)
    invariant if start is some(low) {
      first <= low <= from and holds(low) and (low == first or not holds(low - 1))
    }

    invariant every run in found {
      is_run(run, first, last, holds) and run.1 < (start else from)
    }

    invariant are_apart(found)
    invariant every tick in first..=from {
      if (tick - first) % scan_step == 0 {
        holds(tick) == (is_covered(found, tick) or (start is some(low) and low <= tick))
      }
    }

    to = min(from + scan_step, last)
    match (start, holds(to)) {
      (none, true) => start = ticks.last_where(from, to, tick => not holds(tick)) + 1
      (some(low), false) => {
        found.push((low, ticks.last_where(from, to, holds)))
        start = none
      }
      else => {}
    }

    from = to
  }

  if start is some(low) { found.push((low, last)) }
  found.filter(((low, high)) => low < high)
}

// Whether `holds` is true at both ends of a run, and false just outside them.
spec fn is_run(run: (Tick, Tick), first: Tick, last: Tick, holds: pure fn(Tick) -> Bool) -> Bool {
  (low, high) = run
  first <= low <= high <= last
    and holds(low)
    and holds(high)
    and (low == first or not holds(low - 1))
    and (high == last or not holds(high + 1))
}

spec fn are_apart(found: [(Tick, Tick)]) -> Bool {
  every later in 0..found.size {
    every k in 0..later { found[k].1 < found[later].0 }
  }
}

spec fn is_covered(found: [(Tick, Tick)], tick: Int) -> Bool {
  any run in found { run.0 <= tick <= run.1 }
}

spec fn has_no_wide_gap(run: (Tick, Tick), holds: pure fn(Tick) -> Bool) -> Bool {
  every from in run.0..=run.1 - resolution {
    any tick in from..from + resolution { holds(tick) }
  }
}

spec fn holds_widely(from: Tick, holds: pure fn(Tick) -> Bool) -> Bool {
  from + resolution <= ticks.highest and every tick in from..=from + resolution { holds(tick) }
}

// The first tick from this one on that the scan stops at.
spec fn next_scanned(first: Int, tick: Int) -> Int {
  claim tick <= result < tick + scan_step and (result - first) % scan_step == 0

  first + (tick - first).ceil_div(scan_step) * scan_step
}
