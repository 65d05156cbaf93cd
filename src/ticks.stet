// The pH scale in whole billionths, so that a search along it is exact and always ends.

pub const per_ph = 1_000_000_000

// An acid or a base would need 1,000 mol/L to reach these.
pub const lowest = -3 * per_ph
pub const highest = 17 * per_ph

pub type Tick = Int where lowest <= it <= highest

pub fn to_ph(tick: Tick) -> F64 { F64(tick) / F64(per_ph) }

// Returns the tick that's as far from the other end of the scale.
pub fn mirrored(tick: Tick) -> Tick { lowest + highest - tick }

// Given that `holds` is true at `from` and false at `to`, returns a tick between them where it's
// true, and is false at the next.
pub fn last_where(from: Tick, to: Tick, holds: pure fn(Tick) -> Bool) -> Tick {
  require from < to

  claim result == bisected(from, to, holds)
  claim from <= result < to
  claim result == from or holds(result)
  claim result + 1 == to or not holds(result + 1)

  var low = from, high = to
  while high - low > 1 {
    invariant bisected(low, high, holds) == bisected(from, to, holds)

    middle = low + (high - low) / 2
    if holds(middle) { low = middle } else { high = middle }
  }

  low
}

// The same search as a recursion, for proofs that compare two searches.
pub spec fn bisected(low: Tick, high: Tick, holds: pure fn(Tick) -> Bool) -> Tick {
  decreases high - low

  claim if low < high { low <= result < high }

  if high - low <= 1 { return low }
  middle = low + (high - low) / 2
  if holds(middle) { bisected(middle, high, holds) } else { bisected(low, middle, holds) }
}

pub proof fn to_ph_keeps_order(low: Tick, high: Tick) {
  claim if low <= high { to_ph(low) <= to_ph(high) }
}

// No two ticks round to the same pH.
pub proof fn to_ph_always_rises() {
  claim every low: Tick {
    every high: Tick {
      (low < high) == (to_ph(low) < to_ph(high)) and (low <= high) == (to_ph(low) <= to_ph(high))
    }
  } by {
    if low < high {
      next_tick_is_higher(low)
      to_ph_keeps_order(low + 1, high)
    } else if high < low {
      next_tick_is_higher(high)
      to_ph_keeps_order(high + 1, low)
    }
  }
}

proof fn next_tick_is_higher(tick: Tick) {
  require tick < highest

  claim to_ph(tick) < to_ph(tick + 1)
}
