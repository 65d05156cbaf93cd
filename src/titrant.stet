// What's in the burette, and so which way the pH moves.
//
// A curve counts its ticks in the order that it passes them: up the pH scale with base, and down it
// with acid. So more liquid always means a later tick, and one search serves for both.

import ./ticks { Tick }

pub type Titrant = base | acid

// Returns the pH that a curve has at this tick.
pub fn Titrant.ph_of(self, tick: Tick) -> F64 {
  claim result.is_finite()

  ticks.to_ph(if self == :base { tick } else { ticks.mirrored(tick) })
}

// Returns the last tick that isn't past this pH. It searches, since multiplying could round a
// tick's own pH to the one before.
pub fn Titrant.tick_of(self, ph: F64) -> Tick {
  ticks.last_where(ticks.lowest, ticks.highest, tick => @forward(@ph_of(tick)) <= @forward(ph))
}

// Turns an amount of hydroxide, or a rise in pH, into one in this liquid's own direction.
pub fn Titrant.forward(self, amount: F64) -> F64 {
  if self == :base { amount } else { -amount }
}

// Given the pHs at a smaller and a larger volume, returns the lower and then the higher.
pub fn Titrant.low_and_high(self, earlier_ph: F64, later_ph: F64) -> (F64, F64) {
  if self == :base { (earlier_ph, later_ph) } else { (later_ph, earlier_ph) }
}

// Whether most protons with this pKa have reacted by this pH. A pH that ties counts as above it.
pub fn Titrant.has_passed(self, ph: F64, pka: F64) -> Bool {
  if self == :base { pka <= ph } else { ph < pka }
}

// Whether a curve passes one pH or pKa before another.
pub spec fn Titrant.is_before(self, one: F64, other: F64) -> Bool {
  if self == :base { one < other } else { one > other }
}

pub spec fn Titrant.is_no_later(self, one: F64, other: F64) -> Bool {
  if self == :base { one <= other } else { one >= other }
}

// A later tick always has a later pH.
pub proof fn ph_follows_ticks(titrant: Titrant) {
  claim every one: Tick {
    every other: Tick {
      (one < other) == titrant.is_before(titrant.ph_of(one), titrant.ph_of(other))
        and (one <= other) == titrant.is_no_later(titrant.ph_of(one), titrant.ph_of(other))
    }
  }

  ticks.to_ph_always_rises()
}
