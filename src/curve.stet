// The titration curve: which pH goes with which volume of base.
//
// Charge balance is hard to solve for the pH, but it's linear in the volume. So `volume_at` is a
// formula, and `ph_at` inverts it by bisection, which needs no first guess and can't diverge.

import math
import ./acid { Solute, from_p_scale }
import ./ticks { Tick }

// The ion product of water at 25 °C.
const kw = 1e-14

pub data Curve { solutes: List<Solute>, sample_ml: F64, base_concentration: F64 }

// Returns the pH at which the charges balance, once `volume_ml` of base has been added.
pub fn Curve.ph_at(self, volume_ml: F64) -> F64 { ticks.to_ph(@tick_at(volume_ml)) }

// Returns the last tick that `volume_ml` of base is enough to reach.
pub fn Curve.tick_at(self, volume_ml: F64) -> Tick {
  // Every search begins with the whole scale. Beginning near the last answer would be quicker, but
  // rounding could then make the answer depend on the order of the volumes.
  ticks.last_where(ticks.lowest, ticks.highest, tick => @volume_at(tick) <= volume_ml)
}

// Returns the mL of base at which the charges balance at this pH. That's negative below the pH of
// the sample, and infinite from the pH of the base itself, which no volume can reach.
pub fn Curve.volume_at(self, tick: Tick) -> F64 {
  // In moles: base × volume = anions × sample + (hydroxide − hydrogen) × (sample + volume).
  hydrogen = from_p_scale(ticks.to_ph(tick))
  excess_hydroxide = kw / hydrogen - hydrogen
  if excess_hydroxide >= @base_concentration { return F64.infinity() }

  // At an endpoint the pH rests on the last digits of this sum, so it's only rounded once.
  var charge = math.ExactSum.new()
  charge.add(excess_hydroxide)
  for solute in @solutes { charge.add(solute.anion_charge(hydrogen)) }

  @sample_ml * charge.value() / (@base_concentration - excess_hydroxide)
}
