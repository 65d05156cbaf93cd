// The titration curve: which pH goes with which volume from the burette.
//
// Charge balance is hard to solve for the pH, but it's linear in the volume. So `volume_at` is a
// formula, and `ph_at` inverts it by bisection, which needs no first guess and can't diverge.

import math
import ./acid { Solute, from_p_scale }
import ./ticks { Tick }
import ./titrant { Titrant }

// The ion product of water at 25 °C.
const kw = 1e-14

const ln_10 = 10.0.ln()

// Half the tolerance. Rounding can't put a flask this far beyond the burette's pH, and one that's
// no further is still within the tolerance when it's shown at the burette's.
const backward_leeway = ticks.per_ph / 2_000_000

pub data Curve {
  solutes: List<Solute>,
  flask_base: F64,
  sample_ml: F64,
  titrant: Titrant,
  titrant_concentration: F64,
}

// Returns the pH at which the charges balance, once `volume_ml` has been added.
pub fn Curve.ph_at(self, volume_ml: F64) -> F64 { @titrant.ph_of(@tick_at(volume_ml)) }

// Returns the last tick that `volume_ml` is enough to reach.
pub fn Curve.tick_at(self, volume_ml: F64) -> Tick {
  claim result == searched(self, ticks.lowest, ticks.highest, volume_ml)

  // Every search begins with the whole scale. Beginning near the last answer would be quicker, but
  // rounding could then make the answer depend on the order of the volumes.
  ticks.last_where(ticks.lowest, ticks.highest, tick => @volume_at(tick) <= volume_ml)
}

// Returns the mL at which the charges balance at this pH. That's negative before the pH of the
// sample, and infinite from the pH of the titrant itself, which no volume can reach.
pub fn Curve.volume_at(self, tick: Tick) -> F64 {
  // In moles: titrant × volume = demand × sample + excess × volume.
  hydrogen = @hydrogen_at(tick)
  excess = @titrant.forward(excess_hydroxide(hydrogen))
  if excess >= @titrant_concentration { return F64.infinity() }

  @sample_ml * @demand(hydrogen) / (@titrant_concentration - excess)
}

// Returns `volume_at` for the last tick that isn't past this pH.
pub fn Curve.volume_at_ph(self, ph: F64) -> F64 { @volume_at(@titrant.tick_of(ph)) }

fn Curve.hydrogen_at(self, tick: Tick) -> F64 { from_p_scale(@titrant.ph_of(tick)) }

// Returns the moles of titrant that would bring a liter of the sample to this acidity, undiluted.
fn Curve.demand(self, hydrogen: F64) -> F64 {
  // At an endpoint the pH rests on the last digits of this sum, so it's only rounded once.
  var charge = math.ExactSum.new()
  charge.add(excess_hydroxide(hydrogen))
  if @flask_base == 0.0 and @solutes.all(solute => solute.protons_removed == 0.0) {
    // Free acids have no spectator ions to cancel against, so the quicker sum is good enough.
    for solute in @solutes { charge.add(solute.anion_charge(hydrogen)) }
  } else {
    charge.add(-@flask_base)
    for solute in @solutes { solute.add_net_charge(hydrogen, edit charge) }
  }

  @titrant.forward(charge.value())
}

fn excess_hydroxide(hydrogen: F64) -> F64 { kw / hydrogen - hydrogen }

// Whether the sample begins beyond the burette's own pH, so that each drop would take it back.
pub fn Curve.runs_backward(self) -> Bool {
  // `tick_at(0.0)` won't do, since it stops at the burette's pH.
  sample = ticks.last_where(ticks.lowest, ticks.highest, tick => @demand(@hydrogen_at(tick)) <= 0.0)
  sample - @tick_at(F64.max_value()) > backward_leeway
}

// Returns how far each mL moves the pH at this tick, from the derivative of `volume_at`.
pub fn Curve.slope_at(self, tick: Tick) -> F64 {
  volume_ml = @volume_at(tick)
  if not volume_ml.is_finite() { return 0.0 }

  hydrogen = @hydrogen_at(tick)
  hydroxide = kw / hydrogen
  by_acids = @sample_ml * @solutes.sum(solute => solute.buffering(hydrogen))
  by_water = (@sample_ml + volume_ml) * (hydrogen + hydroxide)
  (@titrant_concentration - @titrant.forward(hydroxide - hydrogen))
    / (ln_10 * (by_acids + by_water))
}

pub fn Curve.form_count(self) -> Int {
  claim result == forms_before(@solutes, @solutes.size)

  var count = 0
  for solute in @solutes {
    count = count.checked_add(solute.form_count()) else too_many_forms()
  }

  count
}

pub fn too_many_forms() -> never { panic("no memory can hold the constants of 2^63 forms") }

// Returns the shares of each acid's forms, one acid after another.
pub fn Curve.shares_at(self, ph: F64) -> List<F64> {
  claim result.size == forms_before(@solutes, @solutes.size)
  claim acid.are_fractions(result)
  claim every at in 0..@solutes.size { is_whole(result, @solutes, at) }

  hydrogen = from_p_scale(ph)
  var shares = List<F64>()
  for at, solute in @solutes {
    invariant shares.size == forms_before(@solutes, at)

    shares.extend(solute.shares(hydrogen))
  }

  shares
}

// Whether one acid's part of a row of shares sums to one.
spec fn is_whole(shares: [F64], solutes: [Solute], at: Int) -> Bool {
  start = forms_before(solutes, at)
  end = forms_before(solutes, at + 1)
  0 <= start <= end <= shares.size and acid.sums_to_one(shares[start..end])
}

spec fn forms_before(solutes: [Solute], at: Int) -> Int {
  solutes[..at].sum(solute => solute.kas.size + 1)
}

// More base never lowers the pH, and more acid never raises it.
pub proof fn ph_never_turns_back(curve: Curve, less_ml: F64, more_ml: F64) {
  require less_ml <= more_ml

  claim if curve.ph_at(less_ml) returns earlier and curve.ph_at(more_ml) returns later {
    if curve.titrant == :base { earlier <= later } else { earlier >= later }
  }

  searches_keep_order(curve, ticks.lowest, ticks.highest, less_ml, more_ml)
  titrant.ph_follows_ticks(curve.titrant)
}

// Two searches take the same steps until the one with more liquid goes up and the other goes down.
// So this holds however `volume_at` rounds.
proof fn searches_keep_order(curve: Curve, low: Tick, high: Tick, less_ml: F64, more_ml: F64) {
  require low < high, less_ml <= more_ml
  decreases high - low

  claim searched(curve, low, high, less_ml) <= searched(curve, low, high, more_ml)

  if high - low > 1 {
    middle = low + (high - low) / 2
    searches_keep_order(curve, low, middle, less_ml, more_ml)
    searches_keep_order(curve, middle, high, less_ml, more_ml)
  }
}

spec fn searched(curve: Curve, low: Tick, high: Tick, volume_ml: F64) -> Tick {
  ticks.bisected(low, high, tick => curve.volume_at(tick) <= volume_ml)
}
