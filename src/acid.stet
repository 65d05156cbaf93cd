// How one acid divides among its forms at a given acidity.

// One acid in the flask, before any base is added.
pub data Acid {
  // In mol/L.
  concentration: F64,
  // One pKa for each proton, from the lowest up. A strong acid has a negative one, such as -7.
  pkas: [F64],
}

// An acid as the solver keeps it. Its form k is the one that has lost k protons.
pub data Solute { concentration: F64, kas: List<F64> }

pub fn Solute.new(acid: Acid) -> Solute {
  Solute { concentration: acid.concentration, kas: acid.pkas.map(pka => from_p_scale(pka)) }
}

// Turns a pH into a concentration of hydrogen ions, or a pKa into a Ka.
pub fn from_p_scale(p: F64) -> F64 { 10.0.pow(-p) }

pub fn Solute.form_count(self) -> Int { @kas.size + 1 }

// Returns the share of each form, when hydrogen ions are at `hydrogen` mol/L.
pub fn Solute.shares(self, hydrogen: F64) -> List<F64> {
  claim result.size == @form_count()

  // The textbook formula multiplies all the constants, and can overflow. This works outward from
  // the commonest form instead, so that each amount is at most the one before it.
  commonest = @kas.count(ka => ka > hydrogen)
  var amounts = List.filled(@form_count(), 1.0)
  for k in commonest..@kas.size { amounts[k + 1] = amounts[k] * (@kas[k] / hydrogen) }
  for k in reverse 0..commonest { amounts[k] = amounts[k + 1] * (hydrogen / @kas[k]) }

  total = amounts.sum()
  for edit amount in amounts { amount /= total }
  amounts
}

// Returns the moles of protons that a liter of the sample has lost from this acid.
pub fn Solute.anion_charge(self, hydrogen: F64) -> F64 {
  @concentration * mean_protons_lost(@shares(hydrogen))
}

fn mean_protons_lost(shares: [F64]) -> F64 {
  var mean = 0.0
  for lost, share in shares { mean += F64(lost) * share }
  mean
}
