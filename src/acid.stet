// How one acid divides among its forms at a given acidity.

// One acid in the flask, before any base is added.
pub data Acid {
  // In mol/L.
  concentration: F64,
  // One pKa for each proton, from the lowest up. A strong acid has a negative one, such as -7.
  pkas: [F64],
}

// An acid as the solver keeps it. Its form k is the one that has lost k protons.
pub data Solute { concentration: F64, kas: List<F64> }

pub fn Solute.new(acid: Acid) -> Solute {
  Solute { concentration: acid.concentration, kas: acid.pkas.map(pka => from_p_scale(pka)) }
}

// Turns a pH into a concentration of hydrogen ions, or a pKa into a Ka.
pub fn from_p_scale(p: F64) -> F64 { 10.0.pow(-p) }

pub fn Solute.form_count(self) -> Int { @kas.size + 1 }

// Returns the share of each form, when hydrogen ions are at `hydrogen` mol/L.
pub fn Solute.shares(self, hydrogen: F64) -> List<F64> {
  claim result.size == @form_count()
  claim sums_to_one(result)

  // The textbook formula multiplies all the constants, and can overflow. This works outward from
  // the commonest form instead, so that each amount is at most the one before it.
  commonest = @kas.count(ka => ka > hydrogen)
  var amounts = List.filled(@form_count(), 1.0)
  for k in commonest..@kas.size { amounts[k + 1] = amounts[k] * (@kas[k] / hydrogen) }
  for k in reverse 0..commonest { amounts[k] = amounts[k + 1] * (hydrogen / @kas[k]) }

  normalized(amounts)
}

// The bound on rounding grows with each form, so this only speaks of acids with up to 1,000.
pub spec fn sums_to_one(shares: [F64]) -> Bool {
  shares.size > 1000 or (added(shares) - 1.0).abs() <= 1e-6
}

// The sum that a caller's own loop gives, with its rounding.
spec fn added(numbers: [F64]) -> F64 {
  last = numbers.last() else return 0.0
  added(numbers[..numbers.size - 1]) + last
}

// Turns amounts that are relative to the commonest form into shares of the whole.
fn normalized(amounts: [F64]) -> List<F64> {
  // Rounding can swap two Kas that are all but equal, so an amount may be a hair over 1.
  require every amount in amounts { 0.0 <= amount <= 1.5 }
  require any amount in amounts { amount == 1.0 }

  claim result.size == amounts.size
  claim sums_to_one(result)

  spec is_few = amounts.size <= 1000
  var total = 0.0
  for at, amount in amounts {
    invariant identical(total, added(amounts[..at]))
    invariant if is_few { 0.0 <= total <= 2.0 * F64(at) }
    invariant if is_few {
      every k in 0..at { amounts[k] <= total }
    }

    total += amount
  }

  prove if is_few { 1.0 <= total <= 2000.0 }
  var shares = List<F64>()
  spec var part = 0.0
  spec var sum = 0.0
  for at, amount in amounts {
    invariant identical(part, added(amounts[..at])) and identical(sum, added(shares))
    invariant if is_few { 0.0 <= part <= 2.0 * F64(at) }
    invariant if is_few { 0.0 <= sum <= 2.0 * F64(at) }
    invariant if is_few { (sum - part / total).abs() <= F64(at) * 1e-10 }

    shares.push(amount / total)
    spec part += amount
    spec sum += amount / total
  }

  shares
}

// Returns the moles of protons that a liter of the sample has lost from this acid.
pub fn Solute.anion_charge(self, hydrogen: F64) -> F64 {
  @concentration * mean_protons_lost(@shares(hydrogen))
}

// Returns how fast `anion_charge` grows as the natural log of `hydrogen` falls. For each mole of
// acid, that's the variance of the number of protons lost.
pub fn Solute.buffering(self, hydrogen: F64) -> F64 {
  shares = @shares(hydrogen)
  mean = mean_protons_lost(shares)
  var variance = 0.0
  for lost, share in shares { variance += (F64(lost) - mean).powi(2) * share }
  @concentration * variance
}

fn mean_protons_lost(shares: [F64]) -> F64 {
  var mean = 0.0
  for lost, share in shares { mean += F64(lost) * share }
  mean
}
