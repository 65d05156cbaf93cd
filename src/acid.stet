// How one acid divides among its forms at a given acidity.

import math

// One acid in the flask, before anything is added.
pub data Acid {
  // In mol/L.
  concentration: F64,
  // One pKa for each proton, from the lowest up. A strong acid has a negative one, such as -7.
  pkas: [F64],
  // How many protons it has already lost, from 0 to the number of pKas. That's 2 for sodium
  // carbonate, and 0.5 for an even acetate buffer. A spectator ion balances the charge.
  protons_removed: F64 = 0.0,
}

// An acid as the solver keeps it. Its form k is the one that has lost k protons.
pub data Solute { concentration: F64, kas: List<F64>, protons_removed: F64 = 0.0 }

pub fn Solute.new(acid: Acid) -> Solute {
  Solute {
    concentration: acid.concentration,
    kas: acid.pkas.map(pka => from_p_scale(pka)),
    protons_removed: acid.protons_removed,
  }
}

// Turns a pH into a concentration of hydrogen ions, or a pKa into a Ka.
pub fn from_p_scale(p: F64) -> F64 { 10.0.pow(-p) }

pub fn Solute.form_count(self) -> Int { @kas.size + 1 }

// Returns the share of each form, when hydrogen ions are at `hydrogen` mol/L.
pub fn Solute.shares(self, hydrogen: F64) -> List<F64> {
  claim result.size == @form_count()
  claim are_fractions(result)
  claim sums_to_one(result)

  // The textbook formula multiplies all the constants, and can overflow. This works outward from
  // the commonest form instead, so that each amount is at most the one before it.
  commonest = @commonest_form(hydrogen)
  var amounts = List.filled(@form_count(), 1.0)
  for k in commonest..@kas.size {
    invariant are_fractions(amounts) and amounts[commonest] == 1.0

    amounts[k + 1] = amounts[k] * ratio(@kas[k], hydrogen)
  }

  for k in reverse 0..commonest {
    invariant are_fractions(amounts) and amounts[commonest] == 1.0

    amounts[k] = amounts[k + 1] * ratio(hydrogen, @kas[k])
  }

  normalized(amounts)
}

fn Solute.commonest_form(self, hydrogen: F64) -> Int { @kas.count(ka => ka > hydrogen) }

// Returns how common a form is beside its neighbor on the way to the commonest. Rounding can swap
// two Kas that are all but equal, so numbers that are out of order count as a tie.
fn ratio(lesser: F64, greater: F64) -> F64 {
  claim 0.0 <= result <= 1.0

  // Neither is ever negative, but they come from `pow`, which the prover can't follow.
  if 0.0 <= lesser < greater { lesser / greater } else { 1.0 }
}

pub spec fn are_fractions(numbers: [F64]) -> Bool {
  every number in numbers { 0.0 <= number <= 1.0 }
}

// The bound on rounding grows with each form, so this only speaks of acids with up to 100 million.
pub spec fn sums_to_one(shares: [F64]) -> Bool {
  shares.size > 100_000_000 or (added(shares) - 1.0).abs() <= 1e-6
}

// The sum that a caller's own loop gives, with its rounding.
spec fn added(numbers: [F64]) -> F64 {
  last = numbers.last() else return 0.0
  added(numbers[..numbers.size - 1]) + last
}

// Turns amounts that are relative to the commonest form into shares of the whole.
fn normalized(amounts: [F64]) -> List<F64> {
  proved require are_fractions(amounts)
  proved require any amount in amounts { amount == 1.0 }

  claim result.size == amounts.size
  claim are_fractions(result)
  claim sums_to_one(result)

  spec is_few = amounts.size <= 100_000_000
  var total = 0.0
  for at, amount in amounts {
    invariant identical(total, added(amounts[..at]))
    invariant 0.0 <= total
    invariant if is_few { total <= 2.0 * F64(at) }
    invariant every k in 0..at { amounts[k] <= total }
    invariant every k in 0..=at { 0.0 <= added(amounts[..k]) <= total }

    total += amount
  }

  prove 1.0 <= total
  prove if is_few { total <= 2e8 }
  var shares = List<F64>()
  for at, amount in amounts {
    invariant are_fractions(shares)
    invariant if is_few { keeps_pace(added(shares), added(amounts[..at]), total, at) }

    prove identical(added(amounts[..at + 1]), added(amounts[..at]) + amount)
    proof if is_few {
      one_more_share(added(shares), added(amounts[..at]), amount, total, at)
    }

    shares.push(amount / total)
  }

  shares
}

// Whether `count` shares add up to their amounts' part of the total, but for rounding.
spec fn keeps_pace(sum: F64, part: F64, total: F64, count: Size) -> Bool {
  0.0 <= sum <= 2.0 and (sum - part / total).abs() <= F64(count) * 9e-15
}

proof fn one_more_share(sum: F64, part: F64, amount: F64, total: F64, count: Size) {
  require count < 100_000_000, 1.0 <= total <= 2e8
  require 0.0 <= amount <= 1.0, 0.0 <= part <= total, part + amount <= total
  require keeps_pace(sum, part, total, count)

  claim keeps_pace(sum + amount / total, part + amount, total, count + 1)

  // Dividing two amounts one at a time gives all but the same as dividing their sum.
  prove (part / total + amount / total - (part + amount) / total).abs() <= 2e-15
}

// Returns the moles of protons that a liter of the sample has lost from this acid.
pub fn Solute.anion_charge(self, hydrogen: F64) -> F64 {
  @concentration * mean_protons_lost(@shares(hydrogen))
}

// Adds `anion_charge` to a sum, less the protons that were removed. Whole protons are added
// exactly, since they may cancel, and leave only a trace to set the pH.
pub fn Solute.add_net_charge(self, hydrogen: F64, edit charge: math.ExactSum) {
  whole = F64(@commonest_form(hydrogen))
  charge.add_product(@concentration, whole)
  charge.add_product(@concentration, -@protons_removed)
  charge.add(@concentration * mean_protons_lost(@shares(hydrogen), beyond: whole))
}

// Returns how fast `anion_charge` grows as the natural log of `hydrogen` falls. For each mole
// of acid, that's the variance of the number of protons lost.
pub fn Solute.buffering(self, hydrogen: F64) -> F64 {
  shares = @shares(hydrogen)
  mean = mean_protons_lost(shares)
  var variance = 0.0
  for lost, share in shares { variance += (F64(lost) - mean).powi(2) * share }
  @concentration * variance
}

fn mean_protons_lost(shares: [F64], beyond: F64 = 0.0) -> F64 {
  var mean = 0.0
  for lost, share in shares { mean += (F64(lost) - beyond) * share }
  mean
}
