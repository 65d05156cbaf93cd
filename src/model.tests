// Flasks for the tests, and a slow textbook model of them that uses none of the library's code.

pub data Flask {
  acids: List<(F64, List<F64>)>,
  // The protons that each acid begins without. It's empty if they're all free acids.
  removed: List<F64> = [],
  strong_base: F64 = 0.0,
  sample_ml: F64 = 25.0,
  // These two are the burette's.
  base: F64 = 0.1,
  acid: F64 = 0.0,
}

pub fn Flask.with_acid(self, acid: F64 = 0.1) -> Flask { Flask { ..self, base: 0.0, acid } }

pub fn salt(concentration: F64, pkas: [F64], removed: F64) -> Flask {
  Flask { acids: [(concentration, pkas)], removed: [removed] }
}

// Returns the mol/L of protons that are gone at the start. Each has left a spectator ion behind.
pub fn Flask.gone(self) -> F64 {
  var total = @strong_base
  for at, removed in @removed { total += @acids[at].0 * removed }
  total
}

// Returns the share of each form, from the products of the constants.
pub fn shares(pkas: [F64], ph: F64) -> List<F64> {
  terms = List.filled_by(pkas.size + 1, k => 10.0.pow(F64(k) * ph - pkas[..k].sum()))
  terms.map(term => term / terms.sum())
}

// Returns the positive charge less the negative, in mol/L.
pub fn Flask.net_charge(self, volume_ml: F64, ph: F64) -> F64 {
  total_ml = @sample_ml + volume_ml
  var charge = 10.0.pow(-ph) - 10.0.pow(ph - 14.0) + (@base - @acid) * volume_ml / total_ml
  charge += @gone() * @sample_ml / total_ml
  for (concentration, pkas) in @acids {
    for lost, share in shares(pkas, ph) {
      charge -= F64(lost) * share * concentration * @sample_ml / total_ml
    }
  }

  charge
}

pub fn Flask.ph(self, volume_ml: F64) -> F64 {
  var low = -4.0, high = 18.0
  for _ in 0..55 {
    middle = (low + high) / 2.0
    if @net_charge(volume_ml, middle) > 0.0 { low = middle } else { high = middle }
  }

  low
}

// Returns the pH gained for each mL, from two points that are close to `ph`.
pub fn Flask.slope(self, ph: F64) -> F64 { 2e-5 / (@volume_ml(ph + 1e-5) - @volume_ml(ph - 1e-5)) }

// The flask's total charge is linear in the volume, so two volumes show where it's zero.
fn Flask.volume_ml(self, ph: F64) -> F64 {
  far_ml = 1e6 * @sample_ml
  near = @net_charge(0.0, ph) * @sample_ml
  far = @net_charge(far_ml, ph) * (@sample_ml + far_ml)
  far_ml * near / (near - far)
}

// Returns the mL of base at which the curve reaches this pH. It never reaches the base's own.
pub fn Flask.ml_to_reach(self, ph: F64) -> F64 {
  if @net_charge(1e30, ph) > 0.0 { @volume_ml(ph) } else { F64.infinity() }
}

// Returns each pKa in the flask once, from the lowest up.
pub fn Flask.different_pkas(self) -> List<F64> {
  var pkas = @acids.flat_map(acid => acid.1).sorted_by(pka => pka)
  pkas.dedup()
  pkas
}

// Returns the mL of base that match every proton whose pKa is at most this one.
pub fn Flask.equivalent_ml(self, highest_pka: F64) -> F64 {
  @acids.sum(acid => acid.0 * F64(acid.1.count(pka => pka <= highest_pka))) * @sample_ml / @base
}

// A flask in whole numbers, for a test to generate. Most generated floats would be refused.
pub data Recipe { acids: List<Ingredient>, sample: Level, base: Level } where acids.size <= 4
pub data Ingredient { level: Level, pka_tenths: List<PkaTenths> } where 1 <= pka_tenths.size <= 6
pub type PkaTenths = Int where -100 <= it <= 200
pub type Level = Int where -5 <= it <= 60

fn amount(level: Level) -> F64 { 10.0.pow(F64(-level) / 10.0) }

pub fn Recipe.flask(self) -> Flask {
  Flask {
    acids: @acids.map(
      acid => (amount(acid.level), acid.pka_tenths.sorted().map(n => F64(n) / 10.0))
    ),
    sample_ml: 100.0 * amount(@sample).sqrt(),
    base: amount(@base),
  }
}
