// Flasks for the tests, and a slow textbook model of them that uses none of the library's code.

// An acid in the flask, and how many of its protons it begins without.
pub data Reagent { concentration: F64, pkas: List<F64>, removed: F64 }

pub fn Reagent.new(concentration: F64, pkas: [F64], removed: F64 = 0.0) -> Reagent {
  Reagent { concentration, pkas, removed }
}

pub data Flask {
  acids: List<Reagent>,
  strong_base: F64 = 0.0,
  sample_ml: F64 = 25.0,
  // These two are the burette's.
  base: F64 = 0.1,
  acid: F64 = 0.0,
}

pub fn Flask.with_acid(self, acid: F64 = 0.1) -> Flask { Flask { ..self, base: 0.0, acid } }

pub fn free_acid(concentration: F64, pkas: [F64]) -> Flask {
  Flask { acids: [Reagent(concentration, pkas)] }
}

pub fn salt(concentration: F64, pkas: [F64], removed: F64) -> Flask {
  Flask { acids: [Reagent(concentration, pkas, removed)] }
}

// Returns the mol/L of protons that are gone at the start. Each has left a spectator ion behind.
pub fn Flask.gone(self) -> F64 {
  var total = @strong_base
  for acid in @acids { total += acid.concentration * acid.removed }
  total
}

// Returns the share of each form, from the products of the constants.
pub fn shares(pkas: [F64], ph: F64) -> List<F64> {
  terms = List.filled_by(pkas.size + 1, k => 10.0.pow(F64(k) * ph - pkas[..k].sum()))
  terms.map(term => term / terms.sum())
}

// Returns the positive charge less the negative, in mol/L.
pub fn Flask.net_charge(self, volume_ml: F64, ph: F64) -> F64 {
  total_ml = @sample_ml + volume_ml
  var charge = 10.0.pow(-ph) - 10.0.pow(ph - 14.0) + (@base - @acid) * volume_ml / total_ml
  charge += @gone() * @sample_ml / total_ml
  for acid in @acids {
    for lost, share in shares(acid.pkas, ph) {
      charge -= F64(lost) * share * acid.concentration * @sample_ml / total_ml
    }
  }

  charge
}

pub fn Flask.ph(self, volume_ml: F64) -> F64 {
  var low = -4.0, high = 18.0
  for _ in 0..55 {
    middle = (low + high) / 2.0
    if @net_charge(volume_ml, middle) > 0.0 { low = middle } else { high = middle }
  }

  low
}

// Returns 1 if the burette raises the pH, and -1 if it lowers it.
pub fn Flask.direction(self) -> F64 {
  if @acid == 0.0 { 1.0 } else { -1.0 }
}

// Returns a low and a high pH in the order that the curve passes them.
pub fn Flask.in_turn(self, low_ph: F64, high_ph: F64) -> (F64, F64) {
  if @acid == 0.0 { (low_ph, high_ph) } else { (high_ph, low_ph) }
}

// Returns how far the flask begins beyond the pH of the burette's liquid alone.
pub fn Flask.ph_beyond_burette(self) -> F64 { @direction() * (@ph(0.0) - @ph(1e30)) }

// Returns the pH gained for each mL, or with acid lost. That's the charge that a mL brings, over
// the charge that a unit of pH takes up.
pub fn Flask.slope(self, ph: F64) -> F64 {
  volume_ml = @volume_ml(ph)
  per_ph = (@net_charge(volume_ml, ph - 1e-5) - @net_charge(volume_ml, ph + 1e-5)) / 2e-5
  @direction() * @net_charge(1e30, ph) / (per_ph * (@sample_ml + volume_ml))
}

// The flask's total charge is linear in the volume, so two volumes show where it's zero.
fn Flask.volume_ml(self, ph: F64) -> F64 {
  far_ml = 1e6 * @sample_ml
  near = @net_charge(0.0, ph) * @sample_ml
  far = @net_charge(far_ml, ph) * (@sample_ml + far_ml)
  far_ml * near / (near - far)
}

// Returns the mL at which the curve reaches this pH. It never reaches the burette's own.
pub fn Flask.ml_to_reach(self, ph: F64) -> F64 {
  if @direction() * @net_charge(1e30, ph) > 0.0 { @volume_ml(ph) } else { F64.infinity() }
}

pub data Proton { concentration: F64, pka: F64 }

// Returns each proton that counts toward an endpoint.
pub fn Flask.protons(self) -> List<Proton> {
  var protons =
    @acids.flat_map(acid => acid.pkas.map(pka => Proton { concentration: acid.concentration, pka }))
  if @acid > 0.0 and @strong_base > 0.0 {
    protons.push(Proton { concentration: @strong_base, pka: 14.0 })
  }

  protons
}

// Returns each pKa that has an endpoint once, in order of volume. One has been reached if it's
// short by at most a millionth of what's gone, and `leeway` widens that by a part of itself.
pub fn Flask.endpoint_pkas(self, leeway: F64 = 0.0) -> List<F64> {
  var pkas = @protons().map(proton => proton.pka).sorted_by(pka => @direction() * pka)
  pkas.dedup()
  pkas.filter(pka => @equivalent_ml(pka) > 1e-6 * (1.0 + leeway) * @gone_ml())
}

// Returns the mL from the burette that are as many moles as the protons that are gone.
pub fn Flask.gone_ml(self) -> F64 { @gone() * @sample_ml / (@base + @acid) }

// Returns the mL of base that, with what's gone, match every proton up to and including this pKa,
// or the mL of acid that leave what's gone matching every proton below it.
pub fn Flask.equivalent_ml(self, pka: F64) -> F64 {
  if @acid == 0.0 {
    reacted = @protons().filter(proton => proton.pka <= pka)
    (reacted.sum(proton => proton.concentration) - @gone()) * @sample_ml / @base
  } else {
    below = @protons().filter(proton => proton.pka < pka)
    (@gone() - below.sum(proton => proton.concentration)) * @sample_ml / @acid
  }
}

// Whether two pKas' endpoints differ by at most 0.5% of the larger, with `leeway` added to that.
pub fn Flask.are_close(self, pka: F64, other: F64, leeway: F64) -> Bool {
  volumes_ml = [@equivalent_ml(pka), @equivalent_ml(other)].sorted_by(ml => ml)
  1.0 - volumes_ml[0] / volumes_ml[1] <= 0.005 + leeway
}

// Whether the pH at this pKa's endpoint lies between it and the pKa of the first later endpoint
// that isn't close, and those are at least 1 apart. A positive `leeway` gives it the benefit of the
// doubt at the limits.
pub fn Flask.stands_apart(self, pka: F64, ph: F64, leeway: F64) -> Bool {
  later = @endpoint_pkas().filter(other => @direction() * (other - pka) > 0.0)
  next = later.first_where(other => not @are_close(pka, other, leeway))
    else @direction() * F64.infinity()
  if (next - pka).abs() < 1.0 - leeway { return false }
  if @acid == 0.0 { pka <= ph < next } else { next <= ph < pka }
}

// Returns the same flask, made from free acids and strong base.
pub fn Flask.from_free_acids(self) -> Flask {
  Flask {
    ..self,
    acids: @acids.map(acid => Reagent { ..acid, removed: 0.0 }),
    strong_base: @gone(),
  }
}

// Returns this flask with one more acid, in the form that the burette has yet to react with.
pub fn Flask.and_reagent(self, concentration: F64, pka: F64) -> Flask {
  removed = if @acid == 0.0 { 0.0 } else { 1.0 }
  Flask { ..self, acids: @acids + [Reagent(concentration, [pka], removed)] }
}

// A flask in whole numbers, for a test to generate. Most generated floats would be refused.
// With no extras, it's free acids against a base.
pub data Recipe { acids: List<Ingredient>, sample: Level, burette: Level, extras: Extras? }
  where acids.size <= 4

pub data Extras { quarters_removed: [u8; 4], strong_base: Level?, has_acid: Bool }
pub data Ingredient { level: Level, pka_tenths: List<PkaTenths> } where 1 <= pka_tenths.size <= 6
pub type PkaTenths = Int where -100 <= it <= 200
pub type Level = Int where -5 <= it <= 60

fn amount(level: Level) -> F64 { 10.0.pow(F64(-level) / 10.0) }

// Returns a flask that can be titrated. If one liquid would take it backward, it gets the other.
pub fn Recipe.flask(self) -> Flask {
  flask = @any_flask()
  if flask.ph_beyond_burette() <= 0.0 {
    flask
  } else {
    Flask { ..flask, base: flask.acid, acid: flask.base }
  }
}

pub fn Recipe.any_flask(self) -> Flask {
  var flask = Flask {
    acids: @acids.map(
      acid => Reagent(amount(acid.level), acid.pka_tenths.sorted().map(n => F64(n) / 10.0))
    ),
    sample_ml: 100.0 * amount(@sample).sqrt(),
    base: amount(@burette),
  }

  extras = @extras else return flask
  for at, edit acid in flask.acids {
    acid.removed = F64(extras.quarters_removed[at] % (4 * acid.pkas.size + 1)) / 4.0
  }

  if extras.strong_base is some(level) { flask.strong_base = amount(level) }
  if extras.has_acid { flask.with_acid(flask.base) } else { flask }
}

// A strong acid or base with a few minor reagents. Unlike a Recipe's, its endpoints nearly always
// crowd into one jump, where some are close and some aren't.
pub data Crowd { minors: [Minor; 3], has_acid: Bool }
pub data Minor { amount: MinorAmount, pka_tenths: MinorPkaTenths }
pub type MinorAmount = Int where 0 <= it <= 27
pub type MinorPkaTenths = Int where 20 <= it <= 120

pub fn Crowd.flask(self) -> Flask {
  var flask = if @has_acid {
    Flask { acids: [], strong_base: 0.1 }.with_acid()
  } else {
    free_acid(0.1, [-7.0])
  }

  // Each moves an endpoint by from 5% down to 0.01%.
  for minor in @minors {
    flask = flask.and_reagent(0.005 * amount(minor.amount), F64(minor.pka_tenths) / 10.0)
  }

  flask
}

// A steep slope is generated as a power of ten, so that each order of size gets tried.
pub fn slope_from(power: Int) -> F64 { 10.0.powi(power) }

// From 0.01 to 100 pH for each mL, as a lecturer might choose.
pub type ClassroomPower = Int where -2 <= it <= 2

// These go down to a millionth, where buffer regions count as steep too.
pub type AnyPower = Int where -6 <= it <= 2
pub type LowPower = Int where -6 <= it <= 0
