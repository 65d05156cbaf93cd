// What the caller says is in the flask and the burette, and the checks on it.

import math
import ./acid { Acid, Solute }
import ./curve { Curve }
import ./problem { Problem }
import ./titrant { Titrant }

pub data Setup {
  // The acids in the flask. There may be none.
  acids: [Acid],
  // How much the flask holds before anything is added.
  sample_ml: F64,
  // The burette's strong base, in mol/L of hydroxide. It's 0 if the burette holds acid.
  base_concentration: F64,
  // The curve is steep where the pH rises, or with acid falls, by at least this much for each mL.
  // For a titration that takes about 25 mL, try 0.5.
  steep_slope: F64,
  // Strong base that's in the flask from the start, in mol/L of hydroxide. It has no shares.
  flask_base: F64 = 0.0,
  // The burette's strong acid, in mol/L of protons. It's 0 if the burette holds base.
  burette_acid: F64 = 0.0,
}

pub fn Setup.titrant(self) -> Titrant {
  if @burette_acid == 0.0 { :base } else { :acid }
}

// No solution is this strong, since water itself is only 55 mol/L. Far beyond it, rounding would
// swamp the few ions that set the pH at an endpoint.
const max_concentration = 100.0

// Products and quotients of numbers in this range stay within what a double can hold.
const min_scale = 1e-100
const max_scale = 1e100

// A weak acid's Ka is positive and below this, and hardly any pKa is.
const min_positive_pka = 0.01

// Returns the curve that this describes, or fails with the first thing that's wrong with it.
pub fn Setup.curve(self) -> Curve fails Problem {
  claim succeeds == @is_allowed()
  claim if succeeds { @is_described_by(result) }
  claim if fails :looks_like_ka(at) {
    at < @acids.size and any constant in @acids[at].pkas { 0.0 < constant < 0.01 }
  }

  claim if fails :bad_protons_removed(at) {
    at < @acids.size and not 0.0 <= @acids[at].protons_removed <= F64(@acids[at].pkas.size)
  }

  if not min_scale <= @sample_ml <= max_scale { fail :bad_sample_volume }
  if @titrant() == :base {
    if not min_scale <= @base_concentration <= max_concentration { fail :bad_base_concentration }
  } else if not min_scale <= @burette_acid <= max_concentration or @base_concentration != 0.0 {
    fail :bad_burette_acid
  }

  if not min_scale <= @steep_slope <= max_scale { fail :bad_steep_slope }

  for at, acid in @acids {
    if not is_amount(acid.concentration) { fail :bad_acid_concentration(at) }
    if acid.pkas.is_empty() or not acid.pkas.all(pka => pka.is_finite()) { fail :bad_pkas(at) }
    if acid.pkas.any(pka => 0.0 < pka < min_positive_pka) { fail :looks_like_ka(at) }
    if not never_fall(acid.pkas) { fail :bad_pkas(at) }
    if not 0.0 <= acid.protons_removed <= F64(acid.pkas.size) { fail :bad_protons_removed(at) }
  }

  protons = @proton_concentration()
  if protons > max_concentration { fail :too_much_acid }
  if not is_amount(@flask_base) or protons + @flask_base > max_concentration {
    fail :bad_flask_base
  }

  curve = @unchecked_curve()
  if curve.runs_backward() { fail :runs_backward }
  curve
}

fn Setup.unchecked_curve(self) -> Curve {
  Curve {
    solutes: @acids.map(acid => Solute(acid)),
    flask_base: @flask_base,
    sample_ml: @sample_ml,
    titrant: @titrant(),
    titrant_concentration: if @titrant() == :base { @base_concentration } else { @burette_acid },
  }
}

// The limits that README.md and NOTES.md give. They're written out, so that they can't drift with
// the constants.
pub spec fn Setup.is_allowed(self) -> Bool {
  1e-100 <= @sample_ml <= 1e100
    and ((1e-100 <= @base_concentration <= 100.0 and @burette_acid == 0.0)
      or (1e-100 <= @burette_acid <= 100.0 and @base_concentration == 0.0))
    and 1e-100 <= @steep_slope <= 1e100
    and (every acid in @acids { is_acid(acid) })
    and not @proton_concentration() > 100.0
    and 0.0 <= @flask_base < F64.infinity()
    and not @proton_concentration() + @flask_base > 100.0
    and not @unchecked_curve().runs_backward()
}

spec fn is_acid(acid: Acid) -> Bool {
  0.0 <= acid.concentration < F64.infinity()
    and acid.pkas.size >= 1
    and (every pka in acid.pkas { -F64.infinity() < pka < F64.infinity() })
    and (every pka in acid.pkas { pka <= 0.0 or pka >= 0.01 })
    and (every k in 1..acid.pkas.size { acid.pkas[k - 1] <= acid.pkas[k] })
    and 0.0 <= acid.protons_removed <= F64(acid.pkas.size)
}

// Whether a curve has this flask and burette, with each acid in its place.
pub spec fn Setup.is_described_by(self, curve: Curve) -> Bool {
  curve.sample_ml == @sample_ml
    and (curve.titrant == :base) == (@burette_acid == 0.0)
    and curve.titrant_concentration
      == (if @burette_acid == 0.0 { @base_concentration } else { @burette_acid })
    and curve.flask_base == @flask_base
    and curve.solutes.size == @acids.size
    and every at, acid in @acids {
      curve.solutes[at].concentration == acid.concentration
        and curve.solutes[at].kas.size == acid.pkas.size
        and curve.solutes[at].protons_removed == acid.protons_removed
    }
}

// Returns the mol/L of protons that the acids have between them.
fn Setup.proton_concentration(self) -> F64 {
  math.exact_sum(@acids.map(acid => acid.concentration * F64(acid.pkas.size)))
}

pub fn is_amount(number: F64) -> Bool { number.is_finite() and number >= 0.0 }

// Constants that fall aren't sorted for the caller, since they're most likely Kas and not pKas.
fn never_fall(pkas: [F64]) -> Bool {
  every k in 1..pkas.size { pkas[k - 1] <= pkas[k] }
}
