// What the caller says is in the flask and the burette, and the checks on it.

import math
import ./acid { Acid, Solute }
import ./curve { Curve }
import ./problem { Problem }

pub data Setup {
  // The acids in the flask. With none, it holds water.
  acids: [Acid],
  // How much the flask holds before any base is added.
  sample_ml: F64,
  // The strong base's hydroxide, in mol/L.
  base_concentration: F64,
  // The curve is steep where the pH rises by at least this much for each mL. For a titration that
  // takes about 25 mL, try 0.5.
  steep_slope: F64,
}

// No solution is this strong, since water itself is only 55 mol/L. Far beyond it, rounding would
// swamp the few ions that set the pH at an endpoint.
const max_concentration = 100.0

// Products and quotients of numbers in this range stay within what a double can hold.
const min_scale = 1e-100
const max_scale = 1e100

// Returns the curve that this describes, or fails with the first thing that's wrong with it.
pub fn Setup.curve(self) -> Curve fails Problem {
  if not min_scale <= @sample_ml <= max_scale { fail :bad_sample_volume }
  if not min_scale <= @base_concentration <= max_concentration { fail :bad_base_concentration }
  if not min_scale <= @steep_slope <= max_scale { fail :bad_steep_slope }

  for at, acid in @acids {
    if not is_amount(acid.concentration) { fail :bad_acid_concentration(at) }
    if not are_pkas(acid.pkas) { fail :bad_pkas(at) }
  }

  protons = math.exact_sum(@acids.map(acid => acid.concentration * F64(acid.pkas.size)))
  if protons > max_concentration { fail :too_much_acid }

  Curve {
    solutes: @acids.map(acid => Solute(acid)),
    sample_ml: @sample_ml,
    base_concentration: @base_concentration,
  }
}

pub fn is_amount(number: F64) -> Bool { number.is_finite() and number >= 0.0 }

// Constants that fall aren't sorted for the caller, since they're most likely Kas and not pKas.
fn are_pkas(pkas: [F64]) -> Bool {
  not pkas.is_empty()
    and pkas.all(pka => pka.is_finite())
    and every k in 1..pkas.size { pkas[k - 1] <= pkas[k] }
}
