// Titration curves for a mixture of acids and a strong base, for a program in C to display.

import ./src/curve { Curve }
import ./src/problem { Problem }
import ./src/setup { Setup, is_amount }

// Each pH is within this of the one at which the charges balance, and each acid's shares sum to
// within this of one.
export const tolerance = 1e-6

// A flask and a burette whose numbers have been checked. It never changes once it's made.
pub type Experiment { curve: Curve }

// Prepares an experiment. It keeps no pointer into `setup`.
export fn Experiment.new(setup: Setup) -> Experiment fails Problem {
  Experiment { curve: setup.curve() }
}

// Returns how many shares there are for each volume. An acid has one more form than it has pKas.
export fn Experiment.form_count(self) -> Int { @curve.form_count() }

// Works out the mixture for each volume of base, in any order. `ph` gets one item for each volume,
// and `shares` gets a row of `form_count` items. A row has each acid's forms in turn, from the one
// with all its protons to the one with none.
export fn Experiment.fill(self, volumes_ml: [F64], edit ph: [F64], edit shares: [F64])
    fails Problem {
  width = @form_count()
  if volumes_ml.find_where(volume => not is_amount(volume)) is some(at) { fail :bad_volume(at) }
  if ph.size != volumes_ml.size { fail :wrong_ph_size(volumes_ml.size) }
  if shares.size != volumes_ml.size * width { fail :wrong_shares_size(volumes_ml.size * width) }

  for at, volume_ml in volumes_ml {
    ph[at] = @curve.ph_at(volume_ml)
    shares[at * width..(at + 1) * width].copy_from(@curve.shares_at(ph[at]))
  }
}
