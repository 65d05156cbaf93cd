// Runs a flask through the library's calls, and gives their answers in a form that tests can
// compare.

import /src/acid { Acid }
import /src/dyes { Dye }
import /src/model { Flask }
import /src/picks { Recommendation }
import /src/setup { Setup }
import /src/stretches { Stretch }
import /src/verdicts { Verdict }
import /titration { Experiment }

// The tolerance that README.md states. It's written out, so that it can't drift with the library's.
pub const promised = 1e-6

// A value that's within this part of a limit on the endpoints may fall on either side.
pub const limit_leeway = 1e-8

// The slope that README.md suggests for 25 mL. Every test has this one, unless it gives another.
pub const usual_slope = 0.5

pub fn prepared(flask: Flask, steep_slope: F64 = usual_slope) -> Experiment {
  Experiment(Setup {
    acids: flask.acids.map(acid => Acid {
      concentration: acid.concentration,
      pkas: acid.pkas,
      protons_removed: acid.removed,
    }),
    sample_ml: flask.sample_ml,
    base_concentration: flask.base,
    steep_slope,
    flask_base: flask.strong_base,
    burette_acid: flask.acid,
  })
}

pub data Point { ph: F64, shares: List<F64>, is_steep: Bool }

pub fn points_at(experiment: Experiment, volumes_ml: [F64]) -> List<Point> {
  width = experiment.form_count()
  var ph = List.filled(volumes_ml.size, F64.nan())
  var shares = List.filled(volumes_ml.size * width, F64.nan())
  var is_steep = List.filled(volumes_ml.size, true)
  experiment.fill(volumes_ml, edit ph, edit shares, edit is_steep)
  List.filled_by(ph.size, at => Point {
    ph: ph[at],
    shares: shares[at * width..][..width],
    is_steep: is_steep[at],
  })
}

// Returns the pHs as a lecturer would read them, to four places.
pub fn phs(flask: Flask, volumes_ml: [F64]) -> List<F64> {
  points_at(prepared(flask), volumes_ml).map(point => point.ph.round_to(4))
}

// Returns the row of shares at one volume, to four places.
pub fn shares_of(flask: Flask, volume_ml: F64) -> List<F64> {
  points_at(prepared(flask), [volume_ml])[0].shares.map(share => share.round_to(4))
}

pub fn stretches_of(flask: Flask, places: Int = 3) -> List<Stretch> {
  prepared(flask).steep_stretches().map(steep => Stretch {
    start_ml: steep.start_ml.round_to(places),
    end_ml: steep.end_ml.round_to(places),
    low_ph: steep.low_ph.round_to(places),
    high_ph: steep.high_ph.round_to(places),
  })
}

// A flask's endpoints, with a list for each of their fields.
pub data Listing { pkas: List<F64>, volumes_ml: List<F64>, phs: List<F64>, stretches: List<Size?> }

// Rounds the volumes to six places, and the pHs to four.
pub fn endpoints_of(flask: Flask, steep_slope: F64 = usual_slope) -> Listing {
  experiment = prepared(flask, steep_slope)
  found = experiment.all_endpoints()
  Listing {
    pkas: found.map(endpoint => endpoint.pka),
    volumes_ml: found.map(endpoint => endpoint.volume_ml.round_to(6)),
    phs: found.map(endpoint => endpoint.ph.round_to(4)),
    stretches: found.map(endpoint => endpoint.stretch),
  }
}

pub fn verdicts(experiment: Experiment, dyes: [Dye]) -> List<Verdict> {
  dyes.map(dye => experiment.judge(dye))
}

// Returns the recommendation for an endpoint, with its mL rounded.
pub fn picked(flask: Flask, endpoint: Int, shelf: [Dye], places: Int = 3) -> Recommendation? {
  best = try prepared(flask).recommend(endpoint, shelf)
  Recommendation {
    dye: best.dye,
    start_ml: best.start_ml.round_to(places),
    end_ml: best.end_ml.round_to(places),
    error_ml: best.error_ml.round_to(places),
  }
}
