// Shelves of dyes for a test to generate, and what the textbook model makes of each dye.

import /src/dyes { Dye }
import /src/endpoints { Endpoint }
import /src/model { Flask }
import /titration { Experiment }
import ./classroom { dye_from }

// A volume within 10% of one of a flask's endpoints.
pub data Spot { endpoint: u8, percent_past: PercentPast }
pub type PercentPast = Int where -10 <= it <= 10

fn Spot.volume_ml(self, flask: Flask) -> F64 {
  pkas = flask.endpoint_pkas()
  flask.equivalent_ml(pkas[@endpoint % pkas.size]) * (1.0 + F64(@percent_past) / 100.0)
}

// Returns a dye from each spot's pH to each other's, in a drawn order.
pub fn shelf_near(flask: Flask, spots: [Spot]) -> List<Dye> {
  levels = spots.map(spot => flask.ph(spot.volume_ml(flask)))
  levels.flat_map(one => levels.map(other => dye_from(min(one, other), max(one, other))))
}

// Returns the model's error for a dye, or none if the dye doesn't suit this endpoint. Each end of
// its change may be `leeway` pH past the 5%.
pub fn model_error(
  experiment: Experiment,
  flask: Flask,
  endpoint: Endpoint,
  dye: Dye,
  leeway: F64,
) -> F64? {
  stretch = experiment.steep_stretches()[try endpoint.stretch]
  if dye.low_ph < stretch.low_ph or stretch.high_ph < dye.high_ph { return none }

  exact_ml = flask.equivalent_ml(endpoint.pka)
  (begins_ph, ends_ph) = flask.in_turn(dye.low_ph + leeway, dye.high_ph - leeway)
  early_ml = exact_ml - flask.ml_to_reach(begins_ph)
  late_ml = flask.ml_to_reach(ends_ph) - exact_ml
  error_ml = max(early_ml, late_ml)
  if error_ml <= 0.05 * exact_ml { error_ml } else { none }
}
