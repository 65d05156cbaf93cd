// Decides whether an indicator dye suits a titration.

import ./endpoints { Endpoint }
import ./stretches { Stretch }

// The range of pH over which a dye changes color.
pub data Dye { low_ph: F64, high_ph: F64 }

// What a dye is good for. A number is the index of a steep stretch.
pub type Verdict =
  // Its whole range lies within this stretch, which shows an endpoint.
  | recommended(Size)
  // Its whole range lies within this stretch, but that shows no endpoint.
  | no_endpoint(Size)
  // No stretch holds its whole range.
  | not_steep

pub fn Dye.is_valid(self) -> Bool {
  @low_ph.is_finite() and @high_ph.is_finite() and @low_ph <= @high_ph
}

pub fn Dye.verdict(self, stretches: [Stretch], endpoints: [Endpoint]) -> Verdict {
  at = stretches.find_where(stretch => @is_within(stretch)) else return :not_steep
  if endpoints.any(endpoint => endpoint.stretch == at) {
    :recommended(at)
  } else {
    :no_endpoint(at)
  }
}

fn Dye.is_within(self, stretch: Stretch) -> Bool {
  stretch.low_ph <= @low_ph and @high_ph <= stretch.high_ph
}
