// Picks the best dye on a shelf for one endpoint.

import ./chart { Chart }
import ./curve { Curve }
import ./dye_rules as rules
import ./dyes { Dye, Window }
import ./endpoint_rules
import ./endpoints

// The dye that's picked for an endpoint.
pub data Recommendation {
  // Its index in the caller's array.
  dye: Size,
  // Where its change begins and ends. The smaller volume is first, with either liquid.
  start_ml: F64,
  end_ml: F64,
  // How far the further of those is from the endpoint's volume.
  error_ml: F64,
}

// Returns the first dye with the smallest error, of those that suit the endpoint at this index and
// aren't passed over. A small error isn't enough, since the best dye on a shelf may still be
// useless.
pub fn best_for(chart: Chart, windows: [Window], endpoint: Size, shelf: [Dye]) -> Recommendation? {
  proved require endpoint < chart.endpoints.size
  proved require rules.are_windows_of(windows, chart)

  claim rules.is_best_for(result, chart.endpoints[endpoint], shelf, chart)

  // An endpoint that can't be seen has no window to search for.
  if chart.endpoints[endpoint].stretch is none { return none }
  window = try windows.first_where(own => own.endpoint == endpoint)

  var best: Recommendation? = none
  for at, dye in shelf {
    invariant rules.is_best_for(best, chart.endpoints[endpoint], shelf[..at], chart)

    if not dye.suits(window) { continue }

    change = Change(dye, chart.curve)
    error_ml = change.error_near(window.endpoint_ml)
    if best is some(earlier) and not error_ml < earlier.error_ml { continue }

    proof passes_over_rightly(dye, window, windows, chart)
    if is_passed_over(dye, change, window, windows) { continue }

    (start_ml, end_ml) = change.near(window.endpoint_ml)
    best = Recommendation { dye: at, start_ml, end_ml, error_ml }
  }

  best
}

// Whether a dye has a smaller error for another endpoint that it suits, and that isn't close.
fn is_passed_over(dye: Dye, change: Change, own: Window, windows: [Window]) -> Bool {
  error_ml = change.error_near(own.endpoint_ml)
  windows.any(
    other => dye.suits(other)
      and not endpoints.are_close(own.endpoint_ml, other.endpoint_ml)
      and change.error_near(other.endpoint_ml) < error_ml
  )
}

// The volumes at which the curve reaches a dye's low pH and its high one.
pub data Change { at_low_ml: F64, at_high_ml: F64 }

pub fn Change.new(dye: Dye, curve: Curve) -> Change {
  Change { at_low_ml: curve.volume_at_ph(dye.low_ph), at_high_ml: curve.volume_at_ph(dye.high_ph) }
}

// Returns the smaller and the larger volume of a change that's within this endpoint's window.
pub fn Change.near(self, endpoint_ml: F64) -> (F64, F64) {
  // A tick begins a hair before the volumes that give it, so a dye at the window's edge could get
  // one outside it, or even below 0. The curve has the same pH at the edge itself.
  (from_ml, to_ml) = dyes.volumes_around(endpoint_ml)
  one = @at_low_ml.clamp(from_ml, to_ml)
  other = @at_high_ml.clamp(from_ml, to_ml)
  (min(one, other), max(one, other))
}

fn Change.error_near(self, endpoint_ml: F64) -> F64 {
  (start_ml, end_ml) = @near(endpoint_ml)
  max((start_ml - endpoint_ml).abs(), (end_ml - endpoint_ml).abs())
}

// Looking through the windows passes over the same dyes as the rule, which looks through the
// endpoints.
proof fn passes_over_rightly(dye: Dye, own: Window, windows: [Window], chart: Chart) {
  require rules.are_windows_of(windows, chart), rules.is_right(own, chart)
  require Change(dye, chart.curve) returns _

  claim is_passed_over(dye, Change(dye, chart.curve), own, windows)
    == rules.is_passed_over(dye, chart.endpoints[own.endpoint], chart)

  change = Change(dye, chart.curve)
  prove identical(
    change.error_near(own.endpoint_ml),
    rules.error_of(change, chart.endpoints[own.endpoint]),
  )
  prove every other in windows {
    endpoint = chart.endpoints[other.endpoint]
    dye.suits(other) == rules.suits(dye, endpoint, chart)
      and identical(change.error_near(other.endpoint_ml), rules.error_of(change, endpoint))
      and endpoints.are_close(own.endpoint_ml, other.endpoint_ml)
        == endpoint_rules.are_close(chart.endpoints[own.endpoint].volume_ml, endpoint.volume_ml)
  }
}
