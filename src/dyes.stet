// Decides whether an indicator dye suits a titration.

import ./curve { Curve }
import ./endpoints { Endpoint }
import ./stretches { Stretch }

// The range of pH over which a dye changes color.
pub data Dye { low_ph: F64, high_ph: F64 }

// What a dye is good for. A number is the index of a steep stretch.
pub type Verdict =
  // Its whole range lies within this stretch, and its whole change lies within 5% of the volume of
  // one endpoint that the stretch shows.
  | recommended(Size)
  // Its whole range lies within this stretch, but that shows no endpoint.
  | no_endpoint(Size)
  // No stretch holds its whole range.
  | not_steep
  // Its whole range lies within this stretch, which shows an endpoint, but it changes too far away.
  | off_endpoint(Size)

// The pHs from 95% to 105% of an endpoint's volume, and the index of the stretch that shows it.
pub data Window { low_ph: F64, high_ph: F64, stretch: Size }

// Returns a window for each endpoint that can be seen. A dye must change within one to mark it.
pub fn find_windows(endpoints: [Endpoint], curve: Curve) -> List<Window> {
  claim are_windows_of(result, endpoints, curve)

  var windows = List<Window>()
  for endpoint in endpoints {
    if window_around(endpoint, curve) is some(window) { windows.push(window) }
  }

  windows
}

// Returns none if the endpoint can't be seen.
fn window_around(endpoint: Endpoint, curve: Curve) -> Window? {
  stretch = try endpoint.stretch
  (from_ml, to_ml) = volumes_around(endpoint)
  (low_ph, high_ph) = curve.titrant.low_and_high(curve.ph_at(from_ml), curve.ph_at(to_ml))
  Window { low_ph, high_ph, stretch }
}

fn volumes_around(endpoint: Endpoint) -> (F64, F64) {
  (0.95 * endpoint.volume_ml, 1.05 * endpoint.volume_ml)
}

pub spec fn are_windows_of(windows: [Window], endpoints: [Endpoint], curve: Curve) -> Bool {
  (every window in windows {
    any endpoint in endpoints { window.is_around(endpoint, curve) }
  })
    and every endpoint in endpoints {
      endpoint.stretch is none or any window in windows { window.is_around(endpoint, curve) }
    }
}

spec fn Window.is_around(self, endpoint: Endpoint, curve: Curve) -> Bool {
  (begins_ph, ends_ph) = if curve.titrant == :base {
    (@low_ph, @high_ph)
  } else {
    (@high_ph, @low_ph)
  }

  endpoint.stretch == @stretch
    and curve.ph_at(0.95 * endpoint.volume_ml) returns _
    and curve.ph_at(1.05 * endpoint.volume_ml) returns _
    and identical(begins_ph, curve.ph_at(0.95 * endpoint.volume_ml))
    and identical(ends_ph, curve.ph_at(1.05 * endpoint.volume_ml))
}

pub fn Dye.is_valid(self) -> Bool {
  @low_ph.is_finite() and @high_ph.is_finite() and @low_ph <= @high_ph
}

pub fn Dye.verdict(self, stretches: [Stretch], windows: [Window]) -> Verdict {
  at = stretches.find_where(steep => @is_within(steep.low_ph, steep.high_ph)) else return :not_steep
  if windows.any(window => window.stretch == at and @is_within(window.low_ph, window.high_ph)) {
    :recommended(at)
  } else if windows.any(window => window.stretch == at) {
    :off_endpoint(at)
  } else {
    :no_endpoint(at)
  }
}

fn Dye.is_within(self, low_ph: F64, high_ph: F64) -> Bool {
  low_ph <= @low_ph and @high_ph <= high_ph
}

// The dye that marks an endpoint most closely.
pub data Recommendation {
  // Its index in the caller's array.
  dye: Size,
  // Where its change begins and ends. The smaller volume is first, with either liquid.
  start_ml: F64,
  end_ml: F64,
  // How far the further of those is from the endpoint's volume.
  error_ml: F64,
}

// Returns the first dye with the smallest error, of those that change within the endpoint's stretch
// and its window. A small error isn't enough, since the best dye on a shelf may still be useless.
pub fn best_for(
  endpoint: Endpoint,
  shelf: [Dye],
  curve: Curve,
  stretches: [Stretch],
) -> Recommendation? {
  proved require endpoint.is_in_its_stretch(stretches)

  claim is_best_for(result, endpoint, shelf, curve, stretches)

  window = try window_around(endpoint, curve)
  steep = stretches[window.stretch]
  var best: Recommendation? = none
  for at, dye in shelf {
    invariant is_best_for(best, endpoint, shelf[..at], curve, stretches)

    if not dye.is_within(steep.low_ph, steep.high_ph) { continue }
    if not dye.is_within(window.low_ph, window.high_ph) { continue }

    (start_ml, end_ml) = dye.change_near(endpoint, curve)
    error_ml = max((start_ml - endpoint.volume_ml).abs(), (end_ml - endpoint.volume_ml).abs())
    if best is some(earlier) and not error_ml < earlier.error_ml { continue }
    best = Recommendation { dye: at, start_ml, end_ml, error_ml }
  }

  best
}

// Returns the smaller and the larger volume of a change that's within this endpoint's window.
fn Dye.change_near(self, endpoint: Endpoint, curve: Curve) -> (F64, F64) {
  // A tick begins a hair before the volumes that give it, so a dye at the window's edge could get
  // one outside it, or even below 0. The curve has the same pH at the edge itself.
  (from_ml, to_ml) = volumes_around(endpoint)
  one = curve.volume_at_ph(@low_ph).clamp(from_ml, to_ml)
  other = curve.volume_at_ph(@high_ph).clamp(from_ml, to_ml)
  (min(one, other), max(one, other))
}

// Whether this is the first dye with the smallest error of those that suit the endpoint, or is none
// because none does.
pub spec fn is_best_for(
  answer: Recommendation?,
  endpoint: Endpoint,
  shelf: [Dye],
  curve: Curve,
  stretches: [Stretch],
) -> Bool {
  best = answer else return every dye in shelf { not dye.suits(endpoint, curve, stretches) }
  best.dye < shelf.size
    and shelf[best.dye].suits(endpoint, curve, stretches)
    and best.describes(shelf[best.dye], endpoint, curve)
    and every at, dye in shelf {
      if dye.suits(endpoint, curve, stretches) {
        dye.change_near(endpoint, curve) returns _
          and not error_of(dye.change_near(endpoint, curve), endpoint) < best.error_ml
          and (at >= best.dye
            or error_of(dye.change_near(endpoint, curve), endpoint) != best.error_ml)
      }
    }
}

// Whether a dye changes within the stretch that shows this endpoint, and from 95% to 105% of it.
spec fn Dye.suits(self, endpoint: Endpoint, curve: Curve, stretches: [Stretch]) -> Bool {
  endpoint.stretch is some(at)
    and stretches.get(at) is some(stretch)
    and stretch.low_ph <= @low_ph
    and @high_ph <= stretch.high_ph
    and curve.ph_at(0.95 * endpoint.volume_ml) returns _
    and curve.ph_at(1.05 * endpoint.volume_ml) returns _
    and if curve.titrant == :base {
      curve.ph_at(0.95 * endpoint.volume_ml) <= @low_ph
        and @high_ph <= curve.ph_at(1.05 * endpoint.volume_ml)
    } else {
      curve.ph_at(0.95 * endpoint.volume_ml) >= @high_ph
        and @low_ph >= curve.ph_at(1.05 * endpoint.volume_ml)
    }
}

// Whether a dye has a smaller error for another endpoint that it suits, and that isn't close.
pub spec fn Dye.marks_another(
  self,
  endpoint: Endpoint,
  listed: [Endpoint],
  curve: Curve,
  stretches: [Stretch],
) -> Bool {
  any other in listed {
    @suits(other, curve, stretches)
      and not endpoint.is_close_to(other)
      and @change_near(other, curve) returns _
      and @change_near(endpoint, curve) returns _
      and error_of(@change_near(other, curve), other)
        < error_of(@change_near(endpoint, curve), endpoint)
  }
}

spec fn Recommendation.describes(self, dye: Dye, endpoint: Endpoint, curve: Curve) -> Bool {
  dye.change_near(endpoint, curve) returns _
    and identical((@start_ml, @end_ml), dye.change_near(endpoint, curve))
    and not @end_ml < @start_ml
    and identical(@error_ml, error_of((@start_ml, @end_ml), endpoint))
}

spec fn error_of(change: (F64, F64), endpoint: Endpoint) -> F64 {
  max((change.0 - endpoint.volume_ml).abs(), (change.1 - endpoint.volume_ml).abs())
}
