// Decides whether an indicator dye suits a titration.

import ./chart { Chart }
import ./curve { Curve }
import ./endpoints { Endpoint }
import ./stretches { Stretch }

// The range of pH over which a dye changes color.
pub data Dye { low_ph: F64, high_ph: F64 }

// What a dye is good for. A number is the index of a steep stretch.
pub type Verdict =
  // Its whole range lies within this stretch, and its whole change lies within 5% of the volume of
  // one endpoint that the stretch shows.
  | recommended(Size)
  // Its whole range lies within this stretch, but that shows no endpoint.
  | no_endpoint(Size)
  // No stretch holds its whole range.
  | not_steep
  // Its whole range lies within this stretch, which shows an endpoint, but it changes too far away.
  | off_endpoint(Size)

// The pHs from 95% to 105% of an endpoint's volume, and the index of the stretch that shows it.
pub data Window { endpoint_ml: F64, low_ph: F64, high_ph: F64, stretch: Size }

// Returns a window for each endpoint that can be seen. A dye must change within one to mark it.
pub fn find_windows(chart: Chart) -> List<Window> {
  claim are_windows_of(result, chart)

  var windows = List<Window>()
  for endpoint in chart.endpoints {
    if window_around(endpoint, chart.curve) is some(window) { windows.push(window) }
  }

  windows
}

// Returns none if the endpoint can't be seen.
fn window_around(endpoint: Endpoint, curve: Curve) -> Window? {
  stretch = try endpoint.stretch
  (from_ml, to_ml) = volumes_around(endpoint.volume_ml)
  (low_ph, high_ph) = curve.titrant.low_and_high(curve.ph_at(from_ml), curve.ph_at(to_ml))
  Window { endpoint_ml: endpoint.volume_ml, low_ph, high_ph, stretch }
}

fn volumes_around(endpoint_ml: F64) -> (F64, F64) { (0.95 * endpoint_ml, 1.05 * endpoint_ml) }

pub spec fn are_windows_of(windows: [Window], chart: Chart) -> Bool {
  (every window in windows {
    any endpoint in chart.endpoints { window.is_around(endpoint, chart.curve) }
  })
    and every endpoint in chart.endpoints {
      endpoint.stretch is none or any window in windows { window.is_around(endpoint, chart.curve) }
    }
}

spec fn Window.is_around(self, endpoint: Endpoint, curve: Curve) -> Bool {
  (begins_ph, ends_ph) = if curve.titrant == :base {
    (@low_ph, @high_ph)
  } else {
    (@high_ph, @low_ph)
  }

  endpoint.stretch == @stretch
    and identical(@endpoint_ml, endpoint.volume_ml)
    and curve.ph_at(0.95 * endpoint.volume_ml) returns _
    and curve.ph_at(1.05 * endpoint.volume_ml) returns _
    and identical(begins_ph, curve.ph_at(0.95 * endpoint.volume_ml))
    and identical(ends_ph, curve.ph_at(1.05 * endpoint.volume_ml))
}

pub fn Dye.is_valid(self) -> Bool {
  @low_ph.is_finite() and @high_ph.is_finite() and @low_ph <= @high_ph
}

pub fn Dye.verdict(self, stretches: [Stretch], windows: [Window]) -> Verdict {
  at = stretches.find_where(steep => @is_within(steep.low_ph, steep.high_ph)) else return :not_steep
  if windows.any(window => window.stretch == at and @is_within(window.low_ph, window.high_ph)) {
    :recommended(at)
  } else if windows.any(window => window.stretch == at) {
    :off_endpoint(at)
  } else {
    :no_endpoint(at)
  }
}

fn Dye.is_within(self, low_ph: F64, high_ph: F64) -> Bool {
  low_ph <= @low_ph and @high_ph <= high_ph
}

// The dye that marks an endpoint most closely.
pub data Recommendation {
  // Its index in the caller's array.
  dye: Size,
  // Where its change begins and ends. The smaller volume is first, with either liquid.
  start_ml: F64,
  end_ml: F64,
  // How far the further of those is from the endpoint's volume.
  error_ml: F64,
}

// Returns the first dye with the smallest error, of those that suit the endpoint and mark no other.
// A small error isn't enough, since the best dye on a shelf may still be useless.
pub fn best_for(
  chart: Chart,
  windows: [Window],
  endpoint: Endpoint,
  shelf: [Dye],
) -> Recommendation? {
  proved require endpoint.is_in_its_stretch(chart.stretches)
  proved require every other in chart.endpoints { other.is_in_its_stretch(chart.stretches) }
  proved require are_windows_of(windows, chart)

  claim is_best_for(result, endpoint, shelf, chart)

  window = try window_around(endpoint, chart.curve)
  var best: Recommendation? = none
  for at, dye in shelf {
    invariant is_best_for(best, endpoint, shelf[..at], chart)

    if not dye.fits(window, chart.stretches) { continue }

    prove dye.suits(endpoint, chart)
    change = dye.change(chart.curve)
    error_ml = change.error_near(endpoint.volume_ml)
    if best is some(earlier) and not error_ml < earlier.error_ml { continue }

    marks_another = windows.any(
      other => dye.fits(other, chart.stretches)
        and not endpoints.are_close(endpoint.volume_ml, other.endpoint_ml)
        and change.error_near(other.endpoint_ml) < error_ml
    )
    prove if marks_another { dye.marks_another(endpoint, chart) }
    prove if dye.marks_another(endpoint, chart) { marks_another }
    if marks_another { continue }

    (start_ml, end_ml) = change.near(endpoint.volume_ml)
    best = Recommendation { dye: at, start_ml, end_ml, error_ml }
  }

  best
}

// Whether a dye changes within this window, and within its stretch.
fn Dye.fits(self, window: Window, stretches: [Stretch]) -> Bool {
  proved require window.stretch < stretches.size

  steep = stretches[window.stretch]
  @is_within(steep.low_ph, steep.high_ph) and @is_within(window.low_ph, window.high_ph)
}

// The volumes at which the curve reaches a dye's low pH and its high one.
data Change { at_low_ml: F64, at_high_ml: F64 }

fn Dye.change(self, curve: Curve) -> Change {
  Change { at_low_ml: curve.volume_at_ph(@low_ph), at_high_ml: curve.volume_at_ph(@high_ph) }
}

// Returns the smaller and the larger volume of a change that's within this endpoint's window.
fn Change.near(self, endpoint_ml: F64) -> (F64, F64) {
  // A tick begins a hair before the volumes that give it, so a dye at the window's edge could get
  // one outside it, or even below 0. The curve has the same pH at the edge itself.
  (from_ml, to_ml) = volumes_around(endpoint_ml)
  one = @at_low_ml.clamp(from_ml, to_ml)
  other = @at_high_ml.clamp(from_ml, to_ml)
  (min(one, other), max(one, other))
}

fn Change.error_near(self, endpoint_ml: F64) -> F64 {
  (start_ml, end_ml) = @near(endpoint_ml)
  max((start_ml - endpoint_ml).abs(), (end_ml - endpoint_ml).abs())
}

// Whether this is the first dye with the smallest error of those that serve for the endpoint, or is
// none because none does.
pub spec fn is_best_for(
  answer: Recommendation?,
  endpoint: Endpoint,
  shelf: [Dye],
  chart: Chart,
) -> Bool {
  best = answer else return every dye in shelf { not dye.serves(endpoint, chart) }
  best.dye < shelf.size
    and shelf[best.dye].serves(endpoint, chart)
    and best.describes(shelf[best.dye], endpoint, chart)
    and every at, dye in shelf {
      if dye.serves(endpoint, chart) {
        dye.change(chart.curve) returns _
          and not error_of(dye.change(chart.curve), endpoint) < best.error_ml
          and (at >= best.dye or error_of(dye.change(chart.curve), endpoint) != best.error_ml)
      }
    }
}

spec fn Dye.serves(self, endpoint: Endpoint, chart: Chart) -> Bool {
  @suits(endpoint, chart) and not @marks_another(endpoint, chart)
}

// Whether a dye changes within the stretch that shows this endpoint, and from 95% to 105% of it.
spec fn Dye.suits(self, endpoint: Endpoint, chart: Chart) -> Bool {
  endpoint.stretch is some(at)
    and chart.stretches.get(at) is some(stretch)
    and stretch.low_ph <= @low_ph
    and @high_ph <= stretch.high_ph
    and chart.curve.ph_at(0.95 * endpoint.volume_ml) returns _
    and chart.curve.ph_at(1.05 * endpoint.volume_ml) returns _
    and if chart.curve.titrant == :base {
      chart.curve.ph_at(0.95 * endpoint.volume_ml) <= @low_ph
        and @high_ph <= chart.curve.ph_at(1.05 * endpoint.volume_ml)
    } else {
      chart.curve.ph_at(0.95 * endpoint.volume_ml) >= @high_ph
        and @low_ph >= chart.curve.ph_at(1.05 * endpoint.volume_ml)
    }
}

// Whether a dye has a smaller error for another endpoint that it suits, and that isn't close.
pub spec fn Dye.marks_another(self, endpoint: Endpoint, chart: Chart) -> Bool {
  any other in chart.endpoints {
    @suits(other, chart)
      and not endpoint.is_close_to(other)
      and @change(chart.curve) returns _
      and error_of(@change(chart.curve), other) < error_of(@change(chart.curve), endpoint)
  }
}

spec fn Recommendation.describes(self, dye: Dye, endpoint: Endpoint, chart: Chart) -> Bool {
  dye.change(chart.curve) returns _
    and identical((@start_ml, @end_ml), dye.change(chart.curve).near(endpoint.volume_ml))
    and not @end_ml < @start_ml
    and identical(@error_ml, error_of(dye.change(chart.curve), endpoint))
}

spec fn error_of(change: Change, endpoint: Endpoint) -> F64 {
  (start_ml, end_ml) = change.near(endpoint.volume_ml)
  max((start_ml - endpoint.volume_ml).abs(), (end_ml - endpoint.volume_ml).abs())
}

// Of the endpoints that a dye suits, the one where its error is smallest can't lose it to another.
pub proof fn serves_somewhere(dye: Dye, chart: Chart) {
  require any endpoint in chart.endpoints { dye.suits(endpoint, chart) }
  require dye.change(chart.curve) returns _

  claim any endpoint in chart.endpoints { dye.serves(endpoint, chart) }

  if best_suited(dye, chart.endpoints.size, chart) is some(at) {
    prove dye.serves(chart.endpoints[at], chart)
  }
}

// Looks among the first `count` endpoints.
spec fn best_suited(dye: Dye, count: Int, chart: Chart) -> Int? {
  require 0 <= count <= chart.endpoints.size
  require dye.change(chart.curve) returns _
  decreases count

  claim if result is some(at) { 0 <= at < count and dye.suits(chart.endpoints[at], chart) }
  claim every k in 0..count {
    if dye.suits(chart.endpoints[k], chart) {
      result is some(at)
        and not error_of(dye.change(chart.curve), chart.endpoints[k])
          < error_of(dye.change(chart.curve), chart.endpoints[at])
    }
  }

  if count == 0 { return none }
  last = count - 1
  earlier = best_suited(dye, last, chart)
  if not dye.suits(chart.endpoints[last], chart) { return earlier }
  at = earlier else return last
  change = dye.change(chart.curve)
  if error_of(change, chart.endpoints[last]) < error_of(change, chart.endpoints[at]) {
    last
  } else {
    at
  }
}
