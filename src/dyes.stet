// Indicator dyes, and the window of pH within which one must change to suit an endpoint.

import ./chart { Chart }
import ./curve { Curve }
import ./dye_rules as rules
import ./endpoints { Endpoint }
import ./stretches { Stretch }

// The range of pH over which a dye changes color.
pub data Dye { low_ph: F64, high_ph: F64 }

// The pHs from 95% to 105% of an endpoint's volume, and the index of the stretch that shows it.
pub data Window { endpoint_ml: F64, low_ph: F64, high_ph: F64, stretch: Size }

// Returns a window for each endpoint that can be seen. A dye must change within one to mark it.
pub fn find_windows(chart: Chart) -> List<Window> {
  claim rules.are_windows_of(result, chart)

  var windows = List<Window>()
  for endpoint in chart.endpoints {
    if window_around(endpoint, chart.curve) is some(window) { windows.push(window) }
  }

  windows
}

// Returns none if the endpoint can't be seen.
pub fn window_around(endpoint: Endpoint, curve: Curve) -> Window? {
  stretch = try endpoint.stretch
  (from_ml, to_ml) = volumes_around(endpoint.volume_ml)
  (low_ph, high_ph) = curve.titrant.low_and_high(curve.ph_at(from_ml), curve.ph_at(to_ml))
  Window { endpoint_ml: endpoint.volume_ml, low_ph, high_ph, stretch }
}

pub fn volumes_around(endpoint_ml: F64) -> (F64, F64) { (0.95 * endpoint_ml, 1.05 * endpoint_ml) }

pub fn Dye.is_valid(self) -> Bool {
  @low_ph.is_finite() and @high_ph.is_finite() and @low_ph <= @high_ph
}

pub fn Dye.is_within(self, low_ph: F64, high_ph: F64) -> Bool {
  low_ph <= @low_ph and @high_ph <= high_ph
}

// Whether a dye changes within this window, and within its stretch.
pub fn Dye.fits(self, window: Window, stretches: [Stretch]) -> Bool {
  proved require window.stretch < stretches.size

  steep = stretches[window.stretch]
  @is_within(steep.low_ph, steep.high_ph) and @is_within(window.low_ph, window.high_ph)
}
