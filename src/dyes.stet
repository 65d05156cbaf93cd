// Indicator dyes, and the window of pH within which one must change to suit an endpoint.

import ./chart { Chart }
import ./dye_rules as rules
import ./endpoint_rules
import ./stretches { Stretch }

// The range of pH over which a dye changes color.
pub data Dye { low_ph: F64, high_ph: F64 }

pub fn Dye.is_valid(self) -> Bool {
  @low_ph.is_finite() and @high_ph.is_finite() and @low_ph <= @high_ph
}

pub fn Dye.changes_within(self, stretch: Stretch) -> Bool {
  stretch.low_ph <= @low_ph and @high_ph <= stretch.high_ph
}

// Whether a dye suits the endpoint that has this window.
pub fn Dye.suits(self, window: Window) -> Bool {
  window.low_ph <= @low_ph and @high_ph <= window.high_ph
}

// The pHs that lie both in an endpoint's stretch and from 95% to 105% of its volume.
pub data Window {
  // These two are indexes into the chart's lists.
  endpoint: Size,
  stretch: Size,
  endpoint_ml: F64,
  low_ph: F64,
  high_ph: F64,
}

// Returns a window for each endpoint that can be seen.
pub fn find_windows(chart: Chart) -> List<Window> {
  proved require stretches.are_in_order(chart.stretches, chart.curve.titrant)
  proved require every endpoint in chart.endpoints {
    endpoint_rules.is_in_its_stretch(endpoint, chart.stretches)
  }

  claim rules.are_windows_of(result, chart)

  curve = chart.curve
  var windows = List<Window>()
  for at, endpoint in chart.endpoints {
    shown_by = endpoint.stretch else continue
    steep = chart.stretches[shown_by]
    (from_ml, to_ml) = volumes_around(endpoint.volume_ml)
    (low_ph, high_ph) = curve.titrant.low_and_high(curve.ph_at(from_ml), curve.ph_at(to_ml))
    windows.push(Window {
      endpoint: at,
      stretch: shown_by,
      endpoint_ml: endpoint.volume_ml,
      low_ph: max(low_ph, steep.low_ph),
      high_ph: min(high_ph, steep.high_ph),
    })
  }

  windows
}

pub fn volumes_around(endpoint_ml: F64) -> (F64, F64) { (0.95 * endpoint_ml, 1.05 * endpoint_ml) }
