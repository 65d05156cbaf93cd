// A curve with its steep stretches and its endpoints marked on it, which is all that a dye is
// judged by.

import ./curve { Curve }
import ./endpoints { Endpoint }
import ./stretches { Stretch }

// Both lists are in order of volume, and an endpoint's `stretch` is an index into `stretches`.
pub data Chart { curve: Curve, stretches: List<Stretch>, endpoints: List<Endpoint> }
