// Lists a mixture's endpoints, and decides which of them can be seen.

import math
import ./curve { Curve }
import ./setup { Setup }
import ./stretches { Stretch }

// A volume at which the base, with what's gone at the start, exactly matches all the protons up to
// some pKa.
pub data Endpoint {
  // The highest pKa among those protons.
  pka: F64,
  volume_ml: F64,
  ph: F64,
  // The index of the steep stretch that shows this endpoint, or none if it can't be seen.
  stretch: Size?,
}

// An endpoint that's short by at most this part of what's gone is only rounding.
const rounding = 1e-12

// Returns an endpoint for each different pKa that's present and still ahead, from the lowest up.
pub fn find(setup: Setup, curve: Curve, stretches: [Stretch]) -> List<Endpoint> {
  proved require every acid in setup.acids { acid.pkas.all(pka => pka.is_finite()) }

  claim are_all_listed(result, setup)
  claim every endpoint in result { identical(endpoint.ph, curve.ph_at(endpoint.volume_ml)) }
  claim every endpoint in result { endpoint.is_in_its_stretch(stretches) }
  claim every endpoint in result { endpoint.is_seen_rightly(setup, stretches) }

  pkas = strongest_first(setup)
  var endpoints = List<Endpoint>()
  for at, pka in pkas {
    invariant every endpoint in endpoints {
      has_pka(setup, endpoint.pka) and is_ahead(setup, endpoint.pka)
    }

    invariant every k in 1..endpoints.size { endpoints[k - 1].pka < endpoints[k].pka }
    invariant if at < pkas.size {
      every endpoint in endpoints { endpoint.pka < pkas[at] }
    }

    invariant every k in 0..at {
      (at < pkas.size and pkas[k] == pkas[at])
        or not is_ahead(setup, pkas[k])
        or has_endpoint(endpoints, pkas[k])
    }

    invariant every endpoint in endpoints { endpoint.is_seen_rightly(setup, stretches) }

    next_pka = pkas.get(at + 1) else F64.infinity()
    if next_pka == pka { continue }

    needed = shortfall(setup, pka)
    if not needed > rounding * gone(setup).value() { continue }

    volume_ml = curve.sample_ml * needed / curve.base_concentration
    ph = curve.ph_at(volume_ml)

    // A trace of acid can have its endpoint inside another acid's jump without reacting there. So
    // most of these protons must be gone, and most of the next must remain. A pH is rounded down,
    // so one that ties with a pKa counts as past it.
    is_distinct = pka <= ph < next_pka
    prove has_pka(setup, pka)
    prove if at + 1 < pkas.size { has_pka(setup, next_pka) and pka < next_pka }
    prove every other in pkas { other <= pka or next_pka <= other }
    prove is_distinct == stands_apart(setup, pka, ph)
    stretch = stretches.find_where(steep => steep.has_volume(volume_ml))
    endpoints.push(Endpoint {
      pka,
      volume_ml,
      ph,
      stretch: if is_distinct { stretch } else { none },
    })
  }

  endpoints
}

// Returns the moles that a liter of the sample needs from the burette to reach this pKa's endpoint.
// That's negative if it's already past it.
fn shortfall(setup: Setup, pka: F64) -> F64 {
  var surplus = gone(setup)
  for acid in setup.acids {
    for own in acid.pkas {
      if own <= pka { surplus.add(-acid.concentration) }
    }
  }

  -surplus.value()
}

// Returns the mol/L of protons that are gone at the start.
fn gone(setup: Setup) -> math.ExactSum {
  var sum = math.ExactSum.new()
  sum.add(setup.flask_base)
  for acid in setup.acids { sum.add_product(acid.concentration, acid.protons_removed) }
  sum
}

spec fn is_ahead(setup: Setup, pka: F64) -> Bool {
  shortfall(setup, pka) > 1e-12 * gone(setup).value()
}

// Whether there's one endpoint for each different pKa that's still ahead, from the lowest up.
pub spec fn are_all_listed(endpoints: [Endpoint], setup: Setup) -> Bool {
  (every endpoint in endpoints {
    has_pka(setup, endpoint.pka) and is_ahead(setup, endpoint.pka)
  })
    and (every k in 1..endpoints.size { endpoints[k - 1].pka < endpoints[k].pka })
    and every acid in setup.acids {
      acid.concentration == 0.0
        or every pka in acid.pkas { not is_ahead(setup, pka) or has_endpoint(endpoints, pka) }
    }
}

spec fn has_pka(setup: Setup, pka: F64) -> Bool {
  any acid in setup.acids {
    acid.concentration != 0.0 and any own in acid.pkas { own == pka }
  }
}

spec fn has_endpoint(endpoints: [Endpoint], pka: F64) -> Bool {
  any endpoint in endpoints { endpoint.pka == pka }
}

pub spec fn Endpoint.is_in_its_stretch(self, stretches: [Stretch]) -> Bool {
  if @stretch is some(at) {
    at < stretches.size and stretches[at].start_ml <= @volume_ml <= stretches[at].end_ml
  }
}

// An endpoint is said to be seen exactly when it's in a stretch, and stands apart from the next.
pub spec fn Endpoint.is_seen_rightly(self, setup: Setup, stretches: [Stretch]) -> Bool {
  is_steep = any stretch in stretches { stretch.start_ml <= @volume_ml <= stretch.end_ml }
  (@stretch is not none) == (is_steep and stands_apart(setup, @pka, @ph))
}

// Whether a pH is at or above this pKa, and below every higher one in the flask.
spec fn stands_apart(setup: Setup, pka: F64, ph: F64) -> Bool {
  pka <= ph and every acid in setup.acids {
    acid.concentration == 0.0 or every other in acid.pkas { other <= pka or ph < other }
  }
}

// Returns the pKa of each proton that's present.
fn strongest_first(setup: Setup) -> List<F64> {
  proved require every acid in setup.acids { acid.pkas.all(pka => pka.is_finite()) }

  claim every pka in result { pka.is_finite() and has_pka(setup, pka) }
  claim every acid in setup.acids {
    acid.concentration == 0.0 or every pka in acid.pkas {
      any listed in result { listed == pka }
    }
  }

  claim every later in 0..result.size {
    every k in 0..later { result[k] <= result[later] }
  }

  var pkas = List<F64>()
  for acid in setup.acids {
    if acid.concentration != 0.0 { pkas.extend(acid.pkas) }
  }

  pkas.sort_by(pka => pka)
  pkas
}
