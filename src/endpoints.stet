// Lists a mixture's endpoints, and decides which of them can be seen.

import math
import ./acid { Acid }
import ./curve { Curve }
import ./stretches { Stretch }

// A volume at which the base exactly matches all the protons up to some pKa.
pub data Endpoint {
  // The highest pKa among those protons.
  pka: F64,
  volume_ml: F64,
  ph: F64,
  // The index of the steep stretch that shows this endpoint, or none if it can't be seen.
  stretch: Size?,
}

// Returns an endpoint for each different pKa of the acids that are present, from the lowest up.
pub fn find(acids: [Acid], curve: Curve, stretches: [Stretch]) -> List<Endpoint> {
  proved require every acid in acids { acid.pkas.all(pka => pka.is_finite()) }

  claim are_all_listed(result, acids)
  claim every endpoint in result { identical(endpoint.ph, curve.ph_at(endpoint.volume_ml)) }
  claim every endpoint in result { endpoint.is_in_its_stretch(stretches) }
  claim every endpoint in result { endpoint.is_seen_rightly(acids, stretches) }

  protons = strongest_first(acids)
  var endpoints = List<Endpoint>(), neutralized = math.ExactSum.new()
  for at, proton in protons {
    invariant every endpoint in endpoints { has_pka(acids, endpoint.pka) }
    invariant every k in 1..endpoints.size { endpoints[k - 1].pka < endpoints[k].pka }
    invariant if at < protons.size {
      every endpoint in endpoints { endpoint.pka < protons[at].pka }
    }

    invariant every k in 0..at {
      (at < protons.size and protons[k].pka == protons[at].pka)
        or has_endpoint(endpoints, protons[k].pka)
    }

    invariant every endpoint in endpoints { endpoint.is_seen_rightly(acids, stretches) }

    neutralized.add(proton.concentration)
    next_pka = protons.get(at + 1)?.pka else F64.infinity()
    if next_pka == proton.pka { continue }

    volume_ml = curve.sample_ml * neutralized.value() / curve.base_concentration
    ph = curve.ph_at(volume_ml)

    // A trace of acid can have its endpoint inside another acid's jump without reacting there. So
    // most of these protons must be gone, and most of the next must remain. A pH is rounded down,
    // so one that ties with a pKa counts as past it.
    is_distinct = proton.pka <= ph < next_pka
    prove has_pka(acids, proton.pka)
    prove if at + 1 < protons.size { has_pka(acids, next_pka) and proton.pka < next_pka }
    prove every other in protons { other.pka <= proton.pka or next_pka <= other.pka }
    prove is_distinct == stands_apart(acids, proton.pka, ph)
    stretch = stretches.find_where(steep => steep.has_volume(volume_ml))
    endpoints.push(Endpoint {
      pka: proton.pka,
      volume_ml,
      ph,
      stretch: if is_distinct { stretch } else { none },
    })
  }

  endpoints
}

// Whether there's one endpoint for each different pKa in the flask, from the lowest up.
pub spec fn are_all_listed(endpoints: [Endpoint], acids: [Acid]) -> Bool {
  (every endpoint in endpoints { has_pka(acids, endpoint.pka) })
    and (every k in 1..endpoints.size { endpoints[k - 1].pka < endpoints[k].pka })
    and every acid in acids {
      acid.concentration == 0.0 or every pka in acid.pkas { has_endpoint(endpoints, pka) }
    }
}

spec fn has_pka(acids: [Acid], pka: F64) -> Bool {
  any acid in acids {
    acid.concentration != 0.0 and any own in acid.pkas { own == pka }
  }
}

spec fn has_endpoint(endpoints: [Endpoint], pka: F64) -> Bool {
  any endpoint in endpoints { endpoint.pka == pka }
}

pub spec fn Endpoint.is_in_its_stretch(self, stretches: [Stretch]) -> Bool {
  if @stretch is some(at) {
    at < stretches.size and stretches[at].start_ml <= @volume_ml <= stretches[at].end_ml
  }
}

// An endpoint is said to be seen exactly when it's in a stretch, and stands apart from the next.
pub spec fn Endpoint.is_seen_rightly(self, acids: [Acid], stretches: [Stretch]) -> Bool {
  is_steep = any stretch in stretches { stretch.start_ml <= @volume_ml <= stretch.end_ml }
  (@stretch is not none) == (is_steep and stands_apart(acids, @pka, @ph))
}

// Whether a pH is at or above this pKa, and below every higher one in the flask.
spec fn stands_apart(acids: [Acid], pka: F64, ph: F64) -> Bool {
  pka <= ph and every acid in acids {
    acid.concentration == 0.0 or every other in acid.pkas { other <= pka or ph < other }
  }
}

data Proton { pka: F64, concentration: F64 }

fn strongest_first(acids: [Acid]) -> List<Proton> {
  proved require every acid in acids { acid.pkas.all(pka => pka.is_finite()) }

  claim every proton in result { proton.pka.is_finite() and has_pka(acids, proton.pka) }
  claim every acid in acids {
    acid.concentration == 0.0 or every pka in acid.pkas {
      any proton in result { proton.pka == pka }
    }
  }

  claim every later in 0..result.size {
    every k in 0..later { result[k].pka <= result[later].pka }
  }

  var protons = List<Proton>()
  for acid in acids {
    if acid.concentration == 0.0 { continue }
    for pka in acid.pkas {
      protons.push(Proton { pka, concentration: acid.concentration })
    }
  }

  protons.sort_by(proton => proton.pka)
  protons
}
