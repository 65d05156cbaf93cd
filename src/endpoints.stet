// Lists a mixture's endpoints, and decides which of them can be seen.

import math
import ./acid { Acid }
import ./curve { Curve }
import ./stretches { Stretch }

// A volume at which the base exactly matches all the protons up to some pKa.
pub data Endpoint {
  // The highest pKa among those protons.
  pka: F64,
  volume_ml: F64,
  ph: F64,
  // The index of the steep stretch that shows this endpoint, or none if it can't be seen.
  stretch: Size?,
}

// Returns an endpoint for each different pKa of the acids that are present, from the lowest up.
pub fn find(acids: [Acid], curve: Curve, stretches: [Stretch]) -> List<Endpoint> {
  protons = strongest_first(acids)
  var endpoints = List<Endpoint>(), neutralized = math.ExactSum.new()
  for at, proton in protons {
    neutralized.add(proton.concentration)
    next_pka = protons.get(at + 1)?.pka else F64.infinity()
    if next_pka == proton.pka { continue }

    volume_ml = curve.sample_ml * neutralized.value() / curve.base_concentration
    ph = curve.ph_at(volume_ml)

    // A trace of acid can have its endpoint inside another acid's jump without reacting there. So
    // most of these protons must be gone, and most of the next must remain.
    is_distinct = proton.pka < ph < next_pka
    stretch = stretches.find_where(steep => steep.has_volume(volume_ml))
    endpoints.push(Endpoint {
      pka: proton.pka,
      volume_ml,
      ph,
      stretch: if is_distinct { stretch } else { none },
    })
  }

  endpoints
}

data Proton { pka: F64, concentration: F64 }

fn strongest_first(acids: [Acid]) -> List<Proton> {
  var protons = List<Proton>()
  for acid in acids {
    if acid.concentration == 0.0 { continue }
    for pka in acid.pkas {
      protons.push(Proton { pka, concentration: acid.concentration })
    }
  }

  protons.sort_by(proton => proton.pka)
  protons
}
