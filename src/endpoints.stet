// Lists a mixture's endpoints, and decides which of them can be seen.

import math
import ./curve { Curve }
import ./setup { Setup }
import ./stretches { Stretch }
import ./titrant { Titrant }

// A volume at which base has just removed all the protons up to some pKa, or at which acid has just
// put back all those from some pKa up.
pub data Endpoint {
  // The highest pKa among those protons, or with acid the lowest. The flask's strong base has 14.
  pka: F64,
  volume_ml: F64,
  ph: F64,
  // The index of the steep stretch that shows this endpoint, or none if it can't be seen.
  stretch: Size?,
}

// An endpoint that's short by at most this part of what's gone is only rounding. That allows for a
// caller whose numbers were floats, which are good to about 1e-7.
const rounding = 1e-6

// Two endpoints are close if their volumes differ by at most this part of the larger.
const closeness = 0.005

// Protons whose pKas are nearer than this react together, so there's no jump between them.
const min_pka_gap = 1.0

// Acid turns the flask's strong base into water, so that counts as protons with water's pKa.
const water_pka = 14.0

// Returns an endpoint for each different pKa that's present and still ahead, in order of volume.
pub fn find(setup: Setup, curve: Curve, stretches: [Stretch]) -> List<Endpoint> {
  proved require every acid in setup.acids { acid.pkas.all(pka => pka.is_finite()) }

  claim are_all_listed(result, setup)
  claim every endpoint in result { identical(endpoint.ph, curve.ph_at(endpoint.volume_ml)) }
  claim every endpoint in result { endpoint.is_in_its_stretch(stretches) }
  claim every endpoint in result { endpoint.is_seen_rightly(result, setup.titrant(), stretches) }

  ahead = still_ahead(setup, curve)
  found = ahead.map(endpoint => Endpoint {
    ..endpoint,
    stretch: if endpoint.is_distinct(ahead, setup.titrant()) {
      stretches.find_where(steep => steep.has_volume(endpoint.volume_ml))
    } else {
      none
    },
  })

  prove every at, endpoint in ahead {
    found[at].stands_apart(found, setup.titrant()) == endpoint.stands_apart(ahead, setup.titrant())
  } by {
    prove every k in 0..ahead.size {
      identical(found[k].pka, ahead[k].pka)
        and identical(found[k].volume_ml, ahead[k].volume_ml)
        and identical(found[k].ph, ahead[k].ph)
    }
  }

  found
}

// A trace of acid can have its endpoint inside another acid's jump without reacting there. So most
// of these protons must have reacted, and most of the next must not, nor be much like them. A trace
// can't spoil a jump either, so the next are those of the first later endpoint that isn't close.
fn Endpoint.is_distinct(self, endpoints: [Endpoint], titrant: Titrant) -> Bool {
  proved require are_in_order(endpoints, titrant)

  claim result == (@has_reacted(titrant) and @stands_apart(endpoints, titrant))

  if not titrant.has_passed(@ph, @pka) { return false }
  next = endpoints.first_where(
    other => titrant.forward(@pka) < titrant.forward(other.pka)
      and not are_close(@volume_ml, other.volume_ml)
  ) else return true
  if titrant.has_passed(@ph, next.pka) { return false }
  if titrant == :base { @pka + min_pka_gap <= next.pka } else { next.pka <= @pka - min_pka_gap }
}

// Whether two endpoints' volumes are too near each other for a class to tell apart.
pub fn are_close(one_ml: F64, other_ml: F64) -> Bool {
  (one_ml - other_ml).abs() <= closeness * max(one_ml, other_ml)
}

// Returns the endpoints, with none yet marked as seen.
fn still_ahead(setup: Setup, curve: Curve) -> List<Endpoint> {
  proved require every acid in setup.acids { acid.pkas.all(pka => pka.is_finite()) }

  claim are_all_listed(result, setup)
  claim every endpoint in result { identical(endpoint.ph, curve.ph_at(endpoint.volume_ml)) }

  titrant = setup.titrant()
  pkas = in_reacting_order(setup)
  var endpoints = List<Endpoint>()
  for at, pka in pkas {
    invariant every endpoint in endpoints {
      has_pka(setup, endpoint.pka) and is_ahead(setup, endpoint.pka)
    }

    invariant are_in_order(endpoints, titrant)
    invariant if at < pkas.size {
      every endpoint in endpoints { titrant.is_before(endpoint.pka, pkas[at]) }
    }

    invariant every k in 0..at {
      (at < pkas.size and pkas[k] == pkas[at])
        or is_reached(setup, pkas[k])
        or has_endpoint(endpoints, pkas[k])
    }

    if pkas.get(at + 1) == pka { continue }

    needed = shortfall(setup, pka)
    if not needed > rounding * gone(setup).value() { continue }

    volume_ml = curve.sample_ml * needed / curve.titrant_concentration
    endpoints.push(Endpoint { pka, volume_ml, ph: curve.ph_at(volume_ml), stretch: none })
  }

  endpoints
}

// Returns the moles that a liter of the sample needs from the burette to reach this pKa's endpoint.
// That's negative if it's already past it.
fn shortfall(setup: Setup, pka: F64) -> F64 {
  titrant = setup.titrant()
  var surplus = gone(setup)
  for acid in setup.acids {
    for own in acid.pkas {
      if own < pka or (own == pka and titrant == :base) { surplus.add(-acid.concentration) }
    }
  }

  if has_water_pka(setup) and water_pka < pka { surplus.add(-setup.flask_base) }
  titrant.forward(-surplus.value())
}

// Returns the mol/L of protons that are gone at the start.
fn gone(setup: Setup) -> math.ExactSum {
  var sum = math.ExactSum.new()
  sum.add(setup.flask_base)
  for acid in setup.acids { sum.add_product(acid.concentration, acid.protons_removed) }
  sum
}

fn has_water_pka(setup: Setup) -> Bool { setup.titrant() == :acid and setup.flask_base != 0.0 }

spec fn is_ahead(setup: Setup, pka: F64) -> Bool {
  shortfall(setup, pka) > 1e-6 * gone(setup).value()
}

// The opposite of `is_ahead`, for a pKa of 0 with either sign, since 0.0 and -0.0 share an
// endpoint.
spec fn is_reached(setup: Setup, pka: F64) -> Bool {
  any same: F64 { same == pka and not is_ahead(setup, same) }
}

// Whether there's one endpoint for each different pKa that's still ahead, from the lowest up with
// base, and from the highest down with acid.
pub spec fn are_all_listed(endpoints: [Endpoint], setup: Setup) -> Bool {
  (every endpoint in endpoints {
    has_pka(setup, endpoint.pka) and is_ahead(setup, endpoint.pka)
  })
    and are_in_order(endpoints, setup.titrant())
    and (if counts_strong_base(setup) { is_reached(setup, 14.0) or has_endpoint(endpoints, 14.0) })
    and every acid in setup.acids {
      acid.concentration == 0.0
        or every pka in acid.pkas { is_reached(setup, pka) or has_endpoint(endpoints, pka) }
    }
}

spec fn are_in_order(endpoints: [Endpoint], titrant: Titrant) -> Bool {
  every later in 0..endpoints.size {
    every k in 0..later { titrant.is_before(endpoints[k].pka, endpoints[later].pka) }
  }
}

spec fn counts_strong_base(setup: Setup) -> Bool {
  setup.burette_acid != 0.0 and setup.flask_base != 0.0
}

spec fn has_pka(setup: Setup, pka: F64) -> Bool {
  (counts_strong_base(setup) and pka == 14.0) or any acid in setup.acids {
    acid.concentration != 0.0 and any own in acid.pkas { own == pka }
  }
}

spec fn has_endpoint(endpoints: [Endpoint], pka: F64) -> Bool {
  any endpoint in endpoints { endpoint.pka == pka }
}

pub spec fn Endpoint.is_in_its_stretch(self, stretches: [Stretch]) -> Bool {
  if @stretch is some(at) {
    at < stretches.size and stretches[at].start_ml <= @volume_ml <= stretches[at].end_ml
  }
}

// An endpoint is said to be seen exactly when it's in a stretch, its own protons have reacted, and
// it stands apart from each later endpoint. One that's close to it has no say.
pub spec fn Endpoint.is_seen_rightly(
  self,
  endpoints: [Endpoint],
  titrant: Titrant,
  steep: [Stretch],
) -> Bool {
  is_steep = stretches.is_in_any(steep, @volume_ml)
  (@stretch is not none)
    == (is_steep and @has_reacted(titrant) and @stands_apart(endpoints, titrant))
}

spec fn Endpoint.has_reacted(self, titrant: Titrant) -> Bool {
  if titrant == :base { @pka <= @ph } else { @ph < @pka }
}

spec fn Endpoint.stands_apart(self, endpoints: [Endpoint], titrant: Titrant) -> Bool {
  every other in endpoints {
    if titrant.is_before(@pka, other.pka) and not @is_close_to(other) {
      if titrant == :base {
        @ph < other.pka and @pka + 1.0 <= other.pka
      } else {
        other.pka <= @ph and other.pka <= @pka - 1.0
      }
    }
  }
}

// Whether two endpoints' volumes differ by at most 0.5% of the larger.
pub spec fn Endpoint.is_close_to(self, other: Endpoint) -> Bool {
  (@volume_ml - other.volume_ml).abs() <= 0.005 * max(@volume_ml, other.volume_ml)
}

// Returns the pKa of each proton that's present, in the order that the titrant meets them.
fn in_reacting_order(setup: Setup) -> List<F64> {
  proved require every acid in setup.acids { acid.pkas.all(pka => pka.is_finite()) }

  claim every pka in result { pka.is_finite() and has_pka(setup, pka) }
  claim every acid in setup.acids {
    acid.concentration == 0.0 or every pka in acid.pkas {
      any listed in result { listed == pka }
    }
  }

  claim if counts_strong_base(setup) {
    any listed in result { listed == 14.0 }
  }

  claim every later in 0..result.size {
    every k in 0..later { setup.titrant().is_no_later(result[k], result[later]) }
  }

  var pkas = List<F64>()
  for acid in setup.acids {
    if acid.concentration != 0.0 { pkas.extend(acid.pkas) }
  }

  if has_water_pka(setup) { pkas.push(water_pka) }
  pkas.sort_by(pka => pka)
  if setup.titrant() == :acid { pkas.reverse() }
  pkas
}
