// The rules for endpoints, as the claims state them. Nothing here is built into the library.
//
// They're kept apart from endpoints.stet on purpose, and write out their own numbers, so that one
// slip can't change both the code and what checks it. Where a rule and a function of the code have
// the same name, they answer the same question. They take the sums `shortfall` and `gone` from the
// code, so those are only tested.

import ./endpoints { Endpoint, Equivalence, gone, shortfall }
import ./setup { Setup }
import ./stretches { Stretch }
import ./titrant { Titrant }

pub spec fn points_of(listed: [Endpoint]) -> [Equivalence] {
  listed.map(endpoint => point_of(endpoint))
}

spec fn point_of(endpoint: Endpoint) -> Equivalence {
  Equivalence { pka: endpoint.pka, volume_ml: endpoint.volume_ml, ph: endpoint.ph }
}

// ---- Which endpoints are listed ----

// Whether there's one point for each different pKa that's still ahead, from the lowest up with
// base, and from the highest down with acid.
pub spec fn are_all_listed(points: [Equivalence], setup: Setup) -> Bool {
  (every point in points { has_pka(setup, point.pka) and is_ahead(setup, point.pka) })
    and are_in_order(points, setup.titrant())
    and (if counts_strong_base(setup) { is_reached(setup, 14.0) or is_listed(points, 14.0) })
    and every acid in setup.acids {
      acid.concentration == 0.0
        or every pka in acid.pkas { is_reached(setup, pka) or is_listed(points, pka) }
    }
}

pub spec fn are_in_order(points: [Equivalence], titrant: Titrant) -> Bool {
  every later in 0..points.size {
    every k in 0..later { titrant.is_before(points[k].pka, points[later].pka) }
  }
}

pub spec fn is_listed(points: [Equivalence], pka: F64) -> Bool {
  any point in points { point.pka == pka }
}

pub spec fn has_pka(setup: Setup, pka: F64) -> Bool {
  (counts_strong_base(setup) and pka == 14.0) or any acid in setup.acids {
    acid.concentration != 0.0 and any own in acid.pkas { own == pka }
  }
}

pub spec fn counts_strong_base(setup: Setup) -> Bool {
  setup.burette_acid != 0.0 and setup.flask_base != 0.0
}

pub spec fn is_ahead(setup: Setup, pka: F64) -> Bool {
  shortfall(setup, pka) > 1e-6 * gone(setup).value()
}

// The opposite of `is_ahead`, for a pKa of 0 with either sign, since 0.0 and -0.0 share an
// endpoint.
pub spec fn is_reached(setup: Setup, pka: F64) -> Bool {
  any same: F64 { same == pka and not is_ahead(setup, same) }
}

// ---- Which endpoints can be seen ----

pub spec fn is_in_its_stretch(endpoint: Endpoint, steep: [Stretch]) -> Bool {
  if endpoint.stretch is some(at) {
    at < steep.size and steep[at].start_ml <= endpoint.volume_ml <= steep[at].end_ml
  }
}

// An endpoint is said to be seen exactly when it's in a stretch, and stands apart.
pub spec fn is_seen_rightly(
  endpoint: Endpoint,
  listed: [Endpoint],
  titrant: Titrant,
  steep: [Stretch],
) -> Bool {
  (endpoint.stretch is not none)
    == (stretches.is_in_any(steep, endpoint.volume_ml)
      and stands_apart(point_of(endpoint), points_of(listed), titrant))
}

// Whether a point's own protons have reacted, and each later point's haven't, and have a pKa that's
// at least 1 from its own. One that's close to it has no say.
pub spec fn stands_apart(point: Equivalence, points: [Equivalence], titrant: Titrant) -> Bool {
  (if titrant == :base { point.pka <= point.ph } else { point.ph < point.pka })
    and every other in points {
      if titrant.is_before(point.pka, other.pka)
          and not are_close(point.volume_ml, other.volume_ml) {
        if titrant == :base {
          point.ph < other.pka and point.pka + 1.0 <= other.pka
        } else {
          other.pka <= point.ph and other.pka <= point.pka - 1.0
        }
      }
    }
}

// Whether two endpoints' volumes differ by at most 0.5% of the larger.
pub spec fn are_close(one_ml: F64, other_ml: F64) -> Bool {
  (one_ml - other_ml).abs() <= 0.005 * max(one_ml, other_ml)
}
