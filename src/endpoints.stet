// Lists a mixture's endpoints, and decides which of them can be seen.
//
// This is the code. Its claims check it against endpoint_rules.stet, which is separate on purpose.

import math
import ./curve { Curve }
import ./endpoint_rules as rules
import ./setup { Setup }
import ./stretches { Stretch }
import ./titrant { Titrant }

// A volume at which base has just removed all the protons up to some pKa, or at which acid has just
// put back all those from some pKa up.
pub data Endpoint {
  // The highest pKa among those protons, or with acid the lowest. The flask's strong base has 14.
  pka: F64,
  volume_ml: F64,
  ph: F64,
  // The index of the steep stretch that shows this endpoint, or none if it can't be seen.
  stretch: Size?,
}

// Where an endpoint lies, before it's been decided whether it can be seen.
pub data Equivalence { pka: F64, volume_ml: F64, ph: F64 }

// An endpoint that's short by at most this part of what's gone is only rounding. That allows for a
// caller whose numbers were floats, which are good to about 1e-7.
const shortfall_allowance = 1e-6

// Two endpoints are close if their volumes differ by at most this part of the larger.
const closeness = 0.005

// Protons whose pKas are nearer than this react together, so there's no jump between them.
const min_pka_gap = 1.0

// Acid turns the flask's strong base into water, so that counts as protons with water's pKa.
const water_pka = 14.0

// Returns an endpoint for each different pKa that's present and still ahead, in order of volume.
pub fn find(setup: Setup, curve: Curve, stretches: [Stretch]) -> List<Endpoint> {
  proved require every acid in setup.acids { acid.pkas.all(pka => pka.is_finite()) }

  claim rules.are_all_listed(rules.points_of(result), setup)
  claim every endpoint in result { identical(endpoint.ph, curve.ph_at(endpoint.volume_ml)) }
  claim every endpoint in result { rules.is_in_its_stretch(endpoint, stretches) }
  claim every endpoint in result {
    rules.is_seen_rightly(endpoint, result, setup.titrant(), stretches)
  }

  ahead = still_ahead(setup, curve)
  found = ahead.map(point => Endpoint {
    pka: point.pka,
    volume_ml: point.volume_ml,
    ph: point.ph,
    stretch: if stands_apart(point, ahead, setup.titrant()) {
      stretches.find_where(steep => steep.has_volume(point.volume_ml))
    } else {
      none
    },
  })

  prove identical(rules.points_of(found), ahead)
  found
}

// A trace of acid can have its endpoint inside another acid's jump without reacting there. So most
// of these protons must have reacted, and most of the next must not, nor be much like them. A trace
// can't spoil a jump either, so the next are those of the first later endpoint that isn't close.
fn stands_apart(point: Equivalence, points: [Equivalence], titrant: Titrant) -> Bool {
  proved require rules.are_in_order(points, titrant)

  claim result == rules.stands_apart(point, points, titrant)

  if not titrant.has_passed(point.ph, point.pka) { return false }
  next = points.first_where(
    other => titrant.forward(point.pka) < titrant.forward(other.pka)
      and not are_close(point.volume_ml, other.volume_ml)
  ) else return true
  if titrant.has_passed(point.ph, next.pka) { return false }
  if titrant == :base {
    point.pka + min_pka_gap <= next.pka
  } else {
    next.pka <= point.pka - min_pka_gap
  }
}

// Whether two endpoints' volumes are too near each other for a class to tell apart.
pub fn are_close(one_ml: F64, other_ml: F64) -> Bool {
  (one_ml - other_ml).abs() <= closeness * max(one_ml, other_ml)
}

// Returns a point for each different pKa that the flask hasn't reached, in order of volume.
fn still_ahead(setup: Setup, curve: Curve) -> List<Equivalence> {
  proved require every acid in setup.acids { acid.pkas.all(pka => pka.is_finite()) }

  claim rules.are_all_listed(result, setup)
  claim every point in result { identical(point.ph, curve.ph_at(point.volume_ml)) }

  titrant = setup.titrant()
  pkas = in_reacting_order(setup)
  var points = List<Equivalence>()
  for at, pka in pkas {
    invariant every point in points {
      rules.has_pka(setup, point.pka) and rules.is_ahead(setup, point.pka)
    }

    invariant rules.are_in_order(points, titrant)
    invariant if at < pkas.size {
      every point in points { titrant.is_before(point.pka, pkas[at]) }
    }

    invariant every k in 0..at {
      (at < pkas.size and pkas[k] == pkas[at])
        or rules.is_reached(setup, pkas[k])
        or rules.is_listed(points, pkas[k])
    }

    if pkas.get(at + 1) == pka { continue }

    needed = shortfall(setup, pka)
    if not needed > shortfall_allowance * gone(setup).value() { continue }

    volume_ml = curve.sample_ml * needed / curve.titrant_concentration
    points.push(Equivalence { pka, volume_ml, ph: curve.ph_at(volume_ml) })
  }

  points
}

// Returns the moles that a liter of the sample needs from the burette to reach this pKa's endpoint.
// That's negative if it's already past it.
pub fn shortfall(setup: Setup, pka: F64) -> F64 {
  titrant = setup.titrant()
  var surplus = gone(setup)
  for acid in setup.acids {
    for own in acid.pkas {
      if own < pka or (own == pka and titrant == :base) { surplus.add(-acid.concentration) }
    }
  }

  if counts_strong_base(setup) and water_pka < pka { surplus.add(-setup.flask_base) }
  titrant.forward(-surplus.value())
}

// Returns the mol/L of protons that are gone at the start.
pub fn gone(setup: Setup) -> math.ExactSum {
  var sum = math.ExactSum.new()
  sum.add(setup.flask_base)
  for acid in setup.acids { sum.add_product(acid.concentration, acid.protons_removed) }
  sum
}

fn counts_strong_base(setup: Setup) -> Bool { setup.titrant() == :acid and setup.flask_base != 0.0 }

// Returns the pKa of each proton that's present, in the order that the titrant meets them.
fn in_reacting_order(setup: Setup) -> List<F64> {
  proved require every acid in setup.acids { acid.pkas.all(pka => pka.is_finite()) }

  claim every pka in result { pka.is_finite() and rules.has_pka(setup, pka) }
  claim every acid in setup.acids {
    acid.concentration == 0.0 or every pka in acid.pkas {
      any listed in result { listed == pka }
    }
  }

  claim if rules.counts_strong_base(setup) {
    any listed in result { listed == 14.0 }
  }

  claim every later in 0..result.size {
    every k in 0..later { setup.titrant().is_no_later(result[k], result[later]) }
  }

  var pkas = List<F64>()
  for acid in setup.acids {
    if acid.concentration != 0.0 { pkas.extend(acid.pkas) }
  }

  if counts_strong_base(setup) { pkas.push(water_pka) }
  pkas.sort_by(pka => pka)
  if setup.titrant() == :acid { pkas.reverse() }
  pkas
}
