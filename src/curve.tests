import ./acid { Acid }
import ./model { Flask, Reagent, Recipe, free_acid }

fn curve_of(flask: Flask) -> Curve {
  Curve {
    solutes: flask.acids.map(reagent => Solute(Acid {
      concentration: reagent.concentration,
      pkas: reagent.pkas,
      protons_removed: reagent.removed,
    })),
    flask_base: flask.strong_base,
    sample_ml: flask.sample_ml,
    titrant: if flask.acid == 0.0 { :base } else { :acid },
    titrant_concentration: flask.base + flask.acid,
  }
}

// The expected values in this file were worked out separately, in 60-digit decimals.
fn passes_through(flask: Flask, point: (F64, F64)) -> Bool {
  curve_of(flask).ph_at(point.0).is_near(point.1, 1e-7)
}

test "hydrochloric acid" {
  point = each((0.0, 1.0), (24.0, 2.6901961), (25.0, 7.0), (26.0, 11.2924298), (50.0, 12.5228787))
  expect passes_through(free_acid(0.1, [-7.0]), point)
}

test "acetic acid" {
  point = each((0.0, 2.8828625), (12.5, 4.7604523), (25.0, 8.7295372), (30.0, 11.9586075))
  expect passes_through(free_acid(0.1, [4.76]), point)
}

test "phosphoric acid" {
  point = each((0.0, 1.6326066), (25.0, 4.7039153), (50.0, 9.6629528), (75.0, 12.1754718))
  expect passes_through(free_acid(0.1, [2.15, 7.2, 12.35]), point)
}

test "a mixture of hydrochloric, acetic and citric acids" {
  flask = Flask {
    acids: [Reagent(0.05, [-7.0]), Reagent(0.05, [4.76]), Reagent(0.02, [3.13, 4.76, 6.4])],
  }

  point = each((0.0, 1.2983639), (12.5, 2.5341539), (30.0, 5.1328974), (40.0, 9.1547874))
  expect passes_through(flask, point)
}

test "water's own ions count, so a trace of acid isn't alkaline" {
  expect passes_through(free_acid(1e-8, [-7.0]), (0.0, 6.9782943))
  expect passes_through(Flask { acids: [] }, (0.0, 7.0))
}

test "a flood of base gives the pH of the base" {
  expect passes_through(free_acid(0.1, [4.76]), (F64.max_value(), 13.0))
}

test "an acid that's split into thousands has the same pH at its endpoint" {
  acids = List.filled(5000, Reagent(0.01, [-7.0]))
  expect passes_through(Flask { acids, base: 50.0 }, (25.0, 7.0000005))
}

test "the slope of hydrochloric and phosphoric acids is right to ten digits" {
  curve = curve_of(Flask { acids: [Reagent(0.05, [-7.0]), Reagent(0.1, [2.15, 7.2, 12.35])] })
  (ph, slope) = each(
    (2, 0.0458532215827),
    (5, 2.20201983545),
    (7, 0.0732292723658),
    (10, 1.82418850973),
    (12, 0.0245580114166),
  )
  expect (curve.slope_at(ph * ticks.per_ph) / slope).is_near(1.0, 1e-10)
}

test "no volume reaches a pH above the base's own, and the curve is flat there" {
  curve = curve_of(free_acid(0.1, [4.76]))
  beyond = 13 * ticks.per_ph + 1
  expect curve.volume_at(beyond) == F64.infinity() and curve.slope_at(beyond) == 0.0
}

test "the net charge changes sign within the tolerance of the pH" (recipe: Recipe, drops: u16) {
  flask = recipe.flask()
  volume_ml = F64(drops) / 20.0
  ph = curve_of(flask).ph_at(volume_ml)
  expect flask.net_charge(volume_ml, ph - 1e-6) > 0.0
  expect flask.net_charge(volume_ml, ph + 1e-6) < 0.0
}

test "the model has a pH at the volume that's found for it" (recipe: Recipe, drops: u16) {
  flask = recipe.flask()

  // A flask at the burette's own pH stays there, so no one volume goes with that pH.
  ph = flask.ph(F64(drops) / 20.0)
  if ph.is_near(flask.ph(1e30), 1e-6) { return }

  expect flask.ph(curve_of(flask).volume_at_ph(ph)).is_near(ph, 1e-6)
}

test "the pH never falls from one double to the next, even at an endpoint" {
  curve =
    curve_of(Flask { acids: [Reagent(20.0, [-3.0, 1.99]), Reagent(10.0, [-7.0])], base: 50.0 })
  var volume_ml = 25.0 - 2e-13
  for _ in 0..100 {
    next_ml = volume_ml.nextafter(26.0)
    expect curve.ph_at(volume_ml) <= curve.ph_at(next_ml)
    volume_ml = next_ml
  }
}
