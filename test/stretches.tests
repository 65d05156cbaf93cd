// Where a curve is steep. src/stretches.tests has the scan itself.

import /src/model { ClassroomPower, Flask, Reagent, Recipe, slope_from }
import ./classroom { boric, hydrochloric }
import ./readings { points_at, prepared, promised }

test "a strong acid is steep within 1 / ln 10 mL of its endpoint" {
  experiment = prepared(hydrochloric, steep_slope: 1.0)
  [jump] = experiment.steep_stretches() else panic("expected one stretch")
  expect jump.start_ml.is_near(24.56, 0.01) and jump.end_ml.is_near(25.43, 0.01)
  expect jump.low_ph.is_near(3.05, 0.01) and jump.high_ph.is_near(10.93, 0.01)

  points = points_at(experiment, [24.5, jump.start_ml, 25.0, jump.end_ml, 25.5])
  expect points.map(point => point.is_steep) == [false, true, true, true, false]
}

test "a very weak acid is steep only at the first drop" {
  experiment = prepared(boric, steep_slope: 1.0)
  [leap] = experiment.steep_stretches() else panic("expected one stretch")
  expect leap.start_ml == 0.0 and leap.end_ml < 0.5
  expect points_at(experiment, [0.0, 25.0]).map(point => point.is_steep) == [true, false]
}

test "a strong salt that's all but neutral has no stretch whose volumes are only rounding" {
  // Each curve spans a few billionths of a pH, which is less than rounding 25 mol/L can move it.
  with_base = each(
    Flask { acids: [Reagent(25.0, [-0.999999989, 15.0])], strong_base: 25.0, base: 1e-16 },
    Flask { acids: [Reagent(24.0, [-0.500000004, 14.5])], strong_base: 24.0, base: 1e-16 },
  )
  flask = each(with_base, with_base.with_acid(1e-16))
  expect prepared(flask, steep_slope: 1e-12)
    .steep_stretches()
    .all(steep => 0.0 <= steep.start_ml < steep.end_ml)
}

test "the stretches are where the model's curve is steep" (recipe: Recipe, power: ClassroomPower) {
  flask = recipe.flask()
  limit = slope_from(power)
  experiment = prepared(flask, limit)
  for stretch in experiment.steep_stretches() {
    (start_ph, end_ph) = flask.in_turn(stretch.low_ph, stretch.high_ph)
    expect flask.ph(stretch.start_ml).is_near(start_ph, promised)
    expect flask.ph(stretch.end_ml).is_near(end_ph, promised)
  }

  // A flask at the burette's own pH stays there, so the model can't find a volume from a pH.
  first = flask.ph(0.0)
  last = flask.ph(1e30)
  if first.is_near(last, promised) {
    expect experiment.steep_stretches().is_empty()
    return
  }

  // The model's slope is a difference of two close charges, so it's only good to a few digits.
  for step in 1..100 {
    ph = first + (last - first) * F64(step) / 100.0
    if experiment.steep_stretches().any(stretch => stretch.low_ph <= ph <= stretch.high_ph) {
      expect flask.slope(ph) > 0.999 * limit
    } else {
      expect flask.slope(ph) < 1.001 * limit
    }
  }
}

test "the stretches are apart in volume, and end where the model's slope meets the limit" (
  recipe: Recipe,
  power: ClassroomPower,
) {
  flask = recipe.flask()
  limit = slope_from(power)
  found = prepared(flask, limit).steep_stretches()
  for at, stretch in found {
    expect 0.0 <= stretch.start_ml < stretch.end_ml
    expect at == 0 or found[at - 1].end_ml < stretch.start_ml

    (start_ph, end_ph) = flask.in_turn(stretch.low_ph, stretch.high_ph)
    expect stretch.start_ml == 0.0 or (flask.slope(start_ph) / limit).is_near(1.0, 0.001)
    expect (flask.slope(end_ph) / limit).is_near(1.0, 0.001)
  }
}
