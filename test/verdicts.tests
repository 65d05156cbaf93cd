// What `judge` says of one dye.

import /src/dyes { Dye }
import /src/model { AnyPower, Flask, Reagent, Recipe, free_acid, slope_from }
import /src/stretches { Stretch }
import ./classroom {
  boric, bromocresol_green, bromothymol_blue, dye_from, hydrochloric, methyl_orange,
  phenolphthalein, phosphoric, soda, thymolphthalein, vinegar, weak_vinegar,
}
import ./dye_model { Spot, model_error, shelf_near }
import ./readings { phs, points_at, prepared, promised, verdicts }

test "the dyes are the ones that textbooks give" {
  shelf = [methyl_orange, bromothymol_blue, phenolphthalein]
  expect verdicts(prepared(vinegar, steep_slope: 1.0), shelf)
    == [:not_steep, :not_steep, :recommended(0)]

  strong = prepared(hydrochloric, steep_slope: 1.0)
  expect verdicts(strong, shelf) == [:recommended(0), :recommended(0), :recommended(0)]
}

test "a dye's range may be a single pH" {
  expect prepared(vinegar, steep_slope: 1.0).judge(dye_from(9.0, 9.0)) == :recommended(0)
}

// ---- Within a stretch ----

test "a dye may fill a stretch, but not overhang it at all" {
  experiment = prepared(vinegar, steep_slope: 1.0)
  Stretch { low_ph, high_ph, .. } = experiment.steep_stretches()[0]
  expect verdicts(experiment, [Dye { low_ph, high_ph }]) == [:recommended(0)]
  expect verdicts(experiment, [Dye { low_ph: low_ph.nextafter(0.0), high_ph }]) == [:not_steep]
  expect verdicts(experiment, [Dye { low_ph, high_ph: high_ph.nextafter(14.0) }]) == [:not_steep]
}

test "a dye with an end in each of two stretches isn't recommended" {
  experiment = prepared(phosphoric, steep_slope: 1.0)
  shelf = [dye_from(4.5, 5.0), dye_from(9.5, 10.0), dye_from(4.5, 10.0)]
  expect verdicts(experiment, shelf) == [:recommended(0), :recommended(1), :not_steep]
}

test "a dye that changes within 5% of the endpoint must still lie within the stretch" {
  strong = prepared(hydrochloric)
  shelf = [dye_from(2.65, 7.0), methyl_orange]
  expect verdicts(strong, shelf) == [:not_steep, :recommended(0)]
}

// ---- Within 5% of an endpoint ----

test "a dye that fades through a steep buffer region isn't recommended" {
  // The endpoint allows 2.375 to 2.625 mL. The first two begin at 0.21 and 2.364 mL.
  shelf = [bromocresol_green, bromothymol_blue, phenolphthalein, thymolphthalein]
  expect verdicts(prepared(weak_vinegar), shelf)
    == [:off_endpoint(0), :off_endpoint(0), :recommended(0), :recommended(0)]
}

test "a dye may change from 95% to 105% of the endpoint, but no further" {
  experiment = prepared(weak_vinegar)
  expect experiment.judge(dye_from(6.04, 10.65)) == :recommended(0)
  expect experiment.judge(dye_from(6.03, 10.65)) == :off_endpoint(0)
  expect experiment.judge(dye_from(6.04, 10.66)) == :off_endpoint(0)
  expect experiment.judge(dye_from(10.1, 12.0)) == :not_steep

  limits = points_at(experiment, [2.375, 2.625])
  expect experiment.judge(dye_from(limits[0].ph, limits[1].ph)) == :recommended(0)
}

test "with acid, a dye may change from 95% at its high pH to 105% at its low one" {
  experiment = prepared(soda.with_acid())
  expect verdicts(experiment, [methyl_orange, phenolphthalein]) == [:recommended(1), :not_steep]

  expect phs(soda.with_acid(), [11.875, 13.125]) == [9.0654, 7.6116]
  expect experiment.judge(dye_from(7.62, 9.06)) == :recommended(0)
  expect experiment.judge(dye_from(7.61, 9.06)) == :off_endpoint(0)
  expect experiment.judge(dye_from(7.62, 9.07)) == :off_endpoint(0)
}

test "any endpoint of a stretch will do, but both ends of the change must be near the same one" {
  experiment = prepared(Flask { ..phosphoric, base: 1.0 })
  expect experiment.all_endpoints().map(endpoint => endpoint.stretch) == [0, 0, none]

  shelf = [bromocresol_green, phenolphthalein, bromothymol_blue, dye_from(4.4, 10.0)]
  expect verdicts(experiment, shelf)
    == [:recommended(0), :recommended(0), :off_endpoint(0), :off_endpoint(0)]
}

test "an endpoint within the first drop doesn't get a dye recommended for the leap that follows" {
  expect prepared(boric).judge(bromothymol_blue) == :no_endpoint(0)

  tainted = boric.and_reagent(1e-9, -7.0)
  expect prepared(tainted).judge(bromothymol_blue) == :off_endpoint(0)
}

// ---- Of an endpoint that can be seen ----

test "a dye that changes at the first drop, far from the endpoint, isn't recommended" {
  expect verdicts(prepared(boric, steep_slope: 1.0), [dye_from(5.2, 6.8)]) == [:no_endpoint(0)]
}

test "an endpoint that can't be seen doesn't count, though it's in the dye's stretch" {
  // These acids are so alike that they react together.
  alike = free_acid(0.005, [4.7]).and_reagent(0.005, 4.71).and_reagent(0.002, 4.72)
  experiment = prepared(alike, steep_slope: 0.1)
  [hidden, _, seen] = experiment.all_endpoints() else panic("expected three endpoints")
  expect hidden.stretch is none and seen.stretch == 0
  expect experiment.judge(dye_from(hidden.ph, hidden.ph)) == :off_endpoint(0)
}

test "a dye that only marked the flat part between two like acids isn't recommended" {
  experiment = prepared(Flask { acids: [Reagent(0.002, [4.76]), Reagent(0.002, [4.87])] })
  ph = experiment.all_endpoints()[0].ph
  expect 4.76 < ph < 4.87 and experiment.judge(dye_from(ph, ph)) == :off_endpoint(0)
}

// ---- Against the model ----

test "a dye is recommended just when the model has it change steeply, near a seen endpoint" (
  recipe: Recipe,
  power: AnyPower,
  spots: [Spot; 6],
) {
  flask = recipe.flask()
  if flask.endpoint_pkas().is_empty() { return }
  experiment = prepared(flask, slope_from(power))
  listed = experiment.all_endpoints()
  for dye in shelf_near(flask, spots) {
    if experiment.judge(dye) is :recommended(_) {
      expect listed.any(
        endpoint => model_error(experiment, flask, endpoint, dye, promised) is not none
      )
    } else {
      expect listed.all(
        endpoint => model_error(experiment, flask, endpoint, dye, -promised) is none
      )
    }
  }
}
