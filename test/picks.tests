// Which dye `recommend` picks from a shelf for one endpoint.

import random
import /src/dyes { Dye }
import /src/endpoints { Endpoint }
import /src/model { AnyPower, Crowd, Flask, Reagent, Recipe, free_acid, slope_from }
import /src/picks { Recommendation }
import /titration { Experiment }
import ./classroom {
  ammonia, beside_hcl, bromocresol_green, bromothymol_blue, dye_from, full_shelf, hydrochloric,
  lye_with_soda, methyl_orange, methyl_red, phenolphthalein, phosphoric, soda, thymolphthalein,
  vinegar, weak_vinegar,
}
import ./dye_model { Spot, model_error, shelf_near }
import ./readings {
  endpoints_of, limit_leeway, picked, points_at, prepared, promised, usual_slope, verdicts,
}

// ---- The smallest error ----

test "of the dyes that suit a strong acid, the one with the smallest error is picked" {
  expect picked(hydrochloric, 0, full_shelf, places: 4)
    == Recommendation { dye: 3, start_ml: 24.9995, end_ml: 25.0002, error_ml: 0.0005 }
  expect picked(hydrochloric, 0, [methyl_orange])
    == Recommendation { dye: 0, start_ml: 24.606, end_ml: 24.98, error_ml: 0.394 }
  expect picked(hydrochloric, 0, [methyl_orange, thymolphthalein])
    == Recommendation { dye: 1, start_ml: 25.01, end_ml: 25.159, error_ml: 0.159 }
}

test "acetic acid gets phenolphthalein, wherever it is on the shelf" {
  expect picked(vinegar, 0, full_shelf)
    == Recommendation { dye: 4, start_ml: 24.992, end_ml: 25.05, error_ml: 0.05 }
  expect picked(vinegar, 0, full_shelf.reversed())
    == Recommendation { dye: 1, start_ml: 24.992, end_ml: 25.05, error_ml: 0.05 }
}

test "a dye with a single pH begins and ends at one volume" {
  expect picked(vinegar, 0, [dye_from(9.0, 9.0)], places: 4)
    == Recommendation { dye: 0, start_ml: 25.0036, end_ml: 25.0036, error_ml: 0.0036 }
}

test "each of phosphoric acid's jumps gets its own dye" {
  expect picked(phosphoric, 0, full_shelf)
    == Recommendation { dye: 1, start_ml: 24.384, end_ml: 25.374, error_ml: 0.616 }
  expect picked(phosphoric, 1, full_shelf)
    == Recommendation { dye: 5, start_ml: 49.84, end_ml: 50.575, error_ml: 0.575 }
}

test "with acid, the smaller volume is still first" {
  expect picked(ammonia.with_acid(), 0, full_shelf)
    == Recommendation { dye: 2, start_ml: 24.978, end_ml: 25.02, error_ml: 0.022 }
  expect picked(soda.with_acid(), 1, full_shelf)
    == Recommendation { dye: 0, start_ml: 24.881, end_ml: 25.393, error_ml: 0.393 }
}

test "of dyes with equal errors, the earlier is picked" {
  narrower = dye_from(8.5, 10.0)
  expect picked(vinegar, 0, [phenolphthalein, narrower])
    == Recommendation { dye: 0, start_ml: 24.992, end_ml: 25.05, error_ml: 0.05 }
  expect picked(vinegar, 0, [narrower, phenolphthalein])
    == Recommendation { dye: 0, start_ml: 24.997, end_ml: 25.05, error_ml: 0.05 }
}

test "reordering the shelf only changes the dye for an earlier one with the same error" (
  recipe: Recipe,
  spots: [Spot; 4],
  seed: u16,
) {
  flask = recipe.flask()
  if flask.endpoint_pkas().is_empty() { return }
  experiment = prepared(flask, steep_slope: 1e-3)
  shelf = shelf_near(flask, spots)
  var shuffled = copy shelf
  var rng = random.new(seed)
  rng.shuffle(edit shuffled)

  for at in 0..experiment.all_endpoints().size {
    error_ml = experiment.recommend(at, shelf)?.error_ml
    first = shuffled.find_where(
      dye => experiment.recommend(at, [dye]) is some(alone) and alone.error_ml == error_ml
    )
    best = experiment.recommend(at, shuffled)
    expect best?.error_ml == error_ml and best?.dye == first
  }
}

// ---- Only a dye that suits the endpoint ----

test "an empty shelf gives none, and so do dyes whose range the curve doesn't go through" {
  expect picked(vinegar, 0, []) is none
  expect picked(vinegar, 0, [dye_from(1.2, 2.8), dye_from(12.0, 14.0)]) is none
  expect picked(vinegar, 0, [dye_from(-F64.max_value(), F64.max_value())]) is none
}

test "a dye that doesn't change steeply isn't picked, even if it's the best there is" {
  expect picked(vinegar, 0, [methyl_orange, methyl_red, bromothymol_blue]) is none
}

test "a dye that overhangs the stretch loses to one inside it, though its error is smaller" {
  // The stretch runs from 0.885 mL before the endpoint, at pH 8.6316, to 0.858 after, at 10.6700.
  overhanging = dye_from(9.6, 10.671)
  inside = dye_from(8.632, 9.6)
  expect phosphoric.ml_to_reach(overhanging.high_ph) - 50.0
    < 50.0 - phosphoric.ml_to_reach(inside.low_ph)
  expect picked(phosphoric, 1, [overhanging, inside])?.dye == 1
}

test "a dye that changes steeply isn't picked if it's more than 5% out" {
  expect picked(weak_vinegar, 0, [bromocresol_green, bromothymol_blue]) is none
  expect picked(weak_vinegar, 0, [dye_from(6.03, 9.0), dye_from(9.0, 10.66)]) is none
}

test "a dye isn't picked for one endpoint because it marks another" {
  expect picked(phosphoric, 0, [thymolphthalein]) is none
  expect picked(phosphoric, 2, full_shelf) is none

  // These two endpoints share a stretch.
  expect picked(Flask { ..phosphoric, base: 1.0 }, 0, [phenolphthalein]) is none
  expect picked(Flask { ..phosphoric, base: 1.0 }, 1, [phenolphthalein]) is not none
}

test "an endpoint that can't be seen gets no dye, though it's in the jump of one that can" {
  flask = hydrochloric.and_reagent(1e-3, 2.0)
  expect picked(flask, 0, [bromothymol_blue]) is none
  expect picked(flask, 1, [bromothymol_blue]) is not none
}

test "a dye at the edges of the 5% gets volumes within them, even for the merest trace of acid" {
  // The trace's endpoint comes before the pH has moved by a tick.
  tainted = free_acid(1e-20, [-7.0]).and_reagent(0.1, 9.24)
  experiment = prepared(each(weak_vinegar, tainted))
  volume_ml = experiment.all_endpoints()[0].volume_ml
  edges = points_at(experiment, [0.95 * volume_ml, 1.05 * volume_ml])
  best = experiment.recommend(0, [dye_from(edges[0].ph, edges[1].ph)]) else panic("expected a dye")
  expect 0.95 * volume_ml <= best.start_ml <= best.end_ml <= 1.05 * volume_ml
  expect points_at(experiment, [best.start_ml, best.end_ml]) == edges
}

// ---- A dye that marks another endpoint better ----

test "a dye isn't given for one endpoint of lye with soda if it marks another more closely" {
  flask = lye_with_soda(0.002)
  found = endpoints_of(flask)
  expect found.volumes_ml == [25.0, 25.5, 26.0] and found.stretches == [0, 0, 0]
  expect [0, 1, 2].filter_map(at => picked(flask, at, full_shelf)?.dye) == [5, 4, 1]

  expect picked(flask, 0, [methyl_orange]) is none and picked(flask, 1, [methyl_orange]) is none
  expect picked(flask, 2, [methyl_orange])
    == Recommendation { dye: 0, start_ml: 26.015, end_ml: 26.408, error_ml: 0.408 }

  expect picked(flask, 0, [phenolphthalein]) is none and picked(flask, 2, [phenolphthalein]) is none
  expect picked(flask, 1, [phenolphthalein])
    == Recommendation { dye: 0, start_ml: 25.29, end_ml: 25.502, error_ml: 0.21 }

  expect verdicts(prepared(flask), [methyl_orange, phenolphthalein])
    == [:recommended(0), :recommended(0)]
}

test "with base too, a dye is only given for the endpoint that it marks most closely" {
  flask = beside_hcl(Reagent(0.002, [6.35, 10.33]))
  found = endpoints_of(flask)
  expect found.volumes_ml == [25.0, 25.5, 26.0] and found.stretches == [0, 0, 0]
  expect [0, 1, 2].map(at => picked(flask, at, [methyl_orange])?.error_ml) == [0.394, none, none]
  expect [0, 1, 2].map(at => picked(flask, at, [phenolphthalein])?.error_ml) == [none, 0.21, none]
}

test "a dye that's passed over gives way to the next best, though its own error is smaller" {
  // The first turns from 25.29 to 25.325 mL, which is nearer the endpoint at 25.5.
  flask = lye_with_soda(0.002)
  shelf = [dye_from(9.9, 10.0), dye_from(10.9, 11.0)]
  expect picked(flask, 1, shelf)
    == Recommendation { dye: 0, start_ml: 25.29, end_ml: 25.325, error_ml: 0.21 }
  expect picked(flask, 0, shelf)
    == Recommendation { dye: 1, start_ml: 24.592, end_ml: 24.711, error_ml: 0.408 }
}

test "a dye isn't passed over for an endpoint that can't be seen" {
  flask = hydrochloric.and_reagent(1e-3, 2.0)
  hidden = prepared(flask).all_endpoints()[0]
  expect picked(flask, 1, [dye_from(hidden.ph, hidden.ph)])
    == Recommendation { dye: 0, start_ml: 25.0, end_ml: 25.0, error_ml: 0.25 }
}

test "a recommended dye is given for some endpoint, and never also for a distant and worse one" (
  crowd: Crowd,
  spots: [Spot; 4],
) {
  flask = crowd.flask()
  experiment = prepared(flask)
  for dye in full_shelf + shelf_near(flask, spots) {
    var given = List<(Endpoint, F64)>()
    for at, endpoint in experiment.all_endpoints() {
      if experiment.recommend(at, [dye]) is some(alone) { given.push((endpoint, alone.error_ml)) }
    }

    expect (experiment.judge(dye) is :recommended(_)) == (given.size > 0)
    for (one, error_ml) in given {
      for (other, other_error_ml) in given {
        expect error_ml == other_error_ml
          or flask.are_close(one.pka, other.pka, leeway: limit_leeway)
      }
    }
  }
}

// ---- Against the model ----

test "the dye that's picked is the model's best, and the model has its pHs at its volumes" (
  recipe: Recipe,
  power: AnyPower,
  spots: [Spot; 6],
) {
  flask = recipe.flask()
  if flask.endpoint_pkas().is_empty() { return }
  expect_model_picks(flask, slope_from(power), shelf_near(flask, spots))
}

test "endpoints that crowd into one jump each get the model's best dye" (
  crowd: Crowd,
  spots: [Spot; 4],
) {
  flask = crowd.flask()
  expect_model_picks(flask, usual_slope, full_shelf + shelf_near(flask, spots))
}

fn expect_model_picks(flask: Flask, steep_slope: F64, shelf: [Dye]) {
  experiment = prepared(flask, steep_slope)
  for at, endpoint in experiment.all_endpoints() {
    // Each rival is taken at its worst within the tolerance, and the chosen dye at its best.
    rivals = shelf.filter_map(dye => usable_error(experiment, flask, endpoint, dye, favor: -1.0))
    best = experiment.recommend(at, shelf) else {
      expect rivals.is_empty()
      continue
    }

    dye = shelf[best.dye]
    expect usable_error(experiment, flask, endpoint, dye, favor: 1.0) is some(least_ml)
      and least_ml <= best.error_ml
    expect rivals.all(error_ml => best.error_ml <= error_ml)

    (start_ph, end_ph) = flask.in_turn(dye.low_ph, dye.high_ph)
    expect flask.ph(best.start_ml).is_near(start_ph, promised)
    expect flask.ph(best.end_ml).is_near(end_ph, promised)
    expect best.error_ml
      == max(endpoint.volume_ml - best.start_ml, best.end_ml - endpoint.volume_ml)
  }
}

// Returns `model_error`, unless the dye has a smaller one for another endpoint that isn't close. A
// `favor` of 1 settles each doubt within the tolerance for this endpoint, and -1 against it.
fn usable_error(
  experiment: Experiment,
  flask: Flask,
  endpoint: Endpoint,
  dye: Dye,
  favor: F64,
) -> F64? {
  error_ml = try model_error(experiment, flask, endpoint, dye, leeway: favor * promised)
  for other in experiment.all_endpoints() {
    if flask.are_close(endpoint.pka, other.pka, leeway: favor * limit_leeway) { continue }
    other_ml = model_error(experiment, flask, other, dye, leeway: -favor * promised) else continue
    if other_ml < error_ml { return none }
  }

  error_ml
}
