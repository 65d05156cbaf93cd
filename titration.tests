// What `fill` gives, and some titrations from start to finish. The tests of stretches, endpoints,
// verdicts, picks and refusals each have a file in test/.

import random
import ./src/model { Flask, Reagent, Recipe, free_acid, salt }
import ./test/classroom {
  ammonia, bromothymol_blue, dye_from, full_shelf, glycine, lye, soda, vinegar, water,
}
import ./test/readings {
  Listing, endpoints_of, phs, picked, points_at, prepared, promised, shares_of, stretches_of,
  verdicts,
}

// ---- The pHs and the shares ----

test "the library states the tolerance that was promised" { expect tolerance == promised }

fn in_ml(drops: [u16]) -> List<F64> { drops.map(count => F64(count) / 20.0) }

test "the pH and the shares match the textbook model" (recipe: Recipe, drops: [u16; 3]) {
  flask = recipe.flask()
  volumes_ml = in_ml(drops)
  for at, point in points_at(prepared(flask), volumes_ml) {
    ph = flask.ph(volumes_ml[at])
    expect point.ph.is_near(ph, promised)

    shares = flask.acids.flat_map(acid => model.shares(acid.pkas, ph))
    expect point.shares.size == shares.size
    for k, share in shares { expect point.shares[k].is_near(share, promised) }
  }
}

test "adding base never lowers the pH, and adding acid never raises it" (
  recipe: Recipe,
  drops: [u16; 6],
) {
  flask = recipe.flask()
  points = points_at(prepared(flask), in_ml(drops.sorted()))
  for at in 1..points.size {
    expect flask.direction() * (points[at].ph - points[at - 1].ph) >= 0.0
  }
}

test "removed protons and strong base give the same pHs" (recipe: Recipe, drops: [u16; 3]) {
  flask = recipe.flask()
  plain = flask.from_free_acids()

  // Strong base counts toward the limit of 100 mol/L, so the very strongest salts have no twin.
  if plain.strong_base + plain.acids.sum(acid => acid.concentration * F64(acid.pkas.size)) > 100.0 {
    return
  }

  volumes_ml = in_ml(drops) + [0.0] + flask.endpoint_pkas().map(pka => flask.equivalent_ml(pka))
  points = points_at(prepared(flask), volumes_ml)
  for at, point in points_at(prepared(plain), volumes_ml) {
    expect point.ph.is_near(points[at].ph, promised)
  }
}

test "reordering the volumes only reorders the results" (
  recipe: Recipe,
  drops: [u16; 6],
  seed: u16,
) {
  var order = List.filled_by(drops.size, at => at)
  var rng = random.new(seed)
  rng.shuffle(edit order)

  experiment = prepared(recipe.flask())
  points = points_at(experiment, in_ml(drops))
  expect points_at(experiment, in_ml(order.map(at => drops[at]))) == order.map(at => points[at])
}

test "no volumes give no results" { expect points_at(prepared(vinegar), []).is_empty() }

test "strong base has no shares" {
  expect prepared(Flask { ..vinegar, strong_base: 0.05 }).form_count() == 2
  expect prepared(Flask { ..water, strong_base: 0.05 }).form_count() == 0
}

test "an acid that's absent still has its shares" {
  flask = Flask { acids: vinegar.acids + [Reagent(0.0, [6.35, 10.33])] }
  expect prepared(flask).form_count() == 5
  expect phs(flask, [25.0]) == [8.7295]
  expect shares_of(flask, 25.0) == [0.0001, 0.9999, 0.0041, 0.9716, 0.0244]
  expect endpoints_of(flask).pkas == [4.76]
}

test "a flask at the base's own pH is accepted, and stays there" {
  expect phs(lye, [0.0, 25.0, 1e300]) == [13.0; 3]
  expect endpoints_of(lye).pkas.is_empty()
    and prepared(lye, steep_slope: 1e-100).steep_stretches().is_empty()
}

test "the strongest base can meet the strongest acid" {
  flask = Flask { ..water, strong_base: 100.0 }.with_acid(100.0)
  expect phs(flask, [0.0, 25.0, 50.0]) == [16.0, 7.0, -1.5229]
}

test "the most extreme numbers that are accepted still give a pH and shares" {
  flask = Flask {
    acids: [Reagent(each(0.0, 5e-324, 50.0), [each(-1e308, 7.0), each(7.0, 1e308)])],
    sample_ml: each(1e-100, 1e100),
    base: each(1e-100, 100.0),
  }

  for point in points_at(prepared(flask), [0.0, 5e-324, flask.sample_ml, F64.max_value()]) {
    expect -2.0 - promised <= point.ph <= 16.0 + promised
    expect point.shares.sum().is_near(1.0, promised)
  }
}

test "the most extreme salts still give a pH and shares, with either liquid" {
  with_base = Flask {
    ..salt(each(5e-324, 25.0), [each(-1e308, 1e308), 1e308], each(5e-324, 0.5, 2.0)),
    strong_base: each(5e-324, 50.0),
    sample_ml: each(1e-100, 1e100),
    base: 100.0,
  }

  flask = each(with_base, with_base.with_acid(100.0))
  for point in points_at(prepared(flask), [0.0, 5e-324, flask.sample_ml, F64.max_value()]) {
    expect -2.0 - promised <= point.ph <= 16.0 + promised
    expect point.shares.sum().is_near(1.0, promised)
  }
}

// ---- Whole titrations, as a lecturer would read them ----

test "table vinegar gets phenolphthalein" {
  flask = Flask { ..free_acid(0.83, [4.76]), sample_ml: 10.0, base: 0.5 }
  expect phs(flask, [0.0]) == [2.4215]
  expect endpoints_of(flask)
    == Listing { pkas: [4.76], volumes_ml: [16.6], phs: [9.1271], stretches: [1] }

  jump = stretches_of(flask, places: 4)[1]
  expect jump.start_ml == 15.6805 and jump.end_ml == 17.4419

  expect picked(flask, 0, full_shelf, places: 4)
    == Recommendation { dye: 4, start_ml: 16.5941, end_ml: 16.6052, error_ml: 0.0059 }
  expect prepared(flask).judge(bromothymol_blue) == :off_endpoint(1)
}

test "sulfuric acid shows only its second endpoint" {
  flask = free_acid(0.05, [-3.0, 1.99])
  expect phs(flask, [0.0]) == [1.24]
  expect shares_of(flask, 0.0) == [0.0, 0.849, 0.151]

  found = endpoints_of(flask)
  expect found.volumes_ml == [12.5, 25.0] and found.stretches == [none, 0]
  expect picked(flask, 0, full_shelf) is none
  expect picked(flask, 1, full_shelf, places: 4) is some(best)
    and (best.dye, best.start_ml, best.end_ml) == (3, 24.9983, 25.0002)

  judged = verdicts(prepared(flask), full_shelf)
  expect judged[0] == :not_steep and judged[1..].all(verdict => verdict == :recommended(0))
}

const acetate_buffers = [
  salt(0.1, [4.76], 0.5),
  Flask { acids: [Reagent(0.05, [4.76]), Reagent(0.05, [4.76], removed: 1.0)] },
  Flask { ..vinegar, strong_base: 0.05 },
]

test "a buffer resists base, however it's described" {
  buffer = each(acetate_buffers)
  expect phs(buffer, [0.0, 5.0]) == [4.7603, 5.1282]
  expect endpoints_of(buffer)
    == Listing { pkas: [4.76], volumes_ml: [12.5], phs: [8.792], stretches: [0] }
}

test "a buffer resists acid, however it's described" {
  buffer = each(acetate_buffers).with_acid()
  expect phs(buffer, [0.0, 5.0]) == [4.7603, 4.393]
  expect endpoints_of(buffer)
    == Listing { pkas: [4.76], volumes_ml: [12.5], phs: [2.9716], stretches: [0] }
}

test "sodium carbonate shows two endpoints with acid" {
  flask = soda.with_acid()
  expect phs(flask, [0.0, 5.0, 12.5, 25.0, 30.0]) == [11.5003, 10.4927, 8.3386, 3.9769, 2.0413]
  expect shares_of(flask, 0.0) == [0.0, 0.0633, 0.9367]
  expect stretches_of(flask) == [
    Stretch { start_ml: 11.598, end_ml: 13.403, low_ph: 7.45, high_ph: 9.226 },
    Stretch { start_ml: 24.067, end_ml: 25.847, low_ph: 2.776, high_ph: 5.258 },
  ]
  expect endpoints_of(flask) == Listing {
    pkas: [10.33, 6.35],
    volumes_ml: [12.5, 25.0],
    phs: [8.3386, 3.9769],
    stretches: [0, 1],
  }

  points = points_at(prepared(flask), [0.0, 12.5, 20.0, 25.0])
  expect points.map(point => point.is_steep) == [false, true, false, true]
}

test "ammonia is steep at the first drop of acid, and again at its endpoint" {
  flask = ammonia.with_acid()
  expect phs(flask, [0.0]) == [11.1221]
  expect stretches_of(flask)[0]
    == Stretch { start_ml: 0.0, end_ml: 0.601, low_ph: 10.761, high_ph: 11.122 }
  expect endpoints_of(flask)
    == Listing { pkas: [9.25], volumes_ml: [25.0], phs: [5.2755], stretches: [1] }

  shelf = [dye_from(4.4, 6.2), dye_from(10.8, 11.1)]
  expect verdicts(prepared(flask), shelf) == [:recommended(1), :no_endpoint(0)]
}

test "glycine has its other endpoint with acid" {
  expect endpoints_of(glycine.with_acid())
    == Listing { pkas: [2.34], volumes_ml: [25.0], phs: [1.8859], stretches: [none] }
}

test "trisodium phosphate shows two of its three endpoints with acid" {
  flask = salt(0.05, [2.15, 7.2, 12.35], removed: 3.0).with_acid()
  expect phs(flask, [0.0]) == [12.3818]

  found = endpoints_of(flask)
  expect found.volumes_ml == [12.5, 25.0, 37.5] and found.pkas == [12.35, 7.2, 2.15]
  expect found.stretches == [0, 1, none]

  best = [0, 1, 2].map(at => picked(flask, at, full_shelf, places: 4))
  expect best.map(pick => pick?.dye) == [5, 1, none]
  expect best.map(pick => pick?.error_ml) == [0.2855, 0.3485, none]
}

test "pure water is steep at the first drop of acid, and has no endpoint" {
  flask = water.with_acid()
  volumes_ml = [0.0, -0.0, 25.0, 25.0]
  expect phs(flask, volumes_ml) == [7.0, 7.0, 1.301, 1.301]

  experiment = prepared(flask)
  expect points_at(experiment, volumes_ml).map(point => point.is_steep)
    == [true, true, false, false]
  expect experiment.form_count() == 0 and experiment.all_endpoints().is_empty()
  expect stretches_of(flask, places: 4) is [leap] and leap.start_ml == 0.0 and leap.end_ml == 0.8403

  expect verdicts(experiment, full_shelf)
    == [:no_endpoint(0), :no_endpoint(0), :no_endpoint(0), :not_steep, :not_steep, :not_steep]
}
