// What `fill` gives, and some titrations from start to finish. The tests of stretches, endpoints,
// verdicts, picks and refusals each have a file in test/.

import random
import ./src/model { Flask, Reagent, Recipe, salt }
import ./test/classroom { ammonia, dye_from, glycine, lye, soda, vinegar, water }
import ./test/readings { Listing, endpoints_of, phs, points_at, prepared, promised, verdicts }

// ---- The pHs and the shares ----

test "the library states the tolerance that was promised" { expect tolerance == promised }

fn in_ml(drops: [u16]) -> List<F64> { drops.map(count => F64(count) / 20.0) }

test "the pH and the shares match the textbook model" (recipe: Recipe, drops: [u16; 3]) {
  flask = recipe.flask()
  volumes_ml = in_ml(drops)
  for at, point in points_at(prepared(flask), volumes_ml) {
    ph = flask.ph(volumes_ml[at])
    expect point.ph.is_near(ph, promised)

    shares = flask.acids.flat_map(acid => model.shares(acid.pkas, ph))
    expect point.shares.size == shares.size
    for k, share in shares { expect point.shares[k].is_near(share, promised) }
  }
}

test "adding base never lowers the pH, and adding acid never raises it" (
  recipe: Recipe,
  drops: [u16; 6],
) {
  flask = recipe.flask()
  points = points_at(prepared(flask), in_ml(drops.sorted()))
  for at in 1..points.size {
    expect flask.direction() * (points[at].ph - points[at - 1].ph) >= 0.0
  }
}

test "removed protons and strong base give the same pHs" (recipe: Recipe, drops: [u16; 3]) {
  flask = recipe.flask()
  plain = flask.from_free_acids()

  // Strong base counts toward the limit of 100 mol/L, so the very strongest salts have no twin.
  if plain.strong_base + plain.acids.sum(acid => acid.concentration * F64(acid.pkas.size)) > 100.0 {
    return
  }

  volumes_ml = in_ml(drops) + [0.0] + flask.endpoint_pkas().map(pka => flask.equivalent_ml(pka))
  points = points_at(prepared(flask), volumes_ml)
  for at, point in points_at(prepared(plain), volumes_ml) {
    expect point.ph.is_near(points[at].ph, promised)
  }
}

test "reordering the volumes only reorders the results" (
  recipe: Recipe,
  drops: [u16; 6],
  seed: u16,
) {
  var order = List.filled_by(drops.size, at => at)
  var rng = random.new(seed)
  rng.shuffle(edit order)

  experiment = prepared(recipe.flask())
  points = points_at(experiment, in_ml(drops))
  expect points_at(experiment, in_ml(order.map(at => drops[at]))) == order.map(at => points[at])
}

test "no volumes give no results" { expect points_at(prepared(vinegar), []).is_empty() }

test "strong base has no shares" {
  expect prepared(Flask { ..vinegar, strong_base: 0.05 }).form_count() == 2
  expect prepared(Flask { ..water, strong_base: 0.05 }).form_count() == 0
}

test "a flask at the base's own pH is accepted, and stays there" {
  expect phs(lye, [0.0, 25.0, 1e300]) == [13.0; 3]
  expect endpoints_of(lye).pkas.is_empty()
    and prepared(lye, steep_slope: 1e-100).steep_stretches().is_empty()
}

test "the strongest base can meet the strongest acid" {
  flask = Flask { ..water, strong_base: 100.0 }.with_acid(100.0)
  expect phs(flask, [0.0, 25.0, 50.0]) == [16.0, 7.0, -1.5229]
}

test "the most extreme numbers that are accepted still give a pH and shares" {
  flask = Flask {
    acids: [Reagent(each(0.0, 5e-324, 50.0), [each(-1e308, 7.0), each(7.0, 1e308)])],
    sample_ml: each(1e-100, 1e100),
    base: each(1e-100, 100.0),
  }

  for point in points_at(prepared(flask), [0.0, 5e-324, flask.sample_ml, F64.max_value()]) {
    expect -2.0 - promised <= point.ph <= 16.0 + promised
    expect point.shares.sum().is_near(1.0, promised)
  }
}

test "the most extreme salts still give a pH and shares, with either liquid" {
  with_base = Flask {
    ..salt(each(5e-324, 25.0), [each(-1e308, 1e308), 1e308], each(5e-324, 0.5, 2.0)),
    strong_base: each(5e-324, 50.0),
    sample_ml: each(1e-100, 1e100),
    base: 100.0,
  }

  flask = each(with_base, with_base.with_acid(100.0))
  for point in points_at(prepared(flask), [0.0, 5e-324, flask.sample_ml, F64.max_value()]) {
    expect -2.0 - promised <= point.ph <= 16.0 + promised
    expect point.shares.sum().is_near(1.0, promised)
  }
}

// ---- Whole titrations, as a lecturer would read them ----

const acetate_buffers = [
  salt(0.1, [4.76], 0.5),
  Flask { acids: [Reagent(0.05, [4.76]), Reagent(0.05, [4.76], removed: 1.0)] },
  Flask { ..vinegar, strong_base: 0.05 },
]

test "a buffer resists base, however it's described" {
  buffer = each(acetate_buffers)
  expect phs(buffer, [0.0, 5.0]) == [4.7603, 5.1282]
  expect endpoints_of(buffer)
    == Listing { pkas: [4.76], volumes_ml: [12.5], phs: [8.792], stretches: [0] }
}

test "a buffer resists acid, however it's described" {
  buffer = each(acetate_buffers).with_acid()
  expect phs(buffer, [0.0, 5.0]) == [4.7603, 4.393]
  expect endpoints_of(buffer)
    == Listing { pkas: [4.76], volumes_ml: [12.5], phs: [2.9716], stretches: [0] }
}

// Returns each stretch's two volumes, and its low and high pH.
fn stretches_of(flask: Flask) -> List<List<F64>> {
  prepared(flask)
    .steep_stretches()
    .map(
      steep => [steep.start_ml, steep.end_ml, steep.low_ph, steep.high_ph].map(n => n.round_to(3))
    )
}

test "sodium carbonate shows two endpoints with acid" {
  flask = soda.with_acid()
  expect phs(flask, [0.0, 5.0, 12.5, 25.0, 30.0]) == [11.5003, 10.4927, 8.3386, 3.9769, 2.0413]
  expect stretches_of(flask) == [[11.598, 13.403, 7.45, 9.226], [24.067, 25.847, 2.776, 5.258]]
  expect endpoints_of(flask) == Listing {
    pkas: [10.33, 6.35],
    volumes_ml: [12.5, 25.0],
    phs: [8.3386, 3.9769],
    stretches: [0, 1],
  }

  points = points_at(prepared(flask), [0.0, 12.5, 20.0, 25.0])
  expect points[0].shares.map(share => share.round_to(4)) == [0.0, 0.0633, 0.9367]
  expect points.map(point => point.is_steep) == [false, true, false, true]
}

test "ammonia is steep at the first drop of acid, and again at its endpoint" {
  flask = ammonia.with_acid()
  expect phs(flask, [0.0]) == [11.1221]
  expect stretches_of(flask)[0] == [0.0, 0.601, 10.761, 11.122]
  expect endpoints_of(flask)
    == Listing { pkas: [9.25], volumes_ml: [25.0], phs: [5.2755], stretches: [1] }

  shelf = [dye_from(4.4, 6.2), dye_from(10.8, 11.1)]
  expect verdicts(prepared(flask), shelf) == [:recommended(1), :no_endpoint(0)]
}

test "glycine has its other endpoint with acid" {
  expect endpoints_of(glycine.with_acid())
    == Listing { pkas: [2.34], volumes_ml: [25.0], phs: [1.8859], stretches: [none] }
}
