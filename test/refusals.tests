// Which calls are refused, and with which reason. src/problem.tests has their words.

import /src/dyes { Dye }
import /src/model { Flask, Reagent, Recipe, free_acid, salt }
import ./classroom {
  beside_hcl, dye_from, full_shelf, phenolphthalein, phosphoric, soda, trisodium_phosphate, vinegar,
  water,
}
import ./readings { endpoints_of, phs, picked, points_at, prepared, promised }

// ---- The numbers in a setup ----

test "a number that's negative or not finite is refused" {
  bad = each(-1.0, -5e-324, F64.nan(), F64.infinity(), -F64.infinity())
  expect prepared(Flask { ..vinegar, sample_ml: bad }) fails :bad_sample_volume
  expect prepared(Flask { ..vinegar, base: bad }) fails :bad_base_concentration
  expect prepared(free_acid(0.1, [3.0]).and_reagent(bad, 4.0)) fails :bad_acid_concentration(1)
  expect prepared(vinegar, bad) fails :bad_steep_slope
  expect points_at(prepared(vinegar), [1.0, 2.0, bad]) fails :bad_volume(2)
}

test "an empty flask, a burette of water and an impossible strength are refused" {
  expect prepared(Flask { ..vinegar, sample_ml: 0.0 }) fails :bad_sample_volume
  expect prepared(Flask { ..vinegar, base: each(0.0, 100.1) }) fails :bad_base_concentration

  crowded = Flask { acids: [Reagent(each(30.0, 1e308), [1.0, 2.0]), Reagent(40.1, [3.0])] }
  expect prepared(crowded) fails :too_much_acid
}

test "a number at its limit is accepted" {
  expect prepared(Flask { ..vinegar, sample_ml: 1e-100, base: 1e-100 }, 1e-100) succeeds
  expect prepared(Flask { ..vinegar, sample_ml: 1e100, base: 100.0 }, 1e100) succeeds
  expect prepared(Flask { acids: [Reagent(30.0, [1.0, 2.0]), Reagent(40.0, [3.0])] }) succeeds
}

test "a number that's one double past its limit is refused" {
  too_small = 1e-100.nextafter(0.0)
  scale = each(too_small, 1e100.nextafter(1e101))
  expect prepared(Flask { ..vinegar, sample_ml: scale }) fails :bad_sample_volume
  expect prepared(vinegar, scale) fails :bad_steep_slope

  too_strong = 100.0.nextafter(101.0)
  base = each(too_small, too_strong)
  expect prepared(Flask { ..vinegar, base }) fails :bad_base_concentration
  expect prepared(free_acid(too_strong / 2.0, [1.0, 2.0])) fails :too_much_acid
}

test "a burette's acid is refused beside a base, or outside the base's limits" {
  base = each(0.1, -0.1, 5e-324, F64.nan())
  expect prepared(Flask { ..vinegar, acid: 0.1, base }) fails :bad_burette_acid

  bad = each(-0.1, 101.0, F64.nan(), F64.infinity(), 1e-100.nextafter(0.0), 100.0.nextafter(101.0))
  expect prepared(vinegar.with_acid(bad)) fails :bad_burette_acid
  expect prepared(vinegar.with_acid(each(0.0, -0.0))) fails :bad_base_concentration
  expect prepared(soda.with_acid(each(1e-100, 100.0))) succeeds
}

test "removed protons that are out of range are refused, even in an acid that's absent" {
  bad = each(-0.1, 2.1, F64.nan(), F64.infinity(), -5e-324, 2.0.nextafter(3.0))
  flask = beside_hcl(Reagent(each(0.0, 0.05, 200.0), [6.35, 10.33], removed: bad))
  expect prepared(flask) fails :bad_protons_removed(1)
}

test "strong base that's negative, not finite or too much beside the acids is refused" {
  bad = each(-0.1, -5e-324, F64.nan(), F64.infinity(), 100.0.nextafter(101.0))
  expect prepared(Flask { ..water, strong_base: bad }) fails :bad_flask_base

  expect prepared(Flask { acids: [Reagent(41.0, [-7.0])], strong_base: 60.0 }) fails :bad_flask_base
  expect prepared(Flask { ..salt(41.0, [-7.0], 1.0), strong_base: 60.0 }) fails :bad_flask_base
  expect prepared(Flask { acids: [Reagent(40.0, [-7.0])], strong_base: 60.0, base: 100.0 }) succeeds
}

// ---- An acid's constants ----

test "constants that are missing, not finite or falling are refused" {
  cases: List<List<F64>> = [[], [F64.nan()], [2.0, F64.infinity()], [7.2, 2.15]]
  expect prepared(free_acid(0.1, each(cases))) fails :bad_pkas(0)

  tied_then_falling = Flask { acids: [Reagent(0.1, [4.0, 4.0]), Reagent(0.0, [5.0, 4.0])] }
  expect prepared(tied_then_falling) fails :bad_pkas(1)
}

test "acetic acid's Ka isn't taken for a pKa" {
  expect prepared(free_acid(0.1, [1.8e-5])) fails :looks_like_ka(0)
}

test "an acid with any constant that looks like a Ka is named, even if it's absent or they fall" {
  cases: List<List<F64>> = [
    [1.8e-5],
    [0.0099],
    [-3.0, 0.005],
    [7.5e-3, 6.2e-8, 4.8e-13],
    [7.1e-3, 6.3e-8],
    [5.9e-2, 6.4e-5],
    [5e-324],
    [0.01.nextafter(0.0)],
  ]
  expect prepared(beside_hcl(Reagent(each(0.0, 0.1, 200.0), each(cases)))) fails :looks_like_ka(1)
}

test "constants that aren't finite, or that only fall, aren't taken for Kas" {
  cases: List<List<F64>> = [[1.8e-5, F64.nan()], [-F64.infinity(), 1.8e-5], [7.2, 2.15]]
  expect prepared(beside_hcl(Reagent(0.1, each(cases)))) fails :bad_pkas(1)
}

test "a pKa of 0 or less, or of 0.01 or more, is accepted" {
  expect prepared(beside_hcl(Reagent(0.1, [each(0.0, -0.0, 0.01, -0.005)]))) succeeds
}

test "a flask is refused if any one pKa above 2 is given as its Ka" (recipe: Recipe) {
  flask = recipe.flask()
  for at, acid in flask.acids {
    for k, pka in acid.pkas {
      if pka <= 2.0 { continue }
      var mistaken = copy flask
      mistaken.acids[at].pkas[k] = 10.0.pow(-pka)
      expect prepared(mistaken) fails :looks_like_ka(at)
    }
  }
}

// ---- A pH that would run backward ----

test "a flask is refused just when the model has it beyond the burette's pH" (recipe: Recipe) {
  flask = recipe.any_flask()

  // The model has rounding of its own, which is far less than 1e-7.
  if flask.ph_beyond_burette() > promised {
    expect prepared(flask) fails :runs_backward
  } else if flask.ph_beyond_burette() < 1e-7 {
    expect prepared(flask) succeeds
  }
}

test "a flask is accepted at the burette's own pH, and refused just past the tolerance" {
  strength = each(1e-4, 0.1, 99.0)
  flask = each(
    Flask { ..water, strong_base: strength, base: strength },
    free_acid(strength, [-30.0]).with_acid(strength),
  )
  expect points_at(prepared(flask), [0.0, 25.0])
    .all(point => point.ph.is_near(flask.ph(1e30), promised))

  dilution = 10.0.pow(-1.01 * promised)
  weaker = Flask { ..flask, base: flask.base * dilution, acid: flask.acid * dilution }
  expect prepared(weaker) fails :runs_backward
}

test "a salt that's more alkaline than the base is refused" {
  expect prepared(Flask { ..trisodium_phosphate, base: 0.01 }) fails :runs_backward

  expect phs(trisodium_phosphate, [0.0]) == [12.5732]
  expect endpoints_of(trisodium_phosphate).pkas.is_empty()
  expect prepared(trisodium_phosphate).steep_stretches().is_empty()
}

test "a flask that's more acidic than the acid is refused" {
  expect prepared(vinegar.with_acid(0.001)) fails :runs_backward

  expect phs(vinegar.with_acid(), [0.0, 5.0]) == [2.8829, 1.7759]
  expect endpoints_of(vinegar.with_acid()).pkas.is_empty()
}

// ---- The order of a setup's checks ----

test "the burette's acid is checked where its base is, and running backward is checked last" {
  expect prepared(Flask { ..vinegar, acid: 0.1, sample_ml: 0.0 }) fails :bad_sample_volume
  expect prepared(Flask { ..vinegar, acid: 0.1 }, 0.0) fails :bad_burette_acid
  expect prepared(Flask { ..vinegar.with_acid(0.001), strong_base: -1e-9 }) fails :bad_flask_base
}

test "removed protons are an acid's last check, and come before the next acid's first" {
  expect prepared(salt(-1.0, [4.76], 2.0)) fails :bad_acid_concentration(0)
  expect prepared(salt(0.1, [1.8e-5], 2.0)) fails :looks_like_ka(0)
  expect prepared(salt(0.1, [7.2, 2.15], 3.0)) fails :bad_pkas(0)

  both_bad = Flask { acids: [Reagent(0.1, [-7.0], removed: 2.0), Reagent(-1.0, [4.76])] }
  expect prepared(both_bad) fails :bad_protons_removed(0)
}

test "strong base is checked after the acids" {
  expect prepared(Flask { acids: [Reagent(101.0, [-7.0])], strong_base: -1.0 }) fails :too_much_acid

  both_bad = Flask { ..salt(0.1, [4.76], 2.0), strong_base: -1.0 }
  expect prepared(both_bad) fails :bad_protons_removed(0)
}

// ---- The arrays for `fill` ----

test "a call that's refused leaves the arrays alone" {
  experiment = prepared(vinegar)
  var ph = [9.0; 2], shares = [9.0; 4], is_steep = [true; 2]
  expect experiment.fill([1.0, -1.0], edit ph, edit shares, edit is_steep) fails :bad_volume(1)
  expect experiment.fill([1.0], edit ph, edit shares, edit is_steep) fails :wrong_ph_size(1)
  expect experiment.fill(
    [1.0, 2.0],
    edit ph,
    edit shares[..3],
    edit is_steep,
  ) fails :wrong_shares_size(4)
  expect experiment.fill(
    [1.0, 2.0],
    edit ph,
    edit shares,
    edit is_steep[..1],
  ) fails :wrong_is_steep_size(2)
  expect ph == [9.0; 2] and shares == [9.0; 4] and is_steep == [true; 2]
}

test "too large a count of volumes is refused, and what lies past the real ones isn't blamed" {
  // The caller has two volumes. The third stands for whatever follows them in its memory.
  var ph = [9.0; 2], shares = [9.0; 4], is_steep = [true; 2]
  expect prepared(vinegar)
    .fill([1.0, 2.0, F64.nan()], edit ph, edit shares, edit is_steep) fails :wrong_ph_size(3)
}

// ---- Dyes, and the index of an endpoint ----

test "a dye whose range is backward or not finite is refused" {
  bad = dye_from(9.0, each(8.0, F64.nan(), F64.infinity()))
  expect prepared(vinegar).judge(bad) fails :bad_dye
}

test "an index that names no endpoint is refused, whatever is on the shelf" {
  shelves: List<List<Dye>> = [full_shelf, [], [dye_from(10.0, 8.2)]]
  shelf = each(shelves)
  index = each(1, -1, Int.min_value(), Int.max_value())
  expect picked(vinegar, index, shelf) fails :bad_endpoint(1)
  expect picked(water, 0, shelf) fails :bad_endpoint(0)
}

test "the first bad dye is named, even if another would serve or the endpoint can't be seen" {
  shelf = [phenolphthalein, dye_from(10.0, 8.2), dye_from(F64.nan(), 9.0)]
  expect picked(vinegar, 0, shelf) fails :bad_shelf_dye(1)
  expect picked(phosphoric, 2, shelf) fails :bad_shelf_dye(1)

  bad = each(shelf[2], dye_from(-F64.infinity(), 9.0), dye_from(9.0, F64.infinity()))
  expect picked(vinegar, 0, [phenolphthalein, bad]) fails :bad_shelf_dye(1)
}
