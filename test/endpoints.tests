// Which endpoints are listed, where they are, and which can be seen.

import /src/model {
  AnyPower, ClassroomPower, Crowd, Flask, LowPower, PkaTenths, Reagent, Recipe, free_acid, salt,
  slope_from,
}
import /src/picks { Recommendation }
import ./classroom {
  citric, full_shelf, glycine, hydrochloric, lye, lye_with_soda, methyl_orange, phenolphthalein,
  phosphoric, vinegar, water,
}
import ./readings {
  Listing, endpoints_of, limit_leeway, phs, picked, points_at, prepared, promised, usual_slope,
}

// ---- Where they are ----

test "acetic acid's endpoint is alkaline" {
  experiment = prepared(vinegar, steep_slope: 1.0)
  [endpoint] = experiment.all_endpoints() else panic("expected one endpoint")
  expect endpoint.pka == 4.76 and endpoint.ph.is_near(8.7295372, promised)
}

test "a mixture's endpoints go by strength, and not by the order of its acids" {
  flask = Flask { acids: [Reagent(0.1, [9.25]), Reagent(0.02, [-7.0])] }
  found = endpoints_of(flask, steep_slope: 1.0)
  expect found.volumes_ml == [5.0, 30.0] and found.stretches == [0, none]
}

test "acids of one strength share an endpoint, and one that's absent has none" {
  flask = free_acid(0.06, [4.0]).and_reagent(0.0, 9.0).and_reagent(0.04, 4.0)
  found = endpoints_of(flask, steep_slope: 1.0)
  expect found.volumes_ml == [25.0] and found.stretches == [0]
  expect endpoints_of(water).pkas.is_empty()
}

test "with acid, the flask's strong base has an endpoint at pKa 14" {
  expect phs(lye.with_acid(), [0.0, 25.0]) == [13.0, 7.0]
  expect endpoints_of(lye.with_acid())
    == Listing { pkas: [14.0], volumes_ml: [25.0], phs: [7.0], stretches: [0] }

  mixed = Flask { ..salt(0.03, [6.35, 10.33], 2.0), strong_base: 0.04 }.with_acid()
  expect endpoints_of(mixed) == Listing {
    pkas: [14.0, 10.33, 6.35],
    volumes_ml: [10.0, 17.5, 25.0],
    phs: [11.3088, 8.3373, 4.0881],
    stretches: [none, 0, 1],
  }
}

test "strong base takes its place among the pKas with acid, and has none with base" {
  tied = Flask { ..salt(0.02, [14.0], 1.0), strong_base: 0.04 }
  shared = endpoints_of(tied.with_acid(), steep_slope: 1.0)
  expect shared.volumes_ml == [15.0] and shared.stretches == [0]

  alkoxide = Flask { ..salt(0.02, [16.0], 1.0), strong_base: 0.04 }
  second = endpoints_of(alkoxide.with_acid(), steep_slope: 1.0)
  expect second.volumes_ml == [5.0, 15.0] and second.stretches == [none, 0]

  alcohol = Flask { ..free_acid(0.06, [16.0]), strong_base: 0.04 }
  by_base = endpoints_of(alcohol, steep_slope: 1.0)
  by_acid = endpoints_of(alcohol.with_acid(), steep_slope: 1.0)
  expect by_base.volumes_ml == [5.0] and by_base.stretches == [none]
  expect by_acid.volumes_ml == [10.0] and by_acid.stretches == [0]
}

// ---- Those that the flask has already reached ----

test "a salt only has the endpoints that it hasn't reached" {
  phthalate = salt(0.1, [2.95, 5.41], 1.0)
  expect phs(phthalate, [0.0]) == [4.1827]
  expect endpoints_of(phthalate)
    == Listing { pkas: [5.41], volumes_ml: [25.0], phs: [9.0545], stretches: [0] }
  expect prepared(phthalate).judge(phenolphthalein) == :recommended(0)

  expect phs(glycine, [0.0]) == [5.9796]
  expect endpoints_of(glycine)
    == Listing { pkas: [9.6], volumes_ml: [25.0], phs: [11.1434], stretches: [none] }
}

test "an endpoint isn't listed if it's short by at most a millionth of what's gone" {
  concentration = each(1e-30, 0.1, 10.0)
  expect endpoints_of(salt(concentration, [4.76], 1.0 - 0.99e-6)).pkas.is_empty()
  expect endpoints_of(salt(concentration, [4.76], 1.0 - 1.01e-6)).pkas.size == 1
}

test "with acid too, an endpoint isn't listed if it's short by at most a millionth of what's gone" {
  expect endpoints_of(salt(0.1, [2.34, 9.6], 1.0 + 0.99e-6).with_acid()).pkas.size == 1
  expect endpoints_of(salt(0.1, [2.34, 9.6], 1.0 + 1.01e-6).with_acid()).pkas.size == 2
}

test "strong base that matches every proton leaves no endpoint, though 3 × 0.1 rounds above 0.3" {
  flask = Flask { ..citric, strong_base: 0.3 }
  expect phs(flask, [0.0]) == [9.6999]
  expect endpoints_of(flask).pkas.is_empty()

  short = endpoints_of(Flask { ..flask, strong_base: 0.299 })
  expect short.pkas == [6.4] and short.volumes_ml == [0.25]
}

test "beside a strong salt, an acid that's under a millionth of it has no endpoint" {
  brine = salt(1.0, [-7.0], 1.0)
  expect endpoints_of(brine.and_reagent(1e-7, 4.76)).pkas.is_empty()
  expect endpoints_of(brine.and_reagent(1e-5, 4.76)).pkas.size == 1
}

fn phosphoric_with_lye(concentration: F64) -> Flask {
  Flask { acids: [Reagent(concentration, [2.15, 7.2, 12.35])], strong_base: 0.1 }
}

test "a concentration in single precision adds no endpoint, but a real shortfall does" {
  flask = phosphoric_with_lye(0.10000000149011612)
  expect endpoints_of(flask).volumes_ml.map(ml => ml.round_to(3)) == [25.0, 50.0]
  expect picked(flask, 0, full_shelf)?.dye == 5

  short = endpoints_of(phosphoric_with_lye(0.10001))
  expect short.volumes_ml.size == 3 and short.volumes_ml[0] == 0.0025
}

fn in_single_precision(number: F64) -> F64 { F64(F32(number)) }

test "a flask that's made up to an endpoint has reached it, though it's given in single precision" (
  recipe: Recipe,
  proton: u8,
  has_acid: Bool,
) {
  // These acids are diluted, so that the burette is stronger than any flask.
  free = Flask {
    acids: recipe.flask().acids.map(acid => Reagent(acid.concentration / 10.0, acid.pkas)),
    base: 10.0,
  }

  protons = free.protons()
  if protons.is_empty() { return }
  pka = protons[proton % protons.size].pka
  removed = protons.filter(other => other.pka < pka or (other.pka == pka and not has_acid))
  flask = Flask {
    ..free,
    acids: free.acids.map(acid => Reagent(in_single_precision(acid.concentration), acid.pkas)),
    strong_base: in_single_precision(removed.sum(other => other.concentration)),
  }

  found = prepared(if has_acid { flask.with_acid(10.0) } else { flask }).all_endpoints()
  expect found.all(endpoint => endpoint.pka != pka)
}

// ---- Which can be seen ----

test "phosphoric acid shows two of its three endpoints" {
  found = endpoints_of(phosphoric, steep_slope: 1.0)
  expect found.volumes_ml == [25.0, 50.0, 75.0] and found.stretches == [0, 1, none]
}

test "citric acid shows only its last endpoint" {
  found = endpoints_of(citric, steep_slope: 1.0)
  expect found.volumes_ml == [25.0, 50.0, 75.0] and found.stretches == [none, none, 0]
}

test "a trace of acid doesn't borrow another's jump" {
  found = endpoints_of(hydrochloric.and_reagent(1e-4, 16.0), steep_slope: 1.0)
  expect found.volumes_ml == [25.0, 25.025] and found.stretches == [0, none]
}

test "an endpoint isn't seen if the next acid has already reacted there" {
  // Both lie in the one jump, but at the first the pH is about 3.3, which is past the next pKa.
  flask = hydrochloric.and_reagent(1e-3, 2.0)
  expect points_at(prepared(flask, steep_slope: 1.0), [25.0])[0].is_steep
  found = endpoints_of(flask, steep_slope: 1.0)
  expect found.volumes_ml == [25.0, 25.25] and found.stretches == [none, 0]

  // That doesn't count if the two are close.
  close = endpoints_of(hydrochloric.and_reagent(1e-4, 2.0), steep_slope: 1.0)
  expect close.volumes_ml == [25.0, 25.025] and close.stretches == [0, 0]
}

test "with acid, an endpoint isn't seen if the next base has already reacted there" {
  // Both lie in the one jump, but at the first the pH is about 10.7, which is past the next pKa.
  flask = lye.with_acid().and_reagent(1e-3, 12.0)
  expect points_at(prepared(flask, steep_slope: 1.0), [25.0])[0].is_steep
  found = endpoints_of(flask, steep_slope: 1.0)
  expect found.volumes_ml == [25.0, 25.25] and found.stretches == [none, 0]

  // That doesn't count if the two are close.
  close = endpoints_of(lye.with_acid().and_reagent(1e-4, 12.0), steep_slope: 1.0)
  expect close.volumes_ml == [25.0, 25.025] and close.stretches == [0, 0]
}

test "a jump still shows an endpoint when its pH ties with a trace's pKa" {
  flask = Flask { acids: [Reagent(0.05, [-7.0]), Reagent(1e-20, [7.0])] }
  expect prepared(flask, steep_slope: 1.0).all_endpoints().map(endpoint => endpoint.ph)
    == [7.0, 7.0]
  found = endpoints_of(flask, steep_slope: 1.0)
  expect found.volumes_ml == [12.5, 12.5] and found.stretches == [0, 0]
}

test "with acid, a pH that ties with a pKa is above it" {
  flask = Flask { ..salt(1e-20, [7.0], 1.0), strong_base: 0.05 }.with_acid()
  expect prepared(flask).all_endpoints().map(endpoint => endpoint.ph) == [7.0, 7.0]
  found = endpoints_of(flask, steep_slope: 1.0)
  expect found.volumes_ml == [12.5, 12.5] and found.stretches == [0, none]
}

// ---- Endpoints that are close ----

fn vinegar_with_carbonic(concentration: F64) -> Flask {
  Flask { acids: [Reagent(0.1, [4.76]), Reagent(concentration, [6.35, 10.33])] }
}

test "a trace of carbon dioxide doesn't hide acetic acid's endpoint" {
  flask = vinegar_with_carbonic(1e-5)
  found = endpoints_of(flask)
  expect found.volumes_ml == [25.0, 25.0025, 25.005] and found.stretches == [1, 1, none]
  expect picked(flask, 0, full_shelf)
    == Recommendation { dye: 4, start_ml: 24.994, end_ml: 25.053, error_ml: 0.053 }
}

test "carbon dioxide only hides an endpoint once its own is more than 0.5% away" {
  close = vinegar_with_carbonic(4e-4)
  seen = endpoints_of(close)
  expect seen.volumes_ml[..2] == [25.0, 25.1] and seen.stretches[0] is not none
  expect picked(close, 0, full_shelf) is some(best) and best.dye == 4 and best.error_ml == 0.182

  apart = vinegar_with_carbonic(6e-4)
  hidden = endpoints_of(apart)
  expect hidden.volumes_ml[..2] == [25.0, 25.15] and hidden.stretches[0] is none
  expect picked(apart, 0, full_shelf) is none
}

test "a trace of carbonate doesn't hide strong base's endpoint" {
  flask = lye_with_soda(1e-5)
  found = endpoints_of(flask)
  expect found.volumes_ml == [25.0, 25.0025, 25.005] and found.stretches == [0, 0, 0]
  expect picked(flask, 0, full_shelf, places: 4)
    == Recommendation { dye: 3, start_ml: 25.0024, end_ml: 25.0047, error_ml: 0.0047 }
  expect [0, 1, 2].filter_map(at => picked(flask, at, [methyl_orange], places: 4)?.error_ml)
    == [0.4054, 0.4029, 0.4004]
}

test "a trace of a like acid doesn't hide acetic acid's endpoint" {
  flask = vinegar.and_reagent(1e-5, 4.87)
  found = endpoints_of(flask)
  expect found.volumes_ml[0] == 25.0 and found.stretches[0] is not none
  expect picked(flask, 0, full_shelf) is some(best) and best.dye == 4 and best.error_ml == 0.052
}

test "endpoints are close up to 0.5% of the larger volume, with either liquid" {
  // The second reagent is so strong that it hides the first endpoint, unless the two are close.
  (flask, pka) = each((hydrochloric, 2.0), (lye.with_acid(), 12.0))
  at_limit = 0.1 / 0.995 - 0.1
  close = endpoints_of(flask.and_reagent(0.999999 * at_limit, pka))
  apart = endpoints_of(flask.and_reagent(1.000001 * at_limit, pka))
  expect close.volumes_ml[0] == 25.0 and close.stretches[0] is not none
  expect apart.volumes_ml[0] == 25.0 and apart.stretches[0] is none
}

test "closeness doesn't pass along a chain" {
  // The middle endpoint is close to both of the others, but they aren't close to each other.
  flask = hydrochloric.and_reagent(3e-4, 2.0).and_reagent(3e-4, 2.5)
  found = endpoints_of(flask)
  expect found.volumes_ml == [25.0, 25.075, 25.15] and found.stretches == [none, 0, 0]

  best = [0, 1, 2].map(at => picked(flask, at, full_shelf, places: 4))
  expect best.map(pick => pick?.dye) == [none, 1, 3]
  expect best.map(pick => pick?.error_ml) == [none, 0.0729, 0.0005]
}

test "a trace doesn't shield an endpoint from a later acid that has already reacted" {
  flask = hydrochloric.and_reagent(1e-5, 1.0).and_reagent(1e-3, 2.0)
  found = endpoints_of(flask)
  expect found.volumes_ml == [25.0, 25.0025, 25.2525] and found.stretches == [none, none, 0]
}

test "a trace that's too slight to move the curve never hides an endpoint, whatever its pKa" (
  recipe: Recipe,
  power: AnyPower,
  pka_tenths: PkaTenths,
) {
  flask = recipe.flask()
  steep_slope = slope_from(power)
  tainted = prepared(flask.and_reagent(1e-40, F64(pka_tenths) / 10.0), steep_slope)
  for pure in prepared(flask, steep_slope).all_endpoints() {
    expect tainted.all_endpoints()
      .any(same => same.pka == pure.pka and same.stretch == pure.stretch)
  }
}

// ---- pKas that are less than 1 apart ----

fn hcl_with_acetic_and(pka: F64) -> Flask {
  hydrochloric.and_reagent(0.002, 4.76).and_reagent(0.002, pka)
}

test "the endpoint between two like acids can't be seen, and gets no dye" {
  flask = hcl_with_acetic_and(each(4.87, 5.66))
  found = endpoints_of(flask)
  expect found.volumes_ml == [25.0, 25.5, 26.0] and found.stretches == [0, none, 0]
  expect [0, 1, 2].map(at => picked(flask, at, full_shelf)?.dye) == [0, none, 4]
}

test "the endpoint between two acids whose pKas are over 1 apart can be seen" {
  flask = hcl_with_acetic_and(5.86)
  found = endpoints_of(flask)
  expect found.volumes_ml[1] == 25.5 and found.stretches[1] is not none
  expect picked(flask, 1, full_shelf) is some(best) and best.dye == 2 and best.error_ml == 0.351
}

test "with acid, the endpoint between two like bases can't be seen" {
  flask = lye.with_acid().and_reagent(0.002, 9.25).and_reagent(0.002, 9.6)
  found = endpoints_of(flask)
  expect found.volumes_ml == [25.0, 25.5, 26.0] and found.stretches == [0, none, 0]
}

test "an endpoint can be seen once the next pKa is 1 from its own, with either liquid" {
  flask = each(hydrochloric, lye.with_acid()).and_reagent(0.002, 7.0)
  alike = flask.and_reagent(0.002, 7.0 + flask.direction() * 0.999999)
  apart = flask.and_reagent(0.002, 7.0 + flask.direction() * 1.000001)
  expect endpoints_of(alike).stretches[1] is none
  expect endpoints_of(apart).stretches[1] is not none
}

type Hundredths = Int where 1 <= it <= 99

test "no endpoint is seen in the buffer region that two reagents share, however low the slope" (
  crowd: Crowd,
  gap: Hundredths,
  power: LowPower,
) {
  flask = crowd.flask()
  pka = F64(crowd.minors[0].pka_tenths) / 10.0

  // This reacts just after the crowd's first reagent, and takes 0.5 mL, which a class could read.
  shared = flask.and_reagent(0.002, pka + flask.direction() * F64(gap) / 100.0)
  found = prepared(shared, slope_from(power)).all_endpoints()
  expect found.any(endpoint => endpoint.pka == pka and endpoint.stretch is none)
}

// ---- Against the model ----

test "the endpoints are where the model has them" (recipe: Recipe, power: ClassroomPower) {
  expect_model_endpoints(recipe.flask(), slope_from(power))
}

test "endpoints that crowd into one jump are seen just when the model sees them" (crowd: Crowd) {
  expect_model_endpoints(crowd.flask(), usual_slope)
}

fn expect_model_endpoints(flask: Flask, steep_slope: F64) {
  experiment = prepared(flask, steep_slope)
  found = experiment.all_endpoints()
  pkas = found.map(endpoint => endpoint.pka)
  expect pkas == flask.endpoint_pkas(leeway: limit_leeway)
    or pkas == flask.endpoint_pkas(leeway: -limit_leeway)

  for at, endpoint in found {
    // The model rounds what's gone before it subtracts that.
    exact_ml = flask.equivalent_ml(endpoint.pka)
    expect endpoint.volume_ml.is_near(exact_ml, 1e-12 * exact_ml + 1e-14 * flask.gone_ml())
    expect endpoint.ph.is_near(flask.ph(endpoint.volume_ml), promised)
    expect at == 0 or found[at - 1].volume_ml <= endpoint.volume_ml

    is_steep = points_at(experiment, [endpoint.volume_ml])[0].is_steep
    if endpoint.stretch is some(shown_by) {
      expect is_steep and flask.stands_apart(endpoint.pka, endpoint.ph, leeway: limit_leeway)
      stretch = experiment.steep_stretches()[shown_by]
      expect stretch.low_ph - promised <= endpoint.ph <= stretch.high_ph + promised
    } else {
      expect not (is_steep and flask.stands_apart(endpoint.pka, endpoint.ph, leeway: -limit_leeway))
    }
  }
}
