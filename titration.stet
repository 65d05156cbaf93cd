// Titration curves for acids, salts and bases against a strong base or acid, for a C program to
// display.
//
// The library's calls come first, each with its claims. Each rule that those name is stated once:
// in src/endpoint_rules.stet, in src/dye_rules.stet, beside the code that it checks, or at the end
// of this file. src/laws.stet has the claims that compare several calls.

// A panic would abort the lecture, and an endless loop would hang it.
must only panic explicitly
must terminate

import ./src/chart { Chart }
import ./src/curve
import ./src/dye_rules
import ./src/dyes { Dye, Window }
import ./src/endpoint_rules
import ./src/endpoints { Endpoint }
import ./src/picks { Recommendation }
import ./src/problem { Problem }
import ./src/setup { Setup, is_amount }
import ./src/stretches { Stretch }
import ./src/verdicts { Verdict }

part src/laws

// Each pH is within this of the one at which the charges balance, and each acid's shares sum to
// within this of one.
export const tolerance = 1e-6

// A flask and a burette whose numbers have been checked. It never changes once it's made.
pub type Experiment { chart: Chart, windows: List<Window> }
  claim stretches.are_in_order(@chart.stretches, @chart.curve.titrant)
  claim every endpoint in @chart.endpoints {
    endpoint_rules.is_in_its_stretch(endpoint, @chart.stretches)
  }
  claim dye_rules.are_windows_of(@windows, @chart)

// Prepares an experiment. It keeps no pointer into `setup`.
export fn Experiment.new(setup: Setup) -> Experiment fails Problem {
  claim never panics
  claim terminates
  claim succeeds == setup.is_allowed()
  claim if succeeds { setup.is_described_by(result.chart.curve) }
  claim if succeeds {
    stretches.are_all_listed(result.steep_stretches(), result.chart.curve, setup.steep_slope)
  }

  claim if succeeds {
    every stretch in result.steep_stretches() {
      stretch.is_steep(result.chart.curve, setup.steep_slope)
    }
  }

  claim if succeeds {
    endpoint_rules.are_all_listed(endpoint_rules.points_of(result.all_endpoints()), setup)
  }

  claim if succeeds {
    every endpoint in result.all_endpoints() {
      endpoint_rules.is_seen_rightly(
        endpoint,
        result.all_endpoints(),
        setup.titrant(),
        result.steep_stretches(),
      )
    }
  }

  whole = setup.curve()
  steep = stretches.find(whole, setup.steep_slope)
  found = endpoints.find(setup, whole, steep)
  chart = Chart { curve: whole, stretches: steep, endpoints: found }
  windows = dyes.find_windows(chart)
  Experiment { chart, windows }
}

// Returns the steep stretches of the whole curve, in order of volume.
export fn Experiment.steep_stretches(self) -> [Stretch] { @chart.stretches }

// Returns the endpoints, whether or not they can be seen, in order of volume.
export fn Experiment.all_endpoints(self) -> [Endpoint] { @chart.endpoints }

// Returns how many shares there are for each volume. An acid has one more form than it has pKas.
export fn Experiment.form_count(self) -> Int { @chart.curve.form_count() }

// Works out the mixture for each added volume, in any order. `ph` and `is_steep` get one item for
// each volume, and `shares` gets a row of `form_count` items. A row has each acid's forms in turn,
// from the one with all its protons to the one with none.
//
// From C, call this through `titration_fill`, in titration_fill.h. A direct call aborts if a size
// is huge, or reaches into another argument.
export fn Experiment.fill(
  self,
  volumes_ml: [F64],
  edit ph: [F64],
  edit shares: [F64],
  edit is_steep: [Bool],
) fails Problem {
  spec has_right_sizes = @sizes_agree(volumes_ml.size, ph.size, shares.size, is_steep.size)

  claim never panics except [curve.too_many_forms]
  claim terminates
  claim succeeds == (has_right_sizes and every volume in volumes_ml { is_volume(volume) })

  // A caller in C may give a size that's larger than its array. So a volume is only blamed when all
  // the sizes agree that it's there.
  claim if fails :bad_volume(at) {
    has_right_sizes and at < volumes_ml.size and not is_volume(volumes_ml[at])
  }

  claim if fails {
    identical(ph, old ph) and identical(shares, old shares) and is_steep == old is_steep
  }

  // Each result depends on its own volume alone, so reordering the volumes only reorders them.
  claim if succeeds {
    every at, volume in volumes_ml { identical(ph[at], @chart.curve.ph_at(volume)) }
  }

  claim if succeeds {
    every at, level in ph {
      identical(row(shares, at, @form_count()), @chart.curve.shares_at(level))
    }
  }

  claim if succeeds {
    every at, volume in volumes_ml {
      is_steep[at] == stretches.is_in_any(@steep_stretches(), volume)
    }
  }

  @check_sizes(u64(volumes_ml.size), u64(ph.size), u64(shares.size), u64(is_steep.size))

  // This comes after the sizes, since a wrong count would have it read past the caller's array.
  if volumes_ml.find_where(volume => not is_amount(volume)) is some(at) { fail :bad_volume(at) }

  width = @form_count()
  for at, volume_ml in volumes_ml {
    ph[at] = @chart.curve.ph_at(volume_ml)
    shares[at * width..(at + 1) * width].copy_from(@chart.curve.shares_at(ph[at]))
    is_steep[at] = @chart.stretches.any(stretch => stretch.has_volume(volume_ml))
  }
}

// Compares the sizes of `fill`'s four arrays. It doesn't take the arrays, so any size is safe.
export fn Experiment.check_sizes(
  self,
  volume_count: u64,
  ph_size: u64,
  shares_size: u64,
  is_steep_size: u64,
) fails Problem {
  claim never panics except [curve.too_many_forms]
  claim terminates
  claim succeeds == @sizes_agree(volume_count, ph_size, shares_size, is_steep_size)

  cells = volume_count.checked_mul(u64(@form_count()))
  if ph_size != volume_count { fail :wrong_ph_size(problem.from_size_t(volume_count)) }
  if cells != shares_size {
    fail :wrong_shares_size(problem.from_size_t(cells else u64.max_value()))
  }

  if is_steep_size != volume_count { fail :wrong_is_steep_size(problem.from_size_t(volume_count)) }
}

// Says whether a dye changes color within a steep stretch, and within 5% of an endpoint there.
export fn Experiment.judge(self, dye: Dye) -> Verdict fails Problem {
  claim never panics
  claim terminates
  claim succeeds == dye_rules.is_valid(dye)
  claim if succeeds { dye_rules.is_fair(result, dye, @chart) }

  // Stretches don't overlap, so no other one could have made a dye useful.
  claim if succeeds {
    (result is :recommended(_))
      == any endpoint in @all_endpoints() { dye_rules.suits(dye, endpoint, @chart) }
  }

  if not dye.is_valid() { fail :bad_dye }
  verdicts.judge(dye, @chart.stretches, @windows)
}

// Picks the dye on the shelf with the smallest error for one endpoint, or the earliest if several
// tie. `endpoint` is an index into `all_endpoints`. Only a dye that suits it can be picked, so
// there may be none. To suit it, a dye must change within its steep stretch, and within 5% of its
// volume. A dye is passed over if it has a smaller error for another endpoint that it suits, more
// than 0.5% away.
export fn Experiment.recommend(self, endpoint: Int, shelf: [Dye]) -> Recommendation? fails Problem {
  spec is_listed = 0 <= endpoint < @all_endpoints().size

  claim never panics
  claim terminates
  claim succeeds == (is_listed and every dye in shelf { dye_rules.is_valid(dye) })
  claim if not is_listed {
    fails :bad_endpoint(count) and count == @all_endpoints().size
  }

  claim if is_listed and fails {
    fails :bad_shelf_dye(at)
      and at < shelf.size
      and not dye_rules.is_valid(shelf[at])
      and every k in 0..at { dye_rules.is_valid(shelf[k]) }
  }

  claim if succeeds {
    dye_rules.is_best_for(result, @all_endpoints()[endpoint], shelf, @chart)
  }

  if not 0 <= endpoint < @chart.endpoints.size { fail :bad_endpoint(@chart.endpoints.size) }
  if shelf.find_where(dye => not dye.is_valid()) is some(at) { fail :bad_shelf_dye(at) }
  picks.best_for(@chart, @windows, endpoint, shelf)
}

// ---- The terms that the claims of `fill` and `check_sizes` use ----

spec fn is_volume(volume_ml: F64) -> Bool { 0.0 <= volume_ml < F64.infinity() }

spec fn Experiment.sizes_agree(
  self,
  volume_count: Int,
  ph_size: Int,
  shares_size: Int,
  is_steep_size: Int,
) -> Bool {
  ph_size == volume_count
    and shares_size == volume_count * @form_count()
    and is_steep_size == volume_count
}

spec fn row(shares: [F64], at: Int, width: Int) -> [F64] { shares[at * width..(at + 1) * width] }
