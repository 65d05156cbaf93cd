// Titration curves for acids, salts and bases against a strong base or acid, for a C program to
// display.

// A panic would abort the lecture, and an endless loop would hang it.
must only panic explicitly
must terminate

import ./src/chart { Chart }
import ./src/curve
import ./src/dye_rules
import ./src/dyes { Dye, Window }
import ./src/endpoints { Endpoint }
import ./src/picks { Recommendation }
import ./src/problem { Problem }
import ./src/setup { Setup, is_amount }
import ./src/stretches { Stretch }
import ./src/verdicts { Verdict }

// Each pH is within this of the one at which the charges balance, and each acid's shares sum to
// within this of one.
export const tolerance = 1e-6

// A flask and a burette whose numbers have been checked. It never changes once it's made.
pub type Experiment { chart: Chart, windows: List<Window> }
  claim stretches.are_in_order(@chart.stretches, @chart.curve.titrant)
  claim every endpoint in @chart.endpoints { endpoint.is_in_its_stretch(@chart.stretches) }
  claim dye_rules.are_windows_of(@windows, @chart)

// Prepares an experiment. It keeps no pointer into `setup`.
export fn Experiment.new(setup: Setup) -> Experiment fails Problem {
  claim never panics
  claim terminates
  claim succeeds == setup.is_allowed()
  claim if succeeds { setup.is_described_by(result.chart.curve) }
  claim if succeeds {
    stretches.are_all_listed(result.steep_stretches(), result.chart.curve, setup.steep_slope)
  }

  claim if succeeds {
    every stretch in result.steep_stretches() {
      stretch.is_steep(result.chart.curve, setup.steep_slope)
    }
  }

  claim if succeeds { endpoints.are_all_listed(result.all_endpoints(), setup) }

  claim if succeeds {
    every endpoint in result.all_endpoints() {
      endpoint.is_seen_rightly(result.all_endpoints(), setup.titrant(), result.steep_stretches())
    }
  }

  whole = setup.curve()
  steep = stretches.find(whole, setup.steep_slope)
  found = endpoints.find(setup, whole, steep)
  chart = Chart { curve: whole, stretches: steep, endpoints: found }
  windows = dyes.find_windows(chart)
  Experiment { chart, windows }
}

// Returns the steep stretches of the whole curve, in order of volume.
export fn Experiment.steep_stretches(self) -> [Stretch] { @chart.stretches }

// Returns the endpoints, whether or not they can be seen, in order of volume.
export fn Experiment.all_endpoints(self) -> [Endpoint] { @chart.endpoints }

// Returns how many shares there are for each volume. An acid has one more form than it has pKas.
export fn Experiment.form_count(self) -> Int { @chart.curve.form_count() }

// Works out the mixture for each added volume, in any order. `ph` and `is_steep` get one item for
// each volume, and `shares` gets a row of `form_count` items. A row has each acid's forms in turn,
// from the one with all its protons to the one with none.
//
// From C, call this through `titration_fill`, in titration_fill.h. A direct call aborts if a size
// is huge, or reaches into another argument.
export fn Experiment.fill(
  self,
  volumes_ml: [F64],
  edit ph: [F64],
  edit shares: [F64],
  edit is_steep: [Bool],
) fails Problem {
  claim never panics except [curve.too_many_forms]
  claim terminates
  claim succeeds
    == (volumes_ml.all(volume => volume.is_finite() and volume >= 0.0)
      and @sizes_agree(volumes_ml, ph, shares, is_steep))

  // A caller in C may give a size that's larger than its array. So a volume is only blamed when all
  // the sizes agree that it's there.
  claim if fails :bad_volume(at) {
    @sizes_agree(volumes_ml, ph, shares, is_steep)
      and at < volumes_ml.size
      and not 0.0 <= volumes_ml[at] < F64.infinity()
  }

  claim if fails {
    identical(ph, old ph) and identical(shares, old shares) and is_steep == old is_steep
  }

  // Each result depends on its own volume alone, so reordering the volumes only reorders them.
  claim if succeeds {
    every at, volume in volumes_ml { identical(ph[at], @chart.curve.ph_at(volume)) }
  }

  claim if succeeds {
    every at, level in ph {
      identical(row(shares, at, @form_count()), @chart.curve.shares_at(level))
    }
  }

  claim if succeeds {
    every at, volume in volumes_ml { is_steep[at] == @is_in_stretch(volume) }
  }

  @check_sizes(u64(volumes_ml.size), u64(ph.size), u64(shares.size), u64(is_steep.size))

  // This comes after the sizes, since a wrong count would have it read past the caller's array.
  if volumes_ml.find_where(volume => not is_amount(volume)) is some(at) { fail :bad_volume(at) }

  width = @form_count()
  for at, volume_ml in volumes_ml {
    ph[at] = @chart.curve.ph_at(volume_ml)
    shares[at * width..(at + 1) * width].copy_from(@chart.curve.shares_at(ph[at]))
    is_steep[at] = @chart.stretches.any(stretch => stretch.has_volume(volume_ml))
  }
}

// Compares the sizes of `fill`'s four arrays. It doesn't take the arrays, so any size is safe.
export fn Experiment.check_sizes(
  self,
  volume_count: u64,
  ph_size: u64,
  shares_size: u64,
  is_steep_size: u64,
) fails Problem {
  claim never panics except [curve.too_many_forms]
  claim terminates
  claim succeeds
    == (ph_size == volume_count
      and shares_size == volume_count * @form_count()
      and is_steep_size == volume_count)

  cells = volume_count.checked_mul(u64(@form_count()))
  if ph_size != volume_count { fail :wrong_ph_size(problem.from_size_t(volume_count)) }
  if cells != shares_size {
    fail :wrong_shares_size(problem.from_size_t(cells else u64.max_value()))
  }

  if is_steep_size != volume_count { fail :wrong_is_steep_size(problem.from_size_t(volume_count)) }
}

spec fn Experiment.sizes_agree(
  self,
  volumes_ml: [F64],
  ph: [F64],
  shares: [F64],
  is_steep: [Bool],
) -> Bool {
  ph.size == volumes_ml.size
    and shares.size == volumes_ml.size * @form_count()
    and is_steep.size == volumes_ml.size
}

spec fn row(shares: [F64], at: Int, width: Int) -> [F64] { shares[at * width..(at + 1) * width] }

spec fn Experiment.is_in_stretch(self, volume_ml: F64) -> Bool {
  any stretch in @steep_stretches() { stretch.start_ml <= volume_ml <= stretch.end_ml }
}

// Says whether a dye changes color within a steep stretch, and within 5% of an endpoint there.
export fn Experiment.judge(self, dye: Dye) -> Verdict fails Problem {
  claim never panics
  claim terminates
  claim succeeds == (-F64.infinity() < dye.low_ph <= dye.high_ph < F64.infinity())
  claim if succeeds { @is_fair(dye, result) }

  // Stretches don't overlap, so no other one could have made a dye useful.
  claim if succeeds {
    (result is :recommended(_)) == any at in 0..@steep_stretches().size {
      @changes_within(dye, at) and @marks_endpoint(dye, at)
    }
  }

  if not dye.is_valid() { fail :bad_dye }
  verdicts.judge(dye, @chart.stretches, @windows)
}

// A lecturer is never sent a dye that fades slowly or marks nothing, nor denied one that would
// work.
spec fn Experiment.is_fair(self, dye: Dye, verdict: Verdict) -> Bool {
  match verdict {
    :recommended(at) => @changes_within(dye, at) and @marks_endpoint(dye, at)
    :off_endpoint(at) =>
      @changes_within(dye, at) and @shows_endpoint(at) and not @marks_endpoint(dye, at)
    :no_endpoint(at) => @changes_within(dye, at) and not @shows_endpoint(at)
    :not_steep => every at in 0..@steep_stretches().size { not @changes_within(dye, at) }
  }
}

spec fn Experiment.changes_within(self, dye: Dye, at: Int) -> Bool {
  @steep_stretches().get(at) is some(stretch)
    and stretch.low_ph <= dye.low_ph <= dye.high_ph <= stretch.high_ph
}

spec fn Experiment.shows_endpoint(self, at: Int) -> Bool {
  any endpoint in @all_endpoints() { endpoint.stretch is some(shown_by) and shown_by == at }
}

// Whether a dye's whole change is from 95% to 105% of one endpoint that this stretch shows.
spec fn Experiment.marks_endpoint(self, dye: Dye, at: Int) -> Bool {
  any endpoint in @all_endpoints() {
    endpoint.stretch is some(shown_by)
      and shown_by == at
      and @chart.curve.ph_at(0.95 * endpoint.volume_ml) returns _
      and @chart.curve.ph_at(1.05 * endpoint.volume_ml) returns _
      and if @chart.curve.titrant == :base {
        @chart.curve.ph_at(0.95 * endpoint.volume_ml) <= dye.low_ph
          and dye.high_ph <= @chart.curve.ph_at(1.05 * endpoint.volume_ml)
      } else {
        @chart.curve.ph_at(0.95 * endpoint.volume_ml) >= dye.high_ph
          and dye.low_ph >= @chart.curve.ph_at(1.05 * endpoint.volume_ml)
      }
  }
}

// A class that stops anywhere in a recommended dye's change is never more than 5% out.
pub proof fn recommended_dye_finds_an_endpoint(experiment: Experiment, dye: Dye, stop_ml: F64) {
  claim if experiment.judge(dye) returns :recommended(at)
      and experiment.chart.curve.ph_at(stop_ml) returns ph
      and dye.low_ph < ph < dye.high_ph {
    any endpoint in experiment.all_endpoints() {
      endpoint.stretch == at
        and not stop_ml <= 0.95 * endpoint.volume_ml
        and not 1.05 * endpoint.volume_ml <= stop_ml
    }
  }

  prove every endpoint in experiment.all_endpoints() {
    if stop_ml <= 0.95 * endpoint.volume_ml
        and experiment.chart.curve.ph_at(stop_ml) returns ph
        and experiment.chart.curve.ph_at(0.95 * endpoint.volume_ml) returns limit {
      experiment.chart.curve.titrant.is_no_later(ph, limit)
    }
  } by {
    // Up to 95%, the dye hasn't begun to change.
    curve.ph_never_turns_back(experiment.chart.curve, stop_ml, 0.95 * endpoint.volume_ml)
  }

  prove every endpoint in experiment.all_endpoints() {
    if 1.05 * endpoint.volume_ml <= stop_ml
        and experiment.chart.curve.ph_at(stop_ml) returns ph
        and experiment.chart.curve.ph_at(1.05 * endpoint.volume_ml) returns limit {
      experiment.chart.curve.titrant.is_no_later(limit, ph)
    }
  } by {
    // From 105% on, it has finished.
    curve.ph_never_turns_back(experiment.chart.curve, 1.05 * endpoint.volume_ml, stop_ml)
  }
}

// Picks the dye on the shelf that marks one endpoint with the smallest error, or the earliest if
// several tie. `endpoint` is an index into `all_endpoints`. Only a dye that changes within that
// endpoint's steep stretch, and within 5% of its volume, can be picked, so there may be none. A dye
// is passed over if it would do for another endpoint too, more than 0.5% away, with a smaller
// error.
export fn Experiment.recommend(self, endpoint: Int, shelf: [Dye]) -> Recommendation? fails Problem {
  spec is_listed = 0 <= endpoint < @all_endpoints().size

  claim never panics
  claim terminates
  claim succeeds == (is_listed and every dye in shelf { is_range(dye) })
  claim if not is_listed {
    fails :bad_endpoint(count) and count == @all_endpoints().size
  }

  claim if is_listed and fails {
    fails :bad_shelf_dye(at)
      and at < shelf.size
      and not is_range(shelf[at])
      and every k in 0..at { is_range(shelf[k]) }
  }

  claim if succeeds {
    dye_rules.is_best_for(result, @all_endpoints()[endpoint], shelf, @chart)
  }

  if not 0 <= endpoint < @chart.endpoints.size { fail :bad_endpoint(@chart.endpoints.size) }
  if shelf.find_where(dye => not dye.is_valid()) is some(at) { fail :bad_shelf_dye(at) }
  picks.best_for(@chart, @windows, endpoint, shelf)
}

spec fn is_range(dye: Dye) -> Bool { -F64.infinity() < dye.low_ph <= dye.high_ph < F64.infinity() }

// However poor the shelf is, a lecturer is never handed a dye that `judge` would turn down.
pub proof fn picked_dye_is_judged_fit(experiment: Experiment, endpoint: Int, shelf: [Dye]) {
  claim if experiment.recommend(endpoint, shelf) returns some(best) {
    experiment.judge(shelf[best.dye]) returns :recommended(at)
      and experiment.all_endpoints()[endpoint].stretch == at
  }
}

// A class is never sent to find one endpoint with a dye that would show it another.
pub proof fn picked_dye_marks_no_other(experiment: Experiment, endpoint: Int, shelf: [Dye]) {
  claim if experiment.recommend(endpoint, shelf) returns some(best) {
    not dye_rules.is_passed_over(
      shelf[best.dye],
      experiment.all_endpoints()[endpoint],
      experiment.chart,
    )
  }
}

// Passing dyes over never leaves a lecturer with a recommended dye that no endpoint will take.
pub proof fn recommended_dye_is_picked_somewhere(experiment: Experiment, dye: Dye) {
  spec count = experiment.all_endpoints().size

  // `recommend` has claims of its own that these calls end and succeed.
  require every at in 0..count { experiment.recommend(at, [dye]) returns _ }
  require experiment.judge(dye) returns :recommended(_)

  claim any at in 0..count { experiment.recommend(at, [dye]) returns some(_) }

  dye_rules.is_a_candidate_somewhere(dye, experiment.chart)
}

// Reordering a shelf never turns a dye into none, nor into one with a smaller or a larger error. So
// it can only change the dye for one that ties.
pub proof fn shelf_order_only_breaks_ties(
  experiment: Experiment,
  endpoint: Int,
  shelf: [Dye],
  reordered: [Dye],
) {
  require every dye in shelf {
    any same in reordered { identical(dye, same) }
  }

  require every dye in reordered {
    any same in shelf { identical(dye, same) }
  }

  claim if experiment.recommend(endpoint, shelf) returns some(one) {
    experiment.recommend(endpoint, reordered) returns some(other)
      and not one.error_ml < other.error_ml
      and not other.error_ml < one.error_ml
  }
}
