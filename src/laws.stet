// Claims that compare several of the library's calls, or that say what harm never comes of one.

part of titration

// A class that stops anywhere in a recommended dye's change is never more than 5% out.
pub proof fn recommended_dye_finds_an_endpoint(experiment: Experiment, dye: Dye, stop_ml: F64) {
  claim if experiment.judge(dye) returns :recommended(at)
      and experiment.chart.curve.ph_at(stop_ml) returns ph
      and dye.low_ph < ph < dye.high_ph {
    any endpoint in experiment.all_endpoints() {
      endpoint.stretch == at
        and not stop_ml <= 0.95 * endpoint.volume_ml
        and not 1.05 * endpoint.volume_ml <= stop_ml
    }
  }

  prove every endpoint in experiment.all_endpoints() {
    if stop_ml <= 0.95 * endpoint.volume_ml
        and experiment.chart.curve.ph_at(stop_ml) returns ph
        and experiment.chart.curve.ph_at(0.95 * endpoint.volume_ml) returns limit {
      experiment.chart.curve.titrant.is_no_later(ph, limit)
    }
  } by {
    // Up to 95%, the dye hasn't begun to change.
    curve.ph_never_turns_back(experiment.chart.curve, stop_ml, 0.95 * endpoint.volume_ml)
  }

  prove every endpoint in experiment.all_endpoints() {
    if 1.05 * endpoint.volume_ml <= stop_ml
        and experiment.chart.curve.ph_at(stop_ml) returns ph
        and experiment.chart.curve.ph_at(1.05 * endpoint.volume_ml) returns limit {
      experiment.chart.curve.titrant.is_no_later(limit, ph)
    }
  } by {
    // From 105% on, it has finished.
    curve.ph_never_turns_back(experiment.chart.curve, 1.05 * endpoint.volume_ml, stop_ml)
  }
}

// However poor the shelf is, a lecturer is never handed a dye that `judge` would turn down.
pub proof fn picked_dye_is_judged_fit(experiment: Experiment, endpoint: Int, shelf: [Dye]) {
  claim if experiment.recommend(endpoint, shelf) returns some(best) {
    experiment.judge(shelf[best.dye]) returns :recommended(at)
      and experiment.all_endpoints()[endpoint].stretch == at
  }
}

// A class is never sent to find one endpoint with a dye that would show it another.
pub proof fn picked_dye_marks_no_other(experiment: Experiment, endpoint: Int, shelf: [Dye]) {
  claim if experiment.recommend(endpoint, shelf) returns some(best) {
    not dye_rules.is_passed_over(
      shelf[best.dye],
      experiment.all_endpoints()[endpoint],
      experiment.chart,
    )
  }
}

// Passing dyes over never leaves a lecturer with a recommended dye that no endpoint will take.
pub proof fn recommended_dye_is_picked_somewhere(experiment: Experiment, dye: Dye) {
  spec count = experiment.all_endpoints().size

  // `recommend` has claims of its own that these calls end and succeed.
  require every at in 0..count { experiment.recommend(at, [dye]) returns _ }
  require experiment.judge(dye) returns :recommended(_)

  claim any at in 0..count { experiment.recommend(at, [dye]) returns some(_) }

  dye_rules.is_a_candidate_somewhere(dye, experiment.chart)
}

// Reordering a shelf never turns a dye into none, nor into one with a smaller or a larger error. So
// it can only change the dye for one that ties.
pub proof fn shelf_order_only_breaks_ties(
  experiment: Experiment,
  endpoint: Int,
  shelf: [Dye],
  reordered: [Dye],
) {
  require every dye in shelf {
    any same in reordered { identical(dye, same) }
  }

  require every dye in reordered {
    any same in shelf { identical(dye, same) }
  }

  claim if experiment.recommend(endpoint, shelf) returns some(one) {
    experiment.recommend(endpoint, reordered) returns some(other)
      and not one.error_ml < other.error_ml
      and not other.error_ml < one.error_ml
  }
}
