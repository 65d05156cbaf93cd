// The rules for dyes, as the claims state them. Nothing here is built into the library.
//
// They're kept apart from dyes.stet, verdicts.stet and picks.stet on purpose, and write out their
// own numbers, so that one slip can't change both the code and what checks it. Where a rule and a
// function of the code have the same name, they answer the same question. They take the curve's pHs
// and a dye's two volumes from the code, so those are only tested.

import ./chart { Chart }
import ./dyes { Dye, Window }
import ./endpoint_rules
import ./endpoints { Endpoint }
import ./picks { Change, Recommendation }
import ./verdicts { Verdict }

pub spec fn is_valid(dye: Dye) -> Bool {
  -F64.infinity() < dye.low_ph <= dye.high_ph < F64.infinity()
}

// Whether a dye's whole range lies within the stretch at this index.
spec fn changes_within(dye: Dye, at: Int, chart: Chart) -> Bool {
  chart.stretches.get(at) is some(stretch)
    and stretch.low_ph <= dye.low_ph
    and dye.high_ph <= stretch.high_ph
}

// Whether a dye changes within the stretch that shows this endpoint, and from 95% to 105% of it.
pub spec fn suits(dye: Dye, endpoint: Endpoint, chart: Chart) -> Bool {
  curve = chart.curve
  early_ml = 0.95 * endpoint.volume_ml
  late_ml = 1.05 * endpoint.volume_ml
  endpoint.stretch is some(at)
    and changes_within(dye, at, chart)
    and curve.ph_at(early_ml) returns _
    and curve.ph_at(late_ml) returns _
    and if curve.titrant == :base {
      curve.ph_at(early_ml) <= dye.low_ph and dye.high_ph <= curve.ph_at(late_ml)
    } else {
      curve.ph_at(early_ml) >= dye.high_ph and dye.low_ph >= curve.ph_at(late_ml)
    }
}

// ---- Windows ----

// Whether each endpoint that can be seen has a window, and each window is right.
pub spec fn are_windows_of(windows: [Window], chart: Chart) -> Bool {
  (every window in windows { is_right(window, chart) }) and every at, endpoint in chart.endpoints {
    endpoint.stretch is none or any window in windows { window.endpoint == at }
  }
}

// A window is right if it holds just the dyes that suit its endpoint.
pub spec fn is_right(window: Window, chart: Chart) -> Bool {
  chart.endpoints.get(window.endpoint) is some(endpoint)
    and endpoint.stretch == window.stretch
    and identical(window.endpoint_ml, endpoint.volume_ml)
    and every dye: Dye { dye.suits(window) == suits(dye, endpoint, chart) }
}

// ---- Verdicts ----

// A lecturer is never sent a dye that fades slowly or marks nothing, nor denied one that would
// work.
pub spec fn is_fair(verdict: Verdict, dye: Dye, chart: Chart) -> Bool {
  match verdict {
    :recommended(at) => suits_one_in(dye, at, chart)
    :off_endpoint(at) => changes_within(dye, at, chart)
      and shows_endpoint(at, chart)
      and not suits_one_in(dye, at, chart)
    :no_endpoint(at) => changes_within(dye, at, chart) and not shows_endpoint(at, chart)
    :not_steep => every at in 0..chart.stretches.size { not changes_within(dye, at, chart) }
  }
}

spec fn shows_endpoint(at: Size, chart: Chart) -> Bool {
  any endpoint in chart.endpoints { endpoint.stretch == at }
}

// Whether a dye suits an endpoint that the stretch at this index shows.
spec fn suits_one_in(dye: Dye, at: Size, chart: Chart) -> Bool {
  any endpoint in chart.endpoints { endpoint.stretch == at and suits(dye, endpoint, chart) }
}

// ---- Picks ----

// Whether a dye has a smaller error for another endpoint that it suits, and that isn't close.
pub spec fn is_passed_over(dye: Dye, endpoint: Endpoint, chart: Chart) -> Bool {
  any other in chart.endpoints {
    suits(dye, other, chart)
      and not endpoint_rules.are_close(endpoint.volume_ml, other.volume_ml)
      and Change(dye, chart.curve) returns _
      and error_of(Change(dye, chart.curve), other) < error_of(Change(dye, chart.curve), endpoint)
  }
}

spec fn is_candidate(dye: Dye, endpoint: Endpoint, chart: Chart) -> Bool {
  suits(dye, endpoint, chart) and not is_passed_over(dye, endpoint, chart)
}

// Whether this is the first candidate with the smallest error, or is none because no dye on the
// shelf is a candidate.
pub spec fn is_best_for(
  answer: Recommendation?,
  endpoint: Endpoint,
  shelf: [Dye],
  chart: Chart,
) -> Bool {
  best = answer else return every dye in shelf { not is_candidate(dye, endpoint, chart) }
  best.dye < shelf.size
    and is_candidate(shelf[best.dye], endpoint, chart)
    and describes(best, shelf[best.dye], endpoint, chart)
    and every at, dye in shelf {
      if is_candidate(dye, endpoint, chart) {
        Change(dye, chart.curve) returns _
          and not error_of(Change(dye, chart.curve), endpoint) < best.error_ml
          and (at >= best.dye or error_of(Change(dye, chart.curve), endpoint) != best.error_ml)
      }
    }
}

// Whether a recommendation has this dye's two volumes, in order, and its error.
spec fn describes(best: Recommendation, dye: Dye, endpoint: Endpoint, chart: Chart) -> Bool {
  Change(dye, chart.curve) returns _
    and identical((best.start_ml, best.end_ml), Change(dye, chart.curve).near(endpoint.volume_ml))
    and not best.end_ml < best.start_ml
    and identical(best.error_ml, error_of(Change(dye, chart.curve), endpoint))
}

// The distance from an endpoint to the further of a dye's two volumes.
pub spec fn error_of(change: Change, endpoint: Endpoint) -> F64 {
  (start_ml, end_ml) = change.near(endpoint.volume_ml)
  max((start_ml - endpoint.volume_ml).abs(), (end_ml - endpoint.volume_ml).abs())
}

// ---- A lemma ----

// Of the endpoints that a dye suits, the one where its error is smallest can't lose it to another.
pub proof fn is_a_candidate_somewhere(dye: Dye, chart: Chart) {
  require any endpoint in chart.endpoints { suits(dye, endpoint, chart) }
  require Change(dye, chart.curve) returns _

  claim any endpoint in chart.endpoints { is_candidate(dye, endpoint, chart) }

  if best_suited(dye, chart.endpoints.size, chart) is some(at) {
    prove is_candidate(dye, chart.endpoints[at], chart)
  }
}

// Returns the index of that endpoint, looking among the first `count`.
spec fn best_suited(dye: Dye, count: Int, chart: Chart) -> Int? {
  spec listed = chart.endpoints

  require 0 <= count <= listed.size
  require Change(dye, chart.curve) returns _
  decreases count

  claim if result is some(at) { 0 <= at < count and suits(dye, listed[at], chart) }
  claim every k in 0..count {
    if suits(dye, listed[k], chart) {
      result is some(at)
        and not error_of(Change(dye, chart.curve), listed[k])
          < error_of(Change(dye, chart.curve), listed[at])
    }
  }

  if count == 0 { return none }
  endpoints = chart.endpoints
  last = count - 1
  earlier = best_suited(dye, last, chart)
  if not suits(dye, endpoints[last], chart) { return earlier }
  at = earlier else return last
  change = Change(dye, chart.curve)
  if error_of(change, endpoints[last]) < error_of(change, endpoints[at]) { last } else { at }
}
