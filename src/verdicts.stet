// Says what one dye is good for, and why if it's no good.

import ./dyes { Dye, Window }
import ./stretches { Stretch }

// What a dye is good for. A number is the index of a steep stretch.
pub type Verdict =
  // Its whole range lies within this stretch, and its whole change lies within 5% of the volume of
  // one endpoint that the stretch shows.
  | recommended(Size)
  // Its whole range lies within this stretch, but that shows no endpoint.
  | no_endpoint(Size)
  // No stretch holds its whole range.
  | not_steep
  // Its whole range lies within this stretch, which shows an endpoint, but it changes too far away.
  | off_endpoint(Size)

pub fn judge(dye: Dye, stretches: [Stretch], windows: [Window]) -> Verdict {
  at = stretches.find_where(steep => dye.changes_within(steep)) else return :not_steep

  // Stretches don't overlap, so an endpoint that the dye suits can only be in that one.
  if windows.any(window => dye.suits(window)) {
    :recommended(at)
  } else if windows.any(window => window.stretch == at) {
    :off_endpoint(at)
  } else {
    :no_endpoint(at)
  }
}
