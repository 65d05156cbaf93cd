# Notes

## Open questions
None.

## Rules that must always hold
1. The pH that I'm given is the one at which the charges balance, within the tolerance.
2. Adding strong base never lowers the pH, and adding strong acid never raises it, whatever is in the
   flask.
3. Each acid's shares sum to one, within the tolerance.
4. A recommended dye changes wholly within a steep stretch, and within 5% of the volume of an endpoint
   that I can see there, whatever slope I chose, and with either liquid in the burette. If I asked
   for one endpoint's dye, it's that endpoint, and I'm never given a nearest miss.
5. Reordering the volumes only reorders the results.
6. A bad number, or array sizes that disagree, never crash my lecture. They're refused, and my arrays
   are left as they were.
7. A flask gives the same pHs, within the tolerance, whether I describe it by removed protons or by
   strong base.
8. At the two volumes that I'm given with a dye, the curve has the dye's two pHs, within the tolerance.
9. Reordering my dyes never changes which one I'm given, unless their errors are equal.
10. An endpoint is never hidden by the pKa of one that's close to it.
11. I'm never given a dye that has a smaller error for another endpoint that it suits, unless the two
    are close.
12. A dye that's judged recommended is, when alone on my shelf, given for at least one endpoint.

## Other rules that a user would notice
- The burette holds a strong base with one hydroxide for each unit, like NaOH, or a strong acid with one
  proton, like HCl. If its acid isn't 0, its base must be.
- An acid may begin with from 0 to all of its protons removed, and fractions are allowed.
- A flask that begins more alkaline than the burette's base alone, or more acidic than its acid alone,
  is refused, since its pH would run backward. One that's beyond it by up to half the tolerance is
  accepted, and stays at the burette's pH.
- The tolerance is 1e-6, for pH and for shares.
- The burette may be up to 100 mol/L, and so may the acids' protons, removed or not, together with the
  flask's strong base. No real solution is stronger, and far beyond that the tolerance couldn't be kept.
- The sample's volume, the burette's concentration and the steep slope must be at least 1e-100, and
  none may pass 1e100, so that no result overflows.
- An acid's pKas may tie, but are refused if they fall, since they're then most likely Kas.
- A constant above 0 and below 0.01 is refused as a Ka, even in an acid at a concentration of 0.
- A setup is checked in this order: the sample's volume, the burette, the slope, each acid, the acids'
  protons between them, the flask's strong base, and whether the pH would run backward.
- The first acid with a fault is the one that's named. Its concentration is checked first, then that
  its constants are there and finite, that none looks like a Ka, that they don't fall, and last its
  removed protons.
- Protons with the same pKa share one endpoint, and an acid at a concentration of 0 has none.
- The protons that are gone at the start are the removed ones, plus the flask's strong base.
- With base, a pKa's endpoint is where the base, with what's gone, matches all the protons up to and
  including that pKa. It can be seen if it lies in a steep stretch, and its pH is at or above its own
  pKa and below its next one, as README.md defines that, and those are at least 1 apart.
- With acid, it's where what's gone, less the added acid, matches all the protons below that pKa, and the
  flask's strong base also counts as protons with a pKa of 14. It can be seen if it lies in a steep
  stretch, and its pH is below its own pKa and at or above its next one, and those are at least 1 apart.
- All that's gone counts toward the millionth within which an endpoint is reached, even a salt that takes
  no part. So beside 1 M NaCl, given as HCl less its proton, 1e-7 M of an acid has no endpoint.
- Endpoints share a stretch if the curve stays steep between them, which at a slope of 0.5 it can for
  3 mL.
- Stretches belong to the whole curve, and don't stop at the last volume that's passed, so that coarse
  or few volumes can't hide one or invent one.
- Stretches are sought every 0.001 pH. For acetic acid, a gap that hides between two steps is flatter
  than the limit by about a millionth. But 10,000 protons with one pKa, at a slope of 5e-5, can hide
  their whole buffer region.
- A stretch includes both of its ends, and a dye's range may be a single pH.
- A dye's change runs from the volume at which the curve reaches its low pH to the one at which it
  reaches its high pH, or from high to low with acid. Both 95% and 105% are allowed, but an end that's
  within the tolerance of the pH there may fall on either side.
- Of the dyes that rules 4 and 11 allow for an endpoint, the one with the smallest error is given, and
  the earliest of those that tie. So an endpoint that can't be seen gets none, and a dye that overhangs
  the stretch loses to one inside it, even if its error is smaller.
- A dye is never passed over for an endpoint that can't be seen, nor for one where its error is the same.
- Errors tie only if they're the same double. A dye's pHs count to a billionth of a unit.
- An index that names no endpoint is refused before any dye is looked at. Then the first dye whose
  range is backward or not finite is refused, even if another would serve or the endpoint can't be seen.
- There's no size of a drop, so an endpoint can be seen at any volume. 0.1 M boric acid shows none, but
  with 1e-9 M of HCl it shows one at 2.5e-7 mL.
- Wrong sizes are refused before bad volumes, for `ph`, then `shares`, then `is_steep`. The size that's
  asked for follows from the count of volumes, and is `SIZE_MAX` if no size is large enough.
