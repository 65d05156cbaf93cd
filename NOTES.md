# Notes

## Rules that must always hold
1. The pH that I'm given is the one at which the charges balance, within the tolerance.
2. Adding strong base never lowers the pH, and adding strong acid never raises it, whatever is in the
   flask.
3. Each acid's shares sum to one, within the tolerance.
4. A recommended dye changes wholly within a steep stretch, and within 5% of the volume of an endpoint
   that I can see there, whatever slope I chose, and with either liquid in the burette. If I asked for
   one endpoint's dye, it's that endpoint. I'm never given a nearest miss, nor a dye that has a smaller
   error for another endpoint that it suits, unless the two are close.
5. Reordering the volumes only reorders the results.
6. A bad number, or array sizes that disagree, never crash my lecture. They're refused, and my arrays
   are left as they were.
7. A flask gives the same pHs, within the tolerance, whether I describe it by removed protons or by
   strong base.
8. At the two volumes that I'm given with a dye, the curve has the dye's two pHs, within the tolerance.
9. Reordering my dyes never changes which one I'm given, unless their errors are equal.
10. An endpoint is never hidden by the pKa of one that's close to it.
11. A dye that's judged recommended is, when alone on my shelf, given for at least one endpoint.

## Other rules that a user would notice
**Limits and refusals**
- The burette may be up to 100 mol/L, and so may the acids' protons, removed or not, together with the
  flask's strong base. No real solution is stronger, and far beyond that the tolerance couldn't be kept.
- The sample's volume, the burette's concentration and the steep slope must be at least 1e-100, and
  none may pass 1e100, so that no result overflows.
- An acid's pKas may tie, but are refused if they fall, since they're then most likely Kas.
- A flask that begins beyond the burette's own pH by up to half the tolerance is accepted, and stays at
  the burette's pH.
- A setup is refused for its first fault, in this order: the sample's volume, the burette, the slope,
  each acid in turn, the acids' protons between them, the flask's strong base, and a pH that would run
  backward. Each acid is checked, even at a concentration of 0: first its concentration, then that its
  constants are there and finite, that none looks like a Ka, that they don't fall, and last its removed
  protons.
- Wrong sizes are refused before bad volumes, for `ph`, then `shares`, then `is_steep`. The size that's
  asked for follows from the count of volumes, and is `SIZE_MAX` if no size is large enough.

**Stretches**
- Stretches belong to the whole curve, and don't stop at the last volume that's passed, so that coarse
  or few volumes can't hide one or invent one. Each includes both of its ends.
- Stretches are sought every 0.001 pH. For acetic acid, a gap that hides between two steps is flatter
  than the limit by about a millionth. But 10,000 protons with one pKa, at a slope of 5e-5, can hide
  their whole buffer region.
- Endpoints share a stretch if the curve stays steep between them, which at a slope of 0.5 it can for
  3 mL.

**Endpoints**
- With base, a pKa's endpoint is where the base, with what's gone, matches all the protons up to and
  including that pKa. With acid, it's where what's gone, less the added acid, matches all the protons
  below that pKa. An acid at a concentration of 0 has no endpoint, though it still has its shares.
- All that's gone counts toward the millionth within which an endpoint is reached, even a salt that takes
  no part. So beside 1 M NaCl, given as HCl less its proton, 1e-7 M of an acid has no endpoint.
- There's no size of a drop, so an endpoint can be seen at any volume. 0.1 M boric acid shows none, but
  with 1e-9 M of HCl it shows one at 2.5e-7 mL.

**Dyes**
- A dye's range may be a single pH, and its ends may be right at 95% and 105%. But an end that's within
  the tolerance of the pH there may fall on either side.
- Errors tie only if they're the same double. A dye's pHs count to a billionth of a unit.
