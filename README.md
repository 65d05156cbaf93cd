# Titration curves for lectures
A library for a C program that shows a strong base or a strong acid being dripped into a mixture of
acids, salts and bases. It fills your arrays with the pH and the share of each chemical form, marks
the steep stretches, and says which endpoints can be seen and which indicator dyes show them.
Solutions are ideal, at 25 °C.

## Build it, and run the demo
```sh
stet build --lib c titration.stet -o dist
cc -O2 -iquote dist -iquote hosts/c hosts/c/lecture.c dist/libtitration.a -pthread -o dist/lecture
dist/lecture
```
[lecture.c](hosts/c/lecture.c) titrates phosphoric acid with base, and then sodium carbonate with acid.
It prints [this](hosts/c/lecture.txt).

## Call it
```c
#include <stdio.h>
#include "titration_fill.h"

int main(void) {
  double pka = 4.76;
  titration_Acid acetic = {.concentration = 0.1, .pkas = {&pka, 1}};
  titration_Setup setup = {
    .acids = {&acetic, 1}, .sample_ml = 25, .base_concentration = 0.1, .steep_slope = 0.5,
  };
  titration_ExperimentOrProblem made = titration_Experiment_new(&setup);
  if (made.kind != titration_ExperimentOrProblem_ok) return 1;

  double volumes_ml[3] = {0, 12.5, 25}, ph[3], shares[3 * 2];
  bool is_steep[3];
  titration_NothingOrProblem filled = titration_fill(
    &made.ok, (titration_F64Slice){volumes_ml, 3}, (titration_MutableF64Slice){ph, 3},
    (titration_MutableF64Slice){shares, 3 * 2}, (titration_MutableBoolSlice){is_steep, 3});
  titration_drop_Experiment(&made.ok);
  if (filled.kind != titration_NothingOrProblem_ok) return 1;

  printf("%.2f %.2f %.2f\n", ph[0], ph[1], ph[2]);  // 2.88 4.76 8.73
}
```
Concentrations are in mol/L. **Strengths are pKa values, not Ka,** from the lowest up, and a strong
acid has a negative one, such as -7 for HCl. A constant above 0 and below 0.01 is refused as
`looks_like_ka`. A Ka of 0.01 or more can't be told from a pKa, and is taken for one.

The curve is steep wherever it gains, or with acid loses, at least `steep_slope` pH for each mL.
**Scale that to the titration:** try 0.5 for one that takes 25 mL, and 5 for one that takes 2.5. If
it's too low, buffer regions count as steep. dist/titration.h describes every field.

**A recommended dye changes within 5% of an endpoint.** Its whole range lies within a steep stretch,
and its whole change lies from 95% to 105% of the volume of one endpoint which that stretch shows. Any
other dye is `not_steep` if no stretch holds its range, `no_endpoint` if its stretch shows no endpoint,
and otherwise `off_endpoint`.

| `titration_…` | What it does |
|-|-|
| `Experiment_new` | Checks the setup, and finds its stretches and endpoints. It takes about 2 ms for each acid, and more past a few hundred |
| `fill` | Writes a pH, a row of shares and a steep mark for each volume, in about 4 µs for one acid |
| `Experiment_form_count` | Gives the length of a row of shares |
| `Experiment_steep_stretches` | Lists the stretches, each with its range of volume and of pH |
| `Experiment_all_endpoints` | Lists the endpoints, each with the stretch that shows it, if any does |
| `Experiment_judge` | Gives a dye's verdict: `recommended`, `off_endpoint`, `no_endpoint` or `not_steep` |
| `Experiment_recommend` | Picks the best dye on your shelf for one endpoint, in about 1 µs a dye for one acid |
| `Problem_write_message` | Writes why a call was refused into your array, as an ordinary string |
| `Problem_message` | Gives the same words as a text with a size and no zero byte. Free it with `titration_drop_Text` |
| `drop_Experiment` | Frees the experiment, along with the two lists |

Threads may share an experiment. Arrays that overlap, or a lack of memory, abort the program.

**A size counts items, not bytes.** `titration_fill` refuses sizes that disagree, however large they
are and wherever the arrays lie, and touches no array. Nothing can catch sizes that agree and are all
too large, or too large a count of acids, pKas or dyes.

`titration_fill` is in the hand-written [titration_fill.h](hosts/c/titration_fill.h), so keep that with
the headers in dist. It calls `titration_Experiment_check_sizes`, and then `titration_Experiment_fill`.
A program may call that last one directly, with the same arguments, but a size that's huge or reaches
into another argument then aborts.

## Print a refusal
```c
if (made.kind == titration_ExperimentOrProblem_failed) {
  char words[titration_message_room];
  titration_Problem_write_message(&made.failed, (titration_MutableBytes){(uint8_t *)words, sizeof words});
  puts(words);
}
```
The string ends in a zero byte, and nothing is written beyond your room. `titration_message_room` bytes
hold any refusal. The call returns how many bytes this one needs, with its zero. A room that's too small
gets an empty string, since words that were cut short could give a wrong number.

**The text from `titration_Problem_message` has no zero byte after it.** With `puts` or `%s`, it runs on
into other memory. Print it with `printf("%.*s\n", (int)text.size, text.data)`.

## Which endpoints can be seen
An endpoint can be seen if it lies in a steep stretch, its pH is between its own pKa and its next, and
**those two pKas are at least 1 apart.** Acids that are more alike react together, with no jump between.

- Two endpoints are **close** if their volumes differ by at most 0.5% of the larger. They're still
  listed separately.
- An endpoint's **next pKa** is that of the first later endpoint that isn't close to it, if there is
  one. So a trace of carbon dioxide can't hide the main endpoint. With none, its pH need only be past
  its own pKa.

A value that's at one of these limits, to within rounding, may fall on either side.

## The best dye for an endpoint
Give the index of an endpoint, counting from 0 as they're listed, and your dyes. This goes before
`titration_drop_Experiment` in the example above.
```c
titration_Dye shelf[] = {
  {.low_ph = 3.1, .high_ph = 4.4},   // methyl orange
  {.low_ph = 8.2, .high_ph = 10.0},  // phenolphthalein
  {.low_ph = 9.3, .high_ph = 10.5},  // thymolphthalein
};
titration_RecommendationOrNoneOrProblem picked =
  titration_Experiment_recommend(&made.ok, 0, (titration_DyeSlice){shelf, 3});
if (picked.kind != titration_RecommendationOrNoneOrProblem_ok) return 1;

if (picked.ok.is_some) {
  titration_Recommendation best = picked.ok.value;
  printf("dye %d, %.3f to %.3f mL, error %.3f mL\n", (int)best.dye, best.start_ml, best.end_ml,
         best.error_ml);  // dye 1, 24.992 to 25.050 mL, error 0.050 mL
} else {
  puts("none to recommend");
}
```
The smaller volume is first, with either liquid. The error is the distance from the endpoint's volume
to the further of the two. The dye with the smallest error is picked, or the earliest if several tie.

**Only a dye that shows that endpoint can be picked.** It must change within the endpoint's steep
stretch, and within 5% of its volume. So methyl orange alone gives none for acetic acid, and any shelf
gives none for an endpoint that can't be seen. The shelf may be empty.

**A dye is passed over if it marks another endpoint better.** That's if it shows another endpoint too,
which isn't [close](#which-endpoints-can-be-seen) to yours, and has a smaller error there. `judge` says
why a dye fails, unless it marks another endpoint, and then it's still `recommended`.

An index that names no endpoint is refused as `bad_endpoint`, which holds how many there are. Then a
range that's backward or not finite is refused as `bad_shelf_dye`, which holds the first such index.

## Salts, buffers and bases
Give each as the acid that it comes from, and say how many of its protons are already removed. A
spectator ion, such as sodium, balances the charge. The shares still begin with the form that has all
its protons.
```c
double carbonic[] = {6.35, 10.33}, acetic[] = {4.76}, ammonium[] = {9.25}, glycinium[] = {2.34, 9.60};

// A salt, sodium carbonate, begins at pH 11.50.
titration_Acid soda = {.concentration = 0.05, .pkas = {carbonic, 2}, .protons_removed = 2};
// A buffer that's half acetic acid and half sodium acetate begins at pH 4.76.
titration_Acid buffer = {.concentration = 0.1, .pkas = {acetic, 1}, .protons_removed = 0.5};
// Ammonia takes ammonium's pKa, and not its own pKb. It begins at pH 11.12.
titration_Acid ammonia = {.concentration = 0.1, .pkas = {ammonium, 1}, .protons_removed = 1};
// Glycine is its cation less one proton, and begins at pH 5.98.
titration_Acid glycine = {.concentration = 0.1, .pkas = {glycinium, 2}, .protons_removed = 1};

// Washing soda with 0.04 M NaOH in it, against 0.1 M HCl.
titration_Setup setup = {
  .acids = {&soda, 1}, .flask_base = 0.04, .sample_ml = 25, .burette_acid = 0.1, .steep_slope = 0.5,
};
```
`protons_removed`, `flask_base` and `burette_acid` all mean "none" at 0, so leave out those that you
don't need. The burette holds `base_concentration` or `burette_acid`, and never both. `flask_base` has
no shares, and with acid its endpoint has a pKa of 14.

Endpoints that the flask has already reached aren't listed. **One that's short by at most a millionth of
what's gone counts as reached,** so that a `float` can't add one. What's gone is the removed protons and
`flask_base`. Right at that limit, rounding may go either way.

Stretches and endpoints are in order of volume, so with acid a stretch starts at its `high_ph`, and the
highest pKa comes first.

A flask that's more alkaline than the burette's base alone, or more acidic than its acid alone, is
refused as `runs_backward`.

## What's proved
These hold for every input, with rounding taken into account. None rests on a check at run time.
`stet prove` checks them. `stet build` doesn't, so the header that it writes labels them "not proved".

**That the numbers match the chemistry is only tested.** The rules below speak of the pHs, shares, slopes
and volumes that the library works out, including each endpoint's volume and each dye's two volumes.

**Results**
- More base never gives a lower pH, and more acid never a higher one, by any amount.
- A volume's pH, shares and mark depend on no other volume, so reordering only reorders them.
- Each share is from 0 to 1. Each acid's shares sum to within 1e-6 of one, if it has fewer than 100
  million protons.
- A volume is marked exactly when it lies in a listed stretch.

**Stretches**
- The stretches are in order of pH, rising with base and falling with acid, and no two ranges of pH
  touch.
- Both ends of a stretch are steep. A billionth of a pH unit beyond each, the curve isn't steep, or has
  ended.
- A steep part that's at least 0.001 pH wide always lies within one stretch, and a flat part that wide
  never does. Narrower parts may be missed, and a dye is judged by the stretches as they're listed.

**Endpoints**
- There's one endpoint for each different pKa in the flask, unless the flask has already reached it.
  Finding which it has reached is only tested.
- They're listed from the lowest pKa up with base, and from the highest down with acid. With acid, the
  flask's strong base counts as a pKa of 14.
- An endpoint's volume lies in the stretch that's said to show it.
- An endpoint is said to be seen exactly when its volume is in a stretch, its pH is past its own pKa,
  and any next pKa is still ahead of that pH and at least 1 from its own. A pH that equals a pKa counts
  as above it. So an endpoint is never hidden by the pKa of one that's close to it.

**Dyes.** A dye *suits* an endpoint if its whole range lies within the stretch that shows the endpoint,
and between the pHs that `fill` gives at 95% and 105% of the endpoint's volume.
- `judge` recommends a dye exactly when it suits some endpoint. Each other verdict is given just as
  [Call it](#call-it) describes.
- If you stop partway through a recommended dye's change, you're within 5% of an endpoint that the
  dye's stretch shows.
- `recommend` only picks a dye that suits the endpoint that you asked about, so `judge` recommends it
  too. It passes over any that has a smaller error for another endpoint that it suits, unless the two
  endpoints are close.
- Of the dyes that remain, the pick has the smallest error, and is the earliest if several tie. It only
  gives none if no dye remains.
- A dye that `judge` recommends is, when alone on the shelf, picked for at least one endpoint.
- The pick's error is the distance from the endpoint to the further of its two volumes, and the first
  volume is never the larger.
- Reordering the shelf never changes whether you get a dye, or the size of its error.

**Refusals and crashes**
- A setup is refused exactly when a number is bad, or breaks a limit in [NOTES.md](NOTES.md). Adding
  up the acids' protons for their limit is only tested, and so is finding whether the pH would run
  backward.
- An acid that's named as `looks_like_ka` has a constant above 0 and below 0.01, and one that's
  named as `bad_protons_removed` has that out of range.
- `fill` refuses just bad volumes and sizes that disagree, and then writes nothing. It only blames a
  volume if that one is bad and the sizes agree. That it reads no volume when the sizes disagree is only
  tested.
- `check_sizes` refuses just the sizes that disagree, up to `SIZE_MAX`. That `titration_fill` asks it
  first is only tested.
- `judge` refuses just a range that's backward or not finite.
- `recommend` refuses just an index that names no endpoint, or else a shelf with a range that's backward
  or not finite. It names the first such dye.
- `write_message` writes just a refusal's words and a zero byte if they fit, as they always do in
  `titration_message_room` bytes. Otherwise it writes one zero byte, or nothing in a room of 0.
- Every call ends, and none panics, short of a mixture with 2^63 forms, which no memory could hold.
  That doesn't cover bad pointers, a size that's larger than its array, arrays that overlap or a lack
  of memory.

## What's only tested
- That the pH balances the charges to within 1e-6 of a pH unit, and that each share and the slope are
  right. They're compared with a textbook model, and the pH and the slope also with values that were
  worked out to 60 digits.
- That a flask gives the same pHs by removed protons as by strong base.
- That each endpoint's volume and pH are right, and that its pH, like its volume, lies in its stretch.
- That a recommended dye is also within 5% on the textbook model's curve.
- That the two volumes from `recommend` are finite and within 5% of the endpoint, and that the curve has
  the dye's two pHs there, to within 1e-6.
- That the stretches are in order and apart in volume, and that the endpoints are in order of volume.
- The C interface, including threads and arrays that were never cleared, and the words of each refusal.
- Which reason is given for refusing a setup, and which array is named for a wrong size.
