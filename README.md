# Titration curves for lectures
This is a library for a C program that shows a titration to a class. You describe a flask of acids,
salts and bases, and a burette of strong base or strong acid. For each volume that's added, the library
gives the pH and the share of each chemical form. It also finds where the curve is steep, which
endpoints can be seen, and which of your indicator dyes is best for each. It takes solutions to be
ideal, at 25 °C.

## A whole example
This program, [hosts/c/vinegar.c](hosts/c/vinegar.c), goes from a flask to its pHs and the dye for its
endpoint.
```c
// Titrates 25 mL of 0.1 M acetic acid with 0.1 M sodium hydroxide, and picks a dye for it.
#include <stdio.h>
#include <stdlib.h>
#include "titration_fill.h"

// Prints why a call was refused, and stops.
static void quit(const titration_Problem *problem) {
  char words[titration_message_room];
  titration_Problem_write_message(problem, (titration_MutableBytes){(uint8_t *)words, sizeof words});
  fprintf(stderr, "%s\n", words);
  exit(1);
}

int main(void) {
  // Describe the flask and the burette.
  double pka = 4.76;
  titration_Acid acetic = {.concentration = 0.1, .pkas = {&pka, 1}};
  titration_Setup setup = {
    .acids = {&acetic, 1}, .sample_ml = 25, .base_concentration = 0.1, .steep_slope = 0.5,
  };
  titration_ExperimentOrProblem made = titration_Experiment_new(&setup);
  if (made.kind == titration_ExperimentOrProblem_failed) quit(&made.failed);

  // Get a pH, a row of shares and a steep mark for each volume. This acid has two forms.
  enum { POINTS = 4, FORMS = 2 };
  double volumes_ml[POINTS] = {0, 12.5, 25, 30}, ph[POINTS], shares[POINTS * FORMS];
  bool is_steep[POINTS];
  titration_NothingOrProblem filled = titration_fill(
    &made.ok, (titration_F64Slice){volumes_ml, POINTS}, (titration_MutableF64Slice){ph, POINTS},
    (titration_MutableF64Slice){shares, POINTS * FORMS},
    (titration_MutableBoolSlice){is_steep, POINTS});
  if (filled.kind == titration_NothingOrProblem_failed) quit(&filled.failed);

  for (int i = 0; i < POINTS; i++) {
    printf("%4.1f mL: pH %5.2f, %3.0f%% acetate%s\n", volumes_ml[i], ph[i],
           100 * shares[i * FORMS + 1], is_steep[i] ? ", steep" : "");
  }

  // Ask which dye is best for endpoint 0, which is the only one here.
  const char *names[] = {"methyl orange", "phenolphthalein", "thymolphthalein"};
  titration_Dye shelf[] = {{3.1, 4.4}, {8.2, 10.0}, {9.3, 10.5}};  // Each has its low and high pH.
  titration_RecommendationOrNoneOrProblem picked =
    titration_Experiment_recommend(&made.ok, 0, (titration_DyeSlice){shelf, 3});
  if (picked.kind == titration_RecommendationOrNoneOrProblem_failed) quit(&picked.failed);

  if (picked.ok.is_some) {
    titration_Recommendation best = picked.ok.value;
    printf("Use %s, which changes from %.3f to %.3f mL, with an error of %.3f mL.\n",
           names[best.dye], best.start_ml, best.end_ml, best.error_ml);
  } else {
    puts("There's no dye to recommend.");
  }
  titration_drop_Experiment(&made.ok);
}
```
Build it and run it from the top of the project.
```sh
stet build --lib c titration.stet -o dist
cc -O2 -iquote dist -iquote hosts/c hosts/c/vinegar.c dist/libtitration.a -pthread -o dist/vinegar
dist/vinegar
```
It prints this.
```text
 0.0 mL: pH  2.88,   1% acetate, steep
12.5 mL: pH  4.76,  50% acetate
25.0 mL: pH  8.73, 100% acetate, steep
30.0 mL: pH 11.96, 100% acetate
Use phenolphthalein, which changes from 24.992 to 25.050 mL, with an error of 0.050 mL.
```
If you change the pKa of 4.76 to acetic acid's Ka of 1.8e-5, it prints a refusal instead.
```text
acids[0].pkas has a number that looks like a Ka, but pKa = -log10(Ka) is wanted
```
The larger demo, [hosts/c/lecture.c](hosts/c/lecture.c), is built in the same way. It titrates phosphoric
acid with base, and then sodium carbonate with acid, and [draws their curves](hosts/c/lecture.txt).

## The calls
Each name begins with `titration_`, and dist/titration.h describes every field.

| Call | What it does |
|-|-|
| `Experiment_new` | It checks the setup, and finds its stretches and endpoints. That takes about 2 ms for each acid, and more past a few hundred. |
| `fill` | It writes a pH, a row of shares and a steep mark for each volume, in about 4 µs for one acid. The tolerance is 1e-6, for pHs and for shares. |
| `Experiment_form_count` | It gives the length of a row of shares. |
| `Experiment_steep_stretches` | It lists the stretches, each with its range of volume and of pH. |
| `Experiment_all_endpoints` | It lists the endpoints, each with the stretch that shows it, if any does. |
| `Experiment_judge` | It gives its verdict on one dye. |
| `Experiment_recommend` | It picks the best dye on your shelf for one endpoint, in about 1 µs a dye for one acid. |
| `Problem_write_message` | It writes why a call was refused into your array, as an ordinary string. |
| `Problem_message` | It gives the same words as a text with a size, which you free with `titration_drop_Text`. |
| `drop_Experiment` | It frees the experiment, along with the two lists. |

Threads may share an experiment. Arrays that overlap, or a lack of memory, abort the program.

**A size counts items, not bytes.** `titration_fill` refuses sizes that disagree, however large they
are and wherever the arrays lie, and touches no array. Nothing can catch sizes that agree and are all
too large, or too large a count of acids, pKas or dyes.

`titration_fill` is in the hand-written [titration_fill.h](hosts/c/titration_fill.h), so keep that with
the headers in dist. It calls `titration_Experiment_check_sizes`, and then `titration_Experiment_fill`.
A program may call that last one directly, with the same arguments, but a size that's huge or reaches
into another argument then aborts.

`titration_Problem_write_message` ends its string with a zero byte, and writes nothing beyond your room.
Any refusal fits in `titration_message_room` bytes, and the call returns how many this one needs, with
its zero. A room that's too small gets an empty string, since words that were cut short could give a
wrong number.

**The text from `titration_Problem_message` has no zero byte after it.** With `puts` or `%s`, it runs on
into other memory. Print it with `printf("%.*s\n", (int)text.size, text.data)`.

## Describing a flask
Concentrations are in mol/L. **Strengths are pKa values, not Ka,** from the lowest up, and a strong
acid has a negative one, such as -7 for HCl. A constant above 0 and below 0.01 is refused as
`looks_like_ka`. A Ka of 0.01 or more can't be told from a pKa, and is taken for one.
[NOTES.md](NOTES.md) gives the limits on the other numbers.

Give a salt, a buffer or a base as the acid that it comes from, and say how many of its protons are
already removed. That may be anything from none to all of them, including a fraction. A spectator ion,
such as sodium, balances the charge. The shares still begin with the form that has all its protons.
```c
double carbonic[] = {6.35, 10.33}, acetic[] = {4.76}, ammonium[] = {9.25}, glycinium[] = {2.34, 9.60};

// A salt, sodium carbonate, begins at pH 11.50.
titration_Acid soda = {.concentration = 0.05, .pkas = {carbonic, 2}, .protons_removed = 2};
// A buffer that's half acetic acid and half sodium acetate begins at pH 4.76.
titration_Acid buffer = {.concentration = 0.1, .pkas = {acetic, 1}, .protons_removed = 0.5};
// Ammonia takes ammonium's pKa, and not its own pKb. It begins at pH 11.12.
titration_Acid ammonia = {.concentration = 0.1, .pkas = {ammonium, 1}, .protons_removed = 1};
// Glycine is its cation less one proton, and begins at pH 5.98.
titration_Acid glycine = {.concentration = 0.1, .pkas = {glycinium, 2}, .protons_removed = 1};

// Washing soda with 0.04 M NaOH in it, against 0.1 M HCl.
titration_Setup setup = {
  .acids = {&soda, 1}, .flask_base = 0.04, .sample_ml = 25, .burette_acid = 0.1, .steep_slope = 0.5,
};
```
`protons_removed`, `flask_base` and `burette_acid` all mean "none" at 0, so leave out those that you
don't need. `flask_base` is strong base that's in the flask from the start, and it has no shares.

The burette holds a strong base like NaOH, whose `base_concentration` counts hydroxide, or a strong acid
like HCl, whose `burette_acid` counts protons. It never holds both. A flask that's more alkaline than
the burette's base alone, or more acidic than its acid alone, is refused as `runs_backward`.

## Steep stretches and endpoints
The curve is steep wherever it gains, or with acid loses, at least `steep_slope` pH for each mL.
**Scale that to the titration:** try 0.5 for one that takes 25 mL, and 5 for one that takes 2.5. If
it's too low, buffer regions count as steep.

Stretches and endpoints are listed in order of volume. So with acid, a stretch starts at its `high_ph`,
and the highest pKa comes first. The endpoint of `flask_base` then has a pKa of 14.

Endpoints that the flask has already reached aren't listed. **One that's short by at most a millionth of
what's gone counts as reached,** so that a `float` can't add one. What's gone is the removed protons and
`flask_base`. Right at that limit, rounding may go either way.

An endpoint can be seen if it lies in a steep stretch, its pH is past its own pKa and short of its next,
and **those two pKas are at least 1 apart.** That stretch is then said to *show* it. Acids that are more
alike react together, with no jump between. A pH that equals a pKa counts as above it.

- Two endpoints are **close** if their volumes differ by at most 0.5% of the larger. They're still
  listed separately.
- An endpoint's **next pKa** is that of the first later endpoint that isn't close to it, if there is
  one. So a trace of carbon dioxide can't hide the main endpoint. With none, its pH need only be past
  its own pKa.

A value that's at one of these limits, to within rounding, may fall on either side.

## The rule for dyes
A dye **suits** an endpoint if its whole range lies within the stretch that shows that endpoint, and
between the pHs that `fill` gives at 95% and 105% of the endpoint's volume. In other words, it changes
sharply, and within 5%. No dye suits an endpoint that can't be seen.

`judge` gives one dye the first of these verdicts that applies.

| Verdict | What it means |
|-|-|
| `recommended` | The dye suits some endpoint. |
| `not_steep` | No stretch holds the dye's whole range. |
| `no_endpoint` | The stretch that holds its range shows no endpoint. |
| `off_endpoint` | That stretch shows an endpoint, but the dye changes too far from it. |

`recommend` takes the index of an endpoint, counting from 0 as they're listed, and a shelf of dyes,
which may be empty. A dye's two volumes are where the curve reaches the two ends of its range, and the
smaller comes first with either liquid. Its **error** is the distance from the endpoint's volume to the
further of the two. The pick is made in three steps.
1. Only the dyes that suit your endpoint are kept. So methyl orange alone gives none for acetic acid,
   and a dye that overhangs the stretch loses to one inside it, even if its error is smaller.
2. A dye is **passed over** if it has a smaller error for another endpoint that it suits, unless that
   one is close to yours. `judge` still calls such a dye `recommended`.
3. Of the dyes that remain, the one with the smallest error is picked, or the earliest if several tie.
   If no dye remains, you get none.

`judge` refuses a range that's backward or not finite as `bad_dye`. `recommend` first refuses an index
that names no endpoint as `bad_endpoint`, which holds how many there are. Then it refuses such a range
as `bad_shelf_dye`, which holds the first one's index, even if another dye would do or the endpoint
can't be seen.

## What's proved
It's proved that adding base never lowers the pH, that adding acid never raises it, and that the order
of your volumes doesn't matter. It's proved that an acid's shares add up to one, within the tolerance.
It's also proved that any dye that you're given changes within a steep stretch, and within 5% of an
endpoint, on the curve that the library works out. **That this curve matches the chemistry is only
tested,** against a textbook model.

The full list follows. Each rule holds for every input, with rounding taken into account, and none rests
on a check at run time. They speak of the pHs, shares, slopes and volumes that the library works out,
including each endpoint's volume and each dye's two volumes. `stet prove` checks them. `stet build`
doesn't, so the header that it writes labels them "not proved".

**Results**
- More base never gives a lower pH, and more acid never a higher one, by any amount.
- A volume's pH, shares and mark depend on no other volume, so reordering only reorders them.
- Each share is from 0 to 1. Each acid's shares sum to within 1e-6 of one, if it has fewer than 100
  million protons.
- A volume is marked exactly when it lies in a listed stretch.

**Stretches**
- The stretches are in order of pH, rising with base and falling with acid, and no two ranges of pH
  touch.
- Both ends of a stretch are steep. A billionth of a pH unit beyond each, the curve isn't steep, or has
  ended.
- A steep part that's at least 0.001 pH wide always lies within one stretch, and a flat part that wide
  never does. Narrower parts may be missed, and a dye is judged by the stretches as they're listed.

**Endpoints**
- There's one endpoint for each different pKa in the flask, unless the flask has already reached it.
  Finding which it has reached is only tested.
- They're listed from the lowest pKa up with base, and from the highest down with acid. With acid, the
  flask's strong base counts as a pKa of 14.
- An endpoint's volume lies in the stretch that's said to show it.
- An endpoint is said to be seen exactly when [the rule above](#steep-stretches-and-endpoints) says so.
  So an endpoint is never hidden by the pKa of one that's close to it.

**Dyes**
- Each verdict, each pick and its error are just what [the rule for dyes](#the-rule-for-dyes) gives,
  and a pick's first volume is never the larger. Finding a dye's two volumes is only tested.
- If you stop partway through a recommended dye's change, you're within 5% of an endpoint that the
  dye's stretch shows.
- `judge` recommends any dye that's picked. A dye that it recommends is, when alone on the shelf, picked
  for at least one endpoint.
- Reordering the shelf never changes whether you get a dye, or the size of its error.

**Refusals and crashes**
- A setup is refused exactly when a number is bad, or breaks a limit that this page or
  [NOTES.md](NOTES.md) gives. Adding up the acids' protons for their limit is only tested, and so is
  finding whether the pH would run backward.
- An acid that's named as `looks_like_ka` has a constant above 0 and below 0.01, and one that's
  named as `bad_protons_removed` has that out of range.
- `fill` refuses just bad volumes and sizes that disagree, and then writes nothing. It only blames a
  volume if that one is bad and the sizes agree. That it reads no volume when the sizes disagree is only
  tested.
- `check_sizes` refuses just the sizes that disagree, up to `SIZE_MAX`. That `titration_fill` asks it
  first is only tested.
- `judge` refuses just a range that's backward or not finite.
- `recommend` refuses just an index that names no endpoint, or else a shelf with a range that's backward
  or not finite. It names the first such dye.
- `write_message` writes just a refusal's words and a zero byte if they fit, as they always do in
  `titration_message_room` bytes. Otherwise it writes one zero byte, or nothing in a room of 0.
- Every call ends, and none panics, short of a mixture with 2^63 forms, which no memory could hold.
  That doesn't cover bad pointers, a size that's larger than its array, arrays that overlap or a lack
  of memory.

## What's only tested
- The pH balances the charges to within 1e-6 of a pH unit, and each share and the slope are right.
  They're compared with a textbook model, and the pH and the slope also with values that were worked
  out to 60 digits.
- A flask gives the same pHs by removed protons as by strong base.
- Each endpoint's volume and pH are right, and its pH, like its volume, lies in its stretch.
- A recommended dye is also within 5% on the textbook model's curve.
- The two volumes from `recommend` are finite and within 5% of the endpoint, and the curve has the dye's
  two pHs there, to within 1e-6.
- The stretches are in order and apart in volume, and the endpoints are in order of volume.
- The C interface works, including with threads and with arrays that were never cleared.
- Each refusal has the right words. A setup is refused for the right reason, and a wrong size names the
  right array.

## Changing the library
Run `stet prove` for the proofs, and `stet test --scripts` for the tests. The calls are in
[titration.stet](titration.stet), whose first comment says where the claims' rules are, and the code
behind them is in src/. Most of the tests are in test/, by topic, and those from C are in
[hosts/c/check.c](hosts/c/check.c). [NOTES.md](NOTES.md) has the rules that a change must keep.
