// Titrates 25 mL of 0.1 M acetic acid with 0.1 M sodium hydroxide, and picks a dye for it.
#include <stdio.h>
#include <stdlib.h>
#include "titration_fill.h"

// Prints why a call was refused, and stops.
static void quit(const titration_Problem *problem) {
  char words[titration_message_room];
  titration_Problem_write_message(problem, (titration_MutableBytes){(uint8_t *)words, sizeof words});
  fprintf(stderr, "%s\n", words);
  exit(1);
}

int main(void) {
  // Describe the flask and the burette.
  double pka = 4.76;
  titration_Acid acetic = {.concentration = 0.1, .pkas = {&pka, 1}};
  titration_Setup setup = {
    .acids = {&acetic, 1}, .sample_ml = 25, .base_concentration = 0.1, .steep_slope = 0.5,
  };
  titration_ExperimentOrProblem made = titration_Experiment_new(&setup);
  if (made.kind == titration_ExperimentOrProblem_failed) quit(&made.failed);

  // Get a pH, a row of shares and a steep mark for each volume. This acid has two forms.
  enum { POINTS = 4, FORMS = 2 };
  double volumes_ml[POINTS] = {0, 12.5, 25, 30}, ph[POINTS], shares[POINTS * FORMS];
  bool is_steep[POINTS];
  titration_NothingOrProblem filled = titration_fill(
    &made.ok, (titration_F64Slice){volumes_ml, POINTS}, (titration_MutableF64Slice){ph, POINTS},
    (titration_MutableF64Slice){shares, POINTS * FORMS},
    (titration_MutableBoolSlice){is_steep, POINTS});
  if (filled.kind == titration_NothingOrProblem_failed) quit(&filled.failed);

  for (int i = 0; i < POINTS; i++) {
    printf("%4.1f mL: pH %5.2f, %3.0f%% acetate%s\n", volumes_ml[i], ph[i],
           100 * shares[i * FORMS + 1], is_steep[i] ? ", steep" : "");
  }

  // Ask which dye is best for endpoint 0, which is the only one here.
  const char *names[] = {"methyl orange", "phenolphthalein", "thymolphthalein"};
  titration_Dye shelf[] = {{3.1, 4.4}, {8.2, 10.0}, {9.3, 10.5}};  // Each has its low and high pH.
  titration_RecommendationOrNoneOrProblem picked =
    titration_Experiment_recommend(&made.ok, 0, (titration_DyeSlice){shelf, 3});
  if (picked.kind == titration_RecommendationOrNoneOrProblem_failed) quit(&picked.failed);

  if (picked.ok.is_some) {
    titration_Recommendation best = picked.ok.value;
    printf("Use %s, which changes from %.3f to %.3f mL, with an error of %.3f mL.\n",
           names[best.dye], best.start_ml, best.end_ml, best.error_ml);
  } else {
    puts("There's no dye to recommend.");
  }
  titration_drop_Experiment(&made.ok);
}
