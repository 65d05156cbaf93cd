// A small caller: titrates phosphoric acid with sodium hydroxide, and then sodium carbonate with
// hydrochloric acid, and draws the results as text.
#include <stdio.h>
#include <stdlib.h>
#include "titration_fill.h"

enum { POINTS = 65, MAX_FORMS = 4, DYES = 5, POINTS_PER_LABEL = 8 };

typedef struct {
  const char *title;
  titration_Setup setup;
  double ml_per_point;
  const char *form_names[MAX_FORMS];
} Demonstration;

static const char *const dye_names[DYES] = {
  "methyl orange", "bromocresol green", "bromothymol blue", "phenolphthalein", "thymolphthalein",
};
static const titration_Dye dyes[DYES] = {
  {.low_ph = 3.1, .high_ph = 4.4},
  {.low_ph = 3.8, .high_ph = 5.4},
  {.low_ph = 6.0, .high_ph = 7.6},
  {.low_ph = 8.2, .high_ph = 10.0},
  {.low_ph = 9.3, .high_ph = 10.5},
};

static void quit(const titration_Problem *problem) {
  char words[titration_message_room];
  titration_Problem_write_message(problem, (titration_MutableBytes){(uint8_t *)words, sizeof words});
  fprintf(stderr, "%s\n", words);
  exit(1);
}

static void draw_curve(const double *volumes_ml, const double *ph, const bool *is_steep) {
  puts("pH   (# is steep)");
  for (int level = 12; level >= 1; level--) {
    printf("%2d |", level);
    for (int i = 0; i < POINTS; i++) {
      bool is_here = level - 0.5 <= ph[i] && ph[i] < level + 0.5;
      putchar(!is_here ? ' ' : is_steep[i] ? '#' : '.');
    }
    putchar('\n');
  }

  printf("mL  ");
  for (int i = 0; i < POINTS; i += POINTS_PER_LABEL) printf("%-*g", POINTS_PER_LABEL, volumes_ml[i]);
  putchar('\n');
}

static void print_makeup(const char *const *form_names, int forms, const double *volumes_ml,
                         const double *ph, const double *shares) {
  printf("\n  mL     pH");
  for (int form = 0; form < forms; form++) printf("%9s", form_names[form]);
  putchar('\n');

  for (int i = 0; i < POINTS; i += POINTS_PER_LABEL) {
    printf("%4g %6.2f", volumes_ml[i], ph[i]);
    for (int form = 0; form < forms; form++) printf("%8.1f%%", 100 * shares[i * forms + form]);
    putchar('\n');
  }
}

static void print_stretch(const titration_Experiment *experiment, int64_t index) {
  titration_Stretch stretch = titration_Experiment_steep_stretches(experiment).data[index];
  printf("%.2f to %.2f mL, pH %.2f to %.2f\n", stretch.start_ml, stretch.end_ml, stretch.low_ph,
         stretch.high_ph);
}

static void print_endpoints(const titration_Experiment *experiment) {
  puts("\nEndpoints");
  titration_EndpointSlice endpoints = titration_Experiment_all_endpoints(experiment);
  for (size_t i = 0; i < endpoints.size; i++) {
    titration_Endpoint endpoint = endpoints.data[i];
    printf("  %g mL, pH %5.2f: ", endpoint.volume_ml, endpoint.ph);
    if (endpoint.stretch.is_some) {
      printf("steep from ");
      print_stretch(experiment, endpoint.stretch.value);
    } else {
      puts("can't be seen");
    }
  }
}

static void print_dyes(const titration_Experiment *experiment) {
  puts("\nDyes");
  for (int i = 0; i < DYES; i++) {
    titration_VerdictOrProblem judged = titration_Experiment_judge(experiment, &dyes[i]);
    if (judged.kind == titration_VerdictOrProblem_failed) quit(&judged.failed);

    printf("  %-18s ", dye_names[i]);
    if (judged.ok.kind == titration_Verdict_recommended) {
      printf("recommended, within ");
      print_stretch(experiment, judged.ok.recommended);
    } else if (judged.ok.kind == titration_Verdict_off_endpoint) {
      puts("changes in a steep stretch, but not within 5% of an endpoint");
    } else if (judged.ok.kind == titration_Verdict_no_endpoint) {
      puts("changes sharply, but not at an endpoint");
    } else {
      puts("doesn't change sharply");
    }
  }
}

static void show(const Demonstration *demonstration) {
  titration_ExperimentOrProblem made = titration_Experiment_new(&demonstration->setup);
  if (made.kind == titration_ExperimentOrProblem_failed) quit(&made.failed);

  int forms = titration_Experiment_form_count(&made.ok);
  double volumes_ml[POINTS], ph[POINTS], shares[POINTS * MAX_FORMS];
  bool is_steep[POINTS];
  for (int i = 0; i < POINTS; i++) volumes_ml[i] = i * demonstration->ml_per_point;

  titration_NothingOrProblem filled = titration_fill(
    &made.ok, (titration_F64Slice){volumes_ml, POINTS}, (titration_MutableF64Slice){ph, POINTS},
    (titration_MutableF64Slice){shares, POINTS * forms},
    (titration_MutableBoolSlice){is_steep, POINTS});
  if (filled.kind == titration_NothingOrProblem_failed) quit(&filled.failed);

  printf("%s\n\n", demonstration->title);
  draw_curve(volumes_ml, ph, is_steep);
  print_makeup(demonstration->form_names, forms, volumes_ml, ph, shares);
  print_endpoints(&made.ok);
  print_dyes(&made.ok);
  titration_drop_Experiment(&made.ok);
}

int main(void) {
  double phosphoric_pkas[] = {2.15, 7.20, 12.35};
  titration_Acid phosphoric = {.concentration = 0.1, .pkas = {phosphoric_pkas, 3}};
  show(&(Demonstration){
    .title = "25 mL of 0.1 M phosphoric acid, titrated with 0.1 M sodium hydroxide",
    .setup = {.acids = {&phosphoric, 1}, .sample_ml = 25, .base_concentration = 0.1, .steep_slope = 0.5},
    .ml_per_point = 1.25,
    .form_names = {"H3PO4", "H2PO4-", "HPO4 2-", "PO4 3-"},
  });
  putchar('\n');

  double carbonic_pkas[] = {6.35, 10.33};
  titration_Acid soda = {.concentration = 0.05, .pkas = {carbonic_pkas, 2}, .protons_removed = 2};
  show(&(Demonstration){
    .title = "25 mL of 0.05 M sodium carbonate, titrated with 0.1 M hydrochloric acid",
    .setup = {.acids = {&soda, 1}, .sample_ml = 25, .burette_acid = 0.1, .steep_slope = 0.5},
    .ml_per_point = 0.625,
    .form_names = {"H2CO3", "HCO3-", "CO3 2-"},
  });
}
