// Tests the built library from C, with more inputs and more precision than the Stet tests have.
#include <math.h>
#include <pthread.h>
#include <stdio.h>
#include <stdlib.h>
#include <string.h>
#include <sys/mman.h>
#include "titration_fill.h"

#define EXPECT(condition) expect(condition, #condition, __LINE__)
#define COUNT(array) (sizeof(array) / sizeof *(array))

enum { MAX_ACIDS = 6, MAX_PKAS = 8, THREADS = 4 };

// The tolerance that README.md states. It's written out, so that it can't drift with the library's.
static const double promised = 1e-6;

// A caller may have these numbers in its tables, so a new case goes last.
_Static_assert(titration_Verdict_recommended == 0 && titration_Verdict_no_endpoint == 1 &&
                 titration_Verdict_not_steep == 2 && titration_Verdict_off_endpoint == 3,
               "a verdict's number has changed");
_Static_assert(titration_Problem_bad_sample_volume == 0 && titration_Problem_bad_pkas == 4 &&
                 titration_Problem_bad_dye == 10 && titration_Problem_looks_like_ka == 11 &&
                 titration_Problem_bad_protons_removed == 12 && titration_Problem_bad_burette_acid == 15 &&
                 titration_Problem_bad_endpoint == 16 && titration_Problem_bad_shelf_dye == 17,
               "a reason's number has changed");

static void expect(bool is_true, const char *condition, int line) {
  if (is_true) return;
  fprintf(stderr, "check.c:%d: failed: %s\n", line, condition);
  exit(1);
}

static double between(double low, double high) { return low + (high - low) * drand48(); }

// A test tries every mix of some choices by counting, with one digit of the count for each choice.
// This takes the next digit. If any is left after the last choice, every mix has been tried.
static size_t next_choice(size_t *digits, size_t options) {
  size_t choice = *digits % options;
  *digits /= options;
  return choice;
}

#define CHOOSE(digits, options) ((options)[next_choice(digits, COUNT(options))])

static titration_Experiment prepare(const titration_Setup *setup) {
  titration_ExperimentOrProblem made = titration_Experiment_new(setup);
  EXPECT(made.kind == titration_ExperimentOrProblem_ok);
  return made.ok;
}

typedef struct {
  double *ph, *shares;
  bool *is_steep;
} Results;

// A caller needn't clear its arrays, so they may hold NaNs, and bytes that aren't valid bools.
static void *garbage(size_t size) { return memset(malloc(size + 1), 0xff, size); }

static Results fill(const titration_Experiment *experiment, const double *volumes_ml, size_t count) {
  size_t cells = count * titration_Experiment_form_count(experiment);
  Results results = {
    garbage(count * sizeof(double)), garbage(cells * sizeof(double)), garbage(count),
  };
  titration_NothingOrProblem filled = titration_Experiment_fill(
    experiment, (titration_F64Slice){volumes_ml, count},
    (titration_MutableF64Slice){results.ph, count},
    (titration_MutableF64Slice){results.shares, cells},
    (titration_MutableBoolSlice){results.is_steep, count});
  EXPECT(filled.kind == titration_NothingOrProblem_ok);
  return results;
}

static void free_results(Results results) {
  free(results.ph);
  free(results.shares);
  free(results.is_steep);
}

// The positive charge less the negative, by the textbook formula.
static long double net_charge(const titration_Setup *setup, long double volume_ml, long double ph) {
  long double anions = 0, spectators = setup->flask_base;
  for (size_t i = 0; i < setup->acids.size; i++) {
    titration_Acid acid = setup->acids.data[i];
    long double term = 1, total = 1, lost = 0;
    for (size_t k = 0; k < acid.pkas.size; k++) {
      term *= powl(10, ph - acid.pkas.data[k]);
      total += term;
      lost += (k + 1) * term;
    }
    anions += acid.concentration * lost / total;
    spectators += (long double)acid.concentration * acid.protons_removed;
  }

  long double moles = (setup->base_concentration - setup->burette_acid) * volume_ml +
                      (spectators - anions) * setup->sample_ml;
  return powl(10, -ph) - powl(10, ph - 14) + moles / (setup->sample_ml + volume_ml);
}

static bool balances(const titration_Setup *setup, double volume_ml, double ph) {
  return net_charge(setup, volume_ml, ph - promised) > 0 &&
         net_charge(setup, volume_ml, ph + promised) < 0;
}

static void check_shares(titration_Acid acid, long double ph, const double *shares) {
  long double terms[MAX_PKAS + 1] = {1}, total = 1;
  for (size_t k = 0; k < acid.pkas.size; k++) {
    terms[k + 1] = terms[k] * powl(10, ph - acid.pkas.data[k]);
    total += terms[k + 1];
  }

  double sum = 0;
  for (size_t form = 0; form <= acid.pkas.size; form++) {
    EXPECT(fabsl(shares[form] - terms[form] / total) <= promised);
    sum += shares[form];
  }
  EXPECT(fabs(sum - 1) <= promised);
}

static void check_point(const titration_Setup *setup, const titration_Experiment *experiment,
                        double volume_ml) {
  Results results = fill(experiment, &volume_ml, 1);
  EXPECT(balances(setup, volume_ml, results.ph[0]));

  const double *shares = results.shares;
  for (size_t i = 0; i < setup->acids.size; i++) {
    check_shares(setup->acids.data[i], results.ph[0], shares);
    shares += setup->acids.data[i].pkas.size + 1;
  }
  free_results(results);
}

static titration_RecommendationOrNone recommend(const titration_Experiment *experiment,
                                                int64_t endpoint, const titration_Dye *shelf,
                                                size_t count) {
  titration_RecommendationOrNoneOrProblem picked =
    titration_Experiment_recommend(experiment, endpoint, (titration_DyeSlice){shelf, count});
  EXPECT(picked.kind == titration_RecommendationOrNoneOrProblem_ok);
  return picked.ok;
}

// Offers one dye for an endpoint. If it's picked, the curve must have its pHs at its volumes.
static void check_dye(const titration_Setup *setup, const titration_Experiment *experiment,
                      size_t index, titration_Dye dye) {
  titration_RecommendationOrNone picked = recommend(experiment, index, &dye, 1);
  if (!picked.is_some) return;

  titration_Endpoint endpoint = titration_Experiment_all_endpoints(experiment).data[index];
  titration_Verdict verdict = titration_Experiment_judge(experiment, &dye).ok;
  EXPECT(verdict.kind == titration_Verdict_recommended && endpoint.stretch.is_some &&
         verdict.recommended == endpoint.stretch.value);

  double start_ml = picked.value.start_ml, end_ml = picked.value.end_ml;
  EXPECT(0.95 * endpoint.volume_ml <= start_ml && start_ml <= end_ml &&
         end_ml <= 1.05 * endpoint.volume_ml);
  bool falls = setup->burette_acid != 0;
  EXPECT(balances(setup, start_ml, falls ? dye.high_ph : dye.low_ph));
  EXPECT(balances(setup, end_ml, falls ? dye.low_ph : dye.high_ph));
}

// Tries ranges that reach the edges of an endpoint's 5%, and ones that are only a few ticks wide.
static void check_dyes(const titration_Setup *setup, const titration_Experiment *experiment,
                       size_t index) {
  titration_Endpoint endpoint = titration_Experiment_all_endpoints(experiment).data[index];
  double ml = endpoint.volume_ml, volumes_ml[] = {0.95 * ml, 0.999 * ml, ml, 1.05 * ml};
  Results results = fill(experiment, volumes_ml, 4);
  for (int i = 0; i < 4; i++) {
    double ph = results.ph[i];
    check_dye(setup, experiment, index, (titration_Dye){fmin(ph, endpoint.ph), fmax(ph, endpoint.ph)});
    check_dye(setup, experiment, index, (titration_Dye){ph - 1.5e-9, ph + 1.5e-9});
  }
  free_results(results);
}

// The endpoints are where rounding matters most.
static void check_curve(const titration_Setup *setup) {
  titration_Experiment experiment = prepare(setup);
  check_point(setup, &experiment, 0);
  check_point(setup, &experiment, 1e300);

  titration_EndpointSlice endpoints = titration_Experiment_all_endpoints(&experiment);
  for (size_t i = 0; i < endpoints.size; i++) {
    EXPECT(endpoints.data[i].volume_ml >= (i == 0 ? 0 : endpoints.data[i - 1].volume_ml));
    check_point(setup, &experiment, endpoints.data[i].volume_ml);
    check_point(setup, &experiment, endpoints.data[i].volume_ml * between(0, 2));
    check_dyes(setup, &experiment, i);
  }

  titration_StretchSlice stretches = titration_Experiment_steep_stretches(&experiment);
  for (size_t i = 0; i < stretches.size; i++) {
    titration_Stretch stretch = stretches.data[i];
    EXPECT(0 <= stretch.start_ml && stretch.start_ml <= stretch.end_ml && isfinite(stretch.end_ml));
    bool falls = setup->burette_acid != 0;
    EXPECT(i == 0 || (falls ? stretches.data[i - 1].low_ph > stretch.high_ph
                            : stretches.data[i - 1].high_ph < stretch.low_ph));
    EXPECT(i == 0 || stretches.data[i - 1].end_ml < stretch.start_ml);
    EXPECT(balances(setup, stretch.start_ml, falls ? stretch.high_ph : stretch.low_ph));
    EXPECT(balances(setup, stretch.end_ml, falls ? stretch.low_ph : stretch.high_ph));
  }
  titration_drop_Experiment(&experiment);
}

// Whether the flask begins more than `leeway` beyond the pH of the burette's liquid alone.
static bool is_beyond_burette(const titration_Setup *setup, long double leeway) {
  long double strength = setup->base_concentration + setup->burette_acid;
  long double from_neutral = log10l(strength / 2 + sqrtl(strength * strength / 4 + 1e-14L)) + 7;
  int direction = setup->burette_acid == 0 ? 1 : -1;
  return direction * net_charge(setup, 0, 7 + direction * (from_neutral + leeway)) > 0;
}

// Tries a flask against each liquid. It may only be refused if its pH would run backward.
static void check_both_liquids(titration_Setup setup, double strength) {
  for (int has_acid = 0; has_acid < 2; has_acid++) {
    setup.base_concentration = has_acid ? 0 : strength;
    setup.burette_acid = has_acid ? strength : 0;
    titration_ExperimentOrProblem made = titration_Experiment_new(&setup);
    if (made.kind == titration_ExperimentOrProblem_failed) {
      EXPECT(made.failed.kind == titration_Problem_runs_backward && is_beyond_burette(&setup, 0));
    } else {
      titration_drop_Experiment(&made.ok);
      EXPECT(!is_beyond_burette(&setup, promised));
      check_curve(&setup);
    }
  }
}

static bool is_refused_as_ka(const titration_Setup *setup, int64_t acid) {
  titration_ExperimentOrProblem made = titration_Experiment_new(setup);
  return made.kind == titration_ExperimentOrProblem_failed &&
         made.failed.kind == titration_Problem_looks_like_ka && made.failed.looks_like_ka == acid;
}

// Draws one of `count` free acids, which have at most `strongest` mol/L of protons between them.
// It keeps its pKas in `pkas`, and each is at most `widest_gap` above the one before.
static titration_Acid draw_acid(double *pkas, double widest_gap, size_t count, double strongest,
                                double decades) {
  size_t protons = 1 + lrand48() % MAX_PKAS;
  double pka = between(-15, 10), spread = between(0, widest_gap);
  for (size_t k = 0; k < protons; k++) pkas[k] = pka += between(0, spread);
  return (titration_Acid){
    .concentration = strongest * pow(10, -between(0, decades)) / (count * protons),
    .pkas = {pkas, protons},
  };
}

// Tries mixtures whose numbers span this many powers of ten, down from the strongest allowed.
static void test_random_mixtures(double decades) {
  for (int round = 0; round < 150; round++) {
    double pkas[MAX_ACIDS][MAX_PKAS];
    titration_Acid acids[MAX_ACIDS];
    size_t count = 1 + lrand48() % MAX_ACIDS;
    for (size_t i = 0; i < count; i++) acids[i] = draw_acid(pkas[i], 12, count, 100, decades);

    titration_Setup setup = {.acids = {acids, count}};
    setup.sample_ml = pow(10, between(-decades, decades));
    setup.base_concentration = 100 * pow(10, -between(0, decades));
    setup.steep_slope = pow(10, between(-decades, decades));

    // A pKa that falls where Kas do must be refused. The mixture is then checked with 0 in its place.
    for (size_t i = 0; i < count; i++) {
      for (size_t k = 0; k < acids[i].pkas.size; k++) {
        if (pkas[i][k] <= 0 || pkas[i][k] >= 0.01) continue;
        EXPECT(is_refused_as_ka(&setup, i));
        pkas[i][k] = 0;
      }
    }
    check_curve(&setup);
  }
}

// Tries salts, and then the same flasks as free acids and strong base. Both must balance the charges
// within the tolerance. Most have whole protons removed, since rounding matters most with no buffer.
static void test_random_salts(double decades) {
  for (int round = 0; round < 50; round++) {
    double pkas[MAX_ACIDS][MAX_PKAS], gone = 0;
    titration_Acid acids[MAX_ACIDS];
    size_t count = 1 + lrand48() % MAX_ACIDS;
    for (size_t i = 0; i < count; i++) {
      acids[i] = draw_acid(pkas[i], 24, count, 49, decades);
      size_t protons = acids[i].pkas.size;
      for (size_t k = 0; k < protons; k++) pkas[i][k] = floor(10 * pkas[i][k]) / 10;
      acids[i].protons_removed = lrand48() % 4 ? lrand48() % (protons + 1) : between(0, protons);
      gone += acids[i].concentration * acids[i].protons_removed;
    }

    titration_Setup setup = {.acids = {acids, count}};
    setup.sample_ml = pow(10, between(-decades, decades));
    setup.steep_slope = pow(10, between(-decades, decades));
    setup.flask_base = round % 2 ? 0 : pow(10, -between(0, decades));
    double strength = 100 * pow(10, -between(0, decades));
    check_both_liquids(setup, strength);

    for (size_t i = 0; i < count; i++) acids[i].protons_removed = 0;
    setup.flask_base += gone;
    check_both_liquids(setup, strength);
  }
}

// Random mixtures never land on a limit itself, so this tries each combination of them.
static void test_the_limits(void) {
  const double scales[] = {1e-100, 1e100}, bases[] = {1e-100, 100};
  const double concentrations[] = {5e-324, 100}, pkas[] = {-300, 4.76, 7, 300};
  for (size_t mix = 0;; mix++) {
    size_t digits = mix;
    titration_Acid acid = {.concentration = CHOOSE(&digits, concentrations)};
    acid.pkas = (titration_F64Slice){&CHOOSE(&digits, pkas), 1};
    titration_Setup setup = {.acids = {&acid, 1}};
    setup.sample_ml = CHOOSE(&digits, scales);
    setup.base_concentration = CHOOSE(&digits, bases);
    setup.steep_slope = CHOOSE(&digits, scales);
    if (digits > 0) break;

    check_curve(&setup);
  }
}

static void test_the_limits_of_salts(void) {
  const double scales[] = {1e-100, 1e100}, strengths[] = {1e-100, 100};
  const double concentrations[] = {5e-324, 50}, pkas[] = {-300, -7, 7, 300};
  for (size_t mix = 0;; mix++) {
    size_t digits = mix;
    titration_Acid acid = {.concentration = CHOOSE(&digits, concentrations)};
    acid.pkas = (titration_F64Slice){&CHOOSE(&digits, pkas), 1};
    titration_Setup setup = {.acids = {&acid, 1}};
    setup.sample_ml = CHOOSE(&digits, scales);
    setup.steep_slope = CHOOSE(&digits, scales);
    double strength = CHOOSE(&digits, strengths);
    bool is_by_base = next_choice(&digits, 2);
    if (digits > 0) break;

    acid.protons_removed = is_by_base ? 0 : 1;
    setup.flask_base = is_by_base ? acid.concentration : 0;
    check_both_liquids(setup, strength);
  }
}

static const double acetic_pka = 4.76;
static const titration_Acid acetic = {.concentration = 0.1, .pkas = {&acetic_pka, 1}};
static const titration_Setup vinegar = {
  .acids = {&acetic, 1}, .sample_ml = 25, .base_concentration = 0.1, .steep_slope = 0.5,
};

static const double phosphoric_pkas[] = {2.15, 7.20, 12.35};
static const titration_Acid phosphoric_acid = {.concentration = 0.1, .pkas = {phosphoric_pkas, 3}};
static const titration_Setup phosphoric = {
  .acids = {&phosphoric_acid, 1}, .sample_ml = 25, .base_concentration = 0.1, .steep_slope = 0.5,
};

static const titration_Setup water = {
  .acids = {NULL, 0}, .sample_ml = 25, .base_concentration = 0.1, .steep_slope = 0.5,
};

static void *fill_both_ways(void *experiment) {
  size_t half = 125000, count = 2 * half;
  double *volumes_ml = malloc(count * sizeof(double));
  for (size_t i = 0; i < half; i++) volumes_ml[i] = volumes_ml[count - 1 - i] = 50.0 * i / half;

  Results results = fill(experiment, volumes_ml, count);
  for (size_t i = 0; i < half; i++) {
    size_t twin = count - 1 - i;
    EXPECT(results.ph[i] <= results.ph[i + 1]);
    EXPECT(results.ph[i] == results.ph[twin] && results.is_steep[i] == results.is_steep[twin]);
    EXPECT(memcmp(&results.shares[2 * i], &results.shares[2 * twin], 2 * sizeof(double)) == 0);
  }
  free_results(results);
  free(volumes_ml);
  return NULL;
}

static void test_on_threads(void *(*work)(void *experiment)) {
  titration_Experiment experiment = prepare(&vinegar);
  pthread_t threads[THREADS];
  for (int i = 0; i < THREADS; i++) {
    EXPECT(pthread_create(&threads[i], NULL, work, &experiment) == 0);
  }
  for (int i = 0; i < THREADS; i++) pthread_join(threads[i], NULL);
  titration_drop_Experiment(&experiment);
}

static void test_empty_arrays_may_be_null(void) {
  titration_Experiment experiment = prepare(&water);
  free_results(fill(&experiment, NULL, 0));
  titration_drop_Experiment(&experiment);

  experiment = prepare(&vinegar);
  EXPECT(!recommend(&experiment, 0, NULL, 0).is_some);
  titration_drop_Experiment(&experiment);
}

static void test_an_experiment_keeps_no_pointer_into_its_setup(void) {
  double pka = acetic_pka;
  titration_Acid acid = {.concentration = 0.1, .pkas = {&pka, 1}};
  titration_Setup setup = vinegar;
  setup.acids.data = &acid;
  titration_Experiment experiment = prepare(&setup);
  memset(&setup, 0xff, sizeof setup);
  memset(&acid, 0xff, sizeof acid);
  memset(&pka, 0xff, sizeof pka);

  Results results = fill(&experiment, &(double){12.5}, 1);
  EXPECT(fabs(results.ph[0] - 4.7605) < 5e-5);
  free_results(results);

  titration_EndpointSlice endpoints = titration_Experiment_all_endpoints(&experiment);
  EXPECT(endpoints.size == 1 && endpoints.data[0].volume_ml == 25 && endpoints.data[0].pka == 4.76);
  titration_drop_Experiment(&experiment);
}

enum { SHELF = 1000000, BEST = 765432 };

// All of these dyes suit acetic acid, and the best is the one that's nearest to pH 8.73.
static void *pick_from_a_huge_shelf(void *experiment) {
  titration_Dye *shelf = malloc(SHELF * sizeof *shelf);
  for (int i = 0; i < SHELF; i++) shelf[i] = (titration_Dye){8.7, 9 + 1e-6 * abs(i - BEST)};

  titration_RecommendationOrNone picked = recommend(experiment, 0, shelf, SHELF);
  EXPECT(picked.is_some && picked.value.dye == BEST && fabs(picked.value.error_ml - 0.0036) < 5e-5);
  free(shelf);
  return NULL;
}

static bool says(const titration_Problem *problem, const char *expected) {
  titration_Text message = titration_Problem_message(problem);
  bool is_same = message.size == strlen(expected) && memcmp(message.data, expected, message.size) == 0;
  titration_drop_Text(&message);
  return is_same;
}

// Whether a refusal comes out as these words, when it's printed as an ordinary string. This tries
// each size of room, in memory that's full of digits. One that's too small must get an empty string.
static bool prints(const titration_Problem *problem, const char *expected) {
  size_t needed = strlen(expected) + 1;
  EXPECT(needed <= titration_message_room);
  EXPECT(titration_Problem_write_message(problem, (titration_MutableBytes){NULL, 0}) == (int64_t)needed);

  for (size_t size = 0; size <= titration_message_room; size++) {
    char memory[1 + titration_message_room + 1], *room = memory + 1;
    memset(memory, '0', sizeof memory);
    titration_Problem_write_message(problem, (titration_MutableBytes){(uint8_t *)room, size});
    EXPECT(memory[0] == '0');
    for (size_t i = size; i <= titration_message_room; i++) EXPECT(room[i] == '0');
    if (size > 0 && strcmp(room, size >= needed ? expected : "") != 0) return false;
  }
  return true;
}

// Tries each reason, with the shortest and the longest numbers that it can hold.
static void test_every_refusal_prints_its_own_words(void) {
  const int64_t numbers[] = {0, 1, 2, 65, 1ll << 56, INT64_MIN, -1};
  for (int kind = 0; kind <= titration_Problem_bad_shelf_dye; kind++) {
    bool holds_any_size =
      titration_Problem_wrong_ph_size <= kind && kind <= titration_Problem_wrong_is_steep_size;
    for (size_t i = 0; i < COUNT(numbers); i++) {
      if (numbers[i] < 0 && !holds_any_size) continue;

      // Every reason's number is in the same place.
      titration_Problem problem = {.kind = kind, .wrong_ph_size = numbers[i]};
      titration_Text message = titration_Problem_message(&problem);
      char *words = strndup(message.data, message.size);
      EXPECT(strlen(words) == message.size && prints(&problem, words));
      free(words);
      titration_drop_Text(&message);
    }
  }
}

static void test_a_refusal_prints_with_the_right_number(void) {
  titration_Experiment experiment = prepare(&phosphoric);

  titration_RecommendationOrNoneOrProblem picked =
    titration_Experiment_recommend(&experiment, 3, (titration_DyeSlice){NULL, 0});
  EXPECT(picked.kind == titration_RecommendationOrNoneOrProblem_failed);
  EXPECT(prints(&picked.failed, "endpoint must be from 0 to 2"));

  double volumes_ml[65] = {0}, ph[64], shares[65 * 4];
  bool is_steep[65];
  titration_NothingOrProblem filled = titration_fill(
    &experiment, (titration_F64Slice){volumes_ml, 65}, (titration_MutableF64Slice){ph, 64},
    (titration_MutableF64Slice){shares, 65 * 4}, (titration_MutableBoolSlice){is_steep, 65});
  EXPECT(filled.kind == titration_NothingOrProblem_failed);
  EXPECT(prints(&filled.failed, "ph must have a size of 65"));
  titration_drop_Experiment(&experiment);
}

static void test_a_refusal_names_the_acid(void) {
  titration_Acid acids[] = {acetic, {.concentration = NAN, .pkas = acetic.pkas}};
  titration_Setup setup = vinegar;
  setup.acids = (titration_AcidSlice){acids, 2};
  titration_ExperimentOrProblem made = titration_Experiment_new(&setup);
  EXPECT(made.kind == titration_ExperimentOrProblem_failed);
  EXPECT(says(&made.failed, "acids[1].concentration must be finite, and 0 or more"));

  acids[1] = (titration_Acid){.concentration = 0.1, .pkas = {&(double){1.8e-5}, 1}};
  EXPECT(is_refused_as_ka(&setup, 1));

  acids[1] = (titration_Acid){.concentration = 0.1, .pkas = acetic.pkas, .protons_removed = 1.1};
  made = titration_Experiment_new(&setup);
  EXPECT(made.kind == titration_ExperimentOrProblem_failed && made.failed.bad_protons_removed == 1);
  EXPECT(says(&made.failed, "acids[1].protons_removed must be from 0 to its number of pKas"));
}

static void test_a_refusal_names_the_endpoint_or_the_dye(void) {
  titration_Experiment experiment = prepare(&vinegar);
  titration_Dye dyes[] = {{8.2, 10.0}, {10.0, 8.2}, {NAN, 9.0}};
  titration_DyeSlice shelf = {dyes, 3};
  const int64_t indexes[] = {1, -1, INT64_MIN, INT64_MAX};
  titration_RecommendationOrNoneOrProblem picked;
  for (int i = 0; i < 4; i++) {
    picked = titration_Experiment_recommend(&experiment, indexes[i], shelf);
    EXPECT(picked.kind == titration_RecommendationOrNoneOrProblem_failed);
    EXPECT(says(&picked.failed, "endpoint must be 0, since there's only one"));
  }

  picked = titration_Experiment_recommend(&experiment, 0, shelf);
  EXPECT(picked.kind == titration_RecommendationOrNoneOrProblem_failed);
  EXPECT(picked.failed.kind == titration_Problem_bad_shelf_dye && picked.failed.bad_shelf_dye == 1);
  titration_drop_Experiment(&experiment);
}

enum { POINTS = 65, CELLS = 4 * POINTS };

// The demo's arrays for phosphoric acid, side by side, so that too large a size reaches the next.
typedef struct {
  double volumes_ml[POINTS], ph[POINTS], shares[CELLS];
  bool is_steep[POINTS];
} Arrays;

// Sets the volumes, and gives every other byte a value that would show if it were overwritten.
static void set_out(Arrays *arrays) {
  memset(arrays, 0xab, sizeof *arrays);
  for (int i = 0; i < POINTS; i++) arrays->volumes_ml[i] = i * 1.25;
}

static bool are_untouched(const Arrays *arrays) {
  Arrays before;
  set_out(&before);
  return memcmp(&before, arrays, sizeof before) == 0;
}

static void test_a_refused_fill_leaves_every_byte(void) {
  titration_Experiment experiment = prepare(&vinegar);
  Arrays arrays;
  set_out(&arrays);

  double volumes_ml[] = {1, NAN};
  titration_NothingOrProblem filled = titration_Experiment_fill(
    &experiment, (titration_F64Slice){volumes_ml, 2}, (titration_MutableF64Slice){arrays.ph, 2},
    (titration_MutableF64Slice){arrays.shares, 4},
    (titration_MutableBoolSlice){arrays.is_steep, 2});
  EXPECT(filled.kind == titration_NothingOrProblem_failed);
  EXPECT(filled.failed.kind == titration_Problem_bad_volume && filled.failed.bad_volume == 1);
  EXPECT(are_untouched(&arrays));
  titration_drop_Experiment(&experiment);
}

enum { UNTOUCHABLE_BYTES = 4096 * sizeof(double) };

// Returns memory that can't be read or written, so that touching a single item ends the test.
static double *map_untouchable(void) {
  double *memory = mmap(NULL, UNTOUCHABLE_BYTES, PROT_NONE, MAP_PRIVATE | MAP_ANONYMOUS, -1, 0);
  EXPECT(memory != MAP_FAILED);
  return memory;
}

// When sizes disagree, any of them may be larger than its array. So this tries each mix of sizes on
// memory that can't be touched.
static void test_sizes_that_disagree_touch_no_array(void) {
  enum { ROOM = UNTOUCHABLE_BYTES / sizeof(double) / 4 };
  const size_t sizes[] = {0, 3, 4, 6, 48};
  double *memory = map_untouchable();

  titration_Experiment experiment = prepare(&vinegar);
  for (size_t mix = 0;; mix++) {
    size_t digits = mix;
    titration_F64Slice volumes_ml = {memory, CHOOSE(&digits, sizes)};
    titration_MutableF64Slice ph = {memory + ROOM, CHOOSE(&digits, sizes)};
    titration_MutableF64Slice shares = {memory + 2 * ROOM, CHOOSE(&digits, sizes)};
    titration_MutableBoolSlice is_steep = {(bool *)(memory + 3 * ROOM), CHOOSE(&digits, sizes)};
    if (digits > 0) break;

    size_t count = volumes_ml.size;
    if (ph.size == count && shares.size == 2 * count && is_steep.size == count) continue;

    titration_NothingOrProblem filled =
      titration_Experiment_fill(&experiment, volumes_ml, ph, shares, is_steep);
    EXPECT(filled.kind == titration_NothingOrProblem_failed);
    EXPECT(filled.failed.kind == (ph.size != count           ? titration_Problem_wrong_ph_size
                                  : shares.size != 2 * count ? titration_Problem_wrong_shares_size
                                                             : titration_Problem_wrong_is_steep_size));
  }
  titration_drop_Experiment(&experiment);
  munmap(memory, UNTOUCHABLE_BYTES);
}

// Unless these sizes agree, expects the first wrong one to be named, with the size that it needs.
static void check_sizes(const titration_Experiment *experiment, titration_F64Slice volumes_ml,
                        titration_MutableF64Slice ph, titration_MutableF64Slice shares,
                        titration_MutableBoolSlice is_steep) {
  unsigned __int128 count = volumes_ml.size;
  const struct { const char *name; int kind; size_t size; unsigned __int128 needed; } arrays[] = {
    {"ph", titration_Problem_wrong_ph_size, ph.size, count},
    {"shares", titration_Problem_wrong_shares_size, shares.size,
     count * titration_Experiment_form_count(experiment)},
    {"is_steep", titration_Problem_wrong_is_steep_size, is_steep.size, count},
  };
  int at = 0;
  while (at < 3 && arrays[at].size == arrays[at].needed) at++;
  if (at == 3) return;

  char expected[80];
  snprintf(expected, sizeof expected, "%s must have a size of %zu", arrays[at].name,
           arrays[at].needed < SIZE_MAX ? (size_t)arrays[at].needed : SIZE_MAX);
  titration_NothingOrProblem filled = titration_fill(experiment, volumes_ml, ph, shares, is_steep);
  EXPECT(filled.kind == titration_NothingOrProblem_failed);
  EXPECT(filled.failed.kind == arrays[at].kind && says(&filled.failed, expected));
}

// The arrays lie in every order, side by side or on top of each other, in memory that can't be
// touched. Some of the sizes wrap around when they're multiplied by the forms or by an item's bytes.
static void test_sizes_that_disagree_are_refused_however_large(const titration_Setup *setup) {
  enum { PLACES = 4, ROOM = 4 };
  const size_t sizes[] = {
    0, 2, 4, 8, 520, 1ull << 56, (1ull << 56) + 1, 1ull << 62, 1ull << 63, (1ull << 63) + 2,
    SIZE_MAX - 1, SIZE_MAX,
  };
  double *memory = map_untouchable();

  titration_Experiment experiment = prepare(setup);
  for (size_t mix = 0;; mix++) {
    size_t digits = mix, size[4];
    double *at[4];
    for (int k = 0; k < 4; k++) {
      at[k] = memory + next_choice(&digits, PLACES) * ROOM;
      size[k] = CHOOSE(&digits, sizes);
    }
    if (digits > 0) break;

    check_sizes(&experiment, (titration_F64Slice){at[0], size[0]},
                (titration_MutableF64Slice){at[1], size[1]},
                (titration_MutableF64Slice){at[2], size[2]},
                (titration_MutableBoolSlice){(bool *)at[3], size[3]});
  }
  titration_drop_Experiment(&experiment);
  munmap(memory, UNTOUCHABLE_BYTES);
}

static void test_a_lecture_goes_on_after_a_wrong_size(void) {
  titration_Experiment experiment = prepare(&phosphoric);
  Arrays arrays;
  set_out(&arrays);

  const struct { size_t volumes, ph, shares; const char *refusal; } calls[] = {
    {POINTS, 67, CELLS, "ph must have a size of 65"},
    {POINTS, 520, CELLS, "ph must have a size of 65"},
    {POINTS, SIZE_MAX, CELLS, "ph must have a size of 65"},
    {POINTS, POINTS, 2080, "shares must have a size of 260"},
    {520, POINTS, CELLS, "ph must have a size of 520"},
    {POINTS, POINTS, CELLS, NULL},
  };
  for (size_t i = 0; i < COUNT(calls); i++) {
    EXPECT(are_untouched(&arrays));
    titration_NothingOrProblem filled = titration_fill(
      &experiment, (titration_F64Slice){arrays.volumes_ml, calls[i].volumes},
      (titration_MutableF64Slice){arrays.ph, calls[i].ph},
      (titration_MutableF64Slice){arrays.shares, calls[i].shares},
      (titration_MutableBoolSlice){arrays.is_steep, POINTS});
    EXPECT((filled.kind == titration_NothingOrProblem_ok) == (calls[i].refusal == NULL));
    if (calls[i].refusal) EXPECT(says(&filled.failed, calls[i].refusal));
  }
  for (int i = 0; i < POINTS; i++) EXPECT(balances(&phosphoric, arrays.volumes_ml[i], arrays.ph[i]));
  titration_drop_Experiment(&experiment);
}

// A caller that doesn't use titration_fill has this call stopped by the generated header.
static void test_a_size_that_reaches_the_next_array_can_be_survived(void) {
  titration_Experiment experiment = prepare(&phosphoric);
  Arrays arrays;
  set_out(&arrays);

  titration_TryStatus status = titration_TRY(NULL, titration_Experiment_fill(
    &experiment, (titration_F64Slice){arrays.volumes_ml, POINTS},
    (titration_MutableF64Slice){arrays.ph, POINTS + 1},
    (titration_MutableF64Slice){arrays.shares, CELLS},
    (titration_MutableBoolSlice){arrays.is_steep, POINTS}));
  EXPECT(status != titration_RETURNED && strstr(titration_stopped(), "overlaps") != NULL);
  EXPECT(are_untouched(&arrays));

  check_point(&phosphoric, &experiment, 25);
  titration_drop_Experiment(&experiment);
}

int main(void) {
  EXPECT(titration_tolerance == promised);
  srand48(1);
  test_random_mixtures(0.1);
  test_random_mixtures(8);
  test_random_mixtures(100);
  test_random_salts(0.1);
  test_random_salts(8);
  test_random_salts(100);
  test_the_limits();
  test_the_limits_of_salts();
  test_on_threads(fill_both_ways);
  test_on_threads(pick_from_a_huge_shelf);
  test_empty_arrays_may_be_null();
  test_an_experiment_keeps_no_pointer_into_its_setup();
  test_every_refusal_prints_its_own_words();
  test_a_refusal_prints_with_the_right_number();
  test_a_refusal_names_the_acid();
  test_a_refusal_names_the_endpoint_or_the_dye();
  test_a_refused_fill_leaves_every_byte();
  test_sizes_that_disagree_touch_no_array();
  test_sizes_that_disagree_are_refused_however_large(&vinegar);
  test_sizes_that_disagree_are_refused_however_large(&water);
  test_a_lecture_goes_on_after_a_wrong_size();
  test_a_size_that_reaches_the_next_array_can_be_survived();
}
