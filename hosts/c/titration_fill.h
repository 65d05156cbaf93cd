// The library's header, with a way to fill arrays that survives a wrong size.
#ifndef TITRATION_FILL_H
#define TITRATION_FILL_H
#include "titration.h"

// Does what titration_Experiment_fill does, but refuses sizes that disagree however large they are.
// That function is generated, and aborts on too large a size before the library can compare them.
static inline titration_NothingOrProblem titration_fill(
    const titration_Experiment *experiment, titration_F64Slice volumes_ml,
    titration_MutableF64Slice ph, titration_MutableF64Slice shares,
    titration_MutableBoolSlice is_steep) {
  titration_NothingOrProblem checked =
    titration_Experiment_check_sizes(experiment, volumes_ml.size, ph.size, shares.size, is_steep.size);
  if (checked.kind == titration_NothingOrProblem_failed) return checked;
  return titration_Experiment_fill(experiment, volumes_ml, ph, shares, is_steep);
}

#endif
