// Puts the library's answers into words, for both callers.
#pragma once

#include <cstdio>
#include <stdexcept>
#include <string>

#include "reefcolor.h"

inline void print_channel(const char *name, const reefcolor_WaterChannel &water) {
  std::printf("%s: veil %.3f at rate %.2f, ", name, water.veil.level, water.veil.rate);
  if (water.fade_rate.is_some) {
    std::printf("fades at rate %.2f\n", water.fade_rate.value);
  } else {
    std::puts("not boosted, since its fading couldn't be measured");
  }
}

inline void print_channels(const reefcolor_Water &water) {
  print_channel("red", water.red);
  print_channel("green", water.green);
  print_channel("blue", water.blue);
}

// The outcome has to be any but `restored`.
inline const char *reason_for(const reefcolor_Outcome &outcome) {
  switch (outcome.kind) {
    case reefcolor_Outcome_too_few_pixels:
      return "too few pixels have a known distance";
    case reefcolor_Outcome_too_little_distance:
      return "the scene spans too little distance";
    case reefcolor_Outcome_too_little_signal:
      return "too little of the scene is above the noise";
    case reefcolor_Outcome_too_few_shadows:
      return "too few shadows to tell the veil from the sea floor";
    case reefcolor_Outcome_wrong_water:
      return "it's darker than the water allows";
  }

  throw std::logic_error("the library gave an unknown reason, with code " + std::to_string(outcome.kind));
}

// For a call whose arguments have been checked.
inline reefcolor_Outcome outcome_of(const reefcolor_OutcomeOrBadInput &result) {
  if (result.kind == reefcolor_OutcomeOrBadInput_failed) {
    throw std::logic_error("the library refused the call, with code " + std::to_string(result.failed));
  }

  return result.ok;
}
