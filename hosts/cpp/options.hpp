// Reads the option that both callers take before their other arguments.
#pragma once

#include <cmath>
#include <cstdlib>
#include <stdexcept>
#include <string>
#include <vector>

#include "reefcolor.h"

inline reefcolor_WhiteBalance parse_white_balance(const std::string &text) {
  const char *rest = text.c_str();
  const auto multiplier_before = [&](char separator) {
    char *end = nullptr;
    const float multiplier = std::strtof(rest, &end);
    if (*end != separator || !std::isfinite(multiplier) || multiplier <= 0) {
      throw std::runtime_error("the white balance '" + text + "' isn't three positive, finite numbers between commas");
    }

    rest = end + 1;
    return multiplier;
  };

  const float red = multiplier_before(','), green = multiplier_before(','), blue = multiplier_before('\0');
  return {red, green, blue};
}

struct CommandLine {
  // These are the defaults, apart from any white balance that was given.
  reefcolor_Settings settings;
  std::vector<std::string> paths;
};

inline CommandLine parse_command_line(int argc, char **argv) {
  reefcolor_Settings settings = reefcolor_default_settings();
  int first_path = 1;
  if (argc > 1 && std::string(argv[1]) == "--white-balance") {
    settings.white_balance = parse_white_balance(argc > 2 ? argv[2] : "");
    first_path = 3;
  }

  return {settings, std::vector<std::string>(argv + first_path, argv + argc)};
}
