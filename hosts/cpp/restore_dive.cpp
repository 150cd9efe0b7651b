// A small caller, which restores all of a dive's photographs for one water, with the default settings
// and any white balance. It reads each picture twice, so that it holds only one at a time, and has seen
// them all before it writes.
#include <unistd.h>

#include <cmath>
#include <cstdio>

#include "files_in_use.hpp"
#include "options.hpp"
#include "picture_files.hpp"
#include "reefcolor.h"
#include "reports.hpp"

namespace {

// One line of the list.
struct Shot {
  size_t line_number;
  std::string photo, map;
  float exposure;
  std::string restored, mask;
};

// Runs `step`, and adds the line's number to any error.
template <typename Step>
void at_line(size_t line_number, Step step) {
  try {
    step();
  } catch (const std::exception &error) {
    throw std::runtime_error("line " + std::to_string(line_number) + ": " + error.what());
  }
}

Shot parse_line(size_t line_number, const std::string &line) {
  std::vector<std::string> fields(1);
  for (char c : line) {
    // A name would silently end there.
    if (c == '\0') throw std::runtime_error("it has a zero byte");
    if (c == '\t') {
      fields.emplace_back();
    } else {
      fields.back() += c;
    }
  }

  if (fields.size() != 5 || std::count(fields.begin(), fields.end(), "") > 0) {
    throw std::runtime_error("expected a photograph, a map, an exposure, a restored picture and a mask, between tabs");
  }

  char *end = nullptr;
  const float exposure = std::strtof(fields[2].c_str(), &end);
  if (*end != '\0' || !std::isfinite(exposure) || exposure <= 0) {
    throw std::runtime_error("the exposure " + fields[2] + " isn't a positive, finite number");
  }

  return {line_number, fields[0], fields[1], exposure, fields[3], fields[4]};
}

std::vector<Shot> read_list(const std::string &path) {
  std::ifstream file(path);
  if (!file) throw std::runtime_error("can't open " + path);

  std::vector<Shot> shots;
  std::string line;
  for (size_t number = 1; std::getline(file, line); number++) {
    if (!line.empty() && line.back() == '\r') line.pop_back();
    if (!line.empty()) at_line(number, [&] { shots.push_back(parse_line(number, line)); });
  }

  if (file.bad()) throw std::runtime_error("can't read " + path);
  return shots;
}

bool can_write(const std::string &path) {
  namespace fs = std::filesystem;
  const fs::path destination = destination_of(path);
  if (fs::exists(destination)) return !fs::is_directory(destination) && access(destination.c_str(), W_OK) == 0;

  const fs::path folder = destination.parent_path();
  return fs::is_directory(folder) && access(folder.c_str(), W_OK | X_OK) == 0;
}

void check_outputs(const std::string &list_path, const std::vector<Shot> &shots) {
  FilesInUse files;
  files.add_input(list_path);
  for (const Shot &shot : shots) {
    at_line(shot.line_number, [&] {
      for (const std::string &path : {shot.photo, shot.map}) files.add_input(path);
    });
  }

  for (const Shot &shot : shots) {
    at_line(shot.line_number, [&] {
      for (const std::string &path : {shot.restored, shot.mask}) {
        files.add_output(path);
        if (!can_write(path)) throw std::runtime_error("can't write " + path);
      }
    });
  }
}

std::optional<reefcolor_Measurement> measure(const Shot &shot, const reefcolor_Settings &settings) {
  const auto [photo, distances] = read_mapped_photo(shot.photo, shot.map);
  const reefcolor_Outcome outcome = outcome_of(reefcolor_measure(
      {photo.pixels.data(), photo.pixels.size()}, {distances.pixels.data(), distances.pixels.size()}, &settings));
  if (outcome.kind != reefcolor_Outcome_restored) {
    std::printf("%s: not measured: %s\n", shot.photo.c_str(), reason_for(outcome));
    return std::nullopt;
  }

  // A refusal of the whole dive wouldn't say which line is at fault.
  const reefcolor_Measurement found{outcome.restored, shot.exposure}, alone[] = {found, found, found};
  if (reefcolor_combine({alone, 3}).kind == reefcolor_WaterOrBadInput_failed) {
    throw std::runtime_error("the water of " + shot.photo + " is out of range, or overflows at its exposure");
  }

  std::printf("%s: measured\n", shot.photo.c_str());
  return found;
}

reefcolor_Water measure_dive(const std::vector<Shot> &shots, const reefcolor_Settings &settings) {
  std::vector<reefcolor_Measurement> measurements;
  for (const Shot &shot : shots) {
    at_line(shot.line_number, [&] {
      if (const auto found = measure(shot, settings)) measurements.push_back(*found);
    });
  }

  // Each water has been accepted, so only their number can be wrong.
  const reefcolor_WaterOrBadInput result = reefcolor_combine({measurements.data(), measurements.size()});
  if (result.kind == reefcolor_WaterOrBadInput_failed) {
    throw std::runtime_error("too few pictures gave a water: " + std::to_string(measurements.size()) + ", and it takes 3");
  }

  return result.ok;
}

// An empty picture is refused for the same exposures as a real one.
void check_exposure(const Shot &shot, const reefcolor_Water &water, const reefcolor_Settings &settings) {
  if (reefcolor_apply({}, {}, {}, &settings, &water, shot.exposure).kind == reefcolor_OutcomeOrBadInput_failed) {
    throw std::runtime_error("the exposure makes the dive's veil overflow");
  }
}

void restore(const Shot &shot, const reefcolor_Water &water, const reefcolor_Settings &settings) {
  auto [photo, distances] = read_mapped_photo(shot.photo, shot.map);
  Picture<uint8_t> mask{photo.width, photo.height, std::vector<uint8_t>(photo.pixels.size())};
  const reefcolor_Outcome outcome =
      outcome_of(reefcolor_apply({photo.pixels.data(), photo.pixels.size()},
                                 {distances.pixels.data(), distances.pixels.size()},
                                 {mask.pixels.data(), mask.pixels.size()}, &settings, &water, shot.exposure));

  write_pfm(shot.restored, photo);
  write_pgm(shot.mask, mask);
  if (outcome.kind == reefcolor_Outcome_restored) {
    std::printf("%s: corrected\n", shot.photo.c_str());
  } else {
    std::printf("%s: left alone: %s\n", shot.photo.c_str(), reason_for(outcome));
  }
}

void run(const std::string &list_path, const reefcolor_Settings &settings) {
  const std::vector<Shot> shots = read_list(list_path);
  check_outputs(list_path, shots);

  const reefcolor_Water water = measure_dive(shots, settings);
  for (const Shot &shot : shots) at_line(shot.line_number, [&] { check_exposure(shot, water, settings); });
  print_channels(water);
  std::printf("reach: %.1f\n", water.reach);

  for (const Shot &shot : shots) at_line(shot.line_number, [&] { restore(shot, water, settings); });
}

}  // namespace

int main(int argc, char **argv) {
  try {
    const auto [settings, paths] = parse_command_line(argc, argv);
    if (paths.size() != 1) {
      std::fputs("usage: restore_dive [--white-balance R,G,B] LIST\n"
                 "Each line of LIST has PHOTO.pfm, DISTANCES.pfm, EXPOSURE, RESTORED.pfm and MASK.pgm, between tabs.\n",
                 stderr);
      return 2;
    }

    run(paths[0], settings);
  } catch (const std::exception &error) {
    std::fprintf(stderr, "restore_dive: %s\n", error.what());
    return 1;
  }
}
