// A small caller, which restores one photograph with the default settings.
#include <cstdio>

#include "picture_files.hpp"
#include "reefcolor.h"

namespace {

void print_channel(const char *name, const reefcolor_WaterChannel &water) {
  std::printf("%s: veil %.3f at rate %.2f, ", name, water.veil.level, water.veil.rate);
  if (water.fade_rate.is_some) {
    std::printf("fades at rate %.2f\n", water.fade_rate.value);
  } else {
    std::puts("not boosted, since its fading couldn't be measured");
  }
}

void print_outcome(const reefcolor_Outcome &outcome) {
  switch (outcome.kind) {
    case reefcolor_Outcome_restored:
      print_channel("red", outcome.restored.red);
      print_channel("green", outcome.restored.green);
      print_channel("blue", outcome.restored.blue);
      break;
    case reefcolor_Outcome_too_few_pixels:
      std::puts("left alone: too few pixels have a known distance");
      break;
    case reefcolor_Outcome_too_little_distance:
      std::puts("left alone: the scene spans too little distance");
      break;
    case reefcolor_Outcome_too_little_signal:
      std::puts("left alone: too little of the scene is above the noise");
      break;
    case reefcolor_Outcome_too_few_shadows:
      std::puts("left alone: too few shadows to tell the veil from the sea floor");
      break;
  }
}

// A write that failed halfway would cost the only copy. A device, such as /dev/null, holds nothing.
void refuse_to_replace(const std::string &path, const std::string &output_path) {
  namespace fs = std::filesystem;
  const bool is_same = fs::exists(path)
                           ? fs::is_regular_file(path) && fs::exists(output_path) && fs::equivalent(path, output_path)
                           : fs::weakly_canonical(fs::absolute(path)) == fs::weakly_canonical(fs::absolute(output_path));
  if (is_same) throw std::runtime_error(output_path + " would replace " + path);
}

void run(const char *photo_path, const char *distances_path, const char *restored_path, const char *mask_path) {
  for (const char *path : {photo_path, distances_path}) refuse_to_replace(path, restored_path);
  for (const char *path : {photo_path, distances_path, restored_path}) refuse_to_replace(path, mask_path);

  auto photo = read_pfm<reefcolor_Rgb>(photo_path);
  const auto distances = read_pfm<float>(distances_path);
  if (distances.width != photo.width || distances.height != photo.height) {
    throw std::runtime_error("the photograph and its distance map differ in size");
  }

  Picture<uint8_t> mask{photo.width, photo.height, std::vector<uint8_t>(photo.pixels.size())};
  const reefcolor_Settings settings = reefcolor_default_settings();
  const reefcolor_OutcomeOrBadInput result =
      reefcolor_restore({photo.pixels.data(), photo.pixels.size()},
                        {distances.pixels.data(), distances.pixels.size()},
                        {mask.pixels.data(), mask.pixels.size()}, &settings);
  if (result.kind == reefcolor_OutcomeOrBadInput_failed) {
    throw std::logic_error("the library refused the call, with code " + std::to_string(result.failed));
  }

  write_pfm(restored_path, photo);
  write_pgm(mask_path, mask);
  print_outcome(result.ok);
}

}  // namespace

int main(int argc, char **argv) {
  if (argc != 5) {
    std::fputs("usage: restore_photo PHOTO.pfm DISTANCES.pfm RESTORED.pfm MASK.pgm\n", stderr);
    return 2;
  }

  try {
    run(argv[1], argv[2], argv[3], argv[4]);
  } catch (const std::exception &error) {
    std::fprintf(stderr, "restore_photo: %s\n", error.what());
    return 1;
  }
}
