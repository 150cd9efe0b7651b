// A small caller, which restores one photograph with the default settings.
#include <cstdio>

#include "files_in_use.hpp"
#include "picture_files.hpp"
#include "reefcolor.h"
#include "reports.hpp"

namespace {

void run(const char *photo_path, const char *distances_path, const char *restored_path, const char *mask_path) {
  FilesInUse files;
  for (const char *path : {photo_path, distances_path}) files.add_input(path);
  for (const char *path : {restored_path, mask_path}) files.add_output(path);

  auto [photo, distances] = read_mapped_photo(photo_path, distances_path);
  Picture<uint8_t> mask{photo.width, photo.height, std::vector<uint8_t>(photo.pixels.size())};
  const reefcolor_Settings settings = reefcolor_default_settings();
  const reefcolor_Outcome outcome =
      outcome_of(reefcolor_restore({photo.pixels.data(), photo.pixels.size()},
                                   {distances.pixels.data(), distances.pixels.size()},
                                   {mask.pixels.data(), mask.pixels.size()}, &settings));

  write_pfm(restored_path, photo);
  write_pgm(mask_path, mask);
  if (outcome.kind == reefcolor_Outcome_restored) {
    print_channels(outcome.restored);
  } else {
    std::printf("left alone: %s\n", reason_for(outcome));
  }
}

}  // namespace

int main(int argc, char **argv) {
  if (argc != 5) {
    std::fputs("usage: restore_photo PHOTO.pfm DISTANCES.pfm RESTORED.pfm MASK.pgm\n", stderr);
    return 2;
  }

  try {
    run(argv[1], argv[2], argv[3], argv[4]);
  } catch (const std::exception &error) {
    std::fprintf(stderr, "restore_photo: %s\n", error.what());
    return 1;
  }
}
