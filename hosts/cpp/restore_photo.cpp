// A small caller, which restores one photograph with the default settings and any white balance.
#include <cstdio>

#include "files_in_use.hpp"
#include "options.hpp"
#include "picture_files.hpp"
#include "reefcolor.h"
#include "reports.hpp"

namespace {

void run(const std::string &photo_path, const std::string &distances_path, const std::string &restored_path,
         const std::string &mask_path, const reefcolor_Settings &settings) {
  FilesInUse files;
  for (const std::string &path : {photo_path, distances_path}) files.add_input(path);
  for (const std::string &path : {restored_path, mask_path}) files.add_output(path);

  auto [photo, distances] = read_mapped_photo(photo_path, distances_path);
  Picture<uint8_t> mask{photo.width, photo.height, std::vector<uint8_t>(photo.pixels.size())};
  const reefcolor_Outcome outcome =
      outcome_of(reefcolor_restore({photo.pixels.data(), photo.pixels.size()},
                                   {distances.pixels.data(), distances.pixels.size()},
                                   {mask.pixels.data(), mask.pixels.size()}, &settings));

  write_pfm(restored_path, photo);
  write_pgm(mask_path, mask);
  if (outcome.kind == reefcolor_Outcome_restored) {
    print_channels(outcome.restored);
  } else {
    std::printf("left alone: %s\n", reason_for(outcome));
  }
}

}  // namespace

int main(int argc, char **argv) {
  try {
    const auto [settings, paths] = parse_command_line(argc, argv);
    if (paths.size() != 4) {
      std::fputs("usage: restore_photo [--white-balance R,G,B] PHOTO.pfm DISTANCES.pfm RESTORED.pfm MASK.pgm\n", stderr);
      return 2;
    }

    run(paths[0], paths[1], paths[2], paths[3], settings);
  } catch (const std::exception &error) {
    std::fprintf(stderr, "restore_photo: %s\n", error.what());
    return 1;
  }
}
