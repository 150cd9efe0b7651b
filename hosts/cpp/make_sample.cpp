// Writes a drawn reef and its distance map, to try restore_photo on.
#include <cstdio>

#include "picture_files.hpp"
#include "reef_scene.hpp"

int main(int argc, char **argv) {
  if (argc != 3) {
    std::fputs("usage: make_sample PHOTO.pfm DISTANCES.pfm\n", stderr);
    return 2;
  }

  constexpr size_t width = 900, height = 600;
  const Photo photo = photograph_reef(width, height);
  try {
    write_pfm(argv[1], Picture<reefcolor_Rgb>{width, height, photo.pixels});
    write_pfm(argv[2], Picture<float>{width, height, photo.distances});
  } catch (const std::exception &error) {
    std::fprintf(stderr, "make_sample: %s\n", error.what());
    return 1;
  }
}
