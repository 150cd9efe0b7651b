// Writes a drawn reef and its distance map, to try restore_photo on.
#include <cstdio>

#include "picture_files.hpp"
#include "reef_scene.hpp"

int main(int argc, char **argv) {
  const bool is_bare = argc == 4 && std::string(argv[3]) == "--bare-sand";
  if (argc != 3 && !is_bare) {
    std::fputs("usage: make_sample PHOTO.pfm DISTANCES.pfm [--bare-sand]\n", stderr);
    return 2;
  }

  constexpr size_t width = 900, height = 600;
  const Photo photo = photograph_reef(width, height, is_bare ? Floor::bare_sand : Floor::coral);
  try {
    write_pfm(argv[1], Picture<reefcolor_Rgb>{width, height, photo.pixels});
    write_pfm(argv[2], Picture<float>{width, height, photo.distances});
  } catch (const std::exception &error) {
    std::fprintf(stderr, "make_sample: %s\n", error.what());
    return 1;
  }
}
