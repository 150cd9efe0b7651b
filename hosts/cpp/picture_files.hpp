// Reads and writes PFM files, which hold floats, and writes PGM files, which hold bytes.
// In memory the rows go from top to bottom.
#pragma once

#include <algorithm>
#include <cstdint>
#include <cstdlib>
#include <filesystem>
#include <fstream>
#include <stdexcept>
#include <string>
#include <vector>

#include "reefcolor.h"

static_assert(__BYTE_ORDER__ == __ORDER_LITTLE_ENDIAN__);

// A Pixel is a reefcolor_Rgb, a float or a byte.
template <typename Pixel>
struct Picture {
  size_t width, height;
  std::vector<Pixel> pixels;
  // The unit of a PFM file's samples, as its header spells it, without the sign.
  std::string scale = "1.0";
};

template <typename Pixel>
constexpr const char *pfm_magic = sizeof(Pixel) == sizeof(float) ? "Pf" : "PF";

template <typename Pixel>
Picture<Pixel> read_pfm(const std::string &path) {
  std::ifstream file(path, std::ios::binary);
  if (!file) throw std::runtime_error("can't open " + path);

  std::string magic, scale_text;
  size_t width = 0, height = 0;
  file >> magic >> width >> height >> scale_text;
  file.ignore();
  char *scale_end = nullptr;
  const double scale = std::strtod(scale_text.c_str(), &scale_end);
  if (!file || magic != pfm_magic<Pixel> || width == 0 || height == 0 || *scale_end != '\0') {
    throw std::runtime_error(path + " isn't a PFM file of type " + pfm_magic<Pixel>);
  }

  // This comes before the allocation, so that a damaged header can't ask for all the memory.
  const size_t bytes_left = std::filesystem::file_size(path) - size_t(file.tellg());
  if (bytes_left / sizeof(Pixel) / width < height) throw std::runtime_error(path + " is cut short");

  // Extra bytes may be the end of the header, such as the LF of a CR LF, and would shift every float.
  if (bytes_left != width * height * sizeof(Pixel)) throw std::runtime_error(path + " is longer than its header says");

  Picture<Pixel> picture{width, height, std::vector<Pixel>(width * height)};
  picture.scale = scale_text.substr(scale_text.find_first_not_of("+-"));
  for (size_t row = height; row-- > 0;) {
    char *bytes = reinterpret_cast<char *>(&picture.pixels[row * width]);
    const size_t size = width * sizeof(Pixel);
    if (!file.read(bytes, std::streamsize(size))) throw std::runtime_error("can't read " + path);

    // A positive scale means that the floats are big-endian.
    for (size_t at = 0; scale > 0 && at < size; at += 4) std::reverse(bytes + at, bytes + at + 4);
  }

  return picture;
}

struct MappedPhoto {
  Picture<reefcolor_Rgb> photo;
  Picture<float> distances;
};

inline MappedPhoto read_mapped_photo(const std::string &photo_path, const std::string &distances_path) {
  MappedPhoto read{read_pfm<reefcolor_Rgb>(photo_path), read_pfm<float>(distances_path)};
  if (read.distances.width != read.photo.width || read.distances.height != read.photo.height) {
    throw std::runtime_error("the photograph and its distance map differ in size");
  }

  return read;
}

template <typename Pixel>
void write_pfm(const std::string &path, const Picture<Pixel> &picture) {
  std::ofstream file(path, std::ios::binary);
  file << pfm_magic<Pixel> << '\n' << picture.width << ' ' << picture.height << "\n-" << picture.scale << '\n';
  for (size_t row = picture.height; row-- > 0;) {
    file.write(reinterpret_cast<const char *>(&picture.pixels[row * picture.width]),
               std::streamsize(picture.width * sizeof(Pixel)));
  }

  if (!file.flush()) throw std::runtime_error("can't write " + path);
}

inline void write_pgm(const std::string &path, const Picture<uint8_t> &picture) {
  std::ofstream file(path, std::ios::binary);
  file << "P5\n" << picture.width << ' ' << picture.height << "\n255\n";
  file.write(reinterpret_cast<const char *>(picture.pixels.data()), std::streamsize(picture.pixels.size()));
  if (!file.flush()) throw std::runtime_error("can't write " + path);
}
