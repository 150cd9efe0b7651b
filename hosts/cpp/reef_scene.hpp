// Draws a reef whose true colors are known, and photographs it through blue water.
#pragma once

#include <algorithm>
#include <cmath>
#include <cstdint>
#include <random>
#include <vector>

#include "reefcolor.h"

// Five fish of one species. Positions are shares of the picture's width and height, from the top
// left, and distances are in meters.
struct Fish { float x, y, distance; };
constexpr Fish school[] = {
    {0.20f, 0.72f, 1.3f}, {0.70f, 0.52f, 2.2f}, {0.35f, 0.36f, 3.8f},
    {0.60f, 0.26f, 6.5f}, {0.82f, 0.17f, 17.0f},
};
constexpr reefcolor_Rgb fish_color = {0.8f, 0.3f, 0.05f};

enum class Floor { coral, bare_sand };

struct Photo {
  int width, height;
  std::vector<reefcolor_Rgb> pixels;
  std::vector<float> distances;
};

namespace reef_scene {

struct Surface { reefcolor_Rgb color; float distance; };

constexpr reefcolor_Rgb sand = {0.5f, 0.45f, 0.35f};

// Returns a number from 0 to 1 that's fixed for each cell of the sea floor.
inline float cell_random(int column, int row, int which) {
  uint32_t n = uint32_t(column) * 374761393u + uint32_t(row) * 668265263u + uint32_t(which) * 2246822519u;
  n = (n ^ (n >> 15)) * 2654435761u;
  n = (n ^ (n >> 13)) * 3266489917u;
  return float(n >> 8) / float(1 << 24);
}

// The floor is sand, with a head of coral and its shadow in each cell of a grid.
inline reefcolor_Rgb floor_color(float across, float along) {
  constexpr reefcolor_Rgb shadow = {0.005f, 0.005f, 0.005f};
  constexpr reefcolor_Rgb corals[] = {{0.6f, 0.15f, 0.25f}, {0.55f, 0.45f, 0.08f}, {0.25f, 0.12f, 0.5f},
                                      {0.12f, 0.4f, 0.2f}, {0.3f, 0.18f, 0.1f}};
  const int column = int(std::floor(across * 5));
  const float staggered = along * 5 + cell_random(column, 0, 0);
  const int row = int(std::floor(staggered));
  const float x = across * 5 - float(column) - 0.5f, y = staggered - float(row) - 0.55f;
  const float radius = 0.25f + 0.18f * cell_random(column, row, 1);
  if (std::hypot(x, y) > radius) return std::hypot(x - 0.04f, y + 0.1f) < radius ? shadow : sand;

  const reefcolor_Rgb coral = corals[int(cell_random(column, row, 2) * 5)];
  const float ridges = 0.85f + 0.15f * std::sin(60 * std::hypot(x, y));
  return {coral.red * ridges, coral.green * ridges, coral.blue * ridges};
}

// Open water, which is all that's beyond 18 m, has an infinite distance.
inline Surface surface_at(float x, float y, Floor floor) {
  for (const Fish &fish : school) {
    const float length = 0.02f + 0.1f / fish.distance;
    const float u = (x - fish.x) / length, v = (y - fish.y) / length * 1.5f;
    if (std::abs(u) > 1.4f || std::abs(v) > 1) continue;
    if (std::hypot(u + 0.65f, (v + 0.2f) / 2) < 0.06f) return {{0.01f, 0.01f, 0.01f}, fish.distance};
    if (std::abs(u - 0.35f) < 0.1f && u * u + v * v < 1) return {{0.8f, 0.8f, 0.8f}, fish.distance};
    if (u * u + v * v < 1 || std::abs(v) < (u - 0.85f) * 1.5f) return {fish_color, fish.distance};
  }

  const float along = 0.9f / (y - 0.15f), across = (x - 0.5f) * along;
  const float distance = std::hypot(across, along);
  if (y <= 0.15f || distance > 18) return {{0, 0, 0}, INFINITY};
  return {floor == Floor::coral ? floor_color(across, along) : sand, distance};
}

inline float through_water(float color, float distance, float fade_rate, float veil_level, float veil_rate) {
  return color * std::exp(-fade_rate * distance) + veil_level * (1 - std::exp(-veil_rate * distance));
}

}  // namespace reef_scene

inline Photo photograph_reef(int width, int height, Floor floor = Floor::coral) {
  using namespace reef_scene;
  std::minstd_rand rng(1);
  std::normal_distribution<float> noise(0, 0.001f);

  Photo photo{width, height, {}, {}};
  for (int row = 0; row < height; row++) {
    for (int column = 0; column < width; column++) {
      const auto [color, distance] = surface_at(float(column) / float(width), float(row) / float(height), floor);
      photo.distances.push_back(distance);
      photo.pixels.push_back({through_water(color.red, distance, 0.4f, 0.03f, 0.3f) + noise(rng),
                              through_water(color.green, distance, 0.1f, 0.2f, 0.15f) + noise(rng),
                              through_water(color.blue, distance, 0.07f, 0.35f, 0.12f) + noise(rng)});
    }
  }

  return photo;
}
