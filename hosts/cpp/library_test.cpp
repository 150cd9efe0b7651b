// Tests the built library as a C++ program sees it.
#include <chrono>
#include <cstdio>
#include <cstdlib>
#include <cstring>
#include <thread>

#include "reef_scene.hpp"

#define EXPECT(condition)                                                           \
  do {                                                                              \
    if (!(condition)) {                                                             \
      std::fprintf(stderr, "%s:%d: expected %s\n", __FILE__, __LINE__, #condition); \
      std::exit(1);                                                                 \
    }                                                                               \
  } while (false)

// A tool may have stored these numbers.
static_assert(reefcolor_Outcome_restored == 0 && reefcolor_Outcome_too_few_pixels == 1 &&
              reefcolor_Outcome_too_little_distance == 2 && reefcolor_Outcome_too_little_signal == 3 &&
              reefcolor_Outcome_too_few_shadows == 4 && reefcolor_Outcome_wrong_water == 5);
static_assert(reefcolor_BadInput_sizes_differ == 0 && reefcolor_BadInput_bad_noise_floor == 1 &&
              reefcolor_BadInput_bad_max_gain == 2 && reefcolor_BadInput_bad_min_span == 3 &&
              reefcolor_BadInput_bad_water == 4 && reefcolor_BadInput_bad_exposure == 5 &&
              reefcolor_BadInput_too_few_pictures == 6 && reefcolor_BadInput_bad_white_balance == 7);

namespace {

struct Restored {
  reefcolor_OutcomeOrBadInput result;
  std::vector<reefcolor_Rgb> pixels;
  std::vector<uint8_t> mask;
  double seconds;

  bool ended(int outcome) const {
    return result.kind == reefcolor_OutcomeOrBadInput_ok && result.ok.kind == outcome;
  }
};

// Times one of the calls that correct a picture, on a copy of the photograph.
template <typename Call, typename... Arguments>
Restored correct_copy(Call call, const Photo &photo, Arguments... arguments) {
  Restored out{{}, photo.pixels, std::vector<uint8_t>(photo.pixels.size(), 0xff), 0};
  const auto start = std::chrono::steady_clock::now();
  out.result = call({out.pixels.data(), out.pixels.size()}, {photo.distances.data(), photo.distances.size()},
                    {out.mask.data(), out.mask.size()}, arguments...);
  out.seconds = std::chrono::duration<double>(std::chrono::steady_clock::now() - start).count();
  return out;
}

Restored restore(const Photo &photo, reefcolor_Settings settings = reefcolor_default_settings()) {
  return correct_copy(reefcolor_restore, photo, &settings);
}

Restored apply(const Photo &photo, const reefcolor_Water &water,
               reefcolor_Settings settings = reefcolor_default_settings(), float exposure = 1) {
  return correct_copy(reefcolor_apply, photo, &settings, &water, exposure);
}

reefcolor_Settings with_balance(float red, float green, float blue) {
  reefcolor_Settings settings = reefcolor_default_settings();
  settings.white_balance = {red, green, blue};
  return settings;
}

constexpr reefcolor_Water lagoon = {
    {{0.03f, 0.3f}, {true, 0.4f}}, {{0.2f, 0.15f}, {true, 0.1f}}, {{0.35f, 0.12f}, {true, 0.07f}}, 20};

reefcolor_OutcomeOrBadInput measure(const Photo &photo) {
  const reefcolor_Settings settings = reefcolor_default_settings();
  return reefcolor_measure({photo.pixels.data(), photo.pixels.size()},
                           {photo.distances.data(), photo.distances.size()}, &settings);
}

bool same_bits(const std::vector<reefcolor_Rgb> &a, const std::vector<reefcolor_Rgb> &b) {
  return a.size() == b.size() && std::memcmp(a.data(), b.data(), a.size() * sizeof a[0]) == 0;
}

float from_bits(uint32_t bits) {
  float value;
  std::memcpy(&value, &bits, sizeof value);
  return value;
}

void expect_fish_restored(const Photo &photo, const Restored &out) {
  EXPECT(out.ended(reefcolor_Outcome_restored));
  for (const Fish &fish : school) {
    const size_t at = size_t(fish.y * float(photo.height)) * size_t(photo.width) + size_t(fish.x * float(photo.width));
    const reefcolor_Rgb color = out.pixels[at];
    EXPECT(std::abs(color.green - fish_color.green) < 0.05f);
    EXPECT(std::abs(color.blue - fish_color.blue) < 0.05f);

    // Red needs more than the limit of 10 beyond 5.8 m, and is below the noise beyond 13.2 m.
    if (fish.distance < 5.8f) {
      EXPECT(out.mask[at] == 0 && std::abs(color.red - fish_color.red) < 0.05f);
    } else if (fish.distance < 13.2f) {
      EXPECT(out.mask[at] == reefcolor_red_undercorrected && color.red <= photo.pixels[at].red * 10);
    } else {
      EXPECT(out.mask[at] == reefcolor_red_unrecoverable && color.red <= photo.pixels[at].red);
    }
  }
}

void fish_have_the_same_color_at_every_distance() {
  const Photo photo = photograph_reef(600, 400);
  expect_fish_restored(photo, restore(photo));
}

// Only C++ can tell one NaN from another.
void unknown_pixels_keep_every_bit() {
  const float misses[] = {0.0f, -0.0f, -2.0f, NAN, INFINITY, -INFINITY};
  const uint32_t odd_values[] = {0x7fa12345, 0xffc54321, 0x80000000, 0x00000001, 0xff800000};
  Photo photo = photograph_reef(301, 199);
  for (size_t i = 0; i < photo.pixels.size(); i += 7) {
    photo.distances[i] = misses[i % 6];
    photo.pixels[i].green = from_bits(odd_values[i % 5]);
  }

  const reefcolor_Settings warm = with_balance(2, 1.5f, 0.5f);
  for (const Restored &out : {restore(photo), apply(photo, lagoon), restore(photo, warm), apply(photo, lagoon, warm)}) {
    EXPECT(out.ended(reefcolor_Outcome_restored));
    for (size_t i = 0; i < photo.pixels.size(); i++) {
      if (photo.distances[i] > 0 && std::isfinite(photo.distances[i])) {
        EXPECT(out.mask[i] < reefcolor_unknown_distance);
      } else {
        EXPECT(std::memcmp(&out.pixels[i], &photo.pixels[i], sizeof(reefcolor_Rgb)) == 0);
        EXPECT(out.mask[i] == (reefcolor_unknown_distance | reefcolor_untouched));
      }
    }
  }
}

void expect_channel_unharmed(float before, float after, bool is_unrecoverable) {
  const reefcolor_Settings settings = reefcolor_default_settings();
  EXPECT(std::isfinite(after) && after >= 0);
  EXPECT(is_unrecoverable || before >= settings.noise_floor);
  EXPECT(after <= std::max(before, 0.0f) * (is_unrecoverable ? 1 : settings.max_gain));
}

Photo random_bits() {
  std::mt19937 rng(1);
  const auto any_float = [&] { return from_bits(uint32_t(rng())); };
  const auto positive_float = [&] { return std::abs(any_float()); };
  Photo photo{1000, 500, {}, {}};
  for (int i = 0; i < photo.width * photo.height; i++) {
    photo.pixels.push_back({any_float(), positive_float(), positive_float()});
    photo.distances.push_back(any_float());
  }

  return photo;
}

// Distances of every magnitude give the fit far more bands than a reef does. The darkest pixels are
// nearly black in all of them.
void random_bits_are_left_alone(const reefcolor_Settings &settings) {
  const Photo photo = random_bits();
  const Restored fitted = restore(photo, settings);
  EXPECT(fitted.ended(reefcolor_Outcome_too_few_shadows) && same_bits(fitted.pixels, photo.pixels));
  std::printf("random bits took %.0f ms\n", fitted.seconds * 1000);
}

void a_given_water_harms_no_random_bits(const reefcolor_Settings &settings) {
  // Among enough bright pixels, they aren't too dark for the water.
  Photo photo = random_bits();
  photo.pixels.resize(5'000'000, fish_color);
  photo.distances.resize(photo.pixels.size(), 1);
  const Restored out = apply(photo, lagoon, settings);
  EXPECT(out.ended(reefcolor_Outcome_restored));
  for (size_t i = 0; i < photo.pixels.size(); i++) {
    const reefcolor_Rgb &before = photo.pixels[i], &after = out.pixels[i];
    if (out.mask[i] & reefcolor_untouched) {
      EXPECT(std::memcmp(&before, &after, sizeof before) == 0);
    } else {
      expect_channel_unharmed(before.red, after.red, out.mask[i] & reefcolor_red_unrecoverable);
      expect_channel_unharmed(before.green, after.green, out.mask[i] & reefcolor_green_unrecoverable);
      expect_channel_unharmed(before.blue, after.blue, out.mask[i] & reefcolor_blue_unrecoverable);
    }
  }
}

void a_flat_scene_is_left_alone() {
  Photo photo = photograph_reef(300, 200);
  for (size_t i = 0; i < photo.distances.size(); i++) photo.distances[i] = 4 + float(i % 90) / 100;

  const Restored out = restore(photo);
  EXPECT(out.ended(reefcolor_Outcome_too_little_distance));
  EXPECT(same_bits(out.pixels, photo.pixels));
  for (uint8_t mark : out.mask) EXPECT(mark == reefcolor_untouched);
}

void a_nearly_black_border_is_not_taken_for_shadows() {
  Photo photo = photograph_reef(900, 600);
  for (size_t i = 0; i < photo.pixels.size(); i++) {
    if (i % 900 < 9) photo.pixels[i] = {0.001f, 0.001f, 0.001f};
  }

  const Restored out = restore(photo);
  EXPECT(out.ended(reefcolor_Outcome_too_few_shadows));
  EXPECT(same_bits(out.pixels, photo.pixels));
  for (uint8_t mark : out.mask) EXPECT(mark & reefcolor_untouched);
}

void an_empty_picture_is_left_alone() { EXPECT(restore(Photo{}).ended(reefcolor_Outcome_too_few_pixels)); }

void a_mistake_in_the_call_is_returned() {
  Photo photo = photograph_reef(300, 200);
  Restored out = restore(photo, reefcolor_Settings{});
  EXPECT(out.result.kind == reefcolor_OutcomeOrBadInput_failed);
  EXPECT(out.result.failed == reefcolor_BadInput_bad_noise_floor);

  photo.distances.pop_back();
  out = restore(photo);
  EXPECT(out.result.kind == reefcolor_OutcomeOrBadInput_failed);
  EXPECT(out.result.failed == reefcolor_BadInput_sizes_differ);
  EXPECT(same_bits(out.pixels, photo.pixels));
}

void measuring_changes_nothing() {
  const Photo photo = photograph_reef(300, 200);
  const reefcolor_OutcomeOrBadInput result = measure(photo);
  EXPECT(result.kind == reefcolor_OutcomeOrBadInput_ok && result.ok.kind == reefcolor_Outcome_restored);
  EXPECT(result.ok.restored.reach == restore(photo).result.ok.restored.reach);
  EXPECT(same_bits(photo.pixels, photograph_reef(300, 200).pixels));
}

// A C++ caller may leave anything in the value of a fading that wasn't measured.
void an_unmeasured_fading_is_not_read() {
  reefcolor_Water water = lagoon;
  water.red.fade_rate = {false, NAN};
  const reefcolor_Measurement dive[] = {{water, 1}, {lagoon, 1}, {lagoon, 1}};
  const reefcolor_WaterOrBadInput result = reefcolor_combine({dive, 3});
  EXPECT(result.kind == reefcolor_WaterOrBadInput_ok && !result.ok.red.fade_rate.is_some);
  EXPECT(apply(photograph_reef(30, 20), water).ended(reefcolor_Outcome_restored));
}

void a_very_long_dive_is_combined() {
  std::vector<reefcolor_Measurement> dive;
  for (int i = 100'000; i > 0; i--) dive.push_back({lagoon, float(i)});

  const reefcolor_WaterOrBadInput result = reefcolor_combine({dive.data(), dive.size()});
  EXPECT(result.kind == reefcolor_WaterOrBadInput_ok && result.ok.green.veil.level == 0.2f / 50'001);
}

void threads_get_the_same_result() {
  const Photo photo = photograph_reef(900, 600);
  const Restored alone = restore(photo);
  Restored together[4];
  std::vector<std::thread> threads;
  for (Restored &out : together) threads.emplace_back([&photo, &out] { out = restore(photo); });
  for (std::thread &thread : threads) thread.join();
  for (const Restored &out : together) EXPECT(same_bits(out.pixels, alone.pixels) && out.mask == alone.mask);
}

void a_full_size_photograph_is_restored() {
  const Photo photo = photograph_reef(6000, 4000);
  const Restored out = restore(photo);
  expect_fish_restored(photo, out);
  std::printf("24 megapixels took %.0f ms\n", out.seconds * 1000);

  const Restored applied = apply(photo, measure(photo).ok.restored);
  EXPECT(same_bits(applied.pixels, out.pixels) && applied.mask == out.mask);
  std::printf("applying their water took %.0f ms\n", applied.seconds * 1000);

  const Restored balanced = restore(photo, with_balance(2, 1, 0.5f));
  for (size_t i = 0; i < photo.pixels.size(); i++) {
    const reefcolor_Rgb &usual = out.pixels[i], &color = balanced.pixels[i];
    if (balanced.mask[i] != 0) continue;
    EXPECT(color.red == usual.red * 2 && color.green == usual.green && color.blue == usual.blue / 2);
  }

  EXPECT(size_t(std::count(balanced.mask.begin(), balanced.mask.end(), 0)) > photo.pixels.size() / 4);
  std::printf("with a white balance they took %.0f ms\n", balanced.seconds * 1000);
}

void a_full_size_photograph_of_bare_sand_is_left_alone() {
  const Photo photo = photograph_reef(6000, 4000, Floor::bare_sand);
  const Restored out = restore(photo);
  EXPECT(out.ended(reefcolor_Outcome_too_few_shadows));
  EXPECT(same_bits(out.pixels, photo.pixels));
  for (size_t i = 0; i < out.mask.size(); i++) EXPECT(out.mask[i] == (std::isinf(photo.distances[i]) ? 192 : 128));
}

}  // namespace

int main() {
  fish_have_the_same_color_at_every_distance();
  unknown_pixels_keep_every_bit();
  for (const reefcolor_Settings &settings : {reefcolor_default_settings(), with_balance(3e38f, 4, 1e-44f)}) {
    random_bits_are_left_alone(settings);
    a_given_water_harms_no_random_bits(settings);
  }

  a_flat_scene_is_left_alone();
  a_nearly_black_border_is_not_taken_for_shadows();
  an_empty_picture_is_left_alone();
  a_mistake_in_the_call_is_returned();
  measuring_changes_nothing();
  an_unmeasured_fading_is_not_read();
  a_very_long_dive_is_combined();
  threads_get_the_same_result();
  a_full_size_photograph_is_restored();
  a_full_size_photograph_of_bare_sand_is_left_alone();
}
