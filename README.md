# reefcolor

A library, called from C++, that removes haze and color loss from reef photographs. Given a linear
image and a distance for each pixel, it fits the veil to the darkest pixels at each range, estimates
how each color fades, corrects the image in place, and writes a reliability mask.

## Try it

    stet release reefcolor.stet --lib c -o dist/c
    for name in make_sample restore_photo; do
      c++ -std=c++17 -O2 -fvisibility=hidden -Idist/c hosts/cpp/$name.cpp dist/c/libreefcolor.a -pthread -o dist/$name
    done
    dist/make_sample dist/reef.pfm dist/distances.pfm
    dist/restore_photo dist/reef.pfm dist/distances.pfm dist/restored.pfm dist/mask.pgm

That draws a hazy reef with five orange fish, restores it, and prints what the water did:

    red: veil 0.030 at rate 0.33, fades at rate 0.40
    green: veil 0.198 at rate 0.16, fades at rate 0.10
    blue: veil 0.346 at rate 0.13, fades at rate 0.07

GIMP and ImageMagick open the files. The farthest fish comes out green, because none of its red
reached the camera, and the mask says so. **Check the mask before you trust a fish's color.**

## Call it

```cpp
#include <vector>
#include "reefcolor.h"

// A reefcolor_Rgb is three floats. Returns whether the picture was corrected.
bool restore(std::vector<reefcolor_Rgb> &pixels, const std::vector<float> &meters,
             std::vector<uint8_t> &mask) {
  mask.assign(pixels.size(), reefcolor_untouched);
  reefcolor_Settings settings = reefcolor_default_settings();
  settings.noise_floor = 0.003f;  // Measure this for your camera and its ISO.

  auto result = reefcolor_restore({pixels.data(), pixels.size()}, {meters.data(), meters.size()},
                                  {mask.data(), mask.size()}, &settings);
  return result.kind == reefcolor_OutcomeOrBadInput_ok && result.ok.kind == reefcolor_Outcome_restored;
}
```

| Setting | Default | Meaning |
|-|-|-|
| `noise_floor` | 0.004 | The least signal that isn't noise: about three standard deviations of the camera's noise, on the pixels' scale |
| `max_gain` | 10 | The limit: the most that any channel is multiplied by |
| `min_span` | 1 | The least distance that the scene has to span, in the map's unit |

A distance is unknown unless it's positive and finite. Mark open water as unknown. The call fails if
the buffers' sizes differ or a setting is out of range. Otherwise it returns the fitted water, or the
reason why it left the picture alone. dist/c/reefcolor.h describes each case.

A pixel's byte in the mask is 0 if it was fully corrected. Otherwise it has these bits:

| Bits | Name, after `reefcolor_` | Meaning |
|-|-|-|
| 1, 2, 4 | `red_unrecoverable`, `green_…`, `blue_…` | Without its veil the channel is below the noise floor, so it wasn't boosted. Deep shadows have these too |
| 8, 16, 32 | `red_undercorrected`, `green_…`, `blue_…` | The channel needed more gain than it could safely have, or its fading couldn't be measured |
| 64 | `unknown_distance` | The pixel has no distance |
| 128 | `untouched` | The pixel is exactly as it was |

A 24-megapixel picture takes about 0.2 s on one core with AVX2, and about 10 MB besides your buffers.
The library keeps no state, so threads can restore different pictures at once. It aborts the process
if the buffers overlap or memory runs out.

## Too few shadows

Without shadows the veil can't be told from the sea floor, so the picture is left alone, and the
reason is `reefcolor_Outcome_too_few_shadows`. To see it, add `--bare-sand` to `make_sample`'s line.

**The rule: four fifths of the scene's visible distance must have shadows that match the fitted veil.**
- A pixel is such a shadow if, in every channel, it's six times nearer to the veil than the typical
  color at its range is, or within the noise floor of the veil. So it may be pale with haze.
- A range has shadows if one pixel in 200 is one. Ranges that have none are left out of the final
  fit, but they are corrected.
- A range whose typical color is within the noise floor of the veil isn't visible, and doesn't count.

These can still fool it, and then colors are wrong **with no warning in the mask**:
- A floor that's dark, or has little red, such as seagrass or dim sand in murky water. Its darkest
  pixels can brighten with distance just as a veil does.
- Dark coral with no shadows, if all of it is far away or it spans little distance.
- Dark coral beyond the last shadows in murky water. With shadows out to 8 m of 12, colors at 3 m were
  off by up to 0.09.

It can also leave alone a picture that could have been corrected: one with a long stretch of bare
sand, with shadows so rare that many ranges have none, or with shadows not much darker than the floor.

## What it assumes

At a distance z, each channel is `color * exp(-fade_rate * z) + level * (1 - exp(-rate * z))`. That
needs even daylight with no strobe, a reef of about the same typical color near and far, and wrong
distances for under 2% of the pixels. Shadows sway the typical color if they cover over a quarter of a
range. If a scene breaks those, its colors can be wrong **with no warning in the mask**, though the
proved rules hold.

## What's proved, and what's tested

These are proved of `restore`, for every input:
- A pixel of unknown distance is unchanged, and is marked so unless the call is refused.
- A channel is marked unrecoverable exactly when it's below the noise floor without the fitted veil,
  and then it comes out no brighter than it went in, or black.
- A corrected channel is finite, isn't negative, and is black or at most `max_gain` times what it was.
- A channel with no mark got the whole gain that the fitted fading calls for.
- If no two known distances are `min_span` apart, the picture is left alone.
- A picture that's left alone, for any reason, is unchanged, and its whole mask says so.
- A call is refused exactly when a size or a setting is wrong, and then nothing changes.
- A call ends, and doesn't panic.

Only tested, on synthetic scenes and not yet on real photographs:
- That a scene with enough distance and shadows is corrected at all, that the fitted veil and fading
  are close to the truth, and so that the colors are right. The veil's formula is tested against a
  plain version.
- Finding that there are too few shadows. A test draws sand and coral with shadows at any stretch of
  distance, and expects each picture to be left alone or to get its colors back.
- The other reasons for leaving a picture alone, and the gradual rise in gain above the noise floor.
- That a NaN in an unchanged pixel keeps its exact bits.
- The C++ caller. test/hosts.sh builds and runs the C++ tests, which are in hosts/cpp/.
