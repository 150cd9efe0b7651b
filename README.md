# reefcolor

A library, called from C++, that removes haze and color loss from reef photographs. Given a linear
image and a distance for each pixel, it fits the veil to the darkest pixels at each range, estimates
how each color fades, corrects the image in place, and writes a reliability mask.

## Try it

    stet release reefcolor.stet --lib c -o dist/c
    for name in make_sample restore_photo; do
      c++ -std=c++17 -O2 -fvisibility=hidden -Idist/c hosts/cpp/$name.cpp dist/c/libreefcolor.a -pthread -o dist/$name
    done
    dist/make_sample dist/reef.pfm dist/distances.pfm
    dist/restore_photo dist/reef.pfm dist/distances.pfm dist/restored.pfm dist/mask.pgm

That draws a hazy reef with five orange fish, restores it, and prints what the water did:

    red: veil 0.030 at rate 0.33, fades at rate 0.40
    green: veil 0.198 at rate 0.16, fades at rate 0.10
    blue: veil 0.346 at rate 0.13, fades at rate 0.07

The caller won't save over one of its inputs, and refuses a file whose size doesn't match its header.

GIMP and ImageMagick open the files. The farthest fish comes out green, because none of its red
reached the camera, and the mask says so. **Check the mask before you trust a fish's color.**

## Call it

```cpp
#include <vector>
#include "reefcolor.h"

// A reefcolor_Rgb is three floats. Returns whether the picture was corrected.
bool restore(std::vector<reefcolor_Rgb> &pixels, const std::vector<float> &meters,
             std::vector<uint8_t> &mask) {
  mask.assign(pixels.size(), reefcolor_untouched);
  reefcolor_Settings settings = reefcolor_default_settings();
  settings.noise_floor = 0.003f;  // Measure this for your camera and its ISO.

  auto result = reefcolor_restore({pixels.data(), pixels.size()}, {meters.data(), meters.size()},
                                  {mask.data(), mask.size()}, &settings);
  return result.kind == reefcolor_OutcomeOrBadInput_ok && result.ok.kind == reefcolor_Outcome_restored;
}
```

| Setting | Default | Meaning |
|-|-|-|
| `noise_floor` | 0.004 | The least signal that isn't noise: about three standard deviations of the camera's noise, on the pixels' scale |
| `max_gain` | 10 | The limit: the most that any channel is multiplied by |
| `min_span` | 1 | The least distance that the scene has to span, in the map's unit |

A distance is unknown unless it's positive and finite. Mark open water as unknown, since the fit only
recognizes it if the map puts it far behind the reef, at 200 m or so. The call fails if
the buffers' sizes differ or a setting is out of range. Otherwise it returns the fitted water, or the
reason why it left the picture alone. dist/c/reefcolor.h describes each case.

A pixel's byte in the mask is 0 if it was fully corrected. Otherwise it has these bits:

| Bits | Name, after `reefcolor_` | Meaning |
|-|-|-|
| 1, 2, 4 | `red_unrecoverable`, `green_…`, `blue_…` | Without its veil the channel is below the noise floor, so it wasn't boosted. Deep shadows have these too |
| 8, 16, 32 | `red_undercorrected`, `green_…`, `blue_…` | The channel needed more gain than it could safely have, or its fading couldn't be measured, or the pixel is beyond the fit's reach |
| 64 | `unknown_distance` | The pixel has no distance |
| 128 | `untouched` | The pixel is exactly as it was |

The fit is trusted out to the water's `reach`, which is behind the reef by three quarters of the
reef's own span. A fish that's farther away is marked, and its gain falls back to 1 at twice the
reach, since the veil there is only a guess.

A 24-megapixel picture takes 0.2 to 0.4 s on one core with AVX2, and about 10 MB besides your buffers.
The library keeps no state, so threads can restore different pictures at once. It aborts the process
if the buffers overlap or memory runs out.

## Too sparse or too faint

Such input can't settle the true colors, so each kind has one simple rule.

| The picture needs | Or else |
|-|-|
| 10,000 pixels with a known distance, and a color that's finite and not exactly black | It's left alone, as `reefcolor_Outcome_too_few_pixels` |
| A lit floor that's ten times the noise floor, at some range and in some channel | It's left alone, as `reefcolor_Outcome_too_little_signal`. This is judged last, so any other reason comes first |
| For each channel, a lit floor that's three times the noise floor at some range | That channel has no `fade_rate`. It loses its veil, gets no gain, and is marked in every pixel |

The lit floor is a range's typical color, without its shadows or its veil. A range doesn't count if it
has no shadows, or reaches across a gap of over a tenth of its distance, since it may be a fish.

These rules have limits:
- They leave alone some dim reefs that would have come out well. In a tenth of the light, that's nearly
  all coral.
- A picture that only just passes can still be off **with no warning in the mask**, as the table of errors
  below says.
- One range is enough. So a bright patch among shadows, or a school of fish right at the reef, can get a
  faint picture or channel through.
- They trust `noise_floor`. If that's set too low, faint pictures pass.

## Too few shadows

Without shadows the veil can't be told from the sea floor, so the picture is left alone, and the
reason is `reefcolor_Outcome_too_few_shadows`. To see it, add `--bare-sand` to `make_sample`'s line.

**The rule: four fifths of the scene's visible distance must have shadows that match the fitted veil.**
- A pixel is such a shadow if, in every channel, it's six times nearer to the veil than the typical
  color at its range is, or within the noise floor of the veil. So it may be pale with haze.
- A range has shadows if one pixel in 200 is one. Ranges that have none are left out of the final
  fit, but they are corrected.
- A range whose typical color is within the noise floor of the veil isn't visible, and doesn't count.

These can still fool it, and then colors are wrong **with no warning in the mask**:
- A floor that's dark, or has little red, such as seagrass or dim sand in murky water. Its darkest
  pixels can brighten with distance just as a veil does.
- Dark coral with no shadows, if all of it is far away or it spans little distance.
- Far dark coral in a stretch with no shadows, or a school of dark fish far behind the reef. A far
  fish was then off by up to 0.36.
- A dim picture that's just bright enough to be corrected, or a map with little more than 10,000 known
  pixels. The table below has both.

It can also leave alone a picture that could have been corrected: one with a long stretch of bare
sand, with shadows so rare that many ranges have none, or with shadows that are not much darker than
the floor, or are pale and cover most of it.

## What it assumes

At a distance z, each channel is `color * exp(-fade_rate * z) + level * (1 - exp(-rate * z))`. That
needs even daylight with no strobe, a reef of about the same typical color near and far, and wrong
distances for under 2% of the pixels. If a scene breaks those, its colors can be wrong **with no
warning in the mask**, though the proved rules hold. A floor that's half as bright far away put a fish
off by 1.0.

These errors were seen on synthetic reefs that reach out to 25 m, in the pictures that were corrected and
the channels that the mask calls reliable. Each is the worst for any fish, near or far, whose channels run from 0.05 to 0.8. **Light
that the shadows reflect is taken for veil,** so if they reflect 0.05, colors can be that much darker
besides.

| The reef | Worst error |
|-|-|
| Shadows on 5% to 30% of every range, from about 1 m on | 0.03 over sand, 0.08 over coral |
| Shadows on only 1% or 2% of it | 0.04 over sand, 0.12 over coral |
| Shadows on 70% of it | 0.04 over sand, 0.3 over coral |
| A stretch with no shadows | 0.05 over sand, 0.36 over coral |
| The same, in a tenth to three tenths of the light | 0.12 over sand, 0.5 over coral |
| Coral with no shadows, in full light | 0.16. About 1 in 13 was corrected, and shouldn't have been |
| The same, in a tenth to six tenths of the light | 0.5, for about 1 in 80. With just a tenth, none was corrected |
| The first reef, with wrong distances for 1% of the pixels | About the same, but 2% were left alone, and 1 in 2,000 was off by 0.34 |
| The first reef, in a tenth to three tenths of the light | 0.08 over sand or coral |
| A short reef of large patches, from 1.4 to 3 m | 0.13, as the owner saw it |
| A floor from 0.5 m on, with 98% of its pixels within 13 m | 0.08 over sand, 0.17 over coral |
| A reef that starts at 5 to 12 m, with fish in front of it | 0.07 over sand, 0.14 over coral |
| A map with only 10,000 known pixels | 0.04 over sand, 0.14 over coral |
| The same, with no shadows far away | 0.06 over sand, 0.21 over coral |

The aim is 0.05 over sand and 0.08 over coral, for shadows on 5% to 30% of every range. A short reef of
large patches misses that. So can a very near floor, and one that's dim, far or sparsely mapped, though
it clears the rules above.

## What's proved, and what's tested

These are proved of `restore`, for every input:
- A pixel of unknown distance is unchanged, and is marked so unless the call is refused.
- Each corrected channel has exactly this value. It loses the veil that the formula above gives for
  the fitted water, and stops at black. If it's then at or above the noise floor, and its fading was
  measured, it gets the gain that the fading calls for, up to what's allowed. That rises evenly from
  1 at the noise floor to `max_gain` at twice the floor. Beyond the reach, the gain is that of a pixel
  as far short of the reach, down to a distance of 0.
- A channel is marked unrecoverable exactly when it's below the noise floor without that veil, and
  then it comes out no brighter than it went in, or black.
- Any other is marked undercorrected exactly when its fading wasn't measured, it's beyond the reach,
  or it didn't get the gain that the fading calls for.
- A fading never counts as measured unless its rate is above 0.
- A corrected channel is finite, isn't negative, and is black or at most `max_gain` times what it was.
- If no two known distances are apart by both `min_span` and a quarter of the farther one, the picture
  is left alone. One far or near pixel voids that, so a flat wall among other things is only tested.
- The reason is `too_few_pixels` exactly when fewer than 10,000 pixels have a known distance and a color
  that's finite and not exactly black.
- A picture that's left alone, for any reason, is unchanged, and its whole mask says so.
- A call is refused exactly when a size or a setting is wrong, and then nothing changes.
- A call ends, and doesn't panic.

proved.stet shows what that gain means for a channel that's above the noise floor:
- It's never dimmed, and never boosted by more than the fitted fading calls for.
- Of two at the same distance, the brighter never comes out darker.
- Within a tenth of the floor it gets at most about a tenth of the limit's extra gain, and from 2.01
  times the floor only the limit holds it back. These two are proved for a floor from 1e-12 to 1e12,
  values up to 1e12, and a limit up to a million.

The proofs stop at the fit. They say that the picture is corrected for the water that `restore`
returns, and would hold if that water or its reach were wrong, or if every picture were left alone. They
also take Stet's `exp` as it is. Noise is judged by the fitted veil, so beyond the reach a channel that
holds only noise may be marked undercorrected, and not unrecoverable. These are only tested, on
synthetic scenes and not yet on real photographs:
- That a scene with enough distance and shadows is corrected at all, that the fitted veil and fading
  are close to the truth, and so that the colors are right. Tests draw the water, the floor, the seed
  and shadows that reflect up to 0.05. They check the color and the mask of fish at 25 distances, for
  the first and the fourth row of the table above, and allow 0.05 over sand. The other rows come from
  trials that aren't kept as tests.
- That a fish up to 30 m behind a floor of sand is right or marked, and that its noise isn't boosted.
- That open water from 200 m on, and black padding, don't spoil the fit.
- Finding that there are too few shadows. A test draws sand and coral with shadows at any stretch of
  distance, and expects each picture to be left alone or to get its colors back, as far as that table
  says.
- Finding that a picture or a channel is too faint. What then happens to it is proved above. Tests draw
  sand on each side of both limits, with each channel as the weakest, and a fish of any size in front.
- Where the reach ends, and that murky open water at 30 m doesn't stretch it.
- That the fit uses the caller's settings, on any scale, and ignores pixels that can't be corrected.
- The other reasons for leaving a picture alone.
- That the veil and the gain are close to their formulas in double precision.
- That a NaN in an unchanged pixel keeps its exact bits, and that the reasons keep their numbers.
- The C++ caller. test/hosts.sh builds and runs the C++ tests, which are in hosts/cpp/.
