# reefcolor

This library helps a reef survey team to identify the fish in its photographs. Water absorbs red light and
adds a blue haze, so the same fish looks orange up close and gray-green a few meters away. The team's C++
photo tool passes in a linear image and a distance for each pixel. The library works out what the water did,
takes that out of the image in place, and writes a mask that says which colors can be trusted. Measuring
distances and counting fish stay with the tool.

This page uses a few words in a sense of its own:
- The **veil** is the haze: light that the water scatters toward the camera. It grows with distance.
- The **fading** is how quickly the water absorbs the reef's own light. Red fades first.
- A **water** is a veil and a fading for each color channel, and a **reach**, which is the farthest distance
  at which those are trusted.
- A **range** is a thin slice of distance, such as from 4.0 to 4.1 m. The **fit** finds the veil from the
  shadows at each range, and the fading from the **lit floor**, which is the typical color there without its
  shadows or its veil.
- A distance is **unknown** unless it's positive and finite. A **usable** pixel has a known distance, and a
  color that's finite and not exactly black. Only usable pixels are fitted.

## What the tool has to do to get good colors

Most mistakes in these give wrong colors **with no warning in the mask**. An error on this page is how far off
a channel is, where 0 is black and 1 is white.

1. **Pass a linear picture that was taken in even daylight, with no strobe.** Take out lens shading first,
   since it passes for water. With corners 30% darker, a fish was off by up to 0.7.
2. **Measure `noise_floor` on open water,** for the camera and its ISO. Noise grows with the light, so a floor
   that's measured in the dark is too low. Noise is then boosted, and pictures that are too faint get corrected.
3. **Give open water an unknown distance.** The fit recognizes it at 200 m or so, but misses it if the map
   puts it too near, such as at 60 m in clear water, or if there are no shadows in front of it. Uneven open
   water can then stretch the reach, or get a picture corrected that should be left alone.
4. **Give clipped and doubtful pixels an unknown distance.** Clipped highlights are taken for true values. Wrong
   distances have to stay under 2% of each range, and on a level floor, 1% to 2% of the picture is enough to crowd
   the far ranges. Most such pictures are left alone, but some may be corrected wrongly.
5. **Make any border exactly black, or give it an unknown distance.** Once about 1% of the pixels are nearly
   black, the picture is left alone. A gray border that's paler than the nearest shadows, from about 0.02 on,
   can go unnoticed, and then the haze stays in.
6. **Give fish an unknown distance when you `measure` the water,** and `apply` it with the whole map. The fit
   leaves out a fish in front, but misses one that's close to the reef or behind it, one that the map joins to the
   reef with distances in between, and a school that's deep by itself. If those have dark markings, they can get a
   wall or a faint reef corrected.
7. **Measure the water on long views of a finely mixed floor with shadows,** which is the same near and far.
   A floor that's darker far away passes for fading, and at half as bright a fish was off by 1.0. For
   close-ups, walls and large patches of coral, use [one water for the whole dive](#one-water-for-a-whole-dive).
8. **If the map has coarse steps, set `min_span` to at least twice a step,** or the picture may be left alone.
9. **Restore a picture only once.** A restored picture is usually left alone, but may be corrected again.

Then **check the mask before you trust a fish's color.** [Known limits](#known-limits) has what can still go wrong.

## Try it

Run these commands in the project's folder. They build the library and its two small callers, draw a hazy reef
with five orange fish, and restore it.

    stet release reefcolor.stet --lib c -o dist/c
    for name in make_sample restore_photo restore_dive; do
      c++ -std=c++17 -O2 -fvisibility=hidden -Idist/c hosts/cpp/$name.cpp dist/c/libreefcolor.a -pthread -o dist/$name
    done
    dist/make_sample dist/reef.pfm dist/distances.pfm
    dist/restore_photo dist/reef.pfm dist/distances.pfm dist/restored.pfm dist/mask.pgm

The last one prints the water that it found:

    red: veil 0.030 at rate 0.33, fades at rate 0.40
    green: veil 0.198 at rate 0.16, fades at rate 0.10
    blue: veil 0.346 at rate 0.13, fades at rate 0.07

GIMP and ImageMagick open the files. The farthest fish comes out green, because none of its red reached the
camera, and the mask says so. The caller won't save over one of its inputs, and refuses a file whose size doesn't
match its header.

## Call it

```cpp
#include <vector>
#include "reefcolor.h"

// A reefcolor_Rgb is three floats. Returns whether the picture was corrected.
bool restore(std::vector<reefcolor_Rgb> &pixels, const std::vector<float> &meters,
             std::vector<uint8_t> &mask) {
  mask.assign(pixels.size(), reefcolor_untouched);
  reefcolor_Settings settings = reefcolor_default_settings();
  settings.noise_floor = 0.003f;  // Use your own camera's.

  auto result = reefcolor_restore({pixels.data(), pixels.size()}, {meters.data(), meters.size()},
                                  {mask.data(), mask.size()}, &settings);
  return result.kind == reefcolor_OutcomeOrBadInput_ok && result.ok.kind == reefcolor_Outcome_restored;
}
```

The call returns the fitted water, or [the reason why it left the picture alone](#when-a-picture-is-left-alone).
dist/c/reefcolor.h describes each case. Always start from `reefcolor_default_settings()`, since a setting that's
left at 0 is refused.

| Setting | Default | Meaning |
|-|-|-|
| `noise_floor` | 0.004 | The least signal that isn't noise, on the pixels' scale. About three standard deviations of the camera's noise is right |
| `max_gain` | 10 | The limit, which is the most that any channel is multiplied by, its white balance included |
| `min_span` | 1 | The least distance that the scene has to span, in the map's unit |
| `white_balance` | 1, 1, 1 | What the restored `red`, `green` and `blue` are multiplied by |

A pixel's byte in the mask is 0 if it was fully corrected. Otherwise it has these bits:

| Bits | Name, after `reefcolor_` | Meaning |
|-|-|-|
| 1, 2, 4 | `red_unrecoverable`, `green_…`, `blue_…` | Without its veil the channel is below the noise floor, so it wasn't boosted. Deep shadows have these too |
| 8, 16, 32 | `red_undercorrected`, `green_…`, `blue_…` | The channel needed more gain or white balance than it could safely have, or its fading couldn't be measured, or the pixel is beyond the reach |
| 64 | `unknown_distance` | The pixel has no distance |
| 128 | `untouched` | The pixel is exactly as it was |

The reach is behind the reef by three quarters of the reef's own span. Beyond it the veil is only a guess, so
the gain falls, and is back to 1 at twice the reach.

A call with a mistake in it is refused, and changes nothing. It gets the first of these refusals that applies:

| Refusal, after `reefcolor_BadInput_` | The mistake |
|-|-|
| `sizes_differ` | The picture, the map and the mask aren't the same size |
| `bad_noise_floor` | `noise_floor` isn't positive and finite |
| `bad_max_gain` | `max_gain` is under 1, or isn't finite |
| `bad_min_span` | `min_span` isn't positive and finite |
| `bad_white_balance` | A multiplier isn't positive and finite |
| `too_few_pictures` | `combine` has fewer than three waters |
| `bad_water` | A given water has a number that's negative or not finite, or a fading or a reach of 0 |
| `bad_exposure` | An exposure isn't positive and finite, or makes a veil's level overflow |

A 24-megapixel picture takes 0.2 to 0.4 s on one core with AVX2, and about 10 MB besides your buffers.
The library keeps no state, so threads can restore different pictures at once. It aborts the process
if the buffers overlap or memory runs out.

## White balance

The library only measures the water between the camera and the reef. Daylight also loses much of its red on the
way down, so a deep reef is still blue-green once it's restored. A white balance takes that cast out. To find one:

1. Photograph a gray slate close up at the reef's depth, and restore that picture with the default balance.
2. Read the slate's color (r, g, b) where its mask is 0, and work out g/r, 1 and g/b.
3. Divide those three numbers by the greatest of them. That gives the same hues in a darker picture, and none
   of the balance is held back.

A slate of (0.125, 0.25, 0.4) gives 2, 1 and 0.625, and so a balance of 1, 0.5 and 0.3125. Set
`settings.white_balance = {1, 0.5f, 0.3125f}`, or give either caller this option as its first argument:

    dist/restore_photo --white-balance 1,0.5,0.3125 dist/reef.pfm dist/distances.pfm dist/restored.pfm dist/mask.pgm

If the option isn't followed by three positive, finite numbers between commas, the caller says so, writes nothing
and exits with 1.

Each channel of a corrected pixel is multiplied by its number, and so are its noise and its error. Bright results
aren't clipped, and untouched pixels keep their cast. Step 3 matters because a multiplier above 1 is a boost:
- It doesn't brighten a channel that's below the noise floor, or has no measured fading. But it does brighten the
  odd pixel of noise that just clears the floor, unless you raise `noise_floor`.
- It stops where the gain times the multiplier reaches `max_gain`, and the channel is then marked undercorrected.
  If red fades at a rate of 0.4, a multiplier of 4 has it marked from 2.3 m on, and not from 5.8 m.

## One water for a whole dive

A picture that's fitted alone gives a fish a slightly different color in each frame, and close-ups, bare sand,
sparse maps and dim frames can't be fitted at all. With one water from the dive's good frames, they're all corrected.

After building as above, run this to restore three reefs and a picture of bare sand:

    for name in reef1 reef2 reef3; do dist/make_sample dist/$name.pfm dist/$name.map.pfm; done
    dist/make_sample dist/sand.pfm dist/sand.map.pfm --bare-sand
    for name in dist/reef1 dist/reef2 dist/reef3 dist/sand; do
      printf '%s\t%s\t%s\t%s\t%s\n' $name.pfm $name.map.pfm 1 $name.restored.pfm $name.mask.pgm
    done >dist/dive.txt
    dist/restore_dive dist/dive.txt

It prints what became of each picture, and the dive's water at an exposure of 1:

    dist/reef1.pfm: measured
    dist/reef2.pfm: measured
    dist/reef3.pfm: measured
    dist/sand.pfm: not measured: too few shadows to tell the veil from the sea floor
    red: veil 0.030 at rate 0.33, fades at rate 0.40
    green: veil 0.198 at rate 0.16, fades at rate 0.10
    blue: veil 0.346 at rate 0.13, fades at rate 0.07
    reach: 24.2
    dist/reef1.pfm: corrected
    dist/reef2.pfm: corrected
    dist/reef3.pfm: corrected
    dist/sand.pfm: corrected

Each line of the list has a photograph, its map, its exposure, the restored picture and the mask, separated by
tabs. Paths start from the folder that you run it in. An exposure of 2 doubles every pixel. The caller uses the
default settings with any white balance that it's given, and holds one picture at a time. A picture that's left
alone is saved as it was, with its mask.

The caller writes nothing and exits with 1 if a line or an input is bad, fewer than three pictures give a water,
or an output would replace the list, any input or another output. If a write fails later, as on a full disk, it
stops with 1, and what it has saved stays.

The tool can make the same three calls as hosts/cpp/restore_dive.cpp:

| Call, after `reefcolor_` | What it does |
|-|-|
| `measure(pixels, distances, &settings)` | It returns the water, reason or refusal that `restore` would, and changes nothing. The water is in `ok.restored` |
| `combine(measurements)` | It takes a `reefcolor_Measurement{water, exposure}` for each picture that gave a water, and returns the dive's water at an exposure of 1 |
| `apply(pixels, distances, mask, &settings, &water, exposure)` | It multiplies the veil's levels by the exposure, and corrects and marks each pixel as `restore` does for that water. The result stays on the picture's own scale, and so does the water that it returns. It takes about as long as `restore`, and no memory |

`combine` divides each level by its exposure. Each number, the reach included, is then a weighted median, which is
the least value with at least half of the weight at or below it. A water's weight is its reach, except that the
greatest weight is cut to the second greatest. A fading is combined, and weighted, among just the waters that
measured it, and is unmeasured if fewer than three did.

## When a picture is left alone

A picture that's left alone comes back exactly as it went in, and its whole mask says so. `restore` and `measure`
give the first four of these reasons. `apply` fits nothing, so it gives only the last.

| Reason, after `reefcolor_Outcome_` | The rule |
|-|-|
| `too_few_pixels` | The picture has fewer than 10,000 usable pixels |
| `too_little_distance` | The reef isn't deep enough, or has fewer than three ranges. To be deep enough, it has to span both `min_span` and a quarter of its farthest distance |
| `too_few_shadows` | Under four fifths of the visible distance has shadows that match the fitted veil, or the darkest pixels don't get paler with distance. The veil then can't be told from the sea floor |
| `too_little_signal` | At no range is the lit floor ten times the noise floor in any channel. This is judged last |
| `wrong_water` | Over 3% of the usable pixels within the reach are too dark for the given water. Such a pixel is below three quarters of its veil, less the noise floor, in some channel |

A single channel can be too faint as well. Unless its lit floor is three times the noise floor at some range, it has
no `fade_rate`, so it loses its veil, gets no gain, and is marked in every pixel. For both of those thresholds, a range
doesn't count if it's taken for fish, has no shadows, or has a jump in it of over a tenth of its distance.

The input can't always settle what's a shadow or what's reef, so the fit has one simple rule for each question.

**A shadow** is a pixel that, in every channel, is six times nearer to the veil than the typical color at its range
is, or is within the noise floor of the veil. So it may be pale with haze. A range has shadows if one pixel in 200 is
one. Ranges that have none are left out of the final fit, but they are corrected. A range whose typical color is within
the noise floor of the veil isn't visible, and doesn't count.

**Shadows get paler with distance.** From half the distance of the farthest lit floor to all of it, the fitted veil has
to grow by a hundredth of that floor's own light, unless it's already as bright as that light.

**Open water** is whatever is at least twice as far as the range before it, if the shadows in front show that the veil
is complete there. If it has contrast, from uneven light or a diver, it also has to be four times as far, and have the
same hue at its nearest and its farthest. It's left out of the fit, the span and the reach.

**A fish** is whatever is in front of a gap, unless it's deep enough by itself, or something nearer is. There's a gap
where a range is farther than the one before it by over a tenth, and by over half of `min_span`. A fish is corrected,
but whatever its markings are, it's left out of the final fit, and adds no depth or brightness.

## Known limits

These limits remain for a tool that does all that it should.

### How far off the colors can be

The library assumes that at a distance z, each channel is `color * exp(-fade_rate * z) + level * (1 - exp(-rate * z))`.
Its aim is an error under 0.05 over sand and 0.08 over coral, for shadows on 5% to 30% of every range.

These errors were seen on synthetic reefs that reach out to 25 m, with no white balance, in the pictures that were
corrected and **in channels that the mask calls reliable**. Each is the worst for any fish, near or far, whose channels run
from 0.05 to 0.8. Light that the shadows reflect is taken for veil, so if they reflect 0.05, colors can be that much
darker besides.

| The reef | Worst error |
|-|-|
| Shadows on 5% to 30% of every range, from about 1 m on | 0.03 over sand, 0.08 over coral |
| Shadows on 5% to 30% of every range, in a tenth to three tenths of the light | 0.08 over sand or coral |
| Shadows on 5% to 30% of every range, with as many pixels at each distance, and 1% of the distances wrong | About 0.03 over sand and 0.08 over coral, but 2% were left alone, and 1 in 2,000 was off by 0.34 |
| White sand and dark coral, with a share of shadow that changes with distance from 5% to 30% | 0.08, or 0.13 if only about a third of it is sand |
| White sand, and coral that reflects under 0.1 on about half to three quarters of the floor | 0.8, since that coral can't be told from shadow |
| Shadows on only 1% or 2% of every range | 0.04 over sand, 0.12 over coral |
| Shadows on 70% of every range | 0.04 over sand, 0.3 over coral |
| A stretch with no shadows, in full light | 0.05 over sand, 0.36 over coral, since far dark coral passes for shadow |
| A stretch with no shadows, in a tenth to three tenths of the light | 0.12 over sand, 0.5 over coral |
| Coral with no shadows, in full light | 0.23. Up to 1 in 7 was corrected, and shouldn't have been |
| Coral with no shadows, in a tenth to six tenths of the light | 0.5, for about 1 in 80. With just a tenth, none was corrected |
| A short reef of large patches, from 1.4 to 3 m | Typically 0.35, and at most 2.0 |
| A level floor from 1 to 12 m, in patches of half a meter | Typically 0.26, and at most 1.1. A dive of five such views was off by 0.17 |
| A wall, with a twentieth of the pixels on a floor from 1 to 12 m | Typically 0.17, and at most 0.64 |
| A floor from 0.5 m on, with 98% of its pixels within 13 m | 0.08 over sand, 0.17 over coral |
| A reef that starts at 5 to 12 m, with fish in front of it | 0.07 over sand, 0.14 over coral |
| A map with only 10,000 known pixels | 0.04 over sand, 0.14 over coral |
| A map with only 10,000 known pixels, and no shadows far away | 0.06 over sand, 0.21 over coral |

### What else fools the fit

Each of these can give wrong colors with no warning in the mask:
- A floor that's dark, or has little red, such as seagrass or dim sand in murky water, can brighten with distance
  just as a veil does.
- Dark coral with no shadows can pass for them, if all of it is far away or it spans little distance. So can a school
  of dark fish far behind the reef, which put a far fish off by up to 0.36.
- Some mixtures of wrong distances give dark pixels that are paler at far ranges, and then the haze stays in.
- One bright range is enough. So a bright patch among shadows, or a school of fish right at the reef, can get a faint
  picture or channel through.

### Pictures that are left alone needlessly

- Some dim reefs would have come out well. In a tenth of the light, nearly all coral is left alone.
- A reef is left alone if it has a long stretch of bare sand, or shadows so rare that many ranges have none. So is one
  whose shadows are not much darker than the floor, or are pale and cover most of it.
- Water that has next to no veil is left alone, and so is a weak veil over shadows that aren't black. `apply` can
  still correct those.
- A picture whose only depth lies across gaps is left alone. A near rock may also be taken for a fish, and left out of the fit.
- A picture with darker shadows than the rest of its dive can be left alone as `wrong_water`. Measure the dive on views
  that reach 12 m or so, or `restore` that picture by itself.

### A dive's water

Combining only helps if most of the weight is with good pictures, so measure many different views, and leave out a
wall with a little floor. A photograph that's listed twice counts twice, and so can decide a dive.

`apply` only notices a veil that's much too bright, and checks nothing beyond the reach, though it marks all of that. So
take each exposure from the camera's settings, and start a new dive when the water or the daylight changes. Each of these
gives wrong colors with no warning in the mask:
- If the water has too little veil, or the exposure is given too low, the haze that's left is boosted along with its
  noise. With half the true veil, a fish at 4 m was off by 0.09, and a black shadow at 14 m came out with a green of 0.36.
- A veil or an exposure can be too high by up to about a third. That put a fish at 4 m off by 0.05.
- A veil can be far too bright if the picture has few shadows. Bare sand passed with its exposure given 1.5 times too
  high, and a close-up of coral with 3 times, which put a fish at 4 m off by 0.27.
- The fading can be wrong, or the reach too long. A red fading of 0.5 for 0.4 put a fish at 4 m off by 0.37.

### The two callers

- Neither takes account of a PFM file's scale, and the mask doesn't warn of that. The noise floor is too low if the
  samples run to 255, and a dive's colors are wrong if its files differ in scale. So save samples from 0 to 1 and maps in
  meters, or call the library with a `noise_floor` on their scale.
- `restore_dive` has one noise floor for all exposures, so it boosts noise, unmarked, in a picture that a higher ISO
  brightened. Call `apply` with each picture's own `noise_floor`.
- A picture that `restore_photo` saves to standard output is spoiled by the report, so save it to a file.

## What's proved, and what's tested

**It isn't proved that the colors are right, even where the mask is 0.** The proofs say that a picture is
corrected for the water that was fitted or given, and would hold if that water or its reach were wrong.
Noise is judged by that water's veil too. If the veil is too faint, the haze and noise that are left pass for
signal, and can be boosted and called reliable.

### Proved

These are proved of `restore`, for every input:
- A pixel whose distance is unknown, or whose color isn't finite, is unchanged. Unless the call is refused,
  it's marked untouched, and the mask says whether its distance is known. In a corrected picture, every other
  pixel is corrected.
- Each channel of a corrected pixel has exactly the value that these steps give:
  1. It loses the veil that the formula under "Known limits" gives, and stops at black.
  2. If it's still at or above the noise floor, and its fading was measured, it gets the gain that the
     fading calls for, up to a cap. The cap rises evenly from 1 at the noise floor to `max_gain` at twice
     the floor. A pixel that's 2 m beyond the reach gets the gain of one that's 2 m short of it, and so on
     down to no gain.
  3. It's multiplied by its white balance, so a multiplier of 1 leaves it as it is. One above 1 is skipped
     if the channel is below the noise floor or its fading wasn't measured. Otherwise it stops where the
     gain times the multiplier is `max_gain`, or at the greatest float.
- Such a channel is marked unrecoverable exactly when it's below the noise floor without its veil.
- Any other is marked undercorrected exactly when its fading wasn't measured, it's beyond the reach,
  or it didn't get all of its gain or all of its multiplier.
- A channel that's unrecoverable, or whose fading wasn't measured, comes out no brighter than it went in,
  or black.
- A corrected channel is finite, isn't negative, and is black or at most `max_gain` times what it was.
- A fading never counts as measured unless its rate is above 0.
- A flat scene is left alone. That's proved only if the whole map is flat: no two known distances are apart
  by both `min_span` and a quarter of the farther one. A wall with anything in front or behind is only
  tested.
- The reason is `too_few_pixels` exactly when fewer than 10,000 pixels are usable.
- A picture that's left alone, for any reason, is unchanged, and its whole mask says so.
- A call is refused exactly when a size or a setting is wrong, and then nothing changes.
- The refusal is `bad_white_balance` exactly when the balance is wrong, and the sizes and the other settings
  are right. That's proved of `measure` and `apply` too.
- A valid balance never changes the water that's returned, whether the picture is corrected, or the reason
  why not. That's proved of `measure` and `apply` too.
- A call ends, and doesn't panic.

These are proved of the calls for a dive, for every input:
- `measure` is refused exactly when a size or a setting is wrong. Whenever `restore` isn't refused,
  `measure` returns the same water or reason. It has no way to change the picture.
- Each number that `combine` returns is the weighted median above, with no rounding in the weights, and a
  fading is unmeasured exactly when fewer than three waters measured it. Turning a reach into its weight
  is only tested.
- Whichever water is left out, each combined number lies within those of the others, at an exposure of 1.
  The waters' order changes no number. A water that's given twice counts as two, and so can decide a dive.
- `apply` gives `wrong_water` exactly when its rule in the table of reasons says so. The picture is then unchanged, and its
  whole mask says so.
- It corrects any other picture, and whatever the water is, each pixel keeps the rules for `restore`'s
  pixels: its value, its marks, the limit, and no change if its distance is unknown.
- `combine` and `apply` are refused exactly for the mistakes in the table of refusals, and then nothing
  changes. They get the first refusal that applies, but which one a wrong size, `noise_floor`, `max_gain` or
  `min_span` gets is only tested.
- Each call ends, and doesn't panic.

These are proved of the gain in step 2, for a channel that's above the noise floor and within the reach, and
whose fading was measured. The white balance comes afterward, and may dim or brighten it further.
- The gain is at least 1, and never more than the fading calls for.
- Of two pixels at the same distance, the brighter never comes out darker.
- Noise that only just clears the floor gets little gain. Up to 1.1 times the floor, the gain goes at most
  about a tenth of the way from 1 to `max_gain`.
- From 2.01 times the floor, only `max_gain` holds the gain back.

The last two are proved for a floor from 1e-12 to 1e12, values up to 1e12, and a `max_gain` up to a million.

### Only tested

The proofs take Stet's `exp` as it is, and would hold if `restore` left every picture alone. The rest is only
tested, on synthetic scenes and not yet on real photographs. `stet prove --thorough` checks the proofs, and
`stet test --thorough --scripts` runs the tests, which check these things:
- A scene with enough distance and shadows is corrected, its fitted veil and fading are close to the truth, and
  so its colors are right. Tests draw the water, the floor, the seed and shadows that reflect up to 0.05. They
  check the color and the mask of fish at 25 distances, for shadows on 5% to 30% of every range and for a stretch
  with no shadows, and allow 0.05 over sand. Over white sand and dark coral they check fish at 12 distances, and
  allow 0.08. The other errors on this page come from trials that aren't kept as tests.
- A fish up to 30 m behind a floor of sand is right or marked, and its noise isn't boosted.
- Open water from 200 m on changes neither a reef's colors nor its reach, and gets no wall or dim reef
  corrected. Tests draw water whose brightness varies by up to a half, with a diver in up to a tenth of it.
- One fish in front, or two, of any size and with any markings, gets no wall, dim reef or faint channel through.
- Padding that's exactly black doesn't spoil the fit. A picture with any number of nearly black pixels of one
  shade, up to 0.01, gets its colors back or is left alone.
- A picture with too few shadows is found out. A test draws sand and coral with shadows at any stretch of
  distance, and expects each picture to be left alone or to get its colors back, as far as the table of errors says.
- A picture or a channel that's too faint is found out. Tests draw sand on each side of both thresholds, with each
  channel as the weakest.
- The reach ends where it should, and murky open water at 30 m doesn't stretch it.
- The fit uses the caller's settings, on any scale, and ignores pixels that aren't usable.
- The other reasons for leaving a picture alone are given when they should be.
- A dive's water is close to the truth. Five reefs at different exposures give a fish at 4 m its color within
  0.02, over bare sand, on a wall, with a sparse map and in dim light.
- Applying a reef's own water gives what `restore` does, bit for bit.
- The veil, the gain and the white balance are close to their formulas in double precision.
- A NaN in an unchanged pixel keeps its exact bits, and the reasons and refusals keep their numbers.
- The two C++ callers read, write and refuse what this page says.
