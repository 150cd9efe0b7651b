# reefcolor

A library, called from C++, that removes haze and color loss from reef photographs. Given a linear
image and a distance for each pixel, it fits the veil to the darkest pixels at each range, estimates
how each color fades, corrects the image in place, and writes a reliability mask. It can also
measure one water from a dive's good frames, and correct all of the dive's frames for that.

## Try it

    stet release reefcolor.stet --lib c -o dist/c
    for name in make_sample restore_photo restore_dive; do
      c++ -std=c++17 -O2 -fvisibility=hidden -Idist/c hosts/cpp/$name.cpp dist/c/libreefcolor.a -pthread -o dist/$name
    done
    dist/make_sample dist/reef.pfm dist/distances.pfm
    dist/restore_photo dist/reef.pfm dist/distances.pfm dist/restored.pfm dist/mask.pgm

That draws a hazy reef with five orange fish, restores it, and prints what the water did:

    red: veil 0.030 at rate 0.33, fades at rate 0.40
    green: veil 0.198 at rate 0.16, fades at rate 0.10
    blue: veil 0.346 at rate 0.13, fades at rate 0.07

The caller won't save over one of its inputs, and refuses a file whose size doesn't match its header.

GIMP and ImageMagick open the files. The farthest fish comes out green, because none of its red
reached the camera, and the mask says so. **Check the mask before you trust a fish's color.**

## Call it

```cpp
#include <vector>
#include "reefcolor.h"

// A reefcolor_Rgb is three floats. Returns whether the picture was corrected.
bool restore(std::vector<reefcolor_Rgb> &pixels, const std::vector<float> &meters,
             std::vector<uint8_t> &mask) {
  mask.assign(pixels.size(), reefcolor_untouched);
  reefcolor_Settings settings = reefcolor_default_settings();
  settings.noise_floor = 0.003f;  // Measure this on open water, for your camera and its ISO.

  auto result = reefcolor_restore({pixels.data(), pixels.size()}, {meters.data(), meters.size()},
                                  {mask.data(), mask.size()}, &settings);
  return result.kind == reefcolor_OutcomeOrBadInput_ok && result.ok.kind == reefcolor_Outcome_restored;
}
```

| Setting | Default | Meaning |
|-|-|-|
| `noise_floor` | 0.004 | The least signal that isn't noise: about three standard deviations of the camera's noise on open water, on the pixels' scale |
| `max_gain` | 10 | The limit: the most that any channel is multiplied by, its white balance included |
| `min_span` | 1 | The least distance that the scene has to span, in the map's unit |
| `white_balance` | 1, 1, 1 | What the restored `red`, `green` and `blue` are multiplied by, as "White balance" below says |

A distance is unknown unless it's positive and finite. Mark open water as unknown, since the fit only
recognizes it if the map puts it far behind the reef, at 200 m or so. Mark clipped pixels as unknown too, take
out lens shading first, and restore a picture only once. "Known limits" below says why.

The call fails if the buffers' sizes differ or a setting is out of range. Otherwise it returns the fitted water,
or the reason why it left the picture alone. dist/c/reefcolor.h describes each case.

A pixel's byte in the mask is 0 if it was fully corrected. Otherwise it has these bits:

| Bits | Name, after `reefcolor_` | Meaning |
|-|-|-|
| 1, 2, 4 | `red_unrecoverable`, `green_…`, `blue_…` | Without its veil the channel is below the noise floor, so it wasn't boosted. Deep shadows have these too |
| 8, 16, 32 | `red_undercorrected`, `green_…`, `blue_…` | The channel needed more gain or white balance than it could safely have, or its fading couldn't be measured, or the pixel is beyond the fit's reach |
| 64 | `unknown_distance` | The pixel has no distance |
| 128 | `untouched` | The pixel is exactly as it was |

The fit is trusted out to the water's `reach`, which is behind the reef by three quarters of the
reef's own span. A fish that's farther away is marked, and its gain falls back to 1 at twice the
reach, since the veil there is only a guess.

A 24-megapixel picture takes 0.2 to 0.4 s on one core with AVX2, and about 10 MB besides your buffers.
The library keeps no state, so threads can restore different pictures at once. It aborts the process
if the buffers overlap or memory runs out.

## White balance

Daylight loses much of its red on the way down, so a deep reef is still blue-green once it's restored.
To take that cast out, set `settings.white_balance = {2, 1, 0.5f}`, or give either caller this option
before its other arguments:

    dist/restore_photo --white-balance 2,1,0.5 dist/reef.pfm dist/distances.pfm dist/restored.pfm dist/mask.pgm

To get the numbers, photograph a gray slate close up at the reef's depth, restore that picture with the
default balance, and read the slate's color (r, g, b) where its mask is 0. The balance is then g/r, 1, g/b.

Each channel of a corrected pixel is multiplied by its number, and bright results aren't clipped. Pixels
that are untouched keep their cast. One below 1 dims its channel. **One above 1 is a boost, and the rules
on boosts hold:**
- A channel that's below the noise floor, or has no measured fading, isn't brightened.
- Any other stops where its gain times its multiplier reaches `max_gain`, and is then marked
  undercorrected. If red fades at a rate of 0.4, a multiplier of 4 has it marked from 2.3 m on, where it
  would have been from 5.8 m.

To have nothing held back, divide all three numbers by the greatest, which gives the same hues in a darker
picture. A multiplier scales its channel's noise and error too, and the errors below are without one.

A multiplier that isn't positive and finite is refused as `reefcolor_BadInput_bad_white_balance`, after the
sizes and the other settings. So start from `reefcolor_default_settings()`, since settings that leave the
balance out have zeros there. If the option's value isn't three such numbers between commas, a caller says
so, writes nothing and exits with 1.

## One water for a whole dive

A picture that's fitted alone gives a fish a slightly different color in each frame, and close-ups,
bare sand, sparse maps and dim frames can't be fitted at all. With one water, they're all corrected.
**A dive needs some long views,** since short reefs of large patches measure the water badly, and
combining only helps if most of the weight is with good pictures. Long views of patchy coral can still be
off, as "Known limits" says.

After building as above, this restores three reefs and a picture of bare sand:

    for name in reef1 reef2 reef3; do dist/make_sample dist/$name.pfm dist/$name.map.pfm; done
    dist/make_sample dist/sand.pfm dist/sand.map.pfm --bare-sand
    for name in dist/reef1 dist/reef2 dist/reef3 dist/sand; do
      printf '%s\t%s\t%s\t%s\t%s\n' $name.pfm $name.map.pfm 1 $name.restored.pfm $name.mask.pgm
    done >dist/dive.txt
    dist/restore_dive dist/dive.txt

It prints what became of each picture, and the dive's water at an exposure of 1:

    dist/reef1.pfm: measured
    dist/reef2.pfm: measured
    dist/reef3.pfm: measured
    dist/sand.pfm: not measured: too few shadows to tell the veil from the sea floor
    red: veil 0.030 at rate 0.33, fades at rate 0.40
    green: veil 0.198 at rate 0.16, fades at rate 0.10
    blue: veil 0.346 at rate 0.13, fades at rate 0.07
    reach: 24.2
    dist/reef1.pfm: corrected
    dist/reef2.pfm: corrected
    dist/reef3.pfm: corrected
    dist/sand.pfm: corrected

Each line of the list has a photograph, its map, its exposure, the restored picture and the mask,
separated by tabs. Paths start from the folder that you run it in. An exposure of 2 doubles every pixel.
The caller uses the default settings, and holds one picture at a time. A picture that's left alone is
saved as it was, with its mask. `dist/restore_dive --white-balance 2,1,0.5 dist/dive.txt` uses that balance
for every picture.

It writes nothing and exits with 1 if a line or an input is bad, fewer than three pictures give a water,
or an output would replace the list, any input or another output. If a write fails later, as on a full
disk, it stops with 1, and what it has saved stays.

The tool makes the same three calls as hosts/cpp/restore_dive.cpp:

| Call, after `reefcolor_` | What it does |
|-|-|
| `measure(pixels, distances, &settings)` | Returns the water, reason or refusal that `restore` would, and changes nothing. The water is in `ok.restored` |
| `combine(measurements)` | Takes a `reefcolor_Measurement{water, exposure}` for each picture that gave a water, and returns the dive's water at an exposure of 1 |
| `apply(pixels, distances, mask, &settings, &water, exposure)` | Multiplies the veil's levels by the exposure, and corrects and marks each pixel as `restore` does for that water. The result stays on the picture's own scale, and so does the water that it returns |

`combine` divides each level by its exposure. Each number, the reach included, is then a weighted median:
the least value with at least half of the weight at or below it. A water's weight is its reach, except
that the greatest weight is cut to the second greatest. A fading is combined, and weighted, among just
the waters that measured it, and is unmeasured if fewer than three did.

These mistakes are refused, in this order, and then nothing changes. `apply` first checks the sizes and
the settings.

| Refusal, after `reefcolor_BadInput_` | When |
|-|-|
| `too_few_pictures` | `combine` has fewer than three waters |
| `bad_water` | A number is negative or not finite, or a fading or the reach is 0 |
| `bad_exposure` | An exposure isn't positive and finite, or makes a level overflow |

`apply` takes about as long as `restore`, and no memory. It fits nothing, so the rules on too little
distance and too few shadows, pixels or signal govern only `restore` and `measure`.

### The wrong water

`apply` leaves a picture alone, as `reefcolor_Outcome_wrong_water`, if **over 3% of its usable pixels
within the reach are too dark**: below three quarters of their veil, less the noise floor, in some
channel. A usable pixel has a known distance, and a color that's finite and not exactly black.

That only catches a veil that's much too bright. With any of these, colors are wrong **with no warning in
the mask**:
- A water with too little veil, or an exposure that's given too low. The haze that's left passes for
  signal, so it's boosted along with its noise. With half the true veil, a fish at 4 m was off by 0.09,
  and a black shadow at 14 m came out with a green of 0.36.
- A veil or an exposure that's too high by up to about a third. That put the fish off by 0.05.
- A veil that's far too bright, if the picture has few shadows. Bare sand passed with its exposure given
  1.5 times too high, and a close-up of coral with 3 times, which put the fish off by 0.27.
- A wrong fading, or a reach that's too long. A red fading of 0.5 for 0.4 put the fish off by 0.37.

Nothing beyond the reach is checked, though it's all marked. So start a new dive when the water or the
daylight changes.

## What counts as reef

The input can't always settle that, so the calls that fit have one simple rule for each thing that isn't reef.

### Open water

**Whatever is at least twice as far as the range before it is open water, if the shadows in front show that the
veil is complete there.** It's left out of the fit, the span and the reach. If it has contrast, from uneven
light or a diver, it also has to be four times as far, and have the same hue at its nearest and its farthest.

The rule misses open water that the map puts too near for the veil to be complete, such as at 60 m in clear
water, or that has no shadows in front of it. If that's uneven, it can stretch the reach, or get a picture
corrected **with no warning in the mask**. So give open water an unknown distance if you can.

### A fish in front

**Whatever is in front of a gap is taken for fish, unless it's deep enough by itself,** or something nearer
is. There's a gap where a range is farther than the one before it by over a tenth, and by over half of
`min_span`. Deep enough is `min_span`, and a quarter of its farthest distance. A fish is corrected, but whatever
its markings are, it's left out of the final fit, and adds no depth or brightness.

So a picture whose only depth lies across gaps is left alone, and a near rock may be left out. That includes a
map with coarse steps, for which `min_span` has to be at least twice a step.

The rule misses a fish that's close to the reef or behind it, one that the map joins to the reef with
distances in between, and a school that's deep by itself. If those have dark markings, they can get a wall or a
faint reef corrected, **with no warning in the mask**. Give them an unknown distance when you measure the water.

### Nearly black pixels

**Shadows get paler with distance.** From half the distance of the farthest lit floor to all of it, the fitted
veil has to grow by a hundredth of that floor's own light, unless it's already as bright as that light. Otherwise
the darkest pixels aren't shadows, and the picture is left alone as `reefcolor_Outcome_too_few_shadows`. That
happens once about 1% of the pixels are nearly black, as in a border with a black level. To get such a picture
corrected, give them an unknown distance, or make them exactly 0.

The rule also leaves alone water that has next to no veil, or a weak one over shadows that aren't black. It can
miss dark pixels that happen to be paler at far ranges, as some mixtures of wrong distances are, and a gray border
that's paler than the nearest shadows, from about 0.02 on. Then the haze stays in, **with no warning in the mask**.

## Too sparse or too faint

Such input can't settle the true colors, so the calls that fit have one simple rule for each kind.

| The picture needs | Or else |
|-|-|
| 10,000 pixels with a known distance, and a color that's finite and not exactly black | It's left alone, as `reefcolor_Outcome_too_few_pixels` |
| A lit floor that's ten times the noise floor, at some range and in some channel | It's left alone, as `reefcolor_Outcome_too_little_signal`. This is judged last, so any other reason comes first |
| For each channel, a lit floor that's three times the noise floor at some range | That channel has no `fade_rate`. It loses its veil, gets no gain, and is marked in every pixel |

The lit floor is a range's typical color, without its shadows or its veil. A range doesn't count if it's
taken for fish, has no shadows, or reaches across a gap of over a tenth of its distance.

These rules have limits:
- They leave alone some dim reefs that would have come out well. In a tenth of the light, that's nearly
  all coral.
- A picture that only just passes can still be off **with no warning in the mask**, as the table of errors
  below says.
- One range is enough. So a bright patch among shadows, or a school of fish right at the reef, can get a
  faint picture or channel through.
- They trust `noise_floor`. If that's set too low, faint pictures pass.

## Too few shadows

Without shadows the veil can't be told from the sea floor, so the picture is left alone, and the
reason is `reefcolor_Outcome_too_few_shadows`. To see it, add `--bare-sand` to `make_sample`'s line.

**The rule: four fifths of the scene's visible distance must have shadows that match the fitted veil.**
- A pixel is such a shadow if, in every channel, it's six times nearer to the veil than the typical
  color at its range is, or within the noise floor of the veil. So it may be pale with haze.
- A range has shadows if one pixel in 200 is one. Ranges that have none are left out of the final
  fit, but they are corrected.
- A range whose typical color is within the noise floor of the veil isn't visible, and doesn't count.

These can still fool it, and then colors are wrong **with no warning in the mask**:
- A floor that's dark, or has little red, such as seagrass or dim sand in murky water. Its darkest
  pixels can brighten with distance just as a veil does.
- Dark coral with no shadows, if all of it is far away or it spans little distance.
- Far dark coral in a stretch with no shadows, or a school of dark fish far behind the reef. A far
  fish was then off by up to 0.36.
- A dim picture that's just bright enough to be corrected, or a map with little more than 10,000 known
  pixels. The table below has both.

It can also leave alone a picture that could have been corrected: one with a long stretch of bare
sand, with shadows so rare that many ranges have none, or with shadows that are not much darker than
the floor, or are pale and cover most of it.

## What it assumes

At a distance z, each channel is `color * exp(-fade_rate * z) + level * (1 - exp(-rate * z))`. That
needs even daylight with no strobe, no lens shading or clipping, a reef of about the same typical color near
and far, and wrong distances for under 2% of the pixels at each range. If a scene breaks those, its colors can be
wrong **with no warning in the mask**, though the proved rules hold.

These errors were seen on synthetic reefs that reach out to 25 m, in the pictures that were corrected and
the channels that the mask calls reliable. Each is the worst for any fish, near or far, whose channels run from 0.05 to 0.8. **Light
that the shadows reflect is taken for veil,** so if they reflect 0.05, colors can be that much darker
besides.

| The reef | Worst error |
|-|-|
| Shadows on 5% to 30% of every range, from about 1 m on | 0.03 over sand, 0.08 over coral |
| The same over white sand and dark coral, though the share of shadow changes with distance | 0.08, or 0.13 if only about a third of it is sand |
| The same, if the coral reflects under 0.1 and covers about half to three quarters of the floor | 0.8, since it can't be told from shadow |
| Shadows on only 1% or 2% of every range | 0.04 over sand, 0.12 over coral |
| Shadows on 70% of it | 0.04 over sand, 0.3 over coral |
| A stretch with no shadows | 0.05 over sand, 0.36 over coral |
| The same, in a tenth to three tenths of the light | 0.12 over sand, 0.5 over coral |
| Coral with no shadows, in full light | 0.23. Up to 1 in 7 was corrected, and shouldn't have been |
| The same, in a tenth to six tenths of the light | 0.5, for about 1 in 80. With just a tenth, none was corrected |
| The first reef, with wrong distances for 1% of the pixels, if each distance has as many pixels | About the same, but 2% were left alone, and 1 in 2,000 was off by 0.34 |
| The first reef, in a tenth to three tenths of the light | 0.08 over sand or coral |
| A short reef of large patches, from 1.4 to 3 m | Typically 0.35, and at most 2.0, over the owner's 40 reefs |
| A level floor from 1 to 12 m, in patches of half a meter | Typically 0.26, and at most 1.1 |
| A wall, with a twentieth of the pixels on a floor from 1 to 12 m | Typically 0.17, and at most 0.64 |
| A floor from 0.5 m on, with 98% of its pixels within 13 m | 0.08 over sand, 0.17 over coral |
| A reef that starts at 5 to 12 m, with fish in front of it | 0.07 over sand, 0.14 over coral |
| A map with only 10,000 known pixels | 0.04 over sand, 0.14 over coral |
| The same, with no shadows far away | 0.06 over sand, 0.21 over coral |

The aim is 0.05 over sand and 0.08 over coral, for shadows on 5% to 30% of every range. A reef of large
patches misses that by far, especially if it's short, and so can a wall with a little floor, or much dark coral
among sand. A very near floor can miss it too, and so can one that's dim, far or sparsely mapped, though it clears
the rules above.

## Known limits

Unless it says that a picture is left alone, each of these gives wrong colors or boosted noise **with no warning
in the mask**. REVIEWS.md has the inputs.

| Limit | What the tool can do |
|-|-|
| Patchy coral gives the wrong fading, even in a long view. A dive of five such views was off by 0.17 | Measure the water on many different views, of a floor that's finely mixed |
| So does a wall with a little floor | Leave it out of the measuring, and apply the dive's water |
| On a level floor, wrong distances for 1% to 2% of the pixels crowd the far ranges. Most such pictures are left alone, but some may be corrected wrongly | Give doubtful pixels an unknown distance |
| A floor that's darker far away passes for fading. At half as bright, a fish was off by 1.0 | Measure the water over a floor that's the same near and far |
| Lens shading passes for water. With corners 30% darker, a fish was off by up to 0.7 | Take it out first |
| Clipped highlights are taken for true values | Give clipped pixels an unknown distance |
| A camera's noise grows with the light, so a noise floor that's measured in the dark is too low | Measure it on open water |
| A restored picture is usually left alone, but may be corrected again | Restore a picture only once |
| A white balance brightens the odd pixel of noise that just clears the floor | Raise `noise_floor`, or scale the balance so that its greatest multiplier is 1 |
| `apply` doesn't notice an exposure that's given too low, or a little too high | Take each exposure from the camera's settings |
| A picture with darker shadows than the rest of its dive can be left alone as `wrong_water` | Measure the dive on views that reach 12 m or so, or `restore` that picture by itself |
| A photograph that's listed twice counts twice, and so can decide a dive | List each one once |
| `restore_dive` has one noise floor for all exposures, which is too low for a picture that a higher ISO brightened | Call `apply` with each picture's own `noise_floor` |
| `restore_dive` takes no account of a PFM file's scale | Save all of a dive's photographs on one scale, and its maps in meters |
| Nor does `restore_photo`, so its noise floor is too low if the samples run to 255 | Save samples from 0 to 1, or call the library with a `noise_floor` on their scale |
| A picture that `restore_photo` saves to standard output is spoiled by the report | Save it to a file |

## What's proved, and what's tested

**It isn't proved that the colors are right, even where the mask is 0.** The proofs say that a picture is
corrected for the water that was fitted or given, and would hold if that water or its reach were wrong.
Noise is judged by that water's veil too. If the veil is too faint, the haze and noise that are left pass for
signal, and can be boosted and called reliable. "Known limits" has pictures where the fit goes wrong.

These are proved of `restore`, for every input:
- A pixel whose distance is unknown, or whose color isn't finite, is unchanged. Unless the call is refused,
  it's marked untouched, and the mask says whether its distance is known. In a corrected picture, every other
  pixel is corrected.
- Each channel of a corrected pixel has exactly the value that these steps give:
  1. It loses the veil that the formula above gives, and stops at black.
  2. If it's still at or above the noise floor, and its fading was measured, it gets the gain that the
     fading calls for, up to a cap. The cap rises evenly from 1 at the noise floor to `max_gain` at twice
     the floor. A pixel that's 2 m beyond the reach gets the gain of one that's 2 m short of it, and so on
     down to no gain.
  3. It's multiplied by its white balance, so a multiplier of 1 leaves it as it is. One above 1 is skipped
     if the channel is below the noise floor or its fading wasn't measured. Otherwise it stops where the
     gain times the multiplier is `max_gain`, or at the greatest float.
- Such a channel is marked unrecoverable exactly when it's below the noise floor without its veil.
- Any other is marked undercorrected exactly when its fading wasn't measured, it's beyond the reach,
  or it didn't get all of its gain or all of its multiplier.
- A channel that's unrecoverable, or whose fading wasn't measured, comes out no brighter than it went in,
  or black.
- A corrected channel is finite, isn't negative, and is black or at most `max_gain` times what it was.
- A fading never counts as measured unless its rate is above 0.
- A flat scene is left alone. That's proved only if the whole map is flat: no two known distances are apart
  by both `min_span` and a quarter of the farther one. A wall with anything in front or behind is only
  tested.
- The reason is `too_few_pixels` exactly when fewer than 10,000 pixels have a known distance and a color
  that's finite and not exactly black.
- A picture that's left alone, for any reason, is unchanged, and its whole mask says so.
- A call is refused exactly when a size or a setting is wrong, and then nothing changes.
- The refusal is `bad_white_balance` exactly when the balance is wrong, and the sizes and the other settings
  are right. That's proved of `measure` and `apply` too.
- A valid balance never changes the water that's returned, whether the picture is corrected, or the reason
  why not. That's proved of `measure` and `apply` too.
- A call ends, and doesn't panic.

These are proved of the calls for a dive, for every input:
- `measure` is refused exactly when a size or a setting is wrong. Whenever `restore` isn't refused,
  `measure` returns the same water or reason. It has no way to change the picture.
- Each number that `combine` returns is the weighted median above, with no rounding in the weights, and a
  fading is unmeasured exactly when fewer than three waters measured it. Turning a reach into its weight
  is only tested.
- Whichever water is left out, each combined number lies within those of the others, at an exposure of 1.
  The waters' order changes no number. A water that's given twice counts as two, and so can decide a dive.
- `apply` gives `wrong_water` exactly when the rule above says so. The picture is then unchanged, and its
  whole mask says so.
- It corrects any other picture, and whatever the water is, each pixel keeps the rules for `restore`'s
  pixels: its value, its marks, the limit, and no change if its distance is unknown.
- `combine` and `apply` are refused exactly for the mistakes above, with the first refusal in that table
  that applies, and then nothing changes. Which refusal a wrong size, `noise_floor`, `max_gain` or
  `min_span` gets is only tested.
- Each call ends, and doesn't panic.

These are proved of the gain in step 2, for a channel that's above the noise floor and within the reach, and
whose fading was measured. The white balance comes afterward, and may dim or brighten it further.
- The gain is at least 1, and never more than the fading calls for.
- Of two pixels at the same distance, the brighter never comes out darker.
- Noise that only just clears the floor gets little gain. Up to 1.1 times the floor, the gain goes at most
  about a tenth of the way from 1 to `max_gain`.
- From 2.01 times the floor, only `max_gain` holds the gain back.

The last two are proved for a floor from 1e-12 to 1e12, values up to 1e12, and a `max_gain` up to a million.

The proofs take Stet's `exp` as it is, and would hold if `restore` left every picture alone. These are only
tested, on synthetic scenes and not yet on real photographs:
- That a scene with enough distance and shadows is corrected at all, that the fitted veil and fading
  are close to the truth, and so that the colors are right. Tests draw the water, the floor, the seed
  and shadows that reflect up to 0.05. They check the color and the mask of fish at 25 distances, for
  the first row of the table of errors and for a stretch with no shadows, and allow 0.05 over sand. They check
  the second row with fish at 12 distances, and allow 0.08. The other rows come from trials that aren't kept as tests.
- That a fish up to 30 m behind a floor of sand is right or marked, and that its noise isn't boosted.
- That open water from 200 m on changes neither a reef's colors nor its reach, and gets no wall or dim reef
  corrected. Tests draw water whose brightness varies by up to a half, with a diver in up to a tenth of it.
- That one fish in front, or two, of any size and with any markings, gets no wall, dim reef or faint channel
  through.
- That padding that's exactly black doesn't spoil the fit, and that a picture with any number of nearly black
  pixels of one shade, up to 0.01, gets its colors back or is left alone.
- Finding that there are too few shadows. A test draws sand and coral with shadows at any stretch of
  distance, and expects each picture to be left alone or to get its colors back, as far as that table
  says.
- Finding that a picture or a channel is too faint. What then happens to it is proved above. Tests draw
  sand on each side of both limits, with each channel as the weakest.
- Where the reach ends, and that murky open water at 30 m doesn't stretch it.
- That the fit uses the caller's settings, on any scale, and ignores pixels that can't be corrected.
- The other reasons for leaving a picture alone.
- That a dive's water is close to the truth. Five reefs at different exposures give a fish at 4 m its color
  within 0.02, over bare sand, on a wall, with a sparse map and in dim light. The errors under "The wrong
  water" come from single trials that aren't kept as tests.
- That applying a reef's own water gives what `restore` does, bit for bit.
- That the veil, the gain and the white balance are close to their formulas in double precision.
- That a NaN in an unchanged pixel keeps its exact bits, and that the reasons and refusals keep their
  numbers.
- The C++ callers. test/hosts.sh builds and runs the C++ tests, which are in hosts/cpp/.
