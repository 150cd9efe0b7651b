# Reviews

## 2027-01-09, of 94dbcf6

I called the released library from C++ on drawn reefs with known colors, in the tests' three waters:
noisy and stepped maps, many ties, walls, open water, borders, marked fish, patches, clipped and 8-bit
pixels, dives and the gray slate. I gave both callers links, repeats, bad lists, files cut short, a full
disk and their own output. Nothing panicked or replaced an input. 24 megapixels took 0.2 to 0.5 s, and
2.6 s with random bits for distances. I tried no real photographs.

Unless it says otherwise, a case has the default settings and the lagoon. "The reef" is that of the
tickets: 60,000 pixels of garden coral from 1 to 12 m, 15% of them black shadows, with noise of 0.001.
A fish is (0.75, 0.45, 0.08). Errors count only channels that the mask calls reliable.

### Bugs, worst first

**1. If 1% of the pixels are nearly black, the haze stays in, and wrong colors are called reliable.**
- Input: the reef, with every 100th pixel replaced by a black surface that's 0.3 m from the camera, and
  the map left as it was. Or `make_sample`'s picture, with its left 9 columns of 900 set to 0.001 in
  each channel, as a border with a black level would be.
- Right: the usual colors, within 0.08, or a picture that's left alone. Rule 7 says so, and README.md allows
  wrong distances for under 2% of the pixels. With every 150th pixel, 6 columns, or a border of exactly 0,
  the fish are within 0.01.
- Seen: both are corrected, for a veil of about 0. In the reef, a fish at 4 m is (0.38, 0.39, 0.18), and a
  black shadow at 8 m is (0.12, 0.14, 0.20). Both have a mask of 32, so red and green count as reliable.
  In the sample, the fish at 3.8 m is (0.57, 0.33, 0.16) for (0.8, 0.3, 0.05), with a mask of 32. The one at
  17 m has no red left, but is boosted to a red of 0.28 and not marked unrecoverable, against rule 2.

**2. A fish with a dark eye or stripes gets a faint reef past the rules on too little signal.**
- Input: the reef from 10 to 22 m, and a fish of 6,000 pixels spread from 1.9 to 2.1 m, with every 100th
  of them 0.01 in each channel.
- Right: red has no fading and is marked, as it is if the fish has no dark pixels. Rule 12 says so, and
  NOTES.md says that "a fish in front of a faint reef doesn't make it bright enough".
- Seen: red fades at 0.49 for 0.4, and a fish at 4 m has a red of 1.10, with a mask of 0. All of 20 seeds
  were corrected, with a typical error of 0.34.
- Rule 11 breaks too. The reef from 4 to 12 m, in `clear_water` and a tenth of the light, gives
  `too_little_signal`, alone or with the plain fish. With the marked one it's corrected, and a fish at 4 m
  has a red of 1.45, as if in full light, with a mask of 0.

**3. Such a fish also gets a flat wall corrected.**
- Input: the reef with every pixel at 5 m, and that fish, with every 50th pixel dark.
- Right: it's left alone, as it is if the fish has no dark pixels. Rule 4 says so, and NOTES.md says that
  a fish in front of a flat wall doesn't make it deep.
- Seen: it's corrected for all of 20 seeds, in each water. A fish at 2 m is (1.28, 0.64, 0.06), with a mask
  of 32. One at 5 m has an unmarked green of 1.14.

**4. Long views of patchy coral, and walls with a little floor, miss rule 7's 0.08.** README.md is said to
list the reefs that miss it, but has only short ones with large patches, and offers long views as the cure.
- Input: a level floor from 1 to 12 m ahead, in 400 by 300 pixels, with rows even in 1/distance and a view
  1.2 times as wide as it's far. Each square of 0.5 m has one garden color, and 15% of the pixels are black.
- Seen: a fish at 4 m was off by over 0.08 for 24 of 40 seeds, and by up to 0.23. With squares of 1 m it
  was up to 0.48. Eight dives of five such views, with squares of 0.5 m, were off by up to 0.17.
- Input: 57,000 pixels of the reef from 5 to 5.1 m, and 3,000 from 1 to 12 m.
- Seen: over 20 seeds, the worst of the tests' school of fish was typically off by 0.17, and at most by 0.64.

**5. The dive's caller takes no account of a PFM file's scale.**
- Input: three of `make_sample`'s reefs, and a fourth that's the same picture with its samples doubled and
  a scale of -0.5 in its header. Each has an exposure of 1.
- Right: the fourth gets the same colors as the rest, or is refused. The scale is the samples' unit, which
  is why the callers keep it, and `restore_photo` gets this file right.
- Seen: it's "corrected", and the fish at 3.8 m is (0.85, 0.36, 0.13) for (0.8, 0.3, 0.05), with a mask of 0.
  If it's the map that has its samples halved and a scale of -2, the fish is (0.39, 0.29, 0.11), with a mask of 0.

**6. A picture that's saved to standard output is spoiled by the report.**
- Input: `restore_photo reef.pfm distances.pfm /dev/stdout mask.pgm >restored.pfm`.
- Right: a valid file, or a refusal.
- Seen: the three lines on the water overwrite the file's header, with no error. Through a pipe they're
  added to its end, which the callers' own reader doesn't allow.

### For the owner to decide

Each of these gives wrong colors with no warning in the mask. All but the last are named in README.md or
NOTES.md.
- **A floor that's darker far away.** At half as bright by 12 m, the worst fish was off by 0.9. Should
  that stay unchecked?
- **A wrong exposure in a dive.** Given as half of the truth, it put a fish at 4 m off by 0.09, and at 1.3
  times by 0.05. Should `apply` also look for too little veil?
- **A photograph that's listed twice counts twice,** so one picture can decide a dive after all. Two waters
  with a red fading of 0.4 and one with 0.2 combine to 0.4, but to 0.2 if that one is repeated. Should the
  caller refuse a repeat?
- **A white balance brightens noise that just clears the floor.** With a floor of three standard deviations,
  about 1 pixel in 700 of a surface with no red does. A red multiplier of 4 took the brightest from 0.025
  to 0.048. This goes with the open question in NOTES.md.
- **Clipped highlights are taken for true values.** Sand at three times the light, clipped to 1, put a far
  fish that wasn't clipped off by 0.07. At four times, the worst of the school was off by over 3. Should
  README.md tell the tool to mark clipped pixels as unknown?
