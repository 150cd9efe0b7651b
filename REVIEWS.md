# Reviews

Bugs 1, 2, 3, 7 and 8 have been fixed. The others, and the points for the owner, are README.md's known limits.

## 2027-01-09, of 94dbcf6

I called the released library from C++ on drawn reefs with known colors, in the tests' three waters:
noisy and stepped maps, many ties, walls, open water, borders, marked fish, patches, clipped and 8-bit
pixels, dives and the gray slate. I gave both callers links, repeats, bad lists, files cut short, a full
disk and their own output. Nothing panicked or replaced an input. 24 megapixels took 0.2 to 0.5 s, and
2.6 s with random bits for distances. I tried no real photographs.

Unless it says otherwise, a case has the default settings and the lagoon. "The reef" is that of the
tickets: 60,000 pixels of garden coral from 1 to 12 m, 15% of them black shadows, with noise of 0.001.
A fish is (0.75, 0.45, 0.08). Errors count only channels that the mask calls reliable.

### Bugs, worst first

**1. If 1% of the pixels are nearly black, the haze stays in, and wrong colors are called reliable.**
- Input: the reef, with every 100th pixel replaced by a black surface that's 0.3 m from the camera, and
  the map left as it was. Or `make_sample`'s picture, with its left 9 columns of 900 set to 0.001 in
  each channel, as a border with a black level would be.
- Right: the usual colors, within 0.08, or a picture that's left alone. Rule 7 says so, and README.md allows
  wrong distances for under 2% of the pixels. With every 150th pixel, 6 columns, or a border of exactly 0,
  the fish are within 0.01.
- Seen: both are corrected, for a veil of about 0. In the reef, a fish at 4 m is (0.38, 0.39, 0.18), and a
  black shadow at 8 m is (0.12, 0.14, 0.20). Both have a mask of 32, so red and green count as reliable.
  In the sample, the fish at 3.8 m is (0.57, 0.33, 0.16) for (0.8, 0.3, 0.05), with a mask of 32. The one at
  17 m has no red left, but is boosted to a red of 0.28 and not marked unrecoverable, against rule 2.

**2. A fish with a dark eye or stripes gets a faint reef past the rules on too little signal.**
- Input: the reef from 10 to 22 m, and a fish of 6,000 pixels spread from 1.9 to 2.1 m, with every 100th
  of them 0.01 in each channel.
- Right: red has no fading and is marked, as it is if the fish has no dark pixels. Rule 12 says so, and
  NOTES.md says that "a fish in front of a faint reef doesn't make it bright enough".
- Seen: red fades at 0.49 for 0.4, and a fish at 4 m has a red of 1.10, with a mask of 0. All of 20 seeds
  were corrected, with a typical error of 0.34.
- Rule 11 breaks too. The reef from 4 to 12 m, in `clear_water` and a tenth of the light, gives
  `too_little_signal`, alone or with the plain fish. With the marked one it's corrected, and a fish at 4 m
  has a red of 1.45, as if in full light, with a mask of 0.

**3. Such a fish also gets a flat wall corrected.**
- Input: the reef with every pixel at 5 m, and that fish, with every 50th pixel dark.
- Right: it's left alone, as it is if the fish has no dark pixels. Rule 4 says so, and NOTES.md says that
  a fish in front of a flat wall doesn't make it deep.
- Seen: it's corrected for all of 20 seeds, in each water. A fish at 2 m is (1.28, 0.64, 0.06), with a mask
  of 32. One at 5 m has an unmarked green of 1.14.

**4. Long views of patchy coral, and walls with a little floor, miss rule 7's 0.08.** README.md is said to
list the reefs that miss it, but has only short ones with large patches, and offers long views as the cure.
- Input: a level floor from 1 to 12 m ahead, in 400 by 300 pixels, with rows even in 1/distance and a view
  1.2 times as wide as it's far. Each square of 0.5 m has one garden color, and 15% of the pixels are black.
- Seen: a fish at 4 m was off by over 0.08 for 24 of 40 seeds, and by up to 0.23. With squares of 1 m it
  was up to 0.48. Eight dives of five such views, with squares of 0.5 m, were off by up to 0.17.
- Input: 57,000 pixels of the reef from 5 to 5.1 m, and 3,000 from 1 to 12 m.
- Seen: over 20 seeds, the worst of the tests' school of fish was typically off by 0.17, and at most by 0.64.

**5. The dive's caller takes no account of a PFM file's scale.**
- Input: three of `make_sample`'s reefs, and a fourth that's the same picture with its samples doubled and
  a scale of -0.5 in its header. Each has an exposure of 1.
- Right: the fourth gets the same colors as the rest, or is refused. The scale is the samples' unit, which
  is why the callers keep it, and `restore_photo` gets this file right.
- Seen: it's "corrected", and the fish at 3.8 m is (0.85, 0.36, 0.13) for (0.8, 0.3, 0.05), with a mask of 0.
  If it's the map that has its samples halved and a scale of -2, the fish is (0.39, 0.29, 0.11), with a mask of 0.

**6. A picture that's saved to standard output is spoiled by the report.**
- Input: `restore_photo reef.pfm distances.pfm /dev/stdout mask.pgm >restored.pfm`.
- Right: a valid file, or a refusal.
- Seen: the three lines on the water overwrite the file's header, with no error. Through a pipe they're
  added to its end, which the callers' own reader doesn't allow.

### For the owner to decide

Each of these gives wrong colors with no warning in the mask. All but the last are named in README.md or
NOTES.md.
- **A floor that's darker far away.** At half as bright by 12 m, the worst fish was off by 0.9. Should
  that stay unchecked?
- **A wrong exposure in a dive.** Given as half of the truth, it put a fish at 4 m off by 0.09, and at 1.3
  times by 0.05. Should `apply` also look for too little veil?
- **A photograph that's listed twice counts twice,** so one picture can decide a dive after all. Two waters
  with a red fading of 0.4 and one with 0.2 combine to 0.4, but to 0.2 if that one is repeated. Should the
  caller refuse a repeat?
- **A white balance brightens noise that just clears the floor.** With a floor of three standard deviations,
  about 1 pixel in 700 of a surface with no red does. A red multiplier of 4 took the brightest from 0.025
  to 0.048. This goes with the open question in NOTES.md.
- **Clipped highlights are taken for true values.** Sand at three times the light, clipped to 1, put a far
  fish that wasn't clipped off by 0.07. At four times, the worst of the school was off by over 3. Should
  README.md tell the tool to mark clipped pixels as unknown?

## 2027-01-09, a second review of the same code, at 9b46ac7

I called the released library from C++, where the first review hadn't looked: uneven open water, floors of
two kinds, shadows that vary with distance, wrong distances on a level floor, lens shading, photon noise,
marine snow, reefs with a gap, other units and settings, and dives of unlike pictures. I gave the callers
other scales, exposures and byte orders, pipes, a loop of links, odd balances, and an input that was cut
short during a dive. I tried no real photographs.

Nothing panicked, hung or replaced an input, and eight threads at once gave the same bits as one. All of
6,000 plain reefs, with drawn waters, spans and shadows, were corrected, with no fish off by over 0.1.

The terms are as above, and the bugs' numbers go on from there. Each of bugs 7 to 9 was tried with 20 seeds.
"The worst error" is that of the tests' school of fish from 1 to 12 m.

### Bugs, worst first

**7. Open water at 200 m that isn't evenly bright gets a wall corrected, and two such pictures spoil a dive.**
- Input: the reef from 4.7 to 5.3 m, and 20,000 pixels of open water that the map puts at 200 m. Their
  brightness runs evenly from 0.8 to 1.2 times the veil's level, as if lighter toward the surface.
- Right: it's left alone, as it is if the open water's distance is unknown. The wall spans less than
  `min_span`, so rule 4 says so, and NOTES.md says that haze behind a flat wall doesn't make it deep.
  NOTES.md leaves only open water of little contrast out of the fit, but README.md names no such limit.
- Seen: every seed is corrected, with a red fading of 0.01 for 0.4, and a reach of 357 m. A fish at 5 m is
  (0.11, 0.28, 0.06), with a mask of 0. The same happens with 1 to 1.5 times the level, and in `clear_water`.
- Open water of one brightness does it too, if 3% of it is a dark diver (0.02 in each channel, at 10 m) whom
  the map left at 200 m. That's under 1% of the pixels. The fish's green is then 0.28, unmarked.
- In a dive: two of those walls, with open water from 1 to 1.5, were combined with 20 pictures of the reef.
  The dive's water was the walls'. A fish at 4 m in a good picture is (0.16, 0.31, 0.06), with a mask of 0.
  With 40 good pictures it's right.
- A true reef suffers too. With the reef from 1 to 8 m and the diver, the reach is 360 m for 13 m, and a fish
  at 20 m has an unmarked green and blue of 0.65 and 0.34. With the whole reef, and open water from 0.78 to
  1.22, every seed is left alone as `too_few_shadows`, against rule 7.

**8. A floor of white sand and dark coral misses rule 7 by far, if its share of shadow changes with distance.**
- Input: the reef, but 55% of its lit pixels are the tests' sand, varying by a tenth. The rest are
  (0.14, 0.12, 0.08), times 0.7 to 1.3. That mix is the same at every range. The share of black shadows rises
  evenly from 5% at 1 m to 30% at 12 m.
- Right: within 0.08. It has shadows on 5% to 30% of every range, and breaks none of README.md's assumptions.
  NOTES.md says that how much of a range is in shadow hardly sways the fading.
- Seen: every seed misses, in each water. In the lagoon the worst error is typically 0.42, and at most 0.50.
  Blue fades at 0.105 for 0.07, and a fish at 10 m has an unmarked green of 0.62. With the share falling
  from 30% to 5%, that green is 0.31, and a fish at 4 m is (0.64, 0.39, 0.07), with a mask of 0.
- With 15% of shadow everywhere, 5 seeds still miss, by up to 0.11.

**9. On a level floor, wrong distances for 1% to 2% of the pixels get a good reef left alone, or wrongly corrected.**
- Input: the reef as 400 by 300 pixels, with rows even in 1/distance from 1 to 12 m. A share of the pixels,
  picked at random, have a distance in the map that's drawn evenly from 1 to 12 m.
- Right: the usual colors. README.md allows wrong distances for under 2% of the pixels, and says that with
  1% the errors are about the same, and 2% of the pictures are left alone. That does hold if each distance
  has as many pixels, but most of a real floor's pixels are near.
- Seen: with 1% in `river_mouth`, 19 seeds are left alone as `too_few_shadows`. With 1.5% in the lagoon, all
  are. With 1.9% in `clear_water`, 13 are, and the other 7 are corrected with a worst error of about 0.18.
  Their green veil is then about 0.02 for 0.12, as in bug 1.

**10. `restore_photo` boosts noise if a PFM file's samples aren't from 0 to 1, though its scale says so.**
This is bug 5's counterpart, in the caller that was thought to get scales right.
- Input: `make_sample`'s picture, with its samples multiplied by 255, and a scale of -0.00392157 in its header.
- Right: the same marks as for the original, or a refusal. It's the same picture, the caller has no way to
  be given another noise floor, and rule 2 says that noise is marked unrecoverable and isn't amplified.
- Seen: 4,236 pixels lie beyond 16 m, where red holds only noise. In the original, 4 of them aren't marked
  unrecoverable. Here 3,798 aren't, and their red is boosted to as much as 0.048 of full scale, for 0.008.
  The fish at 17 m is marked only as undercorrected.

### For the owner to decide

- **A dive's brighter pictures keep the same noise floor.** `make_sample`'s picture times 4, noise and all, as
  from a higher ISO, was listed with an exposure of 4. Of those 4,236 pixels, 1,953 weren't marked
  unrecoverable. README.md does say that the caller uses the default settings. Should a line give its own floor?
- **Lens shading isn't among README.md's assumptions.** On bug 9's floor, with no wrong distances, I dimmed
  each pixel by the square of its distance from the center. With corners 30% darker, the worst error was
  0.15 in the lagoon and 0.7 in `river_mouth`. With 10% it was 0.05 and 0.23. Should the tool be told to
  take shading out first?
- **A real camera's noise grows with the light, and README.md doesn't say where to measure it.** I gave the
  reef in `river_mouth` the photon noise of 10,000 electrons at full scale. With the default floor, which
  suits its noise in the dark, the worst error was 0.22. With a floor of 0.017, which suits its noise at the
  veil's brightness, it was 0.03. Should README.md say to measure it on open water?
- **A picture that has been restored can be restored again.** `restore_photo` takes its own output, fits a
  veil of about 0, and gives the sample's fish at 3.8 m an unmarked red of 1.30 for 0.8. Should a fit with
  next to no veil be left alone? Bug 1 has such a fit too.
- **A picture with darker shadows than the rest of its dive can be taken for `wrong_water`.** Three reefs from
  1 to 5 m had shadows that reflect 0.03, and a fourth in the same water had black ones. The fourth was left
  alone in all of 20 dives. With reefs out to 12 m it never was. That follows rule 17, but the reason misleads.
