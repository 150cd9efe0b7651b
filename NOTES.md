# Notes

## Open questions
None.

## Rules that must always hold
Rules 1, 2, 3, 5 and 6 hold for any water that `apply` is given, as they do for one that's fitted.
Noise is then judged by that water's veil. The rules on too little distance and too few shadows, pixels
or signal (4, 7 to 9, 11 to 13, 23 and 24) govern only the calls that fit, which are `restore` and `measure`.
The noise floor is the one in the settings. README.md's known limits say where that, or the fit, can be wrong.

1. A pixel whose distance is unknown comes back exactly as it went in.
2. A channel that has sunk below the noise floor is marked unrecoverable, and isn't amplified.
3. No channel is ever boosted past the limit.
4. A scene that spans too little distance is left alone.
5. The mask never calls a pixel reliable unless it was fully corrected, and is within the fit's reach.
6. A good pixel never turns into a NaN, an infinity or a negative number.
7. A reef with shadows at every range is corrected, in murky water too, and a fish has about the
   same color far away as it has close up, or else is marked. With shadows on 5% to 30% of every range,
   that's within 0.05 over sand and 0.08 over coral, besides what the shadows reflect. This gives way
   to rules 11, 12, 13, 23 and 24. README.md lists the reefs that are known to miss it.
8. A picture with too few shadows, by the rule in README.md, comes back exactly as it went in, and
   the call says why.
9. A picture with shadows at only some ranges is corrected properly, or left alone for that reason.
   This holds only as far as the shadow rule can tell, and README.md lists what fools that.
10. The reasons for leaving a picture alone keep their numbers, and so do the refusals.
11. A picture is corrected only if at some range, in some channel, the lit floor's typical color without
    its veil is at least ten times the noise floor. Any other comes back exactly as it went in, as
    `too_little_signal` unless another reason applies.
12. A channel's fading counts as measured only if, at some range, that typical color is at least three
    times the noise floor in that channel. Any other is never boosted, and never called reliable.
13. A picture with fewer than 10,000 usable pixels comes back exactly as it went in, as
    `too_few_pixels`. A usable pixel has a known distance, and a color that's finite and not exactly black.
14. A refused call changes nothing.
15. `measure` returns the water, reason or refusal that `restore` would, and changes nothing.
16. No one picture decides a dive, unless it's given twice. Each combined number lies within those of the
    other waters, whichever one is left out, and their order changes nothing.
17. A picture that's darker than its water allows comes back from `apply` exactly as it went in, as
    `wrong_water`. That's when over 3% of its usable pixels within the reach are below three quarters of
    their veil, less the noise floor, in some channel.
18. The dive's caller writes nothing if a line or an input is bad, too few pictures give a water, or an
    output would replace the list, any input or another output.
19. The white balance multiplies each channel of a corrected pixel, and counts as a boost. So it may dim
    any channel, but doesn't brighten one that's below the noise floor or has no measured fading, even
    in a given water. It brightens any other only until its whole gain is at the limit, or its value is
    the greatest float. A channel that's held back is marked.
20. With the default balance of (1, 1, 1), every answer is bit for bit what it would be with no balance.
21. A valid balance never changes the water that a call returns, whether a picture is corrected, or the
    reason why not.
22. A multiplier that isn't positive and finite is refused as `bad_white_balance`, after the sizes and the
    other settings, and before the water and the exposure. A caller that's given one writes nothing.
23. Open water far behind the reef, or a fish in front of it, never makes a scene deep enough or bright
    enough to correct, as far as the rules in README.md can tell.
24. A picture with nearly black pixels that aren't shadows gets its usual colors, or is left alone, as far as
    the rule in README.md can tell.

## Other rules
- Only the water between the camera and the reef is measured. The tool chooses the white balance, which
  takes out the daylight's cast.
- The balance comes after the gain. So dimming a channel never clears its mark, and the gain's gradual
  rise above the noise floor doesn't hold a multiplier back. Rule 7's errors are before the balance too.
- The callers take `--white-balance` only as their first argument. With no value after it, they exit with 1.
- Bright results aren't clipped to 1.
- A pixel with a NaN or an infinity in its color is left out of the fit, and stays untouched.
- A pixel that's exactly black in all three channels is taken for padding, and left out of the fit.
- The nearest and the farthest 2% of the pixels don't count toward the span or the fit, but they
  are corrected, as far as the fit reaches.
- Open water that the map gives a distance is left out of the fit, by the rule in README.md. If what's in
  front of it spans too little, the reason is `too_little_distance`.
- The picture is also left alone if it spans less than a quarter of its farthest distance, has fewer
  than three ranges, or has no channel above the noise floor at two ranges half of `min_span` apart.
  A range holds at least 100 sampled pixels, and is at least 3% deep.
- The ranges that show both lit reef and shadows have to span enough by themselves. So haze behind a
  flat wall doesn't make it deep.
- A fish in front, by the rule in README.md, counts neither for nor against the share of the distance that
  has shadows. A wall behind one is usually left alone as `too_few_shadows`.
- For rules 11 and 12, only a range that has shadows shows lit floor, and not if it reaches across a gap
  of over a tenth of its distance. So bright, bare sand doesn't make a faint reef bright enough.
- Too few shadows is the reason only if no other applies, apart from rule 11. It's also given if the
  ranges that are left, without those that lack shadows, are fewer than three, span too little, or are
  too faint to show any fading, and if the darkest pixels are nearly black by the rule in README.md.
- If only some channels are too faint to fit, they lose their veil, get no gain, and are marked. So
  does any channel that doesn't seem to fade, because the floor is paler far away.
- The fading is measured from the lit floor against its shadows, so how much of a range is in shadow
  hardly sways it. What has up to 18% of the floor's typical light counts as shadow.
- Ranges that are under 20 times the noise floor have less say in the fading.
- A large picture is fitted from about 200,000 of its pixels. The same input gives the same output.
- The dive's caller checks every output before it measures. One that it can't write, as in a missing
  folder, makes its line bad. So does a measured water that `combine` would refuse.
- Its list may have empty lines and CR LF. A photograph that's listed twice counts twice.
