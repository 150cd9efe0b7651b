# Notes

## Open questions
None.

## Rules that must always hold
README.md defines the words, and gives the fit's rules for a shadow, open water and a fish. Rules 1 to 6 hold for
any water that `apply` is given, as they do for one that's fitted. Noise is judged by that water's veil, and by
the noise floor in the settings.

1. A pixel whose distance is unknown comes back exactly as it went in.
2. A channel that has sunk below the noise floor is marked unrecoverable, and isn't amplified.
3. No channel is ever boosted past the limit.
4. A channel whose fading wasn't measured is never boosted, and never called reliable. The fit measures a fading
   only if, at some range, the lit floor is at least three times the noise floor in that channel.
5. The mask never calls a pixel reliable unless it was fully corrected, and is within the reach.
6. A good pixel never turns into a NaN, an infinity or a negative number.
7. A picture comes back exactly as it went in, and the call says why, if any reason in README.md's table applies.
   For `restore` and `measure`, that's too few usable pixels, too little distance, too few shadows or too little
   signal. For `apply`, it's only a picture that's darker than its water allows.
8. Open water far behind the reef, or a fish in front of it, never makes a scene deep enough or bright enough to
   correct, as far as the fit's rules can tell.
9. A reef with shadows at every range is corrected, in murky water too, and a fish has about the same color far
   away as it has close up, or else is marked. With shadows on 5% to 30% of every range, that's within 0.05 over
   sand and 0.08 over coral, before the white balance and besides what the shadows reflect. This gives way to
   rules 4, 7, 8 and 10. README.md lists the reefs that are known to miss it.
10. A picture with shadows at only some ranges, or with nearly black pixels that aren't shadows, gets its true
    colors or is left alone for too few shadows, as far as the fit's rules can tell.
11. The white balance multiplies each channel of a corrected pixel, and counts as a boost. So it may dim any
    channel, but rules 2 to 6 limit how far it brightens one, and a channel that's held back is marked. A valid
    balance never changes the water that a call returns, whether a picture is corrected, or the reason why not.
12. `measure` returns the water, reason or refusal that `restore` would, and changes nothing.
13. No one picture decides a dive, unless it's given twice. Each combined number lies within those of the other
    waters, whichever one is left out, and their order changes nothing.
14. A call with a mistake in it gets the first refusal in README.md's table that applies, and changes nothing.
    Likewise, a caller writes nothing if its white balance, a line or an input is bad, too few pictures give a
    water, or an output would replace the list, any input or another output.
15. Each reason and each refusal keeps its number, since a tool may have stored it.

## Other rules
- A large picture is fitted from about 200,000 of its pixels. The same input gives the same output.
- The nearest and the farthest 2% of the pixels don't count toward the span or the fit, but they are corrected, as
  far as the fit reaches.
- A range holds at least 100 sampled pixels, and is at least 3% deep.
- A picture also has too little signal if no channel is above the noise floor at two ranges half of `min_span`
  apart. That's judged after the scene's distance, and before its shadows.
- A picture also has too few shadows if the ranges that are left, without fish and those that lack shadows, are
  fewer than three, or are too faint to show any fading.
- The ranges that show lit floor beside shadows have to be deep enough by themselves, so haze behind a flat wall
  doesn't make it deep. If they aren't, the reason is `too_few_shadows` if any range was left out as fish or for
  lack of shadows, and otherwise `too_little_distance`. So a wall behind a fish usually has too few shadows.
- A fish in front counts neither for nor against the share of the distance that has shadows.
- A channel that doesn't seem to fade, because the floor is paler far away, has no measured fading.
- The fading is measured from the lit floor against its shadows, so how much of a range is in shadow hardly sways
  it. What has up to 18% of the floor's typical light counts as shadow.
- Ranges that are under 20 times the noise floor have less say in the fading.
- The dive's caller checks every output before it measures. One that it can't write, as in a missing folder, makes
  its line bad. So does a measured water that `combine` would refuse.
- A dive's list may have empty lines and CR LF.
