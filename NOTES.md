# Notes

## Open questions
- **Should the cast of the daylight be removed too?** Light also loses red on its way down from the
  surface, and a distance map says nothing about that. The library undoes only the water between
  the camera and the reef, so white balance stays with the tool.
- **What is "the limit"?** It's taken to be one largest gain, which the caller sets, for every
  channel. A channel below the noise floor gets no gain at all, since the spec also says not to
  amplify noise.
- **How little distance is too little?** The spec gives no number. It's a setting, 1 m by default.

## Rules that must always hold
1. A pixel whose distance is unknown comes back exactly as it went in.
2. A channel that has sunk below the noise floor is marked unrecoverable, and isn't amplified.
3. No channel is ever boosted past the limit.
4. A scene that spans too little distance is left alone, and so is the picture of a refused call.
5. The mask never calls a pixel reliable unless it was fully corrected.
6. A good pixel never turns into a NaN, an infinity or a negative number.
7. In a scene that can be fitted, a fish has about the same color far away as it has close up.

## Other rules
- The gain that's allowed rises evenly from 1 at the noise floor to the limit at twice the floor.
- A channel that's darker than the veil becomes 0. Bright results aren't clipped to 1.
- A pixel with a NaN or an infinity in its color is left out of the fit, and stays untouched.
- The nearest and the farthest 2% of the pixels don't count toward the span or the fit, but they
  are corrected.
- The picture is also left alone if it spans less than a quarter of its farthest distance, has fewer
  than three ranges or 312 usable pixels, or has no channel above the noise floor at two ranges half
  of `min_span` apart. A range holds at least 100 sampled pixels, and is at least 3% deep.
- If only some channels are too faint to fit, they lose their veil, get no gain, and are marked.
- A channel is never dimmed to undo fading, even if the reef is brighter far away.
- A large picture is fitted from about 200,000 of its pixels. The same input gives the same output.
