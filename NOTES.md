# Notes

## Open questions
- **Should the cast of the daylight be removed too?** Light also loses red on its way down from the
  surface, and a distance map says nothing about that. The library undoes only the water between
  the camera and the reef, so white balance stays with the tool.
- **What is "the limit"?** It's taken to be one largest gain, which the caller sets, for every
  channel. A channel below the noise floor gets no gain at all, since the spec also says not to
  amplify noise.
- **How little distance is too little?** The spec gives no number. It's a setting, 1 m by default.

## Rules that must always hold
1. A pixel whose distance is unknown comes back exactly as it went in.
2. A channel that has sunk below the noise floor is marked unrecoverable, and isn't amplified.
3. No channel is ever boosted past the limit.
4. A scene that spans too little distance is left alone, and so is the picture of a refused call.
5. The mask never calls a pixel reliable unless it was fully corrected.
6. A good pixel never turns into a NaN, an infinity or a negative number.
7. In a scene that can be fitted, a fish has about the same color far away as it has close up.
