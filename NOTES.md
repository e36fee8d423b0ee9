# Notes

## Open questions about the spec
- **What is the margin measured against, when several groups move?** Each group has to earn it alone: the main view has to be that much larger than it could be with just that group put back. The other reading, that the groups earn it together, would let a group that gains nothing ride along.
- **Which features are required?** The spec gives features only an importance. Here each also has a role, which is required unless the caller says otherwise.
- **What is the locator of an outlying group?** It's the inset's window as the main view would draw it, so it lies off the frame, on the side where the group really is.

## Rules that must always hold
1. Every required feature is shown whole in at least one view.
2. No inset covers another.
3. No inset covers any part of a required feature in the main view.
4. An outlying group is moved to an inset only when that enlarges the main view by the margin that I asked for.
5. I never get more insets than I allowed, and all of them are inside the frame.
6. A locator outlines just what its inset shows, and no inset hides a crowded patch's locator.
