# Notes

## Open questions about the spec
None.

## Rules that must always hold
These hold with panels and at a round scale too.

1. Every required feature is shown whole in at least one view.
2. No inset covers another.
3. No inset covers any part of a required feature in the main view.
4. An outlying group is moved to an inset only when that enlarges the main view by the margin that I asked for.
5. I never get more insets than I allowed, and all of them are inside the frame.
6. A locator outlines just what its inset shows, and no inset hides a crowded patch's locator.
7. A layout is marked as the fallback exactly when the planned one was refused.
8. With no mainland, allowing more insets never breaks up a scatter.
9. Every panel gets its box, inside the frame. None overlaps an inset, covers any part of a required feature in the main view, or hides a crowded patch's locator, and a floating one overlaps no other panel.
10. With `round_scale`, the main view's scale is round, as nearly as a float can hold it.
11. An outlying inset is never reduced where its full-size box is allowed and would fit there in empty room.
12. Rounding never grows an inset over a feature that was shown.

## Other rules that a user would notice

### The main view and the groups
- The main view goes to the side with the most importance times size squared, added up over its features. It's never fitted to a single point while there's anything else, however important the point is. A drawing that's only a point is centered at a scale of 1, unless a panel is in the way.
- The main view may slide off center, and shrink to 40% of the scale that would fit, to make room or to bring a large group's inset up to a quarter of its scale. It only goes lower to clear the panels, to uncover optional features where that pays, to reach a round scale or, once it's below, to make room for an outlying inset.
- Groups are formed by the gaps between features' bounding boxes. A group is outlying if its gap is at least 1/32 of the rest's longer side.
- Each group earns the margin alone, whether it gets an inset or is left out. The main view, after any shrinking or rounding, is that much larger than it could be with just that group put back, unrounded and with no panels but the strips. A group with no required feature gets an inset if one is spare and the room is worth its cost.
- A mainland is a line or an area, or several whose bounding boxes touch, that outweighs the other pieces together. Points never make one, even as a single feature, and nor do shapes with gaps between them. It includes its towns, and its islets while they at most double its length and their sizes squared add up to at most half of its own.
- A scatter is more than nine pieces whose gaps are over a third of the widest, like suburbs. It stays in the main view or moves as one group. Only around a mainland may there be one more piece for each inset allowed, and a remote scatter is only around one if it's at least a third as long as its gap, as a ring of islands is.
- In choosing the main view, each feature of a scatter counts as at least 1/32 as large as the scatter, unless the two sides' bounding boxes overlap. Here, pieces that touch count too, and so do gaps of exactly a third.
- A stray is an outlying optional piece that's a quarter of the mainland's longer side from the rest of its group, and isn't part of a scatter. It's left out where that pays and earns the margin, however few insets are allowed, and the rest are grouped as if it weren't there. The least important and farthest go first. A far one still lowers the whole drawing's scale, against which leaving out the others is priced.
- A point still counts as a single point with up to eight optional features that are farther off than they're long, and together have at most 1% of its importance.

### Insets
- Insets prefer edges and corners, on the side where their features are. They may sit in a bay or a hole.
- An outlying inset has the main view's scale where there's empty room, even away from its own side. Room is empty if it's the padding from every feature, inset, panel and patch's locator. The main view needn't slide, nor another inset move, to make it.
- A speck is enlarged to fill the smallest box, and a crowded group is enlarged to spread it out. A large group may be reduced, but never below both a quarter of the main view's scale and the scale that it would have with no insets.
- If a group starts near the mainland, part of its locator may be in the frame, and under an inset or a panel. No panel goes over the bounding box of a required group there.
- A crowded patch has at least five features and 1% of the importance, and is denser than its surroundings. It's judged before the main view shrinks for any panel. Features with the same center aren't a crowd.
- A drawing that's evenly crowded gets no inset. A crowd is even while its gaps are at most 1.5 times a patch's spacing, and no patch is picked from one that's half as long as the main view's contents. A smaller one may have just a part shown.
- A patch stays in the main view too, and one in an outlying group gets no inset of its own. Its locator may reach past the frame's edge, but not under a strip, so there the main view makes way or the inset is given up.

### Panels
- A strip is cut off at its inner edge, and a panel that reaches past a side of what other strips leave counts as within the padding of that side. The main view's box then stands in for the frame in these rules, but coordinates are still the whole frame's.
- A panel may cover an optional feature at the same price as an inset.
- With no padding, a panel may share an edge with another or with an inset, and a strip with a feature.
- In the test for room, the map's square is a tenth of the frame's shorter side. The row or the column has the padding at its edges and once between neighbors.
- More than 16 panels are `:too_many_panels`. One with a side that isn't positive and finite, or that can't lie inside the frame, is `:bad_panel(position)`. One that only lacks room for its padding is refused for lack of room.

### A round scale
- Rounding comes last. What's crowded, what's a speck and which optional groups get insets are judged before it. The main view stays centered, or keeps to its side, unless something has to give way. A reduced inset may grow into any empty room, even if it stays reduced.
- Where groups miss the margin at the round scale, the nearest go back first. The main view is then fitted and rounded again, and centered if there's room, and a spare inset isn't used for anything new. A group is safe if its unrounded gain is at least 1.5 times `1 + margin`, no other goes back and the scale only goes down one step.
- Where the smaller map would put something under an inset or a panel, insets and floating panels move first. Then the main view slides, then a patch or an optional group loses its inset, and only then does the scale go down by more steps. They give way for an optional feature if that shows it and pays at the usual price, but not just to clip it less.
- A map that's up to 0.1% under a round scale goes up to it, if it fits there with its padding, keeps every inset and omits nothing more. With no padding, one that would touch a panel other than a strip goes down a step.
- A round scale is the nearest float. A scale that's under one by at most 1e-11 of it counts as round, and the difference comes out of the padding. With no padding, the scale may be up to 1e-15 under the nearest float, and otherwise goes down a step.

### Arguments and floats
- Coordinates are within ±1e50, and importances and the frame's sides are from 1e-50 to 1e50. Every shape has a point, and some feature isn't a backdrop.
- `min_inset_size` is at least 0.001, and `max_inset_size` is from that to 1. `min_spacing` is at most 1, and `min_zoom` is more than 1. No option is negative or infinite, and nor is `max_insets`.
- The main view's scale is at most 1e100, so a drawing too tiny for that doesn't fill the frame.
- On a frame millions of times as long as an inset, insets only go where floats are fine enough to keep their size. A floating panel's size is exact to 1e-13 of its coordinates, and room that's too narrow for floats to tell apart doesn't count.
- The same arguments always give the same layout.
