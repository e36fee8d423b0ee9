# Notes

## Open questions about the spec
None.

## Rules that must always hold
1. Every required feature is shown whole in at least one view.
2. No inset covers another.
3. No inset covers any part of a required feature in the main view.
4. An outlying group is moved to an inset only when that enlarges the main view by the margin that I asked for.
5. I never get more insets than I allowed, and all of them are inside the frame.
6. A locator outlines just what its inset shows, and no inset hides a crowded patch's locator.
7. A layout is marked as the fallback exactly when the planned one was refused.
8. With no mainland, allowing more insets never breaks up a scatter.
9. Every panel gets its box, inside the frame. None overlaps an inset, covers any part of a required feature in the main view, or hides a crowded patch's locator, and a floating one overlaps no other panel.
10. With `round_scale`, the main view's scale is round, as nearly as a float can hold it. Without it, I get the same answers as if there were no such option, and as fast.
11. An outlying inset is never reduced where its full-size box is allowed and would fit there in empty room.
12. Rounding never grows an inset over a feature that was shown.

Rules 1 to 8 hold with panels too, and all of them at a round scale.

## Other rules that a user would notice
- The main view goes to the side with the most importance times size squared, added up over its features, so a few islets don't outvote a mainland. Enough importance overrules that. It's never fitted to a single point while there's anything else, so a remote point may go in an inset however important it is. It's still a single point with up to eight optional features that are farther off than they're long, and together have at most 1% of its importance.
- Where more than nine pieces touch or lie at similar gaps, each of their features counts as at least 1/32 as large as they are together. So a country of points keeps the main view from an islet. That doesn't hold if the two sides' bounding boxes overlap, as with islands all around a mainland.
- Groups are formed by the gaps between features' bounding boxes. A group is outlying if its gap is at least 1/32 of the rest's longer side.
- More than nine pieces at similar gaps are a scatter, like suburbs, which stays in the main view or moves as one group. Gaps are similar down to a third of the widest. Only around a mainland may there be one more piece for each inset allowed.
- A remote scatter is only around a mainland if it's at least a third as long as its gap, as a ring or an arc of islands is. A compact one that's far off is a place of its own, and shares one inset.
- A mainland is a line or an area, or several whose bounding boxes touch, with any towns on it and islets off its coast. It has to outweigh the other pieces together. Points never make one, even as a single feature, and nor do shapes with gaps between them.
- Islets count toward a mainland while they at most double its length, and their sizes squared add up to at most half of its own.
- Each group earns the margin alone: the main view is that much larger than it could be with just that group put back.
- An outlying group's locator lies where the group really is. If the group starts near the mainland, part of its locator may be in the frame, and under an inset or a panel. No panel goes over the bounding box of a required group there.
- An outlying inset has the main view's scale where there's room, even if that's away from its own side. Room is empty if it's the padding from every feature, inset, panel and patch's locator. The main view needn't slide, nor another inset move, to make it.
- A speck is enlarged to fill the smallest box, and a crowded group is enlarged to spread it out. A large group may be reduced, but never below both a quarter of the main view's scale and the scale that it would have with no insets.
- A group with no required feature gets an inset if one is spare and the room is worth its cost, and may otherwise be left out. Leaving it out has to earn the margin too.
- An outlying optional piece, or stray, may also be parted from its group, however few insets are allowed. The rest are then grouped as if it weren't there. It has to be a quarter of the mainland's longer side from the rest of its group, and not part of a scatter. The least important and farthest go first.
- A crowded patch has at least five features and 1% of the importance, and is denser than its surroundings. Features with the same center aren't a crowd, but a chance clump is.
- A drawing that's evenly crowded gets no inset. A crowd is even while its gaps are at most 1.5 times a patch's spacing, and no patch is picked from one that's half as long as the main view's contents. A smaller one may have just a part shown.
- A crowded patch stays in the main view too. One in an outlying group gets no inset of its own. A patch's locator may reach past the frame's edge.
- The main view may slide off center, and shrink to as little as 40% of the scale that would fit, to make room, or to bring a large group's inset up to a quarter of its scale. The margin is measured after that.
- Where even 40% won't clear the panels, the main view shrinks as far as it has to, and that isn't the fallback. It may also go below 40% to uncover optional features where that pays, or, once it's below, to make room for an outlying group's inset.
- Rounding comes last, and may take the main view below 40%. What's crowded, what's a speck and which optional groups get insets are judged before it.
- A group that misses the margin at a round scale is put back, since a gain is the round scale over an unrounded one. Where several do, the nearest go back first. The main view is then centered if there's room, and a spare inset isn't used for anything new.
- Where the smaller map would put something under an inset or a panel, insets and floating panels move first. Then the main view slides, even off center. Then a patch or an optional group loses its inset, and only then does the scale go down by more steps.
- Those also give way for an optional feature, if that shows it and pays at the usual price. They don't just to clip it less.
- A main view that was off center keeps to the same side at a round scale, and a reduced inset may grow into any empty room, even if it stays reduced.
- A map whose scale is up to 0.1% under a round one goes up to that, if it fits there with its padding, keeps every inset and omits nothing more. With no padding, one that would touch a panel goes down a step.
- A scale that's under a round one by at most 1e-11 of it counts as round, and the difference comes out of the padding. With no padding to take it from, the scale may be up to 1e-15 under the nearest float, and otherwise goes down a step.
- Insets prefer edges and corners, on the side where their features are. They may sit in a bay or a hole.
- With no padding, a panel may share an edge with another or with an inset, and a strip with a feature.
- A panel may cover an optional feature at the same price as an inset, which goes by how much of the feature is under it. So a panel may clip the corner of a large optional area, which is then omitted.
- A panel that reaches past a side of what other strips leave is within the padding of that side. The main view's box stands in for the frame in these rules.
- A crowded patch's locator may not run under a strip. So beside a strip the main view makes way or the inset is given up, where a smaller frame would have kept both.
- The test for room is just a row or a column. So in a frame of 900 by 600, a floating 200 by 500 with a floating 600 by 50 is refused, though they'd fit as an L.
- A patch is judged to be crowded at the scale that the main view had before it shrank for any panel.
- A floating panel that's larger than the frame is a bad argument. One that only lacks room for its padding is refused for lack of room.
- A drawing that's a single point is centered at a scale of 1, unless a panel is in the way, and one with nothing but backdrops is refused.
- Coordinates are within ±1e50, and importances and the frame's sides are from 1e-50 to 1e50, so that no float overflows. The main view's scale is at most 1e100, so a drawing too tiny for that doesn't fill the frame.
- `min_inset_size` is at least 0.001, and `max_inset_size` is from that to 1. `min_spacing` is at most 1, `min_zoom` is more than 1, no option is negative or infinite, and nor is `max_insets`. Every shape has a point.
- If a bug made the planned layout break one of rules 1 to 6, 9 or 10, I get the fallback: the whole drawing in the main view, clear of every panel, with no insets and no error. A layout that the planner chose isn't the fallback, even if it has no insets.
- On a frame millions of times as long as an inset, insets only go where floats are fine enough to keep their size. A floating panel's size is only as exact as the floats where it's put, and room that's too narrow for them to tell apart doesn't count.
- The same arguments always give the same layout.
