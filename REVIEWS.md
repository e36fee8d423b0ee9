# Reviews
The four bugs below are fixed, and so is the exact fit beside a panel. The owner kept the other open points as they are, and README.md lists them under Limits.

## 2027-01-09, after the round scale
I called `arrange` from a program that isn't committed, and judged its answers with geometry of my own.
- 150,000 generated drawings, each with and without `round_scale`, with ties, bays, holes and panels. Another 30,000 were in odd units or far from the origin. None panicked or fell back, and the padding, the insets' sizes, the gains and the main view's `shown` were all right.
- 3,000 mainlands with islands, with 1 to 20 insets, and shuffled and doubled. 6,000 sets of panels, whose refusals all agreed with README.md's test.
- 16 awkward kinds of drawing of up to 100,000 features, such as contours, routes from a hub and copies of one shape. The slowest took 6 s.

Below, the frame is 900 by 600 and the options are the defaults. A feature is required and has an importance of 1 unless it says otherwise. Features are `Shape.rectangle(x, y, width, height)`, and panels go from corner to corner.

### Bugs
**1. A round scale hides an optional feature under a panel, however important it is, where a small slide would show it.**
- Input: rectangles (0, 0, 100, 10) and (0, 0, 10, 100), and an optional point at (100, 100) with an importance of 1000. A fixed panel from (500, 400) to (720, 570), no insets, and `round_scale` on.
- Right: a scale of 5 with all three shown, as they all are with the option off. NOTES.md says that the main view slides where the smaller map would put something under a panel. README.md only lets an optional feature be covered where that pays, and this one has 99.8% of the importance. If the point is required, the view slides by 35 and keeps the scale of 5.
- Got: a scale of 5, centered, with the point at (700, 550) under the panel, and `omitted == [2]`.
- The same happens to the L in "the main view leaves the center only where a panel would cover it there", with its `snug` panel, if the L is optional. The drawing's only feature is then omitted.

**2. A round scale grows an inset over an optional mainland, which is then omitted.** This one needs no panel, and is milder, since only a sliver is covered.
- Input: an optional rectangle (0, 0, 100, 80) with an importance of 3, and rectangles (500, 0, 30, 30) and (0, -600, 10, 10). Two insets, and `round_scale` on.
- Right: nothing omitted, as with the option off. The ticket asks for much the same map, and NOTES.md only lets a reduced inset grow into the new room. If the mainland is required, the scale is the same, and that inset grows from 134 to 169 wide and stays clear.
- Got: the inset grows to 214 wide and starts at x = 674.2, while the mainland reaches 678.7. So `omitted == [0]`, and `main.shown` is empty.

### For the owner to decide
These look deliberate, but could hurt a user.
- **Should a large optional area be given up for a few percent of scale?** Covering is priced by area, but any cover makes a feature omitted. An optional rectangle (0, 0, 150, 100) alone, with a floating 200 by 150 panel, gets the panel on its corner and `omitted == [0]`. With an importance of 100, a rectangle (900, 0, 10, 10) and one inset in place of the panel, it's omitted too. A caller who draws only what's `shown` loses the mainland.
- **Should an exact fit beside a panel keep its round scale?** A rectangle (0, 0, 500, 500) fits at exactly 1 beside a fixed panel from (0, 0) to (376, 100). The search finds 0.99997, so `round_scale` gives 1/1.5, and a third is lost. With no padding, a rectangle (0, 0, 300, 300) and a panel from (0, 0) to (800, 300) lose the same.
- **Should one optional islet take the main view from a few required towns?** With points at x = 5, 21, 48, 59, 81 and 95 on y = 0, an optional rectangle (-270, 80, 10, 10) and three insets, the islet fills the main view. The towns go into the insets in pairs.
- **Should the overlap of an area's parts count as a hole?** Take one required area whose two rings are the rectangles (0, 0, 140, 100) and (10, 5, 140, 90), with an importance of 100. With a rectangle (900, 0, 10, 10) and one inset, the inset goes where the rings overlap. A renderer that fills both parts would draw land under it.

### README.md said too much
- It called a group safe at a round scale if its gain was 1.5 times `1 + margin`. Take a rectangle (0, 0, 100, 100) with a hole (20, 20, 60, 60) and an importance of 100, a rectangle (300, 0, 10, 10), one inset, and a fixed panel from (300, 150) to (600, 450). The gain is 2.04, yet the group is put back, since the hole becomes too small. NOTES.md allows that, so I corrected the sentence.

## 2027-01-09, a second look
The first review checked that layouts keep the rules, so this one asked whether they're the ones that the documents describe. I called `arrange` from a program that isn't committed, and changed one thing at a time.
- 12,000 mainlands with islands, each also mirrored, transposed and doubled, and with more insets, a lower margin, other inset sizes, a tiny panel or one more optional point. In another 20,000, half at a round scale, I looked for unused room beside a reduced inset or an omitted group.
- 6,000 drawings with panels. With `round_scale` off, each had just the answer that it had before that option was added, and the total time was the same. Reordering, mirroring, shrinking or dropping panels never cost as much as a quarter of the scale, unless fewer features were omitted.
- 2,500 drawings with planted downtowns, of which 98% got an inset. Mirroring, a backdrop and the frame's units changed no patch. Other units and another origin for the drawing changed which features made a patch in 3%.
- Times for up to 400,000 features, which took at most 12 s. Many insets cost more: 70 remote islands with an inset allowed for each took 8 s, or 19 s with two panels, and 29 s with 16 and an optional mainland. Other runs shared the machine.
- README.md's example, from a new project, prints what it says.

The inputs are written as in the first review, and "the square" is the rectangle (0, 0, 100, 100) with an importance of 100. I didn't check what README.md calls proved.

### Bugs
**3. A trifling optional point beyond an island costs the island its inset.** The map is then a tenth of the size, or the island is omitted.
- Input: the square, a rectangle (900, 0, 10, 10), and an optional point at (1600, 0) with an importance of 0.000001. One inset.
- Right: a scale of 5.76, the island in the inset, and `omitted == [2]`. That's what you get with the point at (1800, 0). README.md says that an optional feature may be left out where that pays, and here it pays tenfold. With two insets, the package itself treats the island and the point as two groups.
- Got: no inset, and a scale of 0.5475, so the mainland is 55 wide in a frame of 900. With no insets allowed, the point isn't left out either, though that would gain 76%.
- Make the island optional, with an importance of 20, and you get no inset and `omitted == [1, 2]`, with both sides of the frame empty. Without the point, the island has its inset. NOTES.md says that an optional group gets an inset if one is spare and the room is worth its cost.
- One such point, put at random, cost over a fifth of the scale in 136 of the 12,000 drawings, and at worst made the map 29 times smaller.

**4. An island's inset is reduced to under half the main view's scale, with half the frame empty beside it.**
- Input: a rectangle (0, 0, 60, 100) with an importance of 100, and a rectangle (20, 190, 30, 30). One inset.
- Right: a relative scale of 1, in a box 196.8 wide. NOTES.md says that an outlying inset has the main view's scale where there's room. With the island at y = 300, or the mainland's importance at 30, it gets that box in a bottom corner, and the mainland stays centered.
- Got: a relative scale of 0.475, in a box from (416.2, 481.9) to (522.3, 588). The mainland is pushed to the right edge and starts at x = 542.4, and there's nothing else to its left. So the full box would fit in that very place, on the island's own side.

### For the owner to decide
- **Should a minor optional feature be able to tie an island to the mainland?** Take the square, a rectangle (900, 0, 10, 10), and an optional ferry line from (100, 5) to (900, 5) with an importance of 0.000001. The line is never left out, so there's no inset, and the scale falls from 5.76 to 0.96. Optional buoys every 20 along it do the same. That follows from grouping by gaps, but README.md doesn't warn of it. Making the line a backdrop avoids it.
- **Should the farther of two islands move alone, if they can't share an inset?** Make bug 3's point required. Moving it would gain 76%, but the one inset goes unused. With the point at (1800, 0), it does move.
- **Should points that differ only by a float's last digit count as one?** Points at x = 0.3, 0.1 + 0.2 and 100 on y = 0, with one inset, give the first two the main view at a scale of 1.6e19. Likewise, take a rectangle (0, 0, 150, 100), four points at (50.3, 50) and one at (50.1 + 0.2, 50). The main view shrinks by a tenth, for a crowded inset at 1.6e15 times its scale. Exact copies cause neither.
