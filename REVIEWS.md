# Reviews

## 2027-01-09, after the round scale
I called `arrange` from a program that isn't committed, and judged its answers with geometry of my own.
- 150,000 generated drawings, each with and without `round_scale`, with ties, bays, holes and panels. Another 30,000 were in odd units or far from the origin. None panicked or fell back, and the padding, the insets' sizes, the gains and the main view's `shown` were all right.
- 3,000 mainlands with islands, with 1 to 20 insets, and shuffled and doubled. 6,000 sets of panels, whose refusals all agreed with README.md's test.
- 16 awkward kinds of drawing of up to 100,000 features, such as contours, routes from a hub and copies of one shape. The slowest took 6 s.

Below, the frame is 900 by 600 and the options are the defaults. A feature is required and has an importance of 1 unless it says otherwise. Features are `Shape.rectangle(x, y, width, height)`, and panels go from corner to corner.

### Bugs
**1. A round scale hides an optional feature under a panel, however important it is, where a small slide would show it.**
- Input: rectangles (0, 0, 100, 10) and (0, 0, 10, 100), and an optional point at (100, 100) with an importance of 1000. A fixed panel from (500, 400) to (720, 570), no insets, and `round_scale` on.
- Right: a scale of 5 with all three shown, as they all are with the option off. NOTES.md says that the main view slides where the smaller map would put something under a panel. README.md only lets an optional feature be covered where that pays, and this one has 99.8% of the importance. If the point is required, the view slides by 35 and keeps the scale of 5.
- Got: a scale of 5, centered, with the point at (700, 550) under the panel, and `omitted == [2]`.
- The same happens to the L in "the main view leaves the center only where a panel would cover it there", with its `snug` panel, if the L is optional. The drawing's only feature is then omitted.

**2. A round scale grows an inset over an optional mainland, which is then omitted.** This one needs no panel, and is milder, since only a sliver is covered.
- Input: an optional rectangle (0, 0, 100, 80) with an importance of 3, and rectangles (500, 0, 30, 30) and (0, -600, 10, 10). Two insets, and `round_scale` on.
- Right: nothing omitted, as with the option off. The ticket asks for much the same map, and NOTES.md only lets a reduced inset grow into the new room. If the mainland is required, the scale is the same, and that inset grows from 134 to 169 wide and stays clear.
- Got: the inset grows to 214 wide and starts at x = 674.2, while the mainland reaches 678.7. So `omitted == [0]`, and `main.shown` is empty.

### For the owner to decide
These look deliberate, but could hurt a user.
- **Should a large optional area be given up for a few percent of scale?** Covering is priced by area, but any cover makes a feature omitted. An optional rectangle (0, 0, 150, 100) alone, with a floating 200 by 150 panel, gets the panel on its corner and `omitted == [0]`. With an importance of 100, a rectangle (900, 0, 10, 10) and one inset in place of the panel, it's omitted too. A caller who draws only what's `shown` loses the mainland.
- **Should an exact fit beside a panel keep its round scale?** A rectangle (0, 0, 500, 500) fits at exactly 1 beside a fixed panel from (0, 0) to (376, 100). The search finds 0.99997, so `round_scale` gives 1/1.5, and a third is lost. With no padding, a rectangle (0, 0, 300, 300) and a panel from (0, 0) to (800, 300) lose the same.
- **Should one optional islet take the main view from a few required towns?** With points at x = 5, 21, 48, 59, 81 and 95 on y = 0, an optional rectangle (-270, 80, 10, 10) and three insets, the islet fills the main view. The towns go into the insets in pairs.
- **Should the overlap of an area's parts count as a hole?** Take one required area whose two rings are the rectangles (0, 0, 140, 100) and (10, 5, 140, 90), with an importance of 100. With a rectangle (900, 0, 10, 10) and one inset, the inset goes where the rings overlap. A renderer that fills both parts would draw land under it.

### README.md said too much
- It called a group safe at a round scale if its gain was 1.5 times `1 + margin`. Take a rectangle (0, 0, 100, 100) with a hole (20, 20, 60, 60) and an importance of 100, a rectangle (300, 0, 10, 10), one inset, and a fixed panel from (300, 150) to (600, 450). The gain is 2.04, yet the group is put back, since the hole becomes too small. NOTES.md allows that, so I corrected the sentence.
