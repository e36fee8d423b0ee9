# insets
Decides which outlying or crowded parts of a drawing deserve their own boxes, and tucks those insets into the main view's empty space. You give it shapes, their importance, a frame, the most insets allowed, and any panels to leave room for. It returns a transform for every view, with scale factors and locator outlines, and leaves the drawing to you.

Add it to your project with `stet add PATH/TO/THIS/FOLDER local/insets`, and then:

```stet
import local/insets { Feature, Frame, Point, Shape }

fn main() {
  var features: List<Feature> = [
    Feature { shape: Shape.rectangle(0.0, 0.0, 100.0, 100.0), importance: 10.0 },  // A mainland.
    Feature { shape: Shape.rectangle(900.0, 20.0, 12.0, 8.0) },  // A remote island.
  ]

  // A downtown.
  for at in 0..25 {
    features.push(Feature { shape: Shape.point(20.0 + F64(at % 5) * 0.4, 70.0 + F64(at / 5) * 0.4) })
  }

  layout = insets.arrange(features, Frame { width: 1000.0, height: 500.0 }, 2)
  Console.print("the main view is {layout.enlargement.to_fixed(1)} times as large")
  for inset in layout.insets {
    why = if inset.reason is :crowded { "crowded" } else { "outlying" }
    Console.print("{why}: {inset.view.shown.size} shown, at {inset.relative_scale.to_fixed(1)} times the scale")
  }

  middle = layout.main.transform.apply(Point { x: 50.0, y: 50.0 })
  Console.print("the mainland's middle is drawn at {middle.x}, {middle.y}")
}
```
```
the main view is 4.5 times as large
outlying: 1 shown, at 1.0 times the scale
crowded: 25 shown, at 7.8 times the scale
the mainland's middle is drawn at 500, 250
```

To draw a view, apply its transform to the features and clip them to its box. Draw the main view first. demo/main.stet does that for an invented country with a title and a legend, and prints SVG: `stet run demo/main.stet > map.svg`.

## What you give
`arrange(features, frame, max_insets, options, panels)` only fails for a bad argument or for panels that leave no room, with a `Problem` that names the cause. Where no inset helps or fits, the main view shows all that's required.

- A **shape** is `Shape.point`, `Shape.line`, `Shape.polygon` or `Shape.rectangle`. For several parts or holes, write `Shape { kind: :area, paths }`, or `:lines` or `:points`. A feature is never split between views, so make each island that may move a feature of its own.
- **Importance** is any positive number, and is 1 by default. Only its ratios matter.
- A feature's **role** is `:required` by default. An `:optional` one may be left out or covered where that pays. A `:backdrop`, such as a sea or a grid, is ignored.
- The **frame** runs from (0, 0) to (width, height). Coordinates are flat, and the axes aren't turned. So project a map first, and negate its y if your frame's y points down.

| Option | Default | Meaning |
|-|-|-|
| `margin` | 0.2 | A group only moves if that makes the main view at least this much larger. 0.2 is 20% |
| `padding` | 0.02 | The space inside the frame, and inside and around each inset. It's at most 0.4 times `min_inset_size` |
| `min_inset_size`, `max_inset_size` | 0.14, 0.45 | The least and the most for each side of an inset |
| `min_spacing` | 0.02 | Features that are drawn closer than this are crowded. 0 turns those insets off |
| `min_zoom` | 2 | A crowded patch's inset has at least this many times the main view's scale |
| `round_scale` | false | Takes the main view down to a round scale, such as 1:25,000 |

Padding, sizes and spacing are shares of the frame's shorter side. Pass options as `insets.Options { margin: 0.5 }`.

## A round scale
With `Options { round_scale: true }`, the main view goes down from the scale that it would have had to the next round one, so 1:24,306 becomes 1:25,000. A scale is round when one unit of the frame stands for 1, 1.5, 2, 2.5, 3, 4, 5, 6 or 8 units of the drawing, times any power of ten. One that's already round stays. A map that's up to 0.1% under a round scale goes up to it, if it fits there with its padding and loses no inset or feature. So you can size a legend for an exact fit, though with no padding, a map that would touch the panel goes down a step. The scale is the nearest float, unless there's no padding and that would cut off a drawing that fits exactly. Then it's up to 1e-15 less.

You get much the same map, a little smaller, with the same groups and patches in its insets, and a centered main view stays centered unless something has to give way. The insets' own scales needn't be round, but an outlying one has the main view's where there's room, and a reduced one only grows into empty room. All that's returned describes the map as it's drawn. Enlargement and gains divide the round scale by the same unrounded ones as ever. The option causes no refusals.

**It costs up to a third of the scale,** which is the widest step, from just under 1 to 1/1.5. No other step costs more than a quarter. That may take the main view below its 40% floor. It can cost more in three cases:
- **A group that misses the margin at the round scale is put back,** and the main view is fitted around it and rounded again. Others may then miss it too, so at worst you get the whole drawing, at a round scale. That's likeliest with many islands at all distances, or a large margin. A group is safe if its gain without the option is at least 1.5 times `1 + margin`, no other is put back, and the cases below don't arise. Lower `margin` to keep more.
- **A bay or a hole shrinks with the map,** and may become too small for its inset or panel. Insets and floating panels then move. If that won't do, the main view slides, even off center, then a patch or an optional group loses its inset, and last the scale goes down by as many steps as it must.
- **The smaller map may bring an optional feature under a panel or an inset.** Things give way in the same order, if that shows the feature and pays at the usual price. So an important one is worth a slide or even a step, and a trifle is covered.

## Panels
A panel is room for you to draw in, such as a title, a legend or a scale bar. Pass up to 16, in the frame's units, and `layout.panels` has a box for each, in your order.

```stet
title = insets.Panel.fixed(insets.Rect.sized(0.0, 0.0, 1000.0, 50.0))
legend = insets.Panel.floating(200.0, 150.0)
layout = insets.arrange(features, frame, 2, panels: [title, legend])
```

- A **fixed** panel gets exactly its rectangle. Fixed panels may overlap each other and reach the frame's edge.
- A **floating** panel gets a place of its width and height, by preference in a corner or on an edge, or else in a bay or a hole. It keeps the padding from the frame's edges and from every other panel.
- A **strip** is a fixed panel that comes within the padding of three sides of the frame, like the title above, or of what other strips leave. It's cut off at its inner edge, and `layout.main.box` is what's left. Everything is laid out and measured as if that were the frame, but in the whole frame's coordinates, and the options are still shares of the whole frame's shorter side.

Insets and required features keep the padding from every panel, and no panel hides a crowded patch's locator. An optional feature may be covered where that pays, and then the main view doesn't count as showing it. The main view slides and shrinks to clear the panels, below its usual floor of 40% if it has to. An inset that finds no room is given up, but a panel never is. Panels don't count toward `max_insets`.

**A large legend may keep a group from moving.** Unless it's a strip, a panel doesn't change what the margin, gains and enlargement are measured against, while the main view's own scale is taken after it has shrunk for the panel. So the group may miss the margin. Making the legend a strip avoids that.

**Refusals.** More than 16 is `:too_many_panels`. A panel with a side that isn't positive and finite, or that can't lie inside the frame, is `:bad_panel(position)`. The rest are accepted if they pass this test, whatever the drawing, and are otherwise `:no_room_for_panels`:

> Some rectangle of the frame that's clear of the fixed panels holds all the floating ones and a square a tenth of the frame's shorter side, in one row or one column, with the padding at its edges and once between neighbors.

So large floating panels that would only fit in a grid or an L are refused. Make one of them fixed.

## What you get
Features are named by their positions in your list.

| | |
|-|-|
| `layout.main`, `inset.view` | A view. It has a `box` in the frame, a `transform`, its `scale()` and the `window()` of the drawing that it shows. `subjects` are the features that it was fitted around, and `shown` are all those that are whole and uncovered in it |
| `transform` | `apply(point)` takes the drawing to the frame, and `inverse()` goes back. It's the same as `point * scale + offset()`, but rounds less for a small drawing far from the origin |
| `inset.reason` | `:crowded`, or `:outlying(gain)`, where the main view is `gain` times as large as it could be with that group put back |
| `inset.relative_scale` | The inset's scale divided by the main view's |
| `inset.locator` | The outline of the inset's window, as the main view draws it. An outlying group's is on the side where the group really is, and usually off the frame. For a key map, draw each `window()` |
| `layout.enlargement` | The main view's scale divided by the one at which the whole drawing fits its box. It may be under 1 if the main view made room for a panel or a crowded patch's inset, or went down to a round scale |
| `layout.panels` | A box for each panel |
| `layout.omitted` | The optional features that no view shows whole |
| `layout.is_fallback` | Whether this is the whole drawing, given in place of a plan that failed the check below. That would be a bug in this package. It's false for any layout that the planner chose, even one with no insets |

## What gets an inset
More than nine pieces at similar gaps are a scatter, like suburbs, and stay together however many insets you allow. Only around a mainland may there be one more piece for each inset. A mainland is a line or an area, or several whose bounding boxes touch, and may have towns on it and islets off its coast. Points never make one, and nor do shapes with gaps between them.

- **Nine pieces or fewer may still be parted,** so a downtown's eight suburbs may go into insets. To keep them, allow fewer insets or raise `margin`.
- **A country of points with many islands needs its outline,** or it's all one scatter. Add the outline as a line or an area that isn't a backdrop.
- **A minor optional group may be left out, even with insets to spare,** if the main view would have to shrink to make room. Raise its importance, or make it `:required` to be sure of it.
- **A stray is left out where that pays.** That's an optional feature that lies well apart from an island. It doesn't cost the island its inset, or the map its scale, so long as leaving it out earns the margin and it isn't part of a scatter.
- **A chance clump is a crowd,** so towns at random may get insets of a few towns each. Lower `min_spacing` until only a real downtown is crowded, or set it to 0 for no crowded insets at all.

An outlying inset is never reduced where its full-size box is allowed and would fit in empty room. The main view may shrink, to make room or to bring a large territory's inset up to a quarter of its scale. The margin is measured after that. NOTES.md has the finer rules.

## Limits
- **A large optional area may be clipped, and so omitted, to save a little scale,** since covering is priced by how much is covered. Make it required to keep it whole.
- **An optional ferry line or row of buoys ties an island to the mainland,** so the island gets no inset. Make the line or the buoys a backdrop.
- **One islet, even an optional one, may take the main view from a few points.** Add an outline around the points, or make the islet a backdrop.
- **Where an area's parts overlap, that's a hole,** and an inset or a panel may go there. Merge such parts, or make each a feature.
- **Points that differ only in a float's last digit are different points,** and may get a view at a vast scale. Round your coordinates, so that they're the same.
- **Two required islands that can't share the one inset may both stay,** though moving the farther would pay. Allow another inset, or make one of them optional.

## What's proved, checked and tested
A planner proposes a layout, and **these rules are checked on every call,** against your own shapes. It's proved that every layout that `arrange` returns keeps them. model/promises.stet has their exact words.

1. Every required feature is whole in the main view or in an outlying inset.
2. Insets don't overlap, are inside the main view's box and the frame, and are no more than you allowed.
3. Each outlying inset earns the margin, measured on features that lie whole in its box and in the main view's.
4. A locator is its inset's window, as the main view draws it.
5. If any feature but a backdrop doesn't lie whole in the main view's box, that view is larger by the margin than one of the whole drawing.
6. No inset touches a required feature in the main view.
7. No inset hides a crowded patch's locator.
8. Every panel has a box inside the frame. A fixed one has its rectangle, and a floating one has its size and overlaps no other.
9. No panel overlaps an inset or a crowded patch's locator, or touches what the main view draws of a required feature.
10. With `round_scale`, the main view's scale is one from a list of round ones, or at most 1e-15 under it.

If a plan failed the check, you'd get the fallback: the whole drawing in the main view, with every panel and clear of them, and at a round scale if you asked for one. The tests fail if that happens to any plan of theirs.

It's also proved that:
- The fallback keeps the rules, and `is_fallback` is true exactly when you get it.
- The planner never proposes a layout that breaks one of the first four rules.
- `arrange` fails just when an argument is outside the limits given here and in NOTES.md, or its search finds no room for the panels.

**Where the proofs stop.**
- They cover the calls that return. Each view, even the fallback's, is checked to fit its box as it's placed, and the call would panic if it didn't. That no valid request panics is only tested, with extreme numbers too.
- No rule keeps an inset or a panel off an optional feature, even a mainland. Look at `layout.omitted`, or make the feature required.
- Optional groups that are left out are proved to earn the margin together. That each earns it alone is proved of one step of the planner, and only tested of the layout that you get.
- A layout with no insets would keep every rule. That you get insets where they help is only tested.
- They're about floats as `transform.apply` computes them, so your renderer may round otherwise.
- A box is proved to count as touching a feature if any of the feature's points or edges is in the box, or its area holds the box's middle. That nothing is missed with holes and several parts is tested against a plain version.
- The scale that a margin is measured against is proved to be the largest that fits, for sides from 1e-20 to 1e20. A window comes from `inverse()`, which is proved to undo its transform for scales from 1e-6 to 1e6 and coordinates within ±1e6. Both allow for rounding.
- The main view's box is proved to be inside the frame, and to be all of it if there are no panels. That it's just what the strips leave is only tested. So is that the search for room agrees with the test under Panels.
- A floating panel's size is exact to 1e-13 of its coordinates. A panel may share an edge with an inset or another panel, and a strip with a feature.
- That the list holds the round scales is only tested, entry by entry. So is that you get the next one down, and the nearest float to it.

**Only tested,** by examples and by generated drawings with every option varied:
- The planner always passes the check.
- Padding, the limits on an inset's sides, `min_zoom`, `min_spacing`, and the floors on the main view's and an inset's scale.
- Gains, relative scales, `enlargement`, `shown` and `omitted` are right.
- The main view gives up little for the panels. Of 4,500 random countries of a few rectangles, with up to six panels, a plain search found a scale over 4% larger for 6, and at worst 16% larger. A place that fits to within about 1% of the frame may be missed, and so may a tight packing of several floating panels.
- A round scale gives much the same map. Of 6,000 generated drawings, half with panels, 5% had a group put back. Among those whose groups were sure of their margins, 17 went down by more than a step, 5 lost an inset, 32 left the center and 3 omitted something more. The search may miss a tight fit, or put back more groups than it had to.
- Strays cost the map nothing but the margin, on countries with up to three remote places. A far one still lowers the whole drawing's scale, against which leaving out the other optional features is priced.
- No inset is reduced where its full-size box has empty room, and one that rounding grows is clear of every feature. That's tried on countries of rectangles, against a plain search. Away from the corners, room with under 0.5% of the frame to spare may be missed.
- Rounding doesn't hide a feature that has most of the importance, and a required sheet that fits exactly between panels keeps its round scale. About 1 in 200 optional ones go down a step, since the unrounded search stops over 0.1% short.
- With no mainland, no number of insets breaks up a scatter. That's tried with the default options.
- Which side gets the main view, which features make a group or a patch, and that the choices are good. The margin is proved of an inset's features together, so that none of them rides along for nothing is a matter of grouping. The search is a heuristic, and may miss the best layout.

bench/main.stet times large drawings. With four insets, 10,000 features took 60 ms, and a million took 8 s and under 700 MB. Dozens of insets add a second or two, or up to twice that if many of the islands are optional, but the time grows steeply past that: 160 small ones took 30 s. So pass the `max_insets` that you really want. Panels added at most a tenth of a second to four insets on 10,000 features, and 16 of them added a few seconds to dozens of insets. A round scale added at most a few tenths of a second.
