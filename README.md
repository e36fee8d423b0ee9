# insets
A few remote islands can shrink a whole map, and a dense downtown can be unreadable at any scale that shows its suburbs. This package decides which outlying or crowded parts of a drawing deserve their own boxes, and tucks those insets into the main view's empty space. It tells you where each view goes and at what scale, and leaves the drawing to you.

## Laying out a map
Add the package to your project with `stet add PATH/TO/THIS/FOLDER local/insets`. Then pass `arrange` your features, a frame and the most insets that you allow. Save this as map.stet, and `stet run map.stet` prints the lines below it.

```stet
import local/insets { Feature, Frame, Point, Shape }

fn main() {
  var features: List<Feature> = [
    Feature { shape: Shape.rectangle(0.0, 0.0, 100.0, 100.0), importance: 10.0 },  // A mainland.
    Feature { shape: Shape.rectangle(900.0, 20.0, 12.0, 8.0) },  // A remote island.
  ]

  // A downtown.
  for at in 0..25 {
    features.push(Feature { shape: Shape.point(20.0 + F64(at % 5) * 0.4, 70.0 + F64(at / 5) * 0.4) })
  }

  layout = insets.arrange(features, Frame { width: 1000.0, height: 500.0 }, 2)
  Console.print("the main view is {layout.enlargement.to_fixed(1)} times as large")
  for inset in layout.insets {
    why = if inset.reason is :crowded { "crowded" } else { "outlying" }
    Console.print("{why}: {inset.view.shown.size} shown, at {inset.relative_scale.to_fixed(1)} times the scale")
  }

  middle = layout.main.transform.apply(Point { x: 50.0, y: 50.0 })
  Console.print("the mainland's middle is drawn at {middle.x}, {middle.y}")
}
```
```
the main view is 4.5 times as large
outlying: 1 shown, at 1.0 times the scale
crowded: 25 shown, at 7.8 times the scale
the mainland's middle is drawn at 500, 250
```

To draw a view, apply its transform to the features and clip them to its box. Draw the main view first. demo/main.stet does that for an invented country, and `stet run demo/main.stet > map.svg` saves the picture.

## What you give
The whole call is `arrange(features, frame, max_insets, options, panels)`. It only fails for a bad argument or for panels that leave no room, with a `Problem` that names the cause. Where no inset helps or fits, the main view shows all that's required.

- A feature's **shape** is `Shape.point`, `Shape.line`, `Shape.polygon` or `Shape.rectangle`. For several parts or holes, write `Shape { kind: :area, paths }`, or `:lines` or `:points`. A feature is never split between views, so make each island that may move a feature of its own.
- Its **importance** is any positive number, and is 1 by default. Only the ratios matter.
- Its **role** is `:required` by default. An `:optional` feature may be left out or covered where that pays. A `:backdrop`, such as a sea or a grid, is ignored.
- The **frame** runs from (0, 0) to (width, height). Coordinates are flat, and the axes aren't turned. So project a map first, and negate its y if your frame's y points down.

Pass options as `insets.Options { margin: 0.5 }`. Padding, sizes and spacing are shares of the whole frame's shorter side.

| Option | Default | Meaning |
|-|-|-|
| `margin` | 0.2 | A group only moves if that makes the main view at least this much larger. 0.2 is 20%. |
| `padding` | 0.02 | This space is kept inside the frame, and inside and around each inset. It's at most 0.4 times `min_inset_size`. |
| `min_inset_size`, `max_inset_size` | 0.14, 0.45 | Each side of an inset is between these. |
| `min_spacing` | 0.02 | Features that are drawn closer than this are crowded. 0 turns those insets off. |
| `min_zoom` | 2 | A crowded patch's inset has at least this many times the main view's scale. |
| `round_scale` | false | The main view goes down to a round scale, such as 1:25,000. |

## What you get
Features are named by their positions in your list.

- `layout.main` and each `inset.view` are **views**. A view has a `box` in the frame, a `transform`, its `scale()` and the `window()` of the drawing that it shows. Its `subjects` are the features that it was fitted around, and `shown` are all those that are whole and uncovered in it.
- `transform.apply(point)` takes the drawing to the frame, and `inverse()` goes back. A graphics library can use `point * scale + offset()`, though that rounds more for a small drawing far from the origin.
- `inset.reason` is `:crowded` or `:outlying(gain)`. The main view is `gain` times as large as it could be with that group put back.
- `inset.relative_scale` is the inset's scale divided by the main view's.
- `inset.locator` outlines the inset's window, as the main view draws it. An outlying group's is where the group really is, which is usually off the frame. For a key map, draw each `window()`.
- `layout.enlargement` is the main view's scale divided by the one at which the whole drawing fits its box. It may be under 1 if the main view made room for something, or was rounded.
- `layout.omitted` lists the optional features that no view shows whole.
- `layout.is_fallback` is only true after a bug in this package, as the last section explains.

## Panels
A panel is room for you to draw a title, a legend or a scale bar in. Pass up to 16, in the frame's units, and `layout.panels` has a box for each, in your order. They don't count toward `max_insets`.

```stet
title = insets.Panel.fixed(insets.Rect.sized(0.0, 0.0, 1000.0, 50.0))
legend = insets.Panel.floating(200.0, 150.0)
layout = insets.arrange(features, Frame { width: 1000.0, height: 500.0 }, 2, panels: [title, legend])
```

- A **fixed** panel gets exactly its rectangle. Fixed panels may overlap each other and reach the frame's edge.
- A **floating** panel gets a place of its size, by preference in a corner or on an edge, or else in a bay or a hole. It keeps the padding from the frame's edges and from other panels.
- A **strip** is a fixed panel that comes within the padding of three sides of the frame, like the title above, or of what other strips leave. The map is laid out and measured in what's left, which is `layout.main.box`.

Insets and required features keep the padding from every panel, and the main view slides and shrinks as far as that takes. An inset that finds no room is given up, but a panel never is. Whatever the drawing, panels are refused with `:no_room_for_panels` unless some rectangle that's clear of the fixed ones holds all the floating ones and a small square for the map, in one row or one column.

## A round scale
With `round_scale`, the main view goes down to the next round scale, so 1:24,306 becomes 1:25,000. A scale is round when one unit of the frame stands for 1, 1.5, 2, 2.5, 3, 4, 5, 6 or 8 units of the drawing, times any power of ten. One that's already round stays.

You get much the same map, a little smaller, with the same groups and patches in its insets. The insets' own scales needn't be round. All that's returned describes the map as it's drawn, and the option causes no refusals.

## Limits, and ways around them
The search is a heuristic. It may miss the best layout, a place that only just fits or a tight packing of floating panels. NOTES.md has the finer rules that it follows.

**What moves to an inset**
- Nine pieces or fewer may be parted, so a downtown's eight suburbs may go into insets. To keep them, allow fewer insets or raise `margin`.
- A country of points with many islands is all one scatter, and stays together. Add its outline, as a line or an area that isn't a backdrop.
- One islet, even an optional one, may take the main view from a few points. Add an outline around the points, or make the islet a backdrop.
- An optional ferry line or row of buoys ties an island to the mainland, so the island gets no inset. Make the line or the buoys a backdrop.
- Two required islands that can't share the one inset may both stay, though moving the farther would pay. Allow another inset, or make one of them optional.
- A chance clump is a crowd, so towns at random may get insets. Lower `min_spacing` until only a real downtown is crowded, or set it to 0.

**Optional features**
- A minor optional group may be left out, even with insets to spare, if the main view would have to shrink to make room. Raise its importance, or make it required.
- A large optional area may be clipped, and so omitted, to save a little scale, since covering is priced by how much is covered. Make it required to keep it whole.

**Panels**
- A large legend may keep a group from moving, since the main view has to earn the margin after it has shrunk for the legend. Making the legend a strip avoids that.
- Large floating panels that would only fit in a grid or an L are refused. Make one of them fixed.

**A round scale**
- One step down costs up to a third of the scale. It may take more steps if a bay or a hole becomes too small for its inset or panel, or if an optional feature would be hidden.
- A group that misses the margin at the round scale is put back, so at worst you get the whole drawing. Lower `margin` to keep more.
- An optional sheet that fits exactly beside a panel may still go down a step. Make it required.

**Shapes and speed**
- Where an area's parts overlap, that's a hole, and an inset or a panel may go there. Merge such parts, or make each a feature.
- Points that differ only in a float's last digit are different points, and may get a view at a vast scale. Round your coordinates, so that they're the same.
- Ten thousand features take a fraction of a second, and a million take seconds. The time grows steeply past a few dozen insets, so pass the `max_insets` that you really want. bench/main.stet times large drawings.

## What's proved, and what's only tested
A planner proposes a layout, and **these rules are checked on every call,** against your own shapes. It's proved that every layout that `arrange` returns keeps them. model/promises.stet has their exact words.

- Every required feature is whole in the main view or in an outlying inset.
- Insets don't overlap, are inside the main view's box and the frame, and are no more than you allowed.
- Each outlying inset earns the margin.
- A locator is its inset's window, as the main view draws it.
- If anything but a backdrop isn't whole in the main view's box, that view is larger by the margin than one of the whole drawing.
- No inset or panel hides a crowded patch's locator, or touches what the main view draws of a required feature.
- Every panel has a box inside the frame, and overlaps no inset. A fixed one has its rectangle, and a floating one has its size and overlaps no other.
- With `round_scale`, the main view's scale is one from a list of round ones.

If a plan failed the check, you'd get the fallback, which is the whole drawing with every panel and no insets. It's proved that the fallback keeps the rules, and that `is_fallback` is true exactly when you get it. It's also proved that the planner never breaks the first four rules, and that `arrange` fails just when an argument is outside its limits or the search finds no room for the panels.

**The proofs stop short in a few ways.** They cover the calls that return, and a view that didn't fit its box would panic. No rule keeps an inset or a panel off an optional feature, so look at `layout.omitted`. The proofs are about floats as `transform.apply` computes them, and allow for rounding in a floating panel's size and in a round scale. That the margin is measured against the largest scale that fits, and that `inverse()` undoes a transform, are proved for the ranges of numbers given in geometry/plane.stet.

**The rest is only tested,** by examples and by generated drawings:
- The planner always passes the check, and no valid request panics, even with extreme numbers.
- You get insets where they help, the right side gets the main view, and groups and patches have the right features. A layout with no insets would keep every proved rule.
- Each optional group that's left out earns the margin alone. The proof about the layout only covers them together.
- Padding, the insets' sizes, `min_zoom`, `min_spacing` and the floors on the scales are kept.
- Gains, relative scales, `enlargement`, `shown` and `omitted` are right.
- The check for touching misses nothing in a shape with holes or several parts.
- The main view's box is just what the strips leave, panels are refused just as described, and the main view gives up little for them.
- With no mainland, no number of insets breaks up a scatter. Trifling optional points cost the map nothing but the margin. Both are tried with the default options, on simple countries.
- No inset is reduced where its full-size box has empty room. Away from the corners, room with under 0.5% of the frame to spare may be missed.
- The list holds the round scales, and you get the next one down, with much the same map. A required sheet that fits exactly keeps its round scale. Rounding grows no inset over a feature, and doesn't hide one that has most of the importance.

`stet prove` runs the proofs, and `stet test` runs the tests.
