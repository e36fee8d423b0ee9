# insets
Decides which outlying or crowded parts of a drawing deserve their own boxes, and tucks those insets into the main view's empty space. You give it shapes, their importance, a frame and the most insets allowed. It returns a transform for every view, with scale factors and locator outlines, and leaves the drawing to you.

Add it to your project with `stet add PATH/TO/THIS/FOLDER local/insets`, and then:

```stet
import local/insets { Feature, Frame, Point, Shape }

fn main() {
  var features: List<Feature> = [
    Feature { shape: Shape.rectangle(0.0, 0.0, 100.0, 100.0), importance: 10.0 },  // A mainland.
    Feature { shape: Shape.rectangle(900.0, 20.0, 12.0, 8.0) },  // A remote island.
  ]

  // A downtown.
  for at in 0..25 {
    features.push(Feature { shape: Shape.point(20.0 + F64(at % 5) * 0.4, 70.0 + F64(at / 5) * 0.4) })
  }

  layout = insets.arrange(features, Frame { width: 1000.0, height: 500.0 }, 2)
  Console.print("the main view is {layout.enlargement.to_fixed(1)} times as large")
  for inset in layout.insets {
    why = if inset.reason is :crowded { "crowded" } else { "outlying" }
    Console.print("{why}: {inset.view.shown.size} shown, at {inset.relative_scale.to_fixed(1)} times the scale")
  }

  middle = layout.main.transform.apply(Point { x: 50.0, y: 50.0 })
  Console.print("the mainland's middle is drawn at {middle.x}, {middle.y}")
}
```
```
the main view is 4.5 times as large
outlying: 1 shown, at 1.0 times the scale
crowded: 25 shown, at 7.8 times the scale
the mainland's middle is drawn at 500, 250
```

To draw a view, apply its transform to the features and clip them to its box. Draw the main view first. demo/main.stet does that for an invented country, and prints SVG: `stet run demo/main.stet > map.svg`.

## What you give
`arrange(features, frame, max_insets, options)` only fails for a bad argument, with a `Problem` that names it. Where no inset helps or fits, the main view shows everything.

- A **shape** is `Shape.point`, `Shape.line`, `Shape.polygon` or `Shape.rectangle`. For several parts or holes, write `Shape { kind: :area, paths }`, or `:lines` or `:points`. A feature is never split between views, so make each island that may move a feature of its own.
- **Importance** is any positive number, and is 1 by default. Only its ratios matter.
- A feature's **role** is `:required` by default. An `:optional` one may be left out or covered where that pays. A `:backdrop`, such as a sea or a grid, is ignored.
- The **frame** runs from (0, 0) to (width, height). Coordinates are flat, and the axes aren't turned. So project a map first, and negate its y if your frame's y points down.

| Option | Default | Meaning |
|-|-|-|
| `margin` | 0.2 | A group only moves if that makes the main view at least this much larger. 0.2 is 20% |
| `padding` | 0.02 | The space inside the frame, and inside and around each inset. It's at most 0.4 times `min_inset_size` |
| `min_inset_size`, `max_inset_size` | 0.14, 0.45 | The least and the most for each side of an inset |
| `min_spacing` | 0.02 | Features that are drawn closer than this are crowded. 0 turns those insets off |
| `min_zoom` | 2 | A crowded patch's inset has at least this many times the main view's scale |

Padding, sizes and spacing are shares of the frame's shorter side. Pass options as `insets.Options { margin: 0.5 }`.

## What you get
Features are named by their positions in your list.

| | |
|-|-|
| `layout.main`, `inset.view` | A view. It has a `box` in the frame, a `transform`, its `scale()` and the `window()` of the drawing that it shows. `subjects` are the features that it was fitted around, and `shown` are all those that are whole and uncovered in it |
| `transform` | `apply(point)` takes the drawing to the frame, and `inverse()` goes back. It's the same as `point * scale + offset()` |
| `inset.reason` | `:crowded`, or `:outlying(gain)`, where the main view is `gain` times as large as it could be with that group put back |
| `inset.relative_scale` | The inset's scale divided by the main view's |
| `inset.locator` | The outline of the inset's window, as the main view draws it. An outlying group's is off the frame, on the side where the group really is. For a key map, draw each `window()` |
| `layout.enlargement` | The main view's scale divided by the one at which the whole drawing fits. It's under 1 if the main view made room for a crowded patch's inset |
| `layout.omitted` | The optional features that no view shows whole |

NOTES.md has the finer rules of what gets an inset.

## What's proved, checked and tested
**Proved** of the planner: no two insets overlap, and there are never more than you allowed.

**Checked on every call,** against your own shapes. It's proved that no layout is returned without passing this check, and one that failed would panic.
- Every required feature is whole in some view, and no inset touches one in the main view.
- Every moved group earns the margin.
- Every inset is inside the frame, and none hides a crowded patch's locator.

**Only tested:** the check's own geometry and its arithmetic for the margin, that the planner always passes the check, that locators, gains and the lists of features are right, and that the choices are good. The search is a heuristic, and may miss the best layout.

bench/main.stet times large drawings. With four insets, 10,000 features took 40 ms, and a million took 6 s and under 700 MB. Dozens of insets add a second or two.
