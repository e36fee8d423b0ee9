// What `arrange` claims of a layout. These never run, and are kept apart from the check in
// rules.stet, so that one slip can't change both.

import ../geometry/plane { Rect, fitting_scale }
import ../geometry/round_scales { round_scales }
import ./layout { Layout, View }
import ./panels { Panel, main_box }
import ./request { Feature, Frame, Options }
import ./rules { extent_of, whole_extent }

// Every required feature is whole in the main view, or else in an outlying inset.
pub spec fn shows_required(layout: Layout, features: [Feature]) -> Bool {
  every feature in features {
    if feature.role is :required {
      shows_whole(layout.main, feature) or any inset in layout.insets {
        inset.reason is :outlying(_) and shows_whole(inset.view, feature)
      }
    }
  }
}

pub spec fn covers_no_required(layout: Layout, features: [Feature]) -> Bool {
  every feature in features {
    every inset in layout.insets {
      if feature.role is :required {
        not feature.shape.touches(inset.view.box, layout.main.transform)
      }
    }
  }
}

pub spec fn keeps_insets_apart(layout: Layout) -> Bool {
  every i in 0..layout.insets.size {
    every j in 0..i {
      layout.insets[i].view.box.is_apart_from(layout.insets[j].view.box)
    }
  }
}

// Each outlying inset earns the margin, as measured on features that the two views really show.
pub spec fn insets_earn_margin(
  layout: Layout,
  features: [Feature],
  frame: Frame,
  options: Options,
) -> Bool {
  every inset in layout.insets {
    if inset.reason is :outlying(_) {
      shows_subjects(layout.main, features)
        and shows_subjects(inset.view, features)
        and extent_of(features, layout.main.subjects) is some(kept)
        and extent_of(features, inset.view.subjects) is some(moved)
        and beats(layout.main, kept.union(moved), frame, options)
    }
  }
}

// Nothing leaves the main view for less than the margin, whatever the layout says about its insets.
pub spec fn leaving_earns_margin(
  layout: Layout,
  features: [Feature],
  frame: Frame,
  options: Options,
) -> Bool {
  every feature in features {
    if feature.role is not :backdrop and not shows_whole(layout.main, feature) {
      whole_extent(features) is some(whole) and beats(layout.main, whole, frame, options)
    }
  }
}

pub spec fn stays_in_frame(
  layout: Layout,
  frame: Frame,
  options: Options,
  panels: [Panel],
) -> Bool {
  whole = Rect { min_x: 0.0, min_y: 0.0, max_x: frame.width, max_y: frame.height }
  layout.main.box == main_box(whole, options.padding * min(frame.width, frame.height), panels)
    and whole.encloses(layout.main.box)
    and (not panels.is_empty() or layout.main.box == whole)
    and every inset in layout.insets { layout.main.box.contains(inset.view.box) }
}

// Each panel has its box in the frame. A floating one has its size, apart from rounding, and
// overlaps no other.
pub spec fn places_panels(layout: Layout, frame: Frame, panels: [Panel]) -> Bool {
  whole = Rect { min_x: 0.0, min_y: 0.0, max_x: frame.width, max_y: frame.height }
  layout.panels.size == panels.size and every at, box in layout.panels {
    whole.contains(box) and match panels[at] {
      :fixed(rect) => box == rect
      :floating(width, height) => (box.max_x - box.min_x - width).abs() <= box.max_x * 1e-13
        and (box.max_y - box.min_y - height).abs() <= box.max_y * 1e-13
        and every other in 0..layout.panels.size {
          other == at or not box.overlaps(layout.panels[other])
        }
    }
  }
}

// No panel is over an inset, a patch's locator, or what the main view draws of a required feature.
pub spec fn panels_hide_nothing(layout: Layout, features: [Feature]) -> Bool {
  main = layout.main
  every panel in layout.panels {
    (every inset in layout.insets {
      not panel.overlaps(inset.view.box)
        and not (inset.reason is :crowded and panel.overlaps(inset.locator))
    })
      and every feature in features {
        if feature.role is :required and panel.overlaps(main.box) {
          lies_beside(feature, panel, main)
            or not feature.shape.touches(panel.clipped_to(main.box), main.transform)
        }
      }
  }
}

// All of a feature is drawn to one side of a box.
pub spec fn lies_beside(feature: Feature, box: Rect, view: View) -> Bool {
  paths = feature.shape.paths
  drawn = view.transform
  (every path in paths {
    every point in path { drawn.apply(point).x < box.min_x }
  })
    or (every path in paths {
      every point in path { drawn.apply(point).x > box.max_x }
    })
    or (every path in paths {
      every point in path { drawn.apply(point).y < box.min_y }
    })
    or (every path in paths {
      every point in path { drawn.apply(point).y > box.max_y }
    })
}

// A locator is its inset's window as the main view draws it, and no inset hides a patch's.
pub spec fn locates_insets(layout: Layout) -> Bool {
  every inset in layout.insets {
    inset.locator == layout.main.transform.apply_to_rect(inset.view.window())
      and every other in layout.insets {
        if inset.reason is :crowded { other.view.box.is_apart_from(inset.locator) }
      }
  }
}

// If it was asked for, the main view's scale is a round one, or one of the next few floats down.
pub spec fn rounds_scale(layout: Layout, options: Options) -> Bool {
  not options.round_scale
    or any round in round_scales { round * (1.0 - 1e-15) <= layout.main.scale() <= round }
}

pub spec fn shows_whole(view: View, feature: Feature) -> Bool {
  view.scale() > 0.0 and every path in feature.shape.paths {
    every point in path { view.box.has(view.transform.apply(point)) }
  }
}

pub spec fn shows_subjects(view: View, features: [Feature]) -> Bool {
  every at in view.subjects {
    0 <= at < features.size
      and features[at].role is not :backdrop
      and shows_whole(view, features[at])
  }
}

// Whether the main view is larger, by the margin, than one that's fitted to some content. A
// single point fits at any scale, so nothing beats that.
pub spec fn beats(main: View, content: Rect, frame: Frame, options: Options) -> Bool {
  room = main.box.grown(-options.padding * min(frame.width, frame.height))
  content.longer_side() > 0.0
    and main.scale() >= (1.0 + options.margin) * fitting_scale(content, room)
}
