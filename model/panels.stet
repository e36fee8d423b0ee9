// Room that a caller asks for, to draw a title, a legend or a scale bar in.

import ../geometry/plane { Rect }

// Panels are in the frame's units.
pub type Panel =
  // It gets exactly this rectangle.
  | fixed(Rect)
  // It gets a place of this size, wherever there's room.
  | floating(width: F64, height: F64)

pub fn fixed_boxes(panels: [Panel]) -> List<Rect> {
  panels.filter_map(panel => if panel is :fixed(box) { some(box) } else { none })
}

// Each test is written so that a NaN fails it.
pub fn Panel.could_lie_in(self, frame: Rect) -> Bool {
  match self {
    :fixed(box) => box.min_x < box.max_x and box.min_y < box.max_y and frame.contains(box)
    :floating(width, height) => 0.0 < width <= frame.max_x and 0.0 < height <= frame.max_y
  }
}

// A little more than rounding can have moved a coordinate of the frame. A caller who works out an
// exact fit shouldn't lose it to the last digit.
pub fn hair(coordinate: F64) -> F64 { coordinate * 1e-14 }

// Whether each panel has its box in the frame, and no floating one overlaps another panel.
pub fn are_placed(boxes: [Rect], frame: Rect, panels: [Panel]) -> Bool {
  boxes.size == panels.size and every at, box in boxes {
    frame.contains(box) and match panels[at] {
      :fixed(rect) => box == rect
      :floating(width, height) => has_size(box, width, height)
        and every other in 0..boxes.size { other == at or not box.overlaps(boxes[other]) }
    }
  }
}

fn has_size(box: Rect, width: F64, height: F64) -> Bool {
  (box.width() - width).abs() <= box.max_x * 1e-13
    and (box.height() - height).abs() <= box.max_y * 1e-13
}

// What the strips leave of the frame. If they leave nothing, it may be inside out.
pub fn main_box(frame: Rect, padding: F64, panels: [Panel]) -> Rect {
  claim if frame.is_proper() { frame.encloses(result) }
  claim if panels.is_empty() { identical(result, frame) }

  var box = frame

  // A cut may make a strip of a panel that was passed over, but never the reverse.
  for _ in panels {
    for panel in panels {
      if panel is :fixed(rect) { box = without_strip(box, rect, padding) }
    }
  }

  box
}

// Cuts a panel off at its inner edge, if it comes within the padding of three of the box's sides.
fn without_strip(box: Rect, panel: Rect, padding: F64) -> Rect {
  inner = box.grown(-padding)
  left = panel.min_x <= inner.min_x + hair(inner.min_x)
  right = panel.max_x >= inner.max_x - hair(inner.max_x)
  top = panel.min_y <= inner.min_y + hair(inner.min_y)
  bottom = panel.max_y >= inner.max_y - hair(inner.max_y)

  var rest = box
  if left and right and top {
    if panel.max_y > box.min_y { rest.min_y = panel.max_y }
  } else if left and right and bottom {
    if panel.min_y < box.max_y { rest.max_y = panel.min_y }
  } else if top and bottom and left {
    if panel.max_x > box.min_x { rest.min_x = panel.max_x }
  } else if top and bottom and right {
    if panel.min_x < box.max_x { rest.max_x = panel.min_x }
  }

  rest
}
