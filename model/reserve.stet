// Decides whether some panels leave room for a map, by finding one way to place them that would
// suit any drawing. The planner usually does better, but can always fall back on it.

import ../geometry/plane { Rect }
import ./panels { Panel, are_placed, fixed_boxes, hair, main_box }

// The map needs a square with this share of the frame's shorter side.
const least_map = 0.1

// A box for each panel, and a room for the main view's features that's the padding from them all.
pub data Reserve { boxes: List<Rect>, room: Rect }

// Tries the floating panels in a row and in a column, in each rectangle that's clear of the fixed
// ones. Returns the way that leaves the largest room, or none if no way leaves enough.
pub fn reserve_for(frame: Rect, padding: F64, panels: [Panel]) -> Reserve? {
  claim if panels.is_empty() { result is not none }
  claim if frame.contains(frame.grown(-padding)) and result is some(reserve) {
    reserve.is_sound(frame, main_box(frame, padding, panels), panels)
  }

  main = main_box(frame, padding, panels)
  if panels.is_empty() { return Reserve { boxes: [], room: main.grown(-padding) } }

  side = least_map * min(frame.width(), frame.height())
  var best: Reserve? = none
  for clear in clear_rects(main, fixed_boxes(panels)) {
    for is_row in [true, false] {
      reserve = lined_up(main, clear, padding, panels, is_row, side) else continue
      if best is some(other) and area(reserve.room) <= area(other.room) { continue }
      if reserve.is_sound(frame, main, panels) { best = reserve }
    }
  }

  best
}

pub fn Reserve.is_sound(self, frame: Rect, main: Rect, panels: [Panel]) -> Bool {
  are_placed(@boxes, frame, panels)
    and main.contains(@room)
    and @boxes.all(box => not box.overlaps(main) or box.is_apart_from(@room))
}

fn area(rect: Rect) -> F64 { rect.width() * rect.height() }

// Rectangles of the main view's box that overlap no fixed panel. Any other lies in one of these.
fn clear_rects(main: Rect, fixed: [Rect]) -> List<Rect> {
  inside = fixed.filter(box => box.overlaps(main))
  var found = List<Rect>()
  for min_x in inside.map(box => box.max_x) + [main.min_x] {
    for max_x in inside.map(box => box.min_x) + [main.max_x] {
      for min_y in inside.map(box => box.max_y) + [main.min_y] {
        var rect = Rect { min_x, min_y, max_x, max_y: main.max_y }
        for box in inside {
          if box.overlaps(rect) { rect.max_y = box.min_y }
        }

        if rect.width() > 0.0 and rect.height() > 0.0 { found.push(rect) }
      }
    }
  }

  found
}

// Lines the floating panels up from a rectangle's low corner, if that leaves a square of this side.
fn lined_up(
  main: Rect,
  clear: Rect,
  padding: F64,
  panels: [Panel],
  is_row: Bool,
  side: F64,
) -> Reserve? {
  var room = clear.grown(-padding), boxes = List<Rect>()
  for panel in panels {
    match panel {
      :fixed(box) => boxes.push(box)
      :floating(width, height) => {
        if not holds(room, width, height) { return none }

        // Rounding mustn't take a box past the edge that it's flush with.
        box = Rect.sized(room.min_x, room.min_y, width, height).clipped_to(clear)
        boxes.push(box)
        if is_row { room.min_x = box.max_x + padding } else { room.min_y = box.max_y + padding }
      }
    }
  }

  if not holds(room, side, side) { return none }

  // With no padding, a feature on the room's edge would touch a panel.
  if boxes.any(box => box.overlaps(main) and not box.is_apart_from(room)) {
    room = Rect {
      min_x: room.min_x + hair(room.max_x),
      min_y: room.min_y + hair(room.max_y),
      max_x: room.max_x - hair(room.max_x),
      max_y: room.max_y - hair(room.max_y),
    }
  }

  if room.width() > 0.0 and room.height() > 0.0 { Reserve { boxes, room } } else { none }
}

fn holds(room: Rect, width: F64, height: F64) -> Bool {
  width <= room.width() + hair(room.max_x) and height <= room.height() + hair(room.max_y)
}
