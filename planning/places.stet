// Lists the places to try for an inset, a floating panel or the main view. Along each axis, all
// three are tried at even steps across the room, and on either side of each obstacle. They differ
// in what they do about rounding, and a change to that may move layouts.

import ../geometry/plane { Alignment, Rect }
import ../model/panels { hair }

// How many even steps a box is tried at, and how many where its bay or hole may be a tight fit.
pub const usual_steps = 40
pub const close_steps = 160

// The search for empty room mustn't miss the far edge, and with a power of two, rounding can't.
pub const finest_steps = 256

// How many even steps the main view is tried at.
const slide_steps = 64

// Where a box starts and ends along one axis.
type Span = (F64, F64)

// A box may go in any of the columns, and any of the rows.
pub type Places {
  pub readonly room: Rect,
  pub readonly columns: List<Span>,
  pub readonly rows: List<Span>,
}
  claim lie_between(@columns, @room.min_x, @room.max_x)
    and lie_between(@rows, @room.min_y, @room.max_y)

spec fn lie_between(spans: [Span], low: F64, high: F64) -> Bool {
  every span in spans { low <= span.0 and span.1 <= high }
}

// A room, and the size of a box that needs a place in it. The obstacles include their padding.
pub data Opening { room: Rect, width: F64, height: F64, obstacles: List<Rect> }

pub fn Opening.inset_places(self, steps: Int) -> Places {
  Places { room: @room, columns: @across().inset_spans(steps), rows: @along().inset_spans(steps) }
}

pub fn Opening.panel_places(self, steps: Int) -> Places {
  Places { room: @room, columns: @across().panel_spans(steps), rows: @along().panel_spans(steps) }
}

pub fn Opening.main_view_places(self) -> List<Alignment> {
  xs = @across().slack_shares()
  @along().slack_shares().flat_map(y => xs.map(x => Alignment { x, y }))
}

// The same along one axis, between two walls.
data Lane { low: F64, high: F64, length: F64, obstacles: List<Span> }

fn Opening.across(self) -> Lane {
  obstacles = @obstacles.map(box => (box.min_x, box.max_x))
  Lane { low: @room.min_x, high: @room.max_x, length: @width, obstacles }
}

fn Opening.along(self) -> Lane {
  obstacles = @obstacles.map(box => (box.min_y, box.max_y))
  Lane { low: @room.min_y, high: @room.max_y, length: @height, obstacles }
}

fn Lane.slack(self) -> F64 { @high - @low - @length }

fn Lane.start_at(self, step: Int, steps: Int) -> F64 { @low + @slack() * F64(step) / F64(steps) }

// A box is at one of the even steps, or else ends or starts at an obstacle's edge.
type Stop = step(Int) | before(F64) | after(F64)

fn Lane.stops(self, steps: Int) -> List<Stop> {
  var stops = List.filled_by(steps + 1, step => Stop.step(step))
  for (start, end) in @obstacles { stops.extend([:before(start), :after(end)]) }
  stops
}

// An inset has to keep its size, so its end is measured from its start. Rounding may take the last
// step past the slack, and then the place against the far edge is lost. That only leaves an inset a
// step off its corner, while mending it would move layouts that callers already have.
fn Lane.inset_spans(self, steps: Int) -> List<Span> {
  claim lie_between(result, @low, @high)

  if @slack() < 0.0 { return [] }
  var starts = @stops(steps).map(stop => match stop {
    :step(step) => @start_at(step, steps)
    :before(edge) => edge - @length
    :after(edge) => edge
  })

  starts.sort_by(start => start)
  starts.dedup()
  starts.filter_map(start => @inset_span_from(start))
}

fn Lane.inset_span_from(self, start: F64) -> Span? {
  claim if result is some(span) { @low <= span.0 and span.1 <= @high }

  // Rounding mustn't take a box past the edge that it's flush with.
  end = min(start + @length, @high)

  // Far along a very long frame, floats are so coarse that a box would come out another size.
  keeps_length = (end - start - @length).abs() <= @length * 1e-9
  if @low <= start <= @low + @slack() and keeps_length { some((start, end)) } else { none }
}

// A caller may have sized a panel to fit exactly. So it ends right at the far wall or at an
// obstacle, and it still fits a lane that rounding has left a hair too short.
fn Lane.panel_spans(self, steps: Int) -> List<Span> {
  claim lie_between(result, @low, @high)

  if @slack() < -hair(@high) { return [] }
  if @slack() <= 0.0 { return [(@low, @high)] }
  var spans = @stops(steps).map(stop => match stop {
    :step(step) if step == steps => (@high - @length, @high)
    :step(step) => (@start_at(step, steps), @start_at(step, steps) + @length)
    :before(edge) => (edge - @length, edge)
    :after(edge) => (edge, edge + @length)
  })

  spans.sort_by(span => span)
  spans.dedup()
  spans.filter(((start, end)) => @low <= start and end <= @high)
}

// The main view is placed by a share of its slack, and is centered if it has none. Turning a share
// back into a place rounds, so it stands a hair off each obstacle. These aren't sorted, since an
// even step should win a tie.
fn Lane.slack_shares(self) -> List<F64> {
  if @slack() <= hair(@high) { return [0.5] }
  shares = @stops(slide_steps).map(stop => match stop {
    :step(step) => F64(step) / F64(slide_steps)
    :before(edge) => (edge - hair(edge) - @length - @low) / @slack()
    :after(edge) => (edge + hair(edge) - @low) / @slack()
  })

  shares.filter(share => 0.0 <= share <= 1.0)
}
