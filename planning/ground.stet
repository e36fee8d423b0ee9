// A grid of the ground that the main view's features take up, which says in a few steps what a box
// would cover. A cell counts as taken if a feature so much as grazes it, so the grid may miss a
// little room, but never offers any that isn't there.

import ../geometry/plane { Point, Rect, Transform }
import ../geometry/shapes { Shape, crossing }
import ../model/request { Request }

// At the largest scale, the main view's box is this many cells each way.
const resolution = 160

// In cells. It's far more than any rounding error.
const graze = 1e-6

// Shares are counted in whole units, so that an empty box sums to exactly 0.
const units_per_share = 1e12

pub type Ground { grid: Grid, required: Sums, optional: Sums }

// The members have to lie within the bounds, which fit the main view's box at this scale.
pub fn Ground.new(request: Request, members: [Int], bounds: Rect, scale: F64) -> Ground {
  grid = Grid {
    origin: bounds.low_corner(),
    columns_per_unit: scale / request.main_box.width() * F64(resolution),
    rows_per_unit: scale / request.main_box.height() * F64(resolution),
  }

  var required = List.filled(cell_count, 0), optional = List.filled(cell_count, 0)
  var brush = Brush {}
  for member in members {
    feature = request.features[member]
    brush.paint(feature.shape, grid)
    if feature.role is :required {
      for cell in brush.cells { required[cell] = 1 }
    } else {
      units = request.shares[member] * units_per_share / F64(brush.cells.size)
      whole = units.ceil().to_int() else panic("a share is at most 1")
      for cell in brush.cells { optional[cell] += whole }
    }
  }

  Ground { grid, required: Sums(required), optional: Sums(optional) }
}

// The share of importance that a box would cover, or none if it would cover something required.
// The main view's transform has to start from the low corner of the ground's bounds.
pub fn Ground.covered_share(self, box: Rect, main: Transform) -> F64? {
  (columns, rows) = @cells_under(box, main, 0.0)
  if @required.over(columns, rows) > 0 { return none }
  F64(@optional.over(columns, rows)) / units_per_share
}

// Whether a box is empty, apart from the cells on its edges, whose features may lie outside it.
pub fn Ground.may_be_empty(self, box: Rect, main: Transform) -> Bool {
  (columns, rows) = @cells_under(box, main, 1.0 + 4.0 * graze)
  columns.end <= columns.start
    or rows.end <= rows.start
    or @required.over(columns, rows) + @optional.over(columns, rows) == 0
}

// The same, but the shapes themselves settle it, which is slow.
pub fn Ground.is_empty(self, request: Request, box: Rect, main: Transform) -> Bool {
  @may_be_empty(box, main) and request.subjects.all(at => not request.is_under(at, box, main))
}

// The columns and the rows of a box, less a border that's measured in cells.
fn Ground.cells_under(self, box: Rect, main: Transform, border: F64) -> (Span, Span) {
  across = @grid.columns_per_unit / main.scale
  along = @grid.rows_per_unit / main.scale
  (left, right) = ((box.min_x - main.to.x) * across, (box.max_x - main.to.x) * across)
  (low, high) = ((box.min_y - main.to.y) * along, (box.max_y - main.to.y) * along)
  (cells_between(left + border, right - border), cells_between(low + border, high - border))
}

// There's one more cell each way, for what lies on the far edge.
const side = resolution + 1
const cell_count = side * side

data Grid { origin: Point, columns_per_unit: F64, rows_per_unit: F64 }

fn Grid.locate(self, point: Point) -> Point {
  Point { x: (point.x - @origin.x) * @columns_per_unit, y: (point.y - @origin.y) * @rows_per_unit }
}

data Span { start: Int, end: Int }

// The grid's cells that an interval meets or grazes.
fn cells_between(low: F64, high: F64) -> Span {
  Span {
    start: (low - graze).floor().to_int_clamped(0, side),
    end: (high + graze + 1.0).floor().to_int_clamped(0, side),
  }
}

// Lists the cells of one shape at a time, each once.
type Brush {
  cells: List<Int> = [],
  is_listed: List<Bool> = List.filled(cell_count, false),
  // Where an area's edges cross the middle of each row.
  crossings: List<(Int, F64)> = [],
}

fn Brush.paint(edit self, shape: Shape, grid: Grid) {
  for cell in @cells { @is_listed[cell] = false }
  @cells.clear()
  @crossings.clear()
  for path in shape.paths {
    for at, point in path {
      @paint_edge(
        grid.locate(shape.kind.edge_start(path, at)),
        grid.locate(point),
        shape.kind is :area,
      )
    }
  }

  @crossings.sort_by(each => each)
  for at in 0..@crossings.size by 2 {
    (row, left) = @crossings[at]
    @paint_row(row, left, @crossings[at + 1].1)
  }
}

fn Brush.paint_edge(edit self, start: Point, end: Point, bounds_an_area: Bool) {
  (low, high) = if start.y <= end.y { (start, end) } else { (end, start) }
  rows = cells_between(low.y, high.y)
  for row in rows.start..rows.end {
    // An edge that doesn't cross the row's border ends within the row.
    enters = crossing(low, high, F64(row) - 2.0 * graze) else low.x
    leaves = crossing(low, high, F64(row + 1) + 2.0 * graze) else high.x
    @paint_row(row, min(enters, leaves), max(enters, leaves))
    if bounds_an_area and crossing(low, high, F64(row) + 0.5) is some(x) {
      @crossings.push((row, x))
    }
  }
}

fn Brush.paint_row(edit self, row: Int, left: F64, right: F64) {
  columns = cells_between(left, right)
  for cell in row * side + columns.start..row * side + columns.end {
    if not @is_listed[cell] {
      @is_listed[cell] = true
      @cells.push(cell)
    }
  }
}

// A summed-area table. It holds, for each corner of the grid, the total of the cells before it.
type Sums { corners: List<Int> }

fn Sums.new(cells: [Int]) -> Sums {
  var corners = List.filled((side + 1) * (side + 1), 0)
  for row in 0..side {
    var in_row = 0
    for column in 0..side {
      in_row += cells[row * side + column]
      corners[corner(column + 1, row + 1)] = corners[corner(column + 1, row)] + in_row
    }
  }

  Sums { corners }
}

fn corner(column: Int, row: Int) -> Int { row * (side + 1) + column }

fn Sums.over(self, columns: Span, rows: Span) -> Int {
  through_end = @corners[corner(columns.end, rows.end)] - @corners[corner(columns.start, rows.end)]
  before_start =
    @corners[corner(columns.end, rows.start)] - @corners[corner(columns.start, rows.start)]
  through_end - before_start
}
