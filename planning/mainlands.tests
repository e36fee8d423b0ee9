import ../geometry/plane { Point }
import ../geometry/shapes { Shape }
import ../model/request { Feature, Frame, Options }

// How many of the shapes make up their largest mainland.
fn mainland_size(shapes: [Shape]) -> F64 {
  features = shapes.map(shape => Feature { shape })
  request = Request(features, Frame { width: 1.0, height: 1.0 }, 1, Options {})
  hierarchy = Hierarchy(request.bounds)
  counts = hierarchy.totals(List.filled(shapes.size, 1.0))
  mainland_presences(request, hierarchy, counts)[hierarchy.root()]
}

fn parcel(x: F64, side: F64) -> Shape { Shape.rectangle(x, 0.0, side, side) }

test "shapes make one mainland if they touch, and not across the least gap" {
  expect mainland_size([parcel(0.0, 10.0), parcel(10.0, 10.0), parcel(20.0, 10.0)]) == 3.0
  expect mainland_size([parcel(0.0, 10.0), parcel(10.001, 10.0), parcel(20.002, 10.0)]) == 1.0
}

test "islets may double a mainland's length, and add half to its ground" {
  expect mainland_size([parcel(0.0, 100.0), Shape.point(200.0, 0.0)]) == 2.0
  expect mainland_size([parcel(0.0, 100.0), Shape.point(201.0, 0.0)]) == 1.0
  expect mainland_size([parcel(0.0, 100.0), parcel(101.0, 70.0)]) == 2.0
  expect mainland_size([parcel(0.0, 100.0), parcel(101.0, 71.0)]) == 1.0
}

test "loose points may be a mainland's towns, but make none and join none" {
  towns = Shape { kind: :points, paths: [[Point { x: 1.0, y: 1.0 }, Point { x: 99.0, y: 1.0 }]] }
  expect mainland_size([towns, parcel(0.0, 100.0)]) == 2.0
  expect mainland_size([towns, Shape.point(5.0, 1.0), parcel(9.0, 0.0)]) == 0.0
  expect mainland_size([towns, parcel(0.0, 49.0), parcel(51.0, 49.0)]) == 1.0
  expect mainland_size([towns, parcel(0.0, 5.0), parcel(5.0, 5.0)]) == 2.0
}
