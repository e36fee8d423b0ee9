const room = Rect.sized(10.0, 10.0, 200.0, 100.0)

expect fitting_scale(Rect.sized(5.0, 5.0, 10.0, 10.0), room) == 10.0
expect fitting_scale(Rect.sized(5.0, 5.0, 10.0, 0.0), room) == 20.0
expect fitting_scale(Rect.sized(5.0, 5.0, 0.0, 0.0), room) == 1.0
expect fitting_scale(Rect.sized(0.0, 0.0, 5e-324, 0.0), room).is_finite()

expect room.squared_gap(Rect.sized(213.0, 114.0, 1.0, 1.0)) == 25.0
expect room.squared_gap(Rect.sized(0.0, 0.0, 50.0, 50.0)) == 0.0
expect not room.is_apart_from(Rect.sized(210.0, 110.0, 1.0, 1.0))
expect room.is_apart_from(Rect.sized(211.0, 10.0, 1.0, 1.0))

test "content is centered, or pushed to an edge" {
  content = Rect.sized(5.0, 5.0, 10.0, 10.0)
  expect place(content, room, 10.0).apply_to_rect(content) == Rect.sized(60.0, 10.0, 100.0, 100.0)
  pushed = place(content, room, 5.0, Alignment { x: 1.0, y: 0.0 })
  expect pushed.apply_to_rect(content) == Rect.sized(160.0, 10.0, 50.0, 50.0)
}

test "a transform has an inverse and an offset" {
  transform = Transform {
    scale: 4.0,
    from: Point { x: 1.0, y: 2.0 },
    to: Point { x: 10.0, y: 30.0 },
  }

  expect transform.apply(Point { x: 2.0, y: 4.0 }) == Point { x: 14.0, y: 38.0 }
  expect transform.inverse().apply(Point { x: 14.0, y: 38.0 }) == Point { x: 2.0, y: 4.0 }
  expect transform.offset() == Point { x: 6.0, y: 22.0 }
}

test "content fits however its numbers round" (x: i32, width: u16, height: u16) {
  content = Rect.sized(F64(x) * 1e6, 0.1, F64(width) / 7.0, F64(height) / 3.0)
  scale = fitting_scale(content, room)
  transform = place(content, room, scale)
  expect room.contains(transform.apply_to_rect(content))
  expect transform.scale >= scale * (1.0 - 1e-9)
}

test "a speck pushed to the far edge stays in its room" (width: u16) {
  speck = Rect.sized(0.0, 0.0, 1e-15, 1e-15)
  odd_room = Rect.sized(0.0, 0.0, 1.0 + F64(width) / 7.0, 1.0).grown(-0.056)
  pushed = place(speck, odd_room, 1.0, Alignment { x: 1.0, y: 1.0 })
  expect odd_room.contains(pushed.apply_to_rect(speck))
}

// The claims are worded in terms of `has`, so it's tried on every side of every edge.
test "a rectangle has its edges, and nothing beyond them" {
  x = each(9.0, 10.0, 210.0, 211.0, F64.nan())
  y = each(9.0, 10.0, 110.0, 111.0, F64.nan())
  expect room.has(Point { x, y }) == ((x == 10.0 or x == 210.0) and (y == 10.0 or y == 110.0))
}

test "content that all but fills its room can be placed against the far edge" {
  tight = Rect { min_x: 1.2496157174046581e-51, min_y: 5.6e-52, max_x: 9.44e-51, max_y: 9.44e-51 }
  content = Rect.sized(0.0, 0.0, 100.0, 100.0)
  drawn = place(content, tight, 8.190384272595343e-53, Alignment { x: 1.0, y: 0.0 })
    .apply_to_rect(content)
  expect tight.contains(drawn) and (drawn.max_x / tight.max_x).is_near(1.0, 1e-12)
}
