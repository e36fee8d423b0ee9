import random
import ../geometry/shapes { Shape }
import ../model/request { Feature, Frame, Options }
import ../tests/support/drawings { block }

// Features are crowded if they're less than 10 apart in this frame.
fn patches(features: [Feature], scale: F64 = 1.0) -> List<Patch> {
  request = Request(features, Frame { width: 500.0, height: 500.0 }, 1, Options {})
  crowded_patches(request, scale)
}

const suburbs = block(0.0, 0.0, 5, 100.0)

test "a tight block is a patch until the scale spreads it out" {
  drawing = block(240.0, 240.0, 4, 2.0) + suburbs

  // The block with its nearest suburb is still crowded on average, and is offered too.
  found = patches(drawing).sorted_by(patch => patch.spacing)
  expect found.map(patch => patch.members.size) == [16, 17]
  patch = found[0]
  expect patch.bounds == Rect.sized(240.0, 240.0, 6.0, 6.0) and patch.spacing == 2.0
  expect patch.share.is_near(16.0 / 41.0, 1e-9)
  expect patches(drawing, 4.9).size == 1 and patches(drawing, 5.0).is_empty()
}

expect patches(block(240.0, 240.0, 2, 2.0) + suburbs).is_empty()
expect patches(block(240.0, 240.0, 4, 0.0) + suburbs[..1]).is_empty()

test "large shapes that share a center aren't a crowd" {
  rings = List.filled_by(9, at => Feature {
    shape: Shape.rectangle(
      F64(at) * 10.1,
      F64(at) * 10.0,
      400.0 - F64(at) * 20.0,
      400.0 - F64(at) * 20.0,
    ),
  })

  expect patches(rings).is_empty()
}

test "a slightly tighter part of an even crowd isn't a patch" {
  drawing = block(0.0, 0.0, 20, 2.0) + block(19.0, 19.0, 2, 2.0)
  expect patches(drawing).all(patch => patch.members.size == drawing.size)
}

test "no part of an even crowd is a patch, whatever order the features come in" (seed: u16) {
  var drawing = block(0.0, 0.0, 20, 2.0) + block(19.0, 19.0, 2, 2.0), rng = random.new(seed)
  rng.shuffle(edit drawing)
  expect patches(drawing).all(patch => patch.members.size == drawing.size)
}
