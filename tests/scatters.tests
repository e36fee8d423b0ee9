// Suburbs stay together, and only a mainland's islands get an inset each.

import insets { Feature }
import ./drawings { arrange, block, land, page, positions, town }

// A downtown of 49 points, and then 14 suburbs.
fn city() -> List<Feature> {
  suburbs = positions(0, 15).filter(at => at != 7)
  block(-0.75, -0.75, 7, 0.25)
    + suburbs.map(at => town(F64(at % 5 - 2) * 10.0, F64(at / 5 - 1) * 10.0))
}

fn as_squares(towns: [Feature], side: F64) -> List<Feature> {
  towns.map(each => land(each.shape.paths[0][0].x, each.shape.paths[0][0].y, side, side))
}

test "a city keeps its suburbs and its downtown's inset, however many insets are allowed" {
  layout = arrange(each(city(), as_squares(city(), 0.1)), page, each(4, 6, 14))
  expect layout.main.subjects == positions(0, 63)
  [inset] = layout.insets else panic("expected one inset")
  expect inset.reason is :crowded and inset.view.subjects == positions(0, 49)
}

test "a remote point leaves a city, and the suburbs stay" {
  layout = arrange(city() + [town(500.0, 0.0)], page, 14)
  expect layout.main.subjects == positions(0, 63)
  [remote, downtown] = layout.insets else panic("expected two insets")
  expect remote.reason is :outlying(_) and remote.view.subjects == [63]
  expect downtown.reason is :crowded and downtown.view.subjects == positions(0, 49)
}

test "a square under the downtown is a mainland, whose islands go into insets" {
  layout = arrange(city() + [Feature { ..land(-1.0, -1.0, 2.0, 2.0), importance: 10.0 }], page, 14)
  expect layout.main.subjects == positions(0, 49) + [63]
  expect layout.insets.all(inset => inset.reason is :outlying(_))
  expect layout.insets.flat_map(inset => copy inset.view.subjects).sorted() == positions(49, 63)
}

test "a remote scatter shares one inset, however many are allowed" {
  layout = arrange(block(0.0, 0.0, 7, 10.0) + block(2000.0, 0.0, 4, 30.0), page, each(1, 6, 20))
  expect layout.main.subjects == positions(0, 49)
  expect layout.insets.map(inset => inset.view.subjects) == [positions(49, 65)]
}
