import ../model/request { Feature, Frame, Options }
import ../tests/support/drawings { land, plain_mainland }

// The members of each group of each grouping.
fn groupings_of(features: [Feature], max_insets: Int = 1) -> List<List<List<Int>>> {
  request = Request(features, Frame { width: 1.0, height: 1.0 }, max_insets, Options {})
  outliers = Outliers(request)
  outliers.groupings.map(groups => groups.map(group => copy group.members[..]).sorted())
}

test "islands that are near each other make one group" {
  islands = [land(500.0, 0.0, 5.0, 5.0), land(510.0, 0.0, 5.0, 5.0), land(520.0, 0.0, 5.0, 5.0)]
  expect groupings_of(
    [plain_mainland, islands[0], islands[1], islands[2], land(0.0, -300.0, 5.0, 5.0)],
    4,
  ) == [[[1, 2, 3], [4]]]
}

test "an island just off the coast isn't an outlier" {
  expect groupings_of([plain_mainland, land(102.0, 0.0, 50.0, 50.0)])
    .all(groups => groups.is_empty())
}

test "an island is an outlier from a gap of 1/32 of the mainland" {
  expect groupings_of([plain_mainland, land(103.12, 0.0, 5.0, 5.0)])
    .all(groups => groups.is_empty())
  expect groupings_of([plain_mainland, land(103.13, 0.0, 5.0, 5.0)]) == [[[1]]]
}

test "a far-flung group is also tried in parts, if there are insets for them" {
  drawing = [plain_mainland, land(900.0, 0.0, 5.0, 5.0), land(900.0, 300.0, 5.0, 5.0)]
  expect groupings_of(drawing, 1) == [[[1, 2]]]
  expect groupings_of(drawing, 2) == [[[1, 2]], [[1], [2]]]
}

test "enough importance makes a smaller place the core" {
  expect groupings_of([plain_mainland, land(900.0, 0.0, 50.0, 50.0)]) == [[[1]]]
  expect groupings_of([
    plain_mainland,
    Feature { ..land(900.0, 0.0, 50.0, 50.0), importance: 10.0 },
  ]) == [[[0]]]
}

test "a cloud of points outweighs a small island" {
  cloud = List.filled_by(100, at => land(F64(at % 10) * 10.0, F64(at / 10) * 10.0, 0.0, 0.0))
  expect groupings_of([land(900.0, 0.0, 5.0, 5.0)] + cloud)[0].has([0])
}
