import ../model/request { Options, Request }
import ../tests/support/drawings { land, page }

// Whether a row of squares with these gaps is a scatter, and whether it marks out ground.
fn verdicts(gaps: [F64]) -> (Bool, Bool) {
  features = List.filled_by(gaps.size + 1, at => land(F64(at) + gaps[..at].sum(), 0.0, 1.0, 1.0))
  request = Request(features, page, 1, Options {})
  survey = Survey(request)
  whole = survey.hierarchy.root()
  (is_scatter(survey, Branch { cluster: whole }), marks_out_ground(survey.hierarchy, whole))
}

test "ten pieces are a scatter and mark out ground, and nine do neither" {
  expect verdicts(List.filled(9, 30.0)) == (true, true)
  expect verdicts(List.filled(8, 30.0)) == (false, false)
}

test "many features that touch mark out ground, but aren't a scatter" {
  expect verdicts(List.filled(9, 0.0)) == (false, true)
}

test "a gap of exactly a third of the widest marks out ground, but makes no scatter" {
  expect verdicts(List.filled(8, 30.0) + [10.5]) == (true, true)
  expect verdicts(List.filled(8, 30.0) + [10.0]) == (false, true)
  expect verdicts(List.filled(8, 30.0) + [9.5]) == (false, false)
}
