// A group is some features that stay in the main view, move to an inset or are left out together.

import ../geometry/plane { Rect }
import ../model/request { Request }

// A group is required if any of its features is.
pub data Group { members: Frozen<List<Int>>, bounds: Rect, share: F64, is_required: Bool }

pub fn Group.measured(self, request: Request) -> Group {
  claim identical(result.members, @members) and request.has_bounds(@members[..], result.bounds)
  claim every at in @members[..] {
    if request.features[at].role is :required { result.is_required }
  }

  Group {
    ..self,
    bounds: request.bounds_of(@members[..]),
    is_required: @members.any(at => request.features[at].role is :required),
  }
}

pub fn merged(pieces: [Group]) -> Group {
  var bounds = pieces[0].bounds
  for piece in pieces { bounds = bounds.union(piece.bounds) }
  Group {
    members: Frozen.of(pieces.flat_map(piece => copy piece.members[..]).sorted()),
    bounds,
    share: pieces.sum(piece => piece.share),
    is_required: pieces.any(piece => piece.is_required),
  }
}
