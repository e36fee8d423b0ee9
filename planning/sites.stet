// A site is a framing that's ready to be furnished, at any scale. Every search for a plan starts
// from one.

import ../model/request { Request }
import ./framings { Framing }
import ./ground { Ground }
import ./wishes { size_ladders }

pub type Site {
  pub readonly request: read Request,
  // The scale at which the whole drawing fits.
  pub readonly plain: F64,
  pub readonly framing: Framing,
  // The main view's features, and the ground that they take up.
  pub readonly subjects: Frozen<List<Int>>,
  pub readonly ground: Ground,
  // The sizes to try for the insets. Each list gets a scene of its own.
  pub readonly ladders: List<List<F64>>,
}
  claim @framing.is_measured(@request, @subjects[..])

pub fn Site.new(request: Request, plain: F64, proposed: Framing) -> Site {
  claim identical(result.request, request)

  (framing, kept) = proposed.measured(request)
  ground = Ground(request, kept, framing.bounds, framing.scale)
  Site {
    request,
    plain,
    framing,
    subjects: Frozen.of(kept),
    ground,
    ladders: size_ladders(request),
  }
}
