// A plan says where each view goes. This turns one into the layout that a caller gets.

import ../geometry/plane { Rect, Transform, drawn_within, fitting_scale, place }
import ../model/layout { Inset, Layout, Reason, View }
import ../model/promises
import ../model/request { Request }

pub data PlannedInset {
  box: Rect,
  transform: Transform,
  subjects: Frozen<List<Int>>,
  reason: Reason,
}

pub type Plan {
  pub readonly main: Transform,
  pub readonly subjects: Frozen<List<Int>>,
  pub readonly insets: List<PlannedInset>,
}
  claim every i in 0..@insets.size {
    every j in 0..i { @insets[i].box.is_apart_from(@insets[j].box) }
  }

pub fn Plan.new(main: Transform, take subjects: Frozen<List<Int>>) -> Plan {
  Plan { main, subjects, insets: [] }
}

// The whole drawing in the main view, as large as it fits.
pub fn Plan.whole(request: Request) -> Plan {
  claim result.shows_required(request)
  claim result.insets.is_empty() and result.subjects[..] == request.subjects[..]
  claim result.main.scale > 0.0 and result.main.scale.is_finite()
  claim every at in request.subjects {
    request.features[at].shape.is_within(request.frame.rect(), result.main)
  }

  bounds = request.bounds_of(request.subjects)
  main = place(bounds, request.room(), plain_scale(request))
  proof drawn_within(main, bounds, request.frame.rect())
  Plan(main, Frozen.of(request.subjects))
}

pub fn Plan.add(edit self, take inset: PlannedInset) {
  proved require every other in @insets { inset.box.is_apart_from(other.box) }
  claim identical(@insets, old @insets + [old inset])

  @insets.push(inset)
}

// Every required feature is whole in the main view, or else in an outlying inset.
pub spec fn Plan.shows_required(self, request: Request) -> Bool {
  request.draws(@subjects[..], request.frame.rect(), @main)
    and (every inset in @insets {
      inset.reason is :crowded or request.draws(inset.subjects[..], inset.box, inset.transform)
    })
    and every at, feature in request.features {
      if feature.role is :required {
        @subjects.has(at)
          or any inset in @insets { inset.reason is :outlying(_) and inset.subjects.has(at) }
      }
    }
}

// The scale at which the whole drawing fits the frame, with no insets.
pub fn plain_scale(request: Request) -> F64 {
  fitting_scale(request.bounds_of(request.subjects), request.room())
}

pub fn locator_of(box: Rect, inset: Transform, main: Transform) -> Rect {
  main.apply_to_rect(inset.inverse().apply_to_rect(box))
}

pub fn Plan.to_layout(self, request: Request) -> Layout {
  claim if @shows_required(request) { promises.shows_required(result, request.features) }
  claim identical(result.main.box, request.frame.rect()) and identical(result.main.transform, @main)
  claim result.main.subjects[..] == @subjects[..]
  claim result.insets.size == @insets.size
  claim every i in 0..result.insets.size {
    every j in 0..i {
      result.insets[i].view.box.is_apart_from(result.insets[j].view.box)
    }
  }

  claim every i in 0..@insets.size { identical(result.insets[i].view.box, @insets[i].box) }

  frame = request.frame.rect()
  main = View {
    box: frame,
    transform: @main,
    subjects: copy @subjects[..],
    shown: shown_in(request, frame, @main, @insets.map(inset => inset.box)),
  }

  insets = @insets.map(inset => Inset {
    view: View {
      box: inset.box,
      transform: inset.transform,
      subjects: copy inset.subjects[..],
      shown: shown_in(request, inset.box, inset.transform, []),
    },
    reason: inset.reason,
    relative_scale: inset.transform.scale / @main.scale,
    locator: locator_of(inset.box, inset.transform, @main),
  })

  var is_shown = List.filled(request.features.size, false)
  for at in main.shown { is_shown[at] = true }
  for inset in insets {
    for at in inset.view.shown { is_shown[at] = true }
  }

  omitted = request.subjects.filter(at => not is_shown[at])
  Layout { main, insets, enlargement: @main.scale / plain_scale(request), omitted }
}

fn shown_in(request: Request, box: Rect, transform: Transform, covers: [Rect]) -> List<Int> {
  request.subjects.filter(at => {
    drawn = transform.apply_to_rect(request.bounds[at])
    box.contains(drawn) and covers.all(cover => {
      cover.is_apart_from(drawn) or not request.features[at].shape.touches(cover, transform)
    })
  })
}
