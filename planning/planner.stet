// Chooses the plan that's worth most. For each framing it tries the main view at several scales and
// alignments, tucks the insets into the room that's left, and adds up what that's worth.

import /geometry/plane { Alignment, Rect, centered, fitting_scale, place }
import /model/request { Request }
import ./framings { Framing, earns_margin, framings_of }
import ./ground { Ground }
import ./outliers { Outliers }
import ./plan { Plan, PlannedInset, plain_scale }
import ./spots { Need, find_spot, toward }
import ./wishes { Scales, Sizing, Wish }

// The main view may give up some of its scale to make room.
const shrinks = [1.0, 0.95, 0.9, 0.84, 0.77, 0.7, 0.6, 0.5, 0.4]

// The longest side of an inset is tried at this many sizes.
const size_count = 6

// How many of the most promising framings are tried for each number of required insets.
const framings_per_count = 3

// What it costs to cover all of the importance, and to push the main view a whole frame off center.
const covering_cost = 3.0
const off_center_cost = 0.02

// Showing the whole drawing with no insets is worth 0.
data Trial { plan: Plan, worth: F64 }

pub fn best_plan(request: Request) -> Plan {
  claim result.insets.size <= request.max_insets

  whole = place(request.bounds_of(request.subjects), request.room(), plain_scale(request))
  var best = Trial { plan: Plan(whole, Frozen.of(request.subjects)), worth: 0.0 }
  planner = Planner { request, plain: plain_scale(request), limits: size_limits(request) }
  for framing in planner.shortlist() { planner.try_framing(edit best, framing) }
  best.plan
}

// `limits` are the sizes to try for an inset's longest side, from the largest down.
type Planner { request: read Request, plain: F64, limits: List<F64> }

fn size_limits(request: Request) -> List<F64> {
  least = request.length(request.options.min_inset_size)
  most = request.length(request.options.max_inset_size)
  List.filled_by(size_count, step => most * (least / most).pow(F64(step) / F64(size_count - 1)))
}

// The framings to try, from the most promising down. Some are kept for each number of insets, since
// there may be no room for those that need the most.
fn Planner.shortlist(self) -> List<Framing> {
  outliers = Outliers(@request)
  var ranked = List<(F64, Framing)>()
  for groups in outliers.groupings {
    for framing in take framings_of(@request, outliers.core, groups) {
      if @promise(@wishes(framing, framing.scale), framing.scale) is some(promise) {
        ranked.push((promise, framing))
      }
    }
  }

  ranked.sort_by(each => -each.0)
  var shortlist = List<Framing>(), kept_by_count = Map<Int, Int>()
  for (_, framing) in take ranked {
    edit kept = kept_by_count.get_or_insert(framing.departed.count(group => group.is_required), 0)
    kept += 1
    if kept <= framings_per_count { shortlist.push(framing) }
  }

  shortlist
}

// The wishes in the order to grant them: the required ones from the largest down, since those are
// the hardest to fit, and then the others by what they'd gain.
fn Planner.wishes(self, framing: Framing, scale: F64) -> List<Wish> {
  scales = Scales { main: scale, plain: @plain }
  wishes = framing.departed.map(group => Wish.for_group(@request, group, framing, scales))
  wishes.sorted_by(wish => {
    (not wish.is_required, if wish.is_required { -wish.bounds.longer_side() } else { -@gain(wish) })
  })
}

// What the largest inset would add to the worth of denying a wish.
fn Planner.gain(self, wish: Wish) -> F64 {
  sizing = wish.sizing(@request, @limits[0]) else return 0.0
  wish.worth(sizing.scale) - wish.denied_worth
}

// What a plan would be worth if there were room for everything, or none if there can't be one.
fn Planner.promise(self, wishes: [Wish], scale: F64) -> F64? {
  var promise = (scale / @plain).ln()
  for at, wish in wishes {
    if wish.is_required and wish.sizing(@request, @limits[0]) is none { return none }
    promise += wish.denied_worth + if at < @request.max_insets { @gain(wish) } else { 0.0 }
  }

  promise
}

// The main view's features, the ground that they take up, and the wishes at one scale.
type Scene {
  framing: read Framing,
  subjects: Frozen<List<Int>>,
  ground: read Ground,
  wishes: List<Wish>,
}

fn Planner.try_framing(self, edit best: Trial, framing: Framing) {
  claim if old best.plan.insets.size <= @request.max_insets {
    best.plan.insets.size <= @request.max_insets
  }

  // Mapping the ground is the slow part, so it's only done for a framing that might win.
  if @promise(@wishes(framing, framing.scale), framing.scale) is some(most) and most <= best.worth {
    return
  }

  subjects = Frozen.of(main_subjects(@request, framing))
  ground = Ground(@request, subjects[..], framing.bounds, framing.scale)

  for shrink in shrinks {
    scale = framing.scale * shrink
    scene = Scene { framing, subjects, ground, wishes: @wishes(framing, scale) }
    promise = @promise(scene.wishes, scale) else continue
    for alignment in alignments(@request, framing.bounds, scale) {
      // Large insets may leave no room for the last, so this also tries holding them all smaller.
      for first_limit in [0, size_count / 2, size_count - 1] {
        if promise <= best.worth { break }
        trial = @furnish(scene, scale, alignment, @limits[first_limit..]) else continue
        if trial.worth > best.worth { best = trial }
      }
    }
  }
}

fn main_subjects(request: Request, framing: Framing) -> List<Int> {
  var has_departed = List.filled(request.features.size, false)
  for group in framing.departed {
    for member in group.members[..] { has_departed[member] = true }
  }

  request.subjects.filter(at => not has_departed[at])
}

// The center, and each edge that the content has room to slide to.
fn alignments(request: Request, content: Rect, scale: F64) -> List<Alignment> {
  room = request.room()
  var found: List<Alignment> = [centered]
  for y in [0.5, 0.0, 1.0] {
    for x in [0.5, 0.0, 1.0] {
      slides_x = x == 0.5 or content.width() * scale < room.width() * 0.999
      slides_y = y == 0.5 or content.height() * scale < room.height() * 0.999
      if slides_x and slides_y { found.push_unique(Alignment { x, y }) }
    }
  }

  found
}

// Places the main view and grants what wishes it can. Returns none if that would break a rule.
fn Planner.furnish(self, scene: Scene, scale: F64, alignment: Alignment, limits: [F64]) -> Trial? {
  claim if result is some(trial) { trial.plan.insets.size <= @request.max_insets }

  kept = scene.framing.bounds
  main = place(kept, @request.room(), scale, alignment)
  if not scene.framing.departed.all(
    group => earns_margin(@request, kept, main.scale, group.bounds)
  ) {
    return none
  }

  // A group that has moved may still reach into the frame, and mustn't be covered there either.
  var keep_clear = scene.wishes.filter_map(wish => {
    if wish.is_required { main.apply_to_rect(wish.bounds) } else { none }
  })

  worth =
    (scale / @plain).ln() - off_center_cost * offset(main.apply_to_rect(kept), @request.room())
  var trial = Trial { plan: Plan(main, scene.subjects), worth }
  for wish in scene.wishes {
    has_inset_left = trial.plan.insets.size < @request.max_insets
    if has_inset_left and @grant(edit trial, edit keep_clear, scene.ground, wish, limits) {
      continue
    }

    if wish.is_required { return none }
    trial.worth += wish.denied_worth
  }

  trial
}

// How far a rectangle is from the middle of the room, as a share of the room's sides.
fn offset(rect: Rect, room: Rect) -> F64 {
  across = (rect.center().x - room.center().x) / room.width()
  along = (rect.center().y - room.center().y) / room.height()
  across.abs() + along.abs()
}

// Adds the inset for a wish that's worth most, if there's room for one that's worth having.
fn Planner.grant(
  self,
  edit trial: Trial,
  edit keep_clear: List<Rect>,
  ground: Ground,
  wish: Wish,
  limits: [F64],
) -> Bool {
  claim trial.plan.insets.size <= old trial.plan.insets.size + 1

  main = trial.plan.main
  obstacles = trial.plan.insets.map(inset => inset.box) + keep_clear
  target = toward(main.apply(wish.bounds.center()), @request.frame.rect())

  var chosen: PlannedInset? = none, tried: Sizing? = none
  var chosen_worth = if wish.is_required { -F64.infinity() } else { wish.denied_worth }
  for limit in limits {
    sizing = wish.sizing(@request, limit) else break
    if wish.worth(sizing.scale) <= chosen_worth { break }
    if tried == sizing { continue }
    tried = sizing

    need = Need { width: sizing.width, height: sizing.height, target }
    spot = find_spot(@request, ground, main, obstacles, need) else continue
    worth = wish.worth(sizing.scale) - covering_cost * spot.covered
    if worth <= chosen_worth { continue }

    // The box's sides were rounded, so the scale is fitted to them again.
    inside = spot.box.grown(-@request.padding())
    scale = if wish.bounds.longer_side() == 0.0 {
      sizing.scale
    } else {
      min(sizing.scale, fitting_scale(wish.bounds, inside))
    }

    transform = place(wish.bounds, inside, scale)
    chosen = PlannedInset { box: spot.box, transform, subjects: wish.members, reason: wish.reason }
    chosen_worth = worth
  }

  inset = chosen else return false
  trial.plan.add(inset)
  trial.worth += chosen_worth
  true
}
