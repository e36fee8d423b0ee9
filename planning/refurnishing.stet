// Furnishes a finished plan again at a round scale, with the choices that it made. A smaller main
// view may bring a coast, a group or a locator under an inset or a panel, and then as little gives
// way as has to.

import ../geometry/plane { Alignment, Rect, alignment_of, centered }
import ../model/request { Request }
import ./clearing { Stance, slide_to, stances_of }
import ./floating { place_floating }
import ./footprints { Footprint }
import ./furnishing { Scene }
import ./growing { grown, leeway }
import ./passes { Direction, InsetSizes }
import ./plan { Plan, PlannedInset }
import ./sites { Site }
import ./trials { Trial, are_sound }
import ./wishes { Past, Wish, are_for }

// The trial at this scale that's most like the former plan, or none if a panel or a required group
// finds no room.
pub fn refurnished(site: Site, former: Plan, scale: F64) -> Trial? {
  claim if result is some(trial) { trial.plan.is_sound(site.request) }

  search = Search(site, former, scale)

  // The former panels come first, so that the floating ones only move if that pays.
  var trials = search.with_panels(former.panels)
  if search.stance_in_place() is some(stance) { search.try_stance(edit trials, stance) }

  // The main view only slides where that saves an inset, makes room for a panel or uncovers
  // something.
  is_settled = search.best_of(trials) is some(in_place)
    and search.has_every_inset(in_place)
    and not in_place.hides_any(site.request)
  if not is_settled {
    for stance in stances_of(search.footprint) { search.try_stance(edit trials, stance) }
  }

  grown(site, try search.best_of(trials))
}

type Search {
  // The scenes all take up this much, whatever their insets' sizes.
  footprint: Footprint,
  scenes: List<Scene>,
  // Where the main view would like to stay, and how many insets it would like to keep.
  alignment: Alignment,
  inset_count: Int,
}
  claim every scene in @scenes { identical(scene.request(), @footprint.site.request) }

fn Search.new(site: Site, former: Plan, scale: F64) -> Search {
  claim identical(result.footprint.site.request, site.request)

  direction: Direction = if scale > former.main.scale { :up } else { :down }
  var scenes = List<Scene>()
  for sizes in InsetSizes.all {
    invariant every scene in scenes { identical(scene.request(), site.request) }

    footprint = Footprint(site, scale, :again(direction, sizes))
    wishes = former_wishes(footprint, former, sizes)
    for limits in site.ladders { scenes.push(Scene(footprint, wishes, limits)) }
  }

  // Once a group has been put back, the old place is no guide.
  drawn = former.main.apply_to_rect(site.framing.bounds)
  is_same_view = site.subjects == former.subjects
  Search {
    footprint: scenes[0].footprint,
    alignment: if is_same_view { alignment_of(drawn, site.request.room()) } else { centered },
    inset_count: scenes[0].wishes.count(wish => wish.may_have_inset()),
    scenes,
  }
}

// The trials with the main view in its place, and the panels in these boxes.
fn Search.with_panels(self, panels: [Rect]) -> List<Trial> {
  claim are_sound(result, @footprint.site.request)

  slide = slide_to(@footprint, @alignment, @footprint.site.request.in_view(panels)) else return []
  @scenes.filter_map(scene => {
    (try scene.furnish(@alignment, panels)).with_panels(panels, slide.covered)
  })
}

// The main view in its place, with the floating panels wherever they now fit best.
fn Search.stance_in_place(self) -> Stance? {
  slide = try slide_to(@footprint, @alignment, @footprint.site.request.fixed_in_view())
  Stance { slide, floating: try place_floating(@footprint, @footprint.main(@alignment)) }
}

// Once a trial has every inset, another is no use unless it's worth more.
fn Search.try_stance(self, edit trials: List<Trial>, stance: Stance) {
  proved require are_sound(trials, @footprint.site.request)
  claim are_sound(trials, @footprint.site.request)

  for scene in @scenes {
    var bar = -F64.infinity()
    for trial in trials {
      if @has_every_inset(trial) { bar = max(bar, trial.worth) }
    }

    trials.append(scene.trials(stance, bar))
  }
}

fn Search.has_every_inset(self, trial: Trial) -> Bool { trial.plan.insets.size == @inset_count }

// The trial that's most like the former plan, unless it pays to show more with another.
fn Search.best_of(self, trials: [Trial]) -> Trial? {
  claim if are_sound(trials, @footprint.site.request) and result is some(trial) {
    trial.plan.is_sound(@footprint.site.request)
  }

  // To lose an inset is a greater change than to slide the main view. Worth only breaks a tie.
  in_place = @footprint.main(@alignment)
  by_likeness = trials.sorted_by(trial => {
    insets_lost = @inset_count - trial.plan.insets.size
    has_slid = trial.plan.main != in_place
    (insets_lost, has_slid, -trial.worth)
  })

  var best = try by_likeness.first()
  for trial in by_likeness {
    if trial.pays_to_show_more(best, @footprint.site.request) { best = trial }
  }

  best
}

// Wishes for just the insets that a plan has, in its order.
fn former_wishes(footprint: Footprint, former: Plan, sizes: InsetSizes) -> List<Wish> {
  claim are_for(result, footprint.site.framing.departed)

  request = footprint.site.request
  framing = footprint.site.framing
  groups =
    framing.departed.map(group => Wish.for_group(request, group, [], framing, footprint.scales()))
  patches = former.insets.filter(inset => inset.wish.reason is :crowded)
  (groups + patches.map(inset => patch_wish(request, inset, footprint.scale)))
    .map(wish => as_before(request, wish, former, sizes))
    .sorted_by(wish => position_in(former, wish) else former.insets.size)
}

fn position_in(plan: Plan, wish: Wish) -> Int? {
  plan.insets.find_where(inset => inset.wish.members == wish.members)
}

fn patch_wish(request: Request, inset: PlannedInset, main_scale: F64) -> Wish {
  Wish {
    ..inset.wish,
    least_scale: main_scale * request.options.min_zoom,
    wanted_scale: inset.transform.scale,
    main_scale,
  }
}

// A group that was left out stays out. An inset would like the place and the scale that it had, but
// one that wasn't enlarged follows the main view down. If sizes are growing, one that was reduced
// may use any empty room, so long as that takes nothing from another.
fn as_before(request: Request, wish: Wish, former: Plan, sizes: InsetSizes) -> Wish {
  at = position_in(former, wish) else return Wish { ..wish, past: :no_inset }
  inset = former.insets[at]
  was_enlarged = inset.transform.scale > former.main.scale * (1.0 + leeway)
  scale = if was_enlarged {
    inset.transform.scale
  } else {
    min(inset.transform.scale, wish.main_scale)
  }

  past = Past.inset_at(alignment_of(inset.box, request.room()))
  held = Wish { ..wish, wanted_scale: scale, past }
  if sizes is :held { return held }

  least_scale = max(wish.least_scale, scale * (1.0 - leeway))
  Wish { ..held, least_scale, wanted_scale: max(scale, wish.main_scale) }
}
