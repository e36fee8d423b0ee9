// What a site's main view takes up at one scale, in one pass.

import ../geometry/plane { Alignment, Rect, Transform, place }
import ../geometry/round_scales { place_exactly }
import ./passes { Pass }
import ./sites { Site }
import ./wishes { Scales }

pub data Footprint {
  site: read Site,
  scale: F64,
  pass: Pass,
  // The bounds of the required groups that have moved, but might still reach into the main view.
  groups: List<Rect>,
}

pub fn Footprint.new(site: Site, scale: F64, pass: Pass) -> Footprint {
  reach = site.framing.bounds.grown(site.request.main_box.longer_side() / scale)
  groups = site.framing.departed.filter_map(group => {
    if group.is_required and not group.bounds.is_apart_from(reach) { group.bounds } else { none }
  })

  Footprint { site, scale, pass, groups }
}

pub fn Footprint.scales(self) -> Scales { Scales { main: @scale, plain: @site.plain } }
pub fn Footprint.is_full_size(self) -> Bool { @scale == @site.framing.scale }

// Puts the main view's features in their room.
pub fn Footprint.main(self, alignment: Alignment) -> Transform {
  claim result.scale > 0.0
    and @site.request.main_box.contains(result.apply_to_rect(@site.framing.bounds))

  request = @site.request
  if @pass.keeps_exact_scale() {
    place_exactly(@site.framing.bounds, request.room(), request.main_box, @scale, alignment)
  } else {
    place(@site.framing.bounds, request.room(), @scale, alignment)
  }
}

// The share of importance that a panel would cover, or none if it would come within the padding of
// something required.
pub fn Footprint.covered_by(self, panel: Rect, main: Transform) -> F64? {
  request = @site.request
  surround = request.almost_padded(panel).clipped_to(request.main_box)
  for group in @groups {
    if not surround.is_apart_from(main.apply_to_rect(group)) { return none }
  }

  // The ground's cells reach a little past the bounds, and would spoil an exact fit.
  if surround.is_apart_from(main.apply_to_rect(@site.framing.bounds)) { return 0.0 }
  covered = @site.ground.covered_share(surround, main)
  if @pass.may_fit_tightly() and covered != 0.0 and @site.ground.is_empty(request, surround, main) {
    return 0.0
  }

  covered
}
