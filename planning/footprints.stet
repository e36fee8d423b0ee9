// What a site's main view takes up at one scale, as a panel sees it.

import ../geometry/plane { Alignment, Rect, Transform }
import ./sites { Site }
import ./wishes { Scales }

pub data Footprint {
  site: read Site,
  scale: F64,
  // Whether the scale is a round one, which has to be kept to the last digit.
  is_exact: Bool = false,
  // Whether it may only just fit, which the ground is too coarse to tell.
  is_tight: Bool = false,
  // The bounds of the required groups that have moved, but might still reach into the main view.
  groups: List<Rect>,
}

pub fn Footprint.new(site: Site, scale: F64) -> Footprint {
  reach = site.framing.bounds.grown(site.request.main_box.longer_side() / scale)
  groups = site.framing.departed.filter_map(group => {
    if group.is_required and not group.bounds.is_apart_from(reach) { group.bounds } else { none }
  })

  Footprint { site, scale, groups }
}

pub fn Footprint.scales(self) -> Scales { Scales { main: @scale, plain: @site.plain } }
pub fn Footprint.is_full_size(self) -> Bool { @scale == @site.framing.scale }

pub fn Footprint.main(self, alignment: Alignment) -> Transform {
  @site.request.place_main(@site.framing.bounds, @scale, alignment, @is_exact)
}

// The share of importance that a panel would cover, or none if it would come within the padding of
// something required.
pub fn Footprint.covered_by(self, panel: Rect, main: Transform) -> F64? {
  request = @site.request
  surround = request.almost_padded(panel).clipped_to(request.main_box)
  for group in @groups {
    if not surround.is_apart_from(main.apply_to_rect(group)) { return none }
  }

  // The ground's cells reach a little past the bounds, and would spoil an exact fit.
  if surround.is_apart_from(main.apply_to_rect(@site.framing.bounds)) { return 0.0 }
  covered = @site.ground.covered_share(surround, main)
  if @is_tight and covered != 0.0 and @site.ground.is_empty(request, surround, main) { return 0.0 }
  covered
}
