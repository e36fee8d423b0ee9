// A site is first furnished in the search for the best plan, and again if that plan is taken to a
// round scale. This says all that the search does differently then. What each wish had the first
// time is its `Past`, in wishes.stet.

pub type Pass = first | again(direction: Direction, sizes: InsetSizes)

// Whether the round scale is below the plan's own, or just above it.
pub type Direction = down | up

// Whether the insets keep to the scales that they had, or the reduced ones may grow.
pub type InsetSizes = held | growing

// A round scale has to be kept to the last digit, while any other may give way to fit its room.
pub fn Pass.keeps_exact_scale(self) -> Bool { self is :again(_, _) }

// Shrinking a round scale costs a whole step, so it's always worth a closer look for a floating
// panel's place.
pub fn Pass.looks_closely_for_panels(self) -> Bool { self is :again(_, _) }

// A main view that has gone up may only just clear a panel, which the ground is too coarse to tell.
pub fn Pass.may_fit_tightly(self) -> Bool { self is :again(:up, _) }

// Whether an optional feature may be covered to suit an inset. Where insets grow, it may not, or
// one could push another over a feature.
pub fn Pass.may_cover(self) -> Bool { self is not :again(_, :growing) }
