// The last word on a layout. One that breaks a rule never reaches the caller, who gets the whole
// drawing in the main view instead, clear of the panels and marked as the fallback. That's always
// allowed, and is proved to keep every rule.

import ../model/layout { Layout }
import ../model/request { Request }
import ../model/rules
import ./plan { Plan, WholeScale, reserve_at }

pub fn vetted(take proposal: Layout, request: Request) -> Layout {
  proved require not proposal.is_fallback
  claim keeps_rules(result, request)
  claim result.is_fallback == not keeps_rules(old proposal, request)
  claim if result.is_fallback {
    rules.is_whole(result, request.features, request.frame, request.options, request.panels)
  }

  claim if keeps_rules(old proposal, request) { identical(result, old proposal) }

  if keeps_rules(proposal, request) { proposal } else { fallback(request) }
}

fn keeps_rules(layout: Layout, request: Request) -> Bool {
  rules.broken_rule(
    layout, request.features, request.frame, request.max_insets, request.options, request.panels,
  ) is none
}

fn fallback(request: Request) -> Layout {
  claim result.is_fallback
    and rules.is_whole(result, request.features, request.frame, request.options, request.panels)

  wanted: WholeScale = if request.options.round_scale { :round(F64.infinity()) } else { :largest }
  layout = Plan.whole(request, wanted).to_layout(request)
  spec room = reserve_at(request, wanted).room
  prove every feature in request.features {
    feature.role is :backdrop or feature.shape.is_within(room, layout.main.transform)
  }

  prove every panel in layout.panels {
    not panel.overlaps(layout.main.box) or panel.is_apart_from(room)
  }

  Layout { ..layout, is_fallback: true }
}
