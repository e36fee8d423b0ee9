// The last word on a layout. One that breaks a rule never reaches the caller, who gets the whole
// drawing in the main view instead. That's always allowed, and is proved to keep every rule.

import ../model/layout { Layout }
import ../model/request { Request }
import ../model/rules
import ./plan { Plan }

pub fn vetted(take proposal: Layout, request: Request) -> Layout {
  claim keeps_rules(result, request)
  claim if keeps_rules(old proposal, request) { identical(result, old proposal) }

  if keeps_rules(proposal, request) { proposal } else { whole_layout(request) }
}

fn keeps_rules(layout: Layout, request: Request) -> Bool {
  rules.broken_rule(layout, request.features, request.frame, request.max_insets, request.options)
    is none
}

fn whole_layout(request: Request) -> Layout {
  claim rules.is_whole(result, request.features, request.frame)

  Plan.whole(request).to_layout(request)
}
