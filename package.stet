stet 56 sha384:658c0ceddce032c2ec93ad0d6c2df790ca35b82e3f3ce2910de0543e517042ed50e513aa28f6096ac7d51be6bb79e9c1

// The sites that the page may load from or send to. It checks each address against this as it runs (stet doc NEEDS, Pages).
limits site
  may connect to self

  // The modules that can see a proposal aren't those that may edit the plan freely. So a proposal's
  // only way in is desk.use_proposal, where the rule is proved.
  only site/src/adviser may use site/src/rules/search.stet
  only site/src/views/proposal_bar, site/src/views/level_chart, site/src/views/hardware, site/src/views/scenery may use site/src/adviser.stet
  only site/src/settings/, site/src/views/chain_view, site/src/views/field_view may use site/src/desk.change, site/src/desk.drag_to
  only site/src/desk may use Storage

  // Nor may the modules that can get hold of another plan, so its only way in is desk.replace_plan.
  only site/src/desk, site/src/opener, site/src/views/plan_menu may use site/src/rules/examples.stet
  only site/src/opener, site/src/views/plan_menu may use Files, site/src/opener.stet

ui site/
