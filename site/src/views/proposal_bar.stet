// Asks for a proposal, and says what came of it.
import icons { Icon }
import ./warnings
import ../adviser
import ../desk
import ../rules/coverage { Coverage }
import ../rules/gain { cut_to_make, gain_to_set, level_to_want }
import ../rules/hang { max_aim }
import ../rules/plan { Plan, headroom }
import ../rules/proposal { Proposal, max_loss }
import ../rules/rig { Gain, Loudness }
import ../words

var may_change_hole = true

// Undo can bring an earlier search's outcome back, and a retry would then start from its hole.
fn allow_hole(is_allowed: Bool) {
  @may_change_hole = is_allowed
  adviser.dismiss()
}

pub view ProposalBar() {
  <section
    class="panel bar"
    class.has-offer={adviser.proposal is not none}
    aria-label="Proposal"
    aria-live="polite"
    tabindex="-1"
  >
    if adviser.propose.running {
      <p>
        "Trying curves…"
        <progress aria-hidden="true" value={adviser.progress}></progress>
      </p>
      <button on.click={adviser.dismiss()}>"Stop"</button>
    } else if adviser.proposal is some(proposal) and adviser.coverage is some(coverage) {
      <Outcome proposal={proposal} coverage={coverage}/>
      <button class="ghost" on.click={adviser.dismiss()}>"Keep mine"</button>
    } else {
      <p>"Look for a more even curve that keeps the fence limit."</p>
      <label class="hint">
        <input type="checkbox" checked={@may_change_hole} on.change={allow_hole(checked)}/>
        "May change the hole"
      </label>
      <button class="primary" on.click={adviser.propose(@may_change_hole)}>
        <Icon name={icons.sparkles}/>
        "Propose angles"
      </button>
    }
  </section>
}

view Outcome(proposal: Proposal, coverage: Coverage) {
  match proposal.verdict(desk.plan) {
    :better => {
      angles = proposal.hinges.map(hinge => words.pin(hinge)).join(" ")
      <p>
        <b>"More even: ±{coverage.unevenness} dB, with {coverage.fence} dB at the fence."</b>
        <small>"{angles} on hole {proposal.hole}, averaging {coverage.average} dB"</small>
        if adviser.preview is some(plan) { <Consequences plan={plan}/> }
      </p>
      <button class="primary" on.click={adviser.accept()}>"Use these angles"</button>
    }
    :too_loud => <NoOffer proposal={proposal}>
      "This one leaves {coverage.fence} dB at the fence"
    </NoOffer>
    :too_quiet | :off_level => <NoOffer proposal={proposal}>
      "This one averages {coverage.average} dB"
    </NoOffer>
    :too_low => <NoOffer proposal={proposal}>"This one hangs too low"</NoOffer>
    :aims_backward => <NoOffer proposal={proposal}>"This one aims a cabinet backward"</NoOffer>
    else => <NoOffer proposal={proposal} headline="Nothing more even was found within the limits.">
      "The search ended at ±{coverage.unevenness} dB"
    </NoOffer>
  }
}

view NoOffer(
  proposal: Proposal,
  headline: Str = "No curve was found that keeps every limit.",
  children: view(),
) {
  <p>
    <b>{headline}</b>
    <small>children() ", so your angles stay."</small>
    <SearchLimits/>
  </p>
  <WaysOut proposal={proposal}/>
}

// What else changes if the offer is used, which would make this the plan.
view Consequences(plan: Plan) {
  if plan.rig.gain != desk.plan.rig.gain {
    <small>"The gain becomes {plan.rig.gain} dB."</small>
  }
  if plan.rig.hook_height != desk.plan.rig.hook_height {
    <small>
      "The hook's height becomes {plan.rig.hook_height} m"
      if plan.field.ground_below_hook() != 0 {
        ", which is {plan.hook_above_ground()} m above the ground"
      }
      "."
    </small>
  }
  if warnings.shortfall(plan) is some(low) {
    <small class="low">"With these angles, the chain {low}."</small>
  }
}

view SearchLimits() {
  <small>
    "The limits are {desk.plan.fence_limit} dB at the fence, "
    if desk.plan.wanted_level is some(level) {
      "an average of {level} dB, a gain of at most {desk.plan.highest_gain} dB, "
    } else {
      "an average at most {max_loss} dB below yours, "
    }
    if desk.plan.hook_range.ends() is some((lowest, highest)) {
      "a hook height from {lowest} to {highest} m, "
    }
    "no cabinet that aims backward (past {max_aim.to_fixed(1)}° down or up), "
    "and a chain that's at least {headroom} m up or no lower than yours."
  </small>
}

view WaysOut(proposal: Proposal) {
  fn turn_down_and_retry(gain: Gain) {
    desk.set_gain(gain)
    adviser.propose(@may_change_hole)
  }

  fn want_and_retry(level: Loudness) {
    desk.set_wanted_level(level)
    adviser.propose(@may_change_hole, known: proposal)
  }

  if desk.plan.wanted_level is none {
    if cut_to_make(desk.plan, desk.coverage) is some(cut) {
      <button on.click={turn_down_and_retry(cut.gain)}>
        "Turn down {cut.decibels} dB and retry"
      </button>
    }
  } else {
    if gain_to_set(desk.plan) is some(gain) {
      <button on.click={desk.set_gain(gain)}>"Set the gain to {gain} dB"</button>
    }
    if level_to_want(desk.plan, proposal) is some(level) {
      <button on.click={want_and_retry(level)}>"Want {level} dB and retry"</button>
    }
  }
}
