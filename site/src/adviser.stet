// Runs the search, and shows its proposal for as long as the plan is the one that it was made for.
import ./desk
import ./rules/coverage { Coverage }
import ./rules/plan { Plan }
import ./rules/proposal { Proposal }
import ./rules/search { Search }

// A trial's work grows with the chain, so a longer chain gets fewer trials in each frame.
const cabinets_per_frame = 240

data Offer { made_for: Plan, proposal: Proposal }

var offer: Offer? = none
pub var progress = 0.0

pub live proposal = if @offer?.made_for == desk.plan { @offer?.proposal } else { none }
pub live preview = @proposal?.tried_on(desk.plan)
pub live coverage = @preview.map(plan => Coverage.of(plan))

pub action propose(may_change_hole: Bool, known: Proposal? = none) {
  restart if running

  made_for = copy desk.plan
  var search = Search(made_for, may_change_hole, known: known)
  while not search.is_done() {
    for _ in 0..cabinets_per_frame / made_for.rig.chain.cabinets.size { search.advance() }
    @progress = search.progress()
    @offer = Offer { made_for, proposal: search.proposal() }
    _ = await Window.next_frame()
    if desk.plan != made_for {
      @offer = none
      return
    }
  }
}

pub fn dismiss() {
  propose.stop()
  @offer = none
}

pub fn accept() {
  claim never uses Storage except [desk.use_proposal]

  // Whenever there's a proposal on offer, it's put to the rule.
  claim if old @proposal is some(offered) {
    any desk.use_proposal(used) returned _ { used == offered }
  }

  desk.use_proposal(@proposal else return)
  dismiss()
}
