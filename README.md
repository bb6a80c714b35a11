# Hanging Speaker Curve

Bend a hanging column of loudspeakers one hinge at a time, to even out the sound from the front
barrier to the back of the field without waking the neighbors. It's a web page with no server,
written in Stet, whose pages are experimental. It has been tried only in Chromium.

    stet run --watch       # serves the page, and prints its address
    stet test              # runs the tests, some of them in Chromium
    stet test --scripts    # also prints to PDF and crashes the browser, which needs Python 3.10
    stet prove             # proves the claims
    stet release           # writes the site to site/dist

## Questions for the owner

1. **Should a proposal have to keep more than evenness and the fence limit?** Today it doesn't, as
   the brief says. So one may hang the chain less than 2.5 m above the ground, which its offer warns
   of. Under a very tight limit, one may tip the frame 70° down and cost the crowd 12 dB, and its
   offer only gives the new average. The alternative is to refuse both.
2. **Is one point enough for the fence?** It's judged 1.7 m up, and proposals often end right at the
   limit. Half a meter above or below can be 0.7 dB over it. The alternative is a margin, or the
   loudest of several heights.
3. **Is one plan for each browser enough?** Opening a file or an example replaces it in every tab.
   Only that tab's Undo brings it back, and only until it's reloaded or closed. The alternative is a
   list of plans, or a question first.

## Using it

1. **Draw the slope** across the crowd, or drag the barrier, the back and the fence. The Field tab
   has the same points as numbers, and the fence limit.
2. **Enter your hardware** under Cabinets and Rigging: sizes, spread, pin angles and the frame.
3. **Bend the chain.** Drag a cabinet sideways to change the pin above it, the tail to curl the
   whole chain, or the hook to change its hole. The left and right arrows do the same, and Escape
   drops a drag. The chain swings to its new balance, and the levels follow. To read the level at
   one distance, point at the chart, or give it the focus and use the arrows.
4. **Propose angles.** The proposal is drawn in blue over yours, to use or to leave.
5. **Print the pinning sheet.** It has the pins, the hole, the hook's height and the gain. Its
   heights are from the ground below the hook, which is taken to be level with the barrier.

Changes can be undone until the page is reloaded, or another tab changes the plan. The plan is kept
in the browser, even through a crash, and Plans saves it to a file or opens another. The examples'
cabinets are made up.

## The rules

| Rule | Proved | Only tested |
|-|-|-|
| Every hinge uses one of the entered pin angles. | No code can make a chain with a hinge that's off its pins. A bent hinge goes to the nearest pin. Changing the pins leaves just those given, and moves only the hinges whose pin has gone, each to the nearest that's left. Adding or removing a cabinet leaves the rest alone. | Reading the angles that are typed, and drawing them. |
| The sheet lists each cabinet once, from top to bottom. | Every plan gets one row for each cabinet, in order, with that cabinet's type, name and pin, and the aim and height at which it was worked out to hang. | That the page shows those rows, that a crew could set up the same rig from the sheet alone, and that Print puts them on paper, over a page break too. |
| A proposal replaces the angles only if it's more even and keeps the fence limit. | Using a proposal changes the plan that's handed over for saving exactly when the proposal fits the rig, its estimated unevenness is lower than that of the plan on the screen, and its estimated fence level is within the limit. Only the angles and the hook's hole change. Accepting puts the proposal on offer to that rule. | The estimate, the search, that the offer shows that proposal and its button accepts it, and that the browser keeps what it's handed. |
| Each cabinet counts as its own type. | It hangs at its type's height and depth, from the foot of the one above, turned down by the pin between them. Its sound is worked out from that place and its type's figures. | The weights and the tilt that they give, the trigonometry, and how a spread and a level become loudness. |

**Checked by the compiler.** `accept` in adviser.stet can save only through `desk.use_proposal`,
where the proposal rule is proved. The limits in package.stet keep the modules that can see a
proposal from editing the plan freely. They cover only direct use. A new function in desk.stet needs
its own claim, and nothing stops views/hardware from handing a proposal on to a view that may edit.

**Checked as the page runs.** A plan from a file or from the browser's storage is refused unless it
keeps every limit, with each hinge on a pin. A typed number is checked against its limits.

**Where the proofs stop.**

- They're about calls that return. Listing the sheet's rows always does. So does judging a proposal,
  unless a level isn't a finite number, and that it always is one is only tested.
- The proposal rule and its claims use the same estimate, so a wrong level would leave them true.
- The claims on `accept` and `desk.use_proposal` assume that vars and live values behave as Stet's
  experimental model of a page says. No claim says what a view draws.

**How the estimate is tested.** The tilt and the levels are compared with figures worked out by hand,
and with reference/model.py, for chains of one type and of mixed types. Generated chains of 1 to 24
cabinets are measured for their sizes and balance, and their levels are compared with
slow_estimate.tests, which also judges what proposals are adopted. All of these share the page's
assumptions, and nothing has been compared with measurements of real loudspeakers.

## What the estimate assumes

- **Tilt.** The frame and the pinned chain are one rigid body on one hook. The hinges are at the
  cabinets' front edges, each part's weight is at its middle, and the holes are 12 cm above the top
  cabinet. No load limit is checked, so follow the maker's rigging manual.
- **Sound.** Each cabinet is a source with a beam, which widens for low notes. Their waves are added
  with their phases, in 13 equally loud bands from 500 Hz to 8 kHz, and the air absorbs some. Bass,
  wind, reflections and shielding are left out, so the fence figure is for comparing hangs, and
  isn't the dB(A) that a license names.
- **Ears** are 1.7 m above the ground, in the field and at the fence.

## Where the brief was silent

- *Unevenness* is the standard deviation of the level at 61 evenly spaced places, to 0.01 dB. A tie
  isn't more even. The fence level is rounded up to 0.1 dB, and may equal the limit.
- If your angles are over the fence limit, a quieter but less even proposal is still refused. The
  page offers to turn the gain down instead. Changes by hand may break the limit, and the page and
  the sheet then say so.
- A change in the middle of a drag, by a key or a second finger, ends the drag and keeps it.
- A proposal may move the hook to another hole, unless you untick that. The search tries curves that
  never straighten on the way down, and steers away from aiming over everyone's heads. It may miss
  the best one.
- A plan holds up to 24 cabinets of three types, 32 pins from 0 to 20°, and 24 points on the ground.
- A comma in a number is a decimal point, so 7,5 is one pin. To type several, put spaces between.

## The code

In site/src, rules/ has the hardware, the physics and the claims, with no vars or views. desk.stet
and adviser.stet hold the state, drawing/ lays out the pictures, and views/ and settings/ draw them.

It uses Stet's look, data_table, undo, icons, dialog, toasts, tabs, menus, tooltips, shortcuts and
MultiSelect. These parts were left out:

- **zoomable,** since dragging the drawings already edits them, and they fit themselves to the plan.
- **panes,** since the drawings keep their proportions, and the columns stack on a small screen.
- **sortable,** since cabinets of one type are alike, so choosing each one's type sets their order.
- **uploads,** since a plan is one small file, which is opened from a menu and sent nowhere.
