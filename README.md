# Hanging Speaker Curve

Bend a hanging column of loudspeakers one hinge at a time, to even out the sound from the front
barrier to the back of the field without waking the neighbors. It's a web page with no server,
written in Stet, whose pages are experimental. It has been tried only in Chromium.

    stet run --watch       # serves the page, and prints its address
    stet test              # runs the tests, some of them in Chromium
    stet test --scripts    # also saves, prints and crashes in a browser, which needs Python 3.10
    stet prove             # proves the claims
    stet release           # writes the site to site/dist

## What the owner has decided

1. **A proposal has to be a hang that a crew would fly.** Besides being more even and keeping the
   fence limit, it may cost the crowd at most 3.0 dB on average, unless there's a wanted level. It
   has to leave the lowest corner at least 2.5 m above the ground below the hook, or no lower than
   it is now. An offer that's still under 2.5 m says so. No cabinet may *aim backward*, which is
   more than 90.0° down or up as the sheet shows it, even if one of yours does. Changes by hand are
   free, with warnings. The page and the sheet name the first cabinet that aims backward.
2. **The fence is one point, 1.7 m up, with no margin.** Proposals often end right at the limit, and
   the level half a meter higher or lower can be about 0.7 dB more. To leave a margin, enter a lower
   limit.
3. **One plan for each browser is enough,** so the page asks before a file or an example replaces
   it. You can save yours to a file first, open the other without saving, or cancel, as Escape does.
   It doesn't ask if yours is an unchanged example, or the same as the one being opened. The page
   can't know whether a download was kept, so after saving first it names the file for you to check.
   Undo brings your plan back only until a reload.
4. **With a wanted level, a proposal sets the gain too,** to no more than the highest gain, and its
   average as shown has to equal that level. Without one, it never changes the gain.
5. **With a lowest and a highest hook height, a proposal sets the hook's height too,** within that
   range, ends included, even if yours isn't. Until both are entered, the hook stays at its height.
   A lowest above the highest is refused, whether it's typed or in a file.
6. **If nothing is found for a wanted level,** two buttons take the place of "Turn down".
   - *Set the gain* keeps your angles, at the greatest gain within the fence limit, the highest gain
     and the wanted level. It's left out if that's your gain already, or is under -60 dB.
   - *Want … and retry* names the highest lower level at which a hang that the search met keeps
     every rule, if that's more than your angles can give. That retry always ends in an offer.
7. **Any one cabinet can be taken out,** unless it's the only one. The others keep their types, their
   order and the angles between those that stay joined. From the middle, the angles above and below
   it add up in the new hinge. From either end, its one hinge goes with it. The hole, the hook's
   height and the gain stay, and it's a change by hand like any other.
8. **If those two angles add up to one that has no pin,** the new hinge goes to the nearest, or to
   the smaller of two that are as near. The page warns, with both the sum and the pin. No pin is
   added and no other hinge moves, so the lower part of the curve turns by the difference. That can
   be a lot at the tail, where the Festival's 10° and 10° become 10°.

## Using it

1. **Draw the slope** across the crowd, or drag the barrier, the back and the fence. The Field tab
   has the same points as numbers, the fence limit, the wanted level and the highest gain. A stroke
   shapes only the ground beyond the barrier. If you drag or type the barrier to another height, the
   page says how high the hook now is above the ground.
2. **Enter your hardware** under Cabinets and Rigging: sizes, spread, pin angles, the frame, and
   the heights that the hook may have.
3. **Bend the chain.** Drag a cabinet sideways to change the pin above it, the tail to curl the
   whole chain, or the hook to change its hole. The left and right arrows do the same, and Escape
   drops a drag. The chain swings to its new balance, and the levels follow. To read the level at
   one distance, point at the chart, or give it the focus and use the arrows.
4. **Take out a cabinet.** Under Cabinets, choose its number in the list below the count, and press
   Take out. By keyboard, Tab to the list, choose with the arrows, and press Tab and then Enter.
   Those below it move up, and the page says which went and what any new hinge is at. The minus
   button takes off the bottom one, and Undo brings either back.
5. **Propose angles.** The proposal is drawn in blue over yours, to use or to leave. One at another
   height is drawn there in the field, and on your own hook in the close-up. If none is found, the
   page names the limits that it searched within.
6. **Print the pinning sheet.** It has the pins, the hole, the hook's height, the gain and any
   wanted level. Its heights are from the ground below the hook, which is taken to be level with the
   barrier.

Changes can be undone until the page is reloaded, or another tab changes the plan. The plan is kept
in the browser, even through a crash, and Plans saves it to a file or opens another. The examples'
cabinets are made up.

## The rules

Two things are only tested for every rule below:

- **The estimate:** the tilt, the levels and the height of the lowest corner. The proofs take those
  figures as given, so a wrong one would leave them true.
- **The screen:** that the page shows what was worked out, that each control does what it says, and
  that the browser keeps the plan.

**Every hinge uses one of the entered pin angles.**

- *Proved:* No code can make a chain with a hinge that's off its pins. A bent hinge goes to the
  nearest pin. Changing the pins leaves just those given, and moves only the hinges whose pin has
  gone, each to the nearest that's left. Adding or removing the bottom cabinet leaves the rest alone.
- *Only tested:* Reading the angles that are typed.

**Taking out a cabinet takes just that one, and joins its neighbors.**

- *Proved:* The chosen cabinet goes, unless it's the only one. The others keep their types and their
  order, and two that are still joined keep their angle. The new hinge is at the sum of the two that
  it replaces, or at the nearest pin if there's none for that. The pins stay as they are.
- *Only tested:* That a tie goes to the smaller pin, that the rest of the plan stays, and Undo.

**The sheet lists each cabinet once, from top to bottom.**

- *Proved:* Every plan gets one row for each cabinet, in order, with that cabinet's type, name and
  pin, and its estimated aim and height.
- *Only tested:* The rest of the sheet, such as the hole, the hook's height and the load, and that
  Print puts every row on paper.

**Drawing the slope never changes the hook's height on the sheet.**

- *Proved:* Whatever the stroke, the field that it gives has the same barrier, and the same ground
  below the hook.
- *Only tested:* That the ground follows the stroke, that the rest of the plan stays, and the
  message when you move the barrier yourself.

**A proposal is used only if it's more even and keeps every limit.**

- *Proved:* Using the proposal on offer changes the plan exactly when it fits your pins, hinges and
  holes, and all of the following hold. It's judged at its own gain and height, against the plan on
  the screen. Only the angles, the hole, the hook's height and the gain can change.
  - It's more even, and keeps the fence limit.
  - It leaves the chain at least 2.5 m up, or no lower than it was.
  - No cabinet aims backward.
  - With a wanted level, it gives just that, at no more than the highest gain. Without one, it keeps
    the gain, and costs the crowd at most 3.0 dB on average.
  - It leaves the hook within its range, or at its height if there's no range.
- *Only tested:* That the search finds good proposals, and that the hole stays when "May change the
  hole" is unticked. Also that the page offers only a proposal that keeps those rules, that the rule
  rounds an aim as the sheet does, and that your own angles get their warning.

**If the search finds nothing for a wanted level, the page suggests a gain or a lower level.**

- *Proved:* The gain is the greatest at which your angles don't go over the fence limit, the
  highest gain or the wanted level. It's left out only if it's yours already, or there's none.
- *Proved:* A lower level is suggested exactly when the hang that the search ended at would be
  accepted at that level, and your own angles can't get that loud within the fence limit and the
  highest gain.
- *Only tested:* That it's the highest such level that the search met, and that the retry ends in an
  offer.

**Opening a file or an example never replaces a plan of yours unless you agree.**

- *Proved:* Only an unchanged example is replaced without an answer. Otherwise it takes one of the
  two answers that agree, and only the plan that's waiting for that answer is opened. If you choose
  to save first, the page's saving step runs first. Cancelling saves nothing over your plan.
- *Only tested:* That the saving step really downloads a file with your plan in it, that agreeing
  opens the plan that you chose, and that cancelling leaves Undo and Redo as they were.

**A saved file opens as the same plan, whatever its name.**

- *Proved:* No file that the page hands to the browser has a name of over 205 bytes.
- *Only tested:* That the file reaches the disk under the name that the page gives, and opens as the
  same plan.

**Each cabinet counts as its own type.**

- *Proved:* Each has its type's height and depth. Each below the top one hangs from the foot of the
  one above, turned down by the pin between them. The sound estimate is given every cabinet once,
  with its place and its type's figures.
- *Only tested:* Where the top cabinet hangs below the hook, and what the estimate makes of each
  type's weight, spread and level.

**Checked by the compiler.** `accept` in adviser.stet can save only through `desk.use_proposal`,
where the proposal rule is proved. The limits in package.stet keep the modules that can see a
proposal from editing the plan freely. They do the same for those that can read a file or get an
example, and `desk.replace_plan` can be reached only through the two functions in opener.stet where
that rule is proved. The limits cover only direct use. A new function in desk.stet needs its own
claim, and nothing stops a module from handing a proposal or a plan on to a view that may edit.

**Checked as the page runs.** A plan from a file or from the browser's storage is refused unless it
keeps every limit, with each hinge on a pin and the hook's range in order. A typed number is
checked against its limits.

**Where the proofs stop.**

- They're about calls that return. Listing the sheet's rows always does. So does judging a proposal,
  unless a level isn't a finite number, and that it always is one is only tested.
- The claims in adviser.stet, desk.stet and opener.stet assume that vars and live values behave as
  Stet's experimental model of a page says.
- A page can't tell whether a download was kept. If the browser blocks it, or you cancel its Save
  dialog, the other plan has still been opened, and Undo brings yours back only until a reload.

**How the estimate is tested.** The tilt and the levels are compared with figures worked out by hand,
and with reference/model.py, for chains of one type and of mixed types. Generated chains of 1 to 24
cabinets are measured for their sizes and balance, and their levels are compared with
slow_estimate.tests, which also judges what proposals are adopted. All of these share the page's
assumptions, and nothing has been compared with measurements of real loudspeakers.

## What the estimate assumes

- **Tilt.** The frame and the pinned chain are one rigid body on one hook. The hinges are at the
  cabinets' front edges, each part's weight is at its middle, and the holes are 12 cm above the top
  cabinet. No load limit is checked, so follow the maker's rigging manual.
- **Sound.** Each cabinet is a source with a beam, which widens for low notes. Their waves are added
  with their phases, in 13 equally loud bands from 500 Hz to 8 kHz, and the air absorbs some. Bass,
  wind, reflections and shielding are left out, so the fence figure is for comparing hangs, and
  isn't the dB(A) that a license names.
- **Ears** are 1.7 m above the ground, in the field and at the fence.

## Where the brief was silent

- *Unevenness* is the standard deviation of the level at 61 evenly spaced places, to 0.01 dB. A tie
  isn't more even. The fence level is rounded up to 0.1 dB, and may equal the limit.
- Averages are compared as they're shown, to 0.1 dB, and heights without rounding. Each proposal is
  compared with the angles that it replaces, so several in a row can cost more than 3.0 dB in all.
- If your angles are over the fence limit, a quieter but less even proposal is still refused. The
  page offers to turn the gain down instead. Changes by hand may break the limit, and the page and
  the sheet then say so.
- Nor is a less even proposal taken to reach the wanted level, or to bring the hook into its range.
  "Set the gain" may turn it up as well as down, and doesn't search again. It leaves the hook where
  it is, and what your angles can give is judged there too.
- The hook's range is measured from the drawing's zero, as Hook height is. If the barrier isn't at
  zero, an offer also gives its height above the ground, which is the one on the sheet.
- A change in the middle of a drag, by a key or a second finger, ends the drag and keeps it.
- A proposal may move the hook to another hole, unless you untick that. The search tries curves that
  never straighten on the way down, and steers away from aiming over everyone's heads. It may miss
  the best one, and where very few keep the limits, it may miss them all. With a wanted level or a
  range it makes 4,000 trials in place of 1,500, which takes about 7 seconds for 24 cabinets.
- A plan holds up to 24 cabinets of three types, 32 pins from 0 to 20°, and 24 points on the ground.
- A file is named after the first 200 bytes of its plan's name, with _ for any character that a
  file's name can't have. The plan inside keeps its whole name. The browser may add a number if that
  file is there already. The message that names the file stays until it's dismissed.
- A comma in a number is a decimal point, so 7,5 is one pin. To type several, put spaces between.
- Zeros at the end of the decimals make no difference, so 6,500 is 6.5, and 2,000 is 2. A number
  that's too fine for its field is refused, and never rounded.
- Clicking a button enters what you were typing first, as Enter would. So does a press on either
  drawing, and the drag that follows is a second step for Undo. Escape drops only the drag.

## The code

In site/src, rules/ has the hardware, the physics and the claims, with no vars or views. desk.stet,
adviser.stet and opener.stet hold the state, and typing.stet enters a field before a drag. drawing/
lays out the pictures, and views/ and settings/ draw them.

It uses Stet's look, data_table, undo, icons, dialog, toasts, tabs, menus, tooltips, shortcuts and
MultiSelect. These parts were left out:

- **zoomable,** since dragging the drawings already edits them, and they fit themselves to the plan.
- **panes,** since the drawings keep their proportions, and the columns stack on a small screen.
- **sortable,** since cabinets of one type are alike, so choosing each one's type sets their order.
- **menus, for the cabinet to take out,** since typing 1 there finds cabinet 10, and Enter would take
  that out at once. A plain list with its own button shows the choice first.
- **uploads,** since a plan is one small file, which is opened from a menu and sent nowhere.
