# Hanging Speaker Curve

Festival crews hang loudspeakers in a curved chain, with a small angle pinned between each cabinet
and the next. This page helps a technician choose those angles, so that the sound is even from the
front barrier to the back of the field, and stays under a limit at the neighbors' fence. It
estimates the levels and how the chain tilts under its own weight, proposes angles, and prints a
pinning sheet for the crew.

**No load limit is checked,** so follow the maker's rigging manual. **Nothing has been compared with
measurements of real loudspeakers,** and the examples' cabinets are made up.

## Running it

It's a web page with no server, written in Stet, whose pages are experimental. It has been tried
only in Chromium.

    stet run --watch       # serves the page, and prints its address
    stet test              # runs the tests, some of them in Chromium
    stet test --scripts    # also saves, prints and crashes in a browser, which needs Python 3.10
    stet prove             # proves the claims
    stet release           # writes the site to site/dist

## A first hang

1. Run `stet run --watch`, and open the address that it prints. The first time, the page shows an
   example, the Festival field. Its level varies by ±3.55 dB across the crowd, and it leaves 89.7 dB
   at the fence, where the limit is 88 dB.
2. Press **Propose angles**. After a few seconds the page draws a new curve in blue, and says:

       More even: ±1.55 dB, with 88.0 dB at the fence.
       0° 0° 0° 0° 0° 1° 3° 3° 4° 10° 10° on hole 14, averaging 100.7 dB

   Those are the hinges from top to bottom, and the hole in the frame that the hook goes in.
3. Press **Use these angles**, and then **Pinning sheet**. The sheet has those pins, a tilt of 5.3°
   down, a load of 710.0 kg and a lowest corner of 5.86 m. **Print** puts it on paper.

To plan a hang of your own, do these before you propose.

- **Draw the slope** across the crowd, or drag the barrier, the back and the fence. The Field tab
  has the same points as numbers, and the fence limit. There you can also enter a *wanted level* for
  the crowd's average, and the highest gain that may be used to reach it.
- **Enter your hardware** under Cabinets and Rigging: the sizes, the spread, the pin angles, the
  frame, and the range of heights that the hook may have.
- **Take out a cabinet** that you don't need. Under Cabinets, choose its number in the list below
  the count, and press Take out. By keyboard, Tab to the list, choose with the arrows, and press Tab
  and then Enter. The minus button takes off the bottom one.
- **Bend the chain by hand,** if you like. Drag a cabinet sideways to change the pin above it, the
  tail to curl the whole chain, or the hook to change its hole. The left and right arrows do the
  same. The chain swings to its new balance, and the levels follow. To read the level at one
  distance, point at the chart, or give it the focus and use the arrows.

All that you enter is called a *plan*. The browser keeps it, and the Plans menu saves it to a file.

## What is proved, and what is only tested

Two things are only tested for everything below.

- **The estimate** of the tilt, the levels and the lowest corner is only tested. The proofs take
  those figures as given, so a wrong one would leave them true.
- **The screen** is only tested: that the page shows what was worked out, that each control does
  what it says, and that the browser keeps the plan.

**Every hinge uses one of the entered pin angles.** It's proved that no code can make a chain with a
hinge that's off its pins, and that a bent hinge goes to the nearest pin. It's also proved that
changing the pins leaves just those given, and moves only the hinges whose pin has gone, each to the
nearest that's left. Reading the angles that are typed is only tested.

**Taking out a cabinet takes just that one.** It's proved that the chosen one goes, unless it's the
only one, and that the pins stay. It's also proved that the others keep their types and their order,
that two that are still joined keep their angle, and that a new hinge is on the pin nearest to the
sum of the two that it replaces. Adding or removing the bottom cabinet is proved to leave the rest
alone. That a tie goes to the smaller pin, that the rest of the plan stays, and that Undo brings the
cabinet back are only tested.

**Each cabinet counts as its own type.** It's proved that each has its type's height and depth, and
that each below the top one hangs from the foot of the one above, turned down by the pin between
them. The sound estimate is proved to be given every cabinet once, with its place and its type's
figures. Where the top cabinet hangs below the hook, and what the estimate makes of each type's
weight, spread and level, are only tested.

**The sheet lists each cabinet once, from top to bottom.** It's proved that every plan gets one row
for each cabinet, in order, with that cabinet's type, name and pin, and its estimated aim and
height. The rest of the sheet is only tested, as is that Print puts every row on paper.

**Drawing the slope never changes the hook's height on the sheet.** It's proved that any stroke
leaves the same barrier, and the same ground below the hook. That the ground follows the stroke,
that the rest of the plan stays, and the message when you move the barrier are only tested.

**A proposal is used only if it's more even and keeps every limit.** It's proved that using the
proposal on offer changes the plan exactly when it meets the seven conditions under
[Proposals](#proposals), and that only the angles, the hole, the hook's height and the gain can
change. It's only tested that the search finds good proposals, that the page offers only one that
meets those conditions, and that the hole stays when it may not change. That the rule rounds an aim
as the sheet does, and that your own angles get their warnings, are only tested too.

**If nothing is found, the page suggests a gain or a lower level.** It's proved that "Turn down"
puts your angles just at the fence limit, and that "Set the gain" gives them the greatest gain that
their limits allow. A lower level is proved to be one at which the hang that the search ended at
would be accepted. It's also proved that each of the three is left out in just the cases under
[When nothing is found](#when-nothing-is-found). It's only tested that a wanted level decides which
are offered, that the lower level is the highest that the search met, and that its retry ends in an
offer.

**Opening a file or an example never replaces a plan of yours unless you agree.** It's proved that
only an unchanged example is replaced without an answer. Otherwise it takes one of the two answers
that agree, and only the plan that's waiting for that answer is opened. It's also proved that the
page's saving step runs first if you ask for that, and that cancelling saves nothing over your plan.
That this step really downloads your plan, that agreeing opens the plan that you chose, and that
cancelling leaves Undo and Redo as they were, are only tested.

**A saved file opens as the same plan, whatever its name.** It's proved only that no file that the
page hands to the browser has a name of over 205 bytes. That the file reaches the disk under the
name that the page gives, and opens as the same plan, is only tested.

### Other checks, and where the proofs stop

- The compiler checks that `accept` in adviser.stet can save only through `desk.use_proposal`, where
  the rule for a proposal is proved. It also checks that `desk.replace_plan` is reached only through
  the two functions in opener.stet where the rule for opening is proved.
- The limits in package.stet keep the modules that can see a proposal, read a file or get an example
  from editing the plan freely. They cover only direct use. A new function in desk.stet needs its
  own claim, and nothing stops a module from handing a proposal or a plan on to a view that may
  edit.
- Typed numbers, and plans from a file or from the browser's storage, are checked as the page runs.
- The proofs are about calls that return. Listing the sheet's rows always does. So does judging a
  proposal, unless a level isn't a finite number, and that it always is one is only tested.
- The claims in adviser.stet, desk.stet and opener.stet assume that vars and live values behave as
  Stet's experimental model of a page says.
- The tilt and the levels are compared with figures worked out by hand, and with reference/model.py,
  for chains of one type and of mixed types. Generated chains of 1 to 24 cabinets are measured for
  their sizes and balance, and their levels are compared with slow_estimate.tests, which also judges
  what proposals are adopted. All of these share the page's assumptions.

## The rules

### The estimate

- The frame and the pinned chain are one rigid body on one hook. The hinges are at the cabinets'
  front edges, each part's weight is at its middle, and the holes are 12 cm above the top cabinet.
- Each cabinet is a source with a beam, which widens for low notes. Their waves are added with their
  phases, in 13 equally loud bands from 500 Hz to 8 kHz, and the air absorbs some. Bass, wind,
  reflections and shielding are left out, so the fence figure is for comparing hangs, and isn't the
  dB(A) that a license names. No figure is given for the stage, behind the hook.
- Ears are 1.7 m above the ground, in the field and at the fence.
- *Unevenness* is the standard deviation of the level at 61 evenly spaced places, to 0.01 dB.
- The fence is one point, with no margin, and its level is rounded up to 0.1 dB. Proposals often end
  right at the limit, and the level half a meter higher or lower can be about 0.7 dB more. To leave
  a margin, enter a lower limit.

### The chain and its pins

- A plan holds up to 24 cabinets of three types, and up to 32 pins from 0 to 20°.
- Changes by hand are free, but the page and the sheet warn if the fence is over its limit, if the
  lowest corner is under 2.5 m above the ground, or if a cabinet *aims backward*. That means more
  than 90.0° down or up as the sheet shows it, and the warning names the first that does.
- The warning for a low chain rounds its height, so one that's just too low "hangs only 2.5 m above
  the ground".
- Any one cabinet can be taken out, unless it's the only one. The others keep their types, their
  order and the angles between those that stay joined, and those below it move up. The hole, the
  hook's height and the gain stay. The page says which went, and what any new hinge is at.
- A cabinet from either end takes its one hinge with it. From the middle, the angles above and below
  it add up in the new hinge. If no pin has that sum, the hinge goes to the nearest, or to the
  smaller of two that are as near, and the page warns with both the sum and the pin. No pin is added
  and no other hinge moves, so the lower part of the curve turns by the difference. That can be a
  lot at the tail, where 10° and 10° become 10° with the Festival's pins.
- Backspace in the empty field for pins removes the largest pin at each tap, with no message unless
  a hinge was on it. Proposals then go without those pins, until Undo brings them back.

### The ground and the hook

- The ground has up to 24 points. Once it has them all, a short stroke can draw nothing, and the
  page doesn't say why.
- A stroke shapes only the ground beyond the barrier.
- The ground below the hook is taken to be level with the barrier, and the sheet's heights are
  measured from there. So if you drag or type the barrier to another height, the page says how high
  the hook now is above the ground.
- Hook height and the hook's range are measured from the drawing's zero. If the barrier isn't at
  zero, an offer of a new height also gives it above the ground, as the sheet will.
- The range counts only once both its ends are entered. A lowest above the highest is refused,
  whether it's typed or in a file.
- Besides the pins, the sheet has the hole, the hook's height, the gain and any wanted level.

### Proposals

A proposal has to be a hang that a crew would fly. It's judged at its own gain and height, against
the plan on the screen, and has to meet all of these conditions.

1. It fits your pins, hinges and holes.
2. It's more even, and a tie isn't. A less even one isn't taken even to get within the fence limit,
   to reach the wanted level, or to bring the hook into its range.
3. Its level at the fence is no more than the limit.
4. Its lowest corner is at least 2.5 m above the ground below the hook, or no lower than it is now.
   Heights are compared without rounding.
5. No cabinet aims backward, even if one of yours does.
6. With a wanted level, it sets the gain to no more than the highest gain, and its average equals
   that level. Without one, it keeps the gain, and costs the crowd at most 3.0 dB on average.
   Averages are compared as they're shown, to 0.1 dB.
7. With a range, it puts the hook within that, ends included, even if yours isn't. Without one, the
   hook stays at its height.

Each proposal is compared with the angles that it replaces, so two in a row can cost the crowd
almost 6 dB. An offer gives its average, but not the loss. One that's still under 2.5 m says so.

An offer is drawn in blue over your chain, to use or to leave. One at another height is drawn there
in the field, and on your own hook in the close-up.

The search may move the hook to another hole, unless you untick "May change the hole". It tries
curves that never straighten on the way down, and steers away from aiming over everyone's heads. It
may miss the best one, and where very few keep the limits, it may miss them all. With a wanted level
or a range it makes 4,000 trials in place of 1,500, which takes about 7 seconds for 24 cabinets.

### When nothing is found

The page names the limits that it searched within. It offers the first of these buttons if there's
no wanted level, and the other two if there is one.

- **Turn down … and retry** lowers the gain until your angles just keep the fence limit, and
  searches again. It's left out if they keep it already, or if the gain would go under -60 dB. It
  can take far more than a new curve needs, and the page doesn't point that out. With a limit of
  84 dB, the Festival ends up averaging 94.8 dB, where wanting 98.5 dB gets an offer too, though a
  less even one.
- **Set the gain** keeps your angles, at the greatest gain within the fence limit, the highest gain
  and the wanted level. It may turn up as well as down, and doesn't search again. It's left out if
  that's your gain already, or is under -60 dB.
- **Want … and retry** names the highest lower level at which a hang that the search met meets every
  condition, and that retry always ends in an offer. It's left out if the hang that the search ended
  at has no such level, or if your own angles can get that loud within the fence limit and the
  highest gain.

Setting the gain leaves the hook where it is, and what your angles can give is judged there too.

### Typing, dragging and Undo

- A comma in a number is a decimal point, so 7,5 is one pin, and so is 11,12. To type several pins,
  put spaces between them.
- Zeros at the end of the decimals make no difference, so 6,500 is 6.5, and 2,000 is 2. A number
  that's outside its limits or too fine for its field is refused, and never rounded.
- Clicking a button enters what you were typing first, as Enter would. So does a press on either
  drawing, and the drag that follows is a second step for Undo.
- Escape drops a drag, and only the drag. A change in the middle of one, by a key or a second
  finger, ends the drag and keeps it.
- Changes can be undone until the page is reloaded or another tab changes the plan.

### Saving and opening

- The browser keeps one plan, even through a crash. So the page asks before a file or an example
  replaces it, unless yours is an unchanged example, or the same as the one being opened. You can
  save yours to a file first, open the other without saving, or cancel, as Escape does.
- The page can't know whether a download was kept. If the browser blocks it, or you cancel its Save
  dialog, the other plan has still been opened, and Undo brings yours back only until a reload. So
  after saving first, a message names the file for you to check, and stays until it's dismissed.
- A file is named after the first 200 bytes of its plan's name, with _ for any character that a
  file's name can't have. The plan inside keeps its whole name. The browser may add a number if that
  file is there already.
- A plan from a file or from the browser's storage is refused unless it keeps every limit on what
  can be entered, with each hinge on a pin and the hook's range in order.
- If the plan that the browser kept can't be read, the page says so and shows another. Your first
  change then overwrites it, so it can no longer be mended by hand.

## The code

In site/src, rules/ has the hardware, the physics and the claims, with no vars or views. desk.stet,
adviser.stet and opener.stet hold the state, and typing.stet looks after typing that isn't entered
yet. drawing/ lays out the pictures, and views/ and settings/ draw them. The tests share their plans
through rules/samples.tests, and their ways of using the page through pages.tests.

It uses Stet's look, data_table, undo, icons, dialog, toasts, tabs, menus, tooltips, shortcuts and
MultiSelect. These parts were left out.

- **zoomable** isn't used, since dragging the drawings already edits them, and they fit themselves
  to the plan.
- **panes** isn't used, since the drawings keep their proportions, and the columns stack on a small
  screen.
- **sortable** isn't used, since cabinets of one type are alike, so choosing each one's type sets
  their order.
- **menus** isn't used for the cabinet to take out, since typing 1 there finds cabinet 10, and Enter
  would take that out at once. A plain list with its own button shows the choice first.
- **uploads** isn't used, since a plan is one small file, which is opened from a menu and sent
  nowhere.
