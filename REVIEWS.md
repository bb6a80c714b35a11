# Reviews

## 2027-01-09, of 4fba1e6

**No bug was found.** The built page was driven in Chromium, mostly by real mouse, key and touch events.

- **Taking out:** each of curve K's 12 cabinets, a chain down to its last, Undo and Redo, and on a phone.
- **Proposals:** the three examples, and 66 generated plans of 2 to 16 cabinets, with and without a
  wanted level or a range. Each of those 66 plans' offers that was used gave the angles and figures
  that it had shown, and each "Want … and retry" ended in an offer. 24 cabinets took 7 seconds.
- **Typing:** signs, commas, units, blanks and numbers past their limits, and pins repeated or pasted.
- **Files:** cut short, doubled, empty, with a byte order mark, breaking a rule, and with extreme
  sizes. A plan with an odd name was saved, replaced and opened again.
- **Keeping the plan:** two tabs, a frozen tab, Back, a change from another tab while typing, and full storage.
- **Dragging and printing:** Escape, letting go outside the drawing, and printing with an offer, a
  message or a menu showing.

### For the owner to decide

README.md allows each of these, but they could hurt someone. The worst is first.

1. **A download that fails loses the plan.** Change the Festival, choose another example, and press
   "Save to a file, then open" while the browser blocks downloads. There's no file, and the page
   says only "Opened “Town square”. Undo brings back the plan that you had." After a reload, it's gone.
2. **Drawing the slope can change the height that the crew is told to hang at.** On the Festival,
   start a stroke about 1.5 m above the barrier. The ground below the hook rises with the barrier,
   so the sheet's hook height goes from 10.0 to 8.5 m, with no message. Only a hint under Rigging says why.
3. **Two proposals in a row can cost the crowd almost 6 dB.** On the Festival, with a hook range
   of 10 to 40 m, propose and use twice. The average goes from 99.4 to 96.4 and then 93.7 dB, with
   the hook at 35.9 m. Each offer gives its average, but not the loss.
4. **"Turn down" can take far more than is needed.** On the Festival with a fence limit of 84 dB, it
   turns down 5.7 dB, and the offer then averages 94.8 dB. Wanting 98.5 dB instead gives an offer
   that also keeps that limit, at ±2.46 dB in place of ±0.97. Nothing points to that choice.
5. **Taking out a cabinet near the tail loses much of its bend,** as README.md's open question says.
   From curve K, cabinet 10 turns 17.5° into 10°. The page does warn of it.
6. **Two pins typed with only a comma between them become one.** "11,12" adds a pin of 11.12°,
   which the hardware doesn't have and a proposal may use. The new pin does show in the list.

Smaller things: a hook height of "6.50" is refused, though "6.5" is taken. The first drag of a
cabinet after typing in a field only enters the field, and bends nothing. The Festival with its hook
at 6.5 m is just under the 2.5 m, but the warning says that it "hangs only 2.5 m above the ground".

## 2027-01-09, a second review, of 633eeea

**One bug was found.** The built page was driven in headless Chromium on Linux, where the first
review hadn't looked.

- **The shape of what's proposed:** 120 generated plans of 3 to 24 cabinets with six sets of pins,
  and about 60 variations of the examples. A separate model agreed that each of the generated plans'
  98 offers was more even, and kept the fence limit and the room below the chain.
- **2,300 random steps** of clicks, double clicks, drags, typing and keys. After each, the figures,
  the sheet and the fields of the ground and the hook matched the stored plan. Nothing panicked.
- **Keeping the plan:** a crash 0.1 seconds after a change, storage that's blocked, cleared or cut
  short, Back to a page that has to load again, and saving under long and odd names.
- **Printing** 24 rows on A4, A5 and 4 by 6 inch paper, in dark mode.

### The bug

**A proposal can coil the chain into a ring that passes through itself.**

- *Input:* Open the Town square, and add cabinets until there are 24. Under Rigging, set the hook's
  height to 15 m, add the pins 15 and 20, and remove all others but 0°, 5° and 10°. Under Field, set
  the back's distance to 23 m. Press "Propose angles", and then "Use these angles".
- *The right answer:* A curve that can be built, or no offer. README.md says that "a proposal has to
  be a hang that a crew would fly", and two cabinets can't be in one place.
- *What it did:* It offered "More even: ±0.23 dB", with 0° 0° 0° 15° 15° and eighteen hinges of 20°
  on hole 27, and then took that. The hinges add up to 390°, so cabinets 21 to 24 are inside
  cabinets 3 to 7, as the sheet's own picture shows. The sheet aims cabinet 24 "414.3° down". Neither
  the offer, the page nor the sheet has a warning. The chain also passes through itself with the back
  at 20, 22 or 25 m, and with the back at 20 m and the hook at 13 or 14 m.

### For the owner to decide

The worst is first.

1. **Short of a ring, proposals often aim cabinets backward, at the stage.** On the Festival with its
   own pins, 24 cabinets and the hook at 14 m, the offer aims the bottom one 110° down, where 90° is
   straight down. With the pins 0°, 5°, 10°, 15° and 20° it's 248°, which is up at the roof. Of the 98
   generated offers, 22 went past 90°, and 6 past 180°. No level is estimated behind the hook, and
   nothing warns. How far may a proposal curl the chain?
2. **A plan with a very long name isn't saved to a file.** With a name of 240 bytes, such as 80
   Japanese characters, "Save to a file" gave no file and no message, though 79 worked. "Save to a
   file, then open" still replaced the plan, so this is the first review's item 1 with no download
   blocked. A browser with a window, or on another system, may ask for a shorter name instead.
3. **Backspace in the empty field for pins removes a pin at each tap.** On the Festival, the first
   four taps remove 10°, 7.5°, 5° and 4° with no message, since no hinge is on them, and proposals
   then go without those. Three more put every hinge at 0.5°, with warnings. Undo brings them back.

Smaller things: with 24 points on the ground, a short stroke can draw nothing, with no message. If
the kept plan can't be read, the first change overwrites it, so it can no longer be mended by hand.
