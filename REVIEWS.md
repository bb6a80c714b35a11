# Reviews

## 2027-01-09, of 4fba1e6

**No bug was found.** The built page was driven in Chromium, mostly by real mouse, key and touch events.

- **Taking out:** each of curve K's 12 cabinets, a chain down to its last, Undo and Redo, and on a phone.
- **Proposals:** the three examples, and 66 generated plans of 2 to 16 cabinets, with and without a
  wanted level or a range. Each of those 66 plans' offers that was used gave the angles and figures
  that it had shown, and each "Want … and retry" ended in an offer. 24 cabinets took 7 seconds.
- **Typing:** signs, commas, units, blanks and numbers past their limits, and pins repeated or pasted.
- **Files:** cut short, doubled, empty, with a byte order mark, breaking a rule, and with extreme
  sizes. A plan with an odd name was saved, replaced and opened again.
- **Keeping the plan:** two tabs, a frozen tab, Back, a change from another tab while typing, and full storage.
- **Dragging and printing:** Escape, letting go outside the drawing, and printing with an offer, a
  message or a menu showing.

### For the owner to decide

README.md allows each of these, but they could hurt someone. The worst is first.

1. **A download that fails loses the plan.** Change the Festival, choose another example, and press
   "Save to a file, then open" while the browser blocks downloads. There's no file, and the page
   says only "Opened “Town square”. Undo brings back the plan that you had." After a reload, it's gone.
2. **Drawing the slope can change the height that the crew is told to hang at.** On the Festival,
   start a stroke about 1.5 m above the barrier. The ground below the hook rises with the barrier,
   so the sheet's hook height goes from 10.0 to 8.5 m, with no message. Only a hint under Rigging says why.
3. **Two proposals in a row can cost the crowd almost 6 dB.** On the Festival, with a hook range
   of 10 to 40 m, propose and use twice. The average goes from 99.4 to 96.4 and then 93.7 dB, with
   the hook at 35.9 m. Each offer gives its average, but not the loss.
4. **"Turn down" can take far more than is needed.** On the Festival with a fence limit of 84 dB, it
   turns down 5.7 dB, and the offer then averages 94.8 dB. Wanting 98.5 dB instead gives an offer
   that also keeps that limit, at ±2.46 dB in place of ±0.97. Nothing points to that choice.
5. **Taking out a cabinet near the tail loses much of its bend,** as README.md's open question says.
   From curve K, cabinet 10 turns 17.5° into 10°. The page does warn of it.
6. **Two pins typed with only a comma between them become one.** "11,12" adds a pin of 11.12°,
   which the hardware doesn't have and a proposal may use. The new pin does show in the list.

Smaller things: a hook height of "6.50" is refused, though "6.5" is taken. The first drag of a
cabinet after typing in a field only enters the field, and bends nothing. The Festival with its hook
at 6.5 m is just under the 2.5 m, but the warning says that it "hangs only 2.5 m above the ground".
