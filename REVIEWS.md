# Reviews

## 2027-01-08, of 5016591

One bug, which takes two tabs. Both rules that must hold of the next slice held.

Places are in millimeters from the middle of the sheet, to the right and down. To open a given cut,
put `{"progress":PROGRESS,"seed":SEED}` in local storage under `seeing-the-slice`, and reload.

### What I tried

- On the rules: 400 seeds of all 16 lessons, and their 9,084 next slices. Every exact drawing was
  flawless, every structure was named in the opening picture, and the eyes and TOP stayed in view.
  The longest search for a cut took 3,425 of its 10,000 tries.
- On 4,624 of those slices: the answer against a 1 mm grid through the solid, drawings shifted within
  the tolerance, and one shape astray. All came out as README.md says.
- On the built page, in Chromium: 160 cuts in a row, 67 of them next slices, each reloaded before it
  was marked. The headlines agreed with a model written from README.md. No slice earned a step or a
  level, and the record had the last 30 in order.
- Also on the page: double clicks and taps, shortcuts under each dialog, a stroke off the sheet, a
  phone's width, leaving and coming back, "Start over" on a slice, full storage, a record cut short,
  and two tabs. I tried no other browser.

### Bugs

1. **A slip in a second tab sends the drill that's due back to its first step.**
   - Input: open `{"sides":{"step":2}}` with seed 14 in two tabs. Both show "Left and right", step 3.
     Draw it exactly in one, so that step 4 is up next. Draw it mirrored left to right in the other.
   - Right answer: step 3 is up next. README.md and "How it works" say that the same slip again goes
     back one step. Only a drill that's waiting goes to its first, and this one is due.
   - What it did: "Up next: Left and right, Step 1 of 4". She loses three steps for one slip.
   - Likewise, open `{"sides":{"step":3}}` with seed 14 in two tabs, and mirror it in both. A cut
     that's open in two tabs "counts twice", so step 4 should go to 3 and then 2. It goes to 3 and
     then 1.

### For the owner to decide

README.md's rules allow each of these, but they could hurt a student.

1. **A drawing that has only slid can be called mirrored.** Open `{"sides":{"step":1}}` with seed 1,
   draw it exactly, and take the next slice. It has an artery at (-13, 28), a vein at (-11, -8) and a
   gland at (22, 33). Draw all three 16 mm too far right, so that every order and gap is true. It's
   "Mirrored left to right" and "You drew the other face of the cut", the gland is "61 mm out, too far
   left", and the drill goes back a step. By my model, about 7% of drawings that have slid 16 mm are
   called mirrored or turned, on lessons' cuts and next slices alike. Should a drawing that keeps
   every relationship ever be called so?
2. **On a next slice, a real mirror can be blamed on another skill.** Open `{"branches":{"step":0}}`
   with seed 166, draw it exactly, and take the next slice. It has arteries at (-27, 30) and (-3, 42).
   Draw them at (27, 30) and (3, 42). It's "1 of 2 right, and 1 extra", "Every branch" goes back a
   step, and "Left and right" doesn't open. Of 7,189 slices with two shapes or more, the exact mirror
   image wasn't caught on 505. It was another skill's slip on 53 of those, and flawless on 26. An
   earlier ticket asked for a mirror to be caught "on any cut of two shapes or more", but this one
   says that a slice needn't test any skill. Should such slices be set, and should their slips count?
3. **An upside-down drawing can be blamed likewise.** Of 6,000 lessons' cuts with two shapes or more,
   the exact upside-down drawing wasn't caught on 571. It was another skill's slip on 149 of those.
4. **A second tab can earn a level on a specimen that she has seen inside.** Open `{}` with seed 1 in
   two tabs. In one, leave out the gland, and then mark the next slice. In the other, draw the first
   cut from its answer: level 2 is up next. "Your habits" shows a marked cut's answer in the other
   tab too, while it's still being drawn there.
5. **Most hard specimens have no next slice.** Only 26 of 400 had one at level 4 of mixed practice,
   78 at level 3, and 64 at step 4 of "Every branch". Those have the most vessels to follow.

## 2027-01-08, of b25f300

One small bug, in drawing with lines. The code is as it was for the review above, whose bug is still
open. Places, and the way to open a cut, are as above.

### What I tried

I looked at drawing, at the picture, and at students' mistakes other than a mirror.

- On the built page, in Chromium: loops, lines and scribbles by mouse, and loops by emulated touch
  and pen; keys and a second button during a drag; shortcuts after the focused control has gone; 300
  shapes on one sheet; 15 window sizes; and a 320 px phone in dark mode and in forced colors.
- 3,745 random strokes, keys, buttons and reloads, over 82 cuts. Nothing panicked. Each reload brought
  back the drawing, and so did each Undo with its Redo.
- The painted cut face against the answer, on 53 cuts and slices. All 181 shapes had the right color
  in the right place. Setting one of the hardest cuts took under 0.3 s, in 120 tries.
- Blocked storage gives a warning, and the drill goes on. A draft that's cut short leaves her progress
  alone. Progress that's cut short starts afresh, without a warning.
- On the rules, 200 seeds of all 16 lessons: drawings that were squashed, slid, relabeled or made of
  lines. On those cuts and their slices, no eye hid a shape's place, and each slant fitted its stretch.
- README.md's gap about two shapes that are right for one limb: on 600 cuts of "Every branch", moving
  one shape by up to 20 mm each way never cost an exact neighbor its mark.

### Bugs

1. **A line of up to 11 mm makes a circle, which is then marked "Too round".**
   - Input: open `{}` with seed 17. Its vein has a slanted branch, 10 by 8 mm, from about (-25, -18) to
     (-21, -9). Draw that as a line from end to end, and the other three shapes as exact loops.
   - Right answer: an oval that's longer along the line than across it. The guide beside the sheet
     says "A line makes an oval along it", and that it's a tap that places a circle.
   - What it did: a circle, 10 by 10 mm. Unless she reshapes it, it's "3 of 4 right" and "Too round",
     and "Slanted tubes" opens. A slightly longer line is little better: 12 mm gives 12 by 11.
   - With an exact line for each slanted tube, 823 of 3,200 cuts are a slip on "Slanted tubes". At
     step 4 of "Every branch" it's 140 of 200.

### For the owner to decide

README.md allows each of these, but they could hurt a student.

1. **Swapping two labels can be called a mirror and a missed branch.** Open `{}` with seed 33. Draw all
   four shapes exactly, but label both veins "Duct" and the duct "Vein". It's "Mirrored left to right",
   the branch is "Missed", her exact gland is "12 mm out", and two drills open. No remark says that a
   label is wrong. Of 2,600 cuts with two structures or more, such a swap was called mirrored or turned
   on 374. Should a drawing with an outline on every true shape ever be called so?
2. **A slid drawing can cost a step, and not just fail to earn one.** README.md says only that it "may
   fail to show" "Every branch". Open `{"branches":{"step":1}}` with seed 30, and draw both arteries
   12 mm too low, so that each is still in place. The branch is "Missed", her trunk is "Extra", and
   step 2 falls to step 1. That slide is a slip on 57 of 800 cuts of this drill. Likewise, open `{}`
   with seed 55, and draw every outline exactly but 12 mm too far right. The duct's branch is "Too
   round", and "Slanted tubes" opens. Should such slips count?
3. **A squashed pair can be said to be flipped.** Open `{"branches":{"step":0}}` with seed 135. The
   trunk is 10 mm across at (-17, 22), and its branch 8 by 7 mm at (-16, 43). Draw them at (-17, 13)
   and (-16, 26), in the true order. She reads "You put the artery branch (2) above the artery (1)".
   It's rare: 1 of 3,200 cuts, when squashed to 60% from top to bottom.
4. **A loop beside the last shape can reshape that one, and add nothing.** Sketch a 16 by 10 mm loop at
   (0, 0). Then begin a 10 mm loop at (12, 0), around (17, 0), and stop a little short. It takes the
   first shape's handle, and leaves that shape 18 by 10 mm and turned 11°. True shapes can be as close.
5. **A palm that lands before the pen shuts the pen out.** With a touch held on the sheet, a pen's loop
   draws nothing, and lifting the touch leaves a circle. I saw this only with emulated input, and a
   real tablet may filter the palm out.
6. **"How it works" opens scrolled to its end in a short window.** At 1366 by 650 its heading is out of
   sight, and at 375 by 553 so is the first paragraph, which says what to do.
