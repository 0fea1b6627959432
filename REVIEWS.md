# Reviews

## 2027-01-08, of 5016591

One bug, which takes two tabs. Both rules that must hold of the next slice held.

Places are in millimeters from the middle of the sheet, to the right and down. To open a given cut,
put `{"progress":PROGRESS,"seed":SEED}` in local storage under `seeing-the-slice`, and reload.

### What I tried

- On the rules: 400 seeds of all 16 lessons, and their 9,084 next slices. Every exact drawing was
  flawless, every structure was named in the opening picture, and the eyes and TOP stayed in view.
  The longest search for a cut took 3,425 of its 10,000 tries.
- On 4,624 of those slices: the answer against a 1 mm grid through the solid, drawings shifted within
  the tolerance, and one shape astray. All came out as README.md says.
- On the built page, in Chromium: 160 cuts in a row, 67 of them next slices, each reloaded before it
  was marked. The headlines agreed with a model written from README.md. No slice earned a step or a
  level, and the record had the last 30 in order.
- Also on the page: double clicks and taps, shortcuts under each dialog, a stroke off the sheet, a
  phone's width, leaving and coming back, "Start over" on a slice, full storage, a record cut short,
  and two tabs. I tried no other browser.

### Bugs

1. **A slip in a second tab sends the drill that's due back to its first step.**
   - Input: open `{"sides":{"step":2}}` with seed 14 in two tabs. Both show "Left and right", step 3.
     Draw it exactly in one, so that step 4 is up next. Draw it mirrored left to right in the other.
   - Right answer: step 3 is up next. README.md and "How it works" say that the same slip again goes
     back one step. Only a drill that's waiting goes to its first, and this one is due.
   - What it did: "Up next: Left and right, Step 1 of 4". She loses three steps for one slip.
   - Likewise, open `{"sides":{"step":3}}` with seed 14 in two tabs, and mirror it in both. A cut
     that's open in two tabs "counts twice", so step 4 should go to 3 and then 2. It goes to 3 and
     then 1.

### For the owner to decide

README.md's rules allow each of these, but they could hurt a student.

1. **A drawing that has only slid can be called mirrored.** Open `{"sides":{"step":1}}` with seed 1,
   draw it exactly, and take the next slice. It has an artery at (-13, 28), a vein at (-11, -8) and a
   gland at (22, 33). Draw all three 16 mm too far right, so that every order and gap is true. It's
   "Mirrored left to right" and "You drew the other face of the cut", the gland is "61 mm out, too far
   left", and the drill goes back a step. By my model, about 7% of drawings that have slid 16 mm are
   called mirrored or turned, on lessons' cuts and next slices alike. Should a drawing that keeps
   every relationship ever be called so?
2. **On a next slice, a real mirror can be blamed on another skill.** Open `{"branches":{"step":0}}`
   with seed 166, draw it exactly, and take the next slice. It has arteries at (-27, 30) and (-3, 42).
   Draw them at (27, 30) and (3, 42). It's "1 of 2 right, and 1 extra", "Every branch" goes back a
   step, and "Left and right" doesn't open. Of 7,189 slices with two shapes or more, the exact mirror
   image wasn't caught on 505. It was another skill's slip on 53 of those, and flawless on 26. An
   earlier ticket asked for a mirror to be caught "on any cut of two shapes or more", but this one
   says that a slice needn't test any skill. Should such slices be set, and should their slips count?
3. **An upside-down drawing can be blamed likewise.** Of 6,000 lessons' cuts with two shapes or more,
   the exact upside-down drawing wasn't caught on 571. It was another skill's slip on 149 of those.
4. **A second tab can earn a level on a specimen that she has seen inside.** Open `{}` with seed 1 in
   two tabs. In one, leave out the gland, and then mark the next slice. In the other, draw the first
   cut from its answer: level 2 is up next. "Your habits" shows a marked cut's answer in the other
   tab too, while it's still being drawn there.
5. **Most hard specimens have no next slice.** Only 26 of 400 had one at level 4 of mixed practice,
   78 at level 3, and 64 at step 4 of "Every branch". Those have the most vessels to follow.
