# Seeing the Slice

Seeing the Slice is a web page on which anatomy illustrators practice imagining cross sections. It
invents a specimen of branching vessels and rounded masses, passes a sheet of glass through it, and
asks you to draw the cut face. Then it shaves the specimen down to the glass, lays your drawing over
the true slice, and tells you what you got wrong. Your mistakes decide what you practice next.

## Run it

The page is written in Stet, whose pages are experimental, and it has only been tried in Chromium.
With Stet and Node 22.15 or later, run this in the project's folder, and open http://127.0.0.1:8080.

    stet run

## Make a first cut

A browser that has saved nothing always gets the same first specimen. If you've used the page
before, follow this example in a private window.

1. Drag the specimen to rock it. The eyes mark the side that the cut is seen from, and the heavy
   edge of the glass is the top of your sheet.
2. Draw four circles on the sheet. For each, choose its label below the sheet, and then tap its
   place. The sheet is 100 mm across and its squares are 25 mm, and you only have to be within 10 mm.

   | Label | From the middle of the sheet |
   |-|-|
   | Artery | 14 mm right and 34 mm down |
   | Artery | 30 mm left and 7 mm down |
   | Vein | 22 mm left and 30 mm up |
   | Gland | 31 mm right and 23 mm up |

3. Press **Make the cut**. The page says "3 of 4 right". Both arteries and the vein are "Well seen.",
   and the gland is "Too small.", since a tap makes a circle that's only as wide as a tube. Level 1
   of mixed practice is up next.
4. Press **Next cut** for a new specimen, or **Next slice** to go deeper into this one. This time,
   sketch a loop to give each shape its size. **How it works** lists the keys, and **Your habits**
   shows which mistakes keep coming back.

## How it teaches

The page watches three *skills*, and each has a card. A *slip* is the mistake that a skill is about.
A mirrored or turned layout is a slip on "Left and right", a round outline for a slanted tube is one
on "Slanted tubes", and a missed branch is one on "Every branch".

A slip opens a *drill* on its skill, which is four steps that start simple and tilt the glass
further. With no drill open you get *mixed practice*, which has four levels. A *lesson* is one step
of a drill, or one level of mixed practice. The lesson that's *due* is the one that **Next cut**
sets. If several drills are open, one of them is due and the others are *waiting*.

## What is proved, and what is only tested

Stet's compiler proves claims about the code for every input, while a test tries only some inputs.

- It's proved that your drawing is marked against the slice of the specimen that was set, that each
  of your shapes stands for at most one true shape, and that no cut barely grazes a structure. So is
  the way that marks move your drills and level, and the way that your habits are counted.
- It's only tested that your shapes are paired with the best true ones, and that the geometry is
  right. So is the page itself: that the drawing on your sheet is the one that's marked, that its
  marks are the ones that move your drills and level, and all that's shown, said or saved.

`stet prove` checks the proofs, and `stet test` runs the tests, some of which need Chromium. The
rest of this file gives [every rule](#the-rules), then [the limits](#limits), then
[how each promise is checked](#how-each-promise-is-checked), and last [a map of the code](#the-code).

## The rules

### The picture and the sheet

- Until the cut is made, the specimen can only be rocked. One TOP beside the heavy edge is framed,
  and nothing is ever in front of it. It moves along the edge to cover as little as it can.
- A loop, a line or a tap each makes an oval that you can move, stretch and turn. A tap makes a
  circle. A line makes an oval that's three fifths as wide as it's long, but no more than 11 mm and
  no less than 3.
- Once the cut is made, each shape gets a remark. You can then turn the specimen freely, and slide
  the blade down to the glass.

### Which cuts are set

- No cut *grazes* a structure. A tube that comes within 3 mm of the glass doesn't end, level off or
  turn back there, and its slant there is under 70°. No mass is missed by less than 3 mm, or cut in
  the last 30% of the way out from its center.
- The points that outline a shape keep 3 mm from the sheet's edge, and from those of any other shape.
- Each shape's place can be seen in the opening picture, and is never covered by a name.
- Every lesson sets only cuts on which a flawless drawing, mirrored left to right, is called so,
  apart from cuts with a single shape.
- Each step calls for more tilt than the one before, and a drill's first step has just one or two
  tubes. In "Slanted tubes", the most slanted tube is cut within 3° of the step's tilt.

### How a shape is marked

- A shape is *right* if it has the right label, is within 10 mm of its place, is within a factor of
  1.5 of its size, and is at most 1.5 times as elongated as it should be.
- If a true shape is 1.3 times as long as it's wide, or more, yours also has to show two fifths of
  that stretch, and lie within 30° of its direction. A tube with such a shape is *slanted*.
- A shape is *in place* if it has the right label and is within 15 mm of its place.
- A remark's figures are rounded to the nearest whole number, but a misplaced shape is said to be at
  least 11 mm out, and a turned one at least 31°.
- A cut is *flawless* just when nothing is mirrored, turned, missed, extra or faulted.

### How shapes are paired

- Shapes are paired to make the most right, then to put the most in place, and then by nearness.
  So if two of your shapes are both right for one limb, the more exact one may be the one that's
  paired with its neighbor.
- Where a side branch is cut, every limb of that vessel counts as a *branch*, including its trunk.
- A wrong label is only matched from within 12 mm, and a branch from within 30 mm, inclusive. Any
  other shape is matched from anywhere. A true shape with no partner is *missed*, and a drawn one is
  *extra*.
- An extra shape's remark blames the number of shapes only if you've drawn more with its label than
  the cut has, and it has some. Otherwise it says that the plane doesn't meet that structure there,
  or at all. But if it's in place for a true shape, or centered inside one, it says that another of
  yours stands for that.

### How a drawing is read

A drawing *fits* if its shapes can be paired off with the true ones, with none left over on either
side, each rightly labeled and within 10 mm, inclusive. The first of these that applies decides how
it's read.

1. A drawing that doesn't fit as drawn, mirrored or turned is moved as a whole, so that the average
   of its centers meets the average of the true ones. If that move is 20 mm or less, and it then
   fits, it has *slid*. Its shapes are paired as they would be after the move, but are marked, shown
   and recorded where you drew them. A branch's 30 mm is measured from there too.

   When a drawing could be a slide or one stray shape, the closer reading wins. It could be one stray
   if all your shapes but one are right as drawn, and pairing them after the move would leave fewer
   right. They're then paired as drawn, unless the move leaves every shape nearer to its partner than
   the farthest of those right ones was.
2. A drawing is read as drawn if no more than one of its shapes isn't right, so one shape is never a
   mirror. It's also read as drawn if *only its labels are wrong*. That means that it doesn't fit as
   drawn, mirrored or turned, but fits as drawn once labels are ignored.
3. A layout is *mirrored* if mirroring it, either way, earns more credit and puts more shapes in
   place. That has to be at least two shapes, and most of the drawing. A shape earns a point of
   *credit* for being in place, and another for being right. On the same conditions a layout may be
   *turned* about the sheet's middle: halfway round, a quarter clockwise or a quarter
   counterclockwise.

   It's then judged as put back, in the way that earns the most. Ties go to left to right, then to
   top to bottom, and then to the turns in that order.
4. Any other drawing is read as drawn.

### Skills, drills and levels

| Skill | It's a slip if | Otherwise it's shown if |
|-|-|-|
| Left and right | the layout is mirrored or turned | two shapes or more, and most of the drawing, are in place, and its left-to-right mirror image would have been called so |
| Slanted tubes | a slanted tube is too round | the cut has slanted tubes, each is in place with its size, stretch and direction right, and no shape is extra |
| Every branch | a branch has no shape | the cut has branches, each is in place, and no shape is extra |

- A drawing that does neither leaves that drill where it is. A mirrored or turned drawing is judged
  put back, so it may still earn a step in "Slanted tubes" or "Every branch".
- Showing a skill moves its drill up one step, if the cut was set for that step and it's still due.
  The drill that's due stays due until it's finished, or you choose another or set it aside.
- A slip sends the drill that's due back one step from where it now stands, and any other drill to
  its first step. That holds in any tab, on a next slice, and whichever lesson the cut was set for.
- Mixed practice goes up a level after each flawless cut of its own.
- Each card counts how often you've made its slip, and lets you start its drill or set it aside. A
  drill that's waiting keeps its step when you choose it. One that's set aside starts again from its
  first step.

### The next slice

Once a cut is marked, you can go on through the same specimen, slice after slice. It's whole again
and in its opening pose, and the glass has moved straight away from the eyes.

- The glass moves a whole number of millimeters from 5 to 25: the nearest to 10 that gives a fair
  slice, and the smaller of two as near. If none does, the button reads "No more slices".
- A fair slice has at least one shape. Like any cut, it grazes nothing, and its shapes keep apart,
  inside the face and in sight. It needn't test a skill, and it may miss a structure altogether.
- If the glass has gone so deep that it wouldn't fit, the picture pulls back just enough to show it.
- A slice is marked, tallied and recorded like any cut, but never moves a drill or a level up.

### Relationships

There are two directions: left to right, and top to bottom. Two true shapes have a relationship in
one if their centers are over 20 mm apart in it, and their partners are rightly labeled. Your
centers are measured in that direction alone, as you drew them, even if mirrored. Only a turned
drawing is turned back first. The first of these that fits applies:

1. Kept, if each is within 10 mm of its place, inclusive.
2. Flipped, if they're in the opposite order by over 5 mm.
3. Flattened, if your gap is under two thirds of the true one. A reversed gap is negative.
4. Kept.

You read a sentence on each of up to three that weren't kept, with the largest error in the gap
first. Errors are compared to a thousandth of a millimeter. Ties go to the lower numbers, and then to
left to right. Choosing a sentence picks out its shapes on the sheet and shows the drawing as it was
measured, and choosing it again lets it go. Relationships change no mark and open no drill.

### Your habits

The record has your last 30 marked cuts, from every tab, newest first. It counts five mistakes,
separately for cuts seen from above and from below.

| Mistake | A cut tests it if | It's made if |
|-|-|-|
| Flipping, in each direction | it has a relationship in that direction, or is mirrored that way | it's mirrored that way, or over half of those relationships are flipped |
| Flattening, in each direction | the same | over half of those relationships are flattened |
| Turning | it has two true shapes or more | the layout is turned |

- A mistake that's made in at least four cuts, and at least a third of those that tested it, is a
  habit. The largest share comes first, and the main page names it. Ties go to cuts from above, and
  then by the order of the record's rows.
- Choosing a count shows just the cuts from that side with that mistake. Each picture has your
  drawing as you drew it. A cut that's open in two tabs is in the record once either has marked it.
- You can look at the record at any time, and that changes nothing.

### What is saved

- Your progress and record are kept in the browser, and "Start over" empties them. A cut that's open
  in two tabs counts twice.
- The record stores no verdicts, and its cuts are marked again when it's read. If it's absent or
  unreadable, it starts empty and your other progress is kept. A full record takes up to about 1.3 MB
  of the browser's storage.
- An unfinished drawing is kept with its specimen until its tab is closed, so a reload loses only its
  Undo history. Leaving that cut for another asks first.
- A reload brings back a next slice that has a drawing on it, and otherwise sets the lesson that's
  due.

## Limits

The marking hasn't been tried on students, and it can't settle every drawing.

- A slide or a swap of labels that happens to fit when it's mirrored or turned is marked like any
  mirror or turn. You're told of the way that earns the most credit, which on rare occasions isn't
  the way that it fits.
- A drawing hasn't slid if it's over 20 mm out, has a shape missing, extra or wrongly labeled, or has
  one that's over 10 mm out after the move. It may then be called mirrored, turned, too round or
  short of a branch. So may wrong labels, if a shape is also missing, extra or over 10 mm out.
- A real mirror or turn that's too inexact to fit may pass for a slide, or for wrong labels.
- An inexact slide that puts a shape on its neighbor's place may be paired as one stray shape, and be
  a slip. And one stray among inexact shapes may pass for a slide, and cost you the others.
- Wrong labels don't change the pairing. Where two structures are close, a shape may be paired with
  the one whose label it has, and be called misplaced or too round, or leave a branch missed.
- A turned or upside-down drawing isn't always caught, and nor is a mirror on a next slice. Such a
  mirror, or an upside-down drawing on any cut, may count as another skill's slip.

There are other limits too.

- A line of 3 mm makes a circle. A line across a round shape is usually "Too stretched", which is no
  slip.
- A stroke that begins on a handle takes that handle.
- The first pointer on the sheet holds it, even if it's a palm.
- The framed TOP can cross an arrow's shaft when the top edge is seen nearly end on.
- Two limbs of a fork can join within 2 mm of the glass, as at level 4 with seed 87.
- Most hard specimens have no next slice, since more limbs leave fewer fair slices. About two in
  three have one at level 1 of mixed practice, and under one in ten at level 4.
- A second tab can earn a step or a level on a cut that the first has revealed.

## How each promise is checked

The proofs are about the rules, and say nothing about a call that panics. They rest on two jobs that
are only tested.

- **Pairing your shapes with the true ones.** Every proof about marks, slips and relationships takes
  the pairs as given. That shapes get paired at all, and with the best partners, is tested against
  every pairing of up to four.
- **Geometry:** working out the slice, measuring distances, sizes and angles, and moving, mirroring or
  turning a drawing. The proofs use the same formulas as the code. The slice is tested by hand and
  against a plain model.

**The answer comes from the solid that was displayed, with the viewing side marked.**
- Proved: a drawing is marked against the slice of the specimen and glass that were set. Its marks
  stay with that cut, and a second drawing can't replace them. Rocking never takes you through the
  glass, or to where you'd see it nearly edge on or nearly squarely.
- Only tested: that the picture shows that specimen, that its cut face is the same as the answer, and
  that the heavy bar and the words TOP are on the top edge.
- Only tested, until the cut is made: that the specimen can only be rocked; that both eyes stay in
  the picture and on the viewing side; and that one TOP shows whole, and covers no name or eye.

**Each drawn shape is matched to at most one true shape.**
- Proved: no drawn shape serves two true ones, and no true shape has two drawn ones. No branch is
  matched from over 30 mm. Your extra shapes are exactly those that are unmatched. A shape gets a
  fault just when it's outside a tolerance above. A cut is called flawless by the rule above.
- Only tested: turning a stroke into an oval; that on a lesson's cut, a drawing that's inside the
  tolerances is flawless and passes its drill; and that one stray shape costs you only one, unless
  a slide fits better.

**Cuts that barely graze a structure are never set.**
- Proved, of every cut and next slice: it grazes nothing, and its shapes keep apart and inside the
  face, by the distances above.
- Only tested: that fair cuts are accepted; that each shape's place is in sight, and under no name;
  and that moving the glass 2 mm doesn't change the number of places where a tube or a mass crosses
  it.

**Each slip leads to cuts that start simple and tilt further.**
- Proved: mirrors, turns and slips are called by the rules above, and so is showing "Slanted tubes"
  or "Every branch". No skill is shown with no shape in place. If all your shapes but one are right,
  the layout is never called mirrored or turned. If you've drawn all but one of the true shapes in
  place, putting a layout back never leaves you with fewer right.
- Proved: a marked cut moves a drill up only if it was set for that drill and showed its skill, and
  then by one step. Mixed practice is due just when no drill is open, and only a flawless cut of its
  own raises its level. Each step calls for more tilt than the one before, and in "Slanted tubes" for
  a more slanted tube.
- Proved: a slip costs each drill just what the rule above says, on a cut or a next slice, and the
  cards count it. No marked cut interrupts the drill that's due.
- Checked each time that a lesson's cut is set: that an exact drawing shows the drill's skill, that a
  layout of two shapes or more is far from its own mirror image, and that in "Slanted tubes" a tube is
  cut at the step's tilt, as above. The search for such a cut gives up, with a panic, after 10,000
  tries, which no test has reached.
- Only tested, of lessons' cuts: that any flawless drawing of two shapes or more is caught when it's
  mirrored left to right; that the glass has the step's tilt; that first steps are simple; and that
  each drill's cuts catch its slip in an inexact drawing.
- Only tested: that "Left and right" is shown just when the mirror image would have been caught.

**If your drawing has slid, or only its labels are wrong, it's never called mirrored or turned.**
- Proved: a drawing that's found to be either is never called so, and is marked where you drew it.
- Only tested: finding that, against a model that tries every pairing; and that an exact drawing that
  has slid has each shape paired with its own, and is no slip.

**Unless a layout is mirrored, two shapes that are right are never said to be flipped or
flattened.**
- Proved: that rule itself, and that relationships are found and judged as above. You're told only of
  those that weren't kept: the three that rank first, or all of them if there are fewer.
- Only tested: that they rank by error, numbers and direction, and that none is listed twice.

**Each recorded cut keeps the slice, viewing side and drawing that were marked, and every count
agrees with those cuts.**
- Proved: a cut goes into the record with its slice, side and drawing, and gets the same marks again.
  It goes first, and the 29 before it are unchanged. A cut tests and makes each mistake as in the
  table above. Each count covers just the cuts from its side, and "4 of 6 cuts" picks out four. The
  habits are just the counts that qualify.
- Only tested: that every marked cut is recorded, from any tab; that it reads back as it was saved;
  the order of the habits; and that looking changes nothing.

**A next slice is of the very specimen that was just cut, from the same side, and deeper by just the
distance that you're told.**
- Proved: a next slice is offered only once the cut is marked. It has the same specimen, viewing
  side, tilt and top edge, and at least one shape. Its glass has moved straight back by the chosen
  distance. Of those from 5 to 25 mm that are accepted as fair, that's the nearest to 10, or the
  smaller of two as near. A marked cut has no next slice only if no distance is accepted.
- Only tested: that the glass moves in true millimeters, and that you're told that distance; that the
  specimen is whole, with every structure named; that the slice, the eyes and TOP are right at any
  depth; and that a reload brings back the same slice.

**A next slice never earns a step or a level.**
- Proved: marking a next slice never raises the level, or moves up or ends a drill.
- Only tested: that it's still known to be a next slice after a reload.

**An unfinished drawing isn't lost to a button or a reload.** This is only tested.

## The code

- `site/src/rules/` has the geometry, the marking, the record, the coach and the setting of
  questions and next slices, with no vars or views. Start at `question.stet` and `marking.stet`.
  `reading_of`, in `reading.stet`, decides how a drawing is read, in the order above.
- `site/src/picture/` paints the specimen, by the same rays that cut the slice. It runs as Wasm.
- `site/src/ui/` has the state and the views.
- The tests of the rules and the picture are beside their code. They share `rules/samples.tests`.
- The page's tests are in `site/src/`, with a file for each subject. They share `steps.tests`.

The spec functions, the claims and the slow models, such as `plain_fit.tests` and
`plain_solid.tests`, repeat the code's formulas and numbers on purpose. Keep them apart from the
code that they check, so that one mistake can't change both.

The page uses Stet's look, icons, dialog, shortcuts and undo, and `extra/data_table` for the record's
counts. It leaves `extra/zoomable`, since a drag turns the specimen rather than panning it. Nothing
here needed tabs, toasts or tooltips.
