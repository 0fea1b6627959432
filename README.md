# Seeing the Slice

A cross section drill for anatomy illustrators. The page invents a specimen of branching vessels
and rounded masses, passes a sheet of glass through it, and asks you to draw the cut face. Then it
shaves the specimen down to the glass, and lays your drawing over the true slice.

    stet run     # serves it at http://127.0.0.1:8080, and needs Node 22.15 or later
    stet test    # needs Chromium too
    stet prove

It's written in Stet, whose pages are experimental. It has only been tried in Chromium.

## Using it

1. Drag the specimen to rock it. The eyes mark the viewing side, and the heavy edge is the top. Until
   the cut is made, one TOP beside that edge is framed, and nothing is ever in front of it. It moves
   along the edge to cover as little as it can.
2. Choose a label and sketch a loop for each shape, or tap for a circle. Each becomes an oval that
   you can move, stretch and turn. "How it works" lists the keys.
3. Press **Make the cut**. Each shape gets a remark, and you can then turn the specimen freely and
   slide the blade down to the glass. Up to three sentences say which relationships you flipped or
   flattened, and choosing one picks out its shapes on the sheet.
4. Press **Next cut** for the lesson that's due, or **Next slice** to go deeper into this specimen.
5. Open **Your habits** at any time, to see which mistakes keep coming back.

A mirrored or turned layout, a round outline for a slanted tube and a missed branch each open a
drill of four steps. In that drill, showing the skill moves up a step, and the same slip again goes
back one. The three cards count how often you've made each slip, and let you start a drill or set it
aside. With no drill open you get mixed practice, which goes up a level after each flawless cut. A
drill that's waiting goes back to its first step on a slip, or when it's set aside.

Progress is kept in the browser. An unfinished drawing is kept with its specimen until its tab is
closed, so a reload loses only its Undo history. Leaving that cut for another asks first. A cut
that's open in two tabs counts twice.

## The next slice

Once a cut is marked, you can go on through the same specimen, slice after slice. It's whole again
and in its opening pose, and the glass has moved straight away from the eyes.

- The glass moves a whole number of millimeters from 5 to 25: the nearest to 10 that gives a fair
  slice, and the smaller of two as near. If none does, the button reads "No more slices".
- A fair slice has at least one shape. Like any cut, it grazes nothing, its shapes keep apart and
  inside the face, and each one's place can be seen in the opening picture. It needn't test a skill,
  so its mirror image isn't always caught, and it may miss a structure altogether.
- The more limbs a specimen has, the less often it has a fair slice. About two in three have one at
  level 1 of mixed practice, and under one in ten at level 4.
- If the glass has gone so deep that it wouldn't fit, the picture pulls back just enough to show it.
- A slice is marked, tallied and recorded like any cut, but never moves a drill or a level up. A slip
  sends the drill that's due back one step, and any other to its first. The drill that's due stays
  due.
- A reload brings back a slice that has a drawing on it, and otherwise sets the lesson that's due.

## How a drawing is marked

These rules haven't been tried on students.

- A shape is right if it has the right label, is within 10 mm of its place on the 100 mm face, is
  within a factor of 1.5 of its size, and is at most 1.5 times as elongated as it should be.
- If a true shape is 1.3 times as long as it's wide, or more, yours has to show two fifths of that
  stretch, and lie within 30° of its direction.
- A remark's figures are rounded to the nearest whole number, but a misplaced shape is said to be at
  least 11 mm out, and a turned one at least 31°.
- A shape is *in place* if it has the right label and is within 15 mm of its place.
- Shapes are paired to make the most right, then to put the most in place, and then by nearness.
  So a drawing that has slid as a whole may fail to show "Every branch". And if two of your shapes
  are both right for one limb, the more exact one may be the one that's paired with its neighbor.
- A wrong label is only matched from within 12 mm, and a branch from within 30 mm, inclusive. Any
  other shape is matched from anywhere. A true shape with no partner is missed, and a drawn one is
  extra.
- An extra shape's remark blames the number of shapes only if you've drawn more with its label than
  the cut has, and it has some. Otherwise it says that the plane doesn't meet that structure there,
  or at all. But if it's in place for a true shape, or centered inside one, it says that another of
  yours stands for that.
- A shape earns a point of *credit* for being in place, and another for being right.
- A layout is mirrored if at least two of its shapes aren't right as drawn, and flipping it, either
  way, earns more credit and puts more shapes in place. That has to be at least two shapes, and most
  of the drawing. On the same conditions it may be turned about the sheet's middle: halfway round, a
  quarter clockwise or a quarter counterclockwise.
- It's then judged as flipped or turned back, in the way that earns the most. Ties go to left to
  right, then to top to bottom, and then to the turns in that order.
- Every lesson sets only cuts on which a flawless drawing, flipped left to right, is called
  mirrored, apart from cuts with a single shape. One shape is never a mirror, and an upside-down
  or turned drawing isn't always caught.
- A tube is slanted if its shape is 1.3 times as long as it's wide, or more.
- Where a side branch is cut, every limb of that vessel counts as a branch, including its trunk.

| Skill | It's a slip if | Otherwise it's shown if |
|-|-|-|
| Left and right | the layout is mirrored or turned | two shapes or more, and most of the drawing, are in place, and its left-to-right mirror image would have been called so |
| Slanted tubes | a slanted tube is too round | the cut has slanted tubes, each is in place with its size, stretch and direction right, and no shape is extra |
| Every branch | a branch has no shape | the cut has branches, each is in place, and no shape is extra |

A drawing that does neither leaves that drill where it is. A mirrored or turned drawing is judged
put back, so it may still earn a step in "Slanted tubes" or "Every branch".

## Relationships

There are two directions: left to right, and top to bottom. Two true shapes have a relationship in
one if their centers are over 20 mm apart in it, and their partners are rightly labeled. Your
centers are measured in that direction alone, as you drew them, even if mirrored. Only a turned
drawing is turned back first. The first of these that fits applies:

1. Kept, if each is within 10 mm of its place, inclusive.
2. Flipped, if they're in the opposite order by over 5 mm.
3. Flattened, if your gap is under two thirds of the true one. A reversed gap is negative.
4. Kept.

You read up to three that weren't kept, with the largest error in the gap first. Errors are compared
to a thousandth of a millimeter. Ties go to the lower numbers, and then to left to right. Choosing a
sentence also shows the drawing as it was measured, and choosing it again lets it go. Relationships
change no mark and open no drill.

## Your habits

The record has your last 30 marked cuts, from every tab, newest first. It counts five mistakes,
separately for cuts seen from above and from below.

| Mistake | A cut tests it if | It's made if |
|-|-|-|
| Flipping, in each direction | it has a relationship in that direction, or is mirrored that way | it's mirrored that way, or over half of those relationships are flipped |
| Flattening, in each direction | the same | over half of those relationships are flattened |
| Turning | it has two true shapes or more | the layout is turned |

- A mistake that's made in at least four cuts, and at least a third of those that tested it, is a
  habit. The largest share comes first, and the main page names it. Ties go to cuts from above, and
  then by the order of the record's rows.
- Choosing a count shows just the cuts from that side with that mistake. Each picture has your
  drawing as you drew it. A cut that's open in two tabs is in the record once either has marked it.
- The record survives a reload, and "Start over" empties it. Looking at it changes nothing. If it's
  absent or unreadable, it starts empty and your other progress is kept. A full record takes up to
  about 1.3 MB of the browser's storage.

## The rules that it keeps

A proof says nothing about a call that panics, or about what a view draws.

**The answer comes from the solid that was displayed, with the viewing side marked.**
- Proved: a drawing is marked against the slice of its question's own specimen and plane. A report
  is only ever kept beside that question, and a second drawing can't replace it. Rocking never takes
  the camera through the glass, or to where it's seen nearly edge on or nearly squarely.
- Only tested: that the slice is geometrically right, by hand and against a plain model; that the
  picture's cut face is the same as the answer; that the views paint the question that's kept, and
  only let it be rocked until it's cut; the camera's formulas; that both eyes stay in the picture
  and on the viewing side until then; that the heavy bar and the words TOP are on the top edge; and
  that until then one TOP shows whole, and covers no name or eye. It can cross an arrow's shaft when
  the top edge is seen nearly end on.

**Each drawn shape is matched to at most one true shape.**
- Proved: in any report, no drawn shape serves two true ones, and no true shape has two drawn ones.
  No branch is matched from over 30 mm. The shapes that are called extra are exactly those that are
  unmatched. A pair gets a fault just when it's outside that tolerance above, and a cut is flawless
  just when nothing is mirrored, missed, extra or faulted.
- Only tested: that shapes get matched at all, and to the best partners, against every pairing of up
  to four; turning a stroke into an oval; measuring an oval's size, stretch and direction; the words
  and figures of the remarks; and that on generated cuts, a drawing that's anywhere inside the
  tolerances is flawless and passes its drill, and with one shape astray it has at least all but one
  right.

**Cuts that barely graze a structure are never set.**
- Proved, of every question that can be built: wherever a point of a tube's center line is less than
  its radius and 3 mm from the plane, the tube doesn't end, level off or turn back there. A straight
  piece between two points that comes that near climbs at least 0.35 mm in each millimeter, which is
  a slant of under 70°. No mass is missed by less than 3 mm, or cut in the last 30% of the way out
  from its center. The points of each outline keep 3 mm from the edge and from other outlines' points.
- Only tested: the formulas for those distances, which the proofs share with the code; that fair
  cuts are accepted; that moving the plane 2 mm neither adds a shape nor loses one; and that each
  shape's place can be seen in the opening picture, and is never covered by a name.

**Each slip leads to cuts that start simple and tilt further.**
- Proved: given the pairing of shapes, a layout is called mirrored or turned, and each slip is
  called, just as above. So is showing "Slanted tubes" or "Every branch". No skill is shown with no
  shape in place. A drawing whose shapes are all right but one is never called mirrored or turned.
  If all but one of the true shapes are drawn in place, a flip or a turn never leaves fewer of them
  right.
- Proved: a slip puts its drill at the first step, or back one if it's the drill in hand. A marked
  cut moves a drill up only if it was that drill's and showed its skill, and then by one step. Mixed
  practice is due just when no drill is open, and only a flawless cut of its own raises its level.
  Each step calls for more tilt than the one before, and in "Slanted tubes" for a more slanted tube.
- Checked on every call, by the search for a lesson's cut: that an exact drawing shows the drill's
  skill, that a layout of two shapes or more is far from its own mirror image, and that in "Slanted
  tubes" the most slanted tube is cut within 3° of the step's tilt. The search gives up, with a
  panic, after 10,000 tries, which no test has reached.
- Only tested: that this is far enough for any flawless drawing to be caught when it's flipped left
  to right; flipping or turning a drawing, and the name that each is given; that "Left and right" is
  shown just when the mirror image would have been caught; that the plane has the step's tilt;
  measuring a tube's slant; that first steps have just one or two tubes; that each drill's cuts
  catch its slip in an inexact drawing; and that the page hands each verdict to the coach and sets
  the lesson that's due.

**Unless a layout is mirrored, two shapes that are right are never said to be flipped or
flattened.**
- Proved, given the pairing of shapes: that rule, for any shapes whose centers are numbers. The
  relationships that are found are just those defined above, and each is kept, flipped or flattened
  as above. The ones that are chosen for you to read weren't kept, there are three if that many
  weren't, and none is passed over for one that ranks after it.
- Only tested: that the ranking is by error, numbers and direction; that no relationship is listed
  twice; the sentences' words and figures; and picking out their shapes.

**Each recorded cut keeps the slice, viewing side and drawing that were marked, and every count
agrees with those cuts.** The record stores no verdicts, and its cuts are marked again when it's
read.
- Proved: a cut that's made from a question and a drawing has that slice, side and drawing, and gets
  the same report again. Adding it puts it first, and keeps the 29 before it unchanged. A cut tests
  and makes each mistake as in the table above. Each count is of just those cuts from its side, and
  its first number is how many cuts it picks out. The habits are just the counts that qualify.
- Only tested: that the page records each cut that it marks, from any tab; that a cut reads back as
  it was saved; the order of the habits; what the views show; and that looking changes nothing.

**A next slice is of the very specimen that was just cut, from the same side, and deeper by just the
distance that you're told.**
- Proved: a next slice is offered only once the cut is marked. It has the same specimen, viewing
  side, tilt and top edge, and its glass has moved straight back by the distance that's kept with
  it. It has a shape, and keeps the rules on grazing above. Of the distances from 5 to 25 mm that are
  accepted as fair, it's the nearest to 10, or the smaller of two, and there's none only if none is.
- Only tested: that fair slices are accepted; that the glass moves in true millimeters; that the page
  shows that slice and that distance, with the specimen whole and every structure named; that what's
  tested above of the slice, the eyes and TOP holds at any depth; and that a reload brings back the
  same slice.

**A next slice never earns a step or a level.**
- Proved: the verdict on a next slice says that it's one, even when the slice is set again from its
  saved distances. Such a verdict never raises the level, or moves up or ends a drill. Its slips send
  the drill that's due back one step and any other to its first, and the cards count it.
- Only tested: that the page saves those distances, and hands that verdict to the coach.

**An unfinished drawing isn't lost to a button or a reload.** This is only tested.

## The code

- `site/src/rules/` has the geometry, the marking, the record, the coach and the setting of
  questions and next slices, with no vars or views. Start at `question.stet` and `marking.stet`.
- `site/src/picture/` paints the specimen, by the same rays that cut the slice. It runs as Wasm.
- `site/src/ui/` has the state and the views.

It uses Stet's look, icons, dialog, shortcuts and undo, and `extra/data_table` for the record's
counts. It leaves `extra/zoomable`, since a drag turns the specimen rather than panning it. Nothing
here needed tabs, toasts or tooltips.
