# Seeing the Slice

A cross section drill for anatomy illustrators. The page invents a specimen of branching vessels
and rounded masses, passes a sheet of glass through it, and asks you to draw the cut face. Then it
shaves the specimen down to the glass, and lays your drawing over the true slice.

    stet run     # serves it at http://127.0.0.1:8080, and needs Node 22.15 or later
    stet test    # needs Chromium too
    stet prove

It's written in Stet, whose pages are experimental. It has only been tried in Chromium.

## Using it

1. Drag the specimen to rock it. The eyes mark the viewing side, and the heavy edge is the top.
2. Choose a label and sketch a loop for each shape, or tap for a circle. Each becomes an oval that
   you can move, stretch and turn. "How it works" lists the keys.
3. Press **Make the cut**. Each shape gets a remark, and you can then turn the specimen freely and
   slide the blade through it.

A mirrored layout, a round outline for a slanted tube and a missed branch each open a drill of four
steps. Showing that skill moves up a step, and the same slip again goes back one. The three cards
count how often you've made each slip, and let you start a drill or set it aside. With no drill
open you get mixed practice, which goes up a level after each flawless cut.

Progress is kept in the browser. A reload keeps the specimen, but not an unfinished drawing.

## How a drawing is marked

The brief leaves these open, so they're choices. They haven't been tried on students.

- A shape is right if it has the right label, is within 10 mm of its place on the 100 mm face, is
  within a factor of 1.5 of its size, and is at most 1.5 times as elongated as it should be.
- If a true shape is 1.3 times as long as it's wide, or more, yours has to show two fifths of that
  stretch, and lie within 30° of its direction.
- A layout is mirrored if flipping it, either way, brings more shapes within 15 mm of their places.
  That has to be at least two, and most of the drawing. It's then judged as flipped back.
- Where a side branch is cut, every limb of that vessel counts as a branch, including its trunk.

## The rules that it keeps

**The answer comes from the solid that was displayed, with the viewing side marked.**
- Proved: a drawing is marked against the slice of its question's own specimen and plane.
- Only tested: that the slice is geometrically right, by hand and against a plain model; that the
  picture's cut face is the same as the answer; that the page shows the question that it marks; and
  that until the cut is made, both eyes stay in the picture and on the viewing side.

**Each drawn shape is matched to at most one true shape.**
- Proved: in any report, no drawn shape serves two true ones, and no true shape has two drawn ones.
  The shapes that are called extra are exactly those that are unmatched.
- Only tested: that shapes get matched at all, and to the right partners.

**Cuts that barely graze a structure are never set.**
- Proved, of every question that can be built: wherever a point of a tube's center line is less than
  its radius and 3 mm from the plane, the tube neither ends there nor turns back. No mass is missed
  by less than 3 mm, or cut in the last 30% of the way out from its center.
- Only tested: the formulas for those distances, which the proofs share with the code; that no tube
  is cut at a slant of more than 70°; that shapes keep 3 mm from each other and from the edge; and
  that each one's place can be seen in the opening picture.

**Each slip leads to cuts that start simple and tilt further.**
- Proved: a slip puts its drill at the first step, or back one if it's the drill in hand. A marked
  cut moves a drill up only if it was that drill's and showed its skill, and then by one step. Mixed
  practice is due just when no drill is open. Each step calls for more tilt than the one before.
- Only tested: telling the slips apart in a drawing, and that the search for a specimen finds one
  that has the step's tilt and can catch its slip. The search gives up, with a panic, after 10,000
  tries, which no test has reached.

## The code

- `site/src/rules/` has the geometry, the marking, the coach and the setting of questions, with no
  vars or views. Start at `question.stet` and `marking.stet`.
- `site/src/picture/` paints the specimen, by the same rays that cut the slice. It runs as Wasm.
- `site/src/ui/` has the state and the views.

It uses Stet's look, icons, dialog, shortcuts and undo. It leaves `extra/zoomable`, since a drag
turns the specimen rather than panning it, and `extra/data_table`, since the remarks are a short
list of sentences. Nothing here needed tabs, toasts or tooltips.
