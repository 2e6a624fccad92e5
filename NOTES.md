# Notes

## Rules that must always hold
1. Each resident is counted once.
2. A resident is counted at the stop that's quickest to walk to, whichever counting is on.
3. Walks follow only drawn connections, to the bus and home.
4. The step-free view never uses stairs, either way.
5. Adding a stop or a crossing never lengthens anyone's walk, to the bus or home.
6. Whichever counting is on, no marked candidate brings more residents within reach than the one
   that's suggested, and adding it gives the numbers that were shown.
7. A proposal is saved whole, with its comparison, or not at all, and never replaces another.
8. Nobody is counted at a stop that no bus passes.
9. A resident is within reach both ways exactly when their quickest walk to a stop and their quickest
   walk home are each within the limit. Each boards once and gets off once, so both lists add up to
   that total.
10. A crossing that has just been added is the proposal's only one between its two corners.
11. Drawing a crossing changes no stop, no candidate, no crossing between other corners, and none of
    today's numbers.
12. `q` never drops an unsaved proposal without asking, whether it's on the map or was put aside.
13. Changing the kind of space around a cell never changes what's loaded or refused.
14. The stop's number and the walk that the map shows at the cursor are the ones that the program uses.
    In the view with stairs, `≡` may cover part of that walk, where it takes the street beside them.

## Other rules
- The limit starts at five minutes, and the counting starts as "to the bus".
- The way home is the quickest walk from any stop, even another line's, by the same connections and
  timing, in the current view.
- Counting both ways, a resident's time is the slower of their two walks. Reach, Gain, Lose, Walk less,
  Walk more, the map's colors and the ranking go by it, so a change to just the quicker walk may count
  for nothing.
- "Too far home" counts those who reach the bus within the limit, but can't get home within it. Their
  homes have their own symbol, unless they lose the bus, and the color of any that's out of reach.
- `w` works wherever `f` does. It isn't an edit, so undoing, going back to today and opening a proposal
  leave it alone. The comparison, shown or saved, has both countings, whichever is on.
- A street is step-free however steep it is, so that view isn't a wheelchair standard.
- In the step-free view, `×` never covers the cursor's walk. Stairs aren't drawn at all if a street or a
  footbridge joins the same corners, whether each is the map's or the proposal's. Stairs that are still
  being drawn cover either.
- A block's residents are shared evenly among the corners that are listed for it.
- A walk of exactly the limit is within it. Times are shown rounded up, and percentages rounded down.
- Of two stops that are equally quick, the one that's listed first gets the residents, each way.
- Where stops share a corner, the map shows the number of the one that's listed first, which is the one
  that's removed or slid. The cursor's brackets hold its own stop's number, or none if it has no stop,
  and hide any other number that would be between them.
- Today and the proposal are always compared in the same view, at the same limit, by the same counting.
- Connections join only at the corners that they name, even if their lines cross on the map.
- The bus route isn't itself a connection, since a bus can use a road that nobody can walk.
- A crossing is a straight line between any two corners. Its length and slope are shown, and whether
  it can be built is left to the planner. A footbridge is step-free, so draw one with steps as stairs.
- A new crossing replaces the proposal's between the same two corners, from either end, in one edit,
  and counts as the newest. The map's own connections are never replaced.
- A replacement is refused if it would lengthen or take away any corner's walk, to the bus or home, in
  either view. That's so whichever view and counting are on, beyond the limit too, and even at a corner
  where nobody lives.
- A proposal that was saved with several crossings between two corners opens with them all. Drawing
  any of their kinds there is refused as already drawn, and leaves them all.
- New stops and candidates go on the route's corners. A sliding stop skips corners that have a stop.
- A sliding stop halts at the route's ends, even if the route ends where it began.
- At a corner that the bus passes twice, a stop slides on from the first pass, unless the latest slide
  ended there.
- One of today's stops that's off the route is taken to be another line's. It counts, but can't slide.
- Candidates are ranked against the proposal as it stands, in the current view: by residents brought
  within the limit, then by residents whose walk is shorter, then in the order they were marked. One
  that shortens nobody's walk isn't suggested.
- A mistake in a sheet stops the load, with its line. Nothing is guessed, so a census's `*` in place
  of a population has to be filled in. A street's length can't be far below the straight line.
- A space is any of Unicode's White_Space characters. A corner's id can't have one inside it, since no
  block could name that corner. They're also dropped around a search and a proposal's name.
- A quoted cell's spaces go inside its quotes. One of any kind outside them stops the load.
- A connection's rise is compared with its length after both are rounded to the centimetre. The message
  gives the first line that's too steep, with both corners' ids and elevations.
- A map is refused as being in degrees if three corners in four are less than 2 from its middle, in x
  and in y, and that middle is within 180 of zero.
- A proposal is a list of stops, and not of changes. So if stops.csv gains a stop later, an opened
  proposal shows it as removed.
- An opened proposal is measured against the map as it is now. That includes its crossings, whose
  lengths in crossings.csv are only a record, and are ignored if they're edited by hand. Its saved
  comparison isn't rewritten.
- comparison.csv puts a `'` before an id or a stop's name that a spreadsheet could run as a formula: one
  that starts with `=` or `@`, or with `+` or `-` unless it's written like a number, even after a `'` of
  its own. So `-3_4` and `@26` get the mark, and `-101` and `+52 55 1234 5678` don't. Such a sign also
  gets it after a comma, a semicolon, a tab or a line break inside the cell. Other ids are written as they
  are, as are all those in a proposal's other sheets. Import them as text, or a spreadsheet may round them.
- A proposal isn't opened if it no longer fits the map: if a corner is gone, a candidate is off the
  route, or a stop is neither on the route nor where one of today's is. Correct its sheets first.
- Where corners share an x and a y, Up and Down go through them by height before moving on.
- Proposals differ if their stops, crossings or candidates do, even just in their order.
- If the proposal on the map and earlier work are both unsaved, `q` asks about the one on the map. Once
  that's saved, the next `q` asks about the earlier work.
