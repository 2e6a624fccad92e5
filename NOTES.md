# Notes

## Rules that must always hold
1. Each resident is counted once.
2. A resident is counted at the stop that's quickest to walk to, whichever counting is on.
3. Walks follow only drawn connections, to the bus and home.
4. The step-free view never uses stairs, either way.
5. Adding a stop or a crossing never lengthens anyone's walk, to the bus or home.
6. Whichever counting is on, no marked candidate brings more residents within reach than the one
   that's suggested, and adding it gives the numbers that were shown.
7. A proposal is saved whole, with its comparison, or not at all, and never replaces another.
8. Nobody is counted at a stop that no bus passes.
9. A resident is within reach both ways exactly when their quickest walk to a stop and their quickest
   walk home are each within the limit. Each boards once and gets off once, so both lists add up to
   that total.
10. A crossing that has just been added is the proposal's newest, and its only one between its two
    corners. It replaces any that were there, whichever end it starts from, in one edit.
11. Drawing a crossing changes no stop, no candidate, no crossing between other corners, none of the
    map's own connections and none of today's numbers.
12. `q` never drops an unsaved proposal without asking, whether it's on the map or was put aside.
13. Changing the kind of space around a cell never changes what's loaded or refused.
14. The stop's number and the walk that the map shows at the cursor are the ones that the program uses.
    In the view with stairs, `≡` may cover part of that walk, where it takes the street beside them.

## Other rules

### Counting
- The limit starts at five minutes, and the counting starts as "to the bus". Today and the proposal are
  always compared in the same view, at the same limit, by the same counting.
- Changing the view, the limit or the counting isn't an edit, so undoing, going back to today and
  opening a proposal leave them alone. `w` works wherever `f` does.
- A walk of exactly the limit is within it. Times are shown rounded up, and percentages rounded down.
- Of two stops that are equally quick, the one that's listed first gets the residents, each way.
- "Walk less" and "Walk more" count everyone whose time changes, even beyond the limit, and those who
  get a path or lose one.
- A street is step-free however steep it is, so that view isn't a wheelchair standard. A footbridge is
  too, so draw one with steps as stairs.
- Connections join only at the corners that they name, even if their lines cross on the map. The bus
  route isn't itself a connection, since a bus can use a road that nobody can walk.

### Stops and crossings
- New stops and candidates go on the route's corners. One of today's stops that's off the route is taken
  to be another line's. It counts, both ways, but can't slide.
- A sliding stop skips corners that have a stop, and halts at the route's ends, even if the route ends
  where it began. At a corner that the bus passes twice, it slides on from the first pass, unless the
  latest slide ended there.
- A crossing is a straight line between any two corners, however steep. Its length and slope are shown,
  and whether it can be built is left to the planner.
- A crossing is refused only if both ends are at one corner, the proposal has its kind there already, or
  it would replace one and so lengthen or take away a walk. That's any corner's walk, either way and in
  either view, even beyond the limit or where nobody lives. A refusal leaves nothing new to undo.

### The map on the screen
- A home that's too far home has the color of any that's out of reach. At a candidate's corner, it's
  drawn beside the candidate's mark.
- In the step-free view, `×` never covers the cursor's walk. Stairs aren't drawn at all if a street or a
  footbridge joins the same corners, whether each is the map's or the proposal's. Stairs that are still
  being drawn cover either.
- Where stops share a corner, the map shows the number of the one that's listed first, which is the one
  that's removed or slid. The cursor's brackets hold its own stop's number, or none if it has no stop,
  and hide any other number that would be between them.
- Where corners share an x and a y, Up and Down go through them by height before moving on.

### Loading
- Nothing is guessed, so a census's `*` in place of a population has to be filled in. A street's length
  can't be far below the straight line.
- A space is any of Unicode's White_Space characters, which U+200B isn't. Spaces are dropped around a
  cell, a heading, a search and a proposal's name. They separate a block's corners, so a corner's id
  can't hold one. A quoted cell's go inside its quotes, and one outside them stops the load. Ids that
  differ in any other way are different, even by a capital, an accent or a space inside them.
- A connection's rise is compared with its length after both are rounded to the centimetre. The message
  gives the first line that's too steep, with both corners' ids and elevations.
- A map is refused as being in degrees if three corners in four are less than 2 from its middle, in x
  and in y, and that middle is within 180 of zero.

### Saving, opening and quitting
- comparison.csv puts a `'` before an id or a stop's name that a spreadsheet could run as a formula: one
  that starts with `=` or `@`, or with `+` or `-` unless it's written like a number, even after a `'` of
  its own. So `-3_4` and `@26` get the mark, and `-101` and `+52 55 1234 5678` don't. Such a sign also
  gets it after a comma, a semicolon, a tab or a line break inside the cell. Other ids are written as they
  are, as are all those in a proposal's other sheets. Import them as text, or a spreadsheet may round them.
- An opened proposal is measured against the map as it is now, and its saved comparison isn't rewritten.
  It's a list of stops, and not of changes, so a stop that stops.csv has gained since shows as removed.
  It keeps all of its crossings, even several between two corners.
- A proposal isn't opened if it no longer fits the map: if a corner is gone, a candidate is off the
  route, or a stop is neither on the route nor where one of today's is. Correct its sheets first.
- A proposal is unsaved if it differs from today's, and from every one that was saved or opened since
  the program started. Proposals differ if their stops, crossings or candidates do, even just in order.
- If the proposal on the map and earlier work are both unsaved, `q` asks about the one on the map. Once
  that's saved, the next `q` asks about the earlier work.
