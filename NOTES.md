# Notes

## Open questions
- **Which way is a walk timed?** On a hill the two ways differ. The brief says "quickest to walk
  to", so it's timed from home to the stop. On the sample, 4,178 residents are within
  five minutes that way, and 3,447 on the way home.
- **How long is "a real walk"?** Five minutes, until the planner changes it.
- **Is a steep street step-free?** The brief only rules out stairs, so yes, however steep it is. The
  step-free view is therefore not a wheelchair standard. On the sample it counts 3,982 residents, and
  would count 1,402 without the streets that are steeper than 8%.
- **Where in a block do its residents live?** They're shared evenly among the corners that the
  planner lists for it, and their walk starts there.
- **Is a proposal a list of stops, or a list of changes?** A list of stops. So if stops.csv gains a
  stop later, an opened proposal shows it as removed, with residents who lose the bus.
- **Does a route that ends where it began go round?** No, a sliding stop halts at either end. It could
  carry on round instead.
- **Is comparison.csv for a spreadsheet, or for a GIS?** Its ids are written as they are, which suits
  a join. A spreadsheet may round a census key, or drop its leading zero, unless it's imported as
  text. A ' before each id would stop that, and break the join.

## Rules that must always hold
1. Each resident is counted once.
2. A resident is counted at the stop that's quickest to walk to.
3. Walks follow only drawn connections.
4. The step-free view never uses stairs.
5. Adding a stop or a crossing never lengthens anyone's walk.
6. No marked candidate brings more residents within reach than the one that's suggested.
7. A proposal is saved whole, with its comparison, or not at all, and never replaces another.
8. Nobody is counted at a stop that no bus passes.

## Other rules
- A walk of exactly the limit is within it. Times are shown rounded up, and percentages rounded down.
- Of two stops that are equally quick, the one that's listed first gets the residents.
- Today and the proposal are always compared in the same view, at the same limit.
- Connections join only at the corners that they name, even if their lines cross on the map.
- The bus route isn't itself a connection, since a bus can use a road that nobody can walk.
- A crossing is a straight line between any two corners. Its length and slope are shown, and whether
  it can be built is left to the planner. A footbridge is step-free, so draw one with steps as stairs.
- New stops and candidates go on the route's corners. A sliding stop skips corners that have a stop.
- At a corner that the bus passes twice, a stop slides on from the first pass, unless the latest slide
  ended there.
- One of today's stops that's off the route is taken to be another line's. It counts, but can't slide.
- Candidates are ranked against the proposal as it stands, in the current view: by residents brought
  within the limit, then by residents whose walk is shorter, then in the order they were marked. One
  that shortens nobody's walk isn't suggested.
- A mistake in a sheet stops the load, with its line. Nothing is guessed, so a census's `*` in place
  of a population has to be filled in. A street's length can't be far below the straight line.
- A map is refused as being in degrees if three corners in four are less than 2 from its middle, in x
  and in y, and that middle is within 180 of zero.
- An opened proposal is measured against the map as it is now. That includes its crossings, whose
  lengths in crossings.csv are only a record. Its saved comparison isn't rewritten.
- A proposal isn't opened if it no longer fits the map: if a corner is gone, a candidate is off the
  route, or a stop is neither on the route nor where one of today's is. Correct its sheets first.
- Where corners share an x and a y, Up and Down go through them by height before moving on.
- `q` asks before it drops unsaved work. Ctrl-C doesn't.
