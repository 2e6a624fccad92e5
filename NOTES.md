# Notes

## Open questions
- **Which way is a walk timed?** On a hill the two ways differ. The brief says "quickest to walk
  to", so it's timed from home to the stop. The climb home may be longer.
- **How long is "a real walk"?** Five minutes, until the planner changes it.
- **Is a steep street step-free?** The brief only rules out stairs, so yes, however steep it is. The
  step-free view is therefore not a wheelchair standard.
- **Where in a block do its residents live?** They're shared evenly among the corners that the
  planner lists for it, and their walk starts there.

## Rules that must always hold
1. Each resident is counted once.
2. A resident is counted at the stop that's quickest to walk to.
3. Walks follow only drawn connections.
4. The step-free view never uses stairs.
5. Adding a stop or a crossing never lengthens anyone's walk.
6. No marked candidate brings more residents within reach than the one that's suggested.
7. A proposal is saved whole, with its comparison, or not at all, and never replaces another.
