# Reviews

## 2027-01-08, of cd28484
No wrong walk or count was found. There are two small bugs. Each case below starts on the sample.

### What was tried
All on the built program, in a terminal:
- 200 small random maps, with ties, stacked corners, parallel streets and routes that double back.
  Each got 80 random actions, and was saved, opened and saved again. The stops, crossings, candidates
  and every saved walk matched a separate model. That covered 1,285 replaced crossings, 252 refused
  replacements and 255 accepted suggestions.
- Odd ids, stop names, proposal names, numbers and line endings, two stops on a corner, and small
  terminals.
- Linked sheets and folders, folders moved or replaced while in use, sheets cut short, two programs
  saving under one name, and a kill during a save. No saved proposal was lost or left in part.
- 250,000 corners, with 5,000 stops and 1,000 candidates, counting both ways. An edit took under 2 s,
  saving 6 s and ranking 13 s.

### Bugs, worst first
1. **comparison.csv changes some ids.** Rename block M01 to `-1-A`, and corner F4 to `-3_4` in every
   sheet, and save.
   - Right: the same ids, since NOTES.md says "Ids are written in comparison.csv as they are".
   - Seen: `'-1-A` and `'-3_4`, with no warning. The proposal's stops.csv has `-3_4`, so a join with
     it, or with the map's sheets, misses those rows. `@26` and `-3-4` change too, and `-101` doesn't.
     If the mark is wanted, to stop spreadsheet formulas, NOTES.md has to say so.
2. **A linked proposal is said not to exist.** Save as `x`. Move proposals/x to old/ in the map's
   folder, make proposals/x a link to `../old`, and press `o`.
   - Right: list it, or say why it can't be opened. A link in place of the map's folder, or of
     proposals/, is followed.
   - Seen: "No proposal has been saved yet." But saving as `x` says "there's already a proposal
     called x".

### For the owner to decide
- **Should `q` ask about work that only `u` can bring back?** Draw a footbridge, and press `r` and
  `q`. It quits at once, and the footbridge is lost. It's the same after opening a proposal, though
  that box warns first. `r` doesn't, and it's next to `e` and `t`.
- **Should `e` be able to pick a crossing?** Draw footbridges from F4 to G4, F4 to G5 and F3 to G4,
  and then stairs from F4 to G4. The message says to "erase the footbridge first", but at either end
  `e` erases a different one. A newer footbridge has to go too, and be drawn again. This bears on the
  open question in NOTES.md.
- **Should an impossible slope be refused?** Give F4 the elevation -9999 or 0, as a GIS may for "no
  data". The map loads with no warning, and Today is 3,627 in place of 4,178.
- **Should opening a proposal warn if its numbers aren't the saved ones?** Save today's stops, add a
  stop at K8 to the map, start again and open the proposal: 374 lose the bus, as NOTES.md allows. A
  crossings.csv that's cut short at the end of a line also opens, without its crossings. Both just say
  "Opened".
- **Should a stop that's named after its corner be renamed when it slides?** Add a stop at F5, slide
  it to F3, and add another at F5. Both are listed as "New F5".
- **Should a saved crossing's length be ignored even if it isn't a number?** NOTES.md says that an
  edited length is ignored, but `140 m` stops the proposal from opening. The message gives the line.
- **May maps share a sheet by a link?** A sheet that links out of the map's folder stops the load,
  with "access is denied" and advice about package.stet that a planner can't use.
