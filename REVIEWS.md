# Reviews

## 2027-01-08, of cd28484
No wrong walk or count was found. There are two small bugs. Each case below starts on the sample.

### What was tried
All on the built program, in a terminal:
- 200 small random maps, with ties, stacked corners, parallel streets and routes that double back.
  Each got 80 random actions, and was saved, opened and saved again. The stops, crossings, candidates
  and every saved walk matched a separate model. That covered 1,285 replaced crossings, 252 refused
  replacements and 255 accepted suggestions.
- Odd ids, stop names, proposal names, numbers and line endings, two stops on a corner, and small
  terminals.
- Linked sheets and folders, folders moved or replaced while in use, sheets cut short, two programs
  saving under one name, and a kill during a save. No saved proposal was lost or left in part.
- 250,000 corners, with 5,000 stops and 1,000 candidates, counting both ways. An edit took under 2 s,
  saving 6 s and ranking 13 s.

### Bugs, worst first
1. **comparison.csv changes some ids.** Rename block M01 to `-1-A`, and corner F4 to `-3_4` in every
   sheet, and save.
   - Right: the same ids, since NOTES.md says "Ids are written in comparison.csv as they are".
   - Seen: `'-1-A` and `'-3_4`, with no warning. The proposal's stops.csv has `-3_4`, so a join with
     it, or with the map's sheets, misses those rows. `@26` and `-3-4` change too, and `-101` doesn't.
     If the mark is wanted, to stop spreadsheet formulas, NOTES.md has to say so.
2. **A linked proposal is said not to exist.** Save as `x`. Move proposals/x to old/ in the map's
   folder, make proposals/x a link to `../old`, and press `o`.
   - Right: list it, or say why it can't be opened. A link in place of the map's folder, or of
     proposals/, is followed.
   - Seen: "No proposal has been saved yet." But saving as `x` says "there's already a proposal
     called x".

### For the owner to decide
- **Should `q` ask about work that only `u` can bring back?** Draw a footbridge, and press `r` and
  `q`. It quits at once, and the footbridge is lost. It's the same after opening a proposal, though
  that box warns first. `r` doesn't, and it's next to `e` and `t`.
- **Should `e` be able to pick a crossing?** Draw footbridges from F4 to G4, F4 to G5 and F3 to G4,
  and then stairs from F4 to G4. The message says to "erase the footbridge first", but at either end
  `e` erases a different one. A newer footbridge has to go too, and be drawn again. This bears on the
  open question in NOTES.md.
- **Should an impossible slope be refused?** Give F4 the elevation -9999 or 0, as a GIS may for "no
  data". The map loads with no warning, and Today is 3,627 in place of 4,178.
- **Should opening a proposal warn if its numbers aren't the saved ones?** Save today's stops, add a
  stop at K8 to the map, start again and open the proposal: 374 lose the bus, as NOTES.md allows. A
  crossings.csv that's cut short at the end of a line also opens, without its crossings. Both just say
  "Opened".
- **Should a stop that's named after its corner be renamed when it slides?** Add a stop at F5, slide
  it to F3, and add another at F5. Both are listed as "New F5".
- **Should a saved crossing's length be ignored even if it isn't a number?** NOTES.md says that an
  edited length is ignored, but `140 m` stops the proposal from opening. The message gives the line.
- **May maps share a sheet by a link?** A sheet that links out of the map's folder stops the load,
  with "access is denied" and advice about package.stet that a planner can't use.

## 2027-01-08, a second review, of a4b8988
This one looked at the screen, the boxes and the terminal. No wrong walk or count was found. There are
two small bugs in how the map is drawn, and the two above still stand. Each case below starts on the
sample, at 80 by 24, unless it names another map.

### What was tried
All on the built program, in a terminal:
- 60 random sessions. On 4,172 screens, the side panel's counts and times, and the number of each home
  symbol on the map, matched a separate model. So did 321 rankings, and accepting any of their rows.
  Resizing to tiny terminals in between, while zooming or opening boxes, broke nothing.
- Editing keys while a box is open, boxes while drawing, pasted text, long lists of proposals and
  candidates, and reaching every corner of irregular maps by the arrows.
- Ctrl-Z and `fg`, a hangup, SIGTERM while ranking, and NO_COLOR. The terminal was always put back.
- Odd names for the map's folder, other encodings and separators, repeated rows, a map inside
  proposals/, and opening a proposal after it has become today's map.
- A write that fails partway through a save. It left nothing behind, `q` still asked, and a second try
  saved it.
- Ranking with no stops at all, counting both ways. It took 6 s for 90,000 corners and 300 candidates,
  and 46 s for 250,000 and 500.

### Bugs, worst first
1. **A step-free walk is drawn as stairs that can't be used,** where stairs and a street join the same
   corners. Add the row `E4,F4,stairs,` to streets.csv. Press `f`, go to E4, and press `+` twice.
   - Right: the street to Mercado, in pink. README.md says that the map shows the cursor's walk, and
     this one takes the street.
   - Seen: a line of `×`, which the help calls "stairs that the step-free view leaves out". Only 5 of
     the walk's 17 pink cells are left. The side panel's 1:20 is right, but by the map that walk is
     blocked, or takes the stairs. Stairs that are drawn there with `t` leave 1 pink cell.
2. **Where two stops share a corner, the map shows the wrong one's number.** Add `Mercado sur,F4` to
   stops.csv, and press Tab.
   - Right: `[2]`, for Mercado. It's listed first, so it has the 760 residents, and it's the one that
     `x` removes and `.` slides.
   - Seen: `[6]`, which the list has as Mercado sur, with 0 residents. There's no 2 on the map. With
     the cursor on that 6, `x` says "Removed Mercado."

### For the owner to decide
- **Should the load say which columns it ignored?** Add a `length` column to streets.csv, with 400 for
  E4 to F4: Today is 3,974. Call the column `length_m`, and Today is 4,178, with no warning, since every
  street is taken to be straight. `Length (m)` and `lenght` are ignored too.
- **Are two ids the same if they differ by a no-break space?** Repeat M05's row in blocks.csv with one
  (U+00A0) after the id, as a paste from a web page can leave. Its 68 residents count twice, for 7,753
  in all. With a plain space, the load stops with "block M05 is listed twice".
- **Should the ranking show each candidate's corner?** Name K6 `Avenida Las Torres esquina con
  Jacaranda`, and K8 `Avenida Las Torres esquina con Cima`. `g` lists both as "Avenida Las Torres
  esquina…", even at 200 columns, so you learn which is best only by adding it.
- **Should a candidate's mark hide a loss?** Remove the stops at J1 and F1. H1's 62 residents lose the
  bus, but the map has only `◇` there. A home that's too far home gets its mark beside the `◇`.
- **Should `/` ignore accents, and find stops?** `Juarez`, `Penon` and `Mercado` all find nothing.
- **Should stops' numbers be kept apart?** On a map that's 4.7 km square, with a stop every 240 m, stops
  5 and 6 read as `56`, and 10 to 14 as `101112114`, before zooming in.
- **Should a long ranking say that it's working?** Nothing on the screen shows it, and Ctrl-C waits for
  it to end.
