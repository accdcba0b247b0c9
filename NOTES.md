# Notes

## Rules that must always hold
1. A band is flagged in just the sizes where it's further from its wanted length than I allowed,
   along the stitching line.
2. Each edge of a run has as many notches as its part of the band. With the band stretched or
   gathered evenly along its run, every notch meets its partner, and every join mark meets the end of
   an edge, in every size.
3. Once made, a run's edges and their order never change.
4. An edge on a fold never gets a margin, and a fold ends only when I take it off, remove its piece
   or undo it.
5. Every edge that I sew has its whole margin, and all of a seam's edges have the same one. A size
   with a short or crowded seam is flagged and never printed, and the other sizes aren't held back.
   The exceptions are a dart, a gap that README.md's rule doesn't find, and a fold that the edge
   meets, or one in line with that, between their shared corner and the edge's middle.
6. Each corner moves from one size to the next by just what I set.
7. A notch that I placed is at the percent that I typed, in every size. Placing it moves no corner,
   and changes no length or margin.
8. The pages, taped together, give every piece whole and at its true size.
9. I don't lose my pattern: not to a wrong key, a crash, or a file that can't be read. If I've changed
   it, quitting leaves it saved, or tells me that it isn't. A pattern that was in the folder is never
   saved over without a copy, unless this run wrote it.

## Other rules
These are the ones that neither SPEC.md nor README.md gives.

### Typing
- Lengths are typed, and seams are compared, in tenths of a millimeter. A comma is a decimal point,
  so 1,200 is 1.2 mm.
- A band's percent is a whole number, and may have a % after it. Placed notches are typed as digits
  alone, with no sign or %. A repeat counts once toward the ten, and `0 0` is refused.
- An answer that changes nothing isn't an undo.

### Corners, curves and sizes
- A new pattern has the sizes 500 g, 1000 g, 1500 g (the base) and 2000 g, a usual margin of 6 mm and
  A4 paper. The example gown brings those too, in place of any that were set.
- The base can't be removed. Grading leaves it alone, whichever size is shown.
- A curve grows with the distance between its corners, and leaves them in the same directions in
  every size.
- An edge in a seam has to be unpaired before it's split, loses a corner or goes on a fold.
- Removing a corner leaves a straight edge, which is treated as the edge before it was. If it's refused
  for several reasons, a seam is given first, then having only three corners, and then a fold.
- Corners that pass exactly 1 mm apart are within 1 mm, for what's inside out.

### Seams and bands
- A new seam allows a mismatch of 2 mm, is at 100 percent, and has one notch and the usual margin,
  whatever its edges had. A difference of exactly the allowed mismatch isn't flagged.
- While a run is chosen, a fold, an edge in another seam, the band and a 21st edge are refused, and
  the run is kept. Making the seam is one undo, and unpairing any of its edges ends all of it.
- Seams are lettered in the order they were made, so unpairing one reletters those after it.
- A run's length is the sum of its edges' lengths as shown. The band's parts are in proportion to
  those lengths before rounding, so that the marks don't drift along a long run. If a whole run has no
  length in some size, the screen shows its band with equal parts.
- A seam of two edges at 100 percent shows no percent, and if it's flagged, each edge says how much too
  long or short it is. In any other seam the band says so, and the run's edges say "check the band".
- In a seam that was saved before there were runs, the band is the edge where s was pressed.

### Margins and folds
- A seam or a free edge may have its own margin, and only a free edge's may be 0.
- A sharp corner's margin is squared off, two margins beyond the corner.
- A fold is straight, and a piece may have several. A corner may be up to 0.5 mm past a fold's line,
  since corners are rounded, and the margins then stop level with it.
- An edge whose middle faces a corner exactly is crowded if either of that corner's edges crowds it.
- A crowded free edge is labeled "no room for margin" even if its margin is 0, or is stopped by a
  fold.

### Notches
- A seam's notches divide each edge of the run evenly, and each part of the band.
- A notch's triangle points outward from the cutting line, or from a fold's line where that stops the
  margin. It's left out if any of it would be inside the stitching line, and the notch's line stays.
- A placed notch can always be seen on the pages. Its triangle moves out by up to 0.5 mm to clear the
  stitching line, as on an inward curve with no margin. If it still has to be left out, the notch's
  line is at least 2 mm long.

### The pages
- A piece that fits a page is never split, and no piece is turned.
- Each page's heading lists the letters of the mismatched seams, or counts them if they won't fit.
- A band's parts name their pieces only if there are several. A name is shortened if need be, and
  then ends in a period, unless there's room for only its first letter.
- The parts' names go next to the stitching line, so the band's label moves or shrinks to keep clear.
  If there's no clear place for a label, it's printed anyway.

### Saving
- A folder is open in one window at a time. If its pattern.json can't be read, it isn't opened, and
  the file is left alone.
- A change is saved before printing, and at any exit. If the save at an exit fails, or the file can't
  be read to see whether it's still mine, the pattern is printed on the terminal.
- A change that's undone before the run's first save counts as no change.
- A file counts as this run's own if it has the very bytes that the run last saved, or tried to. One
  that can't be read for its copy isn't saved over. A save that's tried again makes no second copy.
- If the file that was opened is replaced or deleted from outside before the first change, it isn't
  copied, since this program never saves over it.
- A copy is made in earlier/.unfinished, and gets its number once it's whole. Any name in earlier
  that's all digits counts as a number.
- The line about the latest file that arrived stays on the screen for the rest of the run. Each one
  is also reported on the terminal at exit.
