# Notes

## Rules that must always hold
1. A band is flagged in just the sizes where it's further from its wanted length than I allowed,
   along the stitching line.
2. Each edge of a run has as many notches as its part of the band. With the band stretched or
   gathered evenly along its run, every notch meets its partner, and every join mark meets the end of
   an edge, in every size.
3. An edge on a fold never gets a margin.
4. Every edge that I sew has its whole margin, and all of a seam's edges have the same one. The
   exceptions are a dart, a gap that README.md's rule doesn't find, and a fold that the edge meets, or one
   in line with that, between their shared corner and the edge's middle. If another fold cuts a seam
   short, the size is refused.
5. Each corner moves from one size to the next by just what I set.
6. The pages, taped together, give every piece whole and at its true size.
7. I don't lose my pattern: not to a wrong key, a crash, or a file that can't be read. If I've changed
   it, quitting leaves it saved, or tells me that it isn't.
8. A size with a crowded seam is flagged and never printed, and the other sizes aren't held back.
9. A pattern that was in the folder is never saved over without a copy, unless this run wrote it.
10. Once made, a run's edges and their order never change.
11. A notch that I placed is at the percent that I typed, in every size.
12. Placing notches moves no corner, and changes no length or margin.
13. A fold ends only when I take it off, remove its piece or undo it.

## Other rules
- Lengths are typed, and seams are compared, in tenths of a millimeter. A comma is a decimal point,
  so 1,200 is 1.2 mm.
- Each seam has its own allowed mismatch, which starts at 2 mm. A difference of exactly that much is
  allowed. A mismatch is flagged on the screen and on the pages, and the size still prints.
- A seam joins one edge, its band, to a run of 1 to 20 edges, which may repeat. The band is the edge
  where s was pressed, in seams that were saved before there were runs too. An edge is in one seam at
  most.
- While a run is chosen, a fold, an edge in another seam, the band and a 21st edge are refused, and
  the run is kept. Making the seam is one undo.
- The wanted length is the seam's percent of the run, to the nearest tenth, with a half rounded up.
  The run's length is the sum of its edges' lengths as shown, counting repeats. The percent is a whole
  number from 50 to 300, and starts at 100.
- A seam of two edges at 100 percent shows no percent, and if it's flagged, each edge says how much too
  long or short it is. In any other seam the band says so, and the run's edges say "check the band".
- The band has a part for each edge of the run, in order from its first corner. The parts are in
  proportion to the edges' lengths before rounding, so that the marks don't drift along a long run.
  If there are several, each names the piece that it's sewn to, shortened if need be. A shortened
  name ends in a period, unless there's room for only its first letter.
- A join mark is ╋ on the screen, and a ring on the stitching line on the pages.
- The parts' names go next to the stitching line, so the band's label moves or shrinks to keep clear.
  If there's no clear place for a label, it's printed anyway.
- If just one of a piece's name and size covers another label, only that one moves.
- If a whole run has no length in some size, the screen shows its band with equal parts.
- A band's percent may be typed with a % after it.
- For narrow gaps, a band and an edge of its run are sewn to each other. Two edges of a run aren't.
- Corners are within 2 m of the origin in every size, other lengths are at most 4 m, a seam has 0 to
  99 notches, and a curve's handle reaches at most twice the distance between its corners, each way.
- A new pattern has the sizes 500 g, 1000 g, 1500 g (the base) and 2000 g, and prints on A4.
- The example gown brings its own sizes, usual margin and paper, in place of any that were set.
- Moving a corner moves it in every size. Grading leaves the base size alone, whichever is shown.
- A new size carries on the step next to it. Removing one leaves the others' shapes as they were.
  The base can't be removed, and two sizes can't have names that would give the same file name.
- A curve grows with the distance between its corners, and leaves them in the same directions in
  every size.
- The usual margin starts at 6 mm. A seam or a free edge may have its own, and only a free edge's may
  be 0. A new seam has the usual one, whatever its edges had. However a seam ends, each edge that's
  left has the usual one too.
- A new seam has one notch. Notches divide each edge of the run evenly, and each part of the band,
  and are printed pointing outward.
- A notch's triangle is left out if any of it would be inside the stitching line. Its line stays.
- I can place up to ten notches on a free edge, at whole percents from 1 to 99 of its stitching line,
  from its first corner. They're typed as digits alone, with no sign or %. A repeat counts once toward
  the ten, and `0 0` is refused. An answer that changes nothing isn't an undo.
- A fold or a sewn edge has no placed notches. Putting an edge on a fold, pairing it, splitting it or
  removing either of its corners takes them off, and the screen says so. Only undo brings them back.
- A placed notch can always be seen on the pages. Its triangle moves out by up to 0.5 mm to clear the
  stitching line, as on an inward curve with no margin. If it still has to be left out, the notch's
  line is at least 2 mm long, and reaches inside the stitching line if need be.
- Seams are lettered in the order they were made, so unpairing one reletters those after it.
- A fold is straight. The margins beside it stop at its line, and a notch there is printed on that
  line. A piece may have several folds.
- An edge whose middle faces a corner exactly is crowded if either of that corner's edges crowds it.
- A crowded free edge is labeled "no room for margin" even if its margin is 0, or is stopped by a
  fold.
- A corner may be up to 0.5 mm past a fold's line, since corners are rounded, and the margins then
  stop level with it.
- A sharp corner's margin is squared off, two margins beyond the corner.
- An edge in a seam has to be unpaired before it's split, loses a corner or goes on a fold. Unpairing
  any of a seam's edges, or removing any of their pieces, ends the whole seam.
- Removing a corner leaves a straight edge, which is treated as the edge before it was. If it's refused
  for several reasons, a seam is given first, then having only three corners, and then a fold.
- A size isn't printed if a piece in it touches or crosses itself, passes its own fold, has been
  graded inside out, has a seam that a fold leaves short of margin, or has a crowded seam. The
  screen gives the first of those that applies.
- Corners that pass exactly 1 mm apart are within 1 mm, for what's inside out.
- Printing writes a PDF for each size, and no PDF is ever removed. If a size isn't printed and its PDF
  is already there, the message says so. A renamed or removed size's PDF stays with no message.
- A piece that fits a page is never split, and no piece is turned.
- Each page's heading lists the letters of the mismatched seams, or counts them if they won't fit.
- Only Latin-1 prints. Any other character is a "?" on the pages, with no warning.
- Undo ends at quitting, and a sketch that isn't finished is never saved.
- Changes are saved within a quarter of a second, before printing, and at any exit. If that last save
  fails, or the file can't be read to see whether it's still mine, the pattern is printed on the
  terminal. A change that's undone before the run's first save counts as no change.
- A file counts as this run's own if it has the very bytes that the run last saved, or tried to. One
  that can't be read for its copy isn't saved over. A save that's tried again makes no second copy.
- If the file that was opened is replaced or deleted from outside before the first change, it isn't
  copied, since this program never saves over it.
- A copy is made in earlier/.unfinished, and gets its number once it's whole. Any name in earlier
  that's all digits counts as a number.
- The line about the latest file that arrived stays on the screen for the rest of the run. Each one
  is also reported on the terminal at exit.
- A folder is open in one window at a time. If its pattern.json can't be read, it isn't opened, and
  the file is left alone.
