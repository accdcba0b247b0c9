# Reviews

## 2027-01-09, at a0efecf
I read the code, and ran the built program in a terminal. I tried odd answers, names and pasted text,
ten notches with eight sizes, margins up to 4 m, and a pattern.json that was cut short, linked,
replaced or deleted, or whose folder was renamed. 200 sessions of random keys, on terminals from 1 by 1
to 200 by 50, gave no panic, and every file opened again. On the PDFs of 1,517 random pieces with no
seams or folds, every placed notch was at its percent by a separate measure. The margins were whole
too, apart from one 20 mm margin at the end of a tight curve, which README.md allows for. I had no PDF
viewer, so I saw pages only through a throwaway renderer without lettering.

### Bugs, worst first
**1. My work is lost without a word if pattern.json is replaced after my last change.**
- Input: in a new folder, press e, and give Back 6-1 the notches `20 60`. Wait a second. From outside,
  copy another garment's pattern.json over this one, as a shared folder would. Press P, and then q.
- Right answer: the gown is still on the disk, and I'm told about the other file. Rule 7 in NOTES.md is
  that I don't lose my pattern. README.md says that if a file replaces mine while it's open, "the screen
  says where the copy is, and your own pattern is still what's saved". Neither of its two limits applies.
- What it did: it wrote the gown's four PDFs, gave no warning, and exited with 0. pattern.json holds the
  other garment, there's no `earlier`, and the gown is in no file but the PDFs.
- In a garment that was saved before, everything since it was opened is lost in the same way. If
  pattern.json is deleted and not replaced, q exits with 0 and leaves no pattern at all. With one more
  change between the replacement and q, both patterns are kept, and the screen says so.

**2. A seam that passes near a fold's line is printed with almost no margin, and labeled 6 mm.**
- Input: draw Leg, with the corners 0 150, 0 100, 20 90, 20 0, 80 0 and 80 150. Put its edge 1-2 on a
  fold, and curve 3-4 with the handles `-48 -10 10 30`. Draw Strip, 106 by 20, sew its edge 1-2 to
  Leg 3-4, and press P.
- Right answer: the size is refused, or I'm warned. By rule 4, a sewn edge has its whole margin, except in
  a dart, at its end beside a fold, or in a gap that README.md's rule misses. This edge doesn't meet the
  fold, both of its ends are 20 mm from the fold's line, and it faces no other edge where it's short.
- What it did: every size got a ✓ and was printed, with the label "A · 6 mm". About 35 mm of that 105 mm
  seam is less than 6 mm from the cutting line, and at the worst place it's 0.7 mm.
- NOTES.md's list of reasons not to print looks only at a seam's middle. If that's all that the owner
  wants, then it's rule 4 and README.md that should name this case.

**3. Putting three corners in a slanted fold can stop every size from printing.**
- Input: draw a piece with the corners 0 0, 120 0, 120 120 and 25 75. Put its edge 4-1 on a fold, press i
  three times, and press P.
- Right answer: it prints, as it does after two presses. I moved no corner, and the program chose where
  the new ones went.
- What it did: it refused all four sizes, saying "part of it is beyond its fold". Of nine slants that I
  tried, two were refused after three presses, and three more after four.

### For the owner to decide
These are named in README.md or NOTES.md, or follow from a rule there. I saw each, and each could hurt.
- **No notch can be placed on a sewn edge.** After e and Tab, k is refused on the side seam, so an
  opening for wires can't be marked there. Pairing an edge takes its notches off. The ticket rules out
  only folds. This is NOTES.md's open question.
- **A gap that's narrow away from its middle has no warning.** Draw 0 0, 40 0, 53 70, 55 70, 68 0, 120 0,
  120 150 and 0 150, and sew 2-3 to a strip that's 71.2 long. It prints, though the legs are only 2 mm
  apart at the top of that seam, whose margin is 6 mm.
- **A renamed size's old PDF stays, with no message.** Press e and P, rename 1500 g to `1.5 kg`, change
  the pattern and press P. size-1500-g.pdf is still there with the old pattern, among the new files.
- **A file's name can give the wrong size.** `2½ lb` is written as size-2-lb.pdf, and `≤1 kg` as
  size-1-kg.pdf. A size called `2 lb` is then refused, as having the same name.
- **Sizes can't be told apart on the pages if their names aren't Latin-1.** The pieces of both `小` and
  `中` are labeled "?", with no warning.
- **The base size is never found to be inside out.** Draw 0 0, 100 0, 100 10 and 0 10, and grade corners 3
  and 4 by `0 6`. 500 g is rightly refused. Press B on it: now it prints, and the three sound sizes are
  refused.

## 2027-01-09, a second review, at d34396e
The code is the same as above, so those three bugs still stand. I looked where that review didn't: the
lettering on the pages, bands, folds, grading, redo, odd numbers, keys sent all at once, a copy in
`earlier` opened as a garment, and an `earlier` or a PDF that can't be written. I had no PDF viewer
either, so I drew the pages with a throwaway renderer, giving each letter its width in Helvetica.

I also printed 23,796 random pieces, with folds, seams and bands among them, and none gave a panic. By a
separate measure, every seam's notch and join mark was in its place, and no cutting line passed a fold
by more than NOTES.md allows. Away from folds, the margins were whole to 0.5 mm at the places measured,
except on 32 pieces with a tiny, tight curve. Its corners were 21 mm apart in one, and under 10 in the rest.

### Bugs, worst first
**4. On a narrow band that's sewn to one edge, the name and size are printed over the other labels.**
- Input: press e, and draw Cuff, with the corners 0 0, 140 0, 140 14 and 0 14. Put its edge 3-4 on a fold,
  sew its edge 1-2 to Sleeve 1-2, set the percent to 160, and press P.
- Right answer: each label can be read. README.md says "No label covers another on straight bands that
  are 140 mm long and 12 to 30 mm wide", and a band's run may be one edge. There's room on either side.
- What it did: in all four sizes, "Cuff" is on top of "PLACE ON FOLD", and the size is on top of the seam's
  label. In 1500 g that's "F · 6 mm · 160% · 5.6 mm too long!", and the size runs into the 5.6. The
  piece's name and size are hard to make out, and once it's cut out nothing else gives them.
- With no fold, the name covers that edge's margin. With the name Band, labels overlapped at widths of 12,
  14, 15, 16 and 18 mm, and not from 19 up. With two edges in the run, the same cuff has no overlap. An
  unsewn tie of 200 by 10 overlaps too.

**5. A sound size is refused as "inside out" if grading swings a short edge past a right angle.**
- Input: draw Body, with the corners 0 0, 100 0, 100 50, 110 54, 110 100 and 0 100. Grade corners 4 and 5
  by `8 0`, and press P.
- Right answer: all four sizes print. In 500 g those corners are at 94 54 and 94 100, so the side steps in
  where it stepped out. The outline doesn't touch itself, isn't mirrored, and no edge has shrunk to
  nothing on the way. None of NOTES.md's reasons not to print is true of it.
- What it did: "500 g wasn't printed. Body: grading has turned it inside out." The very same outline prints
  if it's drawn as a new piece, or if 1000 g is made the base, which moves no corner.

### For the owner to decide
I saw each of these, and each could hurt. None is in the list above.
- **A narrow slit that's one curved edge is printed with no cutting line in it.** Draw 0 0, 40 0, 50 0,
  90 0, 90 100 and 0 100, curve 2-3 with `0 20 0 20`, and sew it to a strip that's 33 long. Every size
  prints, labeled "A · 6 mm", though the slit is 10 mm wide. README.md names this gap.
- **Discarding a sketch throws away what redo held.** Draw Hat, and press u. Start another piece, place
  three corners, and press Esc. Now r brings back only the sketch, and Hat is gone for good. With two
  corners placed, r brings back Hat.
- **Removing a corner can end a fold, or move it, with no message.** After e, x on Front's corner 6 leaves
  it with no fold, and it prints as half a front. On corner 1, x makes the slant from the neck to the side
  seam the fold. Taking notches off is announced, and this isn't.
- **Pairing drops an edge's own margin, with no message.** After e, sew Sleeve 1-2 to Back 1-2, and unpair
  them. The sleeve's 10 mm hem is now 6 mm.
- **Splitting a curve reshapes it in the other sizes.** Draw 0 0, 100 0, 100 100, 70 100, 30 100 and 0 100.
  Grade corner 2 by `10 0`, 3 by `10 10` and 4 by `8 10`, curve 4-5 with `20 -60 -20 -60`, and press i on
  it. In 500 g the line moves by up to 3.9 mm. On the gown it's about 0.1 mm. No rule mentions this.
- **A sketch is lost without a word at Ctrl-C,** however many corners it has, though the help says "Your
  work is saved as you go".
- **`1,200` is accepted as 1.2 mm,** by someone who means 1200.
- **The pages of an earlier copy don't name the garment.** Those from `gown/earlier/1` are headed "1".
