# Notes

## Open questions about the spec
- **What is "the allowed amount"?** Each seam has its own, which starts at 2 mm. A difference of
  exactly that much is allowed. An eased seam, such as a sleeve cap, is given a larger one.
- **Does a mismatch stop a size from printing?** No. It's flagged on the screen and on the pages.
- **Can one edge be sewn to two others?** No. Split it with a corner, and pair each part.
- **What does "prints" mean?** It writes a PDF for each size, and doesn't talk to a printer.

## Rules that must always hold
1. If two edges that I paired differ by more than I allowed, along the stitching line, I'm told in
   every size where they do, and in no other.
2. Two edges that I paired have the same number of notches, and the notches meet when I sew.
3. An edge on a fold never gets a margin.
4. Every edge that I sew has its whole margin, and its partner has the same one.
5. Each corner moves from one size to the next by just what I set.
6. The pages, taped together, give every piece whole and at its true size.
7. I don't lose my pattern: not to a wrong key, a crash, or a file that can't be read.
