# Reviews

## 2027-01-08, after `--first`

**No bug was found in the program.** README.md had lost the start of its proved rule about which
patches to split. That's mended in the next commit.

### What was tried, on the built program
- The 24 given cases.
- 6,000 random blocks of up to about 40 patches, with any slope, partial seams, inside corners and
  coordinates near 1,000,000, against a model written for this review. It checked every seam, join,
  mirrored corner, sewing order and troublesome group, and the fewest sections up to 24 patches.
- About 15,800 runs of those with `--first` for one to three sections, with repeats. About 3,400 were
  rightly refused. The 12,400 pages, on all five papers, were read back for their order, true size,
  fit, allowances, labels and crosses.
- 12,000 drawings with a moved, added or shuffled corner, or a doubled patch. None crashed it.
- Following the advice to split, on 482 blocks of convex patches with no order. 470 ended in a
  pattern, and 12 in the message that no size would do.
- Names such as `--help`, `--`, `(place first)`, markup, accents, emoji and 5,000 letters, and which
  mistake is reported when there are several.
- `--html` onto the drawing, links, a page cut short, a folder, a pipe and devices. A drawing cut
  short, given twice or with Windows line ends, and quilt's own output as its input.
- The smallest and largest widths, and 11 blocks of about 10,000 patches. The slowest took 5 seconds.

There was no browser or printer, so nobody has yet seen a page printed.

### For the owner to decide
NOTES.md or README.md allows each of these, but they could hurt a quilter.

1. **`--first` can refuse a patch that shuffling the drawing puts first, with no more sections.**
   Here `--first p4` exits with 2, as "section B can't be sewn with straight seams if it begins with
   that patch". With the five patches listed in reverse, p4 is A1, and there are still two sections.
   That follows from the ticket, which keeps the sections, but the ticket also wanted to end such
   shuffling. The message doesn't say that other sections could work.

       block 3 3
       p0: 0,0 1,0 1,1 0,1
       p1: 0,1 1,1 1,3 0,3
       p2: 2,1 3,1 3,3 2,3
       p3: 1,1 2,1 2,3 1,3
       p4: 1,0 3,0 3,1 1,1

2. **Notes added to a saved page are lost without warning.** Save the house as p.html, add
   `<p>my notes` to its end, and run `quilt examples/goose.txt --html p.html`. It exits with 0, and
   the house and the notes are gone.
3. **A page that can't be followed gets no warning.** A strip one square wide in a block of 1,000
   is 0.006 inches wide at the default width, and is hidden by its 0.01-inch sewing lines. A
   6-inch log cabin with logs on two sides has 4 pairs of crossing pointers at 99 patches, and 4,686
   at 299.

## 2027-01-08, a second look at the same code

**No bug was found.** This review looked where the one above didn't.

### What was tried, on the built program
- The fewest sections in larger blocks: 510 grids of traditional units, of up to 960 patches, against
  an exact model written for this review. 74 got more sections than they need. See 4 below.
- 10,000 crazy blocks, diagonal bands, fans and grids on all five papers, half of them at widths
  close to needing another sheet. About 6,400 pages had a divided section. No sheet missed a patch,
  allowance, label or pointer, neighbors shared two crosses, and the crosses joined all of a section's
  sheets. Every label was whole on some sheet, and clear of the crosses and the other labels.
- 6,000 blocks of merged triangles, whose patches may have inside corners. 2,253 had no order. Their
  groups, inside corners, patches to split and enlargements all agreed with a model.
- 30,000 random outlines on a small grid, where many touch or double back on themselves. Just the
  bad ones were refused as outlines.
- The sketches of 4,000 blocks. Every number stood in its own patch.
- Every Unicode character that a name may have, through the table, the page and `--first`. All came
  back unchanged. Marks that set the direction of text are refused, like control characters.
- Saves that were killed, hit a limit on file size, or ran four at once. Each left a whole page.
  `--html` onto a hard link, `/dev/fd/3`, `/dev/stdin`, and a file made while the drawing was still
  being read. None of those was overwritten.
- Odd widths, paths and encodings, repeated options, and a full or closed standard output.
- 17 shuffled blocks of 2,000 to 40,000 patches. Those of up to about 10,000 took at most 11 seconds,
  and the slowest of all took 47.

There was still no browser or printer, so the labels' widths were estimated.

### For the owner to decide
README.md or an earlier ticket allows each of these. The three above are still open.

4. **A plain repeating design can get half again as many sections as it needs, with no warning.**
   README.md only says that of "a very intricate block". This border of 342 patches gets 116
   sections, in 0.2 seconds. Each of its 38 rows, given to quilt alone, gets 2, so 76 would do.

       awk 'function p(s,  c, n, i) { n = split(s, c, /[ ,]/); printf "p%d:", count++
           for (i = 1; i < n; i += 2) printf " %d,%d", x + c[i], y + c[i + 1]; print "" }
         BEGIN { print "block 4 76"; for (y = 0; y < 76; y += 4) for (x = 0; x < 4; x += 2) {
           p("0,0 1,0 1,1 0,1"); p("1,0 2,0 2,1 1,1"); p("0,1 1,1 1,2 0,2"); p("1,1 2,1 2,2 1,2")
           p("1,2 2,3 1,4 0,3"); p("0,2 1,2 0,3"); p("1,2 2,2 2,3"); p("2,3 2,4 1,4")
           p("0,3 1,4 0,4") } }' | tmp/main | head -n 1

   The smallest case seen has 180 patches: a checkerboard of plain squares and hourglasses, 6 across
   by 12 down, gets 38 sections where the model finds 36.
5. **The front view's labels can be too small to read, whatever the width.** That picture is always
   3 inches on its longer side. With 6 by 6 square-in-a-square units (180 patches) at `--width 12`,
   its smallest labels are 3.5 points, and with 10 by 10 they're 2.1. The page's joining order names
   no seams, so the front view is all that it has to show where each section goes.
