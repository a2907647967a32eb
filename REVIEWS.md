# Reviews

## 2027-01-08, after `--first`

**No bug was found in the program.** README.md had lost the start of its proved rule about which
patches to split. That's mended in the next commit.

### What was tried, on the built program
- The 24 given cases.
- 6,000 random blocks of up to about 40 patches, with any slope, partial seams, inside corners and
  coordinates near 1,000,000, against a model written for this review. It checked every seam, join,
  mirrored corner, sewing order and troublesome group, and the fewest sections up to 24 patches.
- About 15,800 runs of those with `--first` for one to three sections, with repeats. About 3,400 were
  rightly refused. The 12,400 pages, on all five papers, were read back for their order, true size,
  fit, allowances, labels and crosses.
- 12,000 drawings with a moved, added or shuffled corner, or a doubled patch. None crashed it.
- Following the advice to split, on 482 blocks of convex patches with no order. 470 ended in a
  pattern, and 12 in the message that no size would do.
- Names such as `--help`, `--`, `(place first)`, markup, accents, emoji and 5,000 letters, and which
  mistake is reported when there are several.
- `--html` onto the drawing, links, a page cut short, a folder, a pipe and devices. A drawing cut
  short, given twice or with Windows line ends, and quilt's own output as its input.
- The smallest and largest widths, and 11 blocks of about 10,000 patches. The slowest took 5 seconds.

There was no browser or printer, so nobody has yet seen a page printed.

### For the owner to decide
NOTES.md or README.md allows each of these, but they could hurt a quilter.

1. **`--first` can refuse a patch that shuffling the drawing puts first, with no more sections.**
   Here `--first p4` exits with 2, as "section B can't be sewn with straight seams if it begins with
   that patch". With the five patches listed in reverse, p4 is A1, and there are still two sections.
   That follows from the ticket, which keeps the sections, but the ticket also wanted to end such
   shuffling. The message doesn't say that other sections could work.

       block 3 3
       p0: 0,0 1,0 1,1 0,1
       p1: 0,1 1,1 1,3 0,3
       p2: 2,1 3,1 3,3 2,3
       p3: 1,1 2,1 2,3 1,3
       p4: 1,0 3,0 3,1 1,1

2. **Notes added to a saved page are lost without warning.** Save the house as p.html, add
   `<p>my notes` to its end, and run `quilt examples/goose.txt --html p.html`. It exits with 0, and
   the house and the notes are gone.
3. **A page that can't be followed gets no warning.** A strip one square wide in a block of 1,000
   is 0.006 inches wide at the default width, and is hidden by its 0.01-inch sewing lines. A
   6-inch log cabin with logs on two sides has 4 pairs of crossing pointers at 99 patches, and 4,686
   at 299.
