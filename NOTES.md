# Notes

## Rules that must always hold
1. Every step is one straight seam, and that seam is the whole border between the two pieces.
2. Every patch is sewn in exactly once, and I end up with one whole block.
3. The patches fill the block exactly: their areas add up to it, with no gap and no overlap.
4. Every pattern is a mirror image, even if it's turned or divided, so the block that I sew looks
   like the one that I drew.
5. I'm only told that there's no order when there really is none, and then I'm told which patches
   are the trouble.
6. A block that can be sewn on one paper is never divided into sections. Any other gets the fewest
   that it can have, unless quilt warns me.
7. Saving a page never destroys a file of mine that isn't a saved pattern.
8. On a section's picture, every patch has one label that I can read, and that leads me to that
   patch alone.
9. A section's sheets, taped together by their crosses if there are several, make its whole picture
   at true size, with every patch, seam allowance and label.
10. Every picture on a saved page fits the paper that I chose.
11. On every page, I can find each section's place in the block, by a label that I can read or by a
    line under the front view.
12. In any pattern that I get, each patch that I named with `--first` is number 1 in its section.
13. `--first` only changes the order within the sections where I named a patch. It never changes a
    section's letter, which patches it has, or the joining order.

## Other rules
- A design that needs half squares is drawn at twice the size.
- Sizes and coordinates go up to 1,000,000, which keeps the arithmetic exact.
- Each patch has a different name. A name can't contain `:`, `#` or a control character.
- A patch's corners may go round either way. Repeated points, and points in the middle of a side,
  are dropped. An outline that crosses or touches itself is a mistake in the drawing.
- A patch with an inside corner is a valid drawing that has no order, so it exits with 1.
- The search for the fewest sections stops after a fixed amount of work, and takes the best that it
  has found. That's only replaced by fewer sections: from an exact search if there are up to 60
  patches, and otherwise from rows, and then columns. The same drawing always gets the same pattern.
- The warning that the search stopped early only comes with exit 0, and isn't on the saved page. A
  block that's divided by its rows or columns still gets it.
- Whatever follows `--first` is a name, even if it begins with a dash, since a patch's name may.
- Of several problems, just the first of these is reported: a bad drawing, no order, the earliest
  `--first` that can't be used, the first section with too many sheets, and a refusal to overwrite.
- A patch that can only go on after sections are joined, such as a border, is a section by itself.
- Sections are lettered A to Z, and then AA, AB and so on.
- Points in a message about the drawing are as they were drawn, and aren't mirrored.
- When there's no order, nothing goes to standard output and no page is saved. The troublesome
  groups are those that are left when every possible straight line has been cut.
- Each troublesome group comes with the seam that would cross the fewest of its patches if it ran
  on, on the grid or not. Splitting those divides the group, but its parts may need more splits. If
  that needs a corner off the grid, the message says how much to enlarge the drawing, or that no
  size would do.
- A terminal sketch isn't at true size, and leaves out a number that doesn't fit in its patch.
- `--width` has at most three decimal places.
- A saved pattern is a file that begins with a page's first three lines, up to the title, byte for
  byte and with their line feeds.
- `--html` refuses a file that it can't read, even an empty one. The file that holds the drawing has
  a message of its own.
- A link counts as the file that it leads to. So does `/dev/stdout`, when output goes to a file.
- A picture is compared with the paper to a ten-thousandth of an inch, with its margins and moved
  labels. So one that's 7.251 inches wide doesn't fit upright on Letter.
- A divided picture has the fewest columns and rows that cover it, from its top left as printed. A
  sheet shows the printable area less half an inch for its caption, and the last ones end at the
  picture's edge.
- A sheet is left out if it shows no part of a patch, allowance, label or pointer. It's printed even
  if all that it shows is in an overlap. A label counts as wide as it would be in a wide font.
- A divided picture is turned only if that prints fewer sheets. If either way round has a grid of at
  most 100, both are tried, so the grid that's chosen may have more.
- There's a cross at each end of an overlap, so four sheets that meet share one. It steps aside for
  labels, and a little for seams and pointers. In a very short overlap, labels can push it to the
  other end. If they leave it no room at all, it's printed beneath them. A sheet shows every cross
  that fits on it.
- A divided section's heading and sewing order are on the piece of paper before its first sheet.
- A moved label is 7.2 points, and stands just outside the rectangle that holds its section. If there
  are too many for that, they stand farther out. A picture that grows for them may then be turned
  or divided.
- A pointer is straight, and never runs through a moved label. Where it can, it also avoids other
  labels and dots first, then other pointers, and then lying along a seam.
- A label's size is printed to a ten-thousandth of an inch, and that's what has to be 6 points.
- Only an enlarged front view says that it isn't for sewing on, in a line just above it.
- A longer label needs more room, so the numbers that `--first` gives can change which labels the
  front view has, and whether it's enlarged.
