# Notes

## Open questions about the spec
- **What shape is a block?** The spec doesn't say. Here it's a rectangle.
- **May a corner fall between the lines of the graph paper?** Here it may not, so that all the
  geometry is exact. A design that needs half squares is drawn at twice the size.
- **Which patches are "troublesome"?** Here they're the groups that are left when every possible
  straight line has been cut, and that no line divides.

## Rules that must always hold
1. Every step is one straight seam, and that seam is the whole border between the two pieces.
2. Every patch is sewn in exactly once, and I end up with one whole block.
3. The patches fill the block exactly: their areas add up to it, with no gap and no overlap.
4. The patterns are mirror images, so the block that I sew looks like the one that I drew.
5. I'm only told that there's no order when there really is none, and then I'm told which patches
   are the trouble.
6. A block that can be sewn on one paper is never divided into sections.
