# Notes

## Open questions
- **What is the file format?** SPEC.md gives none, and asks for the older C code to be written
  here. So that code defines it, in legacy/outline.h. Real files would have to be checked against it.
- **What if only one of a patch's outlines fails to close?** An open outline could be the patch's
  edge or an island's, so the rest can't give an exact area. The whole patch is left out.
- **Where was a patch that was left out?** Nobody knows. The rectangle around each of its outlines,
  and one cell beyond, is treated as not surveyed. If the real patch reached further than that, its
  cells there can still be called new the next year.
- **What if a year is missing?** "Last year" is taken at its word. After a gap, patches are matched
  with the latest survey before it, but nothing is called newly damaged.

## Rules that always hold
1. A patch's area is its exact count of cells, with healthy islands excluded.
2. Ground that wasn't surveyed last year is never called newly damaged.
3. Ground that was surveyed and healthy last year, and is damaged now, is always called newly damaged.
4. An outline that fails to close is reported, and contributes no area.
5. A patch descends from exactly those patches of the survey before that share a cell with it.
   Touching at a corner or along an edge isn't enough.
6. The command fills the same cells as the old reader, and the old writer's outlines of those cells
   read back unchanged. If not, it says so.
