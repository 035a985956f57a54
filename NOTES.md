# Notes

## Open questions
- **What is the file format?** SPEC.md gives none, and asks for the older C code to be written
  here. So that code defines it, in legacy/outline.h. Real files would have to be checked against it.
- **What if only one of a patch's outlines fails to close?** An open outline could be the patch's
  edge or an island's, so the rest can't give an exact area. The whole patch is left out.
- **Where was a patch that was left out?** Nobody knows. The rectangle around each of its outlines,
  and one cell beyond, is treated as not surveyed. If the real patch reached further than that, its
  cells there can still be called new the next year: if only the west side of a 10 by 10 patch was
  stored, 90 of its cells are. The alternative is to doubt the whole block, and lose its real new damage.
- **What if a year is missing?** "Last year" is taken at its word. After a gap, patches are matched
  with the latest survey before it, but nothing is called newly damaged.
- **Is a hole healthy if it's outside the surveyed blocks?** It's taken as unknown, so a survey with no
  blocks lists no islands. If tracing a hole counts as surveying it, it should be an island, and damage
  there next year should be new. The patch's area is the same either way.
- **Should every pair of overlapping patches be listed?** Each is, so a faulty file with 3,000 patches on
  one spot gives 4.5 million lines and takes 630 MB, and ten times as many would exhaust most machines.
  One line for each patch would avoid that, but wouldn't name all that it overlaps.

## Rules that always hold
1. A patch's area is its exact count of cells, with healthy islands excluded.
2. Ground that wasn't surveyed last year is never called newly damaged.
3. Ground that was surveyed and healthy last year, and is damaged now, is always called newly damaged.
4. An outline that fails to close is reported, and contributes no area.
5. A patch descends from exactly those patches of the survey before that share a cell with it.
   Touching at a corner or along an edge isn't enough.
6. The command fills the same cells as the old reader, and the old writer's outlines of those cells
   read back unchanged. If not, it says so.

## Other rules
- A patch is whatever one record's outlines enclose, even if it's in several pieces or touches
  another patch. Its number means nothing from one year to the next.
- A patch's cells that touch at a corner form a wall. So healthy ground that meets the outside only
  at a corner is an island, and two islands that meet at a corner are two.
- An island is the healthy ground in one of a patch's holes, even if another patch cuts it in two.
  Cells that are damaged, in doubt or not surveyed don't count, and a hole with no others is no island.
- An outline may touch, cross or retrace itself. One with no steps is closed, and encloses nothing.
- A block with a bad outline is left out whole, so its ground wasn't surveyed.
- Cells where two patches overlap count in each one's area, and once in the survey's total.
- A patch counts as damage even where it lies outside its own year's surveyed blocks.
- A patch with no parent is a "new outbreak" if all its cells are new, and else "first seen". With
  one parent it's "split from" it if the parent has another child, and else "spread from" it if it
  has new cells, or "continues". With several it's "merged from" them, or "split and merged" if one
  of them has another child.
- Patches, and each one's parents, are listed in their file's order, and not by number.
- Ancestry doesn't skip a survey. If a patch was left out or not surveyed in one, its line restarts.
- Of two earliest ancestors from the same year, the one with the lower number is named.
- Two surveys of the same year are refused, as is a file that's damaged or repeats a record's number.
- In a text map, the ground beyond the end of a short line wasn't surveyed.
