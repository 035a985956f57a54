# Notes

## Rules that always hold
1. A patch's area is its exact count of cells, with healthy islands excluded.
2. A damaged cell is new exactly when it was surveyed and healthy last year. So ground that wasn't
   surveyed last year is never called newly damaged.
3. A damaged cell is lasting exactly when it was also damaged in the latest earlier survey that saw
   it, whether that's the survey before or one from long ago.
4. New, lasting and undated cells add up to the area, for each patch and each survey.
5. An outline that fails to close is reported, and contributes no area.
6. A repeated outline is always reported, unless its record is left out, and the ground that it puts
   in doubt is never called healthy.
7. A patch's parents are exactly those patches of the survey before that share a cell with it.
   Touching at a corner or along an edge isn't enough.
8. With a reach or without, a patch with a lasting cell and no parent is "seen again". Its `since`
   is itself.
9. With a reach, a patch with no parent and no lasting cell gets the nearest source within reach,
   whenever there is one. No other patch has a source.
10. With a reach, a patch is never called a new outbreak if last year's damage, or ground not known to
    be healthy then, lay within reach of it.
11. A patch has only "moved on" if some of it was found healthy.
12. The command fills the same cells as the old reader, and the old writer's outlines of those cells
    read back unchanged. If not, it says so.

## Other rules
Files and arguments:
- Two surveys of the same year are refused, as is a file that's damaged, or that gives two records of
  one kind the same number. So is giving `--reach` twice.
- In a text map, the ground beyond the end of a short line wasn't surveyed.

Cells and islands:
- A patch is whatever one record's outlines enclose, even if it's in several pieces or touches
  another patch. Its number means nothing from one year to the next.
- An outline may touch, cross or retrace itself. One with no steps is closed, encloses nothing, and
  can be a repeat.
- A patch counts as damage even where it lies outside its own year's blocks, or on ground in doubt.
- Cells where two patches overlap count in each one's area.
- A patch's cells that touch at a corner form a wall. So healthy ground that meets the outside only
  at a corner is an island, and two islands that meet at a corner are two.
- The healthy ground in one hole is one island, even if another patch cuts it in two.

Ancestry:
- After a missing year, patches are matched with the latest survey before it.
- Patches, each one's parents, and the patches on a source's line are listed in their file's order,
  and not by number.
- Of two earliest ancestors from the same year, the one with the lower number is named.

With `--reach N`:
- A distance of exactly N is within reach. It's the same N after a missing year.
- A patch with no cells neither is a source nor has one. A source makes nothing a split or a merge,
  and one that has a child gets no line.
- Direction runs between the middles of the smallest rectangles around the source and the patch. It's
  N, S, E or W if the move that way is more than twice the move across, and else NE, NW, SE or SW.
  If the middles coincide there's none.
