# Notes

## Rules that always hold
1. A patch's area is its exact count of cells, with healthy islands excluded.
2. Ground that wasn't surveyed last year is never called newly damaged. So a cell that was healthy
   when last seen, but hidden last year, is undated.
3. Ground that was surveyed and healthy last year, and is damaged now, is always called newly damaged.
4. An outline that fails to close is reported, and contributes no area.
5. A patch's parents are exactly those patches of the survey before that share a cell with it.
   Touching at a corner or along an edge isn't enough.
6. The command fills the same cells as the old reader, and the old writer's outlines of those cells
   read back unchanged. If not, it says so.
7. With a reach, a patch is never called a new outbreak if last year's damage, or ground not known to
   be healthy then, lay within reach of it.
8. With a reach, a patch with no parent and no lasting cell gets the nearest source within reach,
   whenever there is one. No other patch has a source.
9. A reach changes no area, island, parent, problem or count of new, lasting or undated cells. Without
   one, the report has nothing about sources, reach or risk.
10. A damaged cell is lasting exactly when it was also damaged in the latest earlier survey that saw
    it, however long ago. A survey saw the cells that it shows as damaged or as healthy.
11. A cell that the survey before saw is dated by that survey alone.
12. New, lasting and undated cells add up to the area, for each patch and each survey.
13. A repeated outline is always reported, unless its record is left out, and the ground that it puts
    in doubt is never called healthy.
14. With a reach or without, a patch with a lasting cell and no parent is "seen again". Its `since`
    is itself.
15. A patch has only "moved on" if some of it was found healthy.

## Other rules
- The old C code defines the file format, in legacy/outline.h.
- If any one of a patch's outlines is bad, the whole patch is left out. The rectangle around each of
  its outlines, and one cell beyond, is in doubt, which counts as not surveyed.
- Ground that a repeat puts in doubt isn't healthy even if another block covers it. A patch's cells
  there still count as damaged. An outline with no steps can repeat too.
- After a missing year, patches are matched with the latest survey before it, but nothing is called new.
- A patch is whatever one record's outlines enclose, even if it's in several pieces or touches
  another patch. Its number means nothing from one year to the next.
- A patch's cells that touch at a corner form a wall. So healthy ground that meets the outside only
  at a corner is an island, and two islands that meet at a corner are two.
- An island is the healthy ground in one of a patch's holes, even if another patch cuts it in two.
  Cells that are damaged, in doubt or not surveyed don't count, and a hole with no others is no island.
  So a survey with no blocks lists no islands.
- An outline may touch, cross or retrace itself. One with no steps is closed, and encloses nothing.
- A block with a bad outline is left out whole, so its ground wasn't surveyed.
- Cells where two patches overlap count in each one's area, and once in the survey's total.
- A patch counts as damage even where it lies outside its own year's surveyed blocks.
- Without a reach, a patch with no parent and no lasting cell is a "new outbreak" if all its cells are
  new, and else "first seen".
- A patch with one parent is "split from" it if the parent has another child, and else "spread from"
  it if it has new cells, or "continues". With several it's "merged from" them, or "split and merged"
  if one of them has another child.
- Patches, and each one's parents, are listed in their file's order, and not by number.
- Ancestry doesn't skip a survey. If a patch was left out or not surveyed in one, its line restarts.
- Of two earliest ancestors from the same year, the one with the lower number is named.
- Two surveys of the same year are refused, as is a file that's damaged or repeats a record's number.
- In a text map, the ground beyond the end of a short line wasn't surveyed.

With `--reach N`, where N is a whole number from 1 to 200:
- Giving the option twice is refused.
- Distance is the straight line between cells' centres, and between patches it's that of their closest
  cells. "Within reach" is at most N, exactly. It's the same N after a missing year.
- A patch with no parent is "near" its source, even if it's undated. Exact distances choose the source,
  and a tie goes to the lower number. The distance that's shown is rounded up. A patch with no cells
  neither is a source nor has one.
- Direction runs between the middles of the smallest rectangles around the source and the patch. It's
  N, S, E or W if the move that way is more than twice the move across, and else NE, NW, SE or SW.
  If the middles coincide there's none.
- A patch takes its source's `since`, and passes it on. A source makes nothing a split or a merge.
- The line for a source with no child lists its patches in the table's order. One with a child gets no line.
- A patch that's all new, with no parent and no source, is a "new outbreak" if every cell of the grid
  within reach was surveyed and healthy last year, and else "source unknown".
- "New within reach" counts the new cells within reach of last year's damage, and is only printed if
  the survey before is from the previous year.
- "At risk" counts this survey's healthy cells within reach of its damage, islands included, each once.
