# Beetle Patch Outline Reader
`beetle` is for foresters who map beetle-killed trees each year. It compares their surveys, and reports
how large each patch of dead trees is, how much of it is new, and which earlier patches it came from.

It takes over from an older C reader, which is in legacy/ with the writer that makes the survey files.
On every run, it checks its own reading against both of them.

## Running it
Build the program, which needs a C compiler. Then make two surveys from the maps in examples/, and
compare them:

    stet release -o out/beetle
    out/beetle trace 2023 examples/2023.txt > out/2023.bpo
    out/beetle trace 2024 examples/2024.txt > out/2024.bpo
    out/beetle report out/2023.bpo out/2024.bpo

`trace` has the old writer make a survey file from a text map, where `.` is healthy, `?` wasn't
surveyed, and 1 to 9 and A to Z are patches 1 to 35. `report` takes any number of surveys, in any
order. This one ends:

    Survey 2024, compared with 2023
    Damaged: 30 cells (13 new, 13 lasting, 4 undated)
    patch  area  new  lasting  undated  islands      since    ancestry
       #1    18   11        7        0  1 (3 cells)  2023 #1  merged from #1 (3 shared), #2 (4 shared)
       #2     3    0        3        0  0            2023 #3  split from #3 (3 shared)
       #3     4    1        3        0  0            2023 #3  split from #3 (3 shared)
       #4     1    1        0        0  0            2024 #4  new outbreak
       #5     4    0        0        4  0            2024 #5  first seen
    2023 #4 has no descendant. Cells found healthy: 1 of 1
    The old reader and writer agree.

To copy the program elsewhere, copy the folder `beetle.foreign` along with it. It won't start unless
that folder is beside it.

## What a survey holds
The forest is a grid of square *cells*. A survey file has a year and a list of numbered *records*. Each
record is either a *block* of ground that was surveyed, or a *patch* of damage.

A record is drawn with *outlines*, each of which is a starting point followed by steps north, south,
east and west. Its cells are those inside an odd number of its outlines, so one outline inside another
makes a hole. legacy/outline.h describes the file's bytes.

A cell is *damaged* if it's in a patch. It's *healthy* if it's in a block and in no patch, unless a
faulty outline nearby puts it *in doubt*, as "Problems in a survey" explains.

## Reading the report
The report has a section for each survey, with a row for each patch. A damaged cell is *new* if it was
surveyed and healthy last year, *lasting* if it was damaged when it was last seen, and otherwise
*undated*. `islands` counts the patch's holes that hold healthy ground, and gives the area of that ground.

A patch's *parents* are the patches of the survey before that share a cell with it, and it's their
*child*. `since` names its earliest ancestor. `ancestry` lists its parents, after one of these labels:

| Label | Meaning |
|-|-|
| `new outbreak` | It has no parent, and all of its cells are new. |
| `seen again` | It has no parent, and has a lasting cell. |
| `first seen` | It has no parent and no lasting cell, and some of its cells are undated. |
| `continues` | It's the only child of its only parent, and has no new cells. |
| `spread from` | It's the only child of its only parent, and has new cells. |
| `split from` | It has one parent, which has another child. |
| `merged from` | It has several parents, and is the only child of each. |
| `split and merged from` | It has several parents, and one of them has another child. |

The option `--reach` adds `near` and `source unknown`, as "Following a moving front" explains. Below the
rows, each patch of the survey before that has no child gets a line, which says how much of it was
found healthy.

## Problems in a survey
A survey with faulty records is still reported, with a line for each problem:

    Problem: patch 1 is left out: outline 2, from (1, 1), doesn't close, but ends at (2, 1)
    Problem: patch 2: outline 2, from (10, 10), repeats outline 1
    Problem: patch 3 encloses no cells
    Problem: patches 4 and 5 overlap in 1 cell

An outline is *bad* if it doesn't close, or leaves the grid. Its whole record is then *left out*, which
means that it has no cells. If that record is a patch, the rectangle around each of its outlines, and
one cell beyond, is in doubt, so none of that ground is called healthy.

An outline *repeats* an earlier one of its record if it has the same start and steps. Two copies cancel
each other, so each repeat is listed, and names the first copy. The record's cells stay as they are, but
the rectangle around that outline, and one cell beyond, is in doubt. A record that's left out has only
its bad outlines listed.

## Looking back past a cloud
A survey *saw* a cell if it shows it as damaged or as healthy. It didn't see other ground, whether
that's outside its blocks or in doubt. Where the survey before didn't see a cell that's damaged now,
`report` goes back to the latest earlier survey that did, however long ago. It always does this, cell
by cell, in each patch's row and in the `Damaged:` line.

| When it was last seen, the cell was | It's counted as |
|-|-|
| damaged, in any year | lasting |
| healthy, last year | new |
| healthy, before last year | undated |
| (no earlier survey saw it) | undated |

**Looking back never makes a cell new,** since the beetles may have come while the ground was hidden.

A patch with a lasting cell and no parent reads `seen again`. If one row of cells was
mapped as `111.?` in 2022, `.????` in 2023 and `11111` in 2024, the report ends:

    Survey 2024, compared with 2023
    Damaged: 5 cells (1 new, 2 lasting, 2 undated)
    patch  area  new  lasting  undated  islands  since    ancestry
       #1     5    1        2        2  0        2024 #1  seen again
    The old reader and writer agree.

Its `since` is still itself, because parents come from the survey before alone.

## Following a moving front
This year's patch often lies beside last year's and shares no cell with it. `--reach N` looks up to N
cells away. N is called the *reach*, and is a whole number from 1 to 200:

    out/beetle report --reach 2 out/2023.bpo out/2024.bpo

That report ends:

    Survey 2024, compared with 2023
    Damaged: 30 cells (13 new, 13 lasting, 4 undated)
    New within reach: 12 of 13
    At risk: 70 cells
    patch  area  new  lasting  undated  islands      since    ancestry
       #1    18   11        7        0  1 (3 cells)  2023 #1  merged from #1 (3 shared), #2 (4 shared)
       #2     3    0        3        0  0            2023 #3  split from #3 (3 shared)
       #3     4    1        3        0  0            2023 #3  split from #3 (3 shared)
       #4     1    1        0        0  0            2023 #3  near #3 (2 cells W)
       #5     4    0        0        4  0            2024 #5  first seen
    2023 #4 has no descendant. Cells found healthy: 1 of 1
    The old reader and writer agree.

Distance is the straight line between cells' centres, and between patches it's that of their closest
cells. So cells that share an edge are 1 apart, and cells that touch at a corner need a reach of 2.
- `near #3 (2 cells W)` names the *source* of a patch with no parent and no lasting cell: the nearest
  patch of the survey before that's within reach, with a tie going to the lower number. The distance is
  rounded up, and the direction is the way from the source to the patch, which takes its `since`.
  **A source is only the nearest candidate.** The beetles may have come from somewhere else.
- A source with no child is listed as in `2023 #4 moved on to #3, #2`, in place of "has no descendant".
  If this survey saw none of its cells, it may still be there, and reads `wasn't seen, but lay near #3, #2`.
- A patch that's all new, with no parent and no source, is a `new outbreak` only if every cell within
  reach was surveyed and healthy last year. Otherwise it's `source unknown`.
- `New within reach` counts the new cells within reach of last year's damage, out of all new cells.
  It's only printed if the survey before is from the previous year.
- `At risk` counts the healthy cells within reach of this survey's damage, islands included. That's
  the forest to inspect next.

A reach changes no area, island, parent or problem, and no count of new, lasting or undated cells.

## Exit codes
| Exit code | Meaning |
|-|-|
| 0 | All is well. |
| 1 | The report lists a problem: an outline that is open, off the grid or repeated, an empty patch, or an overlap. |
| 2 | A file or an argument can't be used. Nothing is reported. |
| 3 | The output couldn't be written. |
| 4 | The old code disagrees with the new. The report says where, and gives the new reader's figures. |
| 101 | The program panicked, as it does if the C code's process is killed. Nothing is reported. |
| 141 | The output went to a pipe that was closed early, as by `head`. There's no message. |

## Limits
- **A badly cut outline can make old damage look healthy, and then new.** Only the ground around what
  was stored is in doubt. If just the west side of a 10 by 10 patch was stored, 90 of its cells are
  found healthy that year, and are called new the next.
- **Only exact copies of an outline are noticed.** One that starts elsewhere or runs the other way still
  erases its ground, with no warning.
- **Enclosing no cells doesn't itself put ground in doubt.** If a patch's outline has lost all of its
  steps, that's listed as a problem, but its old ground is found healthy and can be a `new outbreak` the
  next year. A block that encloses no cells isn't listed for that at all.
- **After a missing year, a patch `continues` however much it grew.** Nothing is called new then, so
  nothing is said to have spread.
- **A strip of cloud can make a split, and then a merge.** A patch that's mapped as two, because its
  middle was hidden, reads `split from` that year and `merged from` the next. Nothing says that the gap
  wasn't seen.
- **Every overlapping pair of patches gets a line.** A faulty file with 3,000 patches on one spot gives
  4.5 million lines, and takes 630 MB.
- **A hundred or so records that each go round most of the grid take minutes.** In each row, the old
  reader visits every cell between an outline's two outer sides, even if the record is hollow. A block
  as large as the grid adds about 1.5 seconds, and 100 nested frames of nearly that size take 2 minutes.

Otherwise, the time mostly follows the length of the outlines. These times are from `stet build`, and
vary by a fifth or so from run to run.

| Input | No reach | `--reach 200` |
|-|-|-|
| One survey in 200 diagonal strips, each of 30,000 rows | 10 s | 10 s |
| One survey of 100 patches, each in 3,000 scattered pieces | 8 s | 9 s |
| Three surveys of 100,000 patches of 3 by 3 | 2 s | 3 s |
| Three surveys of 100,000 patches of 30 by 30 | 9 s | 14 s |
| Three maps of 3,000 by 3,000, with a random 30% damaged | 8 s | 10 s |

A series of 150 cloudy surveys of 1,600 patches each takes about 3 seconds, as do 65,536 surveys of
one patch. Looking back costs most when each survey covers ground that no other does.

## What's proved
These rules hold for any survey records, with any reach or none. They're about runs that finish, and
don't rule out a panic.

Only the last two rules are proved of what's printed. The others are proved of the calculation behind the
report (`history.follow`). Turning a file's bytes into records, accepting every good file, handing
the surveys and the reach to that calculation, and putting its answers into words are only tested.
- **Area.** A patch's cells are exactly those inside an odd number of its outlines, so an island's
  are excluded. Its area is the count of those cells. A survey's total counts each damaged cell once.
- **Bad outlines.** A patch or block is left out, and has no cells, exactly when one of its outlines
  fails to close or leaves the grid. A patch that's left out puts ground in doubt: the rectangle
  around each of its outlines, and one cell beyond. So does a repeated outline of a patch or block that
  isn't left out. No other ground is in doubt, and a survey's healthy ground has none that is.
- **New damage.** A cell is counted as new exactly when it's damaged now, the survey before is from
  the previous year, and in that file the cell lay in a surveyed block, in no patch, and outside the
  ground that's in doubt. A patch is only called a new outbreak if all of it is new.
- **Lasting damage.** A damaged cell is counted as lasting exactly when the latest earlier survey that
  saw it found it damaged. The cells that are neither new nor lasting are undated, so the three add
  up to the area, for each patch and each survey.
- **Seen again.** A patch is called that exactly when it has a lasting cell and no parent. Its `since`
  is then itself. No patch with a lasting cell is called first seen, or has a source.
- **Parents.** A patch's parents are exactly the patches of the survey before that share a cell with
  it, each with the count of those cells. A file that gives two patches the same number is refused.
  A patch is called "merged" or "split and merged" exactly when it lists several parents, and is only
  said to have spread if some of it is new.
- **Sources.** With a reach, a patch with no parent and no lasting cell has a source exactly when a
  patch of the survey before is within reach. The source is the nearest one by exact distance, with a
  tie going to the lower number. No other patch has a source, and just those with one are called near.
- **Moving on.** A patch's `Cells found healthy` is the exact count, and the words "moved on" are only
  chosen if that's above 0. Putting them on that patch's line is only tested.
- **Outbreaks.** With a reach, a patch that's all new, with no parent and no source, is called a new
  outbreak if every cell of the grid within reach was surveyed and healthy last year, and otherwise
  "source unknown". No other patch is called either. Without a reach, none is "source unknown".
- **Counts within reach.** The cells at risk, and the new cells within reach, are counted exactly.
  Without a reach there's neither count.
- **Open outlines are reported.** Unless `report` stops at a file that it can't use or output that it
  can't write, it reads every file, and what it prints names each open outline by its record, place
  and start, and says that it doesn't close. If there is one, the exit code isn't 0. Listing it under
  the right year is only tested, as is reporting a closed outline that leaves the grid.
- **Repeats are reported.** In the same way, it names each repeated outline of a record that isn't left
  out, with its first copy, and the exit code isn't 0. Their order, and listing no repeat that isn't
  one, are only tested.

## What's checked on every run
- The old reader fills the same cells, and the old writer's outlines of them read back unchanged. The
  reader is given each record in rectangles, which leave out ground that lies outside all of its outlines.
- The surveys are in order of year before they're compared.

## What's only tested
A plain model (src/model.tests) works on 7 by 7 cells. It's given random maps that the old writer
traced, and random files (src/sketches.tests) with bad or repeated outlines, overlapping patches,
several blocks and shuffled records, against each edge of the grid. The whole command is run on
those files too. Each is tried without a reach and with five. That covers:
- Parsing a file's bytes into records.
- Counting islands, naming the earliest ancestor, telling whether a parent split, listing no parent
  twice, and listing the patches that have no descendant.
- A source's direction, taking its `since`, listing its patches, and that a reach changes no
  island, split or problem.
- Finding and wording the problems other than open or repeated outlines, and listing none that isn't there.
- That each year's section gets that year's figures and problems.

Examples cover the rest: the report's wording and layout, refusals and the other exit codes, noticing
a disagreement with the old code, `trace`, and surveys as large as the grid. None of the C code is
proved. It runs in a sandbox.

## Where the code is
| In src/ | Its job |
|-|-|
| main | Reads the files and prints the report. |
| format, outlines, regions, surveys | Turn a file into sets of cells, which cells.stet defines. |
| history | Works out each year's findings, with ancestry, islands, sightings, sources and spread. |
| origins | Chooses each patch's label. |
| geometry/ | Measures distances and directions, for `--reach`. |
| problems, report | Put the findings into words. |
| crosscheck, maps | Call the old code, through legacy.stet, legacy.c and strips.c. |
| rules, specs/, proofs/ | State and prove claims, and never run. |
| scenes/ | Tests the whole command, by subject. The scripts in test/ try large inputs. |
