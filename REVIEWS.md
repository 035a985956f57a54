# Reviews

## 2027-01-08, at a8ad554
I found one bug, which is about speed, and no wrong figure, panic or lost data.

### Bug: `report` takes minutes on diagonal strips or scattered pieces
Both inputs are sound surveys of a few megabytes. The right answer is a report in seconds, as other
files of that size get. Each did finish, with exit code 0. Times are from `stet build`.

**Ground that was surveyed in diagonal flight strips.** There are 200 blocks. Block i, from 0 to 199,
starts at (150i, 0), and its steps are `"SE"*30000 + "E"*100 + "WN"*30000 + "W"*100`. There's one
patch, of 2 by 2 cells at (5, 0). The file is 6 MB.

| Input | Time |
|-|-|
| One such survey | **81 s** |
| Three years of it | **206 s** |
| One survey, with the same 200 outlines in a single block | 14 s |
| One survey, with strips of the same area that run due south | 3 s |

**Patches in scattered pieces.** There are 100 patches and no blocks. Patch i, from 0 to 99, has 3,000
rectangles. Rectangle k, from 0 to 2,999, is 20 cells wide and 21 high, with its north-west corner at
(3000 × (7k mod 20) + 30i, 20k). The file is 9 MB, and takes **171 s**. With rectangles that are 20
high, it takes 6.5 s.

README.md's Limits warns of three seconds for a record that spans the grid. But it also says that
"scattered pieces cost little", and a reader wouldn't expect minutes from either input.

### For the owner to decide
Each of these follows README.md or NOTES.md as written, but could mislead or hinder a forester.
1. **A badly cut outline makes old damage look healed, and then new.** A 10 by 10 patch in a surveyed
   block is whole in 2022 and 2024, but only its west side is stored in 2023. The open outline is
   reported. Yet 2023 says `Cells found healthy: 90 of 100`, and 2024 says `90 new, 10 lasting`.
   README.md names the second effect, but not the first.
2. **With a reach, a hidden patch can be dated from a younger neighbour.** A 100-cell patch is mapped
   in 2022, hidden for two years and mapped again in 2025. A small patch from 2023 lies 2 cells from
   it in 2024, and is gone in 2025. With `--reach 2`, all 100 cells are lasting, but the row reads
   `near #2`, since `2023 #2`, and the report adds `2024 #2 moved on to #1`. Should it be "seen again"?
3. **A cell that was healthy in 2022, hidden in 2023 and damaged in 2024 is undated.** This is the open
   question in NOTES.md. I agree that SPEC.md rules out calling it new.
4. **After a missing year, a patch "continues" however much it grew.** One that went from 1 cell in
   2022 to 100 in 2024, on ground that was healthy in 2022, reads `continues #1 (1 shared)`.
5. **Overlaps can bury the report.** A 57 KB file with 3,000 patches on one spot gives 4.5 million lines.

### What I tried that held up
- 4,000 random series of up to 12 surveys, against a separate Python model, comparing every line's
  words and the exit code. They had clouds, missing years, islands, touching corners, overlaps, and
  open, off-grid and self-crossing outlines, at each edge of the grid, with a reach and without.
- A survey cut short at every byte, which was always refused, and with each bit flipped, which never
  gave a panic or a disagreement with the old code.
- Two surveys in one file, the same one twice, a link, `trace` piped into `report`, empty and missing
  files, a folder, odd file names, and a reach or a year that's out of range.
- Text maps with CR LF or a byte-order mark, and of 65,535 and 65,536 cells each way.
- A patch as large as the grid for two years, with a reach of 200 (7 s); 40 cloudy surveys of 19,600
  patches, with a reach of 20 (35 s); 499 nested rings (1 s); a speckled map of 10,000 by 10,000
  (8 s); and a chequerboard of 6,000 by 6,000 (30 s and 3 GB).

## 2027-01-08, second review, at 3504430
The code is the same, so the bug above is still open. I looked where that review didn't, and found one
more bug, also about speed. No input gave a wrong figure, a panic or lost data.

### Bug: `report --reach 200` takes minutes on a heavily damaged forest
Each input is three sound surveys, from 2022 to 2024, of 5 or 6 MB each. The reach is allowed, and the
same files take 9 seconds without it, so the right answer is a report in seconds. Each run did finish,
with exit code 0. Times are from `stet release`, with nothing else running.

| Input | No reach | `--reach 20` | `--reach 200` |
|-|-|-|-|
| Squares | 9 s | 37 s, and 2.2 GB | **220 s** |
| Speckle | 9 s | 20 s | **116 s** |

**Squares.** Survey k, from 0 to 2, has one block of 40,100 by 25,100 cells at (0, 0). Patch i, from 0
to 99,999, is 30 by 30, with its north-west corner at (100 × (i mod 400) + 33k, 100 × (i div 400)).

**Speckle.** Each survey is a text map of 3,000 by 3,000, put through `trace`. Each cell is `1` with a
chance of 0.3, drawn afresh each year, and otherwise `.`. That's one patch on 0.2% of the grid, and the
answer is just that every healthy cell is at risk.

README.md gives 20 to 30 seconds for "three surveys of 100,000 small patches" at this reach. It doesn't
say how small, or warn that larger or speckled patches take minutes.

### For the owner to decide
These follow the documents as written, and go on from the list above.

6. **An outline that's stored twice erases its ground, with no warning.** All of a 100 by 100 block is
   surveyed. In 2022, patch 1 has a 10 by 10 outline at (10, 10) twice, and a 2 by 2 one at (30, 10).
   Its area is 4, there's no problem line, and the exit code is 0. If the large square is a patch of
   its own in 2023, it's a `new outbreak` of 100 new cells. Should a repeated outline be a problem?
7. **A patch that encloses no cells puts no ground in doubt.** That square is mapped in 2022 and 2024,
   but in 2023 its outline has no steps. That's listed as a problem, yet 2023 says `Cells found
   healthy: 100 of 100`, and 2024 says `new outbreak`, even with a reach. A *block* that encloses no
   cells isn't listed at all, though next year's damage there is all undated.
8. **A strip of cloud makes a split, and then a merge.** The square never changes, but columns 14 and
   15 aren't surveyed in 2023, so it's mapped as two patches. Both read `split from #1`, and in 2024
   it's `merged from #1 (40 shared), #2 (40 shared)`. Nothing says that the gap was never seen.
9. **A hidden patch is said to have "moved on".** The square is wholly hidden in 2023, and a new cell
   is found at (21, 10). With `--reach 2`, the report says `2022 #1 moved on to #1. Cells found
   healthy: 0 of 100`. Only that 0 hints that the old patch may still be there.
10. **README.md leaves out two ways to stop.** A copy of the program won't start without the folder
    `beetle.foreign`, though its message says what to do. And if the C code's process is killed
    during a run, `report` panics with exit code 101, which isn't in the table, and prints no report.

### What I tried that held up
- 600 random series of up to 40 surveys on 420 by 420 cells, against a new Python model, comparing
  every line's words and the exit code. About half had a reach of 199 or 200. They lay in the grid's
  corners, edges and middle, with years near 0 and 65,535, and patch numbers up to 4,294,967,295.
- 150 records up to the grid's full width, which the old reader fills in several bands.
- A patch with a million islands (3 s); 100,000 patches that merge into one and split again (7 s);
  two surveys of 100,000 open outlines (2 s); and two of 360,000 blocks (84 MB, 30 s and 2.9 GB).
- A survey replaced and rewritten during 300 runs. Each run refused it or gave one version's total.
- Odd spellings and places of `--reach`; maps with a lone CR, tabs, spaces or bytes that aren't UTF-8;
  closed standard streams, an empty environment, and the program run through a link.
- README.md's build command and its two reports of examples/, in a fresh clone.
