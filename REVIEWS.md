# Reviews

## 2027-01-08, at a8ad554
I found one bug, which is about speed, and no wrong figure, panic or lost data.

### Bug: `report` takes minutes on diagonal strips or scattered pieces
Both inputs are sound surveys of a few megabytes. The right answer is a report in seconds, as other
files of that size get. Each did finish, with exit code 0. Times are from `stet build`.

**Ground that was surveyed in diagonal flight strips.** There are 200 blocks. Block i, from 0 to 199,
starts at (150i, 0), and its steps are `"SE"*30000 + "E"*100 + "WN"*30000 + "W"*100`. There's one
patch, of 2 by 2 cells at (5, 0). The file is 6 MB.

| Input | Time |
|-|-|
| One such survey | **81 s** |
| Three years of it | **206 s** |
| One survey, with the same 200 outlines in a single block | 14 s |
| One survey, with strips of the same area that run due south | 3 s |

**Patches in scattered pieces.** There are 100 patches and no blocks. Patch i, from 0 to 99, has 3,000
rectangles. Rectangle k, from 0 to 2,999, is 20 cells wide and 21 high, with its north-west corner at
(3000 × (7k mod 20) + 30i, 20k). The file is 9 MB, and takes **171 s**. With rectangles that are 20
high, it takes 6.5 s.

README.md's Limits warns of three seconds for a record that spans the grid. But it also says that
"scattered pieces cost little", and a reader wouldn't expect minutes from either input.

### For the owner to decide
Each of these follows README.md or NOTES.md as written, but could mislead or hinder a forester.
1. **A badly cut outline makes old damage look healed, and then new.** A 10 by 10 patch in a surveyed
   block is whole in 2022 and 2024, but only its west side is stored in 2023. The open outline is
   reported. Yet 2023 says `Cells found healthy: 90 of 100`, and 2024 says `90 new, 10 lasting`.
   README.md names the second effect, but not the first.
2. **With a reach, a hidden patch can be dated from a younger neighbour.** A 100-cell patch is mapped
   in 2022, hidden for two years and mapped again in 2025. A small patch from 2023 lies 2 cells from
   it in 2024, and is gone in 2025. With `--reach 2`, all 100 cells are lasting, but the row reads
   `near #2`, since `2023 #2`, and the report adds `2024 #2 moved on to #1`. Should it be "seen again"?
3. **A cell that was healthy in 2022, hidden in 2023 and damaged in 2024 is undated.** This is the open
   question in NOTES.md. I agree that SPEC.md rules out calling it new.
4. **After a missing year, a patch "continues" however much it grew.** One that went from 1 cell in
   2022 to 100 in 2024, on ground that was healthy in 2022, reads `continues #1 (1 shared)`.
5. **Overlaps can bury the report.** A 57 KB file with 3,000 patches on one spot gives 4.5 million lines.

### What I tried that held up
- 4,000 random series of up to 12 surveys, against a separate Python model, comparing every line's
  words and the exit code. They had clouds, missing years, islands, touching corners, overlaps, and
  open, off-grid and self-crossing outlines, at each edge of the grid, with a reach and without.
- A survey cut short at every byte, which was always refused, and with each bit flipped, which never
  gave a panic or a disagreement with the old code.
- Two surveys in one file, the same one twice, a link, `trace` piped into `report`, empty and missing
  files, a folder, odd file names, and a reach or a year that's out of range.
- Text maps with CR LF or a byte-order mark, and of 65,535 and 65,536 cells each way.
- A patch as large as the grid for two years, with a reach of 200 (7 s); 40 cloudy surveys of 19,600
  patches, with a reach of 20 (35 s); 499 nested rings (1 s); a speckled map of 10,000 by 10,000
  (8 s); and a chequerboard of 6,000 by 6,000 (30 s and 3 GB).
