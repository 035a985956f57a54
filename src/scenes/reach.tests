// What `--reach` adds: sources, outbreaks and the forest at risk.
import server/scenarios { CommandResult, run_command, write_file }
import /src/helpers { outline, patch, rectangle }
import /src/main { whole, with_tool, write_survey }
import /src/maps

test "a front is followed from year to year" with scenarios {
  with_tool(() => {
    write_survey(2049, whole(20), [patch(1, [rectangle(2, 2, 3, 3)])])
    write_survey(2050, whole(20), [
      patch(1, [rectangle(5, 2, 1, 3)]),
      patch(2, [rectangle(1, 1, 1, 1)]),
    ])
    write_survey(2051, whole(20), [patch(3, [rectangle(5, 2, 2, 3)])])
    expect run_command("report --reach 1 2049.bpo 2050.bpo 2051.bpo") == CommandResult {
      stdout: """
        Survey 2049, the first
        Damaged: 9 cells (0 new, 0 lasting, 9 undated)
        At risk: 12 cells
        patch  area  new  lasting  undated  islands  since    ancestry
           #1     9    0        0        9  0        2049 #1  first seen
        The old reader and writer agree.

        Survey 2050, compared with 2049
        Damaged: 4 cells (4 new, 0 lasting, 0 undated)
        New within reach: 3 of 4
        At risk: 12 cells
        patch  area  new  lasting  undated  islands  since    ancestry
           #1     3    3        0        0  0        2049 #1  near #1 (1 cell E)
           #2     1    1        0        0  0        2050 #2  new outbreak
        2049 #1 moved on to #1. Cells found healthy: 9 of 9
        The old reader and writer agree.

        Survey 2051, compared with 2050
        Damaged: 6 cells (3 new, 3 lasting, 0 undated)
        New within reach: 3 of 3
        At risk: 10 cells
        patch  area  new  lasting  undated  islands  since    ancestry
           #3     6    3        3        0  0        2049 #1  spread from #1 (3 shared)
        2050 #2 has no descendant. Cells found healthy: 1 of 1
        The old reader and writer agree.

        """,
    }
  })
}

test "a source moves on to its patches in the table's order" with scenarios {
  with_tool(() => {
    write_survey(2049, whole(20), [patch(1, [rectangle(6, 6, 1, 1)])])
    write_survey(2050, whole(20), [
      patch(3, [rectangle(9, 10, 2, 1)]),
      patch(1, [rectangle(6, 12, 1, 1)]),
      patch(2, [rectangle(5, 5, 1, 1)]),
    ])
    expect run_command("report --reach 5 2049.bpo 2050.bpo") == CommandResult {
      stdout: """
        Survey 2049, the first
        Damaged: 1 cell (0 new, 0 lasting, 1 undated)
        At risk: 80 cells
        patch  area  new  lasting  undated  islands  since    ancestry
           #1     1    0        0        1  0        2049 #1  first seen
        The old reader and writer agree.

        Survey 2050, compared with 2049
        Damaged: 4 cells (4 new, 0 lasting, 0 undated)
        New within reach: 2 of 4
        At risk: 179 cells
        patch  area  new  lasting  undated  islands  since    ancestry
           #3     2    2        0        0  0        2049 #1  near #1 (5 cells SE)
           #1     1    1        0        0  0        2050 #1  new outbreak
           #2     1    1        0        0  0        2049 #1  near #1 (2 cells NW)
        2049 #1 moved on to #3, #2. Cells found healthy: 1 of 1
        The old reader and writer agree.

        """,
    }
  })
}

test "the nearest patch is the source, and then the one with the lower number" with scenarios {
  with_tool(() => {
    write_survey(2049, whole(20), [
      patch(7, [rectangle(3, 3, 1, 1)]),
      patch(4, [rectangle(7, 3, 1, 1)]),
      patch(1, [rectangle(3, 12, 1, 1)]),
      patch(9, [rectangle(7, 13, 1, 1)]),
    ])
    write_survey(2050, whole(20), [
      patch(1, [rectangle(5, 3, 1, 1)]),
      patch(2, [rectangle(5, 13, 1, 1)]),
    ])
    expect run_command("report --reach 3 2049.bpo 2050.bpo") == CommandResult {
      stdout: """
        Survey 2049, the first
        Damaged: 4 cells (0 new, 0 lasting, 4 undated)
        At risk: 99 cells
        patch  area  new  lasting  undated  islands  since    ancestry
           #7     1    0        0        1  0        2049 #7  first seen
           #4     1    0        0        1  0        2049 #4  first seen
           #1     1    0        0        1  0        2049 #1  first seen
           #9     1    0        0        1  0        2049 #9  first seen
        The old reader and writer agree.

        Survey 2050, compared with 2049
        Damaged: 2 cells (2 new, 0 lasting, 0 undated)
        New within reach: 2 of 2
        At risk: 56 cells
        patch  area  new  lasting  undated  islands  since    ancestry
           #1     1    1        0        0  0        2049 #4  near #4 (2 cells W)
           #2     1    1        0        0  0        2049 #9  near #9 (2 cells W)
        2049 #7 has no descendant. Cells found healthy: 1 of 1
        2049 #4 moved on to #1. Cells found healthy: 1 of 1
        2049 #1 has no descendant. Cells found healthy: 1 of 1
        2049 #9 moved on to #2. Cells found healthy: 1 of 1
        The old reader and writer agree.

        """,
    }
  })
}

test "sources are found after a missing year, and may have no direction" with scenarios {
  with_tool(() => {
    write_survey(2049, whole(20), [
      patch(1, [rectangle(2, 2, 3, 3)]),
      patch(2, [rectangle(12, 12, 2, 2)]),
    ])
    write_survey(2051, whole(20), [
      patch(1, [rectangle(2, 2, 1, 3)]),
      patch(2, [rectangle(6, 4, 1, 1)]),
      patch(3, [rectangle(11, 11, 4, 4), rectangle(12, 12, 2, 2)]),
      patch(4, [rectangle(8, 3, 1, 1)]),
    ])
    expect run_command("report --reach 2 2049.bpo 2051.bpo") == CommandResult {
      stdout: """
        Survey 2049, the first
        Damaged: 13 cells (0 new, 0 lasting, 13 undated)
        At risk: 48 cells
        patch  area  new  lasting  undated  islands  since    ancestry
           #1     9    0        0        9  0        2049 #1  first seen
           #2     4    0        0        4  0        2049 #2  first seen
        The old reader and writer agree.

        Survey 2051, compared with 2049 (none from 2050, so nothing is called new)
        Damaged: 17 cells (0 new, 3 lasting, 14 undated)
        At risk: 79 cells
        patch  area  new  lasting  undated  islands      since    ancestry
           #1     3    0        3        0  0            2049 #1  continues #1 (3 shared)
           #2     1    0        0        1  0            2049 #1  near #1 (2 cells E)
           #3    12    0        0       12  1 (4 cells)  2049 #2  near #2 (1 cell)
           #4     1    0        0        1  0            2051 #4  first seen
        2049 #2 moved on to #3. Cells found healthy: 4 of 4
        The old reader and writer agree.

        """,
    }
  })
}

test "a patch lies due north or south only if it moved over twice as far that way" with scenarios {
  with_tool(() => {
    write_survey(2049, whole(6), [patch(1, [rectangle(2, 2, 1, 1)])])
    write_survey(2050, whole(6), [
      patch(1, [rectangle(2, 0, 1, 1)]),
      patch(2, [rectangle(2, 5, 1, 1)]),
      patch(3, [rectangle(1, 4, 1, 1)]),
    ])
    expect run_command("report --reach 200 2049.bpo 2050.bpo") == CommandResult {
      stdout: """
        Survey 2049, the first
        Damaged: 1 cell (0 new, 0 lasting, 1 undated)
        At risk: 35 cells
        patch  area  new  lasting  undated  islands  since    ancestry
           #1     1    0        0        1  0        2049 #1  first seen
        The old reader and writer agree.

        Survey 2050, compared with 2049
        Damaged: 3 cells (3 new, 0 lasting, 0 undated)
        New within reach: 3 of 3
        At risk: 33 cells
        patch  area  new  lasting  undated  islands  since    ancestry
           #1     1    1        0        0  0        2049 #1  near #1 (2 cells N)
           #2     1    1        0        0  0        2049 #1  near #1 (3 cells S)
           #3     1    1        0        0  0        2049 #1  near #1 (3 cells SW)
        2049 #1 moved on to #1, #2, #3. Cells found healthy: 1 of 1
        The old reader and writer agree.

        """,
    }
  })
}

test "an outbreak needs all within reach to have been surveyed, as far as the grid goes"
    with scenarios {
  with_tool(() => {
    write_survey(2049, whole(10), [patch(1, [rectangle(9, 9, 1, 1)])])
    write_survey(2050, whole(20), [
      patch(1, [rectangle(0, 0, 1, 1)]),
      patch(2, [rectangle(8, 2, 1, 1)]),
      patch(3, [rectangle(7, 4, 1, 1)]),
      patch(4, [rectangle(11, 9, 1, 1)]),
      patch(5, [rectangle(15, 15, 1, 1)]),
    ])
    expect run_command("report --reach 2 2049.bpo 2050.bpo") == CommandResult {
      stdout: """
        Survey 2049, the first
        Damaged: 1 cell (0 new, 0 lasting, 1 undated)
        At risk: 5 cells
        patch  area  new  lasting  undated  islands  since    ancestry
           #1     1    0        0        1  0        2049 #1  first seen
        The old reader and writer agree.

        Survey 2050, compared with 2049
        Damaged: 5 cells (3 new, 0 lasting, 2 undated)
        New within reach: 0 of 3
        At risk: 49 cells
        patch  area  new  lasting  undated  islands  since    ancestry
           #1     1    1        0        0  0        2050 #1  new outbreak
           #2     1    1        0        0  0        2050 #2  source unknown
           #3     1    1        0        0  0        2050 #3  new outbreak
           #4     1    0        0        1  0        2049 #1  near #1 (2 cells E)
           #5     1    0        0        1  0        2050 #5  first seen
        2049 #1 moved on to #4. Cells found healthy: 1 of 1
        The old reader and writer agree.

        """,
    }
  })
}

test "ground in doubt within reach leaves the source unknown" with scenarios {
  with_tool(() => {
    write_survey(2049, whole(20), [patch(1, [outline(5, 5, "SSEENNW")])])
    write_survey(2050, whole(20), [
      patch(1, [rectangle(9, 5, 1, 1)]),
      patch(2, [rectangle(10, 7, 1, 1)]),
    ])
    expect run_command("report --reach 2 2049.bpo 2050.bpo") == CommandResult {
      exit_code: 1,
      stdout: """
        Survey 2049, the first
        Damaged: 0 cells (0 new, 0 lasting, 0 undated)
        At risk: 0 cells
        Problem: patch 1 is left out: outline 1, from (5, 5), doesn't close, but ends at (6, 5)
        The old reader and writer agree.

        Survey 2050, compared with 2049
        Damaged: 2 cells (2 new, 0 lasting, 0 undated)
        New within reach: 0 of 2
        At risk: 20 cells
        patch  area  new  lasting  undated  islands  since    ancestry
           #1     1    1        0        0  0        2050 #1  source unknown
           #2     1    1        0        0  0        2050 #2  new outbreak
        The old reader and writer agree.

        """,
    }
  })
}

test "an island is at risk, and new cells are only counted a year on" with scenarios {
  with_tool(() => {
    write_file("a", maps.trace(2023, "111?..\n1.1?..\n111?..\n"))
    write_file("b", maps.trace(2024, "111...\n111111\n111...\n"))
    write_file("c", maps.trace(2026, "1\n"))
    expect run_command("report --reach 1 a b c") == CommandResult {
      stdout: """
        Survey 2023, the first
        Damaged: 8 cells (0 new, 0 lasting, 8 undated)
        At risk: 1 cell
        patch  area  new  lasting  undated  islands     since    ancestry
           #1     8    0        0        8  1 (1 cell)  2023 #1  first seen
        The old reader and writer agree.

        Survey 2024, compared with 2023
        Damaged: 12 cells (3 new, 8 lasting, 1 undated)
        New within reach: 1 of 3
        At risk: 6 cells
        patch  area  new  lasting  undated  islands  since    ancestry
           #1    12    3        8        1  0        2023 #1  spread from #1 (8 shared)
        The old reader and writer agree.

        Survey 2026, compared with 2024 (none from 2025, so nothing is called new)
        Damaged: 1 cell (0 new, 1 lasting, 0 undated)
        At risk: 0 cells
        patch  area  new  lasting  undated  islands  since    ancestry
           #1     1    0        1        0  0        2023 #1  continues #1 (1 shared)
        The old reader and writer agree.

        """,
    }
  })
}
