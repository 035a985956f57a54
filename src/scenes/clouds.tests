// Looking back past surveys that didn't see the ground, without a reach and then with one.
import server/scenarios { CommandResult, run_command }
import /src/helpers { outline, patch, rectangle }
import /src/main { east_half, square, whole, with_tool, write_survey }

test "a patch that a cloud hid is seen again" with scenarios {
  with_tool(() => {
    write_survey(2049, whole(20), [patch(1, [rectangle(2, 2, 3, 3)])])
    write_survey(2050, east_half(20), [])
    write_survey(2051, whole(20), [
      patch(4, [rectangle(2, 2, 3, 3)]),
      patch(5, [rectangle(15, 15, 1, 1)]),
    ])
    expect run_command("report 2049.bpo 2050.bpo 2051.bpo") == CommandResult {
      stdout: """
        Survey 2049, the first
        Damaged: 9 cells (0 new, 0 lasting, 9 undated)
        patch  area  new  lasting  undated  islands  since    ancestry
           #1     9    0        0        9  0        2049 #1  first seen
        The old reader and writer agree.

        Survey 2050, compared with 2049
        Damaged: 0 cells (0 new, 0 lasting, 0 undated)
        2049 #1 has no descendant. Cells found healthy: 0 of 9
        The old reader and writer agree.

        Survey 2051, compared with 2050
        Damaged: 10 cells (1 new, 9 lasting, 0 undated)
        patch  area  new  lasting  undated  islands  since    ancestry
           #4     9    0        9        0  0        2051 #4  seen again
           #5     1    1        0        0  0        2051 #5  new outbreak
        The old reader and writer agree.

        """,
    }
  })
}

test "a half-hidden patch is dated cell by cell" with scenarios {
  with_tool(() => {
    write_survey(2049, whole(20), [patch(1, [rectangle(8, 2, 4, 2)])])
    write_survey(2050, east_half(20), [patch(1, [rectangle(10, 2, 2, 2)])])
    write_survey(2051, whole(20), [patch(1, [rectangle(8, 2, 5, 2)])])
    expect run_command("report 2049.bpo 2050.bpo 2051.bpo") == CommandResult {
      stdout: """
        Survey 2049, the first
        Damaged: 8 cells (0 new, 0 lasting, 8 undated)
        patch  area  new  lasting  undated  islands  since    ancestry
           #1     8    0        0        8  0        2049 #1  first seen
        The old reader and writer agree.

        Survey 2050, compared with 2049
        Damaged: 4 cells (0 new, 4 lasting, 0 undated)
        patch  area  new  lasting  undated  islands  since    ancestry
           #1     4    0        4        0  0        2049 #1  continues #1 (4 shared)
        The old reader and writer agree.

        Survey 2051, compared with 2050
        Damaged: 10 cells (2 new, 8 lasting, 0 undated)
        patch  area  new  lasting  undated  islands  since    ancestry
           #1    10    2        8        0  0        2049 #1  spread from #1 (4 shared)
        The old reader and writer agree.

        """,
    }
  })
}

test "ground in doubt is looked past too" with scenarios {
  with_tool(() => {
    write_survey(2049, whole(20), [patch(1, [rectangle(5, 5, 2, 2)])])
    write_survey(2050, whole(20), [patch(1, [outline(5, 5, "SSEENNW")])])
    write_survey(2051, whole(20), [patch(1, [rectangle(5, 5, 2, 2)])])
    expect run_command("report 2049.bpo 2050.bpo 2051.bpo") == CommandResult {
      exit_code: 1,
      stdout: """
        Survey 2049, the first
        Damaged: 4 cells (0 new, 0 lasting, 4 undated)
        patch  area  new  lasting  undated  islands  since    ancestry
           #1     4    0        0        4  0        2049 #1  first seen
        The old reader and writer agree.

        Survey 2050, compared with 2049
        Damaged: 0 cells (0 new, 0 lasting, 0 undated)
        2049 #1 has no descendant. Cells found healthy: 0 of 4
        Problem: patch 1 is left out: outline 1, from (5, 5), doesn't close, but ends at (6, 5)
        The old reader and writer agree.

        Survey 2051, compared with 2050
        Damaged: 4 cells (0 new, 4 lasting, 0 undated)
        patch  area  new  lasting  undated  islands  since    ancestry
           #1     4    0        4        0  0        2051 #1  seen again
        The old reader and writer agree.

        """,
    }
  })
}

test "looking back goes past several surveys and missing years" with scenarios {
  with_tool(() => {
    write_survey(2049, rectangle(0, 0, 5, 20), [patch(1, [rectangle(2, 2, 3, 3)])])
    write_survey(2050, east_half(20), [])
    write_survey(2051, east_half(20), [])
    write_survey(2054, whole(20), [
      patch(1, [rectangle(2, 2, 4, 3)]),
      patch(2, [rectangle(7, 12, 2, 1)]),
    ])
    expect run_command("report 2054.bpo 2049.bpo 2051.bpo 2050.bpo") == CommandResult {
      stdout: """
        Survey 2049, the first
        Damaged: 9 cells (0 new, 0 lasting, 9 undated)
        patch  area  new  lasting  undated  islands  since    ancestry
           #1     9    0        0        9  0        2049 #1  first seen
        The old reader and writer agree.

        Survey 2050, compared with 2049
        Damaged: 0 cells (0 new, 0 lasting, 0 undated)
        2049 #1 has no descendant. Cells found healthy: 0 of 9
        The old reader and writer agree.

        Survey 2051, compared with 2050
        Damaged: 0 cells (0 new, 0 lasting, 0 undated)
        The old reader and writer agree.

        Survey 2054, compared with 2051 (none from 2053, so nothing is called new)
        Damaged: 14 cells (0 new, 9 lasting, 5 undated)
        patch  area  new  lasting  undated  islands  since    ancestry
           #1    12    0        9        3  0        2054 #1  seen again
           #2     2    0        0        2  0        2054 #2  first seen
        The old reader and writer agree.

        """,
    }
  })
}

test "a patch that's seen again may be partly new" with scenarios {
  with_tool(() => {
    write_survey(2049, whole(20), [patch(1, [rectangle(7, 2, 4, 2)])])
    write_survey(2050, east_half(20), [])
    write_survey(2051, whole(20), [patch(1, [rectangle(7, 2, 4, 2)])])
    expect run_command("report 2049.bpo 2050.bpo 2051.bpo") == CommandResult {
      stdout: """
        Survey 2049, the first
        Damaged: 8 cells (0 new, 0 lasting, 8 undated)
        patch  area  new  lasting  undated  islands  since    ancestry
           #1     8    0        0        8  0        2049 #1  first seen
        The old reader and writer agree.

        Survey 2050, compared with 2049
        Damaged: 0 cells (0 new, 0 lasting, 0 undated)
        2049 #1 has no descendant. Cells found healthy: 2 of 8
        The old reader and writer agree.

        Survey 2051, compared with 2050
        Damaged: 8 cells (2 new, 6 lasting, 0 undated)
        patch  area  new  lasting  undated  islands  since    ancestry
           #1     8    2        6        0  0        2051 #1  seen again
        The old reader and writer agree.

        """,
    }
  })
}

test "a hidden patch is seen again, even within reach of another" with scenarios {
  with_tool(() => {
    write_survey(2049, whole(20), [
      patch(1, [rectangle(2, 2, 3, 3)]),
      patch(2, [rectangle(8, 10, 1, 1)]),
    ])
    write_survey(2050, east_half(20), [patch(7, [rectangle(10, 10, 1, 1)])])
    write_survey(2051, whole(20), [
      patch(1, [rectangle(2, 2, 3, 3)]),
      patch(2, [rectangle(8, 10, 1, 1)]),
    ])
    expect run_command("report --reach 2 2049.bpo 2050.bpo 2051.bpo") == CommandResult {
      stdout: """
        Survey 2049, the first
        Damaged: 10 cells (0 new, 0 lasting, 10 undated)
        At risk: 40 cells
        patch  area  new  lasting  undated  islands  since    ancestry
           #1     9    0        0        9  0        2049 #1  first seen
           #2     1    0        0        1  0        2049 #2  first seen
        The old reader and writer agree.

        Survey 2050, compared with 2049
        Damaged: 1 cell (1 new, 0 lasting, 0 undated)
        New within reach: 1 of 1
        At risk: 8 cells
        patch  area  new  lasting  undated  islands  since    ancestry
           #7     1    1        0        0  0        2049 #2  near #2 (2 cells E)
        2049 #1 has no descendant. Cells found healthy: 0 of 9
        2049 #2 wasn't seen, but lay near #7. Cells found healthy: 0 of 1
        The old reader and writer agree.

        Survey 2051, compared with 2050
        Damaged: 10 cells (0 new, 10 lasting, 0 undated)
        New within reach: 0 of 0
        At risk: 40 cells
        patch  area  new  lasting  undated  islands  since    ancestry
           #1     9    0        9        0  0        2051 #1  seen again
           #2     1    0        1        0  0        2051 #2  seen again
        2050 #7 has no descendant. Cells found healthy: 1 of 1
        The old reader and writer agree.

        """,
    }
  })
}

test "old damage doesn't come from a younger neighbour" with scenarios {
  with_tool(() => {
    write_survey(2049, whole(40), [patch(1, [square()])])
    write_survey(2050, east_half(40), [patch(2, [rectangle(25, 10, 1, 1)])])
    write_survey(2051, east_half(40), [patch(2, [outline(21, 10, "SEEESNEENWWWSNWW")])])
    write_survey(2052, whole(40), [patch(1, [square()])])
    expect run_command("report --reach 2 2049.bpo 2050.bpo 2051.bpo 2052.bpo") == CommandResult {
      stdout: """
        Survey 2049, the first
        Damaged: 100 cells (0 new, 0 lasting, 100 undated)
        At risk: 84 cells
        patch  area  new  lasting  undated  islands  since    ancestry
           #1   100    0        0      100  0        2049 #1  first seen
        The old reader and writer agree.

        Survey 2050, compared with 2049
        Damaged: 1 cell (1 new, 0 lasting, 0 undated)
        New within reach: 0 of 1
        At risk: 12 cells
        patch  area  new  lasting  undated  islands  since    ancestry
           #2     1    1        0        0  0        2050 #2  new outbreak
        2049 #1 has no descendant. Cells found healthy: 0 of 100
        The old reader and writer agree.

        Survey 2051, compared with 2050
        Damaged: 5 cells (4 new, 1 lasting, 0 undated)
        New within reach: 2 of 4
        At risk: 27 cells
        patch  area  new  lasting  undated  islands  since    ancestry
           #2     5    4        1        0  0        2050 #2  spread from #2 (1 shared)
        The old reader and writer agree.

        Survey 2052, compared with 2051
        Damaged: 100 cells (0 new, 100 lasting, 0 undated)
        New within reach: 0 of 0
        At risk: 84 cells
        patch  area  new  lasting  undated  islands  since    ancestry
           #1   100    0      100        0  0        2052 #1  seen again
        2051 #2 has no descendant. Cells found healthy: 5 of 5
        The old reader and writer agree.

        """,
    }
  })
}

test "one lasting cell is enough to rule out a source" with scenarios {
  with_tool(() => {
    write_survey(2049, whole(40), [patch(1, [rectangle(19, 10, 1, 1)])])
    write_survey(2050, east_half(40), [patch(2, [rectangle(23, 10, 1, 1)])])
    write_survey(2051, whole(40), [
      patch(1, [rectangle(19, 10, 3, 1)]),
      patch(2, [rectangle(25, 10, 1, 1)]),
    ])
    expect run_command("report --reach 2 2049.bpo 2050.bpo 2051.bpo") == CommandResult {
      stdout: """
        Survey 2049, the first
        Damaged: 1 cell (0 new, 0 lasting, 1 undated)
        At risk: 12 cells
        patch  area  new  lasting  undated  islands  since    ancestry
           #1     1    0        0        1  0        2049 #1  first seen
        The old reader and writer agree.

        Survey 2050, compared with 2049
        Damaged: 1 cell (1 new, 0 lasting, 0 undated)
        New within reach: 0 of 1
        At risk: 12 cells
        patch  area  new  lasting  undated  islands  since    ancestry
           #2     1    1        0        0  0        2050 #2  new outbreak
        2049 #1 has no descendant. Cells found healthy: 0 of 1
        The old reader and writer agree.

        Survey 2051, compared with 2050
        Damaged: 4 cells (3 new, 1 lasting, 0 undated)
        New within reach: 2 of 3
        At risk: 31 cells
        patch  area  new  lasting  undated  islands  since    ancestry
           #1     3    2        1        0  0        2051 #1  seen again
           #2     1    1        0        0  0        2050 #2  near #2 (2 cells E)
        2050 #2 moved on to #2. Cells found healthy: 1 of 1
        The old reader and writer agree.

        """,
    }
  })
}

test "a source that was wholly hidden hasn't moved on" with scenarios {
  with_tool(() => {
    write_survey(2049, whole(40), [
      patch(1, [square()]),
      patch(2, [rectangle(18, 30, 3, 1)]),
      patch(3, [rectangle(2, 2, 1, 1)]),
    ])
    write_survey(2050, east_half(40), [
      patch(5, [rectangle(21, 10, 1, 1)]),
      patch(4, [rectangle(21, 15, 1, 1)]),
      patch(6, [rectangle(22, 30, 1, 1)]),
    ])
    expect run_command("report --reach 2 2049.bpo 2050.bpo") == CommandResult {
      stdout: """
        Survey 2049, the first
        Damaged: 104 cells (0 new, 0 lasting, 104 undated)
        At risk: 116 cells
        patch  area  new  lasting  undated  islands  since    ancestry
           #1   100    0        0      100  0        2049 #1  first seen
           #2     3    0        0        3  0        2049 #2  first seen
           #3     1    0        0        1  0        2049 #3  first seen
        The old reader and writer agree.

        Survey 2050, compared with 2049
        Damaged: 3 cells (3 new, 0 lasting, 0 undated)
        New within reach: 3 of 3
        At risk: 34 cells
        patch  area  new  lasting  undated  islands  since    ancestry
           #5     1    1        0        0  0        2049 #1  near #1 (2 cells NE)
           #4     1    1        0        0  0        2049 #1  near #1 (2 cells E)
           #6     1    1        0        0  0        2049 #2  near #2 (2 cells E)
        2049 #1 wasn't seen, but lay near #5, #4. Cells found healthy: 0 of 100
        2049 #2 moved on to #6. Cells found healthy: 1 of 3
        2049 #3 has no descendant. Cells found healthy: 0 of 1
        The old reader and writer agree.

        """,
    }
  })
}
