// The report on sound surveys with no reach: each patch's area, islands and ancestry.
import server/scenarios { CommandResult, run_command, write_file }
import /src/helpers { block, patch, rectangle, survey_file }
import /src/main { whole, with_tool, write_survey }
import /src/maps

test "surveys are reported in order of year" with scenarios {
  with_tool(() => {
    write_file("a", maps.trace(2023, "1.2.3?\n.....?\n.....?\n"))
    write_file("b", maps.trace(2024, "111..2\n1.1...\n111.3.\n"))
    write_file("c", maps.trace(2026, "1.2???\n1.2???\n"))
    expect run_command("report c a b") == CommandResult {
      stdout: """
        Survey 2023, the first
        Damaged: 3 cells (0 new, 0 lasting, 3 undated)
        patch  area  new  lasting  undated  islands  since    ancestry
           #1     1    0        0        1  0        2023 #1  first seen
           #2     1    0        0        1  0        2023 #2  first seen
           #3     1    0        0        1  0        2023 #3  first seen
        The old reader and writer agree.

        Survey 2024, compared with 2023
        Damaged: 10 cells (7 new, 2 lasting, 1 undated)
        patch  area  new  lasting  undated  islands     since    ancestry
           #1     8    6        2        0  1 (1 cell)  2023 #1  merged from #1 (1 shared), #2 (1 shared)
           #2     1    0        0        1  0           2024 #2  first seen
           #3     1    1        0        0  0           2024 #3  new outbreak
        2023 #3 has no descendant. Cells found healthy: 1 of 1
        The old reader and writer agree.

        Survey 2026, compared with 2024 (none from 2025, so nothing is called new)
        Damaged: 4 cells (0 new, 4 lasting, 0 undated)
        patch  area  new  lasting  undated  islands  since    ancestry
           #1     2    0        2        0  0        2023 #1  split from #1 (2 shared)
           #2     2    0        2        0  0        2023 #1  split from #1 (2 shared)
        2024 #2 has no descendant. Cells found healthy: 0 of 1
        2024 #3 has no descendant. Cells found healthy: 0 of 1
        The old reader and writer agree.

        """,
    }
  })
}

test "the earliest ancestor is passed on through splits and merges" with scenarios {
  with_tool(() => {
    write_survey(2049, whole(40), [patch(9, [rectangle(6, 2, 2, 1)])])
    write_survey(2050, whole(40), [
      patch(5, [rectangle(1, 2, 4, 1)]),
      patch(3, [rectangle(6, 2, 2, 1)]),
    ])
    write_survey(2051, whole(40), [
      patch(1, [rectangle(1, 2, 1, 1)]),
      patch(2, [rectangle(3, 2, 4, 1)]),
    ])
    write_survey(2052, whole(40), [patch(4, [rectangle(1, 2, 7, 1)])])
    expect run_command("report 2049.bpo 2050.bpo 2051.bpo 2052.bpo") == CommandResult {
      stdout: """
        Survey 2049, the first
        Damaged: 2 cells (0 new, 0 lasting, 2 undated)
        patch  area  new  lasting  undated  islands  since    ancestry
           #9     2    0        0        2  0        2049 #9  first seen
        The old reader and writer agree.

        Survey 2050, compared with 2049
        Damaged: 6 cells (4 new, 2 lasting, 0 undated)
        patch  area  new  lasting  undated  islands  since    ancestry
           #5     4    4        0        0  0        2050 #5  new outbreak
           #3     2    0        2        0  0        2049 #9  continues #9 (2 shared)
        The old reader and writer agree.

        Survey 2051, compared with 2050
        Damaged: 5 cells (1 new, 4 lasting, 0 undated)
        patch  area  new  lasting  undated  islands  since    ancestry
           #1     1    0        1        0  0        2050 #5  split from #5 (1 shared)
           #2     4    1        3        0  0        2049 #9  split and merged from #5 (2 shared), #3 (1 shared)
        The old reader and writer agree.

        Survey 2052, compared with 2051
        Damaged: 7 cells (2 new, 5 lasting, 0 undated)
        patch  area  new  lasting  undated  islands  since    ancestry
           #4     7    2        5        0  0        2049 #9  merged from #1 (1 shared), #2 (4 shared)
        The old reader and writer agree.

        """,
    }
  })
}

test "an island is the surveyed, healthy ground in one hole" with scenarios {
  with_tool(() => {
    write_file("2049.bpo", survey_file(2049, [
      block(1, [whole(40), rectangle(21, 11, 2, 2)]),
      patch(1, [
        rectangle(2, 1, 1, 1),
        rectangle(1, 2, 1, 1),
        rectangle(3, 2, 1, 1),
        rectangle(2, 3, 1, 1),
      ]),
      patch(2, [rectangle(10, 1, 4, 4), rectangle(11, 2, 1, 1), rectangle(12, 3, 1, 1)]),
      patch(3, [rectangle(10, 10, 4, 4), rectangle(11, 11, 2, 2)]),
      patch(4, [rectangle(11, 11, 1, 1), rectangle(12, 12, 1, 1)]),
      patch(5, [rectangle(20, 10, 4, 4), rectangle(21, 11, 2, 2)]),
    ]))
    expect run_command("report 2049.bpo") == CommandResult {
      stdout: """
        Survey 2049, the first
        Damaged: 44 cells (0 new, 0 lasting, 44 undated)
        patch  area  new  lasting  undated  islands      since    ancestry
           #1     4    0        0        4  1 (1 cell)   2049 #1  first seen
           #2    14    0        0       14  2 (2 cells)  2049 #2  first seen
           #3    12    0        0       12  1 (2 cells)  2049 #3  first seen
           #4     2    0        0        2  0            2049 #4  first seen
           #5    12    0        0       12  0            2049 #5  first seen
        The old reader and writer agree.

        """,
    }
  })
}
