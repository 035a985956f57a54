// The report on sound surveys with no reach: each patch's area, islands and ancestry.
import server/scenarios { CommandResult, run_command, write_file }
import /src/main { with_tool }
import /src/maps

test "surveys are reported in order of year" with scenarios {
  with_tool(() => {
    write_file("a", maps.trace(2023, "1.2.3?\n.....?\n.....?\n"))
    write_file("b", maps.trace(2024, "111..2\n1.1...\n111.3.\n"))
    write_file("c", maps.trace(2026, "1.2???\n1.2???\n"))
    expect run_command("report c a b") == CommandResult {
      stdout: """
        Survey 2023, the first
        Damaged: 3 cells (0 new, 0 lasting, 3 undated)
        patch  area  new  lasting  undated  islands  since    ancestry
           #1     1    0        0        1  0        2023 #1  first seen
           #2     1    0        0        1  0        2023 #2  first seen
           #3     1    0        0        1  0        2023 #3  first seen
        The old reader and writer agree.

        Survey 2024, compared with 2023
        Damaged: 10 cells (7 new, 2 lasting, 1 undated)
        patch  area  new  lasting  undated  islands     since    ancestry
           #1     8    6        2        0  1 (1 cell)  2023 #1  merged from #1 (1 shared), #2 (1 shared)
           #2     1    0        0        1  0           2024 #2  first seen
           #3     1    1        0        0  0           2024 #3  new outbreak
        2023 #3 has no descendant. Cells found healthy: 1 of 1
        The old reader and writer agree.

        Survey 2026, compared with 2024 (none from 2025, so nothing is called new)
        Damaged: 4 cells (0 new, 4 lasting, 0 undated)
        patch  area  new  lasting  undated  islands  since    ancestry
           #1     2    0        2        0  0        2023 #1  split from #1 (2 shared)
           #2     2    0        2        0  0        2023 #1  split from #1 (2 shared)
        2024 #2 has no descendant. Cells found healthy: 0 of 1
        2024 #3 has no descendant. Cells found healthy: 0 of 1
        The old reader and writer agree.

        """,
    }
  })
}
