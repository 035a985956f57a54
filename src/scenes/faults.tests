// Bad outlines, empty patches and overlaps, which the report lists as problems.
import server/scenarios { CommandResult, run_command, write_file }
import /src/helpers { block, outline, patch, rectangle, survey_file }
import /src/main { whole, with_tool, write_survey }

test "each problem is reported, and the rest of the survey still counts" with scenarios {
  with_tool(() => {
    write_file("a", survey_file(2024, [
      block(1, [outline(0, 0, "S")]),
      patch(1, [rectangle(0, 0, 3, 3), outline(1, 1, "SEN"), outline(0, 0, "NESW")]),
      patch(2, []),
      patch(3, [rectangle(5, 5, 2, 2)]),
      patch(4, [rectangle(6, 6, 2, 2)]),
    ]))
    expect run_command("report a") == CommandResult {
      exit_code: 1,
      stdout: """
        Survey 2024, the first
        Damaged: 7 cells (0 new, 0 lasting, 7 undated)
        patch  area  new  lasting  undated  islands  since    ancestry
           #3     4    0        0        4  0        2024 #3  first seen
           #4     4    0        0        4  0        2024 #4  first seen
        Problem: block 1 is left out: outline 1, from (0, 0), doesn't close, but ends at (0, 1)
        Problem: patch 1 is left out: outline 2, from (1, 1), doesn't close, but ends at (2, 1)
        Problem: patch 1 is left out: outline 3, from (0, 0), leaves the grid at step 1
        Problem: patch 2 encloses no cells
        Problem: patches 3 and 4 overlap in 1 cell
        The old reader and writer agree.

        """,
    }
  })
}

test "an open outline is reported, whichever survey it's in" with scenarios {
  faulty = each(u16(2022), 2023, 2024)
  with_tool(() => {
    for year in [u16(2022), 2023, 2024] {
      steps = if year == faulty { "SEN" } else { "SENW" }
      write_file("{year}", survey_file(year, [patch(1, [outline(0, 0, steps)])]))
    }

    ran = run_command("report 2022 2023 2024")
    expect ran.exit_code == 1 and ran.stdout.count("doesn't close") == 1
  })
}

test "a bad outline leaves next year's damage undated, but an empty record doesn't" with scenarios {
  with_tool(() => {
    write_survey(2049, whole(10), [
      block(2, [rectangle(20, 0, 4, 4), outline(21, 1, "SEN")]),
      block(3, []),
      patch(1, [outline(0, 0, "NESW")]),
      patch(2, [outline(6, 6, "")]),
    ])
    write_survey(2050, whole(40), [
      patch(1, [rectangle(0, 0, 3, 1)]),
      patch(2, [rectangle(6, 6, 1, 1)]),
      patch(3, [rectangle(20, 0, 4, 4)]),
    ])
    expect run_command("report 2049.bpo 2050.bpo") == CommandResult {
      exit_code: 1,
      stdout: """
        Survey 2049, the first
        Damaged: 0 cells (0 new, 0 lasting, 0 undated)
        Problem: block 2 is left out: outline 2, from (21, 1), doesn't close, but ends at (22, 1)
        Problem: patch 1 is left out: outline 1, from (0, 0), leaves the grid at step 1
        Problem: patch 2 encloses no cells
        The old reader and writer agree.

        Survey 2050, compared with 2049
        Damaged: 20 cells (2 new, 0 lasting, 18 undated)
        patch  area  new  lasting  undated  islands  since    ancestry
           #1     3    1        0        2  0        2050 #1  first seen
           #2     1    1        0        0  0        2050 #2  new outbreak
           #3    16    0        0       16  0        2050 #3  first seen
        The old reader and writer agree.

        """,
    }
  })
}
