// Outlines that a record has more than once.
import server/scenarios { CommandResult, run_command, write_file }
import /src/helpers { block, outline, patch, rectangle, survey_file }
import /src/main { square, whole, with_tool, write_survey }

test "an outline that's stored twice is reported, and its ground is in doubt" with scenarios {
  with_tool(() => {
    write_survey(2049, whole(40), [patch(1, [square(), square(), rectangle(30, 10, 2, 2)])])
    write_survey(2050, whole(40), [
      patch(1, [square()]),
      patch(2, [rectangle(30, 10, 2, 2)]),
      patch(3, [rectangle(20, 25, 1, 1)]),
      patch(4, [outline(20, 10, "SEENSNWW")]),
    ])
    expect run_command("report 2049.bpo 2050.bpo") == CommandResult {
      exit_code: 1,
      stdout: """
        Survey 2049, the first
        Damaged: 4 cells (0 new, 0 lasting, 4 undated)
        patch  area  new  lasting  undated  islands  since    ancestry
           #1     4    0        0        4  0        2049 #1  first seen
        Problem: patch 1: outline 2, from (10, 10), repeats outline 1
        The old reader and writer agree.

        Survey 2050, compared with 2049
        Damaged: 107 cells (2 new, 4 lasting, 101 undated)
        patch  area  new  lasting  undated  islands  since    ancestry
           #1   100    0        0      100  0        2050 #1  first seen
           #2     4    0        4        0  0        2049 #1  continues #1 (4 shared)
           #3     1    1        0        0  0        2050 #3  new outbreak
           #4     2    1        0        1  0        2050 #4  first seen
        The old reader and writer agree.

        """,
    }
  })
}

test "a block's repeated outline puts its ground in doubt too" with scenarios {
  with_tool(() => {
    ground = block(1, [rectangle(0, 0, 40, 40), square(), square()])
    write_file("2049.bpo", survey_file(2049, [ground]))
    write_survey(2050, whole(40), [patch(1, [square()]), patch(2, [rectangle(30, 10, 2, 2)])])
    expect run_command("report 2049.bpo 2050.bpo") == CommandResult {
      exit_code: 1,
      stdout: """
        Survey 2049, the first
        Damaged: 0 cells (0 new, 0 lasting, 0 undated)
        Problem: block 1: outline 3, from (10, 10), repeats outline 2
        The old reader and writer agree.

        Survey 2050, compared with 2049
        Damaged: 104 cells (4 new, 0 lasting, 100 undated)
        patch  area  new  lasting  undated  islands  since    ancestry
           #1   100    0        0      100  0        2050 #1  first seen
           #2     4    4        0        0  0        2050 #2  new outbreak
        The old reader and writer agree.

        """,
    }
  })
}

test "each repeat names the first copy, unless its record is left out" with scenarios {
  with_tool(() => {
    small = rectangle(30, 10, 2, 2)
    write_survey(2049, whole(40), [
      patch(1, [small, rectangle(2, 2, 1, 1), small, small]),
      patch(2, [square(), square()]),
      patch(3, [outline(5, 30, "SS"), outline(5, 30, "SS")]),
      patch(4, [rectangle(2, 2, 1, 1)]),
    ])
    expect run_command("report 2049.bpo") == CommandResult {
      exit_code: 1,
      stdout: """
        Survey 2049, the first
        Damaged: 5 cells (0 new, 0 lasting, 5 undated)
        patch  area  new  lasting  undated  islands  since    ancestry
           #1     5    0        0        5  0        2049 #1  first seen
           #4     1    0        0        1  0        2049 #4  first seen
        Problem: patch 1: outline 3, from (30, 10), repeats outline 1
        Problem: patch 1: outline 4, from (30, 10), repeats outline 1
        Problem: patch 2: outline 2, from (10, 10), repeats outline 1
        Problem: patch 2 encloses no cells
        Problem: patch 3 is left out: outline 1, from (5, 30), doesn't close, but ends at (5, 32)
        Problem: patch 3 is left out: outline 2, from (5, 30), doesn't close, but ends at (5, 32)
        Problem: patches 1 and 4 overlap in 1 cell
        The old reader and writer agree.

        """,
    }
  })
}

test "a copy that starts elsewhere erases its ground, and isn't a repeat" with scenarios {
  with_tool(() => {
    write_survey(2049, whole(40), [
      patch(1, [outline(5, 5, "SENW"), outline(6, 6, "NWSE"), rectangle(9, 5, 1, 1)]),
    ])
    write_survey(2050, whole(40), [patch(1, [rectangle(5, 5, 1, 1)])])
    expect run_command("report 2049.bpo 2050.bpo") == CommandResult {
      stdout: """
        Survey 2049, the first
        Damaged: 1 cell (0 new, 0 lasting, 1 undated)
        patch  area  new  lasting  undated  islands  since    ancestry
           #1     1    0        0        1  0        2049 #1  first seen
        The old reader and writer agree.

        Survey 2050, compared with 2049
        Damaged: 1 cell (1 new, 0 lasting, 0 undated)
        patch  area  new  lasting  undated  islands  since    ancestry
           #1     1    1        0        0  0        2050 #1  new outbreak
        2049 #1 has no descendant. Cells found healthy: 1 of 1
        The old reader and writer agree.

        """,
    }
  })
}
