// What the report says when the old code disagrees with the new.
import server/scenarios { CommandResult, run_command, write_file }
import /src/helpers { block, patch, rectangle, survey_file }
import /src/legacy { Legacy }
import /src/main { with_tool }

test "a disagreement with the old code has its own exit code" with scenarios {
  with_tool(() => {
    write_file("a", survey_file(2024, [block(1, [rectangle(0, 0, 1, 1)])]))
    Legacy.write.answer_next(survey_file(0, [block(1, [])]))
    expect run_command("report a") == CommandResult {
      exit_code: 4,
      stdout: """
        Survey 2024, the first
        Damaged: 0 cells (0 new, 0 lasting, 0 undated)
        Disagreement: the old writer traces other cells for block 1

        """,
    }
  })
}

test "a disagreement is listed under its own year, and outranks a problem" with scenarios {
  with_tool(() => {
    write_file("a", survey_file(2023, [patch(1, [])]))
    write_file("b", survey_file(2024, [block(1, [rectangle(0, 0, 1, 1)])]))
    Legacy.write.answer_next(survey_file(0, [block(1, [])]))
    expect run_command("report b a") == CommandResult {
      exit_code: 4,
      stdout: """
        Survey 2023, the first
        Damaged: 0 cells (0 new, 0 lasting, 0 undated)
        Problem: patch 1 encloses no cells
        The old reader and writer agree.

        Survey 2024, compared with 2023
        Damaged: 0 cells (0 new, 0 lasting, 0 undated)
        Disagreement: the old writer traces other cells for block 1

        """,
    }
  })
}
