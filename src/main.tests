// These tests run the real main on a simulated machine.
import random
import server/scenarios { CommandResult, run_command, write_file }
import ./helpers { block, outline, patch, rectangle, survey_file }
import ./legacy { Legacy }
import ./model
import ./sketches

fn with_tool(scene: fn()) { scenarios.run(main, autostart: false, scene) }

fn refusal(message: Str) -> CommandResult {
  CommandResult { exit_code: 2, stderr: "beetle: {message}\n" }
}

test "trace refuses a map that is missing or wrong" with scenarios {
  with_tool(() => {
    expect run_command("trace 2024 map") == refusal("map: no such file or folder")
    write_file("map", "..\n.x\n")
    expect run_command("trace 2024 map")
      == refusal("map: line 2, column 2: expected ., ?, 1 to 9 or A to Z")
    expect run_command("trace 65536 map").exit_code == 2
  })
}

test "surveys are reported in order of year" with scenarios {
  with_tool(() => {
    write_file("a", maps.trace(2023, "1.2.3?\n.....?\n.....?\n"))
    write_file("b", maps.trace(2024, "111..2\n1.1...\n111.3.\n"))
    write_file("c", maps.trace(2026, "1.2???\n1.2???\n"))
    expect run_command("report c a b") == CommandResult {
      stdout: """
        Survey 2023, the first
        Damaged: 3 cells (0 new, 0 lasting, 3 undated)
        patch  area  new  lasting  undated  islands  since    ancestry
           #1     1    0        0        1  0        2023 #1  first seen
           #2     1    0        0        1  0        2023 #2  first seen
           #3     1    0        0        1  0        2023 #3  first seen
        The old reader and writer agree.

        Survey 2024, compared with 2023
        Damaged: 10 cells (7 new, 2 lasting, 1 undated)
        patch  area  new  lasting  undated  islands     since    ancestry
           #1     8    6        2        0  1 (1 cell)  2023 #1  merged from #1 (1 shared), #2 (1 shared)
           #2     1    0        0        1  0           2024 #2  first seen
           #3     1    1        0        0  0           2024 #3  new outbreak
        2023 #3 has no descendant. Cells found healthy: 1 of 1
        The old reader and writer agree.

        Survey 2026, compared with 2024 (none from 2025, so nothing is called new)
        Damaged: 4 cells (0 new, 4 lasting, 0 undated)
        patch  area  new  lasting  undated  islands  since    ancestry
           #1     2    0        2        0  0        2023 #1  split from #1 (2 shared)
           #2     2    0        2        0  0        2023 #1  split from #1 (2 shared)
        2024 #2 has no descendant. Cells found healthy: 0 of 1
        2024 #3 has no descendant. Cells found healthy: 0 of 1
        The old reader and writer agree.

        """,
    }
  })
}

test "each problem is reported, and the rest of the survey still counts" with scenarios {
  with_tool(() => {
    write_file("a", survey_file(2024, [
      block(1, [outline(0, 0, "S")]),
      patch(1, [rectangle(0, 0, 3, 3), outline(1, 1, "SEN"), outline(0, 0, "NESW")]),
      patch(2, []),
      patch(3, [rectangle(5, 5, 2, 2)]),
      patch(4, [rectangle(6, 6, 2, 2)]),
    ]))
    expect run_command("report a") == CommandResult {
      exit_code: 1,
      stdout: """
        Survey 2024, the first
        Damaged: 7 cells (0 new, 0 lasting, 7 undated)
        patch  area  new  lasting  undated  islands  since    ancestry
           #3     4    0        0        4  0        2024 #3  first seen
           #4     4    0        0        4  0        2024 #4  first seen
        Problem: block 1 is left out: outline 1, from (0, 0), doesn't close, but ends at (0, 1)
        Problem: patch 1 is left out: outline 2, from (1, 1), doesn't close, but ends at (2, 1)
        Problem: patch 1 is left out: outline 3, from (0, 0), leaves the grid at step 1
        Problem: patch 2 encloses no cells
        Problem: patches 3 and 4 overlap in 1 cell
        The old reader and writer agree.

        """,
    }
  })
}

test "any surveys, in any order, are reported as the model has them" (seed: u32) with scenarios {
  reach = each(model.reaches_to_try())
  option = if reach is some(limit) { "--reach {limit} " } else { "" }
  var rng = random.new(seed), names = List<Text>()
  series = copy sketches.draw_series(seed)[rng.below(4)..]
  with_tool(() => {
    for sketch in series {
      write_file("{sketch.year}", sketch.bytes())
      names.push("{sketch.year}")
    }

    rng.shuffle(edit names)
    ran = run_command("report {option}{names.join(" ")}")
    expect ran.exit_code == if series.all(sketch => sketch.problems().is_empty()) { 0 } else { 1 }
    sections = ran.stdout.split_text("\n\n")
    expect sections.size == series.size
    for at, year in model.follow(series.map(sketch => sketch.plain()), reach) {
      lines = sections[at].lines()
      expect lines.filter_map(line => line.strip_prefix("Problem: ")).sorted().join("\n")
        == series[at].problems().sorted().join("\n")

      // The examples above check how a section is worded.
      expect lines.filter(line => not line.starts_with("Problem: "))
        == report.section(year, [], []).lines()
    }
  })
}

test "an open outline is reported, whichever survey it's in" with scenarios {
  faulty = each(u16(2022), 2023, 2024)
  with_tool(() => {
    for year in [u16(2022), 2023, 2024] {
      steps = if year == faulty { "SEN" } else { "SENW" }
      write_file("{year}", survey_file(year, [patch(1, [outline(0, 0, steps)])]))
    }

    ran = run_command("report 2022 2023 2024")
    expect ran.exit_code == 1 and ran.stdout.count("doesn't close") == 1
  })
}

test "a disagreement with the old code has its own exit code" with scenarios {
  with_tool(() => {
    write_file("a", survey_file(2024, [block(1, [rectangle(0, 0, 1, 1)])]))
    Legacy.write.answer_next(survey_file(0, [block(1, [])]))
    expect run_command("report a") == CommandResult {
      exit_code: 4,
      stdout: """
        Survey 2024, the first
        Damaged: 0 cells (0 new, 0 lasting, 0 undated)
        Disagreement: the old writer traces other cells for block 1

        """,
    }
  })
}

test "a disagreement is listed under its own year, and outranks a problem" with scenarios {
  with_tool(() => {
    write_file("a", survey_file(2023, [patch(1, [])]))
    write_file("b", survey_file(2024, [block(1, [rectangle(0, 0, 1, 1)])]))
    Legacy.write.answer_next(survey_file(0, [block(1, [])]))
    expect run_command("report b a") == CommandResult {
      exit_code: 4,
      stdout: """
        Survey 2023, the first
        Damaged: 0 cells (0 new, 0 lasting, 0 undated)
        Problem: patch 1 encloses no cells
        The old reader and writer agree.

        Survey 2024, compared with 2023
        Damaged: 0 cells (0 new, 0 lasting, 0 undated)
        Disagreement: the old writer traces other cells for block 1

        """,
    }
  })
}

test "report prints nothing unless it can read every file" with scenarios {
  with_tool(() => {
    write_file("a", survey_file(2024, []))
    write_file("text", "11.\n")
    write_file("short", "BPO1")
    expect run_command("report a b") == refusal("b: no such file or folder")
    expect run_command("report a text") == refusal("text: it isn't a survey file")
    expect run_command("report a short") == refusal("short: the file is cut short")
    expect run_command("report a a") == refusal("a: it's a second survey for 2024")
    expect run_command("report").exit_code == 2
  })
}

test "a reach is a whole number from 1 to 200" with scenarios {
  reach = each("0", "201", "-1", "1.5", "2.0", "1e2", "0x10", "1_0", "two", "18446744073709551617")
  with_tool(() => {
    write_file("a", survey_file(2049, [patch(1, [rectangle(2, 2, 3, 3)])]))
    ran = run_command("report --reach {reach} a")
    expect ran.exit_code == 2 and ran.stdout == "" and ran.stderr.contains("reach")
    expect run_command("report a --reach").exit_code == 2
    expect run_command("report --reach {reach} --reach 5 a").exit_code == 2
  })
}

test "an island is at risk, and new cells are only counted a year on" with scenarios {
  with_tool(() => {
    write_file("a", maps.trace(2023, "111?..\n1.1?..\n111?..\n"))
    write_file("b", maps.trace(2024, "111...\n111111\n111...\n"))
    write_file("c", maps.trace(2026, "1\n"))
    expect run_command("report --reach 1 a b c") == CommandResult {
      stdout: """
        Survey 2023, the first
        Damaged: 8 cells (0 new, 0 lasting, 8 undated)
        At risk: 1 cell
        patch  area  new  lasting  undated  islands     since    ancestry
           #1     8    0        0        8  1 (1 cell)  2023 #1  first seen
        The old reader and writer agree.

        Survey 2024, compared with 2023
        Damaged: 12 cells (3 new, 8 lasting, 1 undated)
        New within reach: 1 of 3
        At risk: 6 cells
        patch  area  new  lasting  undated  islands  since    ancestry
           #1    12    3        8        1  0        2023 #1  spread from #1 (8 shared)
        The old reader and writer agree.

        Survey 2026, compared with 2024 (none from 2025, so nothing is called new)
        Damaged: 1 cell (0 new, 1 lasting, 0 undated)
        At risk: 0 cells
        patch  area  new  lasting  undated  islands  since    ancestry
           #1     1    0        1        0  0        2023 #1  continues #1 (1 shared)
        The old reader and writer agree.

        """,
    }
  })
}

// Writes YEAR.bpo, whose one block has the outline `ground`.
fn write_survey(year: u16, ground: List<u8>, patches: [List<u8>]) {
  write_file("{year}.bpo", survey_file(year, [block(1, [ground])] + patches))
}

// A square of forest in the north-west of the grid.
fn whole(side: u16) -> List<u8> { rectangle(0, 0, side, side) }

// What's left of that square when a cloud hides its west half.
fn east_half(side: u16) -> List<u8> { rectangle(side / 2, 0, side / 2, side) }

test "a front is followed from year to year" with scenarios {
  with_tool(() => {
    write_survey(2049, whole(20), [patch(1, [rectangle(2, 2, 3, 3)])])
    write_survey(2050, whole(20), [
      patch(1, [rectangle(5, 2, 1, 3)]),
      patch(2, [rectangle(1, 1, 1, 1)]),
    ])
    write_survey(2051, whole(20), [patch(3, [rectangle(5, 2, 2, 3)])])
    expect run_command("report --reach 1 2049.bpo 2050.bpo 2051.bpo") == CommandResult {
      stdout: """
        Survey 2049, the first
        Damaged: 9 cells (0 new, 0 lasting, 9 undated)
        At risk: 12 cells
        patch  area  new  lasting  undated  islands  since    ancestry
           #1     9    0        0        9  0        2049 #1  first seen
        The old reader and writer agree.

        Survey 2050, compared with 2049
        Damaged: 4 cells (4 new, 0 lasting, 0 undated)
        New within reach: 3 of 4
        At risk: 12 cells
        patch  area  new  lasting  undated  islands  since    ancestry
           #1     3    3        0        0  0        2049 #1  near #1 (1 cell E)
           #2     1    1        0        0  0        2050 #2  new outbreak
        2049 #1 moved on to #1. Cells found healthy: 9 of 9
        The old reader and writer agree.

        Survey 2051, compared with 2050
        Damaged: 6 cells (3 new, 3 lasting, 0 undated)
        New within reach: 3 of 3
        At risk: 10 cells
        patch  area  new  lasting  undated  islands  since    ancestry
           #3     6    3        3        0  0        2049 #1  spread from #1 (3 shared)
        2050 #2 has no descendant. Cells found healthy: 1 of 1
        The old reader and writer agree.

        """,
    }
  })
}

test "a source moves on to its patches in the table's order" with scenarios {
  with_tool(() => {
    write_survey(2049, whole(20), [patch(1, [rectangle(6, 6, 1, 1)])])
    write_survey(2050, whole(20), [
      patch(3, [rectangle(9, 10, 2, 1)]),
      patch(1, [rectangle(6, 12, 1, 1)]),
      patch(2, [rectangle(5, 5, 1, 1)]),
    ])
    expect run_command("report --reach 5 2049.bpo 2050.bpo") == CommandResult {
      stdout: """
        Survey 2049, the first
        Damaged: 1 cell (0 new, 0 lasting, 1 undated)
        At risk: 80 cells
        patch  area  new  lasting  undated  islands  since    ancestry
           #1     1    0        0        1  0        2049 #1  first seen
        The old reader and writer agree.

        Survey 2050, compared with 2049
        Damaged: 4 cells (4 new, 0 lasting, 0 undated)
        New within reach: 2 of 4
        At risk: 179 cells
        patch  area  new  lasting  undated  islands  since    ancestry
           #3     2    2        0        0  0        2049 #1  near #1 (5 cells SE)
           #1     1    1        0        0  0        2050 #1  new outbreak
           #2     1    1        0        0  0        2049 #1  near #1 (2 cells NW)
        2049 #1 moved on to #3, #2. Cells found healthy: 1 of 1
        The old reader and writer agree.

        """,
    }
  })
}

test "the nearest patch is the source, and then the one with the lower number" with scenarios {
  with_tool(() => {
    write_survey(2049, whole(20), [
      patch(7, [rectangle(3, 3, 1, 1)]),
      patch(4, [rectangle(7, 3, 1, 1)]),
      patch(1, [rectangle(3, 12, 1, 1)]),
      patch(9, [rectangle(7, 13, 1, 1)]),
    ])
    write_survey(2050, whole(20), [
      patch(1, [rectangle(5, 3, 1, 1)]),
      patch(2, [rectangle(5, 13, 1, 1)]),
    ])
    expect run_command("report --reach 3 2049.bpo 2050.bpo") == CommandResult {
      stdout: """
        Survey 2049, the first
        Damaged: 4 cells (0 new, 0 lasting, 4 undated)
        At risk: 99 cells
        patch  area  new  lasting  undated  islands  since    ancestry
           #7     1    0        0        1  0        2049 #7  first seen
           #4     1    0        0        1  0        2049 #4  first seen
           #1     1    0        0        1  0        2049 #1  first seen
           #9     1    0        0        1  0        2049 #9  first seen
        The old reader and writer agree.

        Survey 2050, compared with 2049
        Damaged: 2 cells (2 new, 0 lasting, 0 undated)
        New within reach: 2 of 2
        At risk: 56 cells
        patch  area  new  lasting  undated  islands  since    ancestry
           #1     1    1        0        0  0        2049 #4  near #4 (2 cells W)
           #2     1    1        0        0  0        2049 #9  near #9 (2 cells W)
        2049 #7 has no descendant. Cells found healthy: 1 of 1
        2049 #4 moved on to #1. Cells found healthy: 1 of 1
        2049 #1 has no descendant. Cells found healthy: 1 of 1
        2049 #9 moved on to #2. Cells found healthy: 1 of 1
        The old reader and writer agree.

        """,
    }
  })
}

test "sources are found after a missing year, and may have no direction" with scenarios {
  with_tool(() => {
    write_survey(2049, whole(20), [
      patch(1, [rectangle(2, 2, 3, 3)]),
      patch(2, [rectangle(12, 12, 2, 2)]),
    ])
    write_survey(2051, whole(20), [
      patch(1, [rectangle(2, 2, 1, 3)]),
      patch(2, [rectangle(6, 4, 1, 1)]),
      patch(3, [rectangle(11, 11, 4, 4), rectangle(12, 12, 2, 2)]),
      patch(4, [rectangle(8, 3, 1, 1)]),
    ])
    expect run_command("report --reach 2 2049.bpo 2051.bpo") == CommandResult {
      stdout: """
        Survey 2049, the first
        Damaged: 13 cells (0 new, 0 lasting, 13 undated)
        At risk: 48 cells
        patch  area  new  lasting  undated  islands  since    ancestry
           #1     9    0        0        9  0        2049 #1  first seen
           #2     4    0        0        4  0        2049 #2  first seen
        The old reader and writer agree.

        Survey 2051, compared with 2049 (none from 2050, so nothing is called new)
        Damaged: 17 cells (0 new, 3 lasting, 14 undated)
        At risk: 79 cells
        patch  area  new  lasting  undated  islands      since    ancestry
           #1     3    0        3        0  0            2049 #1  continues #1 (3 shared)
           #2     1    0        0        1  0            2049 #1  near #1 (2 cells E)
           #3    12    0        0       12  1 (4 cells)  2049 #2  near #2 (1 cell)
           #4     1    0        0        1  0            2051 #4  first seen
        2049 #2 moved on to #3. Cells found healthy: 4 of 4
        The old reader and writer agree.

        """,
    }
  })
}

test "an outbreak needs all within reach to have been surveyed, as far as the grid goes"
    with scenarios {
  with_tool(() => {
    write_survey(2049, whole(10), [patch(1, [rectangle(9, 9, 1, 1)])])
    write_survey(2050, whole(20), [
      patch(1, [rectangle(0, 0, 1, 1)]),
      patch(2, [rectangle(8, 2, 1, 1)]),
      patch(3, [rectangle(7, 4, 1, 1)]),
      patch(4, [rectangle(11, 9, 1, 1)]),
      patch(5, [rectangle(15, 15, 1, 1)]),
    ])
    expect run_command("report --reach 2 2049.bpo 2050.bpo") == CommandResult {
      stdout: """
        Survey 2049, the first
        Damaged: 1 cell (0 new, 0 lasting, 1 undated)
        At risk: 5 cells
        patch  area  new  lasting  undated  islands  since    ancestry
           #1     1    0        0        1  0        2049 #1  first seen
        The old reader and writer agree.

        Survey 2050, compared with 2049
        Damaged: 5 cells (3 new, 0 lasting, 2 undated)
        New within reach: 0 of 3
        At risk: 49 cells
        patch  area  new  lasting  undated  islands  since    ancestry
           #1     1    1        0        0  0        2050 #1  new outbreak
           #2     1    1        0        0  0        2050 #2  source unknown
           #3     1    1        0        0  0        2050 #3  new outbreak
           #4     1    0        0        1  0        2049 #1  near #1 (2 cells E)
           #5     1    0        0        1  0        2050 #5  first seen
        2049 #1 moved on to #4. Cells found healthy: 1 of 1
        The old reader and writer agree.

        """,
    }
  })
}

test "ground in doubt within reach leaves the source unknown" with scenarios {
  with_tool(() => {
    write_survey(2049, whole(20), [patch(1, [outline(5, 5, "SSEENNW")])])
    write_survey(2050, whole(20), [
      patch(1, [rectangle(9, 5, 1, 1)]),
      patch(2, [rectangle(10, 7, 1, 1)]),
    ])
    expect run_command("report --reach 2 2049.bpo 2050.bpo") == CommandResult {
      exit_code: 1,
      stdout: """
        Survey 2049, the first
        Damaged: 0 cells (0 new, 0 lasting, 0 undated)
        At risk: 0 cells
        Problem: patch 1 is left out: outline 1, from (5, 5), doesn't close, but ends at (6, 5)
        The old reader and writer agree.

        Survey 2050, compared with 2049
        Damaged: 2 cells (2 new, 0 lasting, 0 undated)
        New within reach: 0 of 2
        At risk: 20 cells
        patch  area  new  lasting  undated  islands  since    ancestry
           #1     1    1        0        0  0        2050 #1  source unknown
           #2     1    1        0        0  0        2050 #2  new outbreak
        The old reader and writer agree.

        """,
    }
  })
}

test "a patch that a cloud hid is seen again" with scenarios {
  with_tool(() => {
    write_survey(2049, whole(20), [patch(1, [rectangle(2, 2, 3, 3)])])
    write_survey(2050, east_half(20), [])
    write_survey(2051, whole(20), [
      patch(4, [rectangle(2, 2, 3, 3)]),
      patch(5, [rectangle(15, 15, 1, 1)]),
    ])
    expect run_command("report 2049.bpo 2050.bpo 2051.bpo") == CommandResult {
      stdout: """
        Survey 2049, the first
        Damaged: 9 cells (0 new, 0 lasting, 9 undated)
        patch  area  new  lasting  undated  islands  since    ancestry
           #1     9    0        0        9  0        2049 #1  first seen
        The old reader and writer agree.

        Survey 2050, compared with 2049
        Damaged: 0 cells (0 new, 0 lasting, 0 undated)
        2049 #1 has no descendant. Cells found healthy: 0 of 9
        The old reader and writer agree.

        Survey 2051, compared with 2050
        Damaged: 10 cells (1 new, 9 lasting, 0 undated)
        patch  area  new  lasting  undated  islands  since    ancestry
           #4     9    0        9        0  0        2051 #4  seen again
           #5     1    1        0        0  0        2051 #5  new outbreak
        The old reader and writer agree.

        """,
    }
  })
}

test "a half-hidden patch is dated cell by cell" with scenarios {
  with_tool(() => {
    write_survey(2049, whole(20), [patch(1, [rectangle(8, 2, 4, 2)])])
    write_survey(2050, east_half(20), [patch(1, [rectangle(10, 2, 2, 2)])])
    write_survey(2051, whole(20), [patch(1, [rectangle(8, 2, 5, 2)])])
    expect run_command("report 2049.bpo 2050.bpo 2051.bpo") == CommandResult {
      stdout: """
        Survey 2049, the first
        Damaged: 8 cells (0 new, 0 lasting, 8 undated)
        patch  area  new  lasting  undated  islands  since    ancestry
           #1     8    0        0        8  0        2049 #1  first seen
        The old reader and writer agree.

        Survey 2050, compared with 2049
        Damaged: 4 cells (0 new, 4 lasting, 0 undated)
        patch  area  new  lasting  undated  islands  since    ancestry
           #1     4    0        4        0  0        2049 #1  continues #1 (4 shared)
        The old reader and writer agree.

        Survey 2051, compared with 2050
        Damaged: 10 cells (2 new, 8 lasting, 0 undated)
        patch  area  new  lasting  undated  islands  since    ancestry
           #1    10    2        8        0  0        2049 #1  spread from #1 (4 shared)
        The old reader and writer agree.

        """,
    }
  })
}

test "ground in doubt is looked past too" with scenarios {
  with_tool(() => {
    write_survey(2049, whole(20), [patch(1, [rectangle(5, 5, 2, 2)])])
    write_survey(2050, whole(20), [patch(1, [outline(5, 5, "SSEENNW")])])
    write_survey(2051, whole(20), [patch(1, [rectangle(5, 5, 2, 2)])])
    expect run_command("report 2049.bpo 2050.bpo 2051.bpo") == CommandResult {
      exit_code: 1,
      stdout: """
        Survey 2049, the first
        Damaged: 4 cells (0 new, 0 lasting, 4 undated)
        patch  area  new  lasting  undated  islands  since    ancestry
           #1     4    0        0        4  0        2049 #1  first seen
        The old reader and writer agree.

        Survey 2050, compared with 2049
        Damaged: 0 cells (0 new, 0 lasting, 0 undated)
        2049 #1 has no descendant. Cells found healthy: 0 of 4
        Problem: patch 1 is left out: outline 1, from (5, 5), doesn't close, but ends at (6, 5)
        The old reader and writer agree.

        Survey 2051, compared with 2050
        Damaged: 4 cells (0 new, 4 lasting, 0 undated)
        patch  area  new  lasting  undated  islands  since    ancestry
           #1     4    0        4        0  0        2051 #1  seen again
        The old reader and writer agree.

        """,
    }
  })
}

test "looking back goes past several surveys and missing years" with scenarios {
  with_tool(() => {
    write_survey(2049, rectangle(0, 0, 5, 20), [patch(1, [rectangle(2, 2, 3, 3)])])
    write_survey(2050, east_half(20), [])
    write_survey(2051, east_half(20), [])
    write_survey(2054, whole(20), [
      patch(1, [rectangle(2, 2, 4, 3)]),
      patch(2, [rectangle(7, 12, 2, 1)]),
    ])
    expect run_command("report 2054.bpo 2049.bpo 2051.bpo 2050.bpo") == CommandResult {
      stdout: """
        Survey 2049, the first
        Damaged: 9 cells (0 new, 0 lasting, 9 undated)
        patch  area  new  lasting  undated  islands  since    ancestry
           #1     9    0        0        9  0        2049 #1  first seen
        The old reader and writer agree.

        Survey 2050, compared with 2049
        Damaged: 0 cells (0 new, 0 lasting, 0 undated)
        2049 #1 has no descendant. Cells found healthy: 0 of 9
        The old reader and writer agree.

        Survey 2051, compared with 2050
        Damaged: 0 cells (0 new, 0 lasting, 0 undated)
        The old reader and writer agree.

        Survey 2054, compared with 2051 (none from 2053, so nothing is called new)
        Damaged: 14 cells (0 new, 9 lasting, 5 undated)
        patch  area  new  lasting  undated  islands  since    ancestry
           #1    12    0        9        3  0        2054 #1  seen again
           #2     2    0        0        2  0        2054 #2  first seen
        The old reader and writer agree.

        """,
    }
  })
}

test "a patch that's seen again may be partly new" with scenarios {
  with_tool(() => {
    write_survey(2049, whole(20), [patch(1, [rectangle(7, 2, 4, 2)])])
    write_survey(2050, east_half(20), [])
    write_survey(2051, whole(20), [patch(1, [rectangle(7, 2, 4, 2)])])
    expect run_command("report 2049.bpo 2050.bpo 2051.bpo") == CommandResult {
      stdout: """
        Survey 2049, the first
        Damaged: 8 cells (0 new, 0 lasting, 8 undated)
        patch  area  new  lasting  undated  islands  since    ancestry
           #1     8    0        0        8  0        2049 #1  first seen
        The old reader and writer agree.

        Survey 2050, compared with 2049
        Damaged: 0 cells (0 new, 0 lasting, 0 undated)
        2049 #1 has no descendant. Cells found healthy: 2 of 8
        The old reader and writer agree.

        Survey 2051, compared with 2050
        Damaged: 8 cells (2 new, 6 lasting, 0 undated)
        patch  area  new  lasting  undated  islands  since    ancestry
           #1     8    2        6        0  0        2051 #1  seen again
        The old reader and writer agree.

        """,
    }
  })
}

test "a hidden patch is seen again, even within reach of another" with scenarios {
  with_tool(() => {
    write_survey(2049, whole(20), [
      patch(1, [rectangle(2, 2, 3, 3)]),
      patch(2, [rectangle(8, 10, 1, 1)]),
    ])
    write_survey(2050, east_half(20), [patch(7, [rectangle(10, 10, 1, 1)])])
    write_survey(2051, whole(20), [
      patch(1, [rectangle(2, 2, 3, 3)]),
      patch(2, [rectangle(8, 10, 1, 1)]),
    ])
    expect run_command("report --reach 2 2049.bpo 2050.bpo 2051.bpo") == CommandResult {
      stdout: """
        Survey 2049, the first
        Damaged: 10 cells (0 new, 0 lasting, 10 undated)
        At risk: 40 cells
        patch  area  new  lasting  undated  islands  since    ancestry
           #1     9    0        0        9  0        2049 #1  first seen
           #2     1    0        0        1  0        2049 #2  first seen
        The old reader and writer agree.

        Survey 2050, compared with 2049
        Damaged: 1 cell (1 new, 0 lasting, 0 undated)
        New within reach: 1 of 1
        At risk: 8 cells
        patch  area  new  lasting  undated  islands  since    ancestry
           #7     1    1        0        0  0        2049 #2  near #2 (2 cells E)
        2049 #1 has no descendant. Cells found healthy: 0 of 9
        2049 #2 wasn't seen, but lay near #7. Cells found healthy: 0 of 1
        The old reader and writer agree.

        Survey 2051, compared with 2050
        Damaged: 10 cells (0 new, 10 lasting, 0 undated)
        New within reach: 0 of 0
        At risk: 40 cells
        patch  area  new  lasting  undated  islands  since    ancestry
           #1     9    0        9        0  0        2051 #1  seen again
           #2     1    0        1        0  0        2051 #2  seen again
        2050 #7 has no descendant. Cells found healthy: 1 of 1
        The old reader and writer agree.

        """,
    }
  })
}

fn square() -> List<u8> { rectangle(10, 10, 10, 10) }

test "an outline that's stored twice is reported, and its ground is in doubt" with scenarios {
  with_tool(() => {
    write_survey(2049, whole(40), [patch(1, [square(), square(), rectangle(30, 10, 2, 2)])])
    write_survey(2050, whole(40), [
      patch(1, [square()]),
      patch(2, [rectangle(30, 10, 2, 2)]),
      patch(3, [rectangle(20, 25, 1, 1)]),
      patch(4, [outline(20, 10, "SEENSNWW")]),
    ])
    expect run_command("report 2049.bpo 2050.bpo") == CommandResult {
      exit_code: 1,
      stdout: """
        Survey 2049, the first
        Damaged: 4 cells (0 new, 0 lasting, 4 undated)
        patch  area  new  lasting  undated  islands  since    ancestry
           #1     4    0        0        4  0        2049 #1  first seen
        Problem: patch 1: outline 2, from (10, 10), repeats outline 1
        The old reader and writer agree.

        Survey 2050, compared with 2049
        Damaged: 107 cells (2 new, 4 lasting, 101 undated)
        patch  area  new  lasting  undated  islands  since    ancestry
           #1   100    0        0      100  0        2050 #1  first seen
           #2     4    0        4        0  0        2049 #1  continues #1 (4 shared)
           #3     1    1        0        0  0        2050 #3  new outbreak
           #4     2    1        0        1  0        2050 #4  first seen
        The old reader and writer agree.

        """,
    }
  })
}

test "a block's repeated outline puts its ground in doubt too" with scenarios {
  with_tool(() => {
    ground = block(1, [rectangle(0, 0, 40, 40), square(), square()])
    write_file("2049.bpo", survey_file(2049, [ground]))
    write_survey(2050, whole(40), [patch(1, [square()]), patch(2, [rectangle(30, 10, 2, 2)])])
    expect run_command("report 2049.bpo 2050.bpo") == CommandResult {
      exit_code: 1,
      stdout: """
        Survey 2049, the first
        Damaged: 0 cells (0 new, 0 lasting, 0 undated)
        Problem: block 1: outline 3, from (10, 10), repeats outline 2
        The old reader and writer agree.

        Survey 2050, compared with 2049
        Damaged: 104 cells (4 new, 0 lasting, 100 undated)
        patch  area  new  lasting  undated  islands  since    ancestry
           #1   100    0        0      100  0        2050 #1  first seen
           #2     4    4        0        0  0        2050 #2  new outbreak
        The old reader and writer agree.

        """,
    }
  })
}

test "each repeat names the first copy, unless its record is left out" with scenarios {
  with_tool(() => {
    small = rectangle(30, 10, 2, 2)
    write_survey(2049, whole(40), [
      patch(1, [small, rectangle(2, 2, 1, 1), small, small]),
      patch(2, [square(), square()]),
      patch(3, [outline(5, 30, "SS"), outline(5, 30, "SS")]),
      patch(4, [rectangle(2, 2, 1, 1)]),
    ])
    expect run_command("report 2049.bpo") == CommandResult {
      exit_code: 1,
      stdout: """
        Survey 2049, the first
        Damaged: 5 cells (0 new, 0 lasting, 5 undated)
        patch  area  new  lasting  undated  islands  since    ancestry
           #1     5    0        0        5  0        2049 #1  first seen
           #4     1    0        0        1  0        2049 #4  first seen
        Problem: patch 1: outline 3, from (30, 10), repeats outline 1
        Problem: patch 1: outline 4, from (30, 10), repeats outline 1
        Problem: patch 2: outline 2, from (10, 10), repeats outline 1
        Problem: patch 2 encloses no cells
        Problem: patch 3 is left out: outline 1, from (5, 30), doesn't close, but ends at (5, 32)
        Problem: patch 3 is left out: outline 2, from (5, 30), doesn't close, but ends at (5, 32)
        Problem: patches 1 and 4 overlap in 1 cell
        The old reader and writer agree.

        """,
    }
  })
}

test "old damage doesn't come from a younger neighbour" with scenarios {
  with_tool(() => {
    write_survey(2049, whole(40), [patch(1, [square()])])
    write_survey(2050, east_half(40), [patch(2, [rectangle(25, 10, 1, 1)])])
    write_survey(2051, east_half(40), [patch(2, [outline(21, 10, "SEEESNEENWWWSNWW")])])
    write_survey(2052, whole(40), [patch(1, [square()])])
    expect run_command("report --reach 2 2049.bpo 2050.bpo 2051.bpo 2052.bpo") == CommandResult {
      stdout: """
        Survey 2049, the first
        Damaged: 100 cells (0 new, 0 lasting, 100 undated)
        At risk: 84 cells
        patch  area  new  lasting  undated  islands  since    ancestry
           #1   100    0        0      100  0        2049 #1  first seen
        The old reader and writer agree.

        Survey 2050, compared with 2049
        Damaged: 1 cell (1 new, 0 lasting, 0 undated)
        New within reach: 0 of 1
        At risk: 12 cells
        patch  area  new  lasting  undated  islands  since    ancestry
           #2     1    1        0        0  0        2050 #2  new outbreak
        2049 #1 has no descendant. Cells found healthy: 0 of 100
        The old reader and writer agree.

        Survey 2051, compared with 2050
        Damaged: 5 cells (4 new, 1 lasting, 0 undated)
        New within reach: 2 of 4
        At risk: 27 cells
        patch  area  new  lasting  undated  islands  since    ancestry
           #2     5    4        1        0  0        2050 #2  spread from #2 (1 shared)
        The old reader and writer agree.

        Survey 2052, compared with 2051
        Damaged: 100 cells (0 new, 100 lasting, 0 undated)
        New within reach: 0 of 0
        At risk: 84 cells
        patch  area  new  lasting  undated  islands  since    ancestry
           #1   100    0      100        0  0        2052 #1  seen again
        2051 #2 has no descendant. Cells found healthy: 5 of 5
        The old reader and writer agree.

        """,
    }
  })
}

test "one lasting cell is enough to rule out a source" with scenarios {
  with_tool(() => {
    write_survey(2049, whole(40), [patch(1, [rectangle(19, 10, 1, 1)])])
    write_survey(2050, east_half(40), [patch(2, [rectangle(23, 10, 1, 1)])])
    write_survey(2051, whole(40), [
      patch(1, [rectangle(19, 10, 3, 1)]),
      patch(2, [rectangle(25, 10, 1, 1)]),
    ])
    expect run_command("report --reach 2 2049.bpo 2050.bpo 2051.bpo") == CommandResult {
      stdout: """
        Survey 2049, the first
        Damaged: 1 cell (0 new, 0 lasting, 1 undated)
        At risk: 12 cells
        patch  area  new  lasting  undated  islands  since    ancestry
           #1     1    0        0        1  0        2049 #1  first seen
        The old reader and writer agree.

        Survey 2050, compared with 2049
        Damaged: 1 cell (1 new, 0 lasting, 0 undated)
        New within reach: 0 of 1
        At risk: 12 cells
        patch  area  new  lasting  undated  islands  since    ancestry
           #2     1    1        0        0  0        2050 #2  new outbreak
        2049 #1 has no descendant. Cells found healthy: 0 of 1
        The old reader and writer agree.

        Survey 2051, compared with 2050
        Damaged: 4 cells (3 new, 1 lasting, 0 undated)
        New within reach: 2 of 3
        At risk: 31 cells
        patch  area  new  lasting  undated  islands  since    ancestry
           #1     3    2        1        0  0        2051 #1  seen again
           #2     1    1        0        0  0        2050 #2  near #2 (2 cells E)
        2050 #2 moved on to #2. Cells found healthy: 1 of 1
        The old reader and writer agree.

        """,
    }
  })
}

test "a source that was wholly hidden hasn't moved on" with scenarios {
  with_tool(() => {
    write_survey(2049, whole(40), [
      patch(1, [square()]),
      patch(2, [rectangle(18, 30, 3, 1)]),
      patch(3, [rectangle(2, 2, 1, 1)]),
    ])
    write_survey(2050, east_half(40), [
      patch(5, [rectangle(21, 10, 1, 1)]),
      patch(4, [rectangle(21, 15, 1, 1)]),
      patch(6, [rectangle(22, 30, 1, 1)]),
    ])
    expect run_command("report --reach 2 2049.bpo 2050.bpo") == CommandResult {
      stdout: """
        Survey 2049, the first
        Damaged: 104 cells (0 new, 0 lasting, 104 undated)
        At risk: 116 cells
        patch  area  new  lasting  undated  islands  since    ancestry
           #1   100    0        0      100  0        2049 #1  first seen
           #2     3    0        0        3  0        2049 #2  first seen
           #3     1    0        0        1  0        2049 #3  first seen
        The old reader and writer agree.

        Survey 2050, compared with 2049
        Damaged: 3 cells (3 new, 0 lasting, 0 undated)
        New within reach: 3 of 3
        At risk: 34 cells
        patch  area  new  lasting  undated  islands  since    ancestry
           #5     1    1        0        0  0        2049 #1  near #1 (2 cells NE)
           #4     1    1        0        0  0        2049 #1  near #1 (2 cells E)
           #6     1    1        0        0  0        2049 #2  near #2 (2 cells E)
        2049 #1 wasn't seen, but lay near #5, #4. Cells found healthy: 0 of 100
        2049 #2 moved on to #6. Cells found healthy: 1 of 3
        2049 #3 has no descendant. Cells found healthy: 0 of 1
        The old reader and writer agree.

        """,
    }
  })
}
