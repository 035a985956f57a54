// Files and arguments that the command refuses.
import server/scenarios { CommandResult, run_command, write_file }
import /src/helpers { patch, rectangle, survey_file }
import /src/main { whole, with_tool, write_survey }

fn refusal(message: Str) -> CommandResult {
  CommandResult { exit_code: 2, stderr: "beetle: {message}\n" }
}

test "report prints nothing unless it can read every file" with scenarios {
  with_tool(() => {
    write_file("a", survey_file(2024, []))
    write_file("text", "11.\n")
    write_file("short", "BPO1")
    expect run_command("report a b") == refusal("b: no such file or folder")
    expect run_command("report a text") == refusal("text: it isn't a survey file")
    expect run_command("report a short") == refusal("short: the file is cut short")
    expect run_command("report a a") == refusal("a: it's a second survey for 2024")
    expect run_command("report").exit_code == 2
  })
}

test "report refuses a file that gives two patches one number" with scenarios {
  with_tool(() => {
    write_survey(2049, whole(40), [])
    write_survey(2050, whole(40), [
      patch(4, [rectangle(1, 1, 1, 1)]),
      patch(4, [rectangle(5, 5, 1, 1)]),
    ])
    expect run_command("report 2049.bpo 2050.bpo") == refusal("2050.bpo: patch 4 appears twice")
  })
}

test "a reach is a whole number from 1 to 200" with scenarios {
  reach = each("0", "201", "-1", "1.5", "2.0", "1e2", "0x10", "1_0", "two", "18446744073709551617")
  with_tool(() => {
    write_file("a", survey_file(2049, [patch(1, [rectangle(2, 2, 3, 3)])]))
    ran = run_command("report --reach {reach} a")
    expect ran.exit_code == 2 and ran.stdout == "" and ran.stderr.contains("reach")
    expect run_command("report a --reach").exit_code == 2
    expect run_command("report --reach {reach} --reach 5 a").exit_code == 2
  })
}

test "trace refuses a map that is missing or wrong" with scenarios {
  with_tool(() => {
    expect run_command("trace 2024 map") == refusal("map: no such file or folder")
    write_file("map", "..\n.x\n")
    expect run_command("trace 2024 map")
      == refusal("map: line 2, column 2: expected ., ?, 1 to 9 or A to Z")
    expect run_command("trace 65536 map").exit_code == 2
  })
}
