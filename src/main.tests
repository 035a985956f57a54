// These tests run the real main on a simulated machine.
import server/scenarios { CommandResult, run_command, write_file }

fn with_tool(scene: fn()) { scenarios.run(main, autostart: false, scene) }

fn refusal(message: Str) -> CommandResult {
  CommandResult { exit_code: 2, stderr: "beetle: {message}\n" }
}

test "trace refuses a map that is missing or wrong" with scenarios {
  with_tool(() => {
    expect run_command("trace 2024 map") == refusal("map: no such file or folder")
    write_file("map", "..\n.x\n")
    expect run_command("trace 2024 map")
      == refusal("map: line 2, column 2: expected ., ?, 1 to 9 or A to Z")
    expect run_command("trace 65536 map").exit_code == 2
  })
}
