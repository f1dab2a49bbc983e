// These tests run the real main on a simulated machine.
import server/scenarios { CommandResult, run_command, write_file }

fn with_tool(scene: fn()) { scenarios.run(main, autostart: false, scene) }

fn refusal(message: Str) -> CommandResult {
  CommandResult { exit_code: 2, stderr: "guess: {message}\n" }
}

test "list prints a byte program, and refuses other files" with scenarios {
  with_tool(() => {
    write_file("p", concat(["GUES", [0, 0, 0, 0, 1, 0, 0, 0], [1, 0, 3, 0, 0, 0, 0, 0]]))
    expect run_command("list p") == CommandResult { stdout: "0: out r3\n" }
    write_file("short", "GUES")
    expect run_command("list short") == refusal("short: the program is cut short")
    expect run_command("list x") == refusal("\"x\": no such file or folder")
  })
}
