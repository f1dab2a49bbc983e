// These tests run the real main on a simulated machine.
import server/scenarios { CommandResult, run_command, write_file }

fn with_tool(scene: fn()) { scenarios.run(main, autostart: false, scene) }

fn refusal(message: Str) -> CommandResult {
  CommandResult { exit_code: 2, stderr: "guess: {message}\n" }
}

test "list prints a byte program, and refuses other files" with scenarios {
  with_tool(() => {
    write_file("p", concat(["GUES", [0, 0, 0, 0, 1, 0, 0, 0], [1, 0, 3, 0, 0, 0, 0, 0]]))
    expect run_command("list p") == CommandResult { stdout: "0: out r3\n" }
    write_file("short", "GUES")
    expect run_command("list short") == refusal("short: the program is cut short")
    expect run_command("list x") == refusal("\"x\": no such file or folder")
  })
}

test "assemble writes a byte program, or names the bad line" with scenarios {
  with_tool(() => {
    write_file("good.s", "top: ldw r1, [r1+4]\nbne r1, r0, top\n.words 4, 8")
    expect run_command("assemble good.s -o p") == CommandResult {}
    expect run_command("list p").stdout == "0: ldw r1, [r1+4]\n1: bne r1, r0, 0\n"
    expect run_command("assemble good.s -o good.s")
      == refusal("good.s: the output would replace the source")
    expect run_command("assemble good.s -o missing/p").exit_code == 3

    write_file("bad.s", "halt\nout 5")
    expect run_command("assemble bad.s -o p")
      == refusal("bad.s:2: expected a register from r0 to r15")
  })
}
