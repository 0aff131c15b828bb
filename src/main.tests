// These tests run the real main on a simulated machine.
import server/scenarios { CommandResult, run_command }

fn with_tool(scene: fn()) { scenarios.run(main, autostart: false, scene) }

test "it counts the words" with scenarios {
  with_tool(() => {
    expect run_command("", input: "See you. Don't go") == CommandResult { stdout: "4 words\n" }
  })
}
