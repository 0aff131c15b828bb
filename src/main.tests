// These tests run the real main on a simulated machine.
import server/scenarios { CommandResult, run_command }

fn with_tool(scene: fn()) { scenarios.run(main, autostart: false, scene) }

test "it counts the different words" with scenarios {
  with_tool(() => {
    expect run_command("", input: "See you. Don't go, you") == CommandResult { stdout: "4 words\n" }
  })
}
