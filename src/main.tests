// These tests run the real main on a simulated machine.
import server/scenarios { CommandResult, run_command }

fn with_tool(scene: fn()) { scenarios.run(main, autostart: false, scene) }

test "it counts the frequent phrases" with scenarios {
  with_tool(() => {
    expect run_command("-c 2", input: "See you. You go, see you")
      == CommandResult { stdout: "3\tyou\t\n2\tsee\tyou:2\n2\tsee you\t\n" }
  })
}
