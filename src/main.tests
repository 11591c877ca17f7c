// These tests run the real main on a simulated machine.
import server/scenarios { CommandResult, run_command }

fn with_tool(scene: fn()) { scenarios.run(main, autostart: false, scene) }

test "counts a lattice's sites" with scenarios {
  with_tool(() => {
    expect run_command("--shape cubic --size 3") == CommandResult { stdout: "27 sites\n" }
  })
}
