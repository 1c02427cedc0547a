// These tests run the real main on a simulated machine.
import server/scenarios { run_command }

fn with_tool(scene: fn()) { scenarios.run(main, autostart: false, scene) }

test "the end of input plays the morning out, and quit doesn't" with scenarios {
  with_tool(() => {
    ended = run_command("--seed 1", input: "pass\n")
    expect ended.exit_code == 0 and ended.stdout.count("=== Closing report ===") == 1

    left = run_command("--seed 1", input: "quit\nnoon\n")
    expect left.exit_code == 0 and not left.stdout.contains("Lot 2")
  })
}

test "a bad seed is refused" with scenarios {
  with_tool(() => { expect run_command("--seed -1").exit_code == 2 })
}
