// These tests run the real main on a simulated machine.
import server/scenarios { run_command }

fn with_tool(scene: fn()) { scenarios.run(main, autostart: false, scene) }

test "the end of input plays the morning out, and quit doesn't" with scenarios {
  with_tool(() => {
    ended = run_command("--seed 1", input: "pass\n")
    expect ended.exit_code == 0 and ended.stdout.count("=== Closing report ===") == 1

    left = run_command("--seed 1", input: "quit\nnoon\n")
    expect left.exit_code == 0 and not left.stdout.contains("Lot 2")
  })
}

test "a last line needs no newline, and a tie shares the win" with scenarios {
  with_tool(() => {
    ended = run_command("--seed 128", input: "pass")
    expect ended.exit_code == 0 and ended.stdout.count("\n> ") == 2
    expect ended.stdout.ends_with("""
      The purses
               At dawn  - Bought  + Sold  + Shares in  - Shares out  = At noon
        You        150         0     210            0             0        360
        Osip       150       510     788           54           122        360
        Marta      150       480     566          133            37        332
        Fen        150       329     535           37            65        328
        600 at dawn + 780 from collectors = 1380 at noon.
        Each cut was rounded down, and the leftover stayed with its payer.

      You and Osip won the morning with 360 coins each.

      """)
  })
}

test "a bad seed is refused" with scenarios {
  with_tool(() => {
    refused = run_command("--seed {each("-1", "x")}")
    expect refused.exit_code == 2 and refused.stdout == "" and refused.stderr.contains("seed")
  })
}
