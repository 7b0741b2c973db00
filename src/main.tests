// These tests run the real main on a simulated machine.
import server/scenarios { becomes_true, run_command, start_command }

fn with_game(scene: fn()) { scenarios.run(main, autostart: false, scene) }

test "each question is printed before its answer is read" with scenarios {
  with_game(() => {
    game = start_command("", has_terminal: true)
    expect becomes_true(1s, () => game.terminal_output().contains("Why is there a giant lobster?"))
    game.type_text("people like big things\n")
    expect becomes_true(1s, () => game.terminal_output().contains("do people like big things?"))
    game.type_text("quit\n")
    expect game.wait_for_exit(1s) == 0
  })
}

test "long lines are wrapped" with scenarios {
  with_game(() => {
    ride = run_command("", input: "people like {"very ".repeat(40)}big things\n")
    expect ride.stdout.count("very") >= 40 and ride.stdout.lines().all(row => row.size <= 78)
  })
}
