// These tests run the real main on a simulated machine.
import server/scenarios { becomes_true, run_command, start_command }

fn with_tool(scene: fn()) { scenarios.run(main, autostart: false, scene) }

test "par's ladder wins the puzzle that's shown, and ends the game" with scenarios {
  dealt = puzzle.deal(Lexicon.built_in(), 7, 3)
  words = dealt.solution[1..].map(rung => "{rung.word}\r\n").join("")
  with_tool(() => {
    result = run_command("--seed 7 --par 3", input: "{words}/help\n")
    expect result.exit_code == 0 and result.stderr == ""
    expect result.stdout.contains("Par is 3 rungs.")
    expect result.stdout.ends_with("That's par, in 3 rungs.\n\n")
  })
}

test "each line is answered before the next is typed" with scenarios {
  with_tool(() => {
    process = start_command("--seed 1")
    expect becomes_true(1s, () => process.stdout().contains("Rung 0"))
    process.type_text("/help\n")
    expect becomes_true(1s, () => process.stdout().contains("/quit"))
    process.type_text("/quit\n")
    expect process.wait_for_exit(1s) == 0
  })
}

test "the seed that's printed deals the same puzzle again" with scenarios {
  with_tool(() => {
    first = run_command("").stdout
    seed = first.lines()[0].trim_prefix("ONE LETTER, MORE DUCKS (seed ").trim_suffix(")")
    expect run_command("--seed {seed}").stdout == first
  })
}

test "a bad option is refused" with scenarios {
  arguments = each("--par 0", "--par many", "--seed 1.5", "--geese")
  with_tool(() => {
    result = run_command(arguments)
    expect result.exit_code == 2 and result.stdout == ""
  })
}
