// These tests run the real main on a simulated machine.
import server/scenarios { CommandResult, becomes_true, run_command, start_command }

fn with_tool(scene: fn()) {
  scenarios.run(
    main,
    autostart: false,
    files: [("pond", "Quack\nquick\nduck's\n"), ("apart", "duck goose"), ("empty", "")],
    scene,
  )
}

test "par's ladder wins the puzzle that's shown, and ends the game" with scenarios {
  dealt = puzzle.deal(Lexicon.built_in(), 7, 3)
  words = dealt.solution[1..].map(rung => "{rung.word}\r\n").join("")
  with_tool(() => {
    result = run_command("--seed 7 --par 3", input: "{words}/help\n")
    expect result.exit_code == 0 and result.stderr == ""
    expect result.stdout.contains("Par is 3 rungs.")
    expect result.stdout.ends_with("That's par, in 3 rungs.\n\n")
  })
}

test "seed 3 is the puzzle in README.md, and plays as it says" with scenarios {
  with_tool(() => {
    result = run_command("--seed 3", input: "beat\nbear\ngear\n/undo\near\ngear\n")
    expect result.stdout.starts_with("""
      ONE LETTER, MORE DUCKS (seed 3)

      The charm was GEAR. You said BET. Now there are ducks.
      Work back to GEAR by changing, adding or dropping one letter at a time, and
      arrive with exactly the 15 ducks that your master ordered. Par is 4 rungs.

      The room holds 26 ducks. The vowels are a, e, i, o and u.
        changing a vowel for a vowel               brings 3 ducks
        changing a consonant for a consonant       sends 4 ducks away
        changing a vowel for a consonant, or back  brings 1 duck
        adding a vowel                             doubles the flock
        adding a consonant                         sends 1 duck away
        dropping a vowel                           sends 3 ducks away
        dropping a consonant                       brings 4 ducks
      """)
    expect result.stdout.contains("Rung 3: GEAR with 8 ducks. You need GEAR with 15 ducks.")
    expect result.stdout.ends_with("""
      GEAR with 15 ducks! The charm takes hold, just as your master opens the door.
      Your ladder: BET 8 > BEAT 16 > BEAR 12 > EAR 16 > GEAR 15
      That's par, in 4 rungs.\n\n
      """)
  })
}

test "a hint that would finish over par says how far back par is" with scenarios {
  with_tool(() => {
    expect run_command("--seed 3", input: "beat\nbear\n/hint\n").stdout
      .ends_with("You can finish in 2 rungs. First say EAR, for 16 ducks.\"\n\n")
    expect run_command("--seed 3", input: "beat\nbear\ngear\near\n/hint\n").stdout.ends_with("""
      The eldest duck mutters: "You can finish in 5 rungs. First say BEAR, for 11 ducks."
      For par, undo 2 rungs, to BEAR with 12 ducks.\n\n
      """)
  })
}

test "each line is answered before the next is typed" with scenarios {
  with_tool(() => {
    process = start_command("--seed 1")
    expect becomes_true(1s, () => process.stdout().contains("Rung 0"))
    process.type_text("/help\n")
    expect becomes_true(1s, () => process.stdout().contains("/quit"))
    process.type_text("/quit\n")
    expect process.wait_for_exit(1s) == 0
  })
}

test "a win, /solve and /quit each end the run while the input is still open" with scenarios {
  last_lines = each("beat\nbear\near\ngear\n", "/solve\n", " /QUIT\r\n")
  with_tool(() => {
    process = start_command("--seed 3")
    process.type_text("{last_lines}/help\n")
    expect process.wait_for_exit(1s) == 0
    expect not process.stdout().contains("/restart")
  })
}

test "the seed that's printed deals the same puzzle again" with scenarios {
  with_tool(() => {
    first = run_command("").stdout
    seed = first.lines()[0].trim_prefix("ONE LETTER, MORE DUCKS (seed ").trim_suffix(")")
    expect run_command("--seed {seed}").stdout == first
  })
}

test "a supplied list replaces the built-in one" with scenarios {
  with_tool(() => {
    // One of the first two is the start, and the other wins.
    result = run_command("--words pond --par 1 --seed 1", input: "duck\nquack\nquick\n")
    expect result.stdout.contains("isn't in the spellbook")
    expect result.stdout.ends_with("That's par, in 1 rung.\n\n")
    expect result.stderr == "ducks: skipped 1 entry with characters other than a to z\n"
  })
}

test "a par that the list can't give is lowered, with a warning" with scenarios {
  with_tool(() => {
    result = run_command("--words pond --par 99 --seed 1")
    expect result.exit_code == 0
    expect result.stderr.contains("ducks: found no puzzle with par 99, so this one has par ")
  })
}

test "a list that's missing or has no ladder is refused" with scenarios {
  with_tool(() => {
    expect run_command("--words lost")
      == CommandResult { exit_code: 2, stderr: "ducks: \"lost\": no such file or folder\n" }
    for name in ["apart", "empty"] {
      expect run_command("--words {name}") == CommandResult {
        exit_code: 2,
        stderr: "ducks: no two words in the list are one letter apart\n",
      }
    }
  })
}

test "a bad option is refused" with scenarios {
  arguments = each("--par 0", "--par many", "--seed 1.5", "--geese")
  with_tool(() => {
    result = run_command(arguments)
    expect result.exit_code == 2 and result.stdout == ""
  })
}
