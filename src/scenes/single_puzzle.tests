// One puzzle, played through the whole program.
import server/scenarios { CommandResult, becomes_true, run_command, start_command }
import ../lexicon { Lexicon }
import ../main { no_redo, on_rung, typed, with_tool }
import ../puzzle

// Returns the answers to these lines, which are typed after the entries in seed 3's puzzle.
fn answers_after(entries: Str, lines: Str) -> List<Text> {
  before = run_command("--seed 3", input: typed(entries)).stdout
  screen = run_command("--seed 3", input: typed(entries) + lines).stdout
  answers = screen.strip_prefix(before) else panic("the same lines get the same answers")
  answers.trim_suffix("\n\n").split_text("\n\n").map(answer => "{answer}")
}

test "par's ladder wins the puzzle that's shown, and ends the game" with scenarios {
  dealt = puzzle.deal(Lexicon.built_in(), 7, 3)
  words = dealt.solution[1..].map(rung => "{rung.word}\r\n").join("")
  with_tool(() => {
    result = run_command("--seed 7 --par 3", input: "{words}/help\n")
    expect result.exit_code == 0 and result.stderr == ""
    expect result.stdout.contains("Par is 3 rungs.")
    expect result.stdout.ends_with("That's par, in 3 rungs.\n\n")
  })
}

test "seed 3 is lost by the obvious ladder, and won by way of EAR" with scenarios {
  with_tool(() => {
    result = run_command("--seed 3", input: "beat\nbear\ngear\n/undo\near\ngear\n")
    expect result.stdout.starts_with("""
      ONE LETTER, MORE DUCKS (seed 3)

      The charm was GEAR. You said BET. Now there are ducks.
      Work back to GEAR by changing, adding or dropping one letter at a time, and
      arrive with exactly the 15 ducks that your master ordered. Par is 4 rungs.

      The room holds 26 ducks. The vowels are a, e, i, o and u.
        changing a vowel for a vowel               brings 3 ducks
        changing a consonant for a consonant       sends 4 ducks away
        changing a vowel for a consonant, or back  brings 1 duck
        adding a vowel                             doubles the flock
        adding a consonant                         sends 1 duck away
        dropping a vowel                           sends 3 ducks away
        dropping a consonant                       brings 4 ducks
      """)
    expect result.stdout.contains("Rung 3: GEAR with 8 ducks. You need GEAR with 15 ducks.")
    expect result.stdout.ends_with("""
      GEAR with 15 ducks! The charm takes hold, just as your master opens the door.
      Your ladder: BET 8 > BEAT 16 > BEAR 12 > EAR 16 > GEAR 15
      That's par, in 4 rungs.\n\n
      """)
  })
}

const readme: [u8] = embed "../../README.md"

test "the game in README.md runs as it's shown" with scenarios {
  shown = readme.utf8_lossy().split_text("```\n")[1].lines().map(line => "{line}\n")
  input = shown.filter_map(line => "{try line.strip_prefix("> ")}").join("")
  printed = shown.filter(line => not line.starts_with("> ")).join("")
  with_tool(() => {
    expect run_command("--seed 3", input: input) == CommandResult { stdout: "{printed}\n" }
  })
}

test "each line is answered before the next is typed" with scenarios {
  with_tool(() => {
    process = start_command("--seed 1")
    expect becomes_true(1s, () => process.stdout().contains("Rung 0"))
    process.type_text("/help\n")
    expect becomes_true(1s, () => process.stdout().contains("/quit"))
    process.type_text("/quit\n")
    expect process.wait_for_exit(1s) == 0
  })
}

test "a win, /solve and /quit each end the run while the input is still open" with scenarios {
  last_lines = each("beat\nbear\near\ngear\n", "/solve\n", " /QUIT\r\n")
  with_tool(() => {
    process = start_command("--seed 3")
    process.type_text("{last_lines}/help\n")
    expect process.wait_for_exit(1s) == 0
    expect not process.stdout().contains("/restart")
  })
}

test "a line needn't be UTF-8, and the last needn't end with a newline" with scenarios {
  with_tool(() => {
    result = run_command("--seed 3", input: concat(["be", [0xff], "at\nbeat"]))
    expect result.exit_code == 0
    expect result.stdout.contains("\n\nThat word isn't in the spellbook.\n\n")
    expect result.stdout.ends_with("{on_rung(1, "BEAT", 16)}\n\n")
  })
}

test "a pasted word or command may have a no-break or wide space beside it" with scenarios {
  with_tool(() => {
    answers = answers_after("", "beat\u{a0}\n\u{3000}/undo\n\u{a0}\nbe\u{a0}at\n")
    expect answers[0].ends_with(on_rung(1, "BEAT", 16))
    expect answers[1..]
      == [on_rung(0, "BET", 8), on_rung(0, "BET", 8), "That word isn't in the spellbook."]
  })
}

test "a hint that would finish over par says how far back par is" with scenarios {
  with_tool(() => {
    expect run_command("--seed 3", input: "beat\nbear\n/hint\n").stdout
      .ends_with("You can finish in 2 rungs. First say EAR, for 16 ducks.\"\n\n")
    expect run_command("--seed 3", input: "beat\nbear\ngear\near\n/hint\n").stdout.ends_with("""
      The eldest duck mutters: "You can finish in 5 rungs. First say BEAR, for 11 ducks."
      For par, undo 2 rungs, to BEAR with 12 ducks.\n\n
      """)
  })
}

test "each /redo puts back one undone rung, and shows only where I am" with scenarios {
  with_tool(() => {
    expect answers_after("beat bear gear /undo /undo", typed("/redo /redo /redo"))
      == [on_rung(2, "BEAR", 12), on_rung(3, "GEAR", 8), no_redo]
  })
}

test "/redo reverses a whole /restart, and then the /undo before it" with scenarios {
  with_tool(() => {
    answers = answers_after("beat bear ear /undo /restart", typed("/redo /redo gear"))
    expect answers[..2] == [on_rung(2, "BEAR", 12), on_rung(3, "EAR", 16)]
    expect answers[2].ends_with("That's par, in 4 rungs.")
  })
}

test "rungs that were put back together can be undone one at a time" with scenarios {
  with_tool(() => {
    expect answers_after("beat bear /restart /redo", typed("/undo /redo /redo"))
      == [on_rung(1, "BEAT", 16), on_rung(2, "BEAR", 12), no_redo]
  })
}

test "/redo passes over an /undo or /restart that took nothing" with scenarios {
  with_tool(() => {
    expect answers_after("", "/redo\n") == [no_redo]
    expect answers_after("/redo beat /undo /undo /restart", typed("/redo /redo"))
      == [on_rung(1, "BEAT", 16), no_redo]
  })
}

test "refused words, blank lines and other commands leave /redo its rungs" with scenarios {
  with_tool(() => {
    expect answers_after("beat bear /undo", "zzz\n\n/moves\n/hint\nredo\n/redo\n")[4..] == [
      "That's more than one letter from BEAT. For the command, type /redo.",
      on_rung(2, "BEAR", 12),
    ]
  })
}

test "an accepted word leaves nothing to put back, even if it was taken back" with scenarios {
  with_tool(() => {
    expect answers_after("beat bear /restart beet", typed("/redo /ladder"))
      == [no_redo, "BET 8 > BEET 16"]
    expect answers_after("beat bear /undo /undo beat", "/redo\n") == [no_redo]
  })
}
