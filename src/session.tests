import ./actions { Action }
import ./fixtures { small_game }
import ./ladder { Rung }
import ./puzzle { Puzzle }

// Returns the answer to the last of the lines.
fn after(lines: [Str]) -> Text {
  var session = Session.new(small_game()), answer = ""
  for line in lines { answer = session.answer(normalized(line)) }
  answer
}

test "a rung is announced with its effect, and the room is drawn" {
  expect after(["  BAT "]) == """
    Changing a consonant for a consonant brings 1 duck. The cauldron quacks.
    [🦆🦆🦆🦆🦆🦆 . . . . . .]
    Rung 1: BAT with 6 ducks. You need COT with 2 ducks.
    """
}

// Every character with Unicode's White_Space property.
const white_space = "\t\n\u{b}\u{c}\r \u{85}\u{a0}\u{1680}\u{2000}\u{2001}\u{2002}\u{2003}\u{2004}"
  + "\u{2005}\u{2006}\u{2007}\u{2008}\u{2009}\u{200a}\u{2028}\u{2029}\u{202f}\u{205f}\u{3000}"

test "any white space at either end of a line counts as a plain space does" {
  entry = each("bat", "/HINT", "undo", "")
  for space in white_space.chars {
    expect after(["{space} {space}{entry}{space} {space}"]) == after([entry])
  }
}

test "the same slip twice running doesn't repeat its joke" {
  expect after(["bat"]).lines()[0] != after(["bat", "hat"]).lines()[0]
}

test "each refusal is explained" {
  expect after(["cut"]) == "That word isn't in the spellbook."
  expect after(["cat"]) == "You're already on CAT."
  expect after(["dog"]) == "That's more than one letter from CAT."
  expect after(["cot", "cat"])
    == "Changing a vowel for a vowel would make 20 ducks, but the room holds 12."
  expect after(["coat", "cat", "coat", "cat"])
    == "Dropping a vowel sends 5 ducks away, but you have 4."
  expect after(["undo"]) == "That word isn't in the spellbook. For the command, type /undo."
  expect after(["/fly"]) == "There's no such command. Try /help."
}

test "the right word with the wrong flock doesn't end the game" {
  var session = Session.new(small_game())
  expect session.answer("cot").contains("Right charm, wrong flock.") and session.stage is :playing
}

test "a win is scored against par" {
  var session = Session.new(small_game())
  _ = session.answer("coat")
  expect session.answer("cot").ends_with("CAT 5 > COAT 7 > COT 2\nThat's par, in 2 rungs.")
  expect session.stage is :won
  expect after(["coat", "cat", "bat", "hat", "cat", "coat", "cot"])
    .ends_with("Par's ladder: CAT 5 > COAT 7 > COT 2\nThat's 7 rungs, 5 over par.")
}

test "undo and restart take rungs back" {
  expect after(["/undo"]) == "There's no rung to take back."
  expect after(["bat", "hat", "/undo", "/ladder"]) == "CAT 5 > BAT 6"
  expect after(["bat", "hat", "/restart"]) == after([""])
}

test "/redo shows a rung as /undo does, even one with no moves" {
  rules = fixtures.small_rules("bat cat cot")
  var session = Session.new(Game.new(Puzzle.new(rules, Rung { word: "cat", flock: 6 }, ["bat"])))
  for line in ["cot", "/undo"] { _ = session.answer(line) }
  expect session.answer(normalized(" /REDO ")) == """
    [🦆🦆🦆🦆🦆🦆🦆🦆🦆🦆🦆🦆]
    Rung 1: COT with 12 ducks. You need BAT with 7 ducks.
    No word will work from here. Try /undo.
    """
}

test "rungs that are put back count against par" {
  expect after(["coat", "cat", "bat", "hat", "/restart", "/redo", "cat", "coat", "cot"])
    .ends_with("That's 7 rungs, 5 over par.")
}

// The model keeps the whole ladder from before each /undo or /restart that took something.
test "after any play, /redo goes back through the ladders that I had" (actions: List<Action>) {
  var session = Session.new(small_game()), earlier = List<List<Rung>>()
  for action in actions {
    if session.stage is not :playing { return }
    line = action.line(session.game)
    if line == "/solve" or line == "/quit" { continue }

    before = copy session.game.rungs
    is_accepted = session.game.moves().any(rung => rung.word == line)
    answer = session.answer(line)
    if is_accepted {
      earlier.clear()
    } else if line == "/undo" or line == "/restart" {
      if before.size > 1 { earlier.push(before) }
    } else if line == "/redo" {
      expect (answer == "There's no rung to put back.") == earlier.is_empty()
      expect session.game.rungs == (earlier.pop() else before)
    }
  }

  if session.stage is not :playing { return }
  for rungs in reverse earlier {
    expect session.answer("/redo") == story.status(session.game) and session.game.rungs == rungs
  }

  expect session.answer("/redo") == "There's no rung to put back."
}

test "the moves are grouped by flock, without those that the room forbids" {
  expect after(["coat", "cat", "/moves"]) == """
    From CAT with 2 ducks, you can say:
      3 ducks:  BAT HAT
      4 ducks:  COAT COT
    """
}

test "a player with no moves is told so, and a hint shows the way back" {
  rules = fixtures.small_rules("bat cat cot")
  var session = Session.new(Game.new(Puzzle.new(rules, Rung { word: "cat", flock: 6 }, ["bat"])))
  expect session.answer("cot").ends_with("No word will work from here. Try /undo.")
  expect session.answer("/moves") == "No word will work from here. Try /undo."
  expect session.answer("/hint") == """
    The eldest duck sighs: "This is a dead end. Undo 1 rung, to CAT with 6 ducks.
    Then say BAT, for 7 ducks. You can finish in 1 rung from there."
    """
}

test "a hint passes over the target word if the flock would be wrong, and is counted" {
  expect after(["/hint"])
    == "The eldest duck mutters: \"You can finish in 2 rungs. First say COAT, for 7 ducks.\""
  expect after(["/hint", "coat", "cot"]).ends_with("wants credit for 1 hint.")
}

test "a command's name can be a rung" {
  rules = fixtures.small_rules("hint hunt lint")
  var session = Session.new(Game.new(Puzzle.new(rules, Rung { word: "lint", flock: 1 }, ["hint"])))
  expect session.answer("hint").contains("That's par")
}

test "redo without its slash can be a rung" {
  rules = fixtures.small_rules("red redo")
  var session = Session.new(Game.new(Puzzle.new(rules, Rung { word: "red", flock: 1 }, ["redo"])))
  expect session.answer("redo").contains("That's par")
}

test "giving up shows par's ladder, and ends the game" {
  var session = Session.new(small_game())
  expect session.answer("/solve").ends_with("CAT 5 > COAT 7 > COT 2") and session.stage is :given_up
}

test "any line gets an answer that's safe to print" (line: List<u8>) {
  var session = Session.new(small_game())
  answer = session.answer(normalized(line))
  expect not answer.is_empty() and answer.bytes.all(byte => byte == '\n' or byte >= ' ')
}

test "/help lists every command" {
  expect after(["/help"]) == """
    Type a word that's one letter from the last, or one of these:
      /moves    list the words that you can say next
      /hint     ask for the next rung toward both the charm and the flock
      /undo     take back the last rung
      /restart  go back to the first word
      /redo     put back what /undo or /restart took
      /ladder   show your ladder so far
      /rules    show what each slip does
      /solve    give up, and see par's ladder
      /help     show this list
      /quit     leave the ducks to it
    """
}

test "undone rungs don't count against par, but hints are remembered" {
  expect after(["bat", "/hint", "/restart", "/hint", "hat", "/undo", "dog", "coat", "cot"]) == """
    Dropping a vowel sends 5 ducks away. Wet footprints lead to the door.
    COT with 2 ducks! The charm takes hold, just as your master opens the door.
    Your ladder: CAT 5 > COAT 7 > COT 2
    That's par, in 2 rungs.
    The eldest duck wants credit for 2 hints.
    """
}

test "only the winning rung is told that the charm takes hold" {
  for lines in [["at"], ["cot"], ["coat"], ["/solve"], ["/quit"]] {
    expect not after(lines).contains("takes hold")
  }
}

test "a dead end's hint counts the rungs back, and the rungs on from there" {
  rules = fixtures.small_rules("bat cat hat hit")
  puzzle = Puzzle.new(rules, Rung { word: "cat", flock: 1 }, ["hat", "hit"])
  var session = Session.new(Game.new(puzzle))
  for word in ["bat", "hat", "cat"] { _ = session.answer(word) }
  expect session.answer("/hint") == """
    The eldest duck sighs: "This is a dead end. Undo 3 rungs, to CAT with 1 duck.
    Then say HAT, for 2 ducks. You can finish in 2 rungs from there."
    """
}

test "at a dead end, the way back to par is counted from the top, and not from the way out" {
  rules = fixtures.small_rules("at cat hat hit")
  puzzle = Puzzle.new(rules, Rung { word: "cat", flock: 3 }, ["hat", "hit"])
  var session = Session.new(Game.new(puzzle))
  for word in ["at", "cat"] { _ = session.answer(word) }
  expect session.answer("/hint") == """
    The eldest duck sighs: "This is a dead end. Undo 1 rung, to AT with 0 ducks.
    Then say HAT, for 4 ducks. You can finish in 2 rungs from there."
    For par, undo 2 rungs, to CAT with 3 ducks.
    """
}

test "/report is a command only in a lesson" {
  expect after(["/report"]) == "There's no such command. Try /help."
  expect after(["report"]) == "That word isn't in the spellbook."

  var lesson = Session.new(small_game(), is_lesson: true)
  expect lesson.answer("report").ends_with("For the command, type /report.")
  expect lesson.answer("/help") == after(["/help"])
    .replace("  /solve", "  /report   show your marks for the lessons so far\n  /solve")
}
