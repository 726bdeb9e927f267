import ./fixtures { dealable_lexicon, small_game, small_rules }
import ./lexicon { Lexicon }
import ./puzzle { Puzzle }
import ./session { Session }

const small_table = """
  The room holds 12 ducks. The vowels are a, e, i, o and u.
    changing a vowel for a vowel               doubles the flock
    changing a consonant for a consonant       brings 1 duck
    changing a vowel for a consonant, or back  sends 1 duck away
    adding a vowel                             brings 2 ducks
    adding a consonant                         brings 4 ducks
    dropping a vowel                           sends 5 ducks away
    dropping a consonant                       sends 3 ducks away
  """

test "the opening gives the start, both targets, par and the rules" {
  expect opening(small_game(), 77) == """
    ONE LETTER, MORE DUCKS (seed 77)

    The charm was COT. You said CAT. Now there are ducks.
    Work back to COT by changing, adding or dropping one letter at a time, and
    arrive with exactly the 2 ducks that your master ordered. Par is 2 rungs.

    {small_table}

    Type a word. /moves lists the ones that work, and /help has more.

    [🦆🦆🦆🦆🦆 . . . . . . .]
    Rung 0: CAT with 5 ducks. You need COT with 2 ducks.
    """
}

test "/rules gives the same table at any point in the game" {
  var session = Session.new(small_game())
  expect session.answer("/rules") == small_table
  _ = session.answer("bat")
  expect session.answer("/rules") == small_table
}

// Returns what the text has between these two phrases.
fn quoted(text: Str, before: Str, after: Str) -> Text {
  rest = text.cut_text(before).1 else panic("the text lacks `{before}`")
  rest.cut_text(after).0
}

fn number_in(text: Str, before: Str) -> Int {
  quoted(text, before, " ").to_int() else panic("no number follows `{before}`")
}

// Works out the next flock from one row of the table, as a player would.
fn promised_flock(screen: Str, row: Str, flock: Int) -> Int? {
  effect = quoted(screen, "  {row}  ", "\n").trim()
  count = if effect == "doubles the flock" {
    flock * 2
  } else if effect.ends_with(" away") {
    flock - number_in(effect, "sends ")
  } else {
    flock + number_in(effect, "brings ")
  }

  if 0 <= count <= number_in(screen, "The room holds ") { count } else { none }
}

// The row that a player would look up for each of these words, coming from "coat".
const slips_from_coat: List<(Text, Text)> = [
  ("coot", "changing a vowel for a vowel"),
  ("boat", "changing a consonant for a consonant"),
  ("colt", "changing a vowel for a consonant, or back"),
  ("coau", "changing a vowel for a consonant, or back"),
  ("coati", "adding a vowel"),
  ("coats", "adding a consonant"),
  ("cat", "dropping a vowel"),
  ("oat", "dropping a consonant"),
]

test "in any room and with any flock, each slip does what the table promises" (room: Room) {
  words = slips_from_coat.map(slip => slip.0).join(" ")
  rules = ladder.Rules { lexicon: Lexicon.parse("coat {words}"), room }
  screen = effects(room)
  for flock in 0..=room.capacity {
    for (word, row) in slips_from_coat {
      if promised_flock(screen, row, flock) is some(promised) {
        expect rules.step(Rung { word: "coat", flock }, word).flock == promised
      } else {
        expect rules.step(Rung { word: "coat", flock }, word) fails :too_few(_) | :too_many(_)
      }
    }
  }
}

test "any deal's opening names the place that wins, and the rungs that it takes" (
  seed: Int,
  left_out: u16,
) {
  var game = Game.new(puzzle.deal(dealable_lexicon(left_out), seed, 4))
  screen = opening(game, seed)
  expect quoted(screen, "You said ", ".").lower_ascii() == game.top().word
  expect screen.contains(effects(game.puzzle.rules.room))

  for rung in copy game.puzzle.solution[1..] { game.say(rung.word) }
  expect game.is_won() and game.height() == number_in(screen, "Par is ")
  expect quoted(screen, "Work back to ", " ").lower_ascii() == game.top().word
  expect number_in(screen, "arrive with exactly the ") == game.top().flock
}

test "an empty room and a full one are drawn, and told of" {
  rules = small_rules("at cat cot it")
  var game = Game.new(Puzzle.new(rules, Rung { word: "cat", flock: 3 }, ["cot"]))
  game.say("at")
  expect commotion(game)
    == "Dropping a consonant sends 3 ducks away. One last feather drifts to the floor."
  expect status(game).lines()[0] == "[ . . . . . . . . . . . .]"
  game.say("it")
  expect commotion(game)
    == "Changing a vowel for a vowel doubles the flock. Silence. Twice nothing is nothing."

  game.restart()
  for word in ["cot", "cat"] { game.say(word) }
  expect status(game).lines()[0] == "[🦆🦆🦆🦆🦆🦆🦆🦆🦆🦆🦆🦆]"
}
