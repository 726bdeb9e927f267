import ./ducks { Room }
import ./game { Game }
import ./ladder { Rules, Rung }
import ./lexicon { Lexicon }
import ./puzzle { Puzzle }

// Rules with a room for 12 ducks, and effects that tests can work out by hand.
pub fn small_rules(words: Str) -> Rules {
  room = Room {
    capacity: 12,
    effects: [
      :double,     // change_vowel
      :add(1),     // change_consonant
      :remove(1),  // change_across
      :add(2),     // add_vowel
      :add(4),     // add_consonant
      :remove(5),  // drop_vowel
      :remove(3),  // drop_consonant
    ],
  }

  Rules { lexicon: Lexicon.parse(words), room }
}

// From "cat" with 5 ducks to "cot" with 2, by way of "coat".
pub fn small_game() -> Game {
  rules = small_rules("at bat cat coat cot dog hat hint")
  Game.new(Puzzle.new(rules, Rung { word: "cat", flock: 5 }, ["coat", "cot"]))
}

// Words with every kind of slip between them, and two that are cut off from the rest.
const pool = "at bat boat bot cat coat cot colt cut oat emu emus"

// Returns "cat" and the words of the pool that the bits don't leave out.
pub fn words_from_pool(left_out: u16) -> Text {
  var words = "cat"
  for at, word in pool.words().list() {
    if (left_out >> at) & 1 == 0 { words.add(" {word}") }
  }

  words
}

// Some of the pool's words, from which a puzzle can always be dealt. A deal needs two words that
// are one edit apart, so "cot" is always there beside "cat".
pub fn dealable_words(left_out: u16) -> Text { "cot {words_from_pool(left_out)}" }

pub fn dealable_lexicon(left_out: u16) -> Lexicon { Lexicon.parse(dealable_words(left_out)) }
