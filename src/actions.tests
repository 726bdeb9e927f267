// A line of play, for tests to draw. It only becomes text once there's a game to type it into.
import ./game { Game }

pub type Action =
  | say_move(pick: u8)      // a word that will be accepted
  | say_neighbor(pick: u8)  // a word that's one edit away, though the flock may forbid it
  | say_any(pick: u8)       // any listed word, or one that isn't
  | follow_hint             // what a hint would advise, without asking for one
  | hint
  | undo
  | restart
  | redo
  | other(pick: u8)

// None of these moves the player, though the first two end the puzzle.
const other_lines: List<Text> = [
  "/solve", "/quit", "", "hint", "redo", "/moves", "/report", "/ladder", "/help", "/fly",
]

fn picked(choices: [Text], pick: u8) -> Text {
  if choices.is_empty() { "" } else { choices[Int(pick) % choices.size] }
}

pub fn Action.line(self, game: Game) -> Text {
  lexicon = game.puzzle.rules.lexicon
  match self {
    :say_move(pick) => picked(game.moves().map(rung => rung.word), pick)
    :say_neighbor(pick) => {
      top = lexicon.words.find(game.top().word) else panic("every rung is listed")
      picked(lexicon.links(top).map(link => lexicon.words[link.to]), pick)
    }
    :say_any(pick) => picked(lexicon.words + ["unlisted"], pick)
    :follow_hint => {
      advice = game.hint()
      if advice.undo > 0 { "/undo" } else { advice.route[1].word }
    }
    :hint => "/hint"
    :undo => "/undo"
    :restart => "/restart"
    :redo => "/redo"
    :other(pick) => picked(other_lines, pick)
  }
}
