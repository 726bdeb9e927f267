// Answers each line that the player types.
import unicode
import ./command { Command }
import ./game { Game, holds_no_win }
import ./ladder
import ./story

// Whether play goes on, or how it ended.
pub type Stage = playing | won | given_up | quit

pub type Session {
  pub readonly game: Game,
  pub readonly is_lesson: Bool,
  pub readonly hints: Size = 0,
  pub readonly is_just_hinted: Bool = false,  // the ladder hasn't changed since the last hint
  pub readonly stage: Stage = :playing,
}
  claim (@stage is :won) == @game.is_won()
  // Play never goes on past a rung that has both the charm and the flock.
  claim @stage is :won or not @game.rungs.has(@game.puzzle.target())
  // So /redo can't win.
  claim holds_no_win(@game.puzzle, @game.taken)

pub fn Session.new(
  take game: Game,
  is_lesson: Bool = false,
  hints: Size = 0,
  is_just_hinted: Bool = false,
) -> Session {
  proved require not game.rungs.has(game.puzzle.target()) and holds_no_win(game.puzzle, game.taken)
  claim identical(result.game, game) and result.hints == hints and result.stage is :playing
  claim result.is_lesson == is_lesson and result.is_just_hinted == is_just_hinted

  Session { game, is_lesson, hints, is_just_hinted }
}

// What /hint says about the ladder as it stands. This doesn't count it.
pub fn Session.hint_text(self) -> Text {
  proved require @stage is :playing

  advice = @game.hint()
  story.hint(advice, @game.retreat_for_par(advice))
}

fn Session.offers(self, command: Command) -> Bool { command != :report or @is_lesson }

fn Session.run(edit self, command: Command) -> Text {
  proved require @stage is :playing

  match command {
    :moves => story.moves(@game)
    :hint => {
      @hints += 1
      @is_just_hinted = true
      @hint_text()
    }
    :undo => if @game.undo() { story.status(@game) } else { story.nothing_to_undo }
    :restart => {
      @game.restart()
      story.status(@game)
    }
    :redo => if @game.redo() { story.status(@game) } else { story.nothing_to_redo }
    :ladder => story.ladder_text(@game.rungs)
    :rules => story.effects(@game.puzzle.rules.room)
    // Only a single puzzle gets here. An apprenticeship has the marks, and answers this itself.
    :report => story.no_such_command
    :solve => {
      @stage = :given_up
      story.surrender(@game)
    }
    :help => story.help(Command.all.filter(other => @offers(other)))
    :quit => {
      @stage = :quit
      story.farewell
    }
  }
}

fn Session.say(edit self, word: Str) -> Text {
  proved require @stage is :playing

  @game.say(word) catch reason {
    refusal = story.refusal(@game, reason)
    is_command = Command.from_name(word) is some(command) and @offers(command)
    return if is_command { "{refusal} {story.command_tip(word)}" } else { refusal }
  }

  commotion = story.commotion(@game)
  if @game.is_won() {
    @stage = :won
    return "{commotion}\n{story.victory(@game, @hints)}"
  }

  is_near_miss = word == @game.puzzle.target().word
  fizzle = if is_near_miss { "\n{story.fizzle}" } else { "" }
  "{commotion}{fizzle}\n{story.status(@game)}"
}

fn Session.reply_to(edit self, entry: Str) -> Text {
  proved require @stage is :playing

  if entry.is_empty() { return story.status(@game) }
  name = entry.strip_prefix("/") else return @say(entry)
  command = Command.from_name(name) else return story.no_such_command
  @run(command)
}

// Returns the entry that a typed line stands for.
pub fn normalized(line: [u8]) -> Text {
  claim never panics
  claim terminates

  unicode.trim(line.utf8_lossy()).lower_ascii()
}

// The entry comes from `normalized`.
pub fn Session.answer(edit self, entry: Str) -> Text {
  require @stage is :playing
  proved require @stage is :playing
  spec earlier = (old self).game

  // The exception is for overflow in the count of hints, which would take 2^56 of them.
  claim never panics except [Session.run]
  claim terminates

  // A win is announced exactly when the game is won, and the answer ends with it.
  claim (story.victory called) == @game.is_won()
  claim every story.victory returned announcement { result.ends_with(announcement) }

  // Nothing else ends a session, unless the player asks.
  claim (@stage is :playing) == not (@game.is_won() or entry == "/solve" or entry == "/quit")
  claim (@stage is :given_up) == (entry == "/solve")

  // Each hint is counted, and none is ever refunded.
  claim @hints == old @hints + if entry == "/hint" { 1 } else { 0 }

  // The latest hint is remembered until the ladder changes, and no longer.
  claim @is_just_hinted
    == (entry == "/hint" or (old @is_just_hinted and @game.rungs == earlier.rungs))

  // A word adds its rung if the rules allow it, and otherwise changes nothing.
  claim if not entry.is_empty() and not entry.starts_with("/") {
    if ladder.is_allowed(earlier.puzzle.rules, earlier.top(), entry) {
      @game.rungs == earlier.rungs + [@game.top()]
        and @game.top().word == entry
        and @game.taken.is_empty()
    } else {
      identical(self, old self)
    }
  }

  // Only three commands move the player, and nothing changes the puzzle.
  claim if entry.is_empty() or entry.starts_with("/") {
    entry == "/undo" or entry == "/restart" or entry == "/redo" or identical(@game, earlier)
  }

  claim if entry == "/undo" {
    @game.rungs == earlier.rungs[..max(earlier.rungs.size - 1, 1)]
  }

  claim if entry == "/restart" { @game.rungs == earlier.rungs[..1] }
  claim identical(@game.puzzle, earlier.puzzle)

  // What /undo or /restart took, if anything, is kept as one piece, which /redo puts back.
  claim if entry == "/undo" or entry == "/restart" {
    if earlier.rungs.size > 1 {
      @game.taken == earlier.taken + [earlier.rungs[@game.rungs.size..]]
    } else {
      identical(self, old self)
    }
  }

  claim if entry == "/redo" {
    if earlier.taken.last() is some(latest) {
      @game.rungs == earlier.rungs + latest
        and @game.taken == earlier.taken[..earlier.taken.size - 1]
    } else {
      identical(self, old self)
    }
  }

  // A hint is about the ladder as it stands, and is passed on as it was found.
  claim (story.hint called) == (entry == "/hint")
  claim before Game.hint(game) { identical(game, (old self).game) }
  claim before story.hint(advice, _) { last Game.hint returned found and advice == found }
  claim before Game.retreat_for_par(game, advice) {
    identical(game, (old self).game) and last Game.hint returned found and advice == found
  }

  claim before story.hint(_, for_par) {
    last Game.retreat_for_par returned found and for_par == found
  }

  claim every story.hint returned words { result == words }

  height = @game.height()
  reply = @reply_to(entry)

  // A line only adds rungs or only takes them, so the ladder has changed just if its height has.
  // That saves keeping a copy of a long ladder to compare it with.
  if @game.height() != height { @is_just_hinted = false }
  reply
}

// Whatever line has just taken rungs back, /redo gives me exactly the ladder that I had before.
// Nothing calls this, since its claim is proved for every session and entry.
pub fn redo_gives_back_my_ladder(take session: Session, entry: Str) -> Bool {
  proved require session.stage is :playing
  claim result

  before = copy session.game.rungs
  _ = session.answer(entry)
  if session.game.rungs.size >= before.size { return true }
  _ = session.answer("/redo")
  session.game.rungs == before
}
