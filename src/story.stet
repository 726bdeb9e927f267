// All that the game says to the player, about a puzzle and then about lessons. No text here ends
// with a newline. The warnings and errors, which go to standard error, are in main.stet.
import unicode
import ./command { Command }
import ./ducks { Effect, Room }
import ./game { Game, Hint, Retreat }
import ./ladder { Refusal, Rung }
import ./marks { Lesson, full_marks }
import ./plan { Plan }
import ./shell
import ./slips { Slip }

fn duck_count(count: Int) -> Text { count.with_noun("duck", "ducks") }
fn rung_count(count: Int) -> Text { count.with_noun("rung", "rungs") }
fn charm(rung: Rung) -> Text { rung.word.upper_ascii() }
fn place(rung: Rung) -> Text { "{charm(rung)} with {duck_count(rung.flock)}" }

table slip_text(slip: Slip) -> Str {
  :change_vowel     => "changing a vowel for a vowel"
  :change_consonant => "changing a consonant for a consonant"
  :change_across    => "changing a vowel for a consonant, or back"
  :add_vowel        => "adding a vowel"
  :add_consonant    => "adding a consonant"
  :drop_vowel       => "dropping a vowel"
  :drop_consonant   => "dropping a consonant"
}

fn effect_text(effect: Effect) -> Text {
  match effect {
    :double => "doubles the flock"
    :add(amount) => "brings {duck_count(amount)}"
    :remove(amount) => "sends {duck_count(amount)} away"
  }
}

pub fn effects(room: Room) -> Text {
  rows: List<List<Text>> =
    Slip.all.map(slip => ["  {slip_text(slip)}", effect_text(room.effect(slip))])
  heading = "The room holds {duck_count(room.capacity)}. The vowels are a, e, i, o and u."
  "{heading}\n{unicode.format_table(rows, []).trim_end()}"
}

const stuck = "No word will work from here. Try /undo."

// Says where the player is and has to get to, and draws the room.
pub fn status(game: Game) -> Text {
  top = game.top()
  picture = "🦆".repeat(top.flock) + " .".repeat(game.puzzle.rules.room.capacity - top.flock)
  goal = "Rung {game.height()}: {place(top)}. You need {place(game.puzzle.target())}."
  if game.moves().is_empty() { "[{picture}]\n{goal}\n{stuck}" } else { "[{picture}]\n{goal}" }
}

pub fn opening(game: Game, seed: Int) -> Text {
  claim never panics
  claim terminates

  target = game.puzzle.target()
  """
    ONE LETTER, MORE DUCKS (seed {seed})

    The charm was {charm(target)}. You said {charm(game.puzzle.start())}. Now there are ducks.
    Work back to {charm(target)} by changing, adding or dropping one letter at a time, and
    arrive with exactly the {duck_count(target.flock)} that your master ordered. Par is {rung_count(game.puzzle.par())}.

    {effects(game.puzzle.rules.room)}

    Type a word. /moves lists the ones that work, and /help has more.

    {status(game)}
    """
}

// Tells of the ducks that came or went with the top rung.
pub fn commotion(game: Game) -> Text {
  require game.height() > 0

  from = game.rungs[game.height() - 1]
  to = game.top()
  slip = slips.between(from.word, to.word) else panic("the referee allowed this rung")
  effect = game.puzzle.rules.room.effect(slip)
  sound = match effect {
    :double if from.flock == 0 => "Silence. Twice nothing is nothing."
    :double => "QUACK QUACK!"
    :add(_) => arrivals[game.height() % arrivals.size]
    :remove(_) if to.flock == 0 => "One last feather drifts to the floor."
    :remove(_) => departures[game.height() % departures.size]
  }

  "{sentence_start(slip_text(slip))} {effect_text(effect)}. {sound}"
}

const arrivals: List<Text> = [
  "Soot tumbles down the chimney.",
  "The cauldron quacks.",
  "So that's what was in your hat.",
  "The cat moves to a higher shelf.",
]

const departures: List<Text> = [
  "There's a small, offended pop.",
  "The window bangs.",
  "Wet footprints lead to the door.",
  "Your sandwich has gone too.",
]

fn sentence_start(words: Str) -> Text { words[..1].upper_ascii() + words[1..] }

pub const fizzle = "Right charm, wrong flock. It fizzles."

pub fn refusal(game: Game, reason: Refusal) -> Text {
  top = game.top()
  room = game.puzzle.rules.room
  match reason {
    :unlisted => "That word isn't in the spellbook."
    :same_word => "You're already on {charm(top)}."
    :too_far => "That's more than one letter from {charm(top)}."
    :too_few(slip) => "{sentence_start(slip_text(slip))} {effect_text(room.effect(slip))}, but you have {top.flock}."
    :too_many(slip) => {
      count = room.effect(slip).applied_to(top.flock)
      "{sentence_start(slip_text(slip))} would make {duck_count(count)}, but the room holds {room.capacity}."
    }
  }
}

// Follows the refusal of a word that's also a command's name.
pub fn command_tip(name: Str) -> Text { "For the command, type /{name}." }

pub const no_such_command = "There's no such command. Try /help."
pub const nothing_to_undo = "There's no rung to take back."
pub const nothing_to_redo = "There's no rung to put back."
pub const farewell = "You tiptoe out and shut the door."

table summary(command: Command) -> Str {
  :moves   => "list the words that you can say next"
  :hint    => "ask for the next rung toward both the charm and the flock"
  :undo    => "take back the last rung"
  :restart => "go back to the first word"
  :redo    => "put back what /undo or /restart took"
  :ladder  => "show your ladder so far"
  :rules   => "show what each slip does"
  :report  => "show your marks for the lessons so far"
  :solve   => "give up, and see par's ladder"
  :help    => "show this list"
  :quit    => "leave the ducks to it"
}

pub fn help(offered: [Command]) -> Text {
  rows: List<List<Text>> = offered.map(command => ["  /{command.name}", "{summary(command)}"])
  heading = "Type a word that's one letter from the last, or one of these:"
  "{heading}\n{unicode.format_table(rows, []).trim_end()}"
}

pub fn ladder_text(rungs: [Rung]) -> Text {
  rungs.map(rung => "{charm(rung)} {rung.flock}").join(" > ")
}

// Lists the words that can come next, by the flock that they'd leave.
pub fn moves(game: Game) -> Text {
  rungs = game.moves().sorted_by(rung => rung.flock)
  if rungs.is_empty() { return stuck }

  var rows = List<List<Text>>()
  for group in rungs.chunks_by(rung => rung.flock) {
    rows.push(["  {duck_count(group[0].flock)}:", group.map(rung => charm(rung)).join(" ")])
  }

  "From {place(game.top())}, you can say:\n{unicode.format_table(rows, []).trim_end()}"
}

fn next_step(advice: Hint) -> Text {
  require advice.route.size >= 2
  proved require advice.route.size >= 2

  left = "You can finish in {rung_count(advice.route.size - 1)}"
  next = "say {charm(advice.route[1])}, for {duck_count(advice.route[1].flock)}"
  if advice.undo == 0 { return "The eldest duck mutters: \"{left}. First {next}.\"" }

  back = "Undo {rung_count(advice.undo)}, to {place(advice.route[0])}"
  "The eldest duck sighs: \"This is a dead end. {back}.\nThen {next}. {left} from there.\""
}

pub fn hint(advice: Hint, for_par: Retreat?) -> Text {
  proved require advice.route.size >= 2

  retreat = for_par else return next_step(advice)
  "{next_step(advice)}\nFor par, undo {rung_count(retreat.undo)}, to {place(retreat.rung)}."
}

pub fn surrender(game: Game) -> Text {
  "Your master rolls up a sleeve, and shows you how it's done:\n{ladder_text(game.puzzle.solution)}"
}

pub fn victory(game: Game, hints: Int) -> Text {
  proved require game.is_won()

  par = game.puzzle.par()
  var lines: List<Text> = [
    "{place(game.top())}! The charm takes hold, just as your master opens the door.",
    "Your ladder: {ladder_text(game.rungs)}",
  ]
  if game.height() == par {
    lines.push("That's par, in {rung_count(par)}.")
  } else {
    lines.push("Par's ladder: {ladder_text(game.puzzle.solution)}")
    lines.push("That's {rung_count(game.height())}, {game.height() - par} over par.")
  }

  if hints > 0 {
    lines.push("The eldest duck wants credit for {hints.with_noun("hint", "hints")}.")
  }

  lines.join("\n")
}

// Comes before a lesson's opening.
pub fn lesson_heading(number: Int, plan: Plan, total: Int) -> Text {
  "Lesson {number} of {plan.lessons}. Marks so far: {total}."
}

pub fn earnings(number: Int, lesson: Lesson) -> Text {
  "Lesson {number} earns {lesson.marks()} of {full_marks} marks."
}

pub fn options(plan: Plan) -> Text {
  "--lessons {plan.lessons} --seed {plan.seed} --par {plan.par}"
}

fn report_line(number: Int, lesson: Lesson) -> Text {
  charms = "{charm(lesson.rungs[0])} to {charm(lesson.target)}"
  outcome = if lesson.is_won() { "won in {lesson.height()}" } else { "given up" }
  score = "hints {lesson.hints}, marks {lesson.marks()}"
  "Lesson {number}: {charms}, par {lesson.par}, {outcome}, {score}"
}

// `list_name` is none for the built-in list.
pub fn report(plan: Plan, list_name: Str?, finished: [Lesson], total: Int) -> Text {
  var text = "Apprenticeship: {options(plan)}"
  if list_name is some(name) { text.add(" --words {shell.quote(name)}") }
  for at, lesson in finished { text.add("\n{report_line(at + 1, lesson)}") }

  "{text}\nTotal: {total} of {full_marks * finished.size}"
}
