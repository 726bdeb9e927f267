// The two ways to play, in one shape, so that main needs only one loop.
import ./apprenticeship { Apprenticeship }
import ./puzzle { Par }
import ./save { SaveFile }
import ./session { Session }
import ./story

pub type Mode = single(Session, seed: Int, wanted_par: Par) | lessons(Apprenticeship, SaveFile?)

// Returns true if a puzzle is open, and the player hasn't left it.
pub fn Mode.is_playing(self) -> Bool {
  claim if self is :single(open, _, _) { result == (open.stage is :playing) }

  match self {
    :single(open, _, _) => open.stage is :playing
    :lessons(course, _) => course.is_playing()
  }
}

pub fn Mode.session(self) -> read Session {
  proved require @is_playing()

  match self {
    :single(open, _, _) => open
    :lessons(course, _) => course.session else panic("a lesson is open")
  }
}

// The par that was asked of the open puzzle, which may have been dealt a lower one.
pub fn Mode.wanted_par(self) -> Par {
  proved require @is_playing()

  match self {
    :single(_, _, par) => par
    :lessons(course, _) => course.par()
  }
}

pub fn Mode.opening(self) -> Text {
  proved require @is_playing()

  match self {
    :single(open, seed, _) => story.opening(open.game, seed)
    :lessons(course, _) => {
      heading = story.lesson_heading(course.finished.size + 1, course.plan, course.total())
      "{heading}\n{story.opening(@session().game, course.seed())}"
    }
  }
}

pub fn Mode.answer(edit self, line: [u8]) -> Text {
  proved require @is_playing()

  // The line is handed on once, and its answer is handed back as it is.
  claim before Session.answer(_, entry) { entry == session.normalized(line) }
  claim before Apprenticeship.answer(_, entry) { entry == session.normalized(line) }
  claim Session.answer.calls.size <= 1 and Apprenticeship.answer.calls.size <= 1
  claim if self is :single(_, _, _) {
    last Session.answer returned reply and result == reply
  } else {
    last Apprenticeship.answer returned reply and result == reply
  }

  entry = session.normalized(line)
  match edit self {
    :single(open, _, _) => open.answer(entry)
    :lessons(course, _) => answer_lesson(edit course, entry)
  }
}

// The prover can't follow this call when it's made straight from the match in `Mode.answer`.
fn answer_lesson(edit course: Apprenticeship, entry: Str) -> Text {
  proved require course.is_playing()

  course.answer(entry)
}

// Writes the player's place to the save, if this run has one and it lacks anything.
pub fn Mode.save(edit self) {
  claim if succeeds and self is :lessons(course, some(_)) {
    last SaveFile.keep(_, kept) returned _ and identical(kept, course)
  }

  if edit self is :lessons(course, some(file)) { file.keep(course) }
}

// Deals the next lesson, and returns true, if one has just ended and it wasn't the last.
pub fn Mode.open_next(edit self) -> Bool {
  if edit self is :lessons(course, _) and course.session is none and not course.is_complete() {
    course.open_lesson()
    return true
  }

  false
}

// Returns none unless an apprenticeship is complete.
pub fn Mode.final_report(self) -> Text? {
  if self is :lessons(course, _) and course.is_complete() { course.report() } else { none }
}
