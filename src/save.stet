// The file that keeps an apprenticeship between runs.
import codec
import io
import json { Json }
import sha256
import ./apprenticeship { Apprenticeship }
import ./lexicon { Lexicon }
import ./plan { Plan }
import ./progress { Progress }

// The digest is of the lexicon's words, so a list's name, order and case don't affect it.
pub data WordList { digest: Text, is_supplied: Bool }

pub fn WordList.new(lexicon: Lexicon, is_supplied: Bool) -> WordList {
  WordList { digest: codec.hex(sha256.sha256(lexicon.words.join("\n"))), is_supplied }
}

// It's written with no newline at the end, so that a save that lacks even one byte isn't JSON.
pub data Save { plan: Plan, word_list: WordList, progress: Progress }

Save is Json { is_saved = true }

pub proof fn reads_back(save: Save) { claim json.try_decode<Save>(json.encode(save)) == save }

pub type Refusal = not_a_save | list_missing | other_words

// The file couldn't be written, or another run has written it since this one last did.
pub type Unsaved = failed(io.Error) | overtaken

// No run could ask for this many hints, and a count that began higher might overflow.
const impossible_hints = 1 << 55

fn parse(contents: [u8]) -> Save {
  save = json.decode_saved<Save>(contents) catch _ { fail Refusal.not_a_save }
  if save.progress.current.hints >= impossible_hints { fail Refusal.not_a_save }
  save
}

pub type SaveFile {
  path: Path,
  word_list: WordList,
  contents: List<u8>? = none,        // as this run last read or wrote them
  pub readonly saved: Save? = none,  // what those hold, or none if there's no file yet
}

// Reads the file if there is one, and checks that it was made with the given words.
pub fn SaveFile.open(path: Path, given: WordList) -> SaveFile {
  contents = io.read(path) catch io.Error { reason: :missing, .. } {
    return SaveFile { path, word_list: given }
  }

  saved = parse(contents)
  if saved.word_list.is_supplied and not given.is_supplied { fail Refusal.list_missing }
  if saved.word_list.digest != given.digest { fail Refusal.other_words }

  // The last run may have stopped before its save was durable, and this one is about to show it.
  io.sync_parent(path)
  SaveFile { path, word_list: saved.word_list, contents, saved }
}

// Writes the apprenticeship, unless the file already has it. A crash leaves the old save or the
// new.
pub fn SaveFile.keep(edit self, course: Apprenticeship) {
  claim if succeeds {
    @saved is some(kept) and kept.plan == course.plan and kept.progress == course.progress()
  }

  claim if succeeds and @saved != old @saved { io.update returned _ }

  save = Save { plan: course.plan, word_list: @word_list, progress: course.progress() }
  if @saved == save { return }

  contents = json.encode(save).into_bytes()
  io.update(@path, found => {
    if found is some(bytes) and @contents != bytes { fail Unsaved.overtaken }
    copy contents
  }) catch io.Error(e) {
    fail Unsaved.failed(e)
  }

  @contents = contents
  @saved = save
}
