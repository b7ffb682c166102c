// What a reviewer writes when they ask for changes.
import error
import json { Json }
import ./geometry { Crease }

type Words = Text where is_words(it), "must have 1 to 1,000 characters, not all blank, and no NUL"

fn is_words(text: Str) -> Bool {
  not text.is_blank() and text.char_count() <= 1_000 and not text.bytes.has(0)
}

// `crease` is a position in the creases of the version that was reviewed.
pub data NewNote is Json { text: Words, crease: Int? = none }

// `line` is a copy of that crease, since an edit replaces them all.
pub data Note { text: Text, crease: Int? = none, line: Crease? = none }
pub Note is Json { is_saved = true }

pub fn with_lines(written: [NewNote], creases: [Crease]) -> List<Note> {
  var kept = List<Note>()
  for at, note in written {
    line = note.crease.map(
      position => error.check_field(
        "notes[{at}].crease",
        creases.get(position),
        "isn't the position of a crease in this version",
      )
    )
    kept.push(Note { text: note.text, crease: note.crease, line })
  }

  kept
}
