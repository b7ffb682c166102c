// What a reviewer writes when they ask for changes.
import error
import json { Json }
import ./geometry { Crease }

type Words = Text where is_words(it), "must have 1 to 1,000 characters, not all blank, and no NUL"

fn is_words(text: Str) -> Bool {
  not text.is_blank() and text.char_count() <= 1_000 and not text.bytes.has(0)
}

// `crease` is a position in the creases of the version that was reviewed.
pub data NewNote is Json { text: Words, crease: Int? = none }

// `line` is a copy of that crease, since an edit replaces them all.
pub data Note { text: Text, crease: Int? = none, line: Crease? = none }
pub Note is Json { is_saved = true }

pub fn with_lines(written: [NewNote], creases: [Crease]) -> List<Note> {
  claim succeeds == every note in written { points_within(note, creases) }
  claim if succeeds { are_faithful(result, written, creases) }

  var kept = List<Note>()
  for at, note in written {
    line = note.crease.map(
      position => error.check_field(
        "notes[{at}].crease",
        creases.get(position),
        "isn't the position of a crease in this version",
      )
    )
    kept.push(Note { text: note.text, crease: note.crease, line })
  }

  kept
}

// ## What the claims mean

spec fn points_within(note: NewNote, creases: [Crease]) -> Bool {
  if note.crease is some(position) { 0 <= position < creases.size }
}

// Each note keeps its place and its words, and has a line just if it pointed at one.
pub spec fn are_faithful(kept: [Note], written: [NewNote], creases: [Crease]) -> Bool {
  kept.size == written.size and every at in 0..kept.size {
    kept[at].text == written[at].text
      and kept[at].crease == written[at].crease
      and if written[at].crease is some(position) {
        0 <= position < creases.size and kept[at].line == creases[position]
      } else {
        kept[at].line is none
      }
  }
}
