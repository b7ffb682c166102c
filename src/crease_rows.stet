// Saves and loads a pattern's creases.
import sql { Row }
import server/db { Tx }
import ./access { OwnDraft, Pattern, Viewer }
import ./geometry { Coordinate, Crease, Fold, Point }

data CreaseRow is Row {
  pattern_id: Int,
  position: Int,
  from_x: Coordinate,
  from_y: Coordinate,
  to_x: Coordinate,
  to_y: Coordinate,
  fold: Fold,
}

fn row_of(pattern_id: Int, position: Int, crease: Crease) -> CreaseRow {
  claim result.crease() == crease

  Crease { from, to, fold } = crease
  CreaseRow { pattern_id, position, from_x: from.x, from_y: from.y, to_x: to.x, to_y: to.y, fold }
}

fn CreaseRow.crease(self) -> Crease {
  Crease { from: Point { x: @from_x, y: @from_y }, to: Point { x: @to_x, y: @to_y }, fold: @fold }
}

pub fn insert(edit tx: Tx, draft: OwnDraft, creases: [Crease]) {
  // The claims on the folding checks only cover such creases.
  proved require geometry.is_drawing(creases)

  rows = List.filled_by(creases.size, at => row_of(draft.pattern.id.value, at, creases[at]))
  _ = tx.insert_all(draft.creases(), rows)
}

pub fn clear(edit tx: Tx, draft: OwnDraft) {
  tx.execute("delete from {draft.creases()} where pattern_id = {draft.pattern.id}")
}

pub fn load(edit tx: Tx, rows: sql.Rows<access.Creases>) -> List<Crease> {
  // Each row that the database returns becomes a crease.
  claim if succeeds {
    any Tx.all<CreaseRow>(_, _) returned found { result == found.map(saved => saved.crease()) }
  }

  tx.all<CreaseRow>("select * from {rows} order by position").map(saved => saved.crease())
}

// A pattern's row, and the creases that the database then gave for it. If it still has that
// version later on, they're that version's, since the database only changes them with a new one.
pub type StoredPattern { pub readonly pattern: Pattern, pub readonly creases: List<Crease> }

pub fn load_draft(edit tx: Tx, draft: OwnDraft) -> StoredPattern {
  claim if succeeds { result.pattern == draft.pattern }
  claim if succeeds {
    any OwnDraft.creases(asked) returned own {
      asked.pattern == draft.pattern and any load(_, rows) returned creases {
        identical(rows, own.read_only()) and result.creases == creases
      }
    }
  }

  StoredPattern { pattern: draft.pattern, creases: load(edit tx, draft.creases().read_only()) }
}

// Reads the row again with the creases, so that they're of one version even after an edit.
pub fn load_current(edit tx: Tx, viewer: Viewer) -> StoredPattern {
  claim if succeeds {
    any Viewer.creases(asked) returned own {
      asked.pattern == result.pattern and any load(_, rows) returned creases {
        identical(rows, own) and result.creases == creases
      }
    }
  }

  now = viewer.admit_again(edit tx)
  StoredPattern { pattern: now.pattern, creases: load(edit tx, now.creases()) }
}
