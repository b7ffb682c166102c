// The routes that save and show patterns.
import error
import format
import json { Json }
import server/db { Page, Tx }
import server/http { Created }
import server/owned
import server/row
import server/verbs { Verbs }
import ./access { Designer, Login, Member, OwnDraft, Pattern, Viewer }
import ./crease_rows
import ./geometry { Crease, Sheet }

pub fn add_routes(edit router: http.Router<Login>) {
  router.query("GET /patterns", list_patterns)
  router.read("GET /published", list_published)
  router.query("GET /patterns/:id", show_pattern)

  // There's room for the most creases, even in indented JSON.
  router.with(http.Options { max_body: 2_000_000, cpu: 1s }, group => {
    group.change("POST /patterns", add_pattern)
    group.change("PUT /patterns/:id", edit_pattern)
  })
}

// ## Reading

// Reads a list's `after` and `limit` from the query string.
pub type Paging = owned.Wanted<100>

fn list_patterns(caller: Member, edit tx: Tx, paging: Paging) -> Page<Pattern> {
  access.patterns_of(edit tx, caller, paging.page())
}

fn list_published(_: Member, paging: Paging) -> Page<Pattern> {
  access.published_patterns(paging.page())
}

data Detail is Json {
  pattern: format.Flat<Pattern>,
  former_designers: List<Text>,
  creases: List<Crease>,
}

fn show_pattern(viewer: Viewer, edit tx: Tx) -> Detail {
  Detail {
    pattern: format.Flat(viewer.pattern),
    former_designers: viewer.former_designers(edit tx),
    creases: crease_rows.load(edit tx, viewer.creases()),
  }
}

// ## Saving

const max_creases = 5_000

type Title = Text
  where not it.is_blank() and it.char_count() <= 200, "must have 1 to 200 characters"

type CreaseList = List<Crease> where it.size <= max_creases
data Design is Json { title: Title, sheet: Sheet, creases: CreaseList }

fn add_pattern(caller: Member, edit tx: Tx, design: Design) -> Created<Pattern> {
  claim before crease_rows.insert(_, _, creases) {
    creases == design.creases and geometry.first_flaw(design.sheet, creases) is none
  }

  refuse_flaws(design)
  draft = access.add_draft(edit tx, caller, design.title, design.sheet)
  crease_rows.insert(edit tx, draft, design.creases)
  Created(draft.pattern)
}

// `version` is the one that the edit is based on.
data Edit is Json { design: format.Flat<Design>, version: Int? = none }

// Replaces the whole design. That makes a new version, even if nothing differs.
fn edit_pattern(designer: Designer, edit tx: Tx, new: Edit) -> Pattern {
  claim if succeeds { OwnDraft.clear_approvals called }

  // An edit that names any other version is refused, and hasn't touched the draft or its approvals.
  claim if new.version is some(named) and named != designer.pattern.version {
    fails error.Error { status: 409, .. }
      and OwnDraft.row never called
      and OwnDraft.creases never called
      and OwnDraft.clear_approvals never called
  }

  claim before crease_rows.insert(_, _, creases) {
    creases == new.design.value.creases
      and geometry.first_flaw(new.design.value.sheet, creases) is none
  }

  design = new.design.value
  draft = designer.draft(new.version)
  refuse_flaws(design)
  draft.clear_approvals(edit tx)
  edited = row.required(tx.execute_one<Pattern>("""
    update {draft.row()}
    set version = version + 1, title = {design.title},
      width = {design.sheet.width}, height = {design.sheet.height}
    where id = {draft.pattern.id} returning *
    """))
  crease_rows.clear(edit tx, draft)
  crease_rows.insert(edit tx, draft, design.creases)
  edited
}

fn refuse_flaws(design: Design) {
  claim succeeds == (geometry.first_flaw(design.sheet, design.creases) is none)

  flaw = geometry.first_flaw(design.sheet, design.creases) else return
  fail match flaw {
    :off_sheet(at) => error.bad_request("creases[{at}] leaves the sheet", code: "off_sheet")
    :no_length(at) => error.bad_request("creases[{at}] ends where it starts", code: "no_length")
    :overlap(a, b) => error.bad_request("creases[{a}] and creases[{b}] overlap", code: "overlap")
  }
}
