// The tables, and the statements on them that more than one of the other parts needs.
part of access

// ## Accounts

pub type Accounts {}

Accounts is tables.Shared {
  name = "account"
  fixed = ["name"]
}

// ## Patterns

pub type Patterns {}

Patterns is tables.Shared {
  name = "pattern"
  fixed = ["id"]
}

pub Patterns is row_ids.Table {
  Key = Int
  fn column() -> row_ids.Column { Patterns.whole().ids_in("id") }
}

pub type Status = draft | published
pub Status is Json
pub Status is Row

pub data Pattern is Json, Row {
  id: Id<Patterns>,
  designer: Text,
  title: Text,
  status: Status,
  version: Int,
  sheet: Sheet,
}

// ## Creases

pub type Creases {}
Creases is tables.Shared { name = "crease" }

fn creases_of(pattern: Pattern) -> sql.Writable<Creases, sql.Everyone> {
  Creases.rows().restrict_to("pattern_id = {pattern.id}")
}

fn count_creases_of(edit tx: Tx, pattern: Pattern) -> Size {
  row.required(tx.one<Size>("select count(*) from {creases_of(pattern).read_only()}"))
}

// ## Invitations and approvals

pub type Invitations {}
Invitations is tables.Shared { name = "invitation" }

pub type Approvals {}
Approvals is tables.Shared { name = "approval" }

// The caller's invitations to any of these patterns.
fn find_invitations(edit tx: Tx, caller: Member, ids: [Int]) -> List<Invitation> {
  tx.all<Invitation>("""
    select pattern_id, reviewer from {Invitations.rows()}
    where reviewer = {caller.name} and pattern_id = any({ids})
    """)
}

// ## Change requests

pub type ChangeRequests {}
ChangeRequests is tables.Shared { name = "change_request" }

pub type RequestState = open | replaced | resolved | dismissed
pub RequestState is Json
pub RequestState is Row

fn requests_on(pattern: Pattern) -> sql.Rows<ChangeRequests> {
  ChangeRequests.rows().where("pattern_id = {pattern.id}").read_only()
}

// Does nothing if the reviewer has none open.
fn close_request(edit tx: Tx, pattern: Pattern, reviewer: Str, state: RequestState) {
  tx.execute("""
    update {ChangeRequests.rows()} set state = {state}
    where pattern_id = {pattern.id} and reviewer = {reviewer} and state = 'open'
    """)
}

// ## Handovers

type Handovers {}
Handovers is tables.Shared { name = "handover" }

pub data Credited is Row { pattern: Pattern, former_designers: List<Text> }

// Adds everyone who has handed each pattern over, once each, in the order that they first did.
fn with_former_designers(patterns: sql.Rows<Patterns>) -> sql.Rows<Credited> {
  """
    select pattern.*, array(
      select former_designer from {Handovers.rows()}
      where pattern_id = pattern.id group by former_designer order by min(number)
    ) as former_designers
    from {patterns}
    """
}
