// What someone who may see a pattern can read of it. visibility.stet decides who may.
part of access

pub check Viewer {
  pub readonly name: Text,
  token_hash: List<u8>?,
  pub readonly pattern: Pattern,
  invitations: List<Invitation>,
}

pub Viewer is verbs.Caller<Login> {
  checks = ["current token", "sees the pattern"]
  fn admit(take by: SignedIn<Login>, given: InPath, edit tx: Tx) -> Viewer {
    claim if succeeds {
      result.name == old by.id.name and any find_invitations(_, _, _) returned invitations {
        may_see(result.name, result.pattern, invitations)
      }
    }

    find_visible(edit tx, confirm(edit tx, by.id.name, by.id.token_hash), given.id)
  }
}

// It sends the same statements for a hidden draft as for a missing one.
fn find_visible(edit tx: Tx, caller: Member, id: Int) -> Viewer {
  claim if succeeds {
    result.name == caller.name
      and may_see(caller.name, result.pattern, result.invitations)
      and any find_invitations(_, _, _) returned invitations { result.invitations == invitations }
  }

  found = tx.find<Pattern>(Patterns.rows(), id)
  invitations = find_invitations(edit tx, caller, [id])
  Viewer {
    name: caller.name,
    token_hash: caller.token_hash,
    pattern: visibility.admit(caller.name, found, invitations),
    invitations,
  }
}

// For a request that has waited. The pattern may have been edited since, the viewer's invitation
// withdrawn, or their token replaced.
pub fn Viewer.admit_again(self, edit tx: Tx) -> Viewer {
  claim if succeeds {
    result.name == @name and any find_invitations(_, _, _) returned invitations {
      may_see(result.name, result.pattern, invitations)
    }
  }

  caller = confirm(edit tx, @name, @token_hash)
  find_visible(edit tx, caller, @pattern.id.value)
}

pub fn Viewer.creases(self) -> sql.Rows<Creases> { creases_of(@pattern).read_only() }

pub fn Viewer.count_creases(self, edit tx: Tx) -> Size { count_creases_of(edit tx, @pattern) }

pub fn Viewer.former_designers(self, edit tx: Tx) -> List<Text> {
  credited = with_former_designers(Patterns.rows().where("id = {@pattern.id}").read_only())
  row.required(tx.one<Credited>("select * from {credited}")).former_designers
}

pub data ReviewRow is Row { reviewer: Text, has_approved: Bool }

// The designer sees who is invited. Anyone else sees only their own invitation.
pub fn Viewer.reviews(self) -> sql.Rows<ReviewRow> {
  all: sql.Rows<ReviewRow> = """
    select reviewer, approval.version is not null as has_approved
    from {Invitations.rows()} left join {Approvals.rows()} using (pattern_id, reviewer)
    where pattern_id = {@pattern.id}
    """
  if @name == @pattern.designer { all } else { all.where("reviewer = {@name}") }
}

pub data RequestRow is Row {
  place: Int,
  reviewer: Text,
  version: Int,
  state: RequestState,
  notes: json.AsText<List<Note>>,
}

// The designer sees every request, and anyone else only their own. A page's cursor shows its last
// `place`, so that counts only the requests that this viewer sees. A gap would give others away.
pub fn Viewer.requests(self) -> sql.Rows<RequestRow> {
  all = requests_on(@pattern)
  if @name == @pattern.designer {
    return "select number as place, reviewer, version, state, notes from {all}"
  }

  "select own_number as place, reviewer, version, state, notes from {all} where reviewer = {@name}"
}
