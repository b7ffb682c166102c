// Decides who may see a pattern, from rows that the database has returned. A proof can't read a
// statement's `where`, so the rule is here.
import error
import sql { Row }
import ./access { Pattern }

pub data Invitation is Row { pattern_id: Int, reviewer: Text }

// A draft that the caller can't see gets 404, as if it didn't exist.
pub fn admit(name: Str, found: Pattern?, invitations: [Invitation]) -> Pattern {
  claim succeeds == (found is some(pattern) and may_see(name, pattern, invitations))
  claim if succeeds { found == result }

  if found is some(pattern) and is_visible(name, pattern, invitations) { return pattern }
  fail error.not_found()
}

// A list's statement should already have left out what's hidden, so this fails only after a bug.
pub fn check_list(name: Str, patterns: [Pattern], invitations: [Invitation]) {
  claim succeeds == every pattern in patterns { may_see(name, pattern, invitations) }

  if not patterns.all(pattern => is_visible(name, pattern, invitations)) {
    fail error.other("a list had a draft that its caller may not see")
  }
}

fn is_visible(name: Str, pattern: Pattern, invitations: [Invitation]) -> Bool {
  pattern.status is :published
    or pattern.designer == name
    or has_invitation(name, pattern, invitations)
}

pub fn has_invitation(name: Str, pattern: Pattern, invitations: [Invitation]) -> Bool {
  claim result == is_invited(name, pattern, invitations)

  invitations.has(Invitation { pattern_id: pattern.id.value, reviewer: name })
}

// ## What the claims mean

// Nobody sees a draft but its designer and the reviewers who are invited to it.
pub spec fn may_see(name: Str, pattern: Pattern, invitations: [Invitation]) -> Bool {
  if pattern.status is :draft {
    name == pattern.designer or is_invited(name, pattern, invitations)
  }
}

pub spec fn is_invited(name: Str, pattern: Pattern, invitations: [Invitation]) -> Bool {
  any invitation in invitations {
    invitation.pattern_id == pattern.id.value and invitation.reviewer == name
  }
}

// ## A refusal gives nothing away

type Outcome = shown(Pattern) | refused(error.Error)

fn outcome(name: Str, found: Pattern?, invitations: [Invitation]) -> Outcome {
  :shown(admit(name, found, invitations) catch refusal { return :refused(refusal) })
}

// Whatever a hidden draft holds, asking for it ends just as asking for a missing one does. Nothing
// calls this, since it's only here to be proved.
pub fn hidden_looks_missing(name: Str, draft: Pattern, invitations: [Invitation]) -> ProofOnly<Bool>
    fails nothing {
  claim result

  (hidden, missing) = (outcome(name, draft, invitations), outcome(name, none, invitations))
  proof_only(may_see(name, draft, invitations) or identical(hidden, missing))
}
