# Notes

## Open questions about the spec
- **How many approvals does publishing take?** The spec says "a current approval", so one is
  enough, even while other invited reviewers have yet to approve.
- **Can a published pattern be edited?** The spec doesn't say. It can't, so that what's published
  is always what was approved and checked. Its invitations and approvals are final too.
- **Are designer and reviewer kinds of account?** Here they're roles on one pattern. Whoever creates
  it is its designer, and may invite anyone else.
- **Who sees a published pattern?** Everyone who is signed in.
- **Is it a secret that a draft exists?** Only in part. It gets the same 404 as a missing one, but
  ids count up, so a member can tell from the gaps how many hidden drafts there are. Random ids would
  hide that, but would change every pattern's address.
- **Is the admin trusted with drafts?** Yes. They have no special view, but can replace anyone's
  token, and then see and approve drafts as that person. The log doesn't say whose was replaced.
- **Is there a limit on what one member stores?** No, since only the admin adds accounts. Patterns
  and accounts can't be deleted, so a stolen token could fill the database.
- **Can a reviewer decline an invitation?** No. Only the designer can withdraw it, so any member can
  add patterns to another's list.
- **May a blank sheet be published?** Yes. A pattern with no inner vertex passes the checks.
- **Should creases that nearly meet count as meeting?** They don't, so three that miss one point by
  less than a unit make three vertices, which fail. Snapping them would move a designer's creases.

## Rules that must always hold
1. Nobody sees my draft but me and the reviewers I've invited.
2. Only I edit my pattern, invite people to it and publish it. Only an invited reviewer approves it,
   and never I myself.
3. My approval counts only for the version that I approved, and a version number always stands for
   the same title, sheet and creases. Any edit clears it.
4. Nothing is published without an approval of its current version.
5. Nothing is published with a vertex inside the sheet's edge that fails Maekawa's or Kawasaki's
   condition, and a refusal names the vertex and the check.
6. A published pattern never changes, and nor do its invitations and approvals.
7. The reviewers I'm told I'm waiting for are exactly those I've invited who haven't approved the
   current version.
8. Once the admin has been told that my token is replaced, nothing more is saved with the old one,
   even by a request that had already begun. Whoever has the old one can't hold that off.

## Other rules
- A name has 1 to 40 of a-z, 0-9, _ and -. A title has 1 to 200 characters, and isn't blank. It
  can't have a NUL, but other control and invisible characters are kept.
- The admin's own token is only ever `ADMIN_TOKEN`.
- Every accepted `PUT` is an edit, even if it changes only the title, or nothing. Invitations outlast
  an edit, and inviting someone isn't one.
- Inviting or approving twice changes nothing. Inviting an unknown name gets 422, so a member can
  find out whether a name has an account.
- A design is refused with 400 if a crease leaves the sheet, has no length, or overlaps another. A
  draft needn't pass the folding checks to be saved or approved.
- Publishing reports folding faults before a missing approval. A vertex that fails both checks is
  reported for Maekawa's alone.
- Each copy of the server checks one of a designer's drafts at a time. A request to publish that has
  waited 20 seconds for its turn gets 429 `busy`.
- If a draft is edited while it's being checked, publishing gets 409 `not_current`.
