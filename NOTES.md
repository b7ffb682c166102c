# Notes

## Open questions about the spec
None.

## Rules that must always hold
1. Nobody sees my draft but me and the reviewers I've invited.
2. Only I edit my pattern, invite people to it, publish it and hand it over. Only an invited reviewer
   approves it, and never I myself, even if I was its reviewer before it was handed to me.
3. A version number always stands for the same title, sheet and creases, and a handover changes
   neither those nor the version. My approval counts only for the version that I approved, and any
   edit clears it. An edit that names a version replaces only that one, even when two arrive at once.
4. Nothing is published without an approval of its current version, or while a change request is
   open, even one that's made just as the designer publishes. Nor is anything published with a vertex
   inside the sheet's edge that fails Maekawa's or Kawasaki's condition, and that refusal names the
   vertex and the check.
5. A published pattern never changes, and nor do its invitations, approvals and change requests.
6. The reviewers I'm told I'm waiting for are exactly those I've invited who haven't approved the
   current version.
7. Only the current designer and I can read my notes, or learn that I asked for changes.
8. My change request is open until I ask again, I approve or my invitation is withdrawn, and then it
   never changes. An edit doesn't close it, and nor does a handover to someone else. Its notes always
   show the words that I wrote and the creases that I pointed at, however the draft is edited later.
9. Once the admin has been told that my token is replaced, nothing more is saved with the old one,
   even by a request that had already begun. Whoever has the old one can't hold that off.
10. Once I've handed my draft over, nothing more that I sent as its designer is saved, even by a
    request that had already begun, and even if the draft is handed back. A request begins when the
    server signs it in, after its headers have arrived and its turn on the connection has come.
11. Whoever sees a pattern can see who has handed it over, so nobody can pass their draft off as mine.
12. Other people's checks never change the answer to mine. At worst I'm told that the server is busy,
    and can try again.

## Other rules

### Accounts
- A name has 1 to 40 of a-z, 0-9, _ and -.
- The admin is trusted. They have no special view, but can replace anyone's token, and then act as
  that person. The log doesn't say whose was replaced. Their own token is only ever `ADMIN_TOKEN`.
- There's no limit on what one member stores, and accounts can't be deleted.

### Designs
- A title has 1 to 200 characters, and a note's text 1 to 1,000, counted in Unicode code points.
  Neither may be blank or have a NUL. Both are kept untrimmed, with any other control or invisible
  characters.
- A design is refused with 400 if a crease leaves the sheet, has no length, or overlaps another.
- Every accepted `PUT` is an edit, even if it changes only the title, or nothing. Inviting someone and
  asking for changes aren't edits.

### Reviews
- A designer may invite anyone else, and invitations outlast an edit. A reviewer can't decline one,
  and only the designer can withdraw it.
- Inviting or approving twice changes nothing. Inviting an unknown name gets 422, so a member can
  find out whether a name has an account.
- A note's `crease` of null is the same as none.
- A reviewer whose invitation was withdrawn sees their own requests again if they're invited again,
  or once the pattern is published.
- A draft returns to a reviewer's queue when it's edited, even if their request is still open.

### Checks and publishing
- A draft needn't pass the folding checks to be saved or approved.
- One approval is enough to publish when no request is open, even while other invited reviewers have
  yet to approve.
- A pattern with no inner vertex, such as a blank sheet, passes the checks and may be published.
- Three creases that miss one point by less than a unit make three vertices, which fail.
- A vertex that fails both checks is reported for Maekawa's alone.
- If a draft is edited while it's being checked, publishing gets 409 `not_current`. A request for
  its faults gets those of the version that was current when its turn came.

### Handovers
- A draft can be handed even to the admin, and nobody can decline it. Its former designer may then be
  invited, and approve it.
- A former designer who retries the `POST /patterns` that made the draft gets its first reply again,
  which has nothing from later on. A retry of any other write but the handover gets 404 or 409
  `already_done`.

### The order of refusals
- A write to a pattern gets 404, then 403, and then 400 for a malformed body. That includes a bad text
  or number of notes, and a `version` that doesn't fit in 64 bits.
- An edit, an approval or a request for changes then gets `not_current`, and then `published`. Last
  comes 400, for a flaw in an edit's creases or for a note's bad position, even a negative one. So
  asking for changes is refused wherever approving would be.
- An invitation or a handover then gets `published`, and last 422.
- Publishing reports folding faults, then open requests, then a missing approval.
