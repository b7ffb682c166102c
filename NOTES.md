# Notes

## Open questions about the spec
None.

## Rules that must always hold
1. Nobody sees my draft but me and the reviewers I've invited.
2. Only I edit my pattern, invite people to it, publish it and hand it over. Only an invited reviewer
   approves it, and never I myself, even if I was its reviewer before it was handed to me.
3. My approval counts only for the version that I approved, and a version number always stands for
   the same title, sheet and creases. Any edit clears it.
4. Nothing is published without an approval of its current version.
5. Nothing is published with a vertex inside the sheet's edge that fails Maekawa's or Kawasaki's
   condition, and a refusal names the vertex and the check.
6. A published pattern never changes, and nor do its invitations, approvals and change requests.
7. The reviewers I'm told I'm waiting for are exactly those I've invited who haven't approved the
   current version.
8. Once the admin has been told that my token is replaced, nothing more is saved with the old one,
   even by a request that had already begun. Whoever has the old one can't hold that off.
9. Nothing is published while my change request is open, even if I ask just as the designer
   publishes.
10. Only the current designer and I can read my notes, or learn that I asked for changes.
11. My note always shows the words that I wrote and the crease that I pointed at, however the draft
    is edited later.
12. My request is open until I ask again, I approve or my invitation is withdrawn, and then it never
    changes. An edit doesn't close it, and nor does a handover to someone else.
13. Once I've handed my draft over, nothing more that I sent as its designer is saved, even by a
    request that had already begun, and even if the draft is handed back. A request begins when the
    server signs it in, after its headers have arrived and its turn on the connection has come.
14. A handover never changes a draft's title, sheet, creases or version.
15. Other people's checks never change the answer to mine. At worst I'm told that the server is busy,
    and can try again.
16. An edit that names a version replaces only that version, even when two arrive at once.
17. Whoever sees a pattern can see who has handed it over, so nobody can pass their draft off as mine.

## Other rules
- One approval is enough to publish when no request is open, even while other invited reviewers have
  yet to approve.
- Designer and reviewer are roles on one pattern. Whoever creates it is its designer until they hand
  it over, and may invite anyone else.
- A draft can be handed to any other account, even the admin's, which can't decline it. The former
  designer is then like any member who isn't invited, so they may be invited, and approve it.
- A former designer who retries the `POST /patterns` that made the draft gets its first reply again,
  which has nothing from later on. A retry of another write gets 404 or 409 `already_done`, though that
  of the handover itself gets 204.
- A handover's refusals come in the order 404, 403, 400, 409 `published` and 422, as an invitation's do.
- Everyone who is signed in sees a published pattern.
- A hidden draft gets the same 404 as a missing one. But ids count up, so a member can tell from the
  gaps how many there are.
- The admin is trusted. They have no special view, but can replace anyone's token, and then act as
  that person. The log doesn't say whose was replaced.
- There's no limit on what one member stores, and patterns and accounts can't be deleted.
- A reviewer can't decline an invitation. Only the designer can withdraw it.
- A pattern with no inner vertex, such as a blank sheet, passes the checks and may be published.
- Creases that nearly meet don't meet, so three that miss one point by less than a unit make three
  vertices, which fail.
- A name has 1 to 40 of a-z, 0-9, _ and -. A title has 1 to 200 characters, and isn't blank. It
  can't have a NUL, but other control and invisible characters are kept.
- The admin's own token is only ever `ADMIN_TOKEN`.
- Every accepted `PUT` is an edit, even if it changes only the title, or nothing. Invitations outlast
  an edit, and inviting someone isn't one.
- An edit's refusals come in the order 404, 403, 400 for a malformed body, `not_current`, `published`,
  and last 400 for a flaw in the creases. A `version` that doesn't fit in 64 bits is malformed, as it
  is in an approval.
- Inviting or approving twice changes nothing. Inviting an unknown name gets 422, so a member can
  find out whether a name has an account.
- A design is refused with 400 if a crease leaves the sheet, has no length, or overlaps another. A
  draft needn't pass the folding checks to be saved or approved.
- Asking for changes is refused wherever approving would be. It removes that reviewer's own
  approval, and isn't an edit.
- A request has 1 to 20 notes. A note's text has 1 to 1,000 characters (Unicode code points), isn't
  blank and has no NUL. It's kept untrimmed. A `crease` of null is the same as none.
- A bad text or number of notes gets 400 before any 409, as a malformed approval does. Then come
  `not_current`, `published`, and last a bad position, even a negative one.
- A reviewer whose invitation was withdrawn sees their own requests again if they're invited again,
  or once the pattern is published.
- A draft returns to a reviewer's queue when it's edited, even if their request is still open.
- Publishing reports folding faults, then open requests, then a missing approval. A vertex that
  fails both checks is reported for Maekawa's alone.
- If a draft is edited while it's being checked, publishing gets 409 `not_current`. A request for
  its faults gets those of the version that was current when its turn came.
