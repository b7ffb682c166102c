# Reviews

## 2027-01-06, of 624a24d
Two bugs, both seen in the built server on Postgres 15, with four cores.

### 1. Other members' checks make a sound draft's check fail with 500
- **Input.** Ann saves `lattice(1250)` from test/largest.py, which has 4,997 creases, and invites
  12 reviewers. Each sends one `GET /patterns/:id/faults`, at the same time.
- **Right answer.** Each gets 200 with no faults, as one does alone in under 2 s, or at worst 429
  `busy`. That's the only refusal for load in NOTES.md, and README.md says that one member's long
  checks don't keep another's waiting, even on the same pattern.
- **What it did.** Four got 500, "this needs more CPU time than a request's limit of 250 ms: ask for
  less at a time", though they can't ask for less. That reply has `x-should-retry: false`. None of 8
  callers failed, but 1 of 9 did, and 21 of 30. With 2,797 creases 10 of 30 failed, and with 1,197 none.
- **It also stops publishing.** Eight members asked for the faults of that pattern, once it was
  published, and 0.7 s later a designer published an approved draft that they couldn't see. In 3 of
  6 tries, one with `lattice(500)`, the designer got 500, "it may have been done", and it stayed a
  draft. In the other three, one of the eight got the 500. Publishing again afterward got 200.

The limit is the server library's. It's counted as a bug since the caller isn't told to wait, but
that a valid request is too large.

### 2. A write that began before a handover can be saved once the draft is handed back
- **Input.** Ann starts a `PUT` of her draft, with the title "Late" and no creases. She sends its
  first line and its headers, with her token, and stalls before the blank line that ends them. On
  other connections she hands the draft to di, who saves version 2 and hands it back. Then the rest
  of the `PUT` arrives.
- **Right answer.** 404, with di's version 2 kept. Rule 13 covers "a request that had already
  begun", and README.md and NOTES.md say that it holds even if the draft has been handed back.
- **What it did.** 200, every time. The draft is "Late", at version 3, and di's edit is lost.
  Inviting, withdrawing, publishing and handing over get through in the same way.
- **It needs no stall.** A whole `PUT` that ann sent before the handover was also saved, when it was
  pipelined behind a slow `GET /patterns/:id/faults` on the same connection.

This will be rare, as the draft has to come back within the delay. If it doesn't, or if the stall
is in the body, the write gets 404. The owner may prefer to say when a request has "begun".

### For the owner to decide
README.md or NOTES.md names each of these, and the program does as they say.
- **Handing a draft to one of its reviewers ends their review,** though the ticket says that reviews
  are kept. Bo asked for changes, cy approved, and ann handed the draft to bo, who handed it back.
  Bo then got 404, and ann published it without his changes. An approval of his is lost likewise.
- **A handover can't be declined or taken back.** If ann names the wrong member, they get her draft
  and every reviewer's notes, and she gets 404. Nor can they delete a draft that they don't want.
- **A draft's author can be its only approver.** Ann handed hers to di, who invited her, and then
  published it unedited on her approval alone.
- **A retry after a day is a new handover.** With its key aged by 25 hours in the database, ann's
  retry gave away a draft that had been handed back to her.

### What else was tried, with no bug found
- Strangers, reviewers and former designers handing a draft over. Keys that were repeated, reused
  for another request, or sent three times at once. A token replaced during a handover.
- Odd titles, notes, names, ids, limits and cursors, and lists of 3,000 drafts.
- The faults of 1,015 random designs, against a separate checker that finds vertices in exact
  fractions, and both edges of Kawasaki's tolerance.
- 150 races of two handovers, publishing and a change request. Sixty reviewers at once, and 60 of
  the largest saves at once.
- Killing the server during large saves. Their retries left one whole copy of each.
