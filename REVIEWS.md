# Reviews

## 2027-01-07, of 1836245
No new bug was found. This looked where the last review didn't, in the built server on Postgres 15,
with four cores. The code hasn't changed since then, so its two bugs are still open. The first was
seen again, in 4 of 12 checks at once, and the second wasn't tried again.

### For the owner to decide
None of these breaks a rule in SPEC.md, README.md or NOTES.md, but each could hurt a user.
- **Replacing a stolen token doesn't undo a thief's handover.** With di's token, ed handed di's draft
  to himself. After the replacement, di and the admin got 404 for it, and ed could read its
  reviewers' notes. No route gives it back without acting as ed, and the log's line for a handover
  names neither the draft nor who got it. An invitation that he gave himself lasted too.
- **A designer can get round a request for changes.** Bo asked for changes, and cy approved. Ann
  withdrew bo's invitation, invited him again and published, with no edit. Bo sees his request as
  `dismissed`, and other members see no sign of it.
- **A stale edit silently replaces a newer one.** A `PUT` can't say which version it's based on:
  `version` gets 400, and `If-Match` is ignored. Ann saved 77 creases, and then a new title with her
  older three creases, as a second window would. Both got 200, and the 77 can't be read again.
- **A member can put a draft in someone else's name.** Ed made one, invited bo and handed it to di.
  Bo's queue then had it with `designer` `"di"`, and nothing to show that ed wrote it.
- **A sound pattern can fail on a sheet of 100 by 100,** the size in README.md's example. A fish base,
  with its points rounded, failed Kawasaki's check at 180.56 degrees. It passed on sheets of 400,
  1,000, 10,000 and 1,000,000. README.md advises a large sheet, but the refusal doesn't.

### Seen, but not counted as bugs
- Forty designers who each replaced a draft of 4,997 creases at once all succeeded, in 13 s. Of 120,
  34 did, and the rest got 503 after about 30 s. Their retries each made just one version.
- Bo was handed a draft between two pages of its change requests, and the second page repeated one
  of his own from the first.

### What else was tried
- Two copies of the server on one database, with 60 teams taking drafts through review, a handover
  and publishing. Then 12 teams, with the database's connections cut at random, even at commits, and
  an outage of 8 s. Retries by key got through over 2,000 replies of 503, with nothing lost or doubled.
- Upgrading from the builds of 21b025c and 518b23d, with their keys and cursors, and with the old
  copy still running. A dump and restore, a new `ADMIN_TOKEN`, and README.md's example.
- Replacing a token while 400 of the largest saves were using it, which took about 3 s.
- An approval that was held up behind its reviewer's other writes while the draft was published,
  with up to 400 reviewers. It always got 409.
- Callers who hang up during a check, the 429 `busy` after 20 s, publishing again under the key of a
  refused try, and one key sent to both copies at once.
- A draft with 6,000 change requests and 3,000 handovers, and one with 2,000 reviewers. Forty readers
  of the longest page of notes, and 5,000 creases in one line, from one point or at random.
- Names and notes that look like SQL, JSON or null, odd JSON numbers, and `HEAD` on a hidden draft.
  The log had none of the tokens, titles or notes that were searched for.

## 2027-01-06, of 624a24d
Two bugs, both seen in the built server on Postgres 15, with four cores.

### 1. Other members' checks make a sound draft's check fail with 500
- **Input.** Ann saves `lattice(1250)` from test/largest.py, which has 4,997 creases, and invites
  12 reviewers. Each sends one `GET /patterns/:id/faults`, at the same time.
- **Right answer.** Each gets 200 with no faults, as one does alone in under 2 s, or at worst 429
  `busy`. That's the only refusal for load in NOTES.md, and README.md says that one member's long
  checks don't keep another's waiting, even on the same pattern.
- **What it did.** Four got 500, "this needs more CPU time than a request's limit of 250 ms: ask for
  less at a time", though they can't ask for less. That reply has `x-should-retry: false`. None of 8
  callers failed, but 1 of 9 did, and 21 of 30. With 2,797 creases 10 of 30 failed, and with 1,197 none.
- **It also stops publishing.** Eight members asked for the faults of that pattern, once it was
  published, and 0.7 s later a designer published an approved draft that they couldn't see. In 3 of
  6 tries, one with `lattice(500)`, the designer got 500, "it may have been done", and it stayed a
  draft. In the other three, one of the eight got the 500. Publishing again afterward got 200.

The limit is the server library's. It's counted as a bug since the caller isn't told to wait, but
that a valid request is too large.

### 2. A write that began before a handover can be saved once the draft is handed back
- **Input.** Ann starts a `PUT` of her draft, with the title "Late" and no creases. She sends its
  first line and its headers, with her token, and stalls before the blank line that ends them. On
  other connections she hands the draft to di, who saves version 2 and hands it back. Then the rest
  of the `PUT` arrives.
- **Right answer.** 404, with di's version 2 kept. Rule 13 covers "a request that had already
  begun", and README.md and NOTES.md say that it holds even if the draft has been handed back.
- **What it did.** 200, every time. The draft is "Late", at version 3, and di's edit is lost.
  Inviting, withdrawing, publishing and handing over get through in the same way.
- **It needs no stall.** A whole `PUT` that ann sent before the handover was also saved, when it was
  pipelined behind a slow `GET /patterns/:id/faults` on the same connection.

This will be rare, as the draft has to come back within the delay. If it doesn't, or if the stall
is in the body, the write gets 404. The owner may prefer to say when a request has "begun".

### For the owner to decide
README.md or NOTES.md names each of these, and the program does as they say.
- **Handing a draft to one of its reviewers ends their review,** though the ticket says that reviews
  are kept. Bo asked for changes, cy approved, and ann handed the draft to bo, who handed it back.
  Bo then got 404, and ann published it without his changes. An approval of his is lost likewise.
- **A handover can't be declined or taken back.** If ann names the wrong member, they get her draft
  and every reviewer's notes, and she gets 404. Nor can they delete a draft that they don't want.
- **A draft's author can be its only approver.** Ann handed hers to di, who invited her, and then
  published it unedited on her approval alone.
- **A retry after a day is a new handover.** With its key aged by 25 hours in the database, ann's
  retry gave away a draft that had been handed back to her.

### What else was tried, with no bug found
- Strangers, reviewers and former designers handing a draft over. Keys that were repeated, reused
  for another request, or sent three times at once. A token replaced during a handover.
- Odd titles, notes, names, ids, limits and cursors, and lists of 3,000 drafts.
- The faults of 1,015 random designs, against a separate checker that finds vertices in exact
  fractions, and both edges of Kawasaki's tolerance.
- 150 races of two handovers, publishing and a change request. Sixty reviewers at once, and 60 of
  the largest saves at once.
- Killing the server during large saves. Their retries left one whole copy of each.
