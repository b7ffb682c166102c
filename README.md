# Crease Pattern Review Registry

This is an HTTP service where origami designers share their crease patterns with reviewers, and then
publish them. It keeps its data in Postgres.

A *crease pattern* is the map of the folds on a sheet of paper. Each crease is a straight line, and
is either a *mountain*, which folds into a ridge, or a *valley*, which folds into a trough. A point
where creases end or meet is a *vertex*.

Any member can add a pattern, and is then its *designer*. It starts as a *draft*, which only the
designer and the *reviewers* whom they invite can see. A reviewer either approves it or asks for
changes, and each edit makes a new version and clears the approvals. The designer can publish it once
its current version has an approval, no request for changes is open, and every vertex inside the
sheet's edge passes two folding checks:

- **Maekawa's condition** says that the numbers of mountains and valleys at the vertex differ by
  exactly two.
- **Kawasaki's condition** says that if you go round the vertex and add up every other angle between
  neighboring creases, you get 180 degrees.

Paper can't fold flat at a vertex that fails either check. But **passing both doesn't show that the
whole sheet folds flat.** They look at one vertex at a time, and don't ask whether the paper would
have to pass through itself.

Every member can see a published pattern, and nobody can change it.

## Trying it
You need Stet, Postgres 14 or later, openssl, and curl 7.82 or later. Run these commands in bash, in
the project's folder, with `DATABASE_URL` unset. They build the server, start it on a new temporary
database, and wait until it answers. The first build takes a few minutes. Here and below, a comment
shows what was printed.

```sh
stet build
export ADMIN_TOKEN=$(openssl rand -hex 16)
DATA=$(mktemp -d) kit/bin/with-database tmp/main 2> tmp/server.log &
curl -sf -o /dev/null --retry 60 --retry-delay 1 --retry-all-errors 127.0.0.1:8080/healthz
# ready 8080
```

The admin adds accounts for Ann and Bo, and is given a token for each. `call` sends a request with a
token, and prints the reply's body and then its status.

```sh
call() { curl -s -w ' %{http_code}\n' "127.0.0.1:8080$3" -X "$2" -H "Authorization: Bearer $1" ${4:+--json "$4"}; }
ANN=$(call "$ADMIN_TOKEN" POST /accounts '{"name": "ann"}' | cut -d'"' -f4)
BO=$(call "$ADMIN_TOKEN" POST /accounts '{"name": "bo"}' | cut -d'"' -f4)
```

Ann adds a waterbomb base, whose three creases cross in the middle of the sheet, and invites Bo. She
can't publish it until he has approved it.

```sh
call "$ANN" POST /patterns '{"title": "Waterbomb", "sheet": {"width": 100, "height": 100}, "creases": [
  {"from": {"x": 0, "y": 0}, "to": {"x": 100, "y": 100}, "fold": "valley"},
  {"from": {"x": 100, "y": 0}, "to": {"x": 0, "y": 100}, "fold": "valley"},
  {"from": {"x": 0, "y": 50}, "to": {"x": 100, "y": 50}, "fold": "mountain"}]}'
# {"id":1,"designer":"ann","title":"Waterbomb","status":"draft","version":1,"sheet":{"width":100,"height":100}} 201

call "$ANN" GET /patterns/1/faults
# {"version":1,"faults":[]} 200

call "$ANN" POST /patterns/1/invitations '{"reviewer": "bo"}'
# 204

call "$ANN" GET /pending-reviews
# {"items":[{"id":1,"title":"Waterbomb","version":1,"awaiting":["bo"],"changes_requested":[]}]} 200

call "$ANN" POST /patterns/1/publish
# {"error":"no reviewer has approved the current version","code":"not_approved"} 409

call "$BO" POST /patterns/1/approvals '{"version": 1}'
# 204

call "$ANN" POST /patterns/1/publish
# {"id":1,"designer":"ann","title":"Waterbomb","status":"published","version":1,"sheet":{"width":100,"height":100}} 200
```

When you're done, `kill $!` stops the server and its database.

To keep your data, create an empty Postgres database, and run `tmp/main` with its address in
`DATABASE_URL` and a secret of at least 16 bytes in `ADMIN_TOKEN`. The server creates its own tables.
It listens on 127.0.0.1:8080, unless you set `HOST` and `PORT`. `HOSTS` lists any domain names that
it answers to.

## Routes
Each route takes a bearer token, apart from `GET /healthz`, so "Anyone" means any member.

| Route | Who | What it does |
|-|-|-|
| `POST /accounts` | Admin | Adds `{name}`, and returns its `token`, which is shown only once |
| `POST /accounts/:name/token` | Admin | Replaces that account's token. A request that's still arriving or being checked with the old one gets 401 |
| `POST /patterns` | Anyone | Adds a draft, `{title, sheet, creases}`, whose designer is the caller |
| `GET /patterns` | Anyone | Lists the patterns whose designer is the caller, or that they're invited to |
| `GET /published` | Anyone | Lists the published patterns |
| `GET /patterns/:id` | Whoever may see it | Shows it, with its `version`, `former_designers` and `creases` |
| `PUT /patterns/:id` | Designer | Replaces the design of `version`, raises the version and clears the approvals |
| `POST /patterns/:id/invitations` | Designer | Invites `{reviewer}`, by name |
| `GET /patterns/:id/invitations` | Whoever may see it | Lists each `reviewer` and `has_approved`. Only the designer sees other people's |
| `DELETE /patterns/:id/invitations/:reviewer` | Designer | Withdraws an invitation and its approval, and dismisses its open request |
| `POST /patterns/:id/approvals` | Invited reviewer | Approves `{version}`, which has to be the current one, and resolves their open request |
| `POST /patterns/:id/change-requests` | Invited reviewer | Asks for changes with `{version, notes}`, in place of their approval or open request |
| `GET /patterns/:id/change-requests` | Whoever may see it | Lists each `{reviewer, version, state, notes}`, oldest first. Only the designer sees other people's |
| `GET /pending-reviews` | Anyone | Lists the caller's own drafts, each with the reviewers it's `awaiting`, and in `changes_requested` those with a request open |
| `GET /review-queue` | Anyone | Lists, as `{id, designer, title, version, former_designers}`, the drafts that the caller is invited to, and on whose current version they have neither an approval nor an open request |
| `GET /patterns/:id/faults` | Whoever may see it | Shows `{version, faults}`, the faults that publishing that version would name |
| `POST /patterns/:id/publish` | Designer | Publishes it, or says why not |
| `POST /patterns/:id/handover` | Designer | Makes `{designer}`, any other member, the draft's designer |

A list is `{items, next}`, with up to 100 items (`?limit=`). Pass `next` as `?after=` for more. To
retry a write to a pattern safely, send an `idempotency-key` header.

A refusal is `{error}`, often with a `code`. A draft that you can't see gets 404, and an action that
isn't yours gets 403. The codes with 409 are `not_current`, `changes_requested`, `not_approved`,
`published` and `name_taken`, and for an idempotency key, `key_reused` and `already_done`. Publishing
a pattern that fails a folding check gets 422, with up to 100 vertices:

    {"error": "some vertices fail a folding check", "code": "folding_check_failed", "faults": [
      {"vertex": {"x": 20, "y": 10}, "check": "kawasaki", "degrees": 90},
      {"vertex": {"x": 70.5, "y": 50}, "check": "maekawa", "mountains": 4, "valleys": 0}]}

## Editing a draft
A `PUT` has the whole design, and the `version` that it's based on:

    {"version": 1, "title": "Blank", "sheet": {"width": 100, "height": 100}, "creases": []}

If that isn't the current version, it gets 409 `not_current` and changes nothing, so read the draft
again. **Always send `version`.** Without it, or with null, an edit replaces whatever is there, even
newer work from another window, and old versions aren't kept.

## Asking for changes
A request has 1 to 20 notes. Each has a `text` of up to 1,000 characters, and may point at a `crease`
by its position in that version, from 0:

    {"version": 1, "notes": [{"text": "Make this vertical", "crease": 2}, {"text": "Name the model"}]}

A bad note gets 400, with its `field`. When a note with a `crease` is read back, it also has the
`line`, `{from, to, fold}`, that the crease had then.

A request is `open` until its reviewer asks again (`replaced`) or approves (`resolved`), or their
invitation is withdrawn (`dismissed`). An edit doesn't close it. While any is open, publishing gets
409 `changes_requested`, with the names of its `reviewers`.

## Handing a draft over
A handover takes effect at once, and isn't an edit. The draft keeps its id, version, invitations,
approvals and change requests, and the former designer is left like any member who isn't invited.
Your own name gets 422 `own_pattern`, and one with no account gets 422 `no_such_account`.

**A handover can't be taken back.** Only the new designer can hand the draft on. If a thief gives it
away with your token, replacing the token doesn't bring it back.

- `former_designers` has everyone who has handed the pattern over, once each, in the order that they
  first did, even if it's theirs again. So the first of them made it. Being named gives no access.
- Nobody reviews their own pattern. So if the new designer was a reviewer, their invitation is
  withdrawn, which removes their approval and dismisses their open request.
- A write that the former designer had already begun gets 404, even if the draft has been handed back.
- The server can't always know when a request was sent. So **a request begins when it's signed in,**
  after its headers have arrived and its turn on the connection has come. One that stalls in its
  headers, or behind another request, until the draft has been handed back counts as new, and may be
  saved. If it's an edit that names its `version`, it still can't replace a newer one.
- A retry with the same `idempotency-key` gets 204 and changes nothing. Keys last for a day.

## When many checks run at once
Publishing and `GET /patterns/:id/faults` both run the folding checks, and take turns to do so.
Patterns of up to 500 creases, those of up to 2,000 and larger ones have separate queues, so a small
one never waits for a large one. In each queue, a copy of the server runs eight checks at a time, and
only one for each member. A check that has waited 20 seconds for its turn gets 429 `busy`, which
changes nothing, so try again. Like any request, one can get 503 if the server runs out of connections.

## Coordinates and tolerance
- A sheet is a rectangle from (0, 0) to (`width`, `height`), up to 1,000,000 each way. Coordinates
  are whole numbers. A pattern has up to 5,000 creases, which may cross but not overlap.
- A vertex is any point where a crease ends, or where creases touch or cross, even between whole
  numbers. A crease that passes through a vertex counts there as two.
- Every other angle has to total 180 degrees, **give or take 0.1**. If your points need rounding, as
  for 22.5 degrees, use a large sheet.
- Positions have no tolerance. Where a vertex has been rounded, end each of its creases at that same
  point, since one that only passes close by doesn't meet it.

## What's proved, and what's tested
A rule that's proved holds for every input. One that's tested has held for the cases that were tried.

- **The folding checks are proved** to find a fault exactly when a vertex inside the sheet's edge
  fails a condition. That they measure each crease's angle correctly is only tested.
- **The server's main decisions are proved, given what the database tells it.** It publishes only a
  draft that passed the checks, has an approval and has no open request. It gives a draft that's asked
  for by its id only to its designer and its invited reviewers, and refuses an edit that names an old
  version.
- **The SQL is only tested,** since a proof can't see what a statement does. So is signing in, and so
  is what happens when requests race or the server is crowded.
- **The database enforces the main rules itself** on every write, such as that an approval is of the
  current version, and that a published pattern never changes.

The rest of this section gives the details, and where each of them stops.

### What's proved
**The folding checks** report nothing exactly when every vertex inside the sheet's edge meets both
conditions, whichever angle one starts from. They miss no vertex, nor any crease that leaves one.
"Vertex" and "inside" have their own definitions, at the end of src/vertices.stet, which don't call
the code. A refusal names only vertices that fail, each once, and all of them if there are no more
than 100. It gives each one's position (to 14 digits), a check that it fails, and its own counts or
`degrees`. The geometry's arithmetic can't overflow. These proofs take a crease's angle to be what
`atan2` gives, rounded to a millionth of a degree. That this is the true angle is only tested, and so
is writing a refusal as JSON.

**A design** within the size limits is refused for its creases exactly when one leaves the sheet, has
no length or overlaps another. The proofs about vertices cover only designs with no such flaw, and
neither route that saves a design lets one through. An edit that names any version but the one that
the database gave is refused with 409, before it takes any step that changes the draft or its approvals.

**A draft is published** only if it passed the checks, it still has the version that was checked, and
the database has reported an approval and no open request. That the checked creases are that
version's rests on the database's rules below. A draft that meets all of those is published, unless
the server is busy, the database fails, or its designer handed it over or had their token replaced
meanwhile. If the database reports open requests, the refusal has every name that it gave.
`GET /patterns/:id/faults` gives the version that it loaded, and what the same checks find in the
creases that it loaded.

**A reviewer** can approve, or ask for changes to, only the current version of a draft. The notes to
be saved have their words and positions, in order. Each `line` is the crease that was loaded for that
position, and a position is refused exactly when it has no crease.

**A handover** is only of a draft, only by its designer, and only to the name that they sent, which
can't be their own. It takes none of the steps by which an edit replaces a design and clears its
approvals. Each of a designer's writes locks the pattern, and is refused if the database then reports
that they've handed it over since that request signed in. A request that was sent before the
handover, but signs in after the draft is handed back, counts as a new one.

**A caller gets a pattern** by its id only if it's published, its row names them as its designer, or
the database has returned an invitation that names both. They're taken for its designer or its
reviewer only on those same grounds. The function that decides this turns away nobody else, and
refuses a hidden draft exactly as it does a missing one. That says nothing of timing, and ids count
up, so a member can tell how many patterns there are.

### What's checked as it runs
The four lists of patterns check each row of their page on every call, and fail rather than show a
draft that the caller may not see. It's proved that they do check.

The database enforces these rules on every insert, update and delete:
- An approval is of the current version, and by an invited reviewer who isn't the designer.
- A pattern's title, sheet and creases change only with a new version, which starts with no
  approvals. Its id never changes, and it's never deleted.
- Only a draft changes hands, and never to someone who is still invited to it. The update that does
  so leaves its version, title and sheet alone, and needs a record of the handover, which never changes.
- A request's notes, reviewer and version never change, nor does its state once it's closed, and
  it's never deleted. A reviewer has at most one open on a pattern, and only while they're invited
  and haven't approved.
- A published pattern has an approval and no open request. Nothing about it changes, including its
  invitations, approvals and requests.

### What's only tested
- **Each statement reads and writes the rows that it should.** The pattern that's fetched is the one
  asked for, and designs, notes and handovers are saved and read back as they were sent. Each list has
  all that it should, and `former_designers` names the right people. A handover leaves the other
  reviewers their invitations, approvals and requests. Random calls by three people on three patterns
  are compared with a plain model.
- **Signing in finds the right caller,** and a replaced token stops working on every route, even
  during a request or a flood of them.
- **No other reply gives a draft away,** even to a former designer. Only the designer and its reviewer
  learn of a change request, and a reviewer isn't shown other people's invitations. Every route but the
  admin's is searched for leaks, and other people's replies and cursors are compared in pairs of runs
  that differ only in a draft or a request. That says nothing of timing.
- **The rules hold when requests race,** and when one is retried after a lost reply. The races are
  between edits, invitations, approvals, change requests, checks, handovers and publishing. That only
  one of two edits of a version is saved rests on the database's transactions.
- **Each check in a crowd gets the answer that it gets alone,** or `busy` after 20 seconds. A small
  pattern doesn't wait for large ones, and one member's long checks don't keep another's waiting, even
  on the same pattern. Random crowds are sent to the built server, and slow/crowds.py has those of up
  to 400 members.
- **The largest patterns and notes fit within the built server's limits.** A pattern with 1.5 million
  vertices takes about a second to check.

To check all of this, run `stet prove --thorough` and then `stet test --thorough --scripts`. AGENTS.md
says where the code and the tests are, and NOTES.md lists the rules.
