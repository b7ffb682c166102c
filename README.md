# Crease Pattern Review Registry

An HTTP service on Postgres where origami designers share crease patterns with invited reviewers,
and publish them once they're approved and pass two folding checks.

## Running it
`stet build` writes tmp/main. It needs Postgres 14 or later, and creates its own tables.

    export ADMIN_TOKEN=$(openssl rand -hex 16)
    DATABASE_URL=postgres://localhost/creases tmp/main &

It listens on 127.0.0.1:8080, unless you set `HOST` and `PORT`. `HOSTS` lists any domain names that
it answers to. This publishes a waterbomb base:

    call() { curl -s "127.0.0.1:8080$3" -X "$2" -H "Authorization: Bearer $1" ${4:+--json "$4"}; }
    ANN=$(call "$ADMIN_TOKEN" POST /accounts '{"name": "ann"}' | cut -d'"' -f4)
    BO=$(call "$ADMIN_TOKEN" POST /accounts '{"name": "bo"}' | cut -d'"' -f4)

    call "$ANN" POST /patterns '{"title": "Waterbomb", "sheet": {"width": 100, "height": 100}, "creases": [
      {"from": {"x": 0, "y": 0}, "to": {"x": 100, "y": 100}, "fold": "valley"},
      {"from": {"x": 100, "y": 0}, "to": {"x": 0, "y": 100}, "fold": "valley"},
      {"from": {"x": 0, "y": 50}, "to": {"x": 100, "y": 50}, "fold": "mountain"}]}'
    call "$ANN" POST /patterns/1/invitations '{"reviewer": "bo"}'
    call "$ANN" GET /pending-reviews
    call "$BO" POST /patterns/1/approvals '{"version": 1}'
    call "$ANN" POST /patterns/1/publish

## Routes
Each takes a bearer token, apart from `GET /healthz`.

| Route | Who | What it does |
|-|-|-|
| `POST /accounts` | Admin | Adds `{name}`, and returns its `token`, which is shown only once |
| `POST /accounts/:name/token` | Admin | Replaces that account's token |
| `POST /patterns` | Anyone | Adds a draft, `{title, sheet, creases}`, whose designer is the caller |
| `GET /patterns` | Anyone | Lists the patterns that the caller designed or is invited to |
| `GET /published` | Anyone | Lists the published patterns |
| `GET /patterns/:id` | Whoever may see it | Shows it, with its `version` and `creases` |
| `PUT /patterns/:id` | Designer | Replaces the design, raises the version and clears the approvals |
| `POST /patterns/:id/invitations` | Designer | Invites `{reviewer}`, by name |
| `GET /patterns/:id/invitations` | Whoever may see it | Lists each `reviewer` and `has_approved`. Only the designer sees other people's |
| `DELETE /patterns/:id/invitations/:reviewer` | Designer | Withdraws an invitation, and its approval |
| `POST /patterns/:id/approvals` | Invited reviewer | Approves `{version}`, which has to be the current one |
| `GET /pending-reviews` | Anyone | Lists the caller's own drafts, each with the reviewers it's `awaiting` |
| `POST /patterns/:id/publish` | Designer | Publishes it, or says why not |

A list is `{items, next}`, with up to 100 items (`?limit=`). Pass `next` as `?after=` for more. To
retry a write to a pattern safely, send an `idempotency-key` header.

A refusal is `{error}`, often with a `code`. A draft that you can't see gets 404, and an action that
isn't yours gets 403. The codes with 409 are `not_current`, `not_approved`, `published` and
`name_taken`. A pattern that fails a folding check gets 422, with up to 100 vertices:

    {"error": "some vertices fail a folding check", "code": "folding_check_failed", "faults": [
      {"vertex": {"x": 20, "y": 10}, "check": "kawasaki", "degrees": 90},
      {"vertex": {"x": 70.5, "y": 50}, "check": "maekawa", "mountains": 4, "valleys": 0}]}

## Coordinates and tolerance
- A sheet is a rectangle from (0, 0) to (`width`, `height`), up to 1,000,000 each way. Coordinates
  are whole numbers. A pattern has up to 5,000 creases, which may cross but not overlap.
- A vertex is any point where a crease ends, or where creases touch or cross, even between whole
  numbers. A crease that passes through a vertex counts there as two.
- Every other angle has to total 180 degrees, **give or take 0.1**. If your points need rounding, as
  for 22.5 degrees, use a large sheet.
- Positions have no tolerance. Where a vertex has been rounded, end each of its creases at that same
  point, since one that only passes close by doesn't meet it.

## What's proved, and what's tested
**Proved**
- The folding checks report nothing exactly when each inner vertex that was found meets both
  conditions, whichever angle one starts from, and a vertex is never blamed for a check that it passes.
- Two creases that aren't parallel are found to meet if they share a point, and the point that's
  found for any two is on both. The geometry's arithmetic can't overflow.
- The publish route marks a draft as published only if the findings it was handed have no fault and
  are of the current version, and the database has reported an approval.
- Approving succeeds only for the current version of a draft. A caller is taken for a pattern's
  designer only if its row names them.

**Enforced by the database, on every write**
- An approval is of the current version, and by an invited reviewer who isn't the designer.
- While a pattern has an approval, its title, sheet and creases can't change.
- A published pattern always has an approval, and never goes back to being a draft.

**Only tested**
- Gathering meeting points into vertices (against a plain version), telling which are inside the
  edge, measuring a crease's angle, refusing overlaps, and naming the vertex in a refusal.
- That the creases which are checked are the stored ones.
- Signing in, who sees what, and the pending reviews. Every route but the admin's is also searched
  for leaks, and random sequences of requests are compared with a plain model.
- Races between edits, approvals and publishing, and retries after a lost reply.
- The largest patterns, on the built server. One with 1.5 million vertices takes about a
  second to check.
