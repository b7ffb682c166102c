// Adding a draft, and reading it back.
import server/scenarios { anonymous, kill, start }
import ../drawings { line }
import ../main { with_server }
import ./helpers { add_draft, admin, design, member, titles, waterbomb }

with main

test "a draft reads back as it was sent, even after a restart" {
  with_server(() => {
    ann = member("ann")
    creases = `[{"from":{"x":0,"y":1},"to":{"x":30,"y":20},"fold":"valley"}]`
    added = ann.post(
      "/patterns",
      `{"title":"Kite","sheet":{"width":30,"height":20},"creases":` + creases + "}",
    )
    summary = `{"id":1,"designer":"ann","title":"Kite","status":"draft","version":1,"sheet":{"width":30,"height":20}`
    expect added.status() == 201 and added.body == summary + "}"
    kill()
    start([])
    expect ann.get("/patterns/1").body
      == summary + `,"former_designers":[],"creases":` + creases + "}"
  })
}

test "a draft is hidden from other members and from the admin" {
  with_server(() => {
    path = add_draft(member("ann"))
    for other in [member("bo"), admin()] {
      expect other.get(path).status() == 404
      expect other.get(path).body == other.get("/patterns/999").body
      expect titles(other.get("/patterns")) == [] and titles(other.get("/published")) == []
    }

    expect anonymous().get(path).status() == 401
  })
}

test "patterns are listed a page at a time" {
  with_server(() => {
    ann = member("ann")
    for title in ["Crane", "Frog", "Boat"] { _ = add_draft(ann, title) }
    first = ann.get("/patterns?limit=2")
    expect titles(first) == ["Crane", "Frog"]
    expect titles(ann.get("/patterns?after={first.text_at("next")}")) == ["Boat"]
  })
}

test "a design that can't be drawn is refused, and the reply names the crease" {
  with_server(() => {
    ann = member("ann")
    for (crease, code, message) in [
      (line(:valley, 0, 0, 101, 5), "off_sheet", "creases[3] leaves the sheet"),
      (line(:valley, 5, 5, 5, 5), "no_length", "creases[3] ends where it starts"),
      (line(:valley, 5, 50, 9, 50), "overlap", "creases[2] and creases[3] overlap"),
    ] {
      refusal = ann.post("/patterns", design("Base", waterbomb + [crease]))
      expect refusal.status() == 400
      expect refusal.text_at("code") == code and refusal.text_at("error") == message
    }

    for (good, bad) in [
      ("valley", "flat"),
      (":50", ":-1"),
      (":50", ":0.5"),
      ("Base", " "),
      ("Base", `\u0000`),
    ] {
      expect ann.post("/patterns", design("Base").replace(good, bad)).status() == 400
    }

    expect titles(ann.get("/patterns")) == []
  })
}

// This runs many times, and loses a different reply inside `simulate` each time.
test "a retry doesn't add a draft twice, even if a reply is lost" {
  with_server(() => {
    ann = member("ann").with_header("idempotency-key", "k")
    _ = simulate(only: [:lost_reply], () => ann.post("/patterns", design("Base")))
    expect ann.post("/patterns", design("Base")).status() == 201
    expect titles(ann.get("/patterns")) == ["Base"]
  })
}
