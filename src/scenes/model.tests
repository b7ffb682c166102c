// Compares the server with a plain model of several patterns, after each of many random calls. The
// model is written from the rules, and mustn't call the server's code.
import json
import random
import server/scenarios { Reply, TestClient }
import ../access
import ../change_requests { ChangeRequest }
import ../geometry { Crease }
import ../main { with_server }
import ../notes { Note }
import ./helpers {
  add_draft, approve, based_on, design, hand_over, invite, invited, loose_end, member, note_on,
  pending, publish, request_changes, requests, reviews, titles, waterbomb, withdraw,
}

with main

// ## The model

type Person = ann | bo | cy

// Each but `redraw`, which is an edit, has the name of the helper that sends it. An edit may name
// the version that's `ahead` of the current one by so many.
type Action =
  | redraw(passes: Bool, ahead: Int?)
  | invite(Person)
  | withdraw(Person)
  | approve(is_current: Bool)
  | request_changes(is_current: Bool, crease: Int)
  | publish
  | hand_over(Person)

// One pattern. An action changes only its own, so the server mustn't let it count for another.
data Model {
  path: Text,
  title: Text,
  designer: Person,
  former_designers: List<Text> = [],
  version: Int = 1,
  passes: Bool = true,
  is_published: Bool = false,
  invited: List<Person> = [],
  approved: List<Person> = [],
  requests: List<ChangeRequest> = [],
}

fn Model.shows_to(self, who: Person) -> Bool { @is_published or @involves(who) }
fn Model.involves(self, who: Person) -> Bool { who == @designer or @invited.has(who) }

fn Model.creases(self) -> List<Crease> {
  if @passes { waterbomb } else { loose_end }
}

fn Model.reviews_shown_to(self, who: Person) -> List<(Text, Bool)> {
  Person.all
    .filter(each => @invited.has(each) and (who == @designer or who == each))
    .map(each => ("{each.name}", @approved.has(each)))
}

fn Model.awaiting(self) -> List<Text> {
  Person.all
    .filter(each => @invited.has(each) and not @approved.has(each))
    .map(each => "{each.name}")
}

fn Model.requests_shown_to(self, who: Person) -> List<ChangeRequest> {
  @requests.filter(request => who == @designer or request.reviewer == who.name)
}

fn Model.objectors(self) -> List<Text> {
  @requests.filter(request => request.state is :open).map(request => request.reviewer).sorted()
}

fn Model.is_queued_for(self, who: Person) -> Bool {
  has_objected = @requests.any(request => {
    request.reviewer == who.name and request.state is :open and request.version == @version
  })

  not @is_published and @invited.has(who) and not @approved.has(who) and not has_objected
}

fn Model.close_request(edit self, who: Person, state: access.RequestState) {
  for edit request in @requests {
    if request.reviewer == who.name and request.state is :open { request.state = state }
  }
}

fn Action.is_a_review(self) -> Bool { self is :approve(_) | :request_changes(_, _) }

// Returns the status that the server should answer with.
fn Model.apply(edit self, who: Person, action: Action) -> Int {
  if not @shows_to(who) { return 404 }
  is_allowed = if action.is_a_review() { @invited.has(who) } else { who == @designer }
  if not is_allowed { return 403 }
  if @is_published { return 409 }

  match action {
    :redraw(passes, ahead) => {
      if ahead is some(by) and by != 0 { return 409 }
      self = Model { ..self, version: @version + 1, passes, approved: [] }
      200
    }
    :invite(other) if other == @designer => 422
    :invite(other) => {
      _ = @invited.push_unique(other)
      204
    }
    :withdraw(other) => {
      if not @invited.has(other) { return 404 }
      @invited.retain(each => each != other)
      @approved.retain(each => each != other)
      @close_request(other, :dismissed)
      204
    }
    :approve(is_current) => {
      if not is_current { return 409 }
      @approved.push(who)
      @close_request(who, :resolved)
      204
    }
    :request_changes(is_current, crease) => {
      if not is_current { return 409 }
      if crease >= @creases().size { return 400 }
      @approved.retain(each => each != who)
      @close_request(who, :replaced)
      note = Note { text: "Here", crease, line: @creases()[crease] }
      @requests.push(ChangeRequest {
        reviewer: who.name,
        version: @version,
        state: :open,
        notes: [note],
      })

      204
    }
    :publish => {
      if not @passes { return 422 }
      if not @objectors().is_empty() or @approved.is_empty() { return 409 }
      @is_published = true
      200
    }
    :hand_over(other) if other == @designer => 422
    :hand_over(other) => {
      _ = @apply(who, :withdraw(other))  // Nobody reviews their own pattern.
      _ = @former_designers.push_unique(who.name)
      @designer = other
      204
    }
  }
}

// ## Taking a step

fn send(client: TestClient, model: Model, action: Action) -> Reply {
  Model { path, title, version, .. } = model
  match action {
    :redraw(passes, ahead) => {
      body = design(title, if passes { waterbomb } else { loose_end })
      client.put(path, if ahead is some(by) { based_on("{version + by}", body) } else { body })
    }
    :invite(other) => invite(client, path, other.name)
    :withdraw(other) => withdraw(client, path, other.name)
    :approve(is_current) => approve(client, path, if is_current { version } else { version - 1 })
    :request_changes(is_current, crease) => {
      request_changes(client, path, if is_current { version } else { version - 1 }, note_on(crease))
    }
    :publish => publish(client, path)
    :hand_over(other) => hand_over(client, path, other.name)
  }
}

const edit_bases: List<Int?> = [none, none, 0, 0, -1, 1]

// Most steps are by someone who may take them, so that a run gets as far as publishing.
fn random_step(edit rng: random.Rng, designer: Person) -> (Person, Action) {
  reviewer = Person.all.filter(each => each != designer)[rng.below(2)]
  action: Action = match rng.below(14) {
    0 | 1 => :redraw(rng.below(2) == 0, edit_bases[rng.below(edit_bases.size)])
    2 | 3 => :invite(Person.all[rng.below(3)])
    4 => :withdraw(reviewer)
    5..=7 => :approve(rng.below(4) > 0)
    8..=10 => :request_changes(rng.below(4) > 0, rng.below(2))
    11 => :hand_over(Person.all[rng.below(3)])
    else => :publish
  }

  if rng.below(5) == 0 { return (Person.all[rng.below(3)], action) }
  (if action.is_a_review() { reviewer } else { designer }, action)
}

// ## Comparing the two

fn expect_pattern(client: TestClient, who: Person, model: Model) {
  shown = client.get(model.path)
  expect shown.status() == if model.shows_to(who) { 200 } else { 404 }
  if not model.shows_to(who) { return }
  expect shown.int_at("version") == model.version
  expect shown.text_at("designer") == model.designer.name and shown.text_at("title") == model.title
  expect shown.json_at("former_designers") == json.encode(model.former_designers)
  expect shown.json_at("creases") == json.encode(model.creases())
  expect reviews(client, model.path) == model.reviews_shown_to(who)
  expect client.get("{model.path}/change-requests").json_at("items")
    == json.encode(model.requests_shown_to(who))
}

fn expect_lists(client: TestClient, who: Person, models: [Model]) {
  expect titles(client.get("/patterns"))
    == models.filter(model => model.involves(who)).map(model => model.title)
  expect titles(client.get("/published"))
    == models.filter(model => model.is_published).map(model => model.title)

  (page, queued) = (client.get("/review-queue"), models.filter(model => model.is_queued_for(who)))
  expect titles(page) == queued.map(model => model.title)
  for at, model in queued {
    expect page.text_at("items.{at}.designer") == model.designer.name
    expect page.json_at("items.{at}.former_designers") == json.encode(model.former_designers)
  }
}

fn expect_pending(client: TestClient, who: Person, models: [Model]) {
  drafts = models.filter(model => model.designer == who and not model.is_published)
  expect pending(client).map(draft => (draft.title, draft.awaiting, draft.changes_requested))
    == drafts.map(draft => (draft.title, draft.awaiting(), draft.objectors()))
}

// Two of the patterns start with one designer, and each designer may review the other's.
test "the server agrees with a plain model" {
  set_time_limit(5m)
  var rng = random.new(each(0..12))
  with_server(() => {
    clients = Person.all.map(person => member(person.name))
    var models = List<Model>()
    for (designer, title) in [(Person.ann, "Crane"), (:bo, "Frog"), (:ann, "Boat")] {
      models.push(Model { path: add_draft(clients[Int(designer)], title), title, designer })
    }

    for _ in 0..80 {
      at = rng.below(models.size)
      (who, action) = random_step(edit rng, models[at].designer)
      reply = send(clients[Int(who)], models[at], action)
      expect reply.status() == models[at].apply(who, action)

      for person in Person.all { expect_pattern(clients[Int(person)], person, models[at]) }
      for person in Person.all { expect_pending(clients[Int(person)], person, models) }
      expect_lists(clients[Int(who)], who, models)
    }

    for person in Person.all {
      for model in models { expect_pattern(clients[Int(person)], person, model) }
      expect_lists(clients[Int(person)], person, models)
    }
  })
}
